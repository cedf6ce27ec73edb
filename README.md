# Call the Job

A hospital switchboard that connects callers to whoever holds a role right now.
