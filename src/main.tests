// Starting and stopping the server. scenes/ has a file of tests for each other subject.
import server/scenarios { send_sigterm, wait }
import ./scenes/hospital { connect, hear, plan_ladder, with_server }

with scenarios

test "--wait is from a second to an hour" {
  with_server(() => {
    send_sigterm()
    (limit, is_allowed) = each(("0s", false), ("1s", true), ("1h", true), ("61m", false))
    since = scenarios.checkpoint()
    _ = scenarios.start_command("--listen 127.0.0.1:8090 --staff staff --wait {limit}")
    wait(1s)
    expect if is_allowed { since.exit_codes().is_empty() } else { since.exit_codes() == [2] }
  })
}

test "a shutdown is announced" {
  with_server(() => {
    plan_ladder()
    connect("nina", "ward7", "ann", 1)
    send_sigterm()
    for person in ["nina", "ann"] { expect hear(person).ends_with("* BYE shutdown") }
  })
}
