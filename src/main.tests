// These tests run the real main on a simulated network, disk and clock.
import server/scenarios { close, power_loss, set_disk_fault, start, write_bytes }

with scenarios

fn with_server(scenario: fn()) {
  scenarios.run(main, settings: ["--listen", "127.0.0.1:8090"], scenario)
}

// Sends a line on the named connection, which stays open, and returns the lines that arrive.
fn send(connection: Str, line: Str) -> Text {
  write_bytes(connection, "{line}\n", 5s).bytes().utf8_lossy().trim_end()
}

// Sends a line that should be refused, and returns the refusal's code.
fn refusal(connection: Str, line: Str) -> Text {
  reply = send(connection, line)
  ["ERR", code, ..] = reply.words().list() else return reply
  code
}

// ## Roles

test "roles and their backups survive a power failure" {
  with_server(() => {
    for line in ["ROLE registrar", "role ward registrar"] { expect send("cora", line) == "OK" }
    expect refusal("cora", "ROLE icu nowhere") == "no-such-role"
    expect refusal("cora", "ROLE ward ward") == "own-backup"
    expect refusal("cora", "ROLE Ward") == "bad-name"

    power_loss()
    start([])
    close("cora")
    expect send("cora", "ROLES") == "OK 2\nregistrar\nward registrar"
  })
}

test "a change that can't be saved is refused, and isn't seen" {
  with_server(() => {
    set_disk_fault(:full)
    expect refusal("cora", "ROLE ward") == "not-saved"
    expect send("cora", "ROLES") == "OK 0"

    set_disk_fault(:ok)
    expect send("cora", "ROLE ward") == "OK"
  })
}
