// Which staff files are refused, at the start or at a reload, and what's logged.
import server/scenarios { send_sigterm, start, write_file }
import ./hospital {
  agree_cover, connect, dial, hear, hear_everyone, launch, plan_ladder, redial, refusal_code,
  reload, send, staff_file, token_of, with_server,
}

with scenarios

test "the server won't start on a faulty staff file, and names the line but no token" {
  with_server(() => {
    send_sigterm()
    (line, fault) = each(
      ("ann 0 the-secret-second-token", "has the same name as line 2"),
      ("Bo 0 the-secret-token-of-bo", "has a name that isn't allowed"),
      ("bo 0 the-secret-0123", "has a token of fewer than 16 characters"),
    )
    write_file("staff", "# The staff\nann 1 {token_of("ann")}\n{line}\n")
    since = scenarios.checkpoint()
    expect launch() == 2
    expect since.was_logged("line 3 {fault}")
    expect since.places_reached("the-secret").is_empty()
  })
}

test "a staff file that isn't UTF-8 is refused at its first faulty line" {
  with_server(() => {
    (latin_1, second_ann) = (concat(["# caf", [u8(0xe9)], "\n"]), "ann 0 the-secret-second-token\n")
    (rest, fault) = each(
      (concat([latin_1, second_ann]), "line 9 isn't UTF-8"),
      (concat([second_ann, latin_1]), "line 9 has the same name as line 5"),
    )
    since = scenarios.checkpoint()
    reload(concat([staff_file(), rest]))
    expect since.was_logged(fault)
    expect send("ann", "ROLES") == "OK 0"

    send_sigterm()
    stopped = scenarios.checkpoint()
    expect launch() == 2 and stopped.was_logged(fault)
    expect since.places_reached("caf").is_empty()

    write_file("staff", staff_file() + "# café\n")
    start([])
    redial("ann")
  })
}

test "a token of 16 characters is long enough" {
  with_server(() => {
    write_file("staff", "# The staff\nann 1 {token_of("ann")}\nbo 0 the-secret-01234\n")
    start([])
    expect send("bo 2", "HELLO the-secret-01234") == "OK bo"
  })
}

test "a reload of a faulty staff file is logged, changes nobody's rights and ends nobody's call" {
  with_server(() => {
    plan_ladder()
    agree_cover("bo", "ann", "now +1h")
    _ = hear("bo")
    connect("nina", "ward7", "ann", 1)
    since = scenarios.checkpoint()
    reload(staff_file(without: ["ann"]) + "nina 1 the-secret-second-token\n")
    expect hear_everyone() == []
    expect since.was_logged("line 8 has the same name as line 2")
    expect since.places_reached("the-secret").is_empty()

    expect dial("nina", "SAY still here") == "OK"
    expect dial("ann", "SAY so am I") == "* SAID 1 nina still here\nOK"
    expect refusal_code("nina", "ROLE icu") == "not-allowed"
    expect refusal_code("nina 2", "HELLO the-secret-second-token") == "not-signed-in"
  })
}
