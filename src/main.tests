// Starting and stopping the server. scenes/ has a file of tests for each other subject.
import server/scenarios { send_sigterm }
import ./scenes/hospital { connect, hear, launch, plan, plan_ladder, with_server }

with scenarios

test "--wait is from a second to an hour" {
  with_server(() => {
    send_sigterm()
    (limit, is_allowed) = each(("0s", false), ("1s", true), ("1h", true), ("61m", false))
    expect launch("--wait {limit}") == if is_allowed { none } else { some(2) }
  })
}

test "--ring is from a second to ten minutes" {
  with_server(() => {
    (limit, is_allowed) = each(("999ms", false), ("1s", true), ("10m", true), ("601s", false))
    expect launch("--data other --ring {limit}", 7001) == if is_allowed { none } else { some(2) }
  })
}

test "a second server on the same data exits with 3, and the first goes on" {
  with_server(() => {
    expect launch(port: 7001) == 3
    plan(["ROLE icu"])
  })
}

test "a shutdown is announced" {
  with_server(() => {
    plan_ladder()
    connect("nina", "ward7", "ann", 1)
    send_sigterm()
    for person in ["nina", "ann"] { expect hear(person).ends_with("* BYE shutdown") }
  })
}
