// Roles and their shifts.
import server/scenarios { move_clock, power_loss, start }
import ./hospital { on_schedule, plan, plan_ward7, redial, refusal_code, send, with_server }

with scenarios

test "only a coordinator can change the schedule" {
  with_server(() => {
    plan(["ROLE ward7", "ROLE icu", "SHIFT ward7 bo now +1h"])
    for line in [
      "ROLE ward7",
      "RETIRE icu",
      "SHIFT icu ann now +1h",
      "REASSIGN ward7 now ann",
      "UNSHIFT ward7 now",
    ] {
      expect refusal_code("ann", line) == "not-allowed"
    }
  })
}

// ## Roles

test "roles and their backups survive a power failure" {
  with_server(() => {
    for line in ["ROLE reg", "role ward7 reg"] { expect send("cora", line) == "OK" }
    expect refusal_code("cora", "ROLE icu nowhere") == "no-such-role"
    expect refusal_code("cora", "ROLE ward7 ward7") == "own-backup"
    expect refusal_code("cora", "ROLE Ward7") == "bad-name"

    power_loss()
    start([])
    redial("cora")
    expect send("cora", "ROLES") == "OK 2\nreg\nward7 reg"
  })
}

test "a role is retired only once nothing relies on it" {
  with_server(() => {
    plan(["ROLE reg", "ROLE ward7 reg", "SHIFT ward7 ann +1h +2h"])
    expect refusal_code("cora", "RETIRE reg") == "in-use"
    expect refusal_code("cora", "RETIRE ward7") == "in-use"

    move_clock(2h)
    plan(["RETIRE ward7", "RETIRE reg"])
    expect send("cora", "ROLES") == "OK 0"
  })
}

// ## Shifts

test "a coordinator adds, reassigns and removes shifts" {
  with_server(() => {
    plan(["ROLE ward7", "SHIFT ward7 ann 2999-01-08T20:00:00+01:00 2999-01-09T08:00:00+01:00"])
    expect send("nina", "SHIFTS ward7") == "OK 1\nann 2999-01-08T19:00:00Z 2999-01-09T07:00:00Z"

    plan(["SHIFT ward7 bo now +8h", "REASSIGN ward7 2999-01-09T00:00:00Z cy"])
    expect on_schedule("ward7") == "bo cy"
    plan(["UNSHIFT ward7 now"])
    expect on_schedule("ward7") == "cy"
  })
}

test "anyone can ask who holds a role, now or later" {
  with_server(() => {
    plan(["ROLE ward7", "SHIFT ward7 ann now +8h", "SHIFT ward7 bo +9h +20h"])
    expect send("nina", "WHO ward7") == "OK ann is on the schedule"
    expect send("nina", "WHO ward7 +10h") == "OK bo is on the schedule"
    expect refusal_code("nina", "WHO ward7 +8h30m") == "no-such-shift"
    expect refusal_code("nina", "WHO ward7 1969-01-01T08:00:00Z") == "past"
  })
}

test "a refused request is told why" {
  with_server(() => {
    plan_ward7()
    for (line, code) in [
      ("", "bad-command"),
      ("SHIFT ward7", "bad-command"),
      ("SHIFTS icu", "no-such-role"),
      ("SHIFT icu bo now +1h", "no-such-role"),
      ("SHIFT ward7 zed +9h +10h", "no-such-person"),
      ("SHIFT ward7 bo +9h +9h", "bad-time"),
      ("SHIFT ward7 bo +7h +9h", "overlap"),
      ("SHIFT ward7 bo 1969-01-01T08:00:00Z 1969-01-01T20:00:00Z", "past"),
      ("REASSIGN ward7 now zed", "no-such-person"),
      ("UNSHIFT ward7 +9h", "no-such-shift"),
    ] {
      expect refusal_code("cora", line) == code
    }
  })
}
