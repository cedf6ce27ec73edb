// Whom a reload of the staff file cuts off, and what becomes of their calls.
import tasks
import server/scenarios { set_disk_fault, start, wait, write_file }
import ./hospital {
  connect, dial, everyone, hear, hear_everyone, new_token_of, plan, plan_ladder, plan_ward7, redial,
  reload, ring, send, staff_file, token_of, transmit, wait_for_ann, with_busy_ward, with_server,
}

with scenarios

test "someone who's taken off the staff is cut off, and the others stay" {
  with_server(() => {
    reload(staff_file(without: ["cora"]))
    expect dial("cora", "ROLE ward7") == "* BYE revoked"
    expect send("ann", "ROLES") == "OK 0"
  })
}

test "someone who's taken off the staff learns nothing of a call, and it climbs at once" {
  with_server(() => {
    plan_ladder()
    reload(staff_file(without: ["ann"]))
    expect dial("nina", "CALL ward7").ends_with("* RINGING 1 cy reg")
    expect hear("ann") == "* BYE revoked"
  })
}

test "a reload disturbs nobody whose token still works, and nor does a bad staff file" {
  with_server(() => {
    plan_ladder()
    connect("nina", "ward7", "ann", 1)
    others = everyone.filter(person => person != "ann" and person != "nina")
    reload(each(staff_file(), staff_file(without: others), "", "nina\n"))
    expect dial("nina", "SAY still here") == "OK"
    expect hear("ann") == "* SAID 1 nina still here"
  })
}

// ## Whatever the phone is doing

// Makes the person's token stop working for them, in each way that there is. Returns whether
// they're still on the staff.
fn withdraw_token(person: Str) -> Bool {
  way = each("removed", "replaced", "given to someone else")
  match way {
    "removed" => reload(staff_file(without: [person]))
    "replaced" => reload(staff_file(new_tokens: [person]))
    else => {
      changed = "{person} 1 {new_token_of(person)}\nzed 1 {token_of(person)}\n"
      reload(staff_file(without: [person]) + changed)
    }
  }

  way != "removed"
}

// Leaves the person's connection in each state that it can wait in.
fn occupy(person: Str) {
  match each("silent", "mid-line", "mid-long-line", "saving", "not reading") {
    "silent" => {}
    "mid-line" => _ = transmit(person, "WHO", 100ms)
    "mid-long-line" => _ = transmit(person, "x".repeat(3_000), 100ms)
    "saving" => {
      set_disk_fault(:slow(10s))
      _ = transmit(person, "COVER bo +2h +3h\n", 100ms)
    }
    else => {
      // The replies begin once the change is saved, and are more than the connection holds.
      set_disk_fault(:slow(1s))
      _ = transmit(person, "COVER bo +2h +3h\n{"HELP\n".repeat(400)}", 100ms)
      wait(5s)
    }
  }
}

test "to everyone else, a phone whose token is withdrawn has dropped out there and then" {
  with_server(() => {
    plan_ladder()
    plan(["ROLE desk", "SHIFT desk ann now +1h"])
    (other, notice) = match each("idle", "calling", "rung", "talking") {
      "idle" => ("nina", "")
      "calling" => {
        expect send("ann", "CALL reg") == "OK 1"
        ("cy", "* ENDED 1 dropped")
      }
      "rung" => {
        expect send("nina", "CALL ward7") == "OK 1"
        ("nina", "* RINGING 1 cy reg")
      }
      else => {
        connect("nina", "ward7", "ann", 1)
        ("nina", "* ENDED 1 dropped")
      }
    }

    occupy("ann")
    _ = hear(other)
    absence = if withdraw_token("ann") { "isn't dialed in" } else { "has left the staff" }
    expect hear(other) == notice
    expect send("cora", "GAPS now +1m").starts_with("OK 1\ndesk ")
    expect dial("di", "CALL desk").ends_with(" desk: ann {absence}")

    wait(30s)
    expect hear("ann").ends_with("* BYE revoked")
  })
}

test "a request that was held up isn't run once its token has been withdrawn" {
  with_server(() => {
    plan_ladder()
    expect send("cora", "CALL ward7") == "OK 1"
    expect send("ann", "ANSWER 1") == "OK"

    // The request waits for a slow change, and then behind more words than the connection holds.
    words = "x".repeat(2_000)
    set_disk_fault(:slow(10s))
    _ = transmit("cora", "ROLE icu\nUNSHIFT ward7 now\n", 100ms)
    for _ in 0..33 { expect send("ann", "SAY {words}") == "OK" }
    wait(30s)

    _ = withdraw_token("cora")
    set_disk_fault(:ok)
    expect hear("cora").lines().last_items(2) == ["* SAID 1 ann {words}", "* BYE revoked"]
    expect send("nina", "WHO ward7") == "OK ann is on the schedule"
  })
}

test "an old connection that's stuck doesn't get its owner's new one cut off at the next reload" {
  with_server(() => {
    plan_ward7()
    set_disk_fault(:slow(10s))
    _ = transmit("ann", "COVER di +2h +3h\n", 100ms)
    reload(staff_file(new_tokens: ["ann"]))
    expect dial("ann 2", "HELLO {new_token_of("ann")}") == "OK ann"
    reload(staff_file(new_tokens: ["ann"]))
    expect dial("ann 2", "WHO ward7") == "OK ann is on the schedule"
  })
}

// ## Several people at once

fn redial_in_either_order(first: Str, second: Str) {
  for person in each([first, second], [second, first]) { redial(person) }
}

test "a call passes a backup whom the same reload cuts off, and rings them once they're back" {
  with_server(() => {
    plan_ladder()
    redial_in_either_order("ann", "cy")
    ring("nina", "ward7", "ann", 1)
    reload(staff_file(new_tokens: ["ann", "cy"]))
    expect hear("nina") == "* RINGING 1 di con"
    expect dial("cy 2", "HELLO {new_token_of("cy")}") == "OK cy"
    expect send("di", "DECLINE 1") == "OK"
    expect hear("nina") == "* RINGING 1 cy reg"
    expect hear("cy 2")
      == "* RING 1 nina ward7: ann lost the connection; reg: cy is on the schedule"
  })
}

test "a caller is told that the backup has left, if one reload takes both holders off the staff" {
  with_server(() => {
    plan_ward7()
    redial_in_either_order("ann", "cy")
    ring("nina", "ward7", "ann", 1)
    reload(staff_file(without: ["ann", "cy"]))
    expect hear("nina")
      == "* UNANSWERED 1 ward7: ann lost the connection; reg: cy has left the staff"
  })
}

test "a call doesn't climb if the same reload cuts off its caller" {
  with_server(() => {
    plan_ward7()
    redial_in_either_order("ann", "di")
    ring("di", "ward7", "ann", 1)
    reload(staff_file(without: ["ann", "di"]))
    expect hear("cy") == ""
  })
}

test "the calls that were ringing people whom a reload cuts off move on, lowest number first" {
  with_server(() => {
    plan_ladder()
    redial_in_either_order("ann", "cy")
    ring("nina", "reg", "cy", 1)
    ring("nora", "ward7", "ann", 2)
    reload(staff_file(new_tokens: ["ann", "cy"]))
    expect hear_everyone(except: ["ann", "cy"]) == [
      "nina * RINGING 1 di con",
      "nora * UNANSWERED 2 ward7: ann lost the connection; reg: cy isn't dialed in; con: di is busy",
      "di * RING 1 nina reg: cy lost the connection; con: di is on the schedule",
    ]
  })
}

type Member = cora | nina | nora | ann | cy | di
type Post = ward7 | reg | con
data Attempt { caller: Member, post: Post, is_routine: Bool, is_answered: Bool }
type Attempts = List<Attempt> where it.size <= 4
type Members = List<Member> where it.size <= 6

// Restarts the server, places the calls, and returns what those who stay hear of the reload.
fn hear_reload(order: [Text], attempts: [Attempt], leavers: [Text]) -> List<Text> {
  write_file("staff", staff_file())
  start([])
  for person in everyone + order { redial(person) }
  for attempt in attempts {
    verb = if attempt.is_routine { "WAIT" } else { "CALL" }
    reply = dial(attempt.caller.name, "{verb} {attempt.post.name}")
    ["*", "RINGING", id, callee, _] = reply.cut_last('\n').1?.words().list() else continue
    if attempt.is_answered { expect send(callee, "ANSWER {id}") == "OK" }
  }

  _ = hear_everyone()
  reload(staff_file(new_tokens: leavers))
  hear_everyone(except: leavers)
}

test "a reload rings nobody whom it cuts off, nor for them, and the order of dialing in is no matter" (
  attempts: Attempts,
  order: Members,
  cut: Members,
) {
  with_server(() => {
    plan_ladder()
    plan(["ROLE con ward7"])
    (people, leavers) = (order.map(it => Text(it.name)), cut.map(it => Text(it.name)))
    calls =
      [Attempt { caller: :nina, post: :ward7, is_routine: false, is_answered: false }] + attempts
    heard = hear_reload(people, calls, leavers)
    for line in heard {
      if line.words().list() is [_, "*", "RING" | "RINGING" | "QUEUED" | "WAITING", _, person, ..] {
        expect not leavers.has(person)
      }
    }

    expect hear_reload(everyone.reversed() + people.reversed(), calls, leavers) == heard
  })
}

test "a phone that's active just as a reload cuts it off goes with the others" {
  with_server(() => {
    plan_ward7()
    redial_in_either_order("ann", "cy")
    ring("nina", "ward7", "ann", 1)
    simulate(only: [], () => {
      _ = tasks.all(
        () => reload(staff_file(without: ["ann", "cy"])),
        () => transmit("ann", "ROLES\n", 100ms),
      )
    })

    expect hear("nina")
      == "* UNANSWERED 1 ward7: ann lost the connection; reg: cy has left the staff"
  })
}

test "people whom one reload cuts off neither ring nor are rung on their way out" {
  with_busy_ward(() => {
    wait_for_ann("nora", 2)
    (other, absence) = each(("nora", ""), ("ann", "has left the staff"), ("ann", "isn't dialed in"))
    file = if absence == "isn't dialed in" {
      staff_file(without: ["nina"], new_tokens: [other])
    } else {
      staff_file(without: ["nina", other])
    }

    simulate(only: [], () => reload(file))
    wait(5s)

    heard = hear_everyone().filter(line => line.contains(" 2 "))
    if other == "nora" {
      expect heard == []
    } else {
      expect heard == [
        "nora * RINGING 2 cy reg",
        "cy * RING 2 nora ward7: ann {absence}; reg: cy is on the schedule",
      ]
    }
  })
}
