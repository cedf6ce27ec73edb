// Routine calls, which wait for a busy holder.
import tasks
import server/scenarios { close, move_clock, send_sigterm, set_disk_fault, start, wait }
import ./hospital {
  agree_cover, april, connect, dial, flood_from, hear, hear_everyone, move_clock_to, offer, plan,
  plan_ward7, redial, refusal_code, send, token_of, transmit, wait_for_ann, with_busy_ward,
  with_server,
}

with scenarios

// Returns the lines of `QUEUE`, without their times.
fn queue(role: Str) -> List<Text> {
  send("cora", "QUEUE {role}").lines().map(line => line.words().list()[..2].join(" "))
}

test "routine calls wait for a busy holder and take their turns, while a CALL climbs" {
  with_busy_ward(() => {
    wait_for_ann("nora", 2)
    wait_for_ann("ned", 3)
    expect hear("cy") == ""
    expect send("di", "CALL ward7") == "OK 4"
    expect hear("cy") == "* RING 4 di ward7: ann is busy; reg: cy is on the schedule"

    expect dial("nina", "HANGUP") == "OK"
    expect hear_everyone() == [
      "nora * RINGING 2 ann ward7",
      "ann * ENDED 1 hung-up",
      "ann * RING 2 nora ward7: ann is on the schedule",
    ]
    expect dial("ann", "ANSWER 2") == "OK"
    expect dial("ann", "HANGUP") == "OK\n* RING 3 ned ward7: ann is on the schedule"
  })
}

test "a routine call that's declined waits for the backup, and rings nobody twice" {
  with_busy_ward(() => {
    connect("di", "reg", "cy", 2)
    wait_for_ann("nora", 3)
    expect send("nina", "HANGUP") == "OK" and send("ann", "DECLINE 3") == "OK"
    expect hear_everyone()
      == ["nora * RINGING 3 ann ward7", "nora * WAITING 3 cy reg", "cy * QUEUED 3 nora reg"]

    expect send("di", "HANGUP") == "OK"
    expect hear("cy")
      == "* ENDED 2 hung-up\n* RING 3 nora ward7: ann declined; reg: cy is on the schedule"
    expect send("cy", "DECLINE 3") == "OK"
    expect hear_everyone()
      == ["nora * RINGING 3 cy reg", "nora * UNANSWERED 3 ward7: ann declined; reg: cy declined"]
  })
}

test "someone whose call is waiting can be rung, and it keeps its place and holds up nobody" {
  with_busy_ward(() => {
    for i, caller in ["cy", "nora", "ned"] { wait_for_ann(caller, i + 2) }
    connect("di", "reg", "cy", 5)
    expect send("nina", "HANGUP") == "OK" and send("ann", "ANSWER 3") == "OK"
    expect queue("ward7") == ["OK 2", "2 cy", "4 ned"]

    expect dial("cy", "HANGUP") == "OK"
    expect hear("di") == "* ENDED 5 hung-up"
    expect send("nora", "HANGUP") == "OK"
    expect hear_everyone() == [
      "ann * ENDED 3 hung-up",
      "ann * RING 2 cy ward7: ann is on the schedule",
      "cy * RINGING 2 ann ward7",
    ]
    expect queue("ward7") == ["OK 1", "4 ned"]
  })
}

test "a waiting call climbs when its holder drops out, and comes back when they dial in" {
  with_busy_ward(() => {
    expect dial("di", "WAIT reg") == "OK 2\n* RINGING 2 cy reg"
    expect send("cy", "ANSWER 2") == "OK"
    wait_for_ann("nora", 3)
    close("ann")
    expect hear("nora") == "* WAITING 3 cy reg"
    expect dial("ann", "HELLO {token_of("ann")}")
      == "OK ann\n* RING 3 nora ward7: ann is on the schedule"
  })
}

test "waiting calls follow cover as soon as it's accepted" {
  with_busy_ward(() => {
    wait_for_ann("nora", 2)
    wait_for_ann("ned", 3)
    id = offer("ann", "COVER bo now +1h")
    expect dial("bo", "ACCEPT {id}").lines().last_items(3) == [
      "OK",
      "* RING 2 nora ward7: bo is covering for ann, who is on the schedule",
      "* QUEUED 3 ned ward7",
    ]
    expect hear("ned") == "* WAITING 3 bo ward7"
    expect send("ann", "SAY still here") == "OK" and hear("nina") == "* SAID 1 ann still here"
  })
}

test "a waiting call follows each of several changes within one second" {
  with_busy_ward(() => {
    wait_for_ann("nora", 2)
    connect("cora", "reg", "cy", 3)
    for _ in 1..=2 { _ = offer("ann", "COVER cora now +1h") }
    changes = each(
      "ACCEPT 1\nUNCOVER ann now\nACCEPT 2",
      "REASSIGN ward7 now cora\nREASSIGN ward7 now ann\nREASSIGN ward7 now cora",
    )
    expect send("cora", changes) == "OK\nOK\nOK"
    expect hear("nora") == "* WAITING 2 cora ward7\n* WAITING 2 ann ward7\n* WAITING 2 cora ward7"
  })
}

test "a waiting call keeps the backups that it was placed with" {
  with_busy_ward(() => {
    wait_for_ann("nora", 2)
    plan(["ROLE icu", "SHIFT icu di now +8h", "ROLE ward7 icu"])
    expect send("nina", "HANGUP") == "OK" and send("ann", "DECLINE 2") == "OK"
    expect hear("nora") == "* RINGING 2 ann ward7\n* RINGING 2 cy reg"
  })
}

test "a routine call waits for someone who's 64 KB behind, and rings once they've caught up" {
  with_busy_ward(() => {
    flood_from("nina")
    expect send("nina", "HANGUP") == "OK"
    expect dial("nora", "WAIT ward7") == "OK 2\n* WAITING 2 ann ward7"
    expect hear("ann").lines().last_items(2)
      == ["* ENDED 1 hung-up", "* RING 2 nora ward7: ann is on the schedule"]
  })
}

test "anyone can list the calls that wait for a role, and when they were placed" {
  with_busy_ward(() => {
    plan(["SHIFT ward7 ann {april(1)} {april(2)}", "SHIFT reg nina {april(1)} {april(2)}"])
    (first, second) = ("2027-04-01T03:00:00Z", "2027-04-01T03:00:07Z")
    move_clock_to(first)
    wait(500ms)
    wait_for_ann("nora", 2)
    move_clock_to(second)
    wait_for_ann("ned", 3)
    both = "OK 2\n2 nora {first}\n3 ned {second}"
    expect send("di", "QUEUE ward7") == both and send("di", "QUEUE reg") == "OK 0"
    expect refusal_code("di", "QUEUE icu") == "no-such-role"

    plan(["UNSHIFT ward7 now"])
    expect send("di", "QUEUE ward7") == "OK 0" and send("di", "QUEUE reg") == both
  })
}

test "a waiting call can't be answered, hung up or doubled, and only its caller can cancel it" {
  with_busy_ward(() => {
    wait_for_ann("nora", 2)
    for (person, line, code) in [
      ("nora", "WAIT reg", "busy"),
      ("nina", "WAIT reg", "busy"),
      ("nora", "WAIT icu", "no-such-role"),
      ("nora", "HANGUP", "no-call"),
      ("nora", "SAY hello", "no-call"),
      ("ann", "ANSWER 2", "not-ringing"),
      ("ned", "CANCEL 2", "not-waiting"),
      ("nina", "CANCEL 1", "not-waiting"),
      ("nora", "CANCEL 1", "not-waiting"),
    ] {
      expect refusal_code(person, line) == code
    }

    expect dial("nora", "CANCEL 2") == "OK"
    wait_for_ann("ned", 3)
    close("ned")
    expect hear_everyone() == []
    expect queue("ward7") == ["OK 0"]
    expect send("nina", "HANGUP") == "OK"
    expect hear_everyone() == ["ann * ENDED 1 hung-up"]
  })
}

test "a waiting call ends silently when the server restarts" {
  with_busy_ward(() => {
    wait_for_ann("nora", 2)
    if each(false, true) {
      // Her connection is still at work during the shutdown, with more replies than it holds.
      set_disk_fault(:slow(1s))
      _ = transmit("nora", "COVER di +2h +3h\n{"HELP\n".repeat(400)}", 100ms)
      wait(5s)
      set_disk_fault(:ok)
    }

    (_, heard) = tasks.all(send_sigterm, () => {
      wait(2500ms)
      hear_everyone()
    })

    expect heard.filter(line => line.contains(" 2 ")) == []
    start([])
    redial("cora")
    expect queue("ward7") == ["OK 0"]
  })
}

// ## As time passes

const handover = "2027-03-02T08:00:00Z"

// Bo takes over from Ann at the handover, in each way that needs no request. Returns the reason.
fn plan_handover() -> Text {
  until = "2027-03-03T08:00:00Z"
  plan(["UNSHIFT ward7 now"])
  match each("a shift changes", "cover begins", "cover ends") {
    "a shift changes" =>
      plan(["SHIFT ward7 ann now {handover}", "SHIFT ward7 bo {handover} {until}"])
    "cover begins" => {
      plan(["SHIFT ward7 ann now {until}"])
      agree_cover("ann", "bo", "{handover} {until}")
    }
    else => {
      plan(["SHIFT ward7 bo now {until}"])
      agree_cover("bo", "ann", "now {handover}")
    }
  }

  _ = hear_everyone()
  send("nina", "WHO ward7 {handover}").trim_prefix("OK ")
}

test "waiting calls follow the job within a second, and the conversation goes on" {
  with_busy_ward(() => {
    why = plan_handover()
    wait_for_ann("nora", 2)
    wait_for_ann("ned", 3)
    move_clock_to("2027-03-02T07:59:57Z")
    expect transmit("bo", "", 2_900ms) == ""
    wait(900ms)
    expect hear("bo") == "* RING 2 nora ward7: {why}\n* QUEUED 3 ned ward7"
    expect hear("ned") == "* WAITING 3 bo ward7"
    expect dial("ann", "SAY still here") == "OK" and hear("nina") == "* SAID 1 ann still here"
  })
}

test "new WAITs that arrive together just after a handover come after the line" {
  with_busy_ward(() => {
    why = plan_handover()
    wait_for_ann("nora", 2)
    move_clock_to(handover)
    heard = simulate(only: [], () => tasks.map(["ned", "di"], caller => dial(caller, "WAIT ward7")))
    expect heard.sorted() == ["OK 3\n* WAITING 3 bo ward7", "OK 4\n* WAITING 4 bo ward7"]
    expect hear("bo").starts_with("* RING 2 nora ward7: {why}\n")
  })
}

test "a call that has waited for its time goes on as a CALL would" {
  with_busy_ward(["--wait", "2s"], () => {
    wait_for_ann("nora", 2)
    expect transmit("cy", "", 1_700ms) == ""
    expect transmit("cy", "", 1s) == "* RING 2 nora ward7: ann is busy; reg: cy is on the schedule"
    expect send("cy", "ANSWER 2") == "OK"

    wait_for_ann("ned", 3)
    expect transmit("ned", "", 1_700ms) == ""
    expect transmit("ned", "", 1s) == "* UNANSWERED 3 ward7: ann is busy; reg: cy is busy"
  })
}

test "a call may wait for ten minutes, whatever the date does, and its ring isn't cut short" {
  with_busy_ward(() => {
    connect("di", "reg", "cy", 2)
    wait_for_ann("nora", 3)
    move_clock(each(0s, 1h))
    wait(9m + 59s)
    expect hear("nora") == ""
    expect send("nina", "HANGUP") == "OK"
    wait(19s)
    expect hear("nora") == "* RINGING 3 ann ward7"
    wait(1s)
    expect hear("nora") == "* UNANSWERED 3 ward7: ann didn't answer; reg: cy is busy"
  })
}

test "a waiting call stays as it is while its caller is in another, even past its time" {
  with_busy_ward(() => {
    wait_for_ann("nora", 2)
    connect("nora", "reg", "cy", 3)
    plan(["REASSIGN ward7 now nina"])
    wait(11m)
    expect hear_everyone() == []
    expect dial("nora", "HANGUP") == "OK\n* RINGING 2 cy reg"
  })
}

test "a call whose ring has just ended moves before one that's waiting, even if it's later" {
  with_server(() => {
    plan_ward7()
    plan(["ROLE reg ward7"])
    connect("ann", "reg", "cy", 1)
    wait_for_ann("nina", 2)
    wait_for_ann("nora", 3)
    expect dial("di", "WAIT reg") == "OK 4\n* WAITING 4 cy reg"
    expect dial("ann", "HANGUP") == "OK\n* RING 2 nina ward7: ann is on the schedule"
    expect hear("cy").ends_with("* RING 4 di reg: cy is on the schedule")
    _ = hear_everyone()

    wait(20s)
    expect hear("ann")
      == "* ENDED 2 no-answer\n* RING 4 di reg: cy didn't answer; ward7: ann is on the schedule"
    expect hear("nina") == "* WAITING 2 cy reg\n* RINGING 2 cy reg"
    expect hear("nora") == ""
    expect queue("ward7") == ["OK 1", "3 nora"]
  })
}
