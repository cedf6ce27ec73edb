// Talking and hanging up, once a call has been answered.
import tasks
import server/scenarios { wait }
import ./hospital {
  agree_cover, connect, dial, hear, hear_everyone, plan, plan_ladder, plan_ward7, refusal_code,
  send, wait_for_ann, with_busy_ward, with_server,
}

with scenarios

test "a nurse calls a role, talks to its holder and hangs up" {
  with_server(() => {
    plan_ladder()
    connect("nina", "ward7", "ann", 1)
    expect dial("nina", "SAY Bed 4 is at 39.5 °C,  please come") == "OK"
    expect dial("ann", "SAY On my way") == "* SAID 1 nina Bed 4 is at 39.5 °C,  please come\nOK"
    expect refusal_code("ann", "SAY a\r* ENDED 1 hung-up") == "not-text"
    expect dial("nina", "HANGUP") == "* SAID 1 ann On my way\nOK"
    expect hear("ann") == "* ENDED 1 hung-up"
    expect hear("cy") == ""
    expect dial("ann", "CALL reg") == "OK 2\n* RINGING 2 cy reg"
  })
}

test "a conversation outlasts a shift change, and any other change to the rota" {
  with_server(() => {
    plan_ladder()
    plan(["UNSHIFT ward7 now", "SHIFT ward7 ann now +1h", "SHIFT ward7 bo +61m +8h"])
    connect("nina", "ward7", "ann", 1)
    match each("shift change", "reassigned", "retired", "cover") {
      "shift change" => wait(2h)
      "reassigned" => plan(["REASSIGN ward7 now bo"])
      "retired" => plan(["UNSHIFT ward7 now", "UNSHIFT ward7 +2h", "RETIRE ward7"])
      else => agree_cover("ann", "bo", "now +1h")
    }

    wait(1m)
    expect send("ann", "SAY still here") == "OK"
    expect dial("nina", "SAY good") == "* SAID 1 ann still here\nOK"
    expect hear("ann") == "* SAID 1 nina good"
  })
}

test "a flood of words is refused before it can cut off a slow reader, and none is lost" {
  with_server(() => {
    plan_ladder()
    connect("nina", "ward7", "ann", 1)
    line = "{each("SAY", "TELL 1")} {"x".repeat(2_000)}"
    var accepted = 0
    while accepted < 200 and send("nina", line) == "OK" { accepted += 1 }

    expect refusal_code("nina", line) == "too-fast"
    expect dial("bo", "CALL reg") == "OK 2\n* RINGING 2 cy reg"
    expect hear("ann").count("* SAID ") == accepted
    expect send("nina", line) == "OK"
  })
}

// ## Naming the call

test "TELL says words in that conversation or none" {
  with_server(() => {
    plan_ward7()
    connect("nora", "ward7", "ann", 1)
    wait_for_ann("nina", 2)
    connect("nina", "reg", "cy", 3)
    expect send("nora", "HANGUP") == "OK" and hear("ann") == "* ENDED 1 hung-up"
    expect refusal_code("nina", "TELL 2 hello") == "no-call"
    expect dial("nina", "TELL 3 5 mg?") == "OK"
    expect hear_everyone() == ["cy * SAID 3 nina 5 mg?"]

    expect send("cy", "HANGUP") == "OK"
    expect refusal_code("nina", "TELL 2 hello") == "no-call"
    expect dial("ann", "ANSWER 2") == "* RING 2 nina ward7: ann is on the schedule\nOK"
    expect refusal_code("nina", "TELL 3 yes, give 5 mg") == "no-call"
    expect refusal_code("di", "TELL 2 hello") == "no-call"
    for line in ["TELL", "TELL 2", "TELL 2  ", "TELL hello there"] {
      expect refusal_code("nina", line) == "bad-command"
    }

    expect hear_everyone() == []
    expect dial("nina", "TELL 2 bed 4") == "OK" and dial("nina", "SAY 3 tablets") == "OK"
    expect hear("ann") == "* SAID 2 nina bed 4\n* SAID 2 nina 3 tablets"
    expect send("nina", "HELP").contains("\nSAY words\nTELL call words\n")
  })
}

test "HANGUP with a number ends that call or none" {
  with_busy_ward(() => {
    wait_for_ann("cy", 2)
    connect("di", "reg", "cy", 3)
    for id in [2, 1, 0, -3, 4] { expect refusal_code("cy", "HANGUP {id}") == "no-call" }
    for line in ["HANGUP three", "HANGUP 3 3"] { expect refusal_code("cy", line) == "bad-command" }
    expect refusal_code("ned", "HANGUP 3") == "no-call"
    expect hear_everyone() == []
    expect dial("nina", "HANGUP 1") == "OK" and hear("ann") == "* ENDED 1 hung-up"

    expect dial("di", "HANGUP") == "OK"
    expect hear("ann") == "* RING 2 cy ward7: ann is on the schedule"
    expect refusal_code("cy", "HANGUP 3") == "no-call"
      and refusal_code("ann", "HANGUP 2") == "no-call"
    if each(true, false) { expect dial("ann", "ANSWER 2") == "OK" }
    expect send("cy", "HANGUP 2") == "OK" and hear("ann") == "* ENDED 2 hung-up"
  })
}

test "when both people hang up by number at once, the waiting call that then rings goes on" {
  with_busy_ward(() => {
    wait_for_ann("cy", 2)
    connect("di", "reg", "cy", 3)
    expect send("nina", "HANGUP") == "OK"
    replies = simulate(only: [], () => tasks.map(["di", "cy"], it => refusal_code(it, "HANGUP 3")))
    expect replies.sorted() == ["OK", "no-call"]
    expect send("ann", "ANSWER 2") == "OK"
  })
}
