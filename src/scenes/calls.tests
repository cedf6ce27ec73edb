// Whom a call rings, and when it climbs.
import tasks
import server/scenarios { close, move_clock, wait }
import ./hospital {
  agree_cover, dial, dial_in, hear, hear_everyone, offer, plan, plan_ladder, plan_three_shifts,
  plan_ward7, refusal_code, ring, send, with_server,
}

with scenarios

test "a call follows a swap and then cover, and the caller is told so" {
  with_server(() => {
    plan_three_shifts()
    expect send("bo", "ACCEPT {offer("ann", "SWAP ward7 now ward7 +10h")}") == "OK"
    agree_cover("bo", "di", "now +1h")
    expect dial("nina", "CALL ward7") == "OK 1\n* RINGING 1 di ward7"
    expect send("di", "ANSWER 1") == "OK"
    expect hear("nina")
      == "* CONNECTED 1 di ward7: di is covering for bo, who is on by a swap with ann"
  })
}

test "a call climbs past people who decline, drop out, are busy or aren't dialed in" {
  with_server(() => {
    plan_ladder()
    expect send("nina", "CALL ward7") == "OK 1"
    expect send("ann", "DECLINE 1") == "OK"
    close("cy")
    expect hear("nina") == "* RINGING 1 cy reg\n* RINGING 1 di con"
    expect send("di", "ANSWER 1") == "OK"
    expect hear("nina")
      == "* CONNECTED 1 di ward7: ann declined; reg: cy lost the connection; con: di is on the schedule"
    expect dial("bo", "CALL reg") == "OK 2\n* UNANSWERED 2 reg: cy isn't dialed in; con: di is busy"
    expect dial("bo", "CALL ward7") == "OK 3\n* RINGING 3 ann ward7"
  })
}

test "a call can't be answered, ended or spoken on by the wrong person, or too soon" {
  with_server(() => {
    plan_ladder()
    expect refusal_code("nina", "CALL icu") == "no-such-role"
    expect send("nina", "CALL ward7") == "OK 1"
    for person in ["nina", "cy"] {
      for line in ["ANSWER 1", "DECLINE 1"] { expect refusal_code(person, line) == "not-ringing" }
    }

    for person in ["nina", "ann", "cy"] { expect refusal_code(person, "SAY hello") == "no-call" }
    for person in ["ann", "cy"] { expect refusal_code(person, "HANGUP") == "no-call" }
    for person in ["nina", "ann"] { expect refusal_code(person, "CALL con") == "busy" }

    close("nina")
    expect hear("ann") == "* ENDED 1 dropped"
    expect refusal_code("ann", "ANSWER 1") == "not-ringing"
  })
}

test "when four people call at once, each holder is rung by just one" {
  with_server(() => {
    plan_ladder()
    plan(["ROLE desk ward7"])
    callers = ["nina", "bo", "cora", "di"]
    heard = simulate(only: [], () => tasks.map(callers, caller => dial(caller, "CALL desk")))
    for holder in ["ann ward7", "cy reg"] { expect heard.count(it => it.ends_with(holder)) == 1 }

    for holder in ["ann", "cy"] { expect hear(holder).count("* RING ") == 1 }
  })
}

test "a call passes its own caller, and has nowhere to climb once ROLE has removed the backup" {
  with_server(() => {
    plan_ward7()
    expect send("ann", "CALL ward7") == "OK 1"
    expect hear("cy") == "* RING 1 ann ward7: ann is the caller; reg: cy is on the schedule"
    expect send("ann", "HANGUP") == "OK"

    plan(["ROLE ward7"])
    expect send("cora", "ROLES") == "OK 2\nreg\nward7"
    expect dial("ann", "CALL ward7") == "OK 2\n* UNANSWERED 2 ward7: ann is the caller"
  })
}

test "REASSIGN tells nobody, and a phone that was ringing can still be answered" {
  with_server(() => {
    plan_ward7()
    ring("nina", "ward7", "ann", 1)
    expect dial("cora", "REASSIGN ward7 now di") == "OK"
    expect hear_everyone() == []
    ring("nora", "ward7", "di", 2)
    expect dial("ann", "ANSWER 1") == "OK"
    expect hear("nina") == "* CONNECTED 1 ann ward7: ann is on the schedule"
  })
}

// ## As time passes

test "each person is rung for twenty seconds, and then the call climbs" {
  with_server(() => {
    plan_ladder()
    wait(each(0s, 7s, 19s))
    expect send("nina", "CALL ward7") == "OK 1"
    move_clock(each(0s, -10s))
    wait(19s)
    expect hear("nina") == ""
    wait(1s)
    expect hear("nina") == "* RINGING 1 cy reg"
    expect hear("ann") == "* RING 1 nina ward7: ann is on the schedule\n* ENDED 1 no-answer"
    expect refusal_code("ann", "ANSWER 1") == "not-ringing"

    expect send("cy", "ANSWER 1") == "OK"
    wait(1m)
    expect hear("nina") == "* CONNECTED 1 cy ward7: ann didn't answer; reg: cy is on the schedule"
  })
}

test "someone who holds one role and covers another is rung once, even in a ring of backups" {
  with_server(() => {
    plan_ladder()
    plan(["ROLE con ward7"])
    agree_cover("di", "ann", "now +1h")
    expect send("nina", "CALL ward7") == "OK 1"
    wait(2m)
    expect hear("nina").lines() == [
      "* RINGING 1 cy reg",
      "* UNANSWERED 1 ward7: ann didn't answer; reg: cy didn't answer; con: ann didn't answer",
    ]
    expect hear("ann").count("* RING ") == 1
    expect not hear("di").contains("* RING ")
  })
}

test "someone who drops out and dials in again isn't rung again" {
  with_server(() => {
    plan_ladder()
    expect send("nina", "CALL ward7") == "OK 1"
    close("ann")
    expect hear("nina") == "* RINGING 1 cy reg"
    dial_in("ann")
    wait(2m)
    expect hear("ann") == ""
  })
}

test "an answer that crosses with the end of the ring connects one person or none" {
  with_server(() => {
    plan_ladder()
    expect send("nina", "CALL ward7") == "OK 1"
    wait(each(19_899ms, 19_900ms, 19_901ms))
    reply = simulate(only: [], () => refusal_code("ann", "ANSWER 1"))
    expect (reply, hear("nina"), hear("cy") != "") is (
      "OK",
      "* CONNECTED 1 ann ward7: ann is on the schedule",
      false,
    ) | ("not-ringing", "* RINGING 1 cy reg", true)
  })
}
