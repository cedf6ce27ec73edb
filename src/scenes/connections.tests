// Dialing in, dialing in again, and lines that are too long or too slow.
import codec
import sha256
import server/scenarios { set_disk_fault, wait, write_bytes }
import ../refusal { Refusal }
import ./hospital {
  connect, dial, hear, offer, plan_ladder, plan_ward7, refusal_code, reload, send, staff_file,
  token_of, transmit, wait_for_ann, with_busy_ward, with_server,
}

with scenarios

// ## Signing in

test "a stranger is turned away, and the lines after that aren't run" {
  with_server(() => {
    hello = each("HELLO wrong", "HELLO", "ROLES", "")
    reply = write_bytes("stranger", "{hello}\nHELLO {token_of("cora")}\nROLE ward7\n", 1s)
    expect reply.bytes() == "ERR not-signed-in begin with HELLO and your token\n"
    expect reply.is_closed()
    expect send("cora", "ROLES") == "OK 0"
  })
}

test "a token that's short enough to guess doesn't work, even if its hash is in the staff file" {
  with_server(() => {
    hash = codec.hex(sha256.sha256("123456789012345"))
    reload(staff_file() + "zed 1 sha256:{hash}\n")
    _ = offer("ann", "COVER zed now +1h")  // The file has loaded.
    expect refusal_code("zed", "HELLO 123456789012345") == "not-signed-in"
  })
}

test "a stranger's first line can't be too long or too late, but staff may be silent" {
  with_server(() => {
    plan_ward7()
    expect dial("long", "x".repeat(3_000)) == "* BYE too-long"
    expect transmit("late", "", 29s) == ""
    farewell = write_bytes("late", "", 2s)
    expect farewell.bytes() == "* BYE idle\n" and farewell.is_closed()
    expect dial("ann", "WHO ward7") == "OK ann is on the schedule"
  })
}

// ## Dialing in again

test "a new connection takes over from the same person's old one" {
  with_server(() => {
    expect send("other phone", "HELLO {token_of("ann")}") == "OK ann"
    expect hear("ann") == "* BYE replaced"
    _ = offer("bo", "COVER ann now +1h")
    expect hear("other phone").starts_with("* OFFER 1 ")
  })
}

test "a call moves with its people to their new connections" {
  with_server(() => {
    plan_ladder()
    why = "ward7: ann is on the schedule"
    expect send("nina", "CALL ward7") == "OK 1"
    expect dial("ann 2", "HELLO {token_of("ann")}") == "OK ann\n* RESUMED 1 rung-by nina {why}"
    expect dial("nina 2", "HELLO {token_of("nina")}") == "OK nina\n* RESUMED 1 calling ann {why}"
    expect dial("ann 2", "ANSWER 1") == "OK"
    expect dial("ann 3", "HELLO {token_of("ann")}") == "OK ann\n* RESUMED 1 talking nina {why}"
    expect send("nina 2", "SAY hello") == "OK"
    expect hear("ann 3") == "* SAID 1 nina hello"
  })
}

test "when a new connection takes over a conversation, the other person is told" {
  with_server(() => {
    plan_ladder()
    connect("nina", "ward7", "ann", 1)
    why = "ward7: ann is on the schedule"
    expect dial("nina", "SAY Bed 4 is allergic to penicillin") == "OK"
    expect dial("ann 2", "HELLO {token_of("ann")}") == "OK ann\n* RESUMED 1 talking nina {why}"
    expect hear("nina") == "* REDIALED 1 ann"
    expect dial("nina 2", "HELLO {token_of("nina")}") == "OK nina\n* RESUMED 1 talking ann {why}"
    expect hear("ann 2") == "* REDIALED 1 nina"

    expect dial("nina 2", "SAY No penicillin") == "OK"
    expect dial("ann 2", "SAY Got it") == "* SAID 1 nina No penicillin\nOK"
    expect hear("nina 2") == "* SAID 1 ann Got it"
  })
}

test "nobody is told of a new connection while the call is still ringing" {
  with_server(() => {
    plan_ladder()
    expect send("nina", "CALL ward7") == "OK 1"
    expect dial("ann 2", "HELLO {token_of("ann")}")
      == "OK ann\n* RESUMED 1 rung-by nina ward7: ann is on the schedule"
    expect hear("nina") == ""
    expect send("nina 2", "HELLO {token_of("nina")}") == "OK nina"
    expect hear("ann 2") == ""
  })
}

test "a request that was held up on an old connection can't end the call on the new one" {
  with_server(() => {
    plan_ladder()
    connect("nina", "ward7", "ann", 1)

    // The hang-up waits for a slow change, and then behind more words than Ann's connection holds.
    set_disk_fault(:slow(10s))
    expect transmit("ann", "COVER cy +2h +3h\nHANGUP\n", 100ms) == ""
    for _ in 0..33 { expect send("nina", "SAY {"x".repeat(2_000)}") == "OK" }
    wait(30s)

    expect dial("ann 2", "HELLO {token_of("ann")}").starts_with("OK ann\n* RESUMED 1 talking ")
    expect hear("ann").lines().last_items(2) == [Refusal.replaced.reply(), "* BYE replaced"]
    expect dial("ann 2", "SAY still here") == "OK"
    expect hear("nina") == "* REDIALED 1 ann\n* SAID 1 ann still here"
  })
}

test "a connection that takes over keeps a waiting call, and is told of it after RESUMED" {
  with_busy_ward(() => {
    wait_for_ann("nora", 2)
    expect dial("nora 2", "HELLO {token_of("nora")}") == "OK nora\n* WAITING 2 ann ward7"
    expect send("nora 2", "CALL reg") == "OK 3"
    expect dial("nora 3", "HELLO {token_of("nora")}")
      == "OK nora\n* RESUMED 3 calling cy reg: cy is on the schedule\n* WAITING 2 ann ward7"
    expect hear("ann") == ""
    expect dial("nora 3", "CANCEL 2") == "OK"
  })
}

// ## Long and slow lines

test "a line that's too long is refused, and the conversation goes on" {
  with_server(() => {
    plan_ladder()
    connect("nina", "ward7", "ann", 1)
    expect refusal_code("nina", "SAY {"x".repeat(each(2_045, 50_000))}") == "long-line"
    expect send("nina", "SAY sorry") == "OK"
    expect hear("ann") == "* SAID 1 nina sorry"
  })
}

test "a phone rings while its owner is partway through a line that's too long" {
  with_server(() => {
    plan_ladder()
    expect transmit("ann", "x".repeat(3_000), 100ms) == ""
    expect send("nina", "CALL ward7") == "OK 1"
    expect hear("ann") == "* RING 1 nina ward7: ann is on the schedule"
    expect dial("ann", "") == Refusal.long_line.reply()
    expect send("ann", "ANSWER 1") == "OK"
  })
}

test "however a line arrives, notices don't wait for it, and it gets one reply" {
  with_server(() => {
    plan_ladder()
    connect("nina", "ward7", "ann", 1)

    // The sizes are on each side of the limit, and of twice the limit.
    size = each(5, 2_048, 2_049, 4_096, 4_097, 9_000)
    words = "x".repeat(size - "SAY ".size)
    line = "SAY {words}{each("", "\r")}"
    for piece in line.bytes.chunks(each(1_024, 2_049, 10_000)) {
      expect transmit("ann", piece.utf8_lossy(), 100ms) == ""
      expect dial("nina", "SAY are you there?") == "OK"
      expect hear("ann") == "* SAID 1 nina are you there?"
    }

    (reply, relayed) = if size <= 2_048 {
      ("OK", "* SAID 1 ann {words}\n")
    } else {
      (Refusal.long_line.reply(), "")
    }

    expect dial("ann", "\nSAY yes") == "{reply}\nOK"
    expect hear("nina") == "{relayed}* SAID 1 ann yes"
  })
}

test "a line of any size has a minute to arrive" {
  with_server(() => {
    expect transmit("ann", "x".repeat(each(5, 2_049, 4_096, 9_000)), 59s) == ""
    expect transmit("ann", "", 2s) == "* BYE idle"
  })
}

test "a line that's too long has another minute for each 2 KB" {
  with_server(() => {
    expect transmit("ann", "x", 30s) == ""
    expect transmit("ann", "x".repeat(3_000), 59s) == ""
    expect transmit("ann", "", 2s) == "* BYE idle"
  })
}
