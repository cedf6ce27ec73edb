// Swapping one shift for another.
import tasks
import server/scenarios { move_clock, set_disk_fault }
import ./hospital {
  agree_cover, let_saves_finish, offer, on_schedule, plan, plan_three_shifts, redial, refusal_code,
  reload, send, staff_file, transmit, with_server,
}

with scenarios

test "an accepted swap exchanges two shifts" {
  with_server(() => {
    plan_three_shifts()
    id = offer("ann", "SWAP ward7 now ward7 +10h")
    expect send("bo", "OFFERS").starts_with("OK 1\n{id} ann bo swap ward7 ")
    expect on_schedule("ward7") == "ann bo cy"

    expect send("bo", "ACCEPT {id}") == "OK"
    expect on_schedule("ward7") == "bo ann cy"
    expect send("nina", "WHO ward7") == "OK bo is on by a swap with ann"
    plan(["REASSIGN ward7 now di"])
    expect send("nina", "WHO ward7") == "OK di is on the schedule"
  })
}

test "nobody can offer a shift that isn't theirs" {
  with_server(() => {
    plan_three_shifts()
    expect refusal_code("cy", "SWAP ward7 now ward7 +10h") == "not-your-shift"
    expect refusal_code("ann", "SWAP ward7 now ward7 +1h") == "not-your-shift"
    expect refusal_code("ann", "SWAP ward7 now ward7 +30h") == "no-such-shift"
  })
}

test "a swap is refused if the rota has moved on since it was offered" {
  with_server(() => {
    plan_three_shifts()
    id = offer("ann", "SWAP ward7 now ward7 +10h")
    (change, code) = each(
      ("UNSHIFT ward7 now", "shift-changed"),
      ("REASSIGN ward7 +10h di", "shift-changed"),
      ("ann leaves", "no-such-person"),
      ("her shift ends", "no-such-offer"),
    )
    match change {
      "ann leaves" => reload(staff_file(without: ["ann"]))
      "her shift ends" => move_clock(8h)
      else => plan([change])
    }

    before = on_schedule("ward7")
    expect refusal_code("bo", "ACCEPT {id}") == code
    expect on_schedule("ward7") == before
  })
}

test "a swap is refused if either shift would go to a stand-in who has left the staff" {
  with_server(() => {
    plan_three_shifts()
    id = offer("ann", "SWAP ward7 now ward7 +10h")
    (away, window) = each(("bo", "+7h +9h"), ("ann", "+8h +10h"))
    agree_cover(away, "di", window)
    reload(staff_file(without: ["di"]))
    expect refusal_code("bo", "ACCEPT {id}") == "stand-in-left"
    expect refusal_code("ann", "SWAP ward7 now ward7 +10h") == "stand-in-left"
    expect on_schedule("ward7") == "ann bo cy"
  })
}

test "when two people accept swaps for one shift at once, only one gets it" {
  with_server(() => {
    plan_three_shifts()
    asked = ["+10h", "+18h"].map(at => offer("ann", "SWAP ward7 now ward7 {at}"))
    replies = simulate(
      only: [],
      () => tasks.map_index(2, i => refusal_code(["bo", "cy"][i], "ACCEPT {asked[i]}")),
    )
    expect replies.sorted() == ["OK", "shift-changed"]
    expect on_schedule("ward7") == if replies[0] == "OK" { "bo ann cy" } else { "cy bo ann" }
  })
}

test "a swap whose connection is lost while it's being saved happens whole, a little later" {
  with_server(() => {
    plan_three_shifts()
    id = offer("ann", "SWAP ward7 now ward7 +10h")
    set_disk_fault(:slow(2s))
    _ = transmit("bo", "ACCEPT {id}\n", 100ms)
    redial("bo")
    expect on_schedule("ward7") == "ann bo cy" and send("bo", "OFFERS").starts_with("OK 1")

    let_saves_finish()
    expect on_schedule("ward7") == "bo ann cy" and send("bo", "OFFERS") == "OK 0"
  })
}

// This runs with a crash, a power loss, a full disk or a failed sync at each write in turn.
test "whatever fails, a swap happens whole or not at all, and a confirmed one is kept" {
  with_server(() => {
    plan_three_shifts()
    id = offer("ann", "SWAP ward7 now ward7 +10h")
    reply = simulate(() => send("bo", "ACCEPT {id}"))

    let_saves_finish()
    for person in ["cora", "bo"] { redial(person) }
    was_saved = on_schedule("ward7") == "bo ann cy" and send("bo", "OFFERS") == "OK 0"
    was_dropped = on_schedule("ward7") == "ann bo cy" and send("bo", "OFFERS").starts_with("OK 1")
    expect was_saved or (was_dropped and reply != "OK")
  })
}
