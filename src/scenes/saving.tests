// What's kept when the disk or the power fails.
import server/scenarios { power_loss, set_disk_fault, start }
import ./hospital {
  connect, let_saves_finish, offer, plan_ladder, plan_ward7, redial, refusal_code, send,
  with_server,
}

with scenarios

test "a change that can't be saved is refused, and isn't seen" {
  with_server(() => {
    set_disk_fault(:full)
    expect refusal_code("cora", "ROLE ward7") == "not-saved"
    expect send("cora", "ROLES") == "OK 0"

    set_disk_fault(:ok)
    expect send("cora", "ROLE ward7") == "OK"
  })
}

test "calls still go through when the disk is full" {
  with_server(() => {
    plan_ladder()
    set_disk_fault(:full)
    expect refusal_code("cora", "ROLE icu") == "not-saved"
    connect("nina", "ward7", "ann", 1)
  })
}

// All that can be asked about the rota.
fn whole_rota() -> List<Text> {
  ["ROLES", "SHIFTS ward7", "WHO ward7", "COVERS ann", "COVERS bo", "OFFERS"].map(
    line => send("ann", line)
  )
}

test "each kind of change that's confirmed survives a power failure straight afterward" {
  with_server(() => {
    for (person, line) in [
      ("cora", "ROLE icu"),
      ("cora", "ROLE ward7 icu"),
      ("cora", "SHIFT ward7 ann now +8h"),
      ("cora", "SHIFT ward7 cy +9h +16h"),
      ("cora", "REASSIGN ward7 +10h bo"),
      ("ann", "COVER bo now +2h"),
      ("bo", "REJECT 1"),
      ("ann", "COVER bo now +2h"),
      ("bo", "ACCEPT 2"),  // An offer's number isn't used again, even after a restart.
      ("ann", "UNCOVER ann now"),
      ("ann", "SWAP ward7 now ward7 +10h"),
      ("bo", "ACCEPT 3"),
      ("cora", "UNSHIFT ward7 +10h"),
      ("cora", "ROLE ward7"),
      ("cora", "RETIRE icu"),
    ] {
      before = whole_rota()
      expect send(person, line).starts_with("OK")
      after = whole_rota()
      expect after != before

      power_loss()
      start([])
      for each_person in ["cora", "ann", "bo"] { redial(each_person) }
      expect whole_rota() == after
    }
  })
}

test "whatever fails, cover is either in force or still on offer, and confirmed cover is kept" {
  with_server(() => {
    plan_ward7()
    id = offer("ann", "COVER bo now +2h")
    reply = simulate(() => send("bo", "ACCEPT {id}"))

    let_saves_finish()
    redial("bo")
    (holder, offers) = (send("bo", "WHO ward7"), send("bo", "OFFERS"))
    was_saved = holder == "OK bo is covering for ann, who is on the schedule" and offers == "OK 0"
    was_dropped = holder == "OK ann is on the schedule" and offers.starts_with("OK 1\n{id} ")
    expect was_saved or (was_dropped and reply != "OK")
  })
}
