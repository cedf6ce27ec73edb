// A coordinator's moving the end of a cover later, with `EXTEND`.
import tasks
import server/scenarios { close, power_loss, set_disk_fault, start, wait }
import ./hospital {
  agree_cover, connect, dial, hear, hear_everyone, let_saves_finish, move_clock_to, offer, plan,
  plan_ward7, redial, refusal_code, reload, send, staff_file, token_of, transmit, with_server,
}

with scenarios

const t0 = "2027-03-02T08:00:00Z"
const t1 = "2027-03-02T09:00:00Z"
const t2 = "2027-03-02T10:00:00Z"
const t3 = "2027-03-02T11:00:00Z"
const t4 = "2027-03-02T12:00:00Z"
const for_ann = "covering for ann, who is on the schedule"

// It's just after t0. Ann has ward7, whose calls climb to Cy, and Bo covers for her from t0 to t1.
fn with_ann_in_surgery(scenario: fn()) {
  with_server(() => {
    agree_cover("ann", "bo", "{t0} {t1}")
    move_clock_to(t0)
    plan_ward7()
    _ = hear_everyone()
    scenario()
  })
}

// Checks that the request is refused, changes none of Ann's cover and tells nobody else.
fn refuse_extension(person: Str, line: Str, code: Str) {
  _ = hear_everyone()
  before = send("nina", "COVERS ann")
  expect refusal_code(person, line) == code
  expect hear_everyone() == [] and send("nina", "COVERS ann") == before
}

test "extended cover is still one cover, survives a power failure and can be cancelled" {
  with_ann_in_surgery(() => {
    expect dial("cora", "EXTEND ann now {t3}") == "OK"
    notice = "* EXTENDED ann bo {t0} {t3}"
    expect hear_everyone() == ["ann {notice}", "bo {notice}"]
    for _ in 0..2 {
      expect send("nina", "COVERS ann") == "OK 1\nbo {t0} {t3}"
      expect send("nina", "WHO ward7 {t2}") == "OK bo is {for_ann}"
      expect send("nina", "WHO ward7 {t3}") == "OK ann is on the schedule"
      power_loss()
      start([])
      for person in ["nina", "ann", "bo"] { redial(person) }
    }

    expect dial("ann", "UNCOVER ann {t2}") == "OK"
    expect hear("bo") == "* UNCOVERED ann bo {t0} {t3}"
    expect send("nina", "WHO ward7") == "OK ann is on the schedule"
  })
}

test "a call that's waiting for the stand-in stays with them past the old end" {
  with_ann_in_surgery(() => {
    connect("nina", "ward7", "bo", 1, for_ann)
    move_clock_to("2027-03-02T08:59:57Z")
    expect dial("nora", "WAIT ward7") == "OK 2\n* WAITING 2 bo ward7"
    expect dial("cora", "EXTEND ann now {t2}") == "OK"
    wait(5s)
    notice = "* EXTENDED ann bo {t0} {t2}"
    expect hear_everyone() == ["ann {notice}", "bo * QUEUED 2 nora ward7", "bo {notice}"]
    expect dial("nina", "HANGUP") == "OK"
    expect hear("bo") == "* ENDED 1 hung-up\n* RING 2 nora ward7: bo is {for_ann}"
  })
}

test "only a coordinator can extend cover, and only to a later end" {
  with_ann_in_surgery(() => {
    for person in ["ann", "bo", "nina"] {
      refuse_extension(person, "EXTEND ann now {t2}", "not-allowed")
    }

    for (line, code) in [
      ("EXTEND ann {t1} {t2}", "no-such-cover"),
      ("EXTEND cy now {t2}", "no-such-cover"),
      ("EXTEND zed now {t2}", "no-such-cover"),
      ("EXTEND ann now {t1}", "bad-time"),
      ("EXTEND ann now +30m", "bad-time"),
      ("EXTEND ann now 1969-01-01T08:00:00Z", "bad-time"),
      ("EXTEND ann now", "bad-command"),
    ] {
      refuse_extension("cora", line, code)
    }

    expect send("nina", "COVERS ann") == "OK 1\nbo {t0} {t1}"
  })
}

test "cover can be extended as far as the next, which can be extended before it begins" {
  with_ann_in_surgery(() => {
    agree_cover("ann", "di", "{t2} {t3}")
    for until in ["2027-03-02T10:00:01Z", t4] {
      refuse_extension("cora", "EXTEND ann now {until}", "overlap")
    }

    plan(["EXTEND ann now {t2}"])
    _ = hear_everyone()
    plan(["EXTEND ann {t2} {t4}"])
    notice = "* EXTENDED ann di {t2} {t4}"
    expect hear_everyone() == ["ann {notice}", "di {notice}"]
    expect send("nina", "COVERS ann") == "OK 2\nbo {t0} {t2}\ndi {t2} {t4}"
  })
}

test "cover that's over can't be extended" {
  with_ann_in_surgery(() => {
    move_clock_to(each(t1, "2027-03-02T09:00:01Z"))
    refuse_extension("cora", "EXTEND ann {t0} {t2}", "past")
    expect send("nina", "WHO ward7") == "OK ann is on the schedule"
  })
}

test "cover can't be extended into a loop" {
  with_ann_in_surgery(() => {
    for (away, by) in each([("bo", "ann")], [("bo", "di"), ("di", "ann")]) {
      agree_cover(away, by, "{t2} {t3}")
    }

    refuse_extension("cora", "EXTEND ann now {each("2027-03-02T10:00:01Z", t4)}", "cover-loop")
    plan(["EXTEND ann now {t2}"])
  })
}

test "cover can't be extended to a time when calls would end up with someone who has left" {
  with_ann_in_surgery(() => {
    (leaver, times) = each(("bo", "{t1} {t2}"), ("di", "{t2} {t3}"))
    agree_cover("bo", "di", times)
    reload(staff_file(without: [leaver]))
    refuse_extension("cora", "EXTEND ann now 2027-03-02T10:00:01Z", "stand-in-left")
    plan(["EXTEND ann now {t2}"])
  })
}

test "when cover can't be extended because the stand-in has left, the shift can be reassigned" {
  with_ann_in_surgery(() => {
    reload(staff_file(without: ["bo"]))
    _ = hear_everyone()
    refuse_extension("cora", "EXTEND ann now {t2}", "stand-in-left")
    plan(["REASSIGN ward7 now di"])
    for at in ["now", t1] {
      expect send("nina", "WHO ward7 {at}") == "OK di is on the schedule"
    }
  })
}

test "a coordinator who extends their own cover gets just the reply" {
  with_ann_in_surgery(() => {
    agree_cover("cora", "di", "{t1} {t2}")
    _ = hear("cora")
    expect dial("cora", "EXTEND cora {t1} {t3}") == "OK"
    expect hear_everyone() == ["di * EXTENDED cora di {t1} {t3}"]
  })
}

test "a stand-in who isn't dialed in misses EXTENDED, and can look the cover up" {
  with_server(() => {
    agree_cover("ann", "di", "{t0} {t1}")
    _ = hear("ann")
    close("di")
    expect dial("cora", "EXTEND ann {t0} {t2}") == "OK"
    expect hear("ann") == "* EXTENDED ann di {t0} {t2}"
    expect dial("di", "HELLO {token_of("di")}") == "OK di"
    expect dial("di", "COVERS ann") == "OK 1\ndi {t0} {t2}"
  })
}

test "extending cover by someone who has left doesn't report them a second time" {
  with_ann_in_surgery(() => {
    agree_cover("bo", "di", "{t0} {t4}")
    reload(staff_file(without: ["bo"]))
    expect hear("cora") == "* STAND-IN-LEFT ann bo {t0} {t1}"
    _ = hear_everyone()
    expect dial("cora", "EXTEND ann now {t2}") == "OK"
    expect hear_everyone() == ["ann * EXTENDED ann bo {t0} {t2}"]
    expect dial("ann 2", "HELLO {token_of("ann")}") == "OK ann\n* STAND-IN-LEFT ann bo {t0} {t2}"
  })
}

test "a stand-in who leaves while an extension is being saved is reported once" {
  with_ann_in_surgery(() => {
    set_disk_fault(:slow(2s))
    _ = transmit("cora", "EXTEND ann now {t2}\n", each(100ms, 1_999ms, 2s, 2_001ms, 5s))
    simulate(only: [], () => reload(staff_file(without: ["bo"])))
    let_saves_finish()
    for person in ["ann", "cora"] {
      expect hear(person).count("* STAND-IN-LEFT ann bo {t0} ") == 1
    }

    expect send("nina", "COVERS ann") == "OK 1\nbo {t0} {t2} left"
  })
}

test "when an extension crosses with cover that clashes with it, just one of them is made" {
  with_ann_in_surgery(() => {
    (away, by, code) = each(("ann", "di", "overlap"), ("bo", "ann", "cover-loop"))
    id = offer(away, "COVER {by} {t2} {t3}")
    requests = [("cora", "EXTEND ann now {t4}"), (by, "ACCEPT {id}")]
    replies =
      simulate(only: [], () => tasks.map(requests, ((who, line)) => refusal_code(who, line)))
    expect replies.sorted() == ["OK", code]
    expect send("nina", "COVERS ann").lines()[1]
      == "bo {t0} {if replies[0] == "OK" { t4 } else { t1 }}"
  })
}

test "an extension that crosses with UNCOVER never brings the cover back" {
  with_ann_in_surgery(() => {
    requests = [("cora", "EXTEND ann now {t2}"), ("ann", "UNCOVER ann now")]
    replies =
      simulate(only: [], () => tasks.map(requests, ((who, line)) => refusal_code(who, line)))
    expect replies == ["OK", "OK"] or replies == ["no-such-cover", "OK"]
    expect send("nina", "COVERS ann") == "OK 0"
  })
}

test "an extension that arrives in time holds, even if it's saved after the old end" {
  with_ann_in_surgery(() => {
    move_clock_to("2027-03-02T08:59:59Z")
    set_disk_fault(:slow(2s))
    expect transmit("cora", "EXTEND ann now {t2}\n", 10s) == "OK"
    expect send("nina", "WHO ward7") == "OK bo is {for_ann}"
  })
}

test "whatever fails, cover keeps its old end or its new one, and a confirmed extension is kept" {
  with_ann_in_surgery(() => {
    reply = simulate(() => send("cora", "EXTEND ann now {t2}"))

    let_saves_finish()
    redial("nina")
    listed = send("nina", "COVERS ann")
    expect listed == "OK 1\nbo {t0} {t2}" or (listed == "OK 1\nbo {t0} {t1}" and reply != "OK")
  })
}
