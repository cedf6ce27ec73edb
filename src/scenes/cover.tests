// Offering, accepting and ending cover.
import tasks
import server/scenarios { move_clock }
import ./hospital {
  agree_cover, dial, hear, move_clock_to, offer, plan, plan_ward7, refusal_code, reload, send,
  staff_file, with_server,
}

with scenarios

test "cover begins once it's accepted, and ends by itself" {
  with_server(() => {
    plan_ward7()
    id = offer("ann", "COVER bo now +2h")
    expect send("bo", "OFFERS").starts_with("OK 1\n{id} ann bo cover ")
    expect send("nina", "WHO ward7") == "OK ann is on the schedule"

    expect send("bo", "ACCEPT {id}") == "OK"
    agree_cover("bo", "cy", "now +1h")
    expect send("bo", "OFFERS") == "OK 0"
    expect send("nina", "COVERS ann").starts_with("OK 1\nbo ")
    expect send("nina", "WHO ward7")
      == "OK cy is covering for bo, who is covering for ann, who is on the schedule"

    move_clock(2h)
    expect send("nina", "WHO ward7") == "OK ann is on the schedule"
    expect send("nina", "COVERS ann") == "OK 0"
  })
}

test "each side hears what the other does" {
  with_server(() => {
    window = "2999-01-08T08:00:00Z 2999-01-08T12:00:00Z"
    for id in [1, 2] { expect dial("ann", "COVER bo {window}") == "OK {id}" }
    expect hear("bo") == "* OFFER 1 ann bo cover {window}\n* OFFER 2 ann bo cover {window}"
    for line in ["REJECT 1", "ACCEPT 2"] { expect dial("bo", line) == "OK" }
    expect hear("ann") == "* REJECTED 1 ann bo cover {window}\n* ACCEPTED 2 ann bo cover {window}"
    expect dial("cora", "UNCOVER ann 2999-01-08T09:00:00Z") == "OK"
    for person in ["ann", "bo"] { expect hear(person) == "* UNCOVERED ann bo {window}" }
    expect hear("cy") == ""
  })
}

test "only the person who was asked can accept, and only while the offer stands" {
  with_server(() => {
    id = offer("ann", "COVER bo now +2h")
    expect refusal_code("ann", "ACCEPT {id}") == "not-allowed"
    for line in ["ACCEPT {id}", "REJECT {id}"] {
      expect refusal_code("cy", line) == "no-such-offer"
    }

    expect send("cy", "OFFERS") == "OK 0"

    match each("withdrawn", "rejected", "lapsed") {
      "withdrawn" => expect send("ann", "REJECT {id}") == "OK"
      "rejected" => expect send("bo", "REJECT {id}") == "OK"
      else => move_clock(2h)
    }

    expect refusal_code("bo", "ACCEPT {id}") == "no-such-offer"
  })
}

test "cover that can't work is refused when it's asked for" {
  with_server(() => {
    agree_cover("ann", "bo", "now +2h")
    expect refusal_code("bo", "COVER ann +1h +3h") == "cover-loop"
    expect refusal_code("bo", "COVER bo now +1h") == "cover-loop"
    expect refusal_code("ann", "COVER cy +1h +3h") == "overlap"
    expect refusal_code("bo", "COVER zed now +1h") == "no-such-person"
    expect refusal_code("bo", "COVER cy 1969-01-01T08:00:00Z 1969-01-01T20:00:00Z") == "past"
  })
}

test "cover that has ended doesn't count toward a loop" {
  with_server(() => {
    id = offer("bo", "COVER ann now +3h")
    agree_cover("ann", "bo", "now +1h")
    expect refusal_code("ann", "ACCEPT {id}") == "cover-loop"
    move_clock(1h)
    expect send("ann", "ACCEPT {id}") == "OK"
  })
}

test "cover is ended early by the person who's away or a coordinator" {
  with_server(() => {
    agree_cover("ann", "bo", "now +2h")
    expect refusal_code("bo", "UNCOVER ann now") == "not-allowed"
    expect send(each("ann", "cora"), "UNCOVER ann now") == "OK"
    expect refusal_code("ann", "UNCOVER ann now") == "no-such-cover"
  })
}

test "cover that's over can't be cancelled" {
  with_server(() => {
    agree_cover("ann", "bo", "2027-03-02T08:00:00Z 2027-03-02T12:00:00Z")
    agree_cover("ann", "bo", "2027-03-02T12:00:00Z 2027-03-02T16:00:00Z")
    move_clock_to("2027-03-02T12:30:00Z")
    expect refusal_code("ann", "UNCOVER ann 2027-03-02T11:00:00Z") == "past"
    expect hear("bo") == ""
  })
}

test "when three people accept a ring of covers at once, the last is refused" {
  with_server(() => {
    ring = [("ann", "bo"), ("bo", "cy"), ("cy", "ann")]
    ids = ring.map(((away, by)) => offer(away, "COVER {by} now +2h"))
    replies =
      simulate(only: [], () => tasks.map_index(3, i => refusal_code(ring[i].1, "ACCEPT {ids[i]}")))
    expect replies.sorted() == ["OK", "OK", "cover-loop"]
  })
}

test "cover is refused if it would send calls to a stand-in who has left the staff" {
  with_server(() => {
    plan(["ROLE icu", "SHIFT icu ann now +8h"])
    agree_cover("cy", "di", "now +2h")
    id = offer("ann", "COVER cy now +4h")
    reload(staff_file(without: ["di"]))
    expect refusal_code("cy", "ACCEPT {id}") == "stand-in-left"
    expect refusal_code("ann", "COVER cy +1h +3h") == "stand-in-left"
    expect send("nina", "WHO icu") == "OK ann is on the schedule"
    expect send("cora", "GAPS now +7h") == "OK 0"

    if each(true, false) { expect send("cy", "UNCOVER cy now") == "OK" } else { move_clock(2h) }
    expect send("cy", "ACCEPT {id}") == "OK"
    expect send("nina", "WHO icu") == "OK cy is covering for ann, who is on the schedule"
  })
}

test "the 101st cover is refused when it's accepted, and its offer stays open" {
  with_server(() => {
    for year in 2100..2200 {
      agree_cover("ann", "di", "{year}-01-01T00:00:00Z {year}-01-02T00:00:00Z")
    }

    window = "2999-01-08T08:00:00Z 2999-01-08T09:00:00Z"
    expect send("ann", "COVER di {window}") == "OK 101"
    expect send("di", "ACCEPT 101") == "ERR too-many there's no room for another"
    expect send("di", "OFFERS") == "OK 1\n101 ann di cover {window}"
    expect send("ann", "UNCOVER ann 2100-01-01T00:00:00Z") == "OK"
    expect send("di", "ACCEPT 101") == "OK"
  })
}
