import ./helpers { hour, hours, staff_of }

fn arranged(plans: [(Person, Person, Int, Int)]) -> Covers {
  var covers = Covers.new()
  for (away, by, from, until) in plans {
    covers.add(away, Cover { by, window: hours(from, until) })
  }

  covers
}

test "a call follows each cover that's in force" {
  covers = arranged([("ann", "bo", 1, 5), ("bo", "cy", 2, 3)])
  expect covers.follow("ann", hour(0)) == Handover { person: "ann", away: [] }
  expect covers.follow("ann", hour(1)) == Handover { person: "bo", away: ["ann"] }
  expect covers.follow("ann", hour(2)) == Handover { person: "cy", away: ["ann", "bo"] }
  expect covers.follow("ann", hour(5)).person == "ann"
}

test "cover that would loop is refused, even if only for an hour far ahead" {
  expect arranged([("ann", "ann", 0, 1)]) fails :cover_loop
  expect arranged([("ann", "bo", 0, 2), ("bo", "ann", 1, 3)]) fails :cover_loop
  expect arranged([
    ("ann", "bo", 0, 9_000),
    ("bo", "cy", 8_000, 8_001),
    ("cy", "ann", 0, 9_000),
  ]) fails :cover_loop
}

test "covers that are never all in force at once aren't a loop" {
  _ = arranged([("ann", "bo", 0, 2), ("bo", "ann", 2, 4)])
  _ = arranged([("ann", "bo", 0, 2), ("bo", "cy", 1, 3), ("cy", "ann", 0, 1), ("cy", "ann", 2, 9)])
}

test "calls may pass through someone who has left, but only while that person has cover" {
  covers = arranged([("ann", "dee", 1, 9), ("dee", "cy", 3, 5), ("dee", "bo", 1, 3)])
  staff = staff_of(["ann", "bo", "cy"])
  expect covers.leads_to_staff("ann", hours(0, 5), staff)
  expect not covers.leads_to_staff("ann", hours(0, 6), staff)
  expect not covers.leads_to_staff("ann", hours(0, 5), staff_of(["ann", "bo"]))
  expect covers.leads_to_staff("ann", hours(9, 9_000), staff)
}

test "someone with the most covers has room again once one is over" {
  var covers = arranged(List.filled_by(max_covers_per_person, i => ("ann", "bo", i, i + 1)))
  extra = Cover { by: "cy", window: hours(500, 501) }
  expect covers.add("ann", extra) fails :too_many
  covers.forget_past("ann", hour(1))
  covers.add("ann", extra)
}

test "someone with the most covers can still have one extended" {
  var covers = arranged(List.filled_by(max_covers_per_person, i => ("ann", "bo", 2 * i, 2 * i + 1)))
  longer = covers.extend("ann", hour(4), hour(6), staff_of(["ann", "bo"]), hour(0))
  expect longer == Cover { by: "bo", window: hours(4, 6) }
  expect covers.of("ann").size == max_covers_per_person
}

// ## Against a model that writes down who covers for whom in each hour

type Doctor = ann | bo | cy | dee
type Hour = Int where 0 <= it < 6
type Step = add(Doctor, Doctor, Hour, Hour) | end(Doctor, Hour) | extend(Doctor, Hour, Hour)

// `step` tells apart two covers by the same doctor.
data Entry { by: Doctor, step: Int }

// Returns none if the call goes round in circles.
fn model_follow(model: Map<(Doctor, Int), Entry>, first: Doctor, at: Int) -> Doctor? {
  var doctor = first
  for _ in Doctor.all { doctor = model.get((doctor, at))?.by else return doctor }

  none
}

// Dee has left the staff.
fn extend(edit covers: Covers, away: Doctor, named: Hour, until: Int) -> Cover {
  covers.extend(away.name, hour(named), hour(until), staff_of(["ann", "bo", "cy"]), hour(0))
}

fn extend_both(
  edit covers: Covers,
  edit model: Map<(Doctor, Int), Entry>,
  away: Doctor,
  named: Hour,
  until: Int,
) {
  entry = copy model.get((away, named)) else {
    expect extend(edit covers, away, named, until) fails :no_such_cover
    return
  }

  var from = Int(named), end = Int(named)
  while model.get((away, from - 1)) == entry { from -= 1 }
  while model.get((away, end)) == entry { end += 1 }
  var tried = copy model
  for at in end..until { tried[(away, at)] = entry }

  if until <= end {
    expect extend(edit covers, away, named, until) fails :not_later
  } else if any at in end..until { model.has((away, at)) } {
    expect extend(edit covers, away, named, until) fails :overlap
  } else if any at in end..until { model_follow(tried, away, at) is none } {
    expect extend(edit covers, away, named, until) fails :cover_loop
  } else if any at in end..until { model_follow(tried, away, at) == :dee } {
    expect extend(edit covers, away, named, until) fails :stand_in_left
  } else {
    expect extend(edit covers, away, named, until)
      == Cover { by: entry.by.name, window: hours(from, until) }
    model = tried
  }
}

test "covers agree with the model" (steps: List<Step>) {
  var covers = Covers.new(), model = Map<(Doctor, Int), Entry>()
  for index, step in steps {
    match step {
      :add(away, by, a, b) => {
        (from, until) = (min(a, b), max(a, b) + 1)
        cover = Cover { by: by.name, window: hours(from, until) }
        var tried = copy model
        for at in from..until { tried[(away, at)] = Entry { by, step: index } }

        if any at in from..until { model.has((away, at)) } {
          expect covers.add(away.name, cover) fails :overlap
        } else if any at in from..until { model_follow(tried, away, at) is none } {
          expect covers.add(away.name, cover) fails :cover_loop
        } else {
          covers.add(away.name, cover)
          model = tried
        }
      }
      :end(away, at) => if model.get((away, at))?.step is some(ended) {
        _ = covers.end(away.name, hour(at), hour(0))
        model.retain((_, entry) => entry.step != ended)
      } else {
        expect covers.end(away.name, hour(at), hour(0)) fails :no_such_cover
      }
      :extend(away, at, last) => extend_both(edit covers, edit model, away, at, last + 1)
    }

    for doctor in Doctor.all {
      for at in 0..7 {
        expect model_follow(model, doctor, at)?.name == covers.follow(doctor.name, hour(at)).person
      }
    }
  }
}
