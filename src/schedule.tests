import ./helpers { hour, hours }

fn ward_with(shifts: [(Person, Int, Int)]) -> Schedule {
  var schedule = Schedule.new()
  schedule.set_role("ward", none)
  for (person, from, until) in shifts {
    schedule.add_shift(Shift { role: "ward", window: hours(from, until), person }, hour(0))
  }

  schedule
}

test "a shift change belongs to the shift that begins" {
  schedule = ward_with([("bo", 20, 32), ("ann", 8, 20)])
  expect schedule.shift_at("ward", hour(8) - 1s) is none
  expect schedule.shift_at("ward", hour(20) - 1s)?.person == "ann"
  expect schedule.shift_at("ward", hour(20))?.person == "bo"
  expect schedule.shift_at("ward", hour(32)) is none
}

test "a shift is refused exactly when it shares an hour with another" {
  from = each(0..7)
  until = each(from + 1..8)
  if [2, 3, 5].any(taken => from <= taken < until) {
    expect ward_with([("ann", 2, 4), ("ann", 5, 6), ("bo", from, until)]) fails :overlap
  } else {
    expect ward_with([("ann", 2, 4), ("ann", 5, 6), ("bo", from, until)]).shifts.size() == 3
  }
}

test "a role's shifts aren't taken for another's" {
  var schedule = ward_with([("ann", 8, 20)])
  schedule.set_role("war", none)
  expect schedule.shift_at("war", hour(9)) is none
  schedule.add_shift(Shift { role: "war", window: hours(8, 20), person: "ann" }, hour(0))
}

test "a role that's full has room again once a shift is over" {
  var schedule = ward_with(List.filled_by(max_shifts_per_role, i => ("ann", i, i + 1)))
  extra = Shift { role: "ward", window: hours(5_000, 5_001), person: "bo" }
  expect schedule.add_shift(extra, hour(1) - 1s) fails :too_many
  schedule.add_shift(extra, hour(1))
}

test "a ladder names each role once, even if the backups form a ring" {
  var schedule = ward_with([])
  schedule.set_role("icu", "ward")
  schedule.set_role("clinic", "icu")
  expect schedule.ladder("clinic") == ["clinic", "icu", "ward"]
  schedule.set_role("ward", "icu")
  expect schedule.ladder("clinic") == ["clinic", "icu", "ward"]
  expect schedule.ladder("ward") == ["ward", "icu"]
}
