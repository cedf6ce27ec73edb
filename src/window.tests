fn reformat(word: Str) -> Text? {
  now = time.parse("2027-01-08T19:00:00Z") else panic("that's a time")
  format_time(try parse_time(word, now))
}

test "a time is given exactly or from now, and is written in UTC" {
  expect reformat("now") == "2027-01-08T19:00:00Z"
  expect reformat("+1h30m") == "2027-01-08T20:30:00Z"
  expect reformat("+2d") == "2027-01-10T19:00:00Z"
  expect reformat("2027-03-28T08:00:00+01:00") == "2027-03-28T07:00:00Z"
  expect reformat("9999-12-31T23:59:59Z") == "9999-12-31T23:59:59Z"
}

test "a time that's unclear or out of range is refused" {
  for word in ["", "+", "-1h", "+-1h", "+1.5s", "+9000y", "20:00", "2027-01-08T20:00:00"] {
    expect reformat(word) is none
  }
}
