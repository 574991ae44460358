fn in_utc(local: Str) -> Text {
  zone.format("%FT%TZ", moment(zone.LocalTime.read(local) else panic("that's a time")))
}

test "Sweden is one hour ahead in winter, and two in summer" {
  expect in_utc("2027-01-08T07:00") == "2027-01-08T06:00:00Z"
  expect in_utc("2027-07-08T07:00") == "2027-07-08T05:00:00Z"
  expect in_utc("2090-07-08T07:00") == "2090-07-08T05:00:00Z"
}

test "a skipped time is the moment that the clocks go forward" {
  expect in_utc("2027-03-28T{each("02:00", "02:30", "03:00")}") == "2027-03-28T01:00:00Z"
}

test "a repeated time is the first of the two" {
  expect in_utc("2027-10-31T02:30") == "2027-10-31T00:30:00Z"
  expect in_utc("2027-10-31T03:00") == "2027-10-31T02:00:00Z"
}

test "times are shown as the panel shows them" {
  expect date_and_time(Moment.epoch()) == "1970-01-01 01:00"
  expect hours(Moment.epoch(), Moment.epoch() + 150m) == "01:00–03:30"
}

test "a full time has a date and at least hours and minutes" {
  expected = zone.LocalTime.read("2027-01-08T07:30") else panic("that's a time")
  text = "2027-01-08{each("T", " ")}07:30{each("", ":00", ":00.000")}"
  expect FullTime.read(text) == FullTime { local: expected }
}

test "a time that's partial, or has a zone, isn't a full time" {
  expect FullTime.read(each("2027-01-08", "2027-01-08T07", "07:30", "2027-01-08T07:30Z")) == none
}
