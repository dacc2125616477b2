// A slot of three hours.
fn at(start: Str) -> Slot {
  (timestamp, offset) = time.Timestamp.parse_zoned(start)
  Slot { starts: timestamp.moment(), ends: timestamp.moment() + 3h, offset }
}

test "slots overlap only if they share some time, whatever their offsets" {
  expect at("2027-03-05T10:00:00Z").overlaps(at("2027-03-05T12:59:00Z"))
  expect not at("2027-03-05T10:00:00Z").overlaps(at("2027-03-05T13:00:00Z"))
  expect at("2027-03-05T10:00:00Z").overlaps(at("2027-03-05T19:00:00+09:00"))
}

test "a week runs from Monday to Sunday by the local clock" {
  week = at("2027-03-01T00:00:00+01:00").week()
  expect at("2027-03-07T23:59:00-08:00").week() == week
  expect at("2027-03-08T00:00:00+09:00").week() == week + 1
  expect at("2027-02-28T23:59:00-08:00").week() == week - 1
}

test "days and weeks agree with the calendar" (
  date: time.Date,
  clock: time.TimeOfDay,
  offset: time.Offset,
) {
  starts = date.at(clock) - 1m * offset
  slot = Slot { starts, ends: starts + 1h, offset }
  expect slot.day() == date.day_number()
  expect slot.week() * 7 - 3 == date.day_number() - (date.weekday() - 1)
}
