fn reset_after(schedule: Schedule, at: Str) -> Text {
  moment = time.parse(at) else panic("not a time")
  "{time.Timestamp.of(Moment.from_ms(schedule.next_reset(moment.ms())))}"
}

test "each schedule resets at the start of its next period" {
  wednesday = "2027-01-06T10:20:30.400Z"
  expect reset_after(:minute, wednesday) == "2027-01-06T10:21:00Z"
  expect reset_after(:hour, wednesday) == "2027-01-06T11:00:00Z"
  expect reset_after(:day, wednesday) == "2027-01-07T00:00:00Z"
  expect reset_after(:week, wednesday) == "2027-01-11T00:00:00Z"
  expect reset_after(:month, wednesday) == "2027-02-01T00:00:00Z"
}

test "the moment of a reset belongs to the new period" {
  expect reset_after(each(Schedule.all), "2027-01-31T23:59:59.999Z") == "2027-02-01T00:00:00Z"
  expect reset_after(:week, "2027-02-01T00:00:00Z") == "2027-02-08T00:00:00Z"
  expect reset_after(:month, "2027-02-01T00:00:00Z") == "2027-03-01T00:00:00Z"
}

test "leap days, new years and the ends of time" {
  expect reset_after(:month, "2028-02-28T12:00:00Z") == "2028-03-01T00:00:00Z"
  expect reset_after(:month, "2100-02-28T12:00:00Z") == "2100-03-01T00:00:00Z"
  expect reset_after(:month, "2027-12-31T12:00:00Z") == "2028-01-01T00:00:00Z"
  expect reset_after(:week, "1970-01-01T00:00:00Z") == "1970-01-05T00:00:00Z"
  expect Schedule.month.next_reset(253_402_300_799_999) == 253_402_300_800_000
}
