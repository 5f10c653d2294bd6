import ./helpers { day, monday_to_friday, working_days }

test "weekdays agree with the date library's" (some_day: Day) {
  expect Int(weekday_of(some_day)) + 1 == clock.date_of(some_day).weekday()
}

test "counting skips weekends and holidays" {
  calendar = working_days(monday_to_friday, ["2027-01-11"])
  friday = day("2027-01-08")
  expect calendar.count_forward(friday, 0) == friday
  expect calendar.count_forward(friday, 2) == day("2027-01-13")

  // A parcel that's collected on the holiday itself also has two working days by Wednesday.
  expect calendar.count_back(day("2027-01-13"), 2) == day("2027-01-11")
}

test "counting stops at the ends of the calendar" {
  calendar = working_days(Weekday.all)
  expect calendar.count_forward(last_day - 1, 2) is none
  expect calendar.count_back(first_day + 1, 2) is none
}
