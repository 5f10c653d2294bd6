import ./helpers { clock_in, minute, office_hours }

test "packing pauses for lunch, nights, weekends and holidays" {
  hours = office_hours(["2027-01-11"])
  expect hours.finish(minute("2027-01-06 11:30"), 30) == minute("2027-01-06 12:00")
  expect hours.finish(minute("2027-01-06 11:30"), 31) == minute("2027-01-06 13:01")
  expect hours.finish(minute("2027-01-06 16:30"), 60) == minute("2027-01-07 09:30")
  expect hours.finish(minute("2027-01-08 16:30"), 60) == minute("2027-01-12 09:30")
}

test "the last start leaves just enough packing time" {
  hours = office_hours()
  now = minute("2027-01-06 10:00")
  expect hours.last_start(now, 60, minute("2027-01-06 13:30")) == minute("2027-01-06 11:30")
  expect hours.last_start(now, 60, minute("2027-01-06 14:00")) == minute("2027-01-06 13:00")
  expect hours.last_start(now, 60, minute("2027-01-07 08:00")) == minute("2027-01-06 16:00")
  expect hours.last_start(now, 60, minute("2027-01-06 11:00")) == now
  expect hours.last_start(now, 61, minute("2027-01-06 11:00")) is none
}

test "the last start may be weeks before a deadline that's thousands of years away" {
  // There are 35 packing hours in a week, and January 6 is a Monday in 9000.
  now = minute("2027-01-06 10:00")
  deadline = minute("9000-01-27 09:00")
  expect office_hours().last_start(now, 3 * 35 * 60, deadline) == minute("9000-01-06 09:00")
  expect office_hours().last_start(now, 3 * 35 * 60 + 1, deadline) == minute("9000-01-03 16:59")
}

test "an item that needs no preparation is ready at the first open minute" {
  hours = office_hours(["2027-01-11"])
  expect hours.finish(minute("2027-01-06 03:00"), 0) == minute("2027-01-06 09:00")
  expect hours.finish(minute("2027-01-06 11:59"), 0) == minute("2027-01-06 11:59")
  expect hours.finish(minute("2027-01-06 12:00"), 0) == minute("2027-01-06 13:00")
  expect hours.finish(minute("2027-01-08 17:00"), 0) == minute("2027-01-12 09:00")
}

test "an item that needs no preparation can be ordered until the last open minute" {
  hours = office_hours()
  night = minute("2027-01-06 03:00")
  expect hours.last_start(night, 0, minute("2027-01-06 08:59")) is none
  expect hours.last_start(night, 0, minute("2027-01-06 09:00")) == minute("2027-01-06 09:00")
  expect hours.last_start(night, 0, minute("2027-01-06 17:00")) == minute("2027-01-06 16:59")
}

test "overlapping shifts count once, and a night shift follows the clock changes" {
  hours = PackingHours {
    clock: clock_in("Europe/Berlin"),
    shifts: [
      Shift { weekdays: [:sun], from: 0, to: 4 * 60 },
      Shift { weekdays: [:sun], from: 3 * 60, to: 6 * 60 },
    ],
    holidays: Set(),
  }

  for (saturday, length) in [("2027-03-20", 6), ("2027-03-27", 5), ("2027-10-30", 7)] {
    start = minute("{saturday} 12:00")
    expect hours.open_minutes(start, start + 48 * 60) == length * 60
  }
}

test "packing stops at the end of the calendar" {
  expect office_hours().finish(last_minute - 60, 61) is none
}
