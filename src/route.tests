import ./helpers { day, minute, monday_to_friday, office_hours, route_from, working_days }

const hours = office_hours()

test "an order at night waits for the warehouse to open" {
  route = route_from(hours, days: 1)
  expect route.journey(minute("2027-01-05 22:00"), 30) == Journey {
    started: minute("2027-01-06 09:00"),
    packed: minute("2027-01-06 09:30"),
    pickup: Pickup { day: day("2027-01-06"), at: minute("2027-01-06 16:00") },
    trip: Trip { reached: day("2027-01-07"), delivered: day("2027-01-07") },
  }
}

test "an order at the cutoff arrives on the day, and one a minute later doesn't" {
  route = route_from(hours, days: 1)
  cutoff = minute("2027-01-06 15:30")
  expect route.last_order(minute("2027-01-06 13:30"), 30, day("2027-01-07")) == cutoff
  expect route.journey(cutoff, 30)?.trip.delivered == day("2027-01-07")
  expect route.journey(cutoff + 1, 30)?.trip.delivered == day("2027-01-08")
  expect route.last_order(cutoff + 1, 30, day("2027-01-07")) is none
}

test "the cutoff goes by the last pickup that makes the date, and not by the next one" {
  destination = working_days(monday_to_friday, ["2027-01-07", "2027-01-08"])
  route = route_from(hours, 1, destination)
  now = minute("2027-01-06 10:00")
  expect route.journey(now, 30)?.trip.delivered == day("2027-01-11")
  expect route.last_order(now, 30, day("2027-01-11")) == minute("2027-01-08 15:30")
}
