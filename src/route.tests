import ./helpers { day, minute, monday_to_friday, office_hours, working_days }
import ./pickups { WeeklyPickup }

const every_afternoon: List<WeeklyPickup> = [
  WeeklyPickup { weekdays: monday_to_friday, at: 16 * 60 },
]

// A route with a pickup at 16:00 on weekdays, and one day in transit.
fn with_route(destination_holidays: [Str], check: fn(Route)) {
  hours = office_hours()
  carrier = working_days(monday_to_friday)
  destination = working_days(monday_to_friday, destination_holidays)
  pickups = Pickups {
    clock: hours.clock,
    weekly: every_afternoon,
    warehouse_holidays: hours.holidays,
    carrier_holidays: carrier.holidays,
  }

  transit = Transit { carrier, days: 1, destination, destination_clock: hours.clock }
  check(Route { hours, pickups, transit })
}

test "an order at night waits for the warehouse to open" {
  with_route([], route => {
    expect route.journey(minute("2027-01-05 22:00"), 30) == Journey {
      started: minute("2027-01-06 09:00"),
      packed: minute("2027-01-06 09:30"),
      pickup: Pickup { day: day("2027-01-06"), at: minute("2027-01-06 16:00") },
      trip: Trip { reached: day("2027-01-07"), delivered: day("2027-01-07") },
    }
  })
}

test "an order at the cutoff arrives on the day, and one a minute later doesn't" {
  with_route([], route => {
    cutoff = minute("2027-01-06 15:30")
    expect route.last_order(minute("2027-01-06 13:30"), 30, day("2027-01-07")) == cutoff
    expect route.journey(cutoff, 30)?.trip.delivered == day("2027-01-07")
    expect route.journey(cutoff + 1, 30)?.trip.delivered == day("2027-01-08")
    expect route.last_order(cutoff + 1, 30, day("2027-01-07")) is none
  })
}

test "the cutoff goes by the last pickup that makes the date, and not by the next one" {
  with_route(["2027-01-07", "2027-01-08"], route => {
    now = minute("2027-01-06 10:00")
    expect route.journey(now, 30)?.trip.delivered == day("2027-01-11")
    expect route.last_order(now, 30, day("2027-01-11")) == minute("2027-01-08 15:30")
  })
}
