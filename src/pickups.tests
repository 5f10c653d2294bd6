import ./helpers { clock_in, day, minute, monday_to_friday, working_days }

const twice_a_day: List<WeeklyPickup> = [
  WeeklyPickup { weekdays: monday_to_friday, at: 18 * 60 },
  WeeklyPickup { weekdays: monday_to_friday, at: 11 * 60 },
]

// Pickups in Los Angeles, where 18:00 is already the next day in UTC. The warehouse is closed on
// Monday, January 11, and the carrier on the day after.
fn with_pickups(check: fn(Pickups, Transit)) {
  clock = clock_in("America/Los_Angeles")
  warehouse_holidays = working_days([], ["2027-01-11"]).holidays
  carrier_holidays = working_days([], ["2027-01-12"]).holidays
  weekdays = working_days(monday_to_friday)
  transit = Transit { carrier: weekdays, days: 1, destination: weekdays, destination_clock: clock }
  check(Pickups { clock, weekly: twice_a_day, warehouse_holidays, carrier_holidays }, transit)
}

fn pickup(local_day: Str, utc_time: Str) -> Pickup {
  Pickup { day: day(local_day), at: minute(utc_time) }
}

test "a parcel catches a pickup on the minute, and misses it a minute later" {
  with_pickups((pickups, transit) => {
    expect pickups.first_from(minute("2027-01-06 19:00"), transit)
      == pickup("2027-01-06", "2027-01-06 19:00")
    expect pickups.first_from(minute("2027-01-06 19:01"), transit)
      == pickup("2027-01-06", "2027-01-07 02:00")
    expect pickups.first_from(minute("2027-01-07 02:00"), transit)
      == pickup("2027-01-06", "2027-01-07 02:00")
    expect pickups.first_from(minute("2027-01-07 02:01"), transit)
      == pickup("2027-01-07", "2027-01-07 19:00")
  })
}

test "nothing is collected on the warehouse's holidays or the carrier's" {
  with_pickups((pickups, transit) => {
    expect pickups.first_from(minute("2027-01-09 12:00"), transit)
      == pickup("2027-01-13", "2027-01-13 19:00")
    expect pickups.last_by(day("2027-01-12"), transit) == pickup("2027-01-08", "2027-01-09 02:00")
  })
}
