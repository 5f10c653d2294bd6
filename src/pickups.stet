// When a carrier collects parcels from a warehouse.
import ./clock {
  ClockTime, Day, Minute, WallClock, first_day, last_day, max_offset_days, minutes_per_day,
}
import ./days { Weekday, weekday_of }

pub data WeeklyPickup { weekdays: List<Weekday>, at: ClockTime }

pub data Pickups {
  clock: read WallClock,
  weekly: [WeeklyPickup],
  warehouse_holidays: read Set<Int>,
  carrier_holidays: read Set<Int>,
}

// One visit by the carrier. Its day is the warehouse's, and transit days are counted from it.
pub data Pickup { day: Day, at: Minute }

fn Pickups.is_holiday(self, day: Day) -> Bool {
  @warehouse_holidays.has(day) or @carrier_holidays.has(day)
}

pub spec fn Pickups.has(self, day: Day, at: Minute) -> Bool {
  not @is_holiday(day) and any pickup in @weekly {
    pickup.weekdays.has(weekday_of(day)) and @clock.instant(day, pickup.at) == at
  }
}

fn Pickups.times_on(self, day: Day) -> List<Minute> {
  claim every at: Minute { result.has(at) == @has(day, at) }

  if @is_holiday(day) { return [] }
  @weekly.filter_map(pickup => {
    if pickup.weekdays.has(weekday_of(day)) {
      Minute.of(@clock.instant(day, pickup.at))
    } else {
      none
    }
  })
}

// Returns the first pickup that a parcel can catch. One that's ready on the very minute does.
pub fn Pickups.first_from(self, ready: Minute) -> Pickup? {
  claim if result is some(first) { @has(first.day, first.at) and ready <= first.at }
  claim every day: Day {
    every at: Minute {
      if @has(day, at) and ready <= at {
        result is some(first) and (first.day < day or first.day == day and first.at <= at)
      }
    }
  }

  // Starting early enough for any offset from UTC means that this holds however the clocks change.
  start = max(ready.floor_div(minutes_per_day) - max_offset_days, first_day)
  for day in start..last_day + 1 {
    invariant every earlier: Day {
      every at: Minute {
        if earlier < day and @has(earlier, at) { at < ready }
      }
    }

    if @times_on(day).filter(time => ready <= time).min() is some(at) { return Pickup { day, at } }
  }

  none
}

// Returns the last pickup on or before a day.
pub fn Pickups.last_by(self, end: Day) -> Pickup? {
  claim if result is some(last) { @has(last.day, last.at) and last.day <= end }
  claim every day: Day {
    every at: Minute {
      if @has(day, at) and day <= end { result is some(last) and at <= last.at }
    }
  }

  var last: Pickup? = none
  for day in reverse first_day..end + 1 {
    // A clock change can put pickups out of order, so go on until no offset from UTC could.
    if last is some(found) and (day + 1 + max_offset_days) * minutes_per_day <= found.at { break }
    at = @times_on(day).max() else continue
    if last is not some(found) or found.at < at { last = Pickup { day, at } }
  }

  last
}
