// When a carrier collects parcels from a warehouse.
import ./clock {
  ClockTime, Day, Minute, WallClock, first_day, last_day, max_offset_days, minutes_per_day,
}
import ./days { Weekday, weekday_of }
import ./transit { Transit }

pub data WeeklyPickup { weekdays: List<Weekday>, at: ClockTime }

pub data Pickups {
  clock: read WallClock,
  weekly: [WeeklyPickup],
  warehouse_holidays: read Set<Int>,
  carrier_holidays: read Set<Int>,
}

// One visit by the carrier. Its day is the warehouse's.
pub data Pickup { day: Day, at: Minute }

// Whether this pickup starts the transit on an earlier day than another, or else comes no later.
pub fn Pickup.is_as_early_as(self, day: Day, at: Minute, transit: Transit) -> Bool {
  own = transit.collection_day(@day, @at)
  other = transit.collection_day(day, at)
  own < other or own == other and @at <= at
}

fn Pickups.is_holiday(self, day: Day) -> Bool {
  @warehouse_holidays.has(day) or @carrier_holidays.has(day)
}

pub spec fn Pickups.has(self, day: Day, at: Minute) -> Bool {
  not @is_holiday(day) and any pickup in @weekly {
    pickup.weekdays.has(weekday_of(day)) and @clock.instant(day, pickup.at) == at
  }
}

fn Pickups.times_on(self, day: Day) -> List<Minute> {
  claim every at: Minute { result.has(at) == @has(day, at) }

  if @is_holiday(day) { return [] }
  @weekly.filter_map(pickup => {
    if pickup.weekdays.has(weekday_of(day)) {
      Minute.of(@clock.instant(day, pickup.at))
    } else {
      none
    }
  })
}

// Returns the first pickup that a parcel can catch. One that's ready on the very minute does.
pub fn Pickups.first_from(self, ready: Minute, transit: Transit) -> Pickup? {
  claim if result is some(first) { @has(first.day, first.at) and ready <= first.at }
  claim every day: Day {
    every at: Minute {
      if @has(day, at) and ready <= at {
        result is some(first) and first.is_as_early_as(day, at, transit)
      }
    }
  }

  // Starting early enough for any offset from UTC means that this holds however the clocks change.
  start = max(ready.floor_div(minutes_per_day) - max_offset_days, first_day)
  var first: Pickup? = none
  for day in start..last_day + 1 {
    invariant every earlier: Day {
      every at: Minute {
        if earlier < day and @has(earlier, at) and ready <= at {
          first is some(found) and found.is_as_early_as(earlier, at, transit)
        }
      }
    }

    if first is some(found) and transit.collection_day(found.day, found.at) < day { break }
    catchable = @times_on(day).filter(time => ready <= time)
    at = catchable.min_by(time => (transit.collection_day(day, time), time)) else continue
    if first is not some(found) or not found.is_as_early_as(day, at, transit) {
      first = Pickup { day, at }
    }
  }

  first
}

// Returns the last pickup whose parcels count as collected on or before a day.
pub fn Pickups.last_by(self, end: Day, transit: Transit) -> Pickup? {
  claim if result is some(last) {
    @has(last.day, last.at) and transit.collection_day(last.day, last.at) <= end
  }

  claim every day: Day {
    every at: Minute {
      if @has(day, at) and transit.collection_day(day, at) <= end {
        result is some(last) and at <= last.at
      }
    }
  }

  var last: Pickup? = none
  for day in reverse first_day..end + 1 {
    // A clock change can put pickups out of order, so go on until no offset from UTC could.
    if last is some(found) and (day + 1 + max_offset_days) * minutes_per_day <= found.at { break }
    at = @times_on(day).filter(time => transit.collection_day(day, time) <= end).max() else continue
    if last is not some(found) or found.at < at { last = Pickup { day, at } }
  }

  last
}
