// Follows a parcel from the day that it's collected to the day that it's delivered.
import time
import ./clock { Day, Minute, WallClock, first_day, last_day }
import ./days { WorkingDays }

// `days` counts the carrier's working days, starting with the first one after the pickup.
pub data Transit {
  carrier: read WorkingDays,
  days: Size,
  destination: read WorkingDays,
  destination_clock: read WallClock,
  not_before: time.DayNumber = first_day,  // The carrier holds a parcel until this day.
}

// Returns the day that a parcel counts as collected on. That's the pickup's `day` at the warehouse,
// unless transit could then end on a date that's already over at the destination.
pub fn Transit.collection_day(self, day: Day, at: Minute) -> Int {
  claim result >= day

  max(day, @destination_clock.read(at).day - @days)
}

// A delivery needs both a carrier that's working and a destination that takes deliveries.
pub fn Transit.delivers_on(self, day: Int) -> Bool { @carrier.has(day) and @destination.has(day) }

// Whether a parcel that's collected on one day can be delivered on another.
pub spec fn Transit.connects(self, collected: Int, delivered: Int) -> Bool {
  collected <= delivered
    and @not_before <= delivered
    and @carrier.total_by(delivered) - @carrier.total_by(collected) >= @days
    and @delivers_on(delivered)
}

pub spec fn Transit.delivers_by(self, collected: Int, deadline: Int) -> Bool {
  any delivered in first_day..=deadline { @connects(collected, delivered) }
}

// A parcel reaches the destination's area, and may then be held, or wait for a delivery day.
pub data Trip { reached: Day, delivered: Day }

// Whether transit ends on its last counted day, and delivery is on the first day that it can be.
pub spec fn Transit.is_quickest(self, collected: Day, trip: Trip) -> Bool {
  (every day in collected..=last_day {
    (@carrier.total_by(day) - @carrier.total_by(collected) >= @days) == (trip.reached <= day)
  }) and every day in trip.reached..trip.delivered { day < @not_before or not @delivers_on(day) }
}

// Returns the quickest trip, or none if the calendar ends first.
pub fn Transit.trip(self, collected: Day) -> Trip? {
  claim if result is some(trip) {
    collected <= trip.reached <= trip.delivered and @connects(collected, trip.delivered)
  }

  claim if result is some(trip) { @is_quickest(collected, trip) }
  claim if result is some(trip) { collected + @days <= trip.reached }
  claim every deadline: Day {
    @delivers_by(collected, deadline) == (result is some(trip) and trip.delivered <= deadline)
  }

  reached = try @carrier.count_forward(collected, @days)
  for day in max(reached, @not_before)..last_day + 1 {
    if @delivers_on(day) { return Trip { reached, delivered: day } }
  }

  none
}

// Returns the last day on which a parcel can be collected and still be delivered by `deadline`.
pub fn Transit.last_collection(self, deadline: Day) -> Day? {
  claim every collected: Day {
    @delivers_by(collected, deadline) == (result is some(last) and collected <= last)
  }

  for day in reverse max(first_day, @not_before)..deadline + 1 {
    if @delivers_on(day) { return @carrier.count_back(day, @days) }
  }

  none
}
