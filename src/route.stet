// Follows one parcel from one warehouse, by one shipping method, to one destination: forward to the
// day that it arrives, and back from a day to the last minute at which it can be ordered.
import ./clock { Day, Minute, max_offset_days, minutes_per_day }
import ./packing { PackingHours }
import ./pickups { Pickup, Pickups }
import ./transit { Transit, Trip }

pub data Route { hours: read PackingHours, pickups: Pickups, transit: Transit }

// Whether the calendars allow any way at all for a parcel to arrive by `deadline`, if it needs
// `work` minutes of preparation. Every promise is measured against this.
pub spec fn Route.arrives_by(self, ordered: Minute, work: Int, deadline: Day) -> Bool {
  any day: Day {
    any at: Minute {
      @pickups.has(day, at)
        and @hours.packs_by(ordered, work, at)
        and @transit.delivers_by(@transit.collection_day(day, at), deadline)
    }
  }
}

// Whether there's so much work that it would miss the deadline even if packing never stopped.
pub fn Route.is_hopeless(self, ordered: Minute, work: Size, deadline: Day) -> Bool {
  claim if result { not @arrives_by(ordered, work, deadline) }

  is_too_late(ordered + work, deadline)
}

// Whether a parcel that's packed then misses the deadline on any clock.
pub fn is_too_late(packed: Int, deadline: Day) -> Bool {
  packed >= (deadline + 1 + max_offset_days) * minutes_per_day
}

pub data Journey { started: Minute, packed: Minute, pickup: Pickup, trip: Trip }

// Whether each step of a journey is allowed by its calendar, and waits for the one before.
pub spec fn Route.allows(self, ordered: Minute, work: Int, journey: Journey) -> Bool {
  ordered <= journey.started <= journey.packed <= journey.pickup.at
    and @hours.packs_by(journey.started, work, journey.packed)
    and @pickups.has(journey.pickup.day, journey.pickup.at)
    and Day.of(@transit.collection_day(journey.pickup.day, journey.pickup.at)) is some(collected)
    and collected <= journey.trip.reached <= journey.trip.delivered
    and @transit.connects(collected, journey.trip.delivered)
    and @transit.destination_clock.read(journey.pickup.at).day <= journey.trip.delivered
}

// Whether no step of a journey waits longer than it has to. Preparation starts with the first
// minute that's spent on it, which is the last from which it's still done as soon.
pub spec fn Route.is_prompt(self, ordered: Minute, work: Int, journey: Journey) -> Bool {
  opaque
  (every end: Minute {
    @hours.packs_by(ordered, work, end) == (journey.packed <= end)
  })
    and (every start: Minute {
      if ordered <= start {
        @hours.packs_by(start, work, journey.packed) == (start <= journey.started)
      }
    })
    and (every day: Day {
      every at: Minute {
        if @pickups.has(day, at) and journey.packed <= at {
          journey.pickup.is_as_early_as(day, at, @transit)
        }
      }
    })
    and Day.of(@transit.collection_day(journey.pickup.day, journey.pickup.at)) is some(collected)
    and @transit.is_quickest(collected, journey.trip)
}

// Returns the journey that arrives first, or none if the calendar ends before any does.
pub fn Route.journey(self, ordered: Minute, work: Size) -> Journey? {
  claim if result is some(journey) {
    @allows(ordered, work, journey) and @is_prompt(ordered, work, journey)
  }

  claim every deadline: Day {
    @arrives_by(ordered, work, deadline)
      == (result is some(journey) and journey.trip.delivered <= deadline)
  }

  packed = try @hours.finish(ordered, work)
  started = @hours.last_start(ordered, work, packed) else panic("it's packed by then")
  pickup = try @pickups.first_from(packed, @transit)
  collected = try Day.of(@transit.collection_day(pickup.day, pickup.at))
  Journey { started, packed, pickup, trip: try @transit.trip(collected) }
}

// Returns the last minute, from `now` on, at which an order still arrives by `deadline`. Returns
// none if it's already too late.
pub fn Route.last_order(self, now: Minute, work: Size, deadline: Day) -> Minute? {
  claim if result is some(last) { now <= last }
  claim every ordered: Minute {
    if now <= ordered {
      @arrives_by(ordered, work, deadline) == (result is some(last) and ordered <= last)
    }
  }

  pickup = try @pickups.last_by(try @transit.last_collection(deadline), @transit)
  @hours.last_start(now, work, pickup.at)
}
