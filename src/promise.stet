// The promise that a customer sees, and the rules that it keeps.
import time
import ./clock { Day, Minute, date_of, minute_from, moment_of }
import ./sources { Parcel, Source, can_arrive_by, first_arrival, last_order }

// "Order by this moment, and it arrives on this date."
pub data Promise { arrives: time.Date, order_by: Moment }

// The parcels that an order is split into. Each may come from any warehouse that has all of it.
pub type Parcels = List<Parcel> where it.size > 0

pub spec fn all_arrive_by(
  sources: [Source],
  parcels: [Parcel],
  ordered: Minute,
  deadline: Day,
) -> Bool {
  every parcel in parcels { can_arrive_by(sources, parcel, ordered, deadline) }
}

// Returns the day on which the last parcel arrives.
fn arrival(sources: [Source], parcels: Parcels, ordered: Minute) -> Day? {
  claim every deadline: Day {
    all_arrive_by(sources, parcels, ordered, deadline) == (result is some(day) and day <= deadline)
  }

  var latest: Day = clock.first_day
  for parcel in parcels {
    latest = max(latest, try first_arrival(sources, parcel, ordered))
  }

  latest
}

// Returns the last minute at which every parcel can still make the deadline. That needn't be the
// slowest parcel's cutoff, since a quicker one's warehouse may be about to close for longer.
fn cutoff(sources: [Source], parcels: Parcels, now: Minute, deadline: Day) -> Minute? {
  claim every ordered: Minute {
    if now <= ordered {
      all_arrive_by(sources, parcels, ordered, deadline)
        == (result is some(last) and ordered <= last)
    }
  }

  var earliest: Minute = clock.last_minute
  for parcel in parcels {
    earliest = min(earliest, try last_order(sources, parcel, now, deadline))
  }

  earliest
}

// Returns when all the parcels will have arrived, and until when that holds. Returns none if one of
// them can't arrive within the supported years.
pub fn promise(sources: [Source], parcels: Parcels, ordered: Moment) -> Promise? {
  // There's a promise whenever the calendars allow one, and it's for the first date that they
  // allow.
  claim if minute_from(ordered) is some(now) {
    every deadline: Day {
      all_arrive_by(sources, parcels, now, deadline)
        == (result is some(made) and made.arrives.day_number() <= deadline)
    }
  }

  // The cutoff is the last minute at which they allow that date, and it hasn't already passed.
  claim if result is some(made) {
    minute_from(ordered) is some(now)
      and Day.of(made.arrives.day_number()) is some(day)
      and minute_from(made.order_by) is some(last)
      and made.arrives == date_of(day)
      and ordered <= made.order_by == moment_of(last)
      and every later: Minute {
        if now <= later {
          all_arrive_by(sources, parcels, later, day) == (later <= last)
        }
      }
  }

  now = try minute_from(ordered)
  day = try arrival(sources, parcels, now)
  last = cutoff(sources, parcels, now, day) else panic("an order that's placed now arrives by then")
  Promise { arrives: date_of(day), order_by: moment_of(last) }
}

// Whatever a later order can make, an earlier one can too.
proof fn earlier_is_no_worse(sources: [Source], parcels: [Parcel], now: Minute, later: Minute) {
  require now <= later
  claim every deadline: Day {
    if all_arrive_by(sources, parcels, later, deadline) {
      all_arrive_by(sources, parcels, now, deadline)
    }
  }
}

pub proof fn holds_until_the_cutoff(
  sources: [Source],
  parcels: Parcels,
  now: Moment,
  later: Moment,
) {
  claim if promise(sources, parcels, now) is some(made) and now <= later <= made.order_by {
    promise(sources, parcels, later) == made
  }

  if minute_from(now) is some(a) and minute_from(later) is some(b) and a <= b {
    earlier_is_no_worse(sources, parcels, a, b)
  }
}

pub proof fn is_later_after_the_cutoff(
  sources: [Source],
  parcels: Parcels,
  now: Moment,
  later: Moment,
) {
  claim if promise(sources, parcels, now) is some(made) and made.order_by < later {
    if promise(sources, parcels, later) is some(next) { made.arrives < next.arrives }
  }
}

pub proof fn later_is_never_sooner(
  sources: [Source],
  parcels: Parcels,
  now: Moment,
  later: Moment,
) {
  require moment_of(clock.first_minute) <= now <= later
  claim if promise(sources, parcels, later) is some(next) {
    promise(sources, parcels, now) is some(made) and made.arrives <= next.arrives
  }

  if minute_from(now) is some(a) and minute_from(later) is some(b) {
    earlier_is_no_worse(sources, parcels, a, b)
  }
}

// A combined shipment never arrives before any of its items could have, however they were split.
pub proof fn waits_for_each_item(sources: [Source], whole: Parcel, split: Parcels, now: Moment) {
  require every parcel in split {
    every item in parcel { whole.has(item) }
  }

  claim if promise(sources, [whole], now) is some(together) {
    promise(sources, split, now) is some(apart) and apart.arrives <= together.arrives
  }

  if minute_from(now) is some(start) and promise(sources, [whole], now) is some(together) {
    if Day.of(together.arrives.day_number()) is some(day) {
      prove can_arrive_by(sources, whole, start, day)
      prove all_arrive_by(sources, split, start, day)
    }
  }
}
