// The promise that a customer sees, and the rules that it keeps.
import time
import ./basket { Parcel, needs_of }
import ./clock { Day, Minute, date_of, minute_from, moment_of }
import ./sources { Source, first_arrival, last_order }
import ./waves { last_arrival, units_by, wave_by }

// "Order by this moment, and it arrives on this date."
pub data Promise { arrives: time.Date, order_by: Moment }

// Whether items have to leave one warehouse together, or each unit may find its own way.
pub type Grouping = together | apart

// Whether the stock and the calendars allow any way at all for the items to arrive by `deadline`.
pub spec fn arrive_by(
  sources: [Source],
  items: [Text],
  grouping: Grouping,
  ordered: Minute,
  deadline: Day,
) -> Bool {
  match grouping {
    :together => any source in sources {
      every item in items {
        source.units_by(item, ordered, deadline) >= items.count_of(item)
      }
    }
    :apart => every item in items {
      units_by(sources, item, ordered, deadline) >= items.count_of(item)
    }
  }
}

// Returns the day on which the last unit arrives.
fn arrival(sources: [Source], items: Parcel, grouping: Grouping, ordered: Minute) -> Day? {
  claim every deadline: Day {
    arrive_by(sources, items, grouping, ordered, deadline)
      == (result is some(day) and day <= deadline)
  }

  needs = needs_of(items)
  if grouping is :together { return first_arrival(sources, needs, ordered) }
  var latest: Day = clock.first_day
  for at, need in needs {
    invariant every deadline: Day {
      (latest <= deadline) == every seen in needs[..at] {
        units_by(sources, seen.item, ordered, deadline) >= seen.count
      }
    }

    latest = max(latest, try last_arrival(sources, need, ordered))
  }

  latest
}

// Returns the last minute at which every unit can still make the deadline. That needn't be the
// slowest item's cutoff, since a quicker one's warehouse may be about to close for longer.
fn cutoff(
  sources: [Source],
  items: Parcel,
  grouping: Grouping,
  now: Minute,
  deadline: Day,
) -> Minute {
  proved require arrive_by(sources, items, grouping, now, deadline)
  claim every ordered: Minute {
    if now <= ordered {
      arrive_by(sources, items, grouping, ordered, deadline) == (ordered <= result)
    }
  }

  needs = needs_of(items)
  if grouping is :together {
    return last_order(sources, needs, now, deadline)
      else panic("an order that's placed now makes it")
  }

  var earliest: Minute = clock.last_minute
  for at, need in needs {
    invariant every ordered: Minute {
      if now <= ordered {
        (ordered <= earliest) == every seen in needs[..at] {
          units_by(sources, seen.item, ordered, deadline) >= seen.count
        }
      }
    }

    earliest = min(earliest, wave_by(sources, need, now, deadline).last_order(sources, need, now))
  }

  earliest
}

// Returns when all the items will have arrived, and until when that holds. Returns none if one of
// them can't arrive within the supported years.
pub fn promise(sources: [Source], items: Parcel, grouping: Grouping, ordered: Moment) -> Promise? {
  claim never panics
  claim terminates

  // There's a promise whenever the calendars allow one, and it's for the first date that they
  // allow.
  claim if minute_from(ordered) is some(now) {
    every deadline: Day {
      arrive_by(sources, items, grouping, now, deadline)
        == (result is some(made) and made.arrives.day_number() <= deadline)
    }
  }

  // The cutoff is the last minute at which they allow that date, and it hasn't already passed.
  claim if result is some(made) {
    minute_from(ordered) is some(now)
      and Day.of(made.arrives.day_number()) is some(day)
      and minute_from(made.order_by) is some(last)
      and made.arrives == date_of(day)
      and ordered <= made.order_by == moment_of(last)
      and every later: Minute {
        if now <= later {
          arrive_by(sources, items, grouping, later, day) == (later <= last)
        }
      }
  }

  now = try minute_from(ordered)
  day = try arrival(sources, items, grouping, now)
  last = cutoff(sources, items, grouping, now, day)
  Promise { arrives: date_of(day), order_by: moment_of(last) }
}

// Whatever a later order can make, an earlier one can too.
pub proof fn earlier_is_no_worse(
  sources: [Source],
  items: [Text],
  grouping: Grouping,
  now: Minute,
  later: Minute,
) {
  require now <= later
  claim every deadline: Day {
    if arrive_by(sources, items, grouping, later, deadline) {
      arrive_by(sources, items, grouping, now, deadline)
    }
  } by {
    prove every source in sources {
      every item in items {
        source.units_by(item, later, deadline) <= source.units_by(item, now, deadline)
      }
    }
  }
}

pub proof fn holds_until_the_cutoff(
  sources: [Source],
  items: Parcel,
  grouping: Grouping,
  now: Moment,
  later: Moment,
) {
  claim if promise(sources, items, grouping, now) is some(made) and now <= later <= made.order_by {
    promise(sources, items, grouping, later) == made
  }

  if minute_from(now) is some(a) and minute_from(later) is some(b) and a <= b {
    earlier_is_no_worse(sources, items, grouping, a, b)
  }
}

pub proof fn is_later_after_the_cutoff(
  sources: [Source],
  items: Parcel,
  grouping: Grouping,
  now: Moment,
  later: Moment,
) {
  claim if promise(sources, items, grouping, now) is some(made) and made.order_by < later {
    if promise(sources, items, grouping, later) is some(next) { made.arrives < next.arrives }
  }
}

pub proof fn later_is_never_sooner(
  sources: [Source],
  items: Parcel,
  grouping: Grouping,
  now: Moment,
  later: Moment,
) {
  require moment_of(clock.first_minute) <= now <= later
  claim if promise(sources, items, grouping, later) is some(next) {
    promise(sources, items, grouping, now) is some(made) and made.arrives <= next.arrives
  }

  if minute_from(now) is some(a) and minute_from(later) is some(b) {
    earlier_is_no_worse(sources, items, grouping, a, b)
  }
}

// A combined shipment never arrives before any part of it could have, however that was split.
pub proof fn waits_for_each_item(
  sources: [Source],
  whole: Parcel,
  items: Parcel,
  grouping: Grouping,
  now: Moment,
) {
  require every item in items { items.count_of(item) <= whole.count_of(item) }
  claim if promise(sources, whole, :together, now) is some(together) {
    promise(sources, items, grouping, now) is some(part) and part.arrives <= together.arrives
  }

  if minute_from(now) is some(start) and promise(sources, whole, :together, now) is some(together) {
    if Day.of(together.arrives.day_number()) is some(day) {
      fewer_units_are_no_worse(sources, whole, items, grouping, start, day)
    }
  }
}

// Whatever one shipment can make, any part of it can too.
pub proof fn fewer_units_are_no_worse(
  sources: [Source],
  whole: [Text],
  items: [Text],
  grouping: Grouping,
  now: Minute,
  deadline: Day,
) {
  require every item in items { items.count_of(item) <= whole.count_of(item) }
  require arrive_by(sources, whole, :together, now, deadline)
  claim arrive_by(sources, items, grouping, now, deadline)
}
