// Works out the promise that a customer sees. The rules that it keeps are in rules.stet.
import time
import ./basket { Parcel, needs_of }
import ./clock { Day, Minute, date_of, minute_from, moment_of }
import ./sources { Source, first_arrival, last_order }
import ./waves { last_arrival, units_by, wave_by }

// "Order by this moment, and it arrives on this date."
pub data Promise { arrives: time.Date, order_by: Moment }

// Whether items have to leave one warehouse together, or each unit may find its own way.
pub type Grouping = together | apart

// Whether the stock and the calendars allow any way at all for the items to arrive by `deadline`.
pub spec fn arrive_by(
  sources: [Source],
  items: [Text],
  grouping: Grouping,
  ordered: Minute,
  deadline: Day,
) -> Bool {
  match grouping {
    :together => any source in sources {
      every item in items {
        source.units_by(item, ordered, deadline) >= items.count_of(item)
      }
    }
    :apart => every item in items {
      units_by(sources, item, ordered, deadline) >= items.count_of(item)
    }
  }
}

// A promise is for the first date that the calendars allow, and lasts as long as they allow it.
pub spec fn is_exact(
  made: Promise,
  sources: [Source],
  items: [Text],
  grouping: Grouping,
  placed: Moment,
) -> Bool {
  opaque
  minute_from(placed) is some(now)
    and Day.of(made.arrives.day_number()) is some(day)
    and minute_from(made.order_by) is some(last)
    and made.arrives == date_of(day)
    and placed <= made.order_by == moment_of(last)
    and (every deadline: Day {
      arrive_by(sources, items, grouping, now, deadline) == (day <= deadline)
    })
    and every later: Minute {
      if now <= later {
        arrive_by(sources, items, grouping, later, day) == (later <= last)
      }
    }
}

// Returns the day on which the last unit arrives.
fn arrival(sources: [Source], items: Parcel, grouping: Grouping, ordered: Minute) -> Day? {
  claim every deadline: Day {
    arrive_by(sources, items, grouping, ordered, deadline)
      == (result is some(day) and day <= deadline)
  }

  needs = needs_of(items)
  if grouping is :together { return first_arrival(sources, needs, ordered) }
  var latest: Day = clock.first_day
  for at, need in needs {
    invariant every deadline: Day {
      (latest <= deadline) == every seen in needs[..at] {
        units_by(sources, seen.item, ordered, deadline) >= seen.count
      }
    }

    latest = max(latest, try last_arrival(sources, need, ordered))
  }

  latest
}

// Returns the last minute at which every unit can still make the deadline. That needn't be the
// slowest item's cutoff, since a quicker one's warehouse may be about to close for longer.
fn cutoff(
  sources: [Source],
  items: Parcel,
  grouping: Grouping,
  now: Minute,
  deadline: Day,
) -> Minute {
  proved require arrive_by(sources, items, grouping, now, deadline)
  claim every ordered: Minute {
    if now <= ordered {
      arrive_by(sources, items, grouping, ordered, deadline) == (ordered <= result)
    }
  }

  needs = needs_of(items)
  if grouping is :together {
    return last_order(sources, needs, now, deadline)
      else panic("an order that's placed now makes it")
  }

  var earliest: Minute = clock.last_minute
  for at, need in needs {
    invariant every ordered: Minute {
      if now <= ordered {
        (ordered <= earliest) == every seen in needs[..at] {
          units_by(sources, seen.item, ordered, deadline) >= seen.count
        }
      }
    }

    earliest = min(earliest, wave_by(sources, need, now, deadline).last_order(sources, need, now))
  }

  earliest
}

// Returns when all the items will have arrived, and until when that holds. Returns none if one of
// them can't arrive within the supported years.
pub fn promise(sources: [Source], items: Parcel, grouping: Grouping, ordered: Moment) -> Promise? {
  claim never panics
  claim terminates

  // There's a promise whenever the calendars allow one, and it's for the first date that they
  // allow.
  claim if minute_from(ordered) is some(now) {
    every deadline: Day {
      arrive_by(sources, items, grouping, now, deadline)
        == (result is some(made) and made.arrives.day_number() <= deadline)
    }
  }

  claim if result is some(made) { is_exact(made, sources, items, grouping, ordered) }

  now = try minute_from(ordered)
  day = try arrival(sources, items, grouping, now)
  last = cutoff(sources, items, grouping, now, day)
  Promise { arrives: date_of(day), order_by: moment_of(last) }
}
