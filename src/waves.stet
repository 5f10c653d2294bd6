// Follows the units of one item, which may come from several warehouses and on several days.
part wave_terms, wave_lemmas

import ./basket { Count, Need }
import ./clock { Day, Minute, last_day, last_minute }
import ./sources { Source, Task, Window, soonest_of }

// What each warehouse can have delivered by a day, including on earlier ones.
pub data Wave { day: Day, windows: List<Window> }

pub fn wave_by(sources: [Source], need: Need, now: Minute, day: Day) -> Wave {
  claim result.day == day and result.is_right(sources, need, now)

  Wave { day, windows: sources.map(source => source.window(need, now, day)) }
}

// Returns how many of the units that are wanted arrive by the wave's day.
fn Wave.units_for(self, wanted: Count, ordered: Minute) -> Size {
  claim result == min(wanted, @windows.sum(window => window.units_for(ordered)))

  var found: Size = 0
  for window in @windows { found += min(wanted - found, window.units_for(ordered)) }
  found
}

// Returns the last minute at which an order still gets as many units by the wave's day. That
// needn't be any one warehouse's last, since others may be able to make up for it.
pub fn Wave.last_order(self, sources: [Source], need: Need, now: Minute) -> Minute {
  proved require @is_right(sources, need, now)
  claim is_last_order(result, sources, need, now, @day)

  prove every later: Minute {
    if now <= later {
      min(need.count, @windows.sum(window => window.units_for(later)))
        == min(need.count, units_by(sources, need.item, later, @day))
    }
  } by {
    windows_add_up(sources, @windows, need, later, @day)
  }

  @last_with_as_many(need.count, now)
}

// A later order never gets more, so this can search by halves.
fn Wave.last_with_as_many(self, wanted: Count, now: Minute) -> Minute {
  claim now <= result
  claim every ordered: Minute {
    if now <= ordered {
      (min(wanted, @windows.sum(window => window.units_for(ordered)))
          == min(wanted, @windows.sum(window => window.units_for(now))))
        == (ordered <= result)
    }
  }

  promised = @units_for(wanted, now)
  var low: Minute = now, high: Minute = last_minute
  while low < high {
    middle: Minute = low + (high - low + 1) / 2
    if @units_for(wanted, middle) == promised { low = middle } else { high = middle - 1 }
  }

  low
}

// The preparation of a warehouse's next unit, if it will ever have one.
data NextUnit { source: read Source, task: Task? }

// Returns the first day on which some warehouse can deliver more than has been `taken` from it.
pub fn next_day(sources: [Source], item: Str, taken: [Size], now: Minute) -> Day? {
  proved require taken.size == sources.size and every units in taken { units < Size.largest() }
  claim every deadline: Day {
    (any at, source in sources { source.units_by(item, now, deadline) > taken[at] })
      == (result is some(day) and day <= deadline)
  }

  units = List.filled_by(sources.size, at => {
    NextUnit { source: sources[at], task: sources[at].task(item, taken[at] + 1, now) }
  })

  soonest_of(
    units,
    unit => unit.task?.least_end(),
    (unit, limit) => unit.source.arrival(try unit.task, limit),
  )
}

// Returns the first day by which all the units can have arrived.
pub fn last_arrival(sources: [Source], need: Need, now: Minute) -> Day? {
  claim every deadline: Day {
    (units_by(sources, need.item, now, deadline) >= need.count)
      == (result is some(day) and day <= deadline)
  }

  var taken = List<Size>.filled(sources.size, 0)
  spec var reached: Int = clock.first_day - 1
  loop {
    decreases last_day - reached
    invariant reached <= last_day and taken.size == sources.size and taken.sum() < need.count
    invariant every deadline: Day {
      if deadline <= reached {
        every at, source in sources { source.units_by(need.item, now, deadline) <= taken[at] }
      }
    }

    day = next_day(sources, need.item, taken, now)
    prove every deadline: Day {
      if day is not some(first) or deadline < first {
        units_by(sources, need.item, now, deadline) < need.count
      }
    }

    first = try day
    prove every deadline: Day {
      if first <= deadline {
        units_by(sources, need.item, now, first) <= units_by(sources, need.item, now, deadline)
      }
    } by {
      more_time_is_no_worse(sources, need.item, now, now, first, deadline)
    }

    taken = units_if_short(sources, need, now, first) else return first
    spec reached = first
    prove every deadline: Day {
      if deadline <= first {
        every at, source in sources { source.units_by(need.item, now, deadline) <= taken[at] }
      }
    } by {
      prove every source in sources {
        source.units_by(need.item, now, deadline) <= source.units_by(need.item, now, first)
      } by {
        source.more_time_is_no_worse(need.item, now, now, deadline, first)
      }
    }
  }
}

// Returns what each warehouse can deliver by a day, or none if that's enough between them.
fn units_if_short(sources: [Source], need: Need, now: Minute, day: Day) -> List<Size>? {
  claim (result is none) == (units_by(sources, need.item, now, day) >= need.count)
  claim if result is some(units) {
    units.size == sources.size
      and units.sum() == units_by(sources, need.item, now, day)
      and every at, source in sources {
        units[at] == source.units_by(need.item, now, day) < need.count
      }
  }

  var units = List<Size>(), found = 0
  for at, source in sources {
    invariant units.size == at and 0 <= found < need.count
    invariant found == units.sum() == units_by(sources[..at], need.item, now, day)

    window = source.window(need, now, day)
    found += window.units
    if found >= need.count { return none }
    units.push(window.units)
  }

  units
}
