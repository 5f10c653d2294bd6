// Follows the units of one item, which may come from several warehouses and on several days.
import ./basket { Count, Need }
import ./clock { Day, Minute, last_day, last_minute }
import ./sources { Source, Window }

// How many units of an item the warehouses can deliver between them by `deadline`.
pub spec fn units_by(sources: [Source], item: Str, ordered: Minute, deadline: Day) -> Int {
  sources.sum(source => source.units_by(item, ordered, deadline))
}

// How many of a basket's units of an item can arrive by `deadline`.
pub spec fn most_by(
  sources: [Source],
  basket: [Text],
  item: Text,
  ordered: Minute,
  deadline: Day,
) -> Int {
  min(basket.count_of(item), units_by(sources, item, ordered, deadline))
}

// What each warehouse can have delivered by a day, including on earlier ones.
pub data Wave { day: Day, windows: List<Window> }

pub spec fn Wave.is_right(self, sources: [Source], need: Need, now: Minute) -> Bool {
  @windows.size == sources.size
    and every at, source in sources { source.has_window(@windows[at], need, now, @day) }
}

pub fn wave_by(sources: [Source], need: Need, now: Minute, day: Day) -> Wave {
  claim result.day == day and result.is_right(sources, need, now)

  Wave { day, windows: sources.map(source => source.window(need, now, day)) }
}

// Returns how many of the units that are wanted arrive by the wave's day.
fn Wave.units_for(self, wanted: Count, ordered: Minute) -> Size {
  claim result == min(wanted, @windows.sum(window => window.units_for(ordered)))

  var found: Size = 0
  for window in @windows { found += min(wanted - found, window.units_for(ordered)) }
  found
}

// Returns the last minute at which an order still gets as many units by the wave's day. That
// needn't be any one warehouse's last, since others may be able to make up for it.
pub fn Wave.last_order(self, wanted: Count, now: Minute) -> Minute {
  claim now <= result
  claim every ordered: Minute {
    if now <= ordered {
      (@units_for(wanted, ordered) == @units_for(wanted, now)) == (ordered <= result)
    }
  }

  promised = @units_for(wanted, now)
  var low: Minute = now, high: Minute = last_minute
  while low < high {
    middle: Minute = low + (high - low + 1) / 2
    if @units_for(wanted, middle) == promised { low = middle } else { high = middle - 1 }
  }

  low
}

// Returns the first day on which some warehouse can deliver more than has been `taken` from it.
pub fn next_day(sources: [Source], item: Str, taken: [Size], now: Minute) -> Day? {
  proved require taken.size == sources.size and every units in taken { units < Size.largest() }
  claim every deadline: Day {
    (any at, source in sources { source.units_by(item, now, deadline) > taken[at] })
      == (result is some(day) and day <= deadline)
  }

  // The warehouse that could be done first sets a date for the others to beat.
  tasks = List.filled_by(sources.size, at => sources[at].task(item, taken[at] + 1, now))
  quickest = try tasks.find_min_by(each => each.map(task => task.least_end()) else Int.max_value())
  var first = sources[quickest].arrival(try tasks[quickest], last_day)
  for at, source in sources {
    task = tasks[at] else continue
    if at != quickest and source.arrival(task, first else last_day) is some(day) { first = day }
  }

  first
}

// Returns the first day by which all the units can have arrived.
pub fn last_arrival(sources: [Source], need: Need, now: Minute) -> Day? {
  claim every deadline: Day {
    (units_by(sources, need.item, now, deadline) >= need.count)
      == (result is some(day) and day <= deadline)
  }

  var taken = List<Size>.filled(sources.size, 0)
  loop {
    day = try next_day(sources, need.item, taken, now)
    var found = 0
    for at, source in sources {
      taken[at] = source.window(need, now, day).units
      found += taken[at]
      if found >= need.count { return day }
    }
  }
}
