// How many units of an item the warehouses can deliver between them. Only claims use these.
part of waves

// How many units of an item the warehouses can deliver between them by `deadline`.
pub spec fn units_by(sources: [Source], item: Str, ordered: Minute, deadline: Day) -> Int {
  sources.sum(source => source.units_by(item, ordered, deadline))
}

// How many of a basket's units of an item can arrive by `deadline`.
pub spec fn most_by(
  sources: [Source],
  basket: [Text],
  item: Text,
  ordered: Minute,
  deadline: Day,
) -> Int {
  min(basket.count_of(item), units_by(sources, item, ordered, deadline))
}

pub spec fn Wave.is_right(self, sources: [Source], need: Need, now: Minute) -> Bool {
  @windows.size == sources.size
    and every at, source in sources { source.has_window(@windows[at], need, now, @day) }
}

// Whether `last` is the last minute at which an order gets as many of the units by `day` as it does
// now.
pub spec fn is_last_order(
  last: Minute,
  sources: [Source],
  need: Need,
  now: Minute,
  day: Day,
) -> Bool {
  now <= last and every later: Minute {
    if now <= later {
      (later <= last)
        == (min(need.count, units_by(sources, need.item, later, day))
          == min(need.count, units_by(sources, need.item, now, day)))
    }
  }
}
