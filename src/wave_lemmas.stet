// Facts about what the warehouses can deliver between them. Only proofs use these.
part of waves

// An earlier order or a later deadline never gets fewer units.
pub proof fn more_time_is_no_worse(
  sources: [Source],
  item: Str,
  now: Minute,
  later: Minute,
  day: Day,
  deadline: Day,
) {
  require now <= later and day <= deadline
  claim units_by(sources, item, later, day) <= units_by(sources, item, now, deadline)

  prove every source in sources {
    source.units_by(item, later, day) <= source.units_by(item, now, deadline)
  } by {
    source.more_time_is_no_worse(item, now, later, day, deadline)
  }
}

// The warehouses can't deliver more between them than each of them can.
pub proof fn compares_by_source(
  sources: [Source],
  item: Str,
  now: Minute,
  deadline: Day,
  taken: [Size],
) {
  require taken.size == sources.size
  decreases sources.size
  claim if every at, source in sources { source.units_by(item, now, deadline) <= taken[at] } {
    units_by(sources, item, now, deadline) <= taken.sum()
  }

  claim if every at, source in sources { source.units_by(item, now, deadline) >= taken[at] } {
    units_by(sources, item, now, deadline) >= taken.sum()
  }

  if sources.size > 0 {
    compares_by_source(sources[..sources.size - 1], item, now, deadline, taken[..taken.size - 1])
  }
}

proof fn windows_add_up(
  sources: [Source],
  windows: [Window],
  need: Need,
  ordered: Minute,
  day: Day,
) {
  require windows.size == sources.size
  require every at, source in sources {
    min(need.count, source.units_by(need.item, ordered, day)) == windows[at].units_for(ordered)
  }

  decreases sources.size
  claim units_by(sources, need.item, ordered, day) >= 0
  claim min(need.count, windows.sum(window => window.units_for(ordered)))
    == min(need.count, units_by(sources, need.item, ordered, day))

  if sources.size > 0 {
    windows_add_up(sources[..sources.size - 1], windows[..windows.size - 1], need, ordered, day)
  }
}
