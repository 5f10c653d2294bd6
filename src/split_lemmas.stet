// Steps toward the claims in split.stet. Nothing else relies on these.
part of split

proof fn some_source_has_a_load(lines: Map<Text, Line>, sources: [Source], day: Day, now: Minute) {
  require are_right(lines, sources, now) and any _, line in lines { line.next_day() == day }
  claim any at in 0..sources.size { load_of(lines, day, at) > 0 }

  prove every _, line in lines {
    if line.next_day() == day {
      any at in 0..sources.size { load_of(lines, day, at) > 0 }
    }
  } by {
    spec at = line.senders.keys()[0]
    prove load_of(lines, day, at) > 0
  }
}

// A source with a greater load has more room for some item.
proof fn compares_loads(lines: Map<Text, Line>, day: Day, less: Int, more: Int) {
  claim if load_of(lines, day, more) > 0 {
    any item, _ in lines { room_for(lines, item, day, more) > 0 }
  }

  claim if load_of(lines, day, less) < load_of(lines, day, more) {
    any item, _ in lines {
      room_for(lines, item, day, less) < room_for(lines, item, day, more)
    }
  }
}

proof fn waves_only_grow(
  sources: [Source],
  need: Need,
  taken: [Size],
  now: Minute,
  before: Day,
  wave: Wave,
) {
  require taken.size == sources.size and wave.is_right(sources, need, now)
  require every at, source in sources {
    source.units_by(need.item, now, before) == taken[at] <= need.count
  }

  require any at, units in taken { units < wave.windows[at].units }
  claim every at, units in taken { units <= wave.windows[at].units }

  prove every at, source in sources {
    wave.windows[at].units == min(need.count, source.units_by(need.item, now, wave.day))
      and if before <= wave.day {
        taken[at] <= wave.windows[at].units
      } else {
        wave.windows[at].units <= taken[at]
      }
  } by {
    source.more_time_is_no_worse(need.item, now, now, min(before, wave.day), max(before, wave.day))
  }
}

proof fn Split.room_is_usable(
  self,
  sources: [Source],
  item: Text,
  day: Day,
  sender: Size,
  now: Minute,
) {
  require are_right(@lines, sources, now) and room_for(@lines, item, day, sender) > 0
  claim @has_room(sources, item, room_for(@lines, item, day, sender), day, sender, now)

  if @lines.get(item) is some(line) {
    prove every deadline: Day {
      (sources[sender].units_by(item, now, deadline)
            >= line.taken[sender] + line.spare(day, sender))
          == (day <= deadline)
        and if deadline < day {
          units_by(sources, item, now, deadline) <= line.sent
        } else {
          units_by(sources, item, now, deadline) >= line.sent + line.spare(day, sender)
        }
    } by {
      if day <= deadline {
        spec after = line.taken.with_item_at(sender, line.taken[sender] + line.spare(day, sender))
        prove every at, source in sources { source.units_by(item, now, day) >= after[at] }
        compares_by_source(sources, item, now, day, after)
        more_time_is_no_worse(sources, item, now, now, day, deadline)
        sources[sender].more_time_is_no_worse(item, now, now, day, deadline)
      }
    }
  }
}

// A source with less room for an item than another couldn't send what that one does.
proof fn Split.less_room_is_too_few(
  self,
  sources: [Source],
  item: Text,
  day: Day,
  less: Size,
  more: Size,
  now: Minute,
) {
  require are_right(@lines, sources, now) and less < sources.size
  require room_for(@lines, item, day, less) < room_for(@lines, item, day, more)
  claim sources[less].units_by(item, now, day)
    < @taken(less, item) + room_for(@lines, item, day, more)

  if @lines.get(item) is some(line) {
    prove line.wave.windows[less].units
      == min(line.need.count, sources[less].units_by(item, now, day))
  }
}
