// What it means for a split to be right so far. Only claims use these.
part of split

// The units of an item that have been sent.
pub spec fn Split.sent(self, item: Text) -> Int {
  line = @lines.get(item) else return 0
  line.sent
}

// The units of an item that have been taken from one source.
pub spec fn Split.taken(self, at: Int, item: Text) -> Int {
  line = @lines.get(item) else return 0
  line.taken.get(at) else 0
}

// Whether a parcel may go next. It has no unit that could come sooner, and no earlier source could
// send it. Its cutoff is exact.
pub spec fn Split.can_send(self, next: Dispatch, sources: [Source], now: Minute) -> Bool {
  next.sender < sources.size
    and (every need in next.running_totals {
      next.items.has(need.item)
        and need.count == @taken(next.sender, need.item) + next.items.count_of(need.item)
    })
    and (every item in next.items {
      any need in next.running_totals { need.item == item }
    })
    and (every item in next.items {
      @has_room(sources, item, next.items.count_of(item), next.day, next.sender, now)
    })
    and (every earlier in 0..next.sender {
      any item in next.items {
        sources[earlier].units_by(item, now, next.day)
          < @taken(earlier, item) + next.items.count_of(item)
      }
    })
    and now <= next.last_order
    and every later: Minute {
      if now <= later {
        (later <= next.last_order)
          == every item in next.items { @gets_as_many(sources, item, now, later, next.day) }
      }
    }
}

// Whether one source can deliver `count` more units by `day`, and no more could arrive any sooner.
pub spec fn Split.has_room(
  self,
  sources: [Source],
  item: Text,
  count: Int,
  day: Day,
  sender: Int,
  now: Minute,
) -> Bool {
  opaque
  0 <= sender < sources.size and every deadline: Day {
    (sources[sender].units_by(item, now, deadline) >= @taken(sender, item) + count)
        == (day <= deadline)
      and if deadline < day {
        units_by(sources, item, now, deadline) <= @sent(item)
      } else {
        units_by(sources, item, now, deadline) >= @sent(item) + count
      }
  }
}

pub spec fn Split.gets_as_many(
  self,
  sources: [Source],
  item: Text,
  now: Minute,
  later: Minute,
  day: Day,
) -> Bool {
  wanted = @sent(item) + @waiting.count_of(item)
  min(wanted, units_by(sources, item, later, day)) == min(wanted, units_by(sources, item, now, day))
}

// There's a line for each of the basket's items, and each unit has been sent or is waiting.
pub spec fn Split.is_right(self, sources: [Source], now: Minute) -> Bool {
  opaque
  are_right(@lines, sources, now) and every item: Text {
    @sent(item) + @waiting.count_of(item)
      == if @lines.get(item) is some(line) { line.need.count } else { 0 }
  }
}

spec fn are_right(lines: Map<Text, Line>, sources: [Source], now: Minute) -> Bool {
  every item, line in lines {
    line.need.item == item
      and line.fits()
      and line.taken.size == sources.size
      and line.is_right(sources, now)
  }
}

spec fn Line.is_right(self, sources: [Source], now: Minute) -> Bool {
  opaque
  @fits()
    and @need.count <= units_by(sources, @need.item, now, last_day)
    and @taken.sum() == @sent
    and @wave.is_right(sources, @need, now)
    and if @sent < @need.count {
      @senders.size > 0
        and are_senders(@senders, @wave, @taken)
        and are_used_up(sources, @need.item, @taken, now, @wave.day)
    }
}

// No more has been sent than is wanted, or taken than is there.
spec fn Line.fits(self) -> Bool {
  @sent <= @need.count
    and @taken.size == @wave.windows.size
    and every at, units in @taken { units <= @wave.windows[at].units }
}

spec fn are_senders(senders: Set<Int>, wave: Wave, taken: [Size]) -> Bool {
  taken.size == wave.windows.size and every at: Int {
    senders.has(at) == (0 <= at < taken.size and taken[at] < wave.windows[at].units)
  }
}

// Whether every unit that could arrive before `day` has been taken.
spec fn are_used_up(sources: [Source], item: Str, taken: [Size], now: Minute, day: Day) -> Bool {
  taken.size == sources.size and every deadline: Day {
    if deadline < day {
      every at, source in sources { source.units_by(item, now, deadline) <= taken[at] }
    }
  }
}

// How many of an item's waiting units one source can deliver, if `day` is their first.
spec fn Line.spare(self, day: Day, at: Int) -> Int {
  claim 0 <= result <= @need.count

  if @wave.day != day or not (0 <= at < min(@taken.size, @wave.windows.size)) { return 0 }
  max(0, min(@need.count - @sent, @wave.windows[at].units - @taken[at]))
}

spec fn room_for(lines: Map<Text, Line>, item: Text, day: Day, at: Int) -> Int {
  line = lines.get(item) else return 0
  line.spare(day, at)
}

spec fn load_of(lines: Map<Text, Line>, day: Day, at: Int) -> Int {
  lines.entry_list().sum(entry => entry.value.spare(day, at))
}

spec fn Line.is_after(self, before: Line, sender: Int, count: Int) -> Bool {
  @need == before.need
    and @sent == before.sent + count
    and @taken.size == before.taken.size
    and every at, units in @taken {
      units == before.taken[at] + if at == sender { count } else { 0 }
    }
}

// Whether an item's line, if it has one, has had `count` more units taken from one source.
spec fn is_line_after(after: Line?, before: Line?, sender: Int, count: Int) -> Bool {
  earlier = before else return after is none
  after is some(line) and line.is_after(earlier, sender, count)
}
