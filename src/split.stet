// Splits a basket so that by every day, as many units have arrived as possibly could.
part split_terms, split_lemmas

import ./basket { Count, Need, Needs, Parcel, counts_of, needs_of }
import ./clock { Day, Minute, last_day }
import ./sources { Source }
import ./waves {
  Wave, compares_by_source, is_last_order, more_time_is_no_worse, next_day, units_by, wave_by,
}

// What's left of a basket, as its parcels are sent in the order that they arrive.
pub type Split {
  pub readonly waiting: List<Text>,  // in the basket's order
  lines: Map<Text, Line>,            // by item
}

// A parcel, and the position of the source that sends it. `running_totals` counts each of its
// items, along with the units of it that earlier parcels took from that source.
pub data Dispatch {
  sender: Size,
  items: Parcel,
  running_totals: Needs,
  day: Day,
  last_order: Minute,
}

// One of the basket's items, and how far it's been sent.
data Line {
  need: Need,
  sent: Size,
  taken: List<Size>,  // by source
  wave: Wave,         // The next units arrive in this.
  senders: Set<Int>,  // These sources have more to give in that wave.
}

// How many of a day's units one source can send, over all the lines. It's never really more than
// the basket's size, but the proofs only know that there's at most a Size of lines, each with room
// for at most a Size of units. It takes an i128 to hold the product of those.
type Load = i128

const max_load: Load = Load(Size.largest()) * Size.largest()

// Every unit has to be able to arrive before the calendar ends.
pub fn Split.new(sources: [Source], basket: Parcel, now: Minute) -> Split {
  proved require every item in basket {
    basket.count_of(item) <= units_by(sources, item, now, last_day)
  }

  claim result.is_right(sources, now) and result.waiting == basket
  claim every item: Text {
    result.sent(item) == 0 and every at in 0..sources.size { result.taken(at, item) == 0 }
  }

  var lines = Map<Text, Line>()
  for item, count in counts_of(basket) {
    lines[item] = Line.new(sources, Need { item, count }, now)
  }

  Split { waiting: basket, lines }
}

// Sends the next parcel. Units that arrive on the same day travel together where they can.
pub fn Split.next(edit self, sources: [Source], now: Minute) -> Dispatch {
  proved require @is_right(sources, now) and @waiting.size > 0
  claim @is_right(sources, now) and @waiting.size < (old @waiting).size
  claim (old self).can_send(result, sources, now)

  // Nothing is lost, and nothing is sent twice.
  claim every item: Text {
    @waiting.count_of(item) + result.items.count_of(item) == (old @waiting).count_of(item)
      and @sent(item) == (old self).sent(item) + result.items.count_of(item)
  }

  claim every item: Text {
    every at in 0..sources.size {
      @taken(at, item)
        == (old self).taken(at, item)
          + if at == result.sender { result.items.count_of(item) } else { 0 }
    }
  }

  prove @waiting.count_of(@waiting[0]) > 0
  day = @lines.filter_map((_, line) => line.next_day()).min() else panic("some unit is waiting")
  sender = fullest_source(@lines, sources, day, now)
  (items, rest) = pick_parcel(@waiting, @lines, sources, day, sender, now)
  prove every item: Text { items.count_of(item) == room_for(@lines, item, day, sender) }
  next = @dispatch(sources, items, day, sender, now)
  send_parcel(edit @lines, sources, next.items, day, sender, now)
  @waiting = rest
  next
}

// Returns the position of the first source that can send most of a day's units. Choosing that way
// always finds a single parcel if there is one, but otherwise may not find the very fewest.
fn fullest_source(lines: Map<Text, Line>, sources: [Source], day: Day, now: Minute) -> Size {
  proved require are_right(lines, sources, now) and any _, line in lines { line.next_day() == day }
  claim result < sources.size
  claim any item, _ in lines { room_for(lines, item, day, result) > 0 }
  claim every earlier in 0..result {
    any item, _ in lines {
      room_for(lines, item, day, earlier) < room_for(lines, item, day, result)
    }
  }

  var loads = List<Load>.filled(sources.size, 0)
  for _, line in lines {
    invariant every load in loads { 0 <= load <= (lines.size - _rest.size()) * Size.largest() }
    invariant every at, load in loads {
      load + _rest.entry_list().sum(entry => entry.value.spare(day, at)) == load_of(lines, day, at)
    }

    line.add_loads(edit loads, sources, day, now)
  }

  proof some_source_has_a_load(lines, sources, day, now)
  fullest = loads.find_min_by(load => -load) else panic("a unit that can arrive has a source")
  prove every earlier in 0..fullest {
    any item, _ in lines {
      room_for(lines, item, day, earlier) < room_for(lines, item, day, fullest)
    }
  } by {
    compares_loads(lines, day, earlier, fullest)
  }

  proof compares_loads(lines, day, fullest, fullest)
  fullest
}

// Returns the first units of each item that one source has room for, and then the others.
fn pick_parcel(
  waiting: [Text],
  lines: Map<Text, Line>,
  sources: [Source],
  day: Day,
  sender: Size,
  now: Minute,
) -> (List<Text>, List<Text>) {
  proved require are_right(lines, sources, now) and sender < sources.size
  proved require every item in waiting { lines.has(item) }
  claim result.0.size + result.1.size == waiting.size
  claim every item: Text {
    result.0.count_of(item) == min(waiting.count_of(item), room_for(lines, item, day, sender))
      and result.0.count_of(item) + result.1.count_of(item) == waiting.count_of(item)
  }

  var parcel = List<Text>(), rest = List<Text>(), packed = Map<Text, Size>()
  for at, item in waiting {
    invariant parcel.size + rest.size == at
    invariant every name: Text {
      (packed.get(name) else 0) == parcel.count_of(name)
        and parcel.count_of(name)
          == min(waiting[..at].count_of(name), room_for(lines, name, day, sender))
        and parcel.count_of(name) + rest.count_of(name) == waiting[..at].count_of(name)
    }

    count = packed.get(item) else 0
    if count < lines[item].room(day, sender) {
      packed[item] = count + 1
      parcel.push(item)
    } else {
      rest.push(item)
    }
  }

  (parcel, rest)
}

// Describes a parcel that hasn't been counted as sent yet.
fn Split.dispatch(
  self,
  sources: [Source],
  items: Parcel,
  day: Day,
  sender: Size,
  now: Minute,
) -> Dispatch {
  proved require @is_right(sources, now) and sender < sources.size
  proved require every item: Text { items.count_of(item) == room_for(@lines, item, day, sender) }
  proved require every earlier in 0..sender {
    any item, _ in @lines {
      room_for(@lines, item, day, earlier) < room_for(@lines, item, day, sender)
    }
  }

  claim result.sender == sender and result.items == items and @can_send(result, sources, now)

  needs = needs_of(items)
  prove every item in items {
    @has_room(sources, item, items.count_of(item), day, sender, now)
  } by {
    @room_is_usable(sources, item, day, sender, now)
  }

  prove every earlier in 0..sender {
    any item in items {
      sources[earlier].units_by(item, now, day) < @taken(earlier, item) + items.count_of(item)
    }
  } by {
    prove every item, _ in @lines {
      if room_for(@lines, item, day, earlier) < room_for(@lines, item, day, sender) {
        items.has(item)
          and sources[earlier].units_by(item, now, day)
            < @taken(earlier, item) + items.count_of(item)
      }
    } by {
      @less_room_is_too_few(sources, item, day, earlier, sender, now)
    }
  }

  running_totals = needs.map(need => {
    Need { ..need, count: @lines[need.item].taken[sender] + need.count }
  })

  var last_order: Minute = clock.last_minute
  for at, need in needs {
    invariant now <= last_order and every later: Minute {
      if now <= later {
        (later <= last_order)
          == every seen in needs[..at] { @gets_as_many(sources, seen.item, now, later, day) }
      }
    }

    line = @lines[need.item]
    last_order = min(last_order, line.wave.last_order(sources, line.need, now))
  }

  Dispatch { sender, items, running_totals, day, last_order }
}

fn send_parcel(
  edit lines: Map<Text, Line>,
  sources: [Source],
  items: [Text],
  day: Day,
  sender: Size,
  now: Minute,
) {
  proved require are_right(lines, sources, now) and sender < sources.size
  proved require every item: Text { items.count_of(item) == room_for(lines, item, day, sender) }
  claim are_right(lines, sources, now)
  claim every item: Text {
    is_line_after(lines.get(item), (old lines).get(item), sender, items.count_of(item))
  }

  counts = counts_of(items)
  for item, count in counts {
    invariant are_right(lines, sources, now)
    invariant every name: Text {
      if _rest.has(name) or not items.has(name) {
        identical(lines.get(name), (old lines).get(name))
      } else {
        is_line_after(lines.get(name), (old lines).get(name), sender, items.count_of(name))
      }
    }

    lines[item].send(sources, sender, count, now)
  }
}

fn Line.new(sources: [Source], take need: Need, now: Minute) -> Line {
  proved require need.count <= units_by(sources, need.item, now, last_day)
  claim result.is_right(sources, now) and result.need == old need and result.sent == 0
  claim every units in result.taken { units == 0 }

  taken = List<Size>.filled(sources.size, 0)
  wave = next_wave(sources, need, taken, now)
  senders = senders_of(wave, taken)
  Line { need, sent: 0, taken, wave, senders }
}

fn Line.next_day(self) -> Day? {
  if @sent < @need.count { @wave.day } else { none }
}

// Returns how many of this item's waiting units one source can deliver, if `day` is their first.
fn Line.room(self, day: Day, sender: Size) -> Size {
  proved require @fits() and sender < @taken.size
  claim result == @spare(day, sender)

  if @wave.day != day { return 0 }
  min(@need.count - @sent, @wave.windows[sender].units - @taken[sender])
}

fn Line.add_loads(self, edit loads: List<Load>, sources: [Source], day: Day, now: Minute) {
  proved require @is_right(sources, now) and loads.size == sources.size
  proved require every load in loads { 0 <= load <= max_load }
  claim loads.size == sources.size
    and every at, load in loads { load == (old loads)[at] + @spare(day, at) }

  if @next_day() != day { return }
  for sender in @senders {
    invariant loads.size == sources.size and every at, load in loads {
      load == (old loads)[at] + if _rest.has(at) { 0 } else { @spare(day, at) }
    }

    loads[sender] += @room(day, sender)
  }
}

// Takes all that one source has room for. Once the wave is used up, the next one begins.
fn Line.send(edit self, sources: [Source], sender: Size, count: Count, now: Minute) {
  proved require @is_right(sources, now) and count == @spare(@wave.day, sender)
  claim @is_right(sources, now) and @is_after(old self, sender, count)

  @taken[sender] += count
  @sent += count
  _ = @senders.swap_remove(sender)
  if @sent < @need.count and @senders.is_empty() {
    spec before = @wave.day
    prove every at, source in sources { source.units_by(@need.item, now, before) == @taken[at] }
    @wave = next_wave(sources, @need, @taken, now)
    proof waves_only_grow(sources, @need, @taken, now, before, @wave)
    @senders = senders_of(@wave, @taken)
  }
}

fn next_wave(sources: [Source], need: Need, taken: [Size], now: Minute) -> Wave {
  proved require taken.size == sources.size
  proved require taken.sum() < need.count <= units_by(sources, need.item, now, last_day)
  claim result.is_right(sources, need, now)
    and are_used_up(sources, need.item, taken, now, result.day)
  claim any at, units in taken { units < result.windows[at].units }

  day = next_day(sources, need.item, taken, now) else panic("every unit can arrive")
  wave_by(sources, need, now, day)
}

fn senders_of(wave: Wave, taken: [Size]) -> Set<Int> {
  proved require taken.size == wave.windows.size
  claim are_senders(result, wave, taken)

  var senders = Set<Int>()
  for at, window in wave.windows {
    if taken[at] < window.units { senders.add(at) }
  }

  senders
}
