// Splits a basket so that by every day, as many units have arrived as possibly could.
import ./basket { Count, Need, Needs, Parcel, counts_of, needs_of }
import ./clock { Day, Minute }
import ./sources { Source }
import ./waves { Wave, next_day, wave_by }

// What's left of a basket, as its parcels are sent in the order that they arrive.
pub type Split {
  pub readonly waiting: List<Text>,  // in the basket's order
  lines: Map<Text, Line>,            // by item
}

// A parcel, and the position of the source that sends it. `needs` counts its items, and any of the
// same that earlier parcels took from that source.
pub data Dispatch { sender: Size, items: Parcel, needs: Needs, day: Day, last_order: Minute }

// One of the basket's items, and how far it's been sent.
data Line {
  need: Need,
  sent: Size,
  taken: List<Size>,  // by source
  wave: Wave,         // The next units arrive in this.
  senders: Set<Int>,  // These sources have more to give in that wave.
}

// Every unit has to be able to arrive before the calendar ends.
pub fn Split.new(sources: [Source], basket: Parcel, now: Minute) -> Split {
  var lines = Map<Text, Line>()
  for item, count in counts_of(basket) {
    lines[item] = Line.new(sources, Need { item, count }, now)
  }

  Split { waiting: basket, lines }
}

// Sends the next parcel. Units that arrive on the same day travel together where they can.
pub fn Split.next(edit self, sources: [Source], now: Minute) -> Dispatch {
  day = @lines.filter_map((_, line) => line.next_day()).min() else panic("some unit is waiting")
  sender = fullest_source(@lines, day, sources.size)
  items: Parcel = take_parcel(edit @waiting, @lines, day, sender)
  var needs = List<Need>(), last_order: Minute = clock.last_minute
  for item, count in counts_of(items) {
    edit line = @lines[item]
    last_order = min(last_order, line.wave.last_order(line.need.count, now))
    line.send(sources, sender, count, now)
    needs.push(Need { item, count: line.taken[sender] })
  }

  Dispatch { sender, items, needs, day, last_order }
}

fn Line.new(sources: [Source], take need: Need, now: Minute) -> Line {
  taken = List<Size>.filled(sources.size, 0)
  wave = next_wave(sources, need, taken, now)
  senders = senders_of(wave, taken)
  Line { need, sent: 0, taken, wave, senders }
}

fn Line.next_day(self) -> Day? {
  if @sent < @need.count { @wave.day } else { none }
}

// Returns how many of this item's waiting units one source can deliver, if `day` is their first.
fn Line.room(self, day: Day, sender: Size) -> Size {
  if @wave.day != day { return 0 }
  min(@need.count - @sent, @wave.windows[sender].units - @taken[sender])
}

fn Line.send(edit self, sources: [Source], sender: Size, count: Count, now: Minute) {
  @taken[sender] += count
  @sent += count
  _ = @senders.swap_remove(sender)
  if @sent < @need.count and @senders.is_empty() {
    @wave = next_wave(sources, @need, @taken, now)
    @senders = senders_of(@wave, @taken)
  }
}

fn senders_of(wave: Wave, taken: [Size]) -> Set<Int> {
  var senders = Set<Int>()
  for at, window in wave.windows {
    if taken[at] < window.units { senders.add(at) }
  }

  senders
}

fn next_wave(sources: [Source], need: Need, taken: [Size], now: Minute) -> Wave {
  day = next_day(sources, need.item, taken, now) else panic("every unit can arrive")
  wave_by(sources, need, now, day)
}

// Returns the position of the first source that can send most of a day's units. Choosing that way
// always finds a single parcel if there is one, but otherwise may not find the very fewest.
fn fullest_source(lines: Map<Text, Line>, day: Day, source_count: Size) -> Size {
  var loads = List.filled(source_count, 0)
  for _, line in lines {
    if line.next_day() != day { continue }
    for sender in line.senders { loads[sender] += line.room(day, sender) }
  }

  loads.find_min_by(load => -load) else panic("a unit that can arrive has a source")
}

// Removes the first units of each item that one source has room for, and returns their names.
fn take_parcel(
  edit waiting: List<Text>,
  lines: Map<Text, Line>,
  day: Day,
  sender: Size,
) -> List<Text> {
  var parcel = List<Text>(), rest = List<Text>(), packed = Map<Text, Size>()
  for item in waiting {
    count = packed.get(item) else 0
    if count < lines[item].room(day, sender) {
      packed[item] = count + 1
      parcel.push(item)
    } else {
      rest.push(item)
    }
  }

  waiting = rest
  parcel
}
