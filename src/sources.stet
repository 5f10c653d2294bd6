// Chooses among the warehouses that could send a parcel.
part source_terms, source_lemmas

import ./basket { Count, Need, Needs }
import ./clock { Day, Minute, last_day }
import ./route { Route, is_too_late }
import ./supply { Supply, unlimited }

// A warehouse that can reach the destination. It lists the items that it has a preparation time
// for.
pub data Source {
  warehouse: Str,
  preparation: read Map<Text, Size>,
  stock: read Map<Text, Supply>,
  route: Route,
}

// An item with no entry in the stock is never short.
pub fn Source.supply(self, item: Str) -> read Supply { @stock.get(item) else unlimited }

// Returns how many of the units that are wanted the warehouses have between them, counting what's
// due.
pub fn available(sources: [Source], item: Str, wanted: Count) -> Size {
  claim result == min(wanted, sources.sum(source => source.total(item)))

  var found: Size = 0
  for source in sources {
    if found < wanted and source.preparation.has(item) {
      found += source.supply(item).available(wanted - found, clock.last_minute)
    }
  }

  found
}

// The preparation of one item: when it can start, and how many packing minutes it takes.
pub data Task { start: Minute, work: Size }

// When it would be done if packing never stopped.
pub fn Task.least_end(self) -> Int { @start + @work }

// Returns none if the warehouse doesn't list the item, or never has enough of it.
pub fn Source.task(self, item: Str, count: Count, now: Minute) -> Task? {
  claim (result is not none) == (@total(item) >= count)
  claim if result is some(task) { @is_task(task, item, count, now) }
  claim every deadline: Day {
    (@units_by(item, now, deadline) >= count)
      == (result is some(task) and @route.arrives_by(task.start, task.work, deadline))
  }

  work = try @preparation.get(item)
  start = try @supply(item).enough_from(count, now)
  prove every deadline: Day {
    (@units_by(item, now, deadline) >= count) == @route.arrives_by(start, work, deadline)
  } by {
    @counts_from_the_start(Task { start, work }, item, count, now, deadline)
  }

  Task { start, work }
}

// Returns the day on which a task's units would arrive, or none if that's after `limit`.
pub fn Source.arrival(self, task: Task, limit: Day) -> Day? {
  claim if result is some(day) { day <= limit }
  claim every deadline: Day {
    if deadline <= limit or result is not none {
      @route.arrives_by(task.start, task.work, deadline)
        == (result is some(day) and day <= deadline)
    }
  }

  if @route.is_hopeless(task.start, task.work, limit) { return none }
  day = (try @route.journey(task.start, task.work)).trip.delivered
  if day <= limit { day } else { none }
}

// The units that a warehouse can deliver by some day, and the last minute at which to order them.
pub data Window { units: Size, last_order: Minute }

pub fn Window.units_for(self, ordered: Minute) -> Size {
  if ordered <= @last_order { @units } else { 0 }
}

// A unit makes the deadline if it comes in by the time that an order would have to.
pub fn Source.window(self, need: Need, now: Minute, deadline: Day) -> Window {
  claim @has_window(result, need, now, deadline)

  closed = Window { units: 0, last_order: now }
  work = @preparation.get(need.item) else return closed
  last = @route.last_order(now, work, deadline) else return closed
  Window { units: @supply(need.item).available(need.count, last), last_order: last }
}

// Returns when all the items would be packed if packing never stopped, or none if the warehouse
// never has enough of one.
pub fn Source.least_end(self, needs: Needs, now: Minute) -> Int? {
  claim (result is not none) == every need in needs { @total(need.item) >= need.count }
  claim every deadline: Day {
    if @sends_by(needs, now, deadline) { result is some(end) and not is_too_late(end, deadline) }
  }

  var end: Int = now
  for need in needs {
    end = max(end, (try @task(need.item, need.count, now)).least_end())
  }

  end
}

pub data PackedItem { need: read Need, task: Task, packed: Minute }

fn Source.packed(self, need: Need, now: Minute) -> PackedItem? {
  from need
  claim if result is some(item) { item.need == need and @is_packing(item, now) }
  claim every deadline: Day {
    (@units_by(need.item, now, deadline) >= need.count)
      == (result is some(item) and @route.arrives_by(item.task.start, item.task.work, deadline))
  }

  task = try @task(need.item, need.count, now)
  PackedItem { need, task, packed: try @route.hours.finish(task.start, task.work) }
}

// Returns the first item that's packed last, or none if some item is never packed.
pub fn Source.slowest(self, needs: Needs, now: Minute) -> PackedItem? {
  from needs
  claim if result is some(slowest) {
    needs.has(slowest.need)
      and @is_packing(slowest, now)
      and every need in needs { @packs_by(need, now, slowest.packed) }
  }

  claim every deadline: Day {
    @sends_by(needs, now, deadline)
      == (result is some(slowest)
        and @route.arrives_by(slowest.task.start, slowest.task.work, deadline))
  }

  var slowest = try @packed(needs[0], now)
  for at, need in needs[1..] {
    invariant needs.has(slowest.need) and @is_packing(slowest, now)
    invariant every seen in needs[..at + 1] { @packs_by(seen, now, slowest.packed) }
    invariant every deadline: Day {
      @sends_by(needs[..at + 1], now, deadline)
        == @route.arrives_by(slowest.task.start, slowest.task.work, deadline)
    }

    next = try @packed(need, now)
    if slowest.packed < next.packed { slowest = next }
  }

  slowest
}

// Returns the day on which the units would arrive together, or none if that's after `limit`.
pub fn Source.arrival_together(self, needs: Needs, now: Minute, limit: Day) -> Day? {
  claim if result is some(day) { day <= limit }
  claim every deadline: Day {
    if deadline <= limit or result is not none {
      @sends_by(needs, now, deadline) == (result is some(day) and day <= deadline)
    }
  }

  // Finding the slowest item takes time for each day of packing, so ask this first.
  if is_too_late(try @least_end(needs, now), limit) { return none }
  @arrival((try @slowest(needs, now)).task, limit)
}

fn Source.last_order(self, needs: Needs, now: Minute, deadline: Day) -> Minute? {
  claim every ordered: Minute {
    if now <= ordered {
      @sends_by(needs, ordered, deadline) == (result is some(last) and ordered <= last)
    }
  }

  // The stock is in time whenever the order is placed, so only the most work can make it late.
  if @arrival_together(needs, now, deadline) is none { return none }
  work = needs.map(need => @preparation[need.item]).max() else panic("there's an item")
  @route.last_order(now, work, deadline)
}

// Returns the first day on which any of the candidates arrives. `arrival` gives a candidate's day,
// or none if that's after a limit. Following a slow one to its end can take very long, so the one
// with the first `least_end` goes first, and sets a date for the others to beat.
pub fn soonest_of<T>(
  candidates: [T],
  least_end: pure fn(T) -> Int?,
  arrival: pure fn(T, Day) -> Day?,
) -> Day? {
  proved require every each in candidates {
    every limit: Day {
      arrival(each, limit)
        == if arrival(each, last_day) is some(day) and day <= limit { day } else { none }
    }
  }

  claim never panics
  claim terminates
  claim every deadline: Day {
    (any each in candidates { arrival(each, last_day) is some(day) and day <= deadline })
      == (result is some(first) and first <= deadline)
  }

  quickest = try candidates.find_min_by(each => least_end(each) else Int.max_value())
  var first = arrival(candidates[quickest], last_day)
  for at, each in candidates {
    invariant every deadline: Day {
      (any seen, one in candidates {
        (seen < at or seen == quickest) and arrival(one, last_day) is some(day) and day <= deadline
      }) == (first is some(soonest) and soonest <= deadline)
    }

    if at == quickest { continue }
    first = arrival(each, first else last_day) else continue
  }

  first
}

// Returns the first day on which any warehouse can deliver all the units.
pub fn first_arrival(sources: [Source], needs: Needs, ordered: Minute) -> Day? {
  claim every deadline: Day {
    can_arrive_by(sources, needs, ordered, deadline) == (result is some(day) and day <= deadline)
  }

  soonest_of(
    sources,
    source => source.least_end(needs, ordered),
    (source, limit) => source.arrival_together(needs, ordered, limit),
  )
}

// Returns the position of the first warehouse that can deliver all the units by `day`.
pub fn first_sender(sources: [Source], needs: Needs, now: Minute, day: Day) -> Size {
  proved require can_arrive_by(sources, needs, now, day)
  claim result < sources.size
  claim every earlier in sources[..result] { not earlier.sends_by(needs, now, day) }
  claim every deadline: Day {
    if day <= deadline { sources[result].sends_by(needs, now, deadline) }
  }

  for at, source in sources {
    if source.arrival_together(needs, now, day) is not none { return at }
  }

  panic("some warehouse makes the date")
}

// Returns the last minute, from `now` on, at which any warehouse can still make the deadline.
pub fn last_order(sources: [Source], needs: Needs, now: Minute, deadline: Day) -> Minute? {
  claim every ordered: Minute {
    if now <= ordered {
      can_arrive_by(sources, needs, ordered, deadline) == (result is some(last) and ordered <= last)
    }
  }

  sources.filter_map(source => source.last_order(needs, now, deadline)).max()
}
