// Chooses among the warehouses that could send a parcel.
import ./basket { Count, Need }
import ./clock { Day, Minute, last_day }
import ./route { Journey, Route }
import ./supply { Supply, unlimited }

// The names of some items that travel together.
pub type Parcel = List<Text> where it.size > 0

// A warehouse that can reach the destination. It lists the items that it has a preparation time
// for.
pub data Source {
  warehouse: Str,
  preparation: read Map<Text, Size>,
  stock: read Map<Text, Supply>,
  route: Route,
}

// An item with no entry in the stock is never short.
pub fn Source.supply(self, item: Str) -> read Supply { @stock.get(item) else unlimited }

// The units of an item that this warehouse will ever have to send.
pub spec fn Source.total(self, item: Str) -> Int {
  claim result >= 0

  if @preparation.has(item) { @supply(item).units_at(clock.last_minute) } else { 0 }
}

// Returns how many of the units that are wanted the warehouses have between them, counting what's
// due.
pub fn available(sources: [Source], item: Str, wanted: Count) -> Size {
  claim result == min(wanted, sources.sum(source => source.total(item)))

  var found: Size = 0
  for source in sources {
    if found < wanted and source.preparation.has(item) {
      found += source.supply(item).available(wanted - found, clock.last_minute)
    }
  }

  found
}

// How many units of an item the calendars allow this warehouse to deliver by `deadline`. A unit's
// preparation has to wait both for the order and for the unit. Every promise is measured by this.
pub spec fn Source.units_by(self, item: Str, ordered: Minute, deadline: Day) -> Int {
  opaque

  claim 0 <= result <= @total(item)

  work = @preparation.get(item) else return 0
  if not @route.arrives_by(ordered, work, deadline) { return 0 }
  @supply(item).on_hand + @supply(item).due.sum(each => {
    if @route.arrives_by(each.at, work, deadline) { each.quantity } else { 0 }
  })
}

// The preparation of one item: when it can start, and how many packing minutes it takes.
pub data Task { start: Minute, work: Size }

// When it would be done if packing never stopped.
pub fn Task.least_end(self) -> Int { @start + @work }

// Returns none if the warehouse doesn't list the item, or never has enough of it.
pub fn Source.task(self, item: Str, count: Count, now: Minute) -> Task? {
  claim if result is some(task) { @is_task(task, item, count, now) }
  claim every deadline: Day {
    (@units_by(item, now, deadline) >= count)
      == (result is some(task) and @route.arrives_by(task.start, task.work, deadline))
  }

  work = try @preparation.get(item)
  Task { start: try @supply(item).enough_from(count, now), work }
}

// A task can start as soon as the order is placed and the units are there.
pub spec fn Source.is_task(self, task: Task, item: Str, count: Int, now: Minute) -> Bool {
  opaque
  @preparation.get(item) == task.work and now <= task.start and every minute: Minute {
    if now <= minute {
      (@supply(item).units_at(minute) >= count) == (task.start <= minute)
    }
  }
}

// Returns the day on which a task's units would arrive, or none if that's after `limit`.
pub fn Source.arrival(self, task: Task, limit: Day) -> Day? {
  claim if result is some(day) { day <= limit }
  claim every deadline: Day {
    if deadline <= limit or result is not none {
      @route.arrives_by(task.start, task.work, deadline)
        == (result is some(day) and day <= deadline)
    }
  }

  if @route.is_hopeless(task.start, task.work, limit) { return none }
  day = (try @route.journey(task.start, task.work)).trip.delivered
  if day <= limit { day } else { none }
}

// The units that a warehouse can deliver by some day, and the last minute at which to order them.
pub data Window { units: Size, last_order: Minute }

pub fn Window.units_for(self, ordered: Minute) -> Size {
  if ordered <= @last_order { @units } else { 0 }
}

pub spec fn Source.has_window(
  self,
  window: Window,
  need: Need,
  now: Minute,
  deadline: Day,
) -> Bool {
  now <= window.last_order and every ordered: Minute {
    if now <= ordered {
      min(need.count, @units_by(need.item, ordered, deadline)) == window.units_for(ordered)
    }
  }
}

// A unit makes the deadline if it comes in by the time that an order would have to.
pub fn Source.window(self, need: Need, now: Minute, deadline: Day) -> Window {
  claim @has_window(result, need, now, deadline)

  closed = Window { units: 0, last_order: now }
  work = @preparation.get(need.item) else return closed
  last = @route.last_order(now, work, deadline) else return closed
  Window { units: @supply(need.item).available(need.count, last), last_order: last }
}

// Whether this warehouse has every item in the parcel, and each of them can arrive by `deadline`.
pub spec fn Source.sends_by(self, parcel: [Text], ordered: Minute, deadline: Day) -> Bool {
  every item in parcel {
    @preparation.get(item) is some(work) and @route.arrives_by(ordered, work, deadline)
  }
}

pub spec fn can_arrive_by(
  sources: [Source],
  parcel: [Text],
  ordered: Minute,
  deadline: Day,
) -> Bool {
  any source in sources { source.sends_by(parcel, ordered, deadline) }
}

// Whether some warehouse can deliver the parcel on `day`, and none can sooner.
pub spec fn is_first_day(sources: [Source], parcel: [Text], ordered: Minute, day: Day) -> Bool {
  every deadline: Day {
    can_arrive_by(sources, parcel, ordered, deadline) == (day <= deadline)
  }
}

// A parcel that can make one deadline can make any later one.
pub proof fn makes_later_deadlines(sources: [Source], parcel: [Text], ordered: Minute, day: Day) {
  require can_arrive_by(sources, parcel, ordered, day)
  claim every deadline: Day {
    if day <= deadline { can_arrive_by(sources, parcel, ordered, deadline) }
  }
}

pub data SlowestItem { name: Str, work: Size }

// Returns the first item that takes longest to prepare, or none if the warehouse lacks an item.
pub fn Source.slowest(self, parcel: Parcel) -> SlowestItem? {
  claim (result is not none) == every item in parcel { @preparation.has(item) }
  claim if result is some(slowest) {
    (any item in parcel {
      item == slowest.name and @preparation.get(item) == slowest.work
    })
      and every item in parcel {
        @preparation.get(item) is some(work) and work <= slowest.work
      }
  }

  var slowest = SlowestItem { name: parcel[0], work: try @preparation.get(parcel[0]) }
  for name in parcel {
    work = try @preparation.get(name)
    if work > slowest.work { slowest = SlowestItem { name, work } }
  }

  slowest
}

pub fn Source.journey(self, parcel: Parcel, ordered: Minute) -> Journey? {
  // The parcel isn't packed until each of its items has had its preparation time.
  claim if result is some(journey) {
    every item in parcel {
      @preparation.get(item) is some(work) and @route.allows(ordered, work, journey)
    }
  }

  claim if result is some(journey) {
    @slowest(parcel) is some(slowest) and @route.is_prompt(ordered, slowest.work, journey)
  }

  claim every deadline: Day {
    @sends_by(parcel, ordered, deadline)
      == (result is some(journey) and journey.trip.delivered <= deadline)
  }

  @route.journey(ordered, (try @slowest(parcel)).work)
}

// Whether the parcel plainly can't arrive from here by `deadline`. Following a journey takes time
// for each day of it, so ask this first.
pub fn Source.is_hopeless(self, parcel: Parcel, ordered: Minute, deadline: Day) -> Bool {
  claim if result { not @sends_by(parcel, ordered, deadline) }

  slowest = @slowest(parcel) else return true
  @route.is_hopeless(ordered, slowest.work, deadline)
}

pub fn Source.can_send(self, parcel: Parcel, ordered: Minute, deadline: Day) -> Bool {
  claim result == @sends_by(parcel, ordered, deadline)

  if @is_hopeless(parcel, ordered, deadline) { return false }
  @journey(parcel, ordered) is some(journey) and journey.trip.delivered <= deadline
}

fn Source.last_order(self, parcel: Parcel, now: Minute, deadline: Day) -> Minute? {
  claim every ordered: Minute {
    if now <= ordered {
      @sends_by(parcel, ordered, deadline) == (result is some(last) and ordered <= last)
    }
  }

  @route.last_order(now, (try @slowest(parcel)).work, deadline)
}

// Returns the first day on which any warehouse can deliver the parcel.
pub fn first_arrival(sources: [Source], parcel: Parcel, ordered: Minute) -> Day? {
  claim every deadline: Day {
    can_arrive_by(sources, parcel, ordered, deadline) == (result is some(day) and day <= deadline)
  }

  // The warehouse with the least work to do sets a date for the others to beat.
  quickest = try sources.min_by(source => source.slowest(parcel)?.work else Int.max_value())
  var first = quickest.journey(parcel, ordered)?.trip.delivered
  for at, source in sources {
    invariant every deadline: Day {
      (quickest.sends_by(parcel, ordered, deadline)
          or can_arrive_by(sources[..at], parcel, ordered, deadline))
        == (first is some(day) and day <= deadline)
    }

    to_beat = first else last_day
    if source.is_hopeless(parcel, ordered, to_beat) { continue }
    journey = source.journey(parcel, ordered) else continue
    first = min(to_beat, journey.trip.delivered)
  }

  first
}

// Returns the last minute, from `now` on, at which any warehouse can still make the deadline.
pub fn last_order(sources: [Source], parcel: Parcel, now: Minute, deadline: Day) -> Minute? {
  claim every ordered: Minute {
    if now <= ordered {
      can_arrive_by(sources, parcel, ordered, deadline)
        == (result is some(last) and ordered <= last)
    }
  }

  sources.filter_map(source => source.last_order(parcel, now, deadline)).max()
}
