// What a warehouse can deliver, and by when. Only claims use these.
part of sources

pub spec fn are_distinct(sources: [Source]) -> Bool {
  every later in 0..sources.size {
    every earlier in 0..later { sources[earlier].warehouse != sources[later].warehouse }
  }
}

// The units of an item that this warehouse will ever have to send.
pub spec fn Source.total(self, item: Str) -> Int {
  claim result >= 0

  if @preparation.has(item) { @supply(item).units_at(clock.last_minute) } else { 0 }
}

// How many units of an item the calendars allow this warehouse to deliver by `deadline`. A unit's
// preparation has to wait both for the order and for the unit. Every promise is measured by this.
pub spec fn Source.units_by(self, item: Str, ordered: Minute, deadline: Day) -> Int {
  opaque

  claim 0 <= result <= @total(item)

  work = @preparation.get(item) else return 0
  if not @route.arrives_by(ordered, work, deadline) { return 0 }
  @supply(item).on_hand + @supply(item).due.sum(each => {
    if @route.arrives_by(each.at, work, deadline) { each.quantity } else { 0 }
  })
}

// A task can start as soon as the order is placed and the units are there.
pub spec fn Source.is_task(self, task: Task, item: Str, count: Int, now: Minute) -> Bool {
  opaque
  @preparation.get(item) == task.work and now <= task.start and every minute: Minute {
    if now <= minute {
      (@supply(item).units_at(minute) >= count) == (task.start <= minute)
    }
  }
}

pub spec fn Source.has_window(
  self,
  window: Window,
  need: Need,
  now: Minute,
  deadline: Day,
) -> Bool {
  now <= window.last_order and every ordered: Minute {
    if now <= ordered {
      min(need.count, @units_by(need.item, ordered, deadline)) == window.units_for(ordered)
    }
  }
}

// Whether this warehouse can deliver all the units of each item by `deadline`.
pub spec fn Source.sends_by(self, needs: [Need], ordered: Minute, deadline: Day) -> Bool {
  every need in needs { @units_by(need.item, ordered, deadline) >= need.count }
}

pub spec fn can_arrive_by(
  sources: [Source],
  needs: [Need],
  ordered: Minute,
  deadline: Day,
) -> Bool {
  any source in sources { source.sends_by(needs, ordered, deadline) }
}

pub spec fn Source.is_packing(self, item: PackedItem, now: Minute) -> Bool {
  @is_task(item.task, item.need.item, item.need.count, now) and every end: Minute {
    @route.hours.packs_by(item.task.start, item.task.work, end) == (item.packed <= end)
  }
}

// Whether all of an item's units are there in time for it to be packed by `deadline`.
pub spec fn Source.packs_by(self, need: Need, now: Minute, deadline: Minute) -> Bool {
  opaque
  any task: Task {
    @is_task(task, need.item, need.count, now)
      and @route.hours.packs_by(task.start, task.work, deadline)
  }
}
