// Facts about what one warehouse can deliver. Only proofs use these.
part of sources

// An earlier order or a later deadline never gets fewer units.
pub proof fn Source.more_time_is_no_worse(
  self,
  item: Str,
  now: Minute,
  later: Minute,
  day: Day,
  deadline: Day,
) {
  require now <= later and day <= deadline
  claim @units_by(item, later, day) <= @units_by(item, now, deadline)

  if @preparation.get(item) is some(work) {
    prove every start: Minute {
      if @route.arrives_by(start, work, day) { @route.arrives_by(start, work, deadline) }
    }
  }
}

// Enough units make a deadline just if a task that waits for them does.
proof fn Source.counts_from_the_start(
  self,
  task: Task,
  item: Str,
  count: Count,
  now: Minute,
  deadline: Day,
) {
  require @is_task(task, item, count, now)
  claim (@units_by(item, now, deadline) >= count)
    == @route.arrives_by(task.start, task.work, deadline)

  if @route.arrives_by(task.start, task.work, deadline) {
    prove @units_by(item, now, deadline) >= @supply(item).units_at(task.start)
  } else if now < task.start {
    prove every minute: Minute {
      if task.start <= minute { not @route.arrives_by(minute, task.work, deadline) }
    }

    prove @units_by(item, now, deadline) <= @supply(item).units_at(task.start - 1)
  }
}
