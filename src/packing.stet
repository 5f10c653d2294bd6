// A warehouse's packing hours, and how long preparation takes when it only goes on during them.
import ./clock { ClockTime, Minute, Reading, WallClock, first_minute, last_minute, minutes_per_day }
import ./days { Weekday, weekday_of }

// Shifts may overlap. A minute that's in two of them still counts once.
pub data Shift { weekdays: List<Weekday>, from: ClockTime, to: ClockTime }

fn Shift.covers(self, reading: Reading) -> Bool {
  @weekdays.has(weekday_of(reading.day)) and @from <= reading.time < @to
}

pub data PackingHours { clock: WallClock, shifts: List<Shift>, holidays: Set<Int> }

pub fn PackingHours.is_open(self, minute: Minute) -> Bool {
  reading = @clock.read(minute)
  not @holidays.has(reading.day) and @shifts.any(shift => shift.covers(reading))
}

// The number of open minutes before `minute`. The difference of two of these is the packing time
// between them.
pub spec fn PackingHours.total_before(self, minute: Minute) -> Int {
  decreases minute - first_minute
  claim every earlier: Minute {
    if earlier < minute { 0 <= result - @total_before(earlier) <= minute - earlier }
  }

  if minute == first_minute { return 0 }
  @total_before(minute - 1) + if @is_open(minute - 1) { 1 } else { 0 }
}

// Whether an order that's placed at `start` gets `work` minutes of packing time by `deadline`.
// Work that takes no time still needs an open minute, which may be the deadline's own.
pub spec fn PackingHours.packs_by(self, start: Minute, work: Int, deadline: Minute) -> Bool {
  // However little work it is, somebody has to be there to do it.
  claim if result {
    any minute: Minute { start <= minute <= deadline and @is_open(minute) }
  }

  start <= deadline
    and (@total_before(deadline) - @total_before(start) >= max(work, 1)
      or work <= 0 and @is_open(deadline))
}

// Returns the next minute at which the warehouse may open or close, or `limit` if that's sooner.
fn PackingHours.next_change(self, start: Minute, limit: Minute) -> Minute {
  require start < limit
  claim start < result <= limit
  claim every minute: Minute {
    if start <= minute < result { @is_open(minute) == @is_open(start) }
  }

  now = @clock.read(start).time
  var span = min(@clock.steady_until(start), limit) - start
  for at, shift in @shifts {
    invariant 0 < span <= min(@clock.steady_until(start), limit) - start
    invariant every seen in @shifts[..at] {
      not (now < seen.from < now + span) and not (now < seen.to < now + span)
    }

    if shift.from > now { span = min(span, shift.from - now) }
    if shift.to > now { span = min(span, shift.to - now) }
  }

  start + span
}

// Between two changes, either every minute counts or none does.
proof fn counts_evenly(hours: PackingHours, start: Minute, end: Minute) {
  require start <= end
  require every minute: Minute {
    if start <= minute < end { hours.is_open(minute) == hours.is_open(start) }
  }

  decreases end - start
  claim every minute: Minute {
    if start <= minute <= end {
      hours.total_before(minute) - hours.total_before(start)
        == if hours.is_open(start) { minute - start } else { 0 }
    }
  }

  if start < end { counts_evenly(hours, start, end - 1) }
}

// Returns when `work` minutes of packing are done, or none if the calendar ends first.
pub fn PackingHours.finish(self, start: Minute, work: Size) -> Minute? {
  claim every deadline: Minute {
    @packs_by(start, work, deadline) == (result is some(done) and done <= deadline)
  }

  var now: Minute = start, left = work
  while now < last_minute {
    invariant start <= now and min(work, 1) <= left
    invariant left == work - (@total_before(now) - @total_before(start))

    change = @next_change(now, last_minute)
    proof counts_evenly(self, now, change)
    if @is_open(now) {
      if left <= change - now { return now + left }
      left -= change - now
    }

    now = change
  }

  if work == 0 and @is_open(now) { now } else { none }
}

// Returns the packing time from `start` to `end`.
fn PackingHours.open_minutes(self, start: Minute, end: Minute) -> Size {
  require start <= end
  claim result == @total_before(end) - @total_before(start)

  var now: Minute = start, total = 0
  while now < end {
    invariant start <= now <= end and 0 <= total <= now - start
    invariant total == @total_before(now) - @total_before(start)

    change = @next_change(now, end)
    proof counts_evenly(self, now, change)
    if @is_open(now) { total += change - now }
    now = change
  }

  total
}

// Returns the last minute, from `now` on, at which an order can be placed and still be packed by
// `deadline`. Returns none if it's already too late.
pub fn PackingHours.last_start(self, now: Minute, work: Size, deadline: Minute) -> Minute? {
  claim if result is some(last) { now <= last }
  claim every start: Minute {
    if now <= start {
      @packs_by(start, work, deadline) == (result is some(last) and start <= last)
    }
  }

  if deadline < now { return none }
  if work == 0 and @is_open(deadline) { return deadline }

  // This goes back a week at a time, since the deadline may be years from now.
  needed = max(work, 1)
  var from: Minute = deadline, spare: Int = -needed
  while spare < 0 {
    decreases from - now
    invariant now <= from <= deadline and spare < deadline - from
    invariant spare == @total_before(deadline) - @total_before(from) - needed

    if from == now { return none }
    earlier: Minute = max(now, from - 7 * minutes_per_day)
    spare += @open_minutes(earlier, from)
    from = earlier
  }

  // The order is too late once one minute more than the spare time has gone by.
  too_late = @finish(from, spare + 1) else panic("that many minutes are open before the deadline")
  too_late - 1
}
