// A calendar of whole days: some days of each week, less the holidays.
import ./clock { Day, first_day, last_day }

pub type Weekday = mon | tue | wed | thu | fri | sat | sun

// Day 0 was a Thursday.
pub fn weekday_of(day: Int) -> Weekday { Weekday.all[(day.floor_mod(7) + 3) % 7] }

pub data WorkingDays { weekdays: List<Weekday>, holidays: Set<Int> }

pub fn WorkingDays.has(self, day: Int) -> Bool {
  @weekdays.has(weekday_of(day)) and not @holidays.has(day)
}

// The number of working days up to and including `day`. The difference of two of these counts the
// working days that follow one day, as far as another.
pub spec fn WorkingDays.total_by(self, day: Int) -> Int {
  decreases day - first_day
  claim every earlier in first_day..day { @total_by(earlier) <= result }

  if day <= first_day {
    0
  } else {
    @total_by(day - 1) + if @has(day) { 1 } else { 0 }
  }
}

// Returns the day that's `count` working days after `start`, or none if the calendar ends first.
pub fn WorkingDays.count_forward(self, start: Day, count: Size) -> Day? {
  claim if result is some(end) { start + count <= end }
  claim every day in start..=last_day {
    (@total_by(day) - @total_by(start) >= count) == (result is some(end) and end <= day)
  }

  var day: Day = start, left: Size = count
  while left > 0 {
    invariant start <= day and left == count - (@total_by(day) - @total_by(start))

    day = try Day.of(day + 1)
    if @has(day) { left -= 1 }
  }

  day
}

// Returns the last day from which counting forward gets no further than `end`.
pub fn WorkingDays.count_back(self, end: Day, count: Size) -> Day? {
  claim if result is some(start) { start <= end }
  claim every day in first_day..=end {
    (@total_by(end) - @total_by(day) >= count) == (result is some(start) and day <= start)
  }

  var day: Day = end, left: Size = count
  while left > 0 {
    invariant day <= end and left == count - (@total_by(end) - @total_by(day))

    if @has(day) { left -= 1 }
    day = try Day.of(day - 1)
  }

  day
}
