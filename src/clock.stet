// Minutes, days and a warehouse's wall clock. The calendars count in whole numbers, and leave it to
// this module to turn those into local times. shop.stet loads the time zones, and report.stet
// prints times in them.
import time
import zone

pub const minutes_per_day = 24 * 60

// The years 1 to 9998. Dates go a year further each way, which leaves room for any time zone.
pub const first_day = -719_162
pub const last_day = 2_932_531
pub const first_minute = first_day * minutes_per_day
pub const last_minute = (last_day + 1) * minutes_per_day - 1

// A date on someone's local calendar, counted from January 1, 1970.
pub type Day = Int where first_day <= it <= last_day

// An instant, in minutes since the start of 1970 in UTC. It also names the minute that starts then.
pub type Minute = Int where first_minute <= it <= last_minute

// A time on a wall clock, in minutes since midnight. 24:00 is the end of the day.
pub type ClockTime = Int where 0 <= it <= minutes_per_day

// No time zone's offset from UTC is as much as this.
pub const max_offset_days = 8

// Returns the first whole minute at or after `moment`, or none outside the supported years.
// Rounding down would promise a parcel that's ready some seconds after the van has left.
pub fn minute_from(moment: Moment) -> Minute? {
  claim every minute: Minute {
    if moment >= moment_of(first_minute) {
      (moment <= moment_of(minute)) == (result is some(rounded) and rounded <= minute)
    }
  }

  if moment < moment_of(first_minute) { return none }
  Minute.of(moment.micros().ceil_div(60_000_000))
}

pub fn moment_of(minute: Minute) -> Moment { Moment.from_seconds(minute * 60) }

pub fn date_of(day: Day) -> time.Date { time.Date.from_day_number(day) }

// What a wall clock shows. Its day can be just outside the range of a Day.
pub data Reading { day: time.DayNumber, time: ClockTime }

pub data WallClock { zone: zone.Zone }

pub fn WallClock.read(self, minute: Minute) -> Reading {
  local = minute + @zone.offset_at(moment_of(minute)).seconds.floor_div(60)
  Reading { day: local.floor_div(minutes_per_day), time: local.floor_mod(minutes_per_day) }
}

// Returns the next minute at which the clock may jump or start a new day. Until then it just ticks.
pub fn WallClock.steady_until(self, start: Minute) -> Int {
  claim result > start
  claim every minute: Minute {
    if start <= minute < result {
      @read(minute).day == @read(start).day
        and @read(minute).time == @read(start).time + (minute - start)
    }
  }

  midnight = start + minutes_per_day - @read(start).time
  change = @zone.next_change(moment_of(start)) else return midnight
  min(midnight, change.micros().ceil_div(60_000_000))
}

// Returns the instant of a time on a day. If the clocks show that time twice or skip it, this is
// the earlier of the two that could be meant, so a parcel that's ready by then is never too late.
pub fn WallClock.instant(self, day: Day, at: ClockTime) -> Int {
  claim (day - max_offset_days) * minutes_per_day <= result
  claim result < (day + 1 + max_offset_days) * minutes_per_day

  wall = zone.LocalTime {
    date: time.Date.from_day_number(day + at / minutes_per_day),
    time: time.TimeOfDay.from_ms_since_midnight(at * 60_000),
  }

  match @zone.to_moment(wall) {
    :unique(moment) | :ambiguous(moment, _) | :skipped(moment, _) => moment.seconds().floor_div(60)
  }
}
