// What a shop supplies, as it's written in JSON or built in code. examples/shop.json is a sample.
import json { Json }
import time
import ./clock { ClockTime }
import ./days { Weekday }

pub data ShopSettings is Json {
  methods: Map<Text, MethodSettings>,
  destinations: Map<Text, DestinationSettings>,
  warehouses: Map<Text, WarehouseSettings>,
}

// The calendar of the carrier behind a shipping method.
pub data MethodSettings { working_days: Weekdays, holidays: List<time.Date> = [] }

pub data DestinationSettings {
  time_zone: Text,
  delivery_days: Weekdays,
  holidays: List<time.Date> = [],
}

pub data WarehouseSettings {
  time_zone: Text,
  packing_hours: Shifts,
  holidays: List<time.Date> = [],
  preparation_minutes: Map<Text, Size>,   // by item
  shipping: Map<Text, ShippingSettings>,  // by method
}

pub data ShippingSettings {
  pickups: PickupTimes,
  transit_days: Map<Text, Size>,  // by destination
}

// A shift can't run past midnight, where it would be unclear which day's holiday closes it.
pub data ShiftSettings { days: Weekdays, from: HourAndMinute, to: HourAndMinute }
  where from.minutes < to.minutes, "must end after it starts, so split a night shift at 24:00"

pub data PickupSettings { days: Weekdays, at: HourAndMinute }

pub type Weekdays = List<Weekday> where it.size > 0, "must have at least one day"
pub type Shifts = List<ShiftSettings> where it.size > 0, "must have at least one shift"
pub type PickupTimes = List<PickupSettings> where it.size > 0, "must have at least one pickup"

// Unlike a time.TimeOfDay, this has no seconds, and can be 24:00.
pub data HourAndMinute { minutes: ClockTime }

pub HourAndMinute is Shown {
  fn text(self) -> Text {
    "{(@minutes / 60).zero_pad(2)}:{(@minutes % 60).zero_pad(2)}"
  }
}

pub HourAndMinute is FromText {
  misfit = "must be a time from 00:00 to 24:00"

  fn read(text: Str) -> HourAndMinute? {
    if text == "24:00" { return HourAndMinute { minutes: clock.minutes_per_day } }
    at = try time.TimeOfDay.parse(text)
    if at.second != 0 or at.ms != 0 { return none }
    HourAndMinute { minutes: at.hour * 60 + at.minute }
  }
}
