// A slow model, written from the spec. It lives through an order a minute and a day at a time, and
// works from the settings without any of the library's calendars.
import time
import tzdata
import zone
import ./days { Weekday }
import ./settings { ShopSettings, WarehouseSettings }

fn is_listed(weekdays: [Weekday], holidays: [time.Date], date: time.Date) -> Bool {
  weekdays.any(weekday => Int(weekday) + 1 == date.weekday()) and not holidays.has(date)
}

fn next_day(date: time.Date) -> time.Date { date.plus_days(1) else panic("tests stay near today") }

fn zone_of(warehouse: WarehouseSettings) -> zone.Zone {
  tzdata.load(warehouse.time_zone) else panic("not a time zone")
}

// Returns when every item is ready, or none if the warehouse lacks one.
pub fn packed(warehouse: WarehouseSettings, items: [Text], placed: Moment) -> Moment? {
  var left = List<Int>()
  for item in items { left.push(try warehouse.preparation_minutes.get(item)) }
  local = zone_of(warehouse)
  var now = placed.round_up(1m)
  while left.any(minutes => minutes > 0) {
    wall = local.to_local(now)
    is_open = warehouse.packing_hours.any(shift => {
      shift.from.minutes <= wall.time.hour * 60 + wall.time.minute < shift.to.minutes
        and is_listed(shift.days, warehouse.holidays, wall.date)
    })

    if is_open {
      for edit minutes in left { minutes -= 1 }
    }

    now += 1m
  }

  now
}

// One of a shop's methods, going to one of its destinations.
pub data Model { shop: read ShopSettings, method: Str, destination: Str }

// Returns when a parcel from one warehouse arrives, if it can.
pub fn Model.arrival_from(self, name: Str, items: [Text], placed: Moment) -> time.Date? {
  warehouse = try @shop.warehouses.get(name)
  carrier = try @shop.methods.get(@method)
  home = try @shop.destinations.get(@destination)
  shipping = try warehouse.shipping.get(@method)
  var days_left: Int = try shipping.transit_days.get(@destination)
  ready = try packed(warehouse, items, placed)

  local = zone_of(warehouse)
  holidays = warehouse.holidays + carrier.holidays
  var date = time.date(placed - 48h)
  while not shipping.pickups.any(pickup => {
    is_listed(pickup.days, holidays, date) and ready <= pickup_time(local, date, pickup.at.minutes)
  }) {
    date = next_day(date)
  }

  while days_left > 0 {
    date = next_day(date)
    if is_listed(carrier.working_days, carrier.holidays, date) { days_left -= 1 }
  }

  while not is_listed(carrier.working_days, carrier.holidays, date)
      or not is_listed(home.delivery_days, home.holidays, date) {
    date = next_day(date)
  }

  date
}

fn pickup_time(local: zone.Zone, date: time.Date, minutes: Int) -> Moment {
  wall = zone.LocalTime { date, time: time.TimeOfDay.from_ms_since_midnight(0) }.plus(1m * minutes)
  match local.to_moment(wall else panic("tests stay near today")) {
    :unique(only) => only
    :ambiguous(one, other) | :skipped(one, other) => min(one, other)
  }
}

pub fn Model.arrival_together(self, items: [Text], placed: Moment) -> time.Date? {
  @shop.warehouses.filter_map((name, _) => @arrival_from(name, items, placed)).min()
}

pub fn Model.arrival_apart(self, items: [Text], placed: Moment) -> time.Date? {
  var dates = List<time.Date>()
  for item in items { dates.push(try @arrival_together([item], placed)) }
  dates.max()
}
