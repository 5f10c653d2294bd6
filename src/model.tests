// A slow model, written from the spec. It lives through an order a minute and a day at a time, and
// works from the settings without any of the library's calendars.
import time
import tzdata
import zone
import ./days { Weekday }
import ./quote { Steps }
import ./settings { ShopSettings, WarehouseSettings }

fn is_listed(weekdays: [Weekday], holidays: [time.Date], date: time.Date) -> Bool {
  weekdays.any(weekday => Int(weekday) + 1 == date.weekday()) and not holidays.has(date)
}

fn next_day(date: time.Date) -> time.Date { date.plus_days(1) else panic("tests stay near today") }

fn zone_of(name: Str) -> zone.Zone { tzdata.load(name) else panic("not a time zone") }

// The item that's ready last, the minutes that were spent on it, and when those began and ended.
data Packing { item: Text, minutes: Int, started: Moment, packed: Moment }

// Prepares the items side by side. Returns none if the warehouse lacks one.
fn pack(warehouse: WarehouseSettings, items: [Text], placed: Moment) -> Packing? {
  var left = List<Int>()
  for item in items { left.push(try warehouse.preparation_minutes.get(item)) }
  local = zone_of(warehouse.time_zone)
  var now = placed.round_up(1m), started = now, item = items[0], minutes = 0
  while left.find_where(needed => needed > 0) is some(unfinished) {
    wall = local.to_local(now)
    is_open = warehouse.packing_hours.any(shift => {
      shift.from.minutes <= wall.time.hour * 60 + wall.time.minute < shift.to.minutes
        and is_listed(shift.days, warehouse.holidays, wall.date)
    })

    if is_open {
      if minutes == 0 { started = now }
      minutes += 1
      item = items[unfinished]
      for edit needed in left { needed -= 1 }
    }

    now += 1m
  }

  Packing { item, minutes, started, packed: now }
}

fn pickup_time(local: zone.Zone, date: time.Date, minutes: Int) -> Moment {
  wall = zone.LocalTime { date, time: time.TimeOfDay.from_ms_since_midnight(0) }.plus(1m * minutes)
  match local.to_moment(wall else panic("tests stay near today")) {
    :unique(only) => only
    :ambiguous(one, other) | :skipped(one, other) => min(one, other)
  }
}

// One of a shop's methods, going to one of its destinations.
pub data Model { shop: read ShopSettings, method: Str, destination: Str }

// Follows a parcel from one warehouse, if that can send it.
pub fn Model.steps_from(self, name: Str, items: [Text], placed: Moment) -> Steps? {
  warehouse = try @shop.warehouses.get(name)
  carrier = try @shop.methods.get(@method)
  home = try @shop.destinations.get(@destination)
  shipping = try warehouse.shipping.get(@method)
  transit_days: Int = try shipping.transit_days.get(@destination)
  packing = try pack(warehouse, items, placed)

  local = zone_of(warehouse.time_zone)
  holidays = warehouse.holidays + carrier.holidays
  home_zone = zone_of(home.time_zone)

  // Each pickup that the parcel could catch, after the date that its transit would count from. A
  // clock change can put pickups out of order, so this goes on to the following day's.
  var listed = time.date(placed - 72h), caught = List<(time.Date, Moment)>()
  while caught.all(((counts_from, _)) => listed <= counts_from) {
    listed = next_day(listed)
    for pickup in shipping.pickups {
      at = pickup_time(local, listed, pickup.at.minutes)
      if at < packing.packed or not is_listed(pickup.days, holidays, listed) { continue }

      // Transit mustn't be able to end on a date that's over at the destination.
      var counts_from = listed
      while counts_from.day_number() + transit_days < home_zone.to_local(at).date.day_number() {
        counts_from = next_day(counts_from)
      }

      caught.push((counts_from, at))
    }
  }

  (start, picked_up) = caught.sorted()[0]
  var date = start, days_left = transit_days
  while days_left > 0 {
    date = next_day(date)
    if is_listed(carrier.working_days, carrier.holidays, date) { days_left -= 1 }
  }

  var delivered = date
  while not is_listed(carrier.working_days, carrier.holidays, delivered)
      or not is_listed(home.delivery_days, home.holidays, delivered) {
    delivered = next_day(delivered)
  }

  Steps {
    slowest_item: packing.item,
    preparation_minutes: packing.minutes,
    preparation_starts: packing.started,
    packed: packing.packed,
    picked_up,
    transit_days,
    transit_ends: date,
    delivered,
  }
}

pub fn Model.arrival_together(self, items: [Text], placed: Moment) -> time.Date? {
  @shop.warehouses.filter_map((name, _) => @steps_from(name, items, placed)?.delivered).min()
}

pub fn Model.arrival_apart(self, items: [Text], placed: Moment) -> time.Date? {
  var dates = List<time.Date>()
  for item in items { dates.push(try @arrival_together([item], placed)) }
  dates.max()
}

// Returns the warehouse that delivers a parcel first, or on a tie, the first in the shop's file.
pub fn Model.sender(self, items: [Text], placed: Moment) -> Text? {
  first = try @arrival_together(items, placed)
  for name, _ in @shop.warehouses {
    if @steps_from(name, items, placed)?.delivered == first { return name }
  }

  none
}

// Groups the items by the day that each can first arrive. The warehouse that can send most of a
// day's items goes first.
pub fn Model.parcels(self, items: [Text], placed: Moment) -> List<List<Text>> {
  day = items.filter_map(item => @arrival_together([item], placed)).min() else return []
  var fullest = List<Text>()
  for name, _ in @shop.warehouses {
    load = items.filter(item => @steps_from(name, [item], placed)?.delivered == day)
    if load.size > fullest.size { fullest = load }
  }

  [fullest] + @parcels(items.filter(item => not fullest.has(item)), placed)
}
