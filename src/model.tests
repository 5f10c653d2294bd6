// A slow model, written from the spec. It lives through an order a minute and a day at a time, and
// works from the settings without any of the library's calendars.
import time
import tzdata
import zone
import ./days { Weekday }
import ./quote { ShortItem, Steps }
import ./settings { ShopSettings, WarehouseSettings }
import ./stock { ItemStock, StockSettings }

fn is_listed(weekdays: [Weekday], holidays: [time.Date], date: time.Date) -> Bool {
  weekdays.any(weekday => Int(weekday) + 1 == date.weekday()) and not holidays.has(date)
}

fn next_day(date: time.Date) -> time.Date { date.plus_days(1) else panic("tests stay near today") }

fn zone_of(name: Str) -> zone.Zone { tzdata.load(name) else panic("not a time zone") }

pub fn is_open(warehouse: WarehouseSettings, local: zone.Zone, now: Moment) -> Bool {
  wall = local.to_local(now)
  warehouse.packing_hours.any(shift => {
    shift.from.minutes <= wall.time.hour * 60 + wall.time.minute < shift.to.minutes
      and is_listed(shift.days, warehouse.holidays, wall.date)
  })
}

// One item's preparation, from the minute at which both the order and the units are there.
data Packing { item: Text, minutes: Int, ready: Moment, started: Moment, packed: Moment }

fn pack(warehouse: WarehouseSettings, item: Text, ready: Moment) -> Packing? {
  minutes: Int = try warehouse.preparation_minutes.get(item)
  local = zone_of(warehouse.time_zone)
  var started = ready
  while not is_open(warehouse, local, started) { started += 1m }
  var now = started, spent = 0
  while spent < minutes {
    if is_open(warehouse, local, now) { spent += 1 }
    now += 1m
  }

  Packing { item, minutes, ready, started, packed: now }
}

// Returns when each unit of an item is there, in order.
fn unit_times(entry: ItemStock, placed: Moment) -> List<Moment> {
  due = entry.due.flat_map(each => List.filled(each.quantity, max(placed, each.at)))
  (List.filled(entry.on_hand, placed) + due).map(at => at.round_up(1m)).sorted()
}

pub fn units_of(items: [Text], item: Str) -> Int { items.count(each => each == item) }

fn pickup_time(local: zone.Zone, date: time.Date, minutes: Int) -> Moment {
  wall = zone.LocalTime { date, time: time.TimeOfDay.from_ms_since_midnight(0) }.plus(1m * minutes)
  match local.to_moment(wall else panic("tests stay near today")) {
    :unique(only) => only
    :ambiguous(one, other) | :skipped(one, other) => min(one, other)
  }
}

// One of a shop's methods, going to one of its destinations.
pub data Model {
  shop: read ShopSettings,
  stock: read StockSettings,
  method: Str,
  destination: Str,
  not_before: time.Date?,
}

// Returns the first minute, from the order's on, at which a warehouse has so many of an item.
fn Model.ready(self, name: Str, item: Str, count: Int, placed: Moment) -> Moment? {
  items = @stock.get(name) else return placed.round_up(1m)
  entry = items.get(item) else return placed.round_up(1m)
  unit_times(entry, placed).get(count - 1)
}

// Follows a parcel from one warehouse, if that can send it after the units that are `gone`.
pub fn Model.steps_from(
  self,
  name: Str,
  items: [Text],
  placed: Moment,
  gone: [Text] = [],
) -> Steps? {
  warehouse = try @shop.warehouses.get(name)
  carrier = try @shop.methods.get(@method)
  home = try @shop.destinations.get(@destination)
  shipping = try warehouse.shipping.get(@method)
  transit_days: Int = try shipping.transit_days.get(@destination)

  // The items are prepared side by side, and the parcel waits for the one that's packed last.
  var packings = List<Packing>()
  for item in items {
    ready = try @ready(name, item, units_of(gone + items, item), placed)
    packings.push(try pack(warehouse, item, ready))
  }

  packing = try packings.first_where(each => packings.all(other => other.packed <= each.packed))

  local = zone_of(warehouse.time_zone)
  holidays = warehouse.holidays + carrier.holidays
  home_zone = zone_of(home.time_zone)

  // Each pickup that the parcel could catch, after the date that its transit would count from. A
  // clock change can put pickups out of order, so this goes on to the following day's.
  var listed = time.date(placed - 72h), caught = List<(time.Date, Moment)>()
  while caught.all(((counts_from, _)) => listed <= counts_from) {
    listed = next_day(listed)
    for pickup in shipping.pickups {
      at = pickup_time(local, listed, pickup.at.minutes)
      if at < packing.packed or not is_listed(pickup.days, holidays, listed) { continue }

      // Transit mustn't be able to end on a date that's over at the destination.
      var counts_from = listed
      while counts_from.day_number() + transit_days < home_zone.to_local(at).date.day_number() {
        counts_from = next_day(counts_from)
      }

      caught.push((counts_from, at))
    }
  }

  (start, picked_up) = caught.sorted()[0]
  var date = start, days_left = transit_days
  while days_left > 0 {
    date = next_day(date)
    if is_listed(carrier.working_days, carrier.holidays, date) { days_left -= 1 }
  }

  // The carrier holds a parcel that's early, and still needs a day that it can deliver on.
  var delivered = date
  while @not_before is some(wanted) and delivered < wanted { delivered = next_day(delivered) }
  while not is_listed(carrier.working_days, carrier.holidays, delivered)
      or not is_listed(home.delivery_days, home.holidays, delivered) {
    delivered = next_day(delivered)
  }

  Steps {
    slowest_item: packing.item,
    preparation_minutes: packing.minutes,
    in_stock: if packing.ready > placed.round_up(1m) { packing.ready } else { none },
    preparation_starts: packing.started,
    packed: packing.packed,
    picked_up,
    transit_days,
    transit_ends: date,
    delivered,
  }
}

pub fn Model.arrival_together(self, items: [Text], placed: Moment) -> time.Date? {
  @shop.warehouses.filter_map((name, _) => @steps_from(name, items, placed)?.delivered).min()
}

// Returns the first days on which each of some units of an item could arrive. There are fewer days
// than units if the warehouses have too few.
fn Model.unit_dates(self, item: Text, count: Int, placed: Moment) -> List<time.Date> {
  var dates = List<time.Date>()
  for name, _ in @shop.warehouses {
    for gone in 0..count {
      dates.push((@steps_from(name, [item], placed, List.filled(gone, item)) else break).delivered)
    }
  }

  copy dates.sorted().first_items(count)
}

// Returns the day of each unit in a basket, where those that come first go first.
pub fn Model.dates_apart(self, items: [Text], placed: Moment) -> List<time.Date>? {
  var by_item = Map<Text, List<time.Date>>(), dates = List<time.Date>()
  for at, item in items {
    days = by_item.get_or_insert_by(item, () => @unit_dates(item, units_of(items, item), placed))
    dates.push(try days.get(units_of(items[..at], item)))
  }

  dates
}

pub fn Model.arrival_apart(self, items: [Text], placed: Moment) -> time.Date? {
  (try @dates_apart(items, placed)).max()
}

pub fn Model.is_sent(self, item: Str) -> Bool {
  @shop.warehouses.any((_, warehouse) => {
    warehouse.preparation_minutes.has(item)
      and warehouse.shipping.get(@method) is some(shipping)
      and shipping.transit_days.has(@destination)
  })
}

pub fn Model.short_items(self, items: [Text], placed: Moment) -> List<ShortItem> {
  var short = List<ShortItem>()
  for at, item in items {
    if items[..at].has(item) or not @is_sent(item) { continue }
    wanted = units_of(items, item)
    available = @unit_dates(item, wanted, placed).size
    if available < wanted { short.push(ShortItem { item, wanted, available }) }
  }

  short
}

pub data Load { warehouse: Text, items: List<Text>, steps: Steps }

// The warehouse that delivers a parcel first sends it, or on a tie, the first in the shop's file.
pub fn Model.load_together(self, items: [Text], placed: Moment) -> Load? {
  first = try @arrival_together(items, placed)
  for warehouse, _ in @shop.warehouses {
    steps = @steps_from(warehouse, items, placed) else continue
    if steps.delivered == first { return Load { warehouse, items, steps } }
  }

  none
}

// Groups the units by the day that each can first arrive. The warehouse that can send most of a
// day's units goes first.
pub fn Model.loads_apart(self, items: [Text], placed: Moment) -> List<Load>? {
  dates = try @dates_apart(items, placed)
  var waiting = List.filled_by(items.size, at => at), loads = List<Load>()
  while waiting.map(at => dates[at]).min() is some(day) {
    var fullest = List<Int>(), sender = ""
    for name, _ in @shop.warehouses {
      var gone = gone_from(loads, name), picked = List<Int>()
      for at in waiting {
        if dates[at] == day and @steps_from(name, [items[at]], placed, gone)?.delivered == day {
          picked.push(at)
          gone.push(items[at])
        }
      }

      if picked.size > fullest.size {
        fullest = picked
        sender = name
      }
    }

    parcel = fullest.map(at => items[at])
    steps = @steps_from(sender, parcel, placed, gone_from(loads, sender)) else panic("no sender")
    loads.push(Load { warehouse: sender, items: parcel, steps })
    waiting.retain(at => not fullest.has(at))
  }

  loads
}

fn gone_from(loads: [Load], warehouse: Str) -> List<Text> {
  loads.filter(each => each.warehouse == warehouse).flat_map(each => each.items)
}
