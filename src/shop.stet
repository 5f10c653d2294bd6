// Loads a shop's calendars, and checks them, ready to answer any number of quotes.
part shop_errors, shop_sources, shop_terms

import json
import time
import tzdata
import ./clock { WallClock, first_day }
import ./days { Weekday, WorkingDays }
import ./entries { BadEntry, refusal }
import ./packing { PackingHours, Shift }
import ./pickups { Pickups, WeeklyPickup }
import ./route { Route }
import ./settings {
  DestinationSettings, MethodSettings, ShippingSettings, ShopSettings, WarehouseSettings,
}
import ./sources { Source, are_distinct }
import ./stock { Stock }
import ./transit { Transit }

// A year each. More is likely to be a placeholder, and a quote would follow it a day at a time.
const max_preparation_minutes = 525_600
const max_transit_days = 365

pub type Shop {
  internal readonly carriers: Map<Text, WorkingDays>,  // by method
  internal readonly destinations: Map<Text, Destination>,
  internal readonly warehouses: Map<Text, Warehouse>,
}

pub data Destination { clock: WallClock, days: WorkingDays }

pub data Warehouse {
  hours: PackingHours,
  preparation: Map<Text, Size>,  // by item
  services: Map<Text, Service>,  // by method
}

pub data Service { pickups: List<WeeklyPickup>, transit_days: Map<Text, Size> }

// Unknown fields are refused, since a misspelled "holidays" would otherwise promise too much.
pub fn Shop.from_json(source: [u8]) -> Shop fails ShopError | json.Error {
  given = json.decode_strict<ShopSettings>(source) catch e {
    fail ShopError.bad_entry(BadEntry.find(source, e) else fail e)
  }

  Shop.new(given)
}

pub fn Shop.new(given: ShopSettings) -> Shop fails ShopError {
  claim if succeeds { result.follows(given) }
  claim succeeds == is_acceptable(given)

  if given.methods.is_empty() { fail ShopError.no_shipping_method }
  shop = Shop {
    carriers: carriers_of(given.methods),
    destinations: destinations_of(given.destinations),
    warehouses: warehouses_of(given.warehouses),
  }

  for name, warehouse in given.warehouses {
    check_limits(name, warehouse)
    check_shipping(name, warehouse, given)
  }

  shop
}

fn check_limits(name: Str, warehouse: WarehouseSettings) {
  claim succeeds == is_within_limits(warehouse)

  for item, minutes in warehouse.preparation_minutes {
    if minutes > max_preparation_minutes { fail ShopError.preparation_too_long(name, item) }
  }

  for method, shipping in warehouse.shipping {
    for destination, days in shipping.transit_days {
      if days > max_transit_days { fail ShopError.transit_too_long(name, method, destination) }
    }
  }
}

fn check_shipping(name: Str, warehouse: WarehouseSettings, given: ShopSettings) {
  claim succeeds == has_usable_routes(warehouse, given)

  for method, shipping in warehouse.shipping {
    carrier = given.methods.get(method) else fail ShopError.unknown_method(name, method)
    for destination, _ in shipping.transit_days {
      place = given.destinations.get(destination)
        else fail ShopError.unknown_destination(name, method, destination)
      if not carrier.working_days.any(weekday => place.delivery_days.has(weekday)) {
        fail ShopError.no_delivery_day(method, destination)
      }
    }
  }
}

fn carriers_of(given: Map<Text, MethodSettings>) -> Map<Text, WorkingDays> {
  claim result.keys() == given.keys()
  claim every name, listed in given {
    result.get(name) is some(carrier)
      and is_calendar_of(carrier, listed.working_days, listed.holidays)
  }

  var carriers = Map<Text, WorkingDays>()
  for name, method in given {
    carriers[name] = calendar_of(method.working_days, method.holidays)
  }

  carriers
}

fn destinations_of(given: Map<Text, DestinationSettings>) -> Map<Text, Destination> {
  claim succeeds == every _, listed in given { is_time_zone(listed.time_zone) }
  claim if succeeds { result.keys() == given.keys() }
  claim if succeeds {
    every name, listed in given { result.get(name) is some(place) and place.follows(listed) }
  }

  var destinations = Map<Text, Destination>()
  for name, place in given { destinations[name] = Destination.new(name, place) }
  destinations
}

fn warehouses_of(given: Map<Text, WarehouseSettings>) -> Map<Text, Warehouse> {
  claim succeeds == every _, listed in given { is_time_zone(listed.time_zone) }
  claim if succeeds { result.keys() == given.keys() }
  claim if succeeds {
    every name, listed in given {
      result.get(name) is some(warehouse) and warehouse.follows(listed)
    }
  }

  var warehouses = Map<Text, Warehouse>()
  for name, warehouse in given { warehouses[name] = Warehouse.new(name, warehouse) }
  warehouses
}

fn Destination.new(name: Str, given: DestinationSettings) -> Destination {
  claim succeeds == is_time_zone(given.time_zone)
  claim if succeeds { result.follows(given) }

  Destination {
    clock: clock_in(given.time_zone, "destinations.{name}"),
    days: calendar_of(given.delivery_days, given.holidays),
  }
}

fn Warehouse.new(name: Str, given: WarehouseSettings) -> Warehouse {
  claim succeeds == is_time_zone(given.time_zone)
  claim if succeeds { result.follows(given) }

  shifts = given.packing_hours.map(shift => {
    Shift { weekdays: shift.days, from: shift.from.minutes, to: shift.to.minutes }
  })

  var services = Map<Text, Service>()
  for method, shipping in given.shipping { services[method] = Service.new(shipping) }

  Warehouse {
    hours: PackingHours {
      clock: clock_in(given.time_zone, "warehouses.{name}"),
      shifts,
      holidays: day_numbers(given.holidays),
    },
    preparation: given.preparation_minutes,
    services,
  }
}

fn Service.new(given: ShippingSettings) -> Service {
  claim result.follows(given)

  pickups = given.pickups.map(each => WeeklyPickup { weekdays: each.days, at: each.at.minutes })
  Service { pickups, transit_days: given.transit_days }
}

fn calendar_of(weekdays: [Weekday], holidays: [time.Date]) -> WorkingDays {
  claim is_calendar_of(result, weekdays, holidays)

  WorkingDays { weekdays, holidays: day_numbers(holidays) }
}

fn day_numbers(dates: [time.Date]) -> Set<Int> {
  claim are_days_of(result, dates)

  Set.of(dates.map(date => Int(date.day_number())))
}

fn clock_in(name: Str, under: Str) -> WallClock {
  WallClock { zone: tzdata.load(name) else fail ShopError.unknown_time_zone(under, name) }
}
