// Which settings make a shop, and what it means for a shop to follow them and for a source to
// follow its shop. Only claims use these.
part of shop

spec fn is_acceptable(given: ShopSettings) -> Bool {
  given.methods.size > 0
    and (every _, place in given.destinations { is_time_zone(place.time_zone) })
    and every _, warehouse in given.warehouses {
      is_time_zone(warehouse.time_zone)
        and is_within_limits(warehouse)
        and has_usable_routes(warehouse, given)
    }
}

spec fn is_time_zone(name: Str) -> Bool { tzdata.load(name) is not none }

// The owner's numbers are written out here, so that a slip in the code's can't change the claims.
spec fn is_within_limits(warehouse: WarehouseSettings) -> Bool {
  (every _, minutes in warehouse.preparation_minutes { minutes <= 525_600 })
    and every _, shipping in warehouse.shipping {
      every _, days in shipping.transit_days { days <= 365 }
    }
}

// Each of its methods and destinations exists, and they have a weekday in common.
spec fn has_usable_routes(warehouse: WarehouseSettings, given: ShopSettings) -> Bool {
  every method, shipping in warehouse.shipping {
    given.methods.get(method) is some(carrier) and every destination, _ in shipping.transit_days {
      given.destinations.get(destination) is some(place)
        and any weekday in carrier.working_days { place.delivery_days.has(weekday) }
    }
  }
}

// The shop has just what the settings list, in their order, and each with its own calendar.
internal spec fn Shop.follows(self, given: ShopSettings) -> Bool {
  @carriers.keys() == given.methods.keys()
    and @destinations.keys() == given.destinations.keys()
    and @warehouses.keys() == given.warehouses.keys()
    and (every name, listed in given.methods {
      @carriers.get(name) is some(carrier)
        and is_calendar_of(carrier, listed.working_days, listed.holidays)
    })
    and (every name, listed in given.destinations {
      @destinations.get(name) is some(place) and place.follows(listed)
    })
    and every name, listed in given.warehouses {
      @warehouses.get(name) is some(warehouse) and warehouse.follows(listed)
    }
}

pub spec fn Destination.follows(self, given: DestinationSettings) -> Bool {
  opaque
  is_clock_of(@clock, given.time_zone)
    and is_calendar_of(@days, given.delivery_days, given.holidays)
}

pub spec fn Warehouse.follows(self, given: WarehouseSettings) -> Bool {
  opaque
  is_clock_of(@hours.clock, given.time_zone)
    and are_days_of(@hours.holidays, given.holidays)
    and identical(@preparation, given.preparation_minutes)
    and @hours.shifts.size == given.packing_hours.size
    and (every at, listed in given.packing_hours {
      @hours.shifts[at].weekdays == listed.days
        and @hours.shifts[at].from == listed.from.minutes
        and @hours.shifts[at].to == listed.to.minutes
    })
    and @services.keys() == given.shipping.keys()
    and every method, listed in given.shipping {
      @services.get(method) is some(service) and service.follows(listed)
    }
}

pub spec fn Service.follows(self, given: ShippingSettings) -> Bool {
  opaque
  identical(@transit_days, given.transit_days)
    and @pickups.size == given.pickups.size
    and every at, listed in given.pickups {
      @pickups[at].weekdays == listed.days and @pickups[at].at == listed.at.minutes
    }
}

pub spec fn is_calendar_of(
  calendar: WorkingDays,
  weekdays: [Weekday],
  holidays: [time.Date],
) -> Bool {
  opaque
  calendar.weekdays == weekdays and are_days_of(calendar.holidays, holidays)
}

pub spec fn are_days_of(days: Set<Int>, dates: [time.Date]) -> Bool {
  every day: Int {
    days.has(day) == any date in dates { date.day_number() == day }
  }
}

pub spec fn is_clock_of(wall: WallClock, time_zone: Str) -> Bool {
  tzdata.load(time_zone) is some(loaded) and identical(wall.zone, loaded)
}

// Whether a warehouse ships to a destination by a method.
internal spec fn Shop.ships(self, warehouse: Str, method: Str, destination: Str) -> Bool {
  @carriers.has(method)
    and @destinations.has(destination)
    and @warehouses.get(warehouse) is some(sender)
    and sender.services.get(method) is some(service)
    and service.transit_days.has(destination)
}

// Whether a source goes by the calendars of its own warehouse, this method and this destination.
internal spec fn Shop.is_source(self, source: Source, method: Str, destination: Str) -> Bool {
  @carriers.get(method) is some(carrier)
    and @destinations.get(destination) is some(place)
    and @warehouses.get(source.warehouse) is some(sender)
    and sender.services.get(method) is some(service)
    and identical(source.preparation, sender.preparation)
    and identical(source.route.hours, sender.hours)
    and identical(source.route.pickups.clock, sender.hours.clock)
    and source.route.pickups.weekly == service.pickups
    and identical(source.route.pickups.warehouse_holidays, sender.hours.holidays)
    and identical(source.route.pickups.carrier_holidays, carrier.holidays)
    and identical(source.route.transit.carrier, carrier)
    and service.transit_days.get(destination) == source.route.transit.days
    and identical(source.route.transit.destination, place.days)
    and identical(source.route.transit.destination_clock, place.clock)
}
