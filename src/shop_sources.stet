// What a quote asks of a shop: what it sells, and the route from each of its warehouses.
part of shop

internal fn Shop.sells(self, item: Str) -> Bool {
  @warehouses.any((_, warehouse) => warehouse.preparation.has(item))
}

// Returns the warehouses that ship to a destination by a method, in the order of the settings.
// None of them delivers sooner than `not_before`.
internal fn Shop.sources(
  self,
  method: Str,
  destination: Str,
  not_before: time.Date?,
  stock: Stock,
) -> List<Source> {
  from self, stock
  claim every source in result { @is_source(source, method, destination) }
  claim every source in result { identical(source.stock, stock.at(source.warehouse)) }
  claim every source in result {
    source.route.transit.not_before == (not_before?.day_number() else first_day)
  }

  claim are_distinct(result)
  claim result.map(source => source.warehouse)
    == @warehouses.keys().filter(name => @ships(name, method, destination))

  var found = List<Source>()
  carrier = @carriers.get(method) else return found
  place = @destinations.get(destination) else return found
  for name, warehouse in @warehouses {
    invariant are_distinct(found) and every source in found { not _rest.has(source.warehouse) }

    service = warehouse.services.get(method) else continue
    days = service.transit_days.get(destination) else continue
    pickups = Pickups {
      clock: warehouse.hours.clock,
      weekly: service.pickups,
      warehouse_holidays: warehouse.hours.holidays,
      carrier_holidays: carrier.holidays,
    }

    transit = Transit {
      carrier,
      days,
      destination: place.days,
      destination_clock: place.clock,
      not_before: not_before?.day_number() else first_day,
    }

    route = Route { hours: warehouse.hours, pickups, transit }
    found.push(Source {
      warehouse: name,
      preparation: warehouse.preparation,
      stock: stock.at(name),
      route,
    })
  }

  found
}
