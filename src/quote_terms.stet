// What it means for a quote to be right. Only claims use these.
part of quote

pub spec fn is_valid(shop: Shop, order: Order, stock: Stock) -> Bool {
  order.items.size > 0
    and shop.destinations.has(order.destination)
    and minute_from(order.placed) is not none
    and (every name, _ in stock.warehouses { shop.warehouses.has(name) })
    and every item in order.items {
      any _, warehouse in shop.warehouses { warehouse.preparation.has(item) }
    }
}

// The warehouses that could send an order by a method, with their stock and calendars.
pub spec fn sources_for(shop: Shop, order: Order, stock: Stock, method: Str) -> [Source] {
  shop.sources(method, order.destination, order.not_before, stock)
}

// Whether the warehouses ever have enough of the items, however long they take.
pub spec fn have_enough(sources: [Source], items: [Text], grouping: Grouping) -> Bool {
  match grouping {
    :together => any source in sources {
      every item in items { source.total(item) >= items.count_of(item) }
    }
    :apart => every item in items {
      sources.sum(source => source.total(item)) >= items.count_of(item)
    }
  }
}

// Whether there are enough of the items, but they can't arrive before the calendar ends.
pub spec fn outlast_calendar(
  sources: [Source],
  items: [Text],
  grouping: Grouping,
  placed: Moment,
) -> Bool {
  opaque
  have_enough(sources, items, grouping)
    and not (minute_from(placed) is some(now)
      and arrive_by(sources, items, grouping, now, last_day))
}

pub spec fn is_out_of_range(sources: [Source], basket: [Text], placed: Moment) -> Bool {
  outlast_calendar(sources, basket, :together, placed)
    or outlast_calendar(sources, basket, :apart, placed)
}

// How many units of an item some shipments take from a warehouse.
pub spec fn taken_from(shipments: [Shipment], warehouse: Str, item: Text) -> Int {
  shipments.sum(each => if each.warehouse == warehouse { each.items.count_of(item) } else { 0 })
}

// How many units of an item some shipments are promised to bring by `deadline`.
pub spec fn arrived_by(shipments: [Shipment], item: Text, deadline: Int) -> Int {
  shipments.sum(each => {
    if each.promise.arrives.day_number() <= deadline { each.items.count_of(item) } else { 0 }
  })
}

// The steps are those of the item that's packed last, and each is as soon as its stock and its
// calendar allow.
internal spec fn Steps.follow(self, source: Source, running_totals: [Need], now: Minute) -> Bool {
  opaque
  @transit_days == source.route.transit.days and any task: Task {
    (any need in running_totals {
      need.item == @slowest_item and source.is_task(task, need.item, need.count, now)
    })
      and @preparation_minutes == task.work
      and @in_stock == (if task.start > now { moment_of(task.start) } else { none })
      and any journey: Journey {
        source.route.allows(task.start, task.work, journey)
          and source.route.is_prompt(task.start, task.work, journey)
          and (every need in running_totals { source.packs_by(need, now, journey.packed) })
          and @preparation_starts == moment_of(journey.started)
          and @packed == moment_of(journey.packed)
          and @picked_up == moment_of(journey.pickup.at)
          and @transit_ends == date_of(journey.trip.reached)
          and @delivered == date_of(journey.trip.delivered)
      }
  }
}

// The units of an item that a warehouse needs for this shipment, and for its earlier ones.
internal spec fn Shipment.needed(self, earlier: [Shipment], warehouse: Str, item: Text) -> Int {
  taken_from(earlier, warehouse, item) + @items.count_of(item)
}

// A shipment's steps end on its promised date, and are those of the first warehouse that makes it
// with what the plan's earlier shipments leave.
internal spec fn Shipment.is_explained(
  self,
  sources: [Source],
  earlier: [Shipment],
  placed: Moment,
) -> Bool {
  opaque
  minute_from(placed) is some(now)
    and Day.of(@promise.arrives.day_number()) is some(day)
    and @steps.delivered == @promise.arrives
    and any at, source in sources {
      source.warehouse == @warehouse
        and (any running_totals: Needs {
          @steps.follow(source, running_totals, now)
            and (every need in running_totals {
              @items.has(need.item) and need.count == @needed(earlier, @warehouse, need.item)
            })
            and every item in @items {
              any need in running_totals { need.item == item }
            }
        })
        and every other in sources[..at] {
          any item in @items {
            other.units_by(item, now, day) < @needed(earlier, other.warehouse, item)
          }
        }
    }
}

// A split's shipment can be ordered for as long as the most units of each of its items that can
// arrive by its date stays the same.
internal spec fn Shipment.has_exact_cutoff(
  self,
  sources: [Source],
  basket: [Text],
  placed: Moment,
) -> Bool {
  opaque
  minute_from(placed) is some(now)
    and Day.of(@promise.arrives.day_number()) is some(day)
    and minute_from(@promise.order_by) is some(last)
    and placed <= @promise.order_by == moment_of(last)
    and every later: Minute {
      if now <= later {
        (later <= last) == every item in @items {
          most_by(sources, basket, item, later, day) == most_by(sources, basket, item, now, day)
        }
      }
    }
}

internal spec fn Plan.sends_together(
  self,
  sources: [Source],
  basket: [Text],
  placed: Moment,
) -> Bool {
  opaque
  is_exact(@promise, sources, basket, :together, placed)
    and @shipments.size == 1
    and @shipments[0].items == basket
    and @shipments[0].promise == @promise
    and @shipments[0].is_explained(sources, @shipments[..0], placed)
}

// By every date, as many units have arrived as possibly could, and each is in one shipment.
internal spec fn Plan.sends_apart(self, sources: [Source], basket: [Text], placed: Moment) -> Bool {
  opaque
  is_exact(@promise, sources, basket, :apart, placed)
    and (every at, each in @shipments {
      each.has_exact_cutoff(sources, basket, placed)
        and each.is_explained(sources, @shipments[..at], placed)
    })
    and minute_from(placed) is some(now)
    and (every item: Text {
      every deadline: Day {
        arrived_by(@shipments, item, deadline) == most_by(sources, basket, item, now, deadline)
      }
    })
    and every item: Text {
      @shipments.sum(each => each.items.count_of(item)) == basket.count_of(item)
    }
}

// Whether some warehouse lists an item, but they have too few of it between them.
pub spec fn is_short(sources: [Source], basket: [Text], item: Text) -> Bool {
  (any source in sources { source.preparation.has(item) })
    and sources.sum(source => source.total(item)) < basket.count_of(item)
}

internal spec fn ShortItem.is_right(self, sources: [Source], basket: [Text]) -> Bool {
  is_short(sources, basket, @item)
    and @wanted == basket.count_of(@item)
    and @available == sources.sum(source => source.total(@item))
}

pub spec fn are_shortages(short: [ShortItem], sources: [Source], basket: [Text]) -> Bool {
  opaque
  (every each in short { each.is_right(sources, basket) }) and every item in basket {
    if is_short(sources, basket, item) {
      any each in short { each.item == item }
    }
  }
}

// An offer has each plan unless the warehouses have too few of the items for it.
internal spec fn Offer.answers(self, sources: [Source], basket: [Text], placed: Moment) -> Bool {
  opaque
  @unavailable_items
      == basket.filter(item => not any source in sources { source.preparation.has(item) })
    and are_shortages(@short_items, sources, basket)
    and (@one_shipment is not none) == have_enough(sources, basket, :together)
    and (@several_shipments is not none) == have_enough(sources, basket, :apart)
    and (if @one_shipment is some(plan) { plan.sends_together(sources, basket, placed) })
    and if @several_shipments is some(plan) { plan.sends_apart(sources, basket, placed) }
}
