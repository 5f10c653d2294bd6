// The library's main call: quotes a basket by each shipping method.
part quote_terms, quote_lemmas

import json { Json }
import time
import ./basket { Need, Needs, Parcel, counts_of, needs_of }
import ./clock { Day, Minute, date_of, last_day, minute_from, moment_of }
import ./promise { Grouping, Promise, arrive_by, is_exact, promise }
import ./route { Journey }
import ./shop { Shop }
import ./sources { Source, Task, are_distinct, available, can_arrive_by, first_sender }
import ./split { Dispatch, Split }
import ./stock { Stock }
import ./waves { most_by, units_by }

pub data Order {
  items: List<Text>,
  destination: Text,
  placed: Moment,
  not_before: time.Date? = none,  // The carrier holds parcels until this date at the destination.
}

pub data Offer is Json {
  method: Text,
  one_shipment: Plan?,                // This is none unless one warehouse has enough of everything.
  several_shipments: Plan?,           // This is none if any item is unavailable or short.
  unavailable_items: List<Text>,      // No warehouse sends these to the destination by this method.
  short_items: List<ShortItem> = [],  // These are in the basket's order.
}

// A method's warehouses send this item to the destination, but have too few, counting what's due.
pub data ShortItem { item: Text, wanted: Int, available: Int }

// The plan's promise is for the day on which everything has arrived. A shipment that arrives sooner
// may have an earlier cutoff, so show each shipment's date with its own.
pub data Plan { promise: Promise, shipments: List<Shipment> }

pub data Shipment { warehouse: Text, items: List<Text>, promise: Promise, steps: Steps }

// What happens to a shipment if the order is placed when the Order says.
pub data Steps {
  slowest_item: Text,
  preparation_minutes: Int,
  in_stock: Moment? = none,  // When its units come in, if that's after the order's minute.
  preparation_starts: Moment,
  packed: Moment,
  picked_up: Moment,
  transit_days: Int,
  transit_ends: time.Date,
  delivered: time.Date,
}

pub type OrderError =
  | empty_basket
  | unknown_item(Text)
  | unknown_destination(Text)
  | out_of_range
  | unknown_warehouse(Text)  // The stock names it, but the shop doesn't have it.

pub OrderError is Shown {
  fn text(self) -> Text {
    match self {
      :empty_basket => "the basket is empty"
      :unknown_item(item) => "no warehouse has \"{item}\""
      :unknown_destination(name) => "there's no destination called \"{name}\""
      :out_of_range => "the order or its arrival is outside the years 1 to 9998"
      :unknown_warehouse(name) => "the stock names \"{name}\", which isn't a warehouse"
    }
  }
}

// Returns an offer for each of the shop's methods, in the order of its settings. It reserves
// nothing.
pub fn quote(shop: Shop, order: Order, stock: Stock) -> List<Offer> {
  claim never panics
  claim terminates

  // Each offer is the right one for its own method's calendars, and the destination's.
  claim if succeeds { result.map(each => each.method) == shop.carriers.keys() }
  claim if succeeds {
    every each in result {
      each.answers(sources_for(shop, order, stock, each.method), order.items, order.placed)
    }
  }

  // An order is only refused if it's invalid, or would arrive after the calendar ends.
  claim fails
    == (not is_valid(shop, order, stock) or any method, _ in shop.carriers {
      is_out_of_range(sources_for(shop, order, stock, method), order.items, order.placed)
    })

  // The shop may have been loaded again since the stock was, and a renamed warehouse would never be
  // short.
  for name, _ in stock.warehouses {
    if not shop.warehouses.has(name) { fail OrderError.unknown_warehouse(name) }
  }

  basket = Parcel.of(copy order.items) else fail OrderError.empty_basket
  if basket.first_where(item => not shop.sells(item)) is some(item) {
    fail OrderError.unknown_item(item)
  }

  if not shop.destinations.has(order.destination) {
    fail OrderError.unknown_destination(order.destination)
  }

  if minute_from(order.placed) is none { fail OrderError.out_of_range }
  var offers = List<Offer>()
  for method, _ in shop.carriers {
    sources = shop.sources(method, order.destination, order.not_before, stock)
    offers.push(offer(method, sources, basket, order.placed))
  }

  offers
}

fn offer(method: Str, sources: [Source], basket: Parcel, placed: Moment) -> Offer {
  proved require minute_from(placed) is not none and are_distinct(sources)
  claim if succeeds {
    result.method == method and result.answers(sources, basket, placed)
  }

  claim fails == is_out_of_range(sources, basket, placed)

  unavailable_items = basket.filter(item => not sources.any(each => each.preparation.has(item)))
  prove unavailable_items
    == basket.filter(item => not any source in sources { source.preparation.has(item) })
  short_items = shortages(sources, basket)
  proof enough_unless_missing(short_items, sources, basket)
  prove unavailable_items.is_empty() == every item in basket {
    any source in sources { source.preparation.has(item) }
  }

  if not (unavailable_items.is_empty() and short_items.is_empty()) {
    return Offer {
      method,
      one_shipment: none,
      several_shipments: none,
      unavailable_items,
      short_items,
    }
  }

  Offer {
    method,
    one_shipment: one_shipment(sources, basket, placed),
    several_shipments: several_shipments(sources, basket, placed),
    unavailable_items,
    short_items,
  }
}

fn shortages(sources: [Source], basket: [Text]) -> List<ShortItem> {
  claim are_shortages(result, sources, basket)

  var short = List<ShortItem>()
  counts = counts_of(basket)
  for item, wanted in counts {
    invariant every seen in basket {
      if not _rest.has(seen) and is_short(sources, basket, seen) {
        any each in short { each.item == seen }
      }
    }

    found = available(sources, item, wanted)
    if found < wanted and sources.any(each => each.preparation.has(item)) {
      short.push(ShortItem { item, wanted, available: found })
    }
  }

  short
}

fn one_shipment(sources: [Source], basket: Parcel, placed: Moment) -> Plan? {
  proved require minute_from(placed) is not none
  claim if succeeds {
    (result is not none) == have_enough(sources, basket, :together)
  }

  claim if succeeds and result is some(plan) { plan.sends_together(sources, basket, placed) }
  claim fails == outlast_calendar(sources, basket, :together, placed)

  now = minute_from(placed) else panic("the order's time was checked")
  needs = needs_of(basket)
  if sources.all(source => source.least_end(needs, now) is none) { return none }
  made = promise(sources, basket, :together, placed) else fail OrderError.out_of_range
  day: Day = made.arrives.day_number()
  prove every deadline: Day {
    can_arrive_by(sources, needs, now, deadline) == (day <= deadline)
  } by {
    prove can_arrive_by(sources, needs, now, deadline)
      == arrive_by(sources, basket, :together, now, deadline)
  }

  sender = first_sender(sources, needs, now, day)
  sent = shipment(sources[sender], basket, needs, made, now)
  plan = Plan { promise: made, shipments: [sent] }
  proof is_explained_alone(plan.shipments[0], plan.shipments[..0], sources, sender, needs, placed)
  plan
}

fn several_shipments(sources: [Source], basket: Parcel, placed: Moment) -> Plan {
  proved require are_distinct(sources)
  claim if succeeds { result.sends_apart(sources, basket, placed) }
  claim if have_enough(sources, basket, :apart) {
    fails == outlast_calendar(sources, basket, :apart, placed)
  }

  whole = promise(sources, basket, :apart, placed) else fail OrderError.out_of_range
  now = minute_from(placed) else panic("a promise was made for that time")
  var rest = Split.new(sources, basket, now), shipments = List<Shipment>()
  while not rest.waiting.is_empty() {
    decreases rest.waiting.size

    // The shipments so far have just the units that are no longer waiting.
    invariant rest.is_right(sources, now) and match_split(rest, shipments, sources, basket)

    // None of those units could arrive sooner.
    invariant are_soonest(shipments, rest, sources, now)

    // Each shipment has the right cutoff and steps.
    invariant are_sound(shipments, sources, basket, placed)

    spec before = rest
    next = rest.next(sources, now)
    made = Promise { arrives: date_of(next.day), order_by: moment_of(next.last_order) }
    proof arrives_on_its_day(before, next, sources, now)
    sent = shipment(sources[next.sender], next.items, next.running_totals, made, now)
    proof cutoff_is_exact(before, shipments, next, sent, sources, basket, placed)
    proof steps_are_explained(before, shipments, next, sent, sources, basket, placed)
    proof counts_one_more(before, rest, shipments, sent, sources, basket, next.sender)
    proof stays_soonest(before, rest, shipments, sent, sources, next.sender, next.day, now)
    shipments.push(sent)
  }

  Plan { promise: whole, shipments }
}

// Explains a promise by the steps of the slowest item. `running_totals` counts each of these items,
// along with the units of it that the plan has already taken from this warehouse.
fn shipment(
  source: Source,
  items: Parcel,
  running_totals: Needs,
  made: Promise,
  now: Minute,
) -> Shipment {
  proved require Day.of(made.arrives.day_number()) is some(day) and every deadline: Day {
    source.sends_by(running_totals, now, deadline) == (day <= deadline)
  }

  claim result.warehouse == source.warehouse and result.items == items and result.promise == made
  claim result.steps.follow(source, running_totals, now) and result.steps.delivered == made.arrives

  slowest = source.slowest(running_totals, now) else panic("the warehouse keeps the promise")
  Task { start, work } = slowest.task
  journey = source.route.journey(start, work) else panic("the warehouse keeps the promise")

  // The journey and the promise are both for the first day that the warehouse can make.
  prove source.sends_by(running_totals, now, journey.trip.delivered)
    and journey.trip.delivered == made.arrives.day_number()
  steps = Steps {
    slowest_item: slowest.need.item,
    preparation_minutes: work,
    in_stock: if start > now { moment_of(start) } else { none },
    preparation_starts: moment_of(journey.started),
    packed: moment_of(journey.packed),
    picked_up: moment_of(journey.pickup.at),
    transit_days: source.route.transit.days,
    transit_ends: date_of(journey.trip.reached),
    delivered: date_of(journey.trip.delivered),
  }

  Shipment { warehouse: source.warehouse, items, promise: made, steps }
}
