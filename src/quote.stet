// The library's main call: quotes a basket by each shipping method.
part quote_terms

import json { Json }
import time
import ./basket { counts_of }
import ./clock { Day, Minute, date_of, last_day, minute_from, moment_of }
import ./promise { Promise, promise }
import ./route { Journey }
import ./shop { Shop }
import ./sources { Parcel, Source, available, can_arrive_by, is_first_day, makes_later_deadlines }
import ./split { delays_nothing, split }
import ./stock { Stock }

pub data Order { items: List<Text>, destination: Text, placed: Moment }

pub data Offer is Json {
  method: Text,
  one_shipment: Plan?,                // This is none unless one warehouse can send everything.
  several_shipments: Plan?,           // This is none if any item is unavailable or short.
  unavailable_items: List<Text>,      // No warehouse sends these to the destination by this method.
  short_items: List<ShortItem> = [],  // These are in the basket's order.
}

// A method's warehouses send this item to the destination, but have too few, counting what's due.
pub data ShortItem { item: Text, wanted: Int, available: Int }

// The plan's promise is for the day on which everything has arrived. A shipment that arrives sooner
// may have an earlier cutoff, so show each shipment's date with its own.
pub data Plan { promise: Promise, shipments: List<Shipment> }

pub data Shipment { warehouse: Text, items: List<Text>, promise: Promise, steps: Steps }

// What happens to a shipment if the order is placed when the Order says.
pub data Steps {
  slowest_item: Text,
  preparation_minutes: Int,
  preparation_starts: Moment,
  packed: Moment,
  picked_up: Moment,
  transit_days: Int,
  transit_ends: time.Date,
  delivered: time.Date,
}

pub type OrderError = empty_basket | unknown_item(Text) | unknown_destination(Text) | out_of_range

pub OrderError is Shown {
  fn text(self) -> Text {
    match self {
      :empty_basket => "the basket is empty"
      :unknown_item(item) => "no warehouse has \"{item}\""
      :unknown_destination(name) => "there's no destination called \"{name}\""
      :out_of_range => "the order or its arrival is outside the years 1 to 9998"
    }
  }
}

// Returns an offer for each of the shop's methods, in the order of its settings. It reserves
// nothing.
pub fn quote(shop: Shop, order: Order, stock: Stock) -> List<Offer> {
  claim never panics
  claim terminates

  // Each offer is the right one for its own method's calendars, and the destination's.
  claim if succeeds { result.map(each => each.method) == shop.carriers.keys() }
  claim if succeeds {
    every each in result {
      each.answers(shop.sources(each.method, order.destination, stock), order.items, order.placed)
    }
  }

  // An order is only refused if it's invalid, or would arrive after the calendar ends.
  claim fails
    == (not is_valid(shop, order) or any method, _ in shop.carriers {
      is_out_of_range(shop.sources(method, order.destination, stock), order.items, order.placed)
    })

  basket = Parcel.of(copy order.items) else fail OrderError.empty_basket
  if basket.first_where(item => not shop.sells(item)) is some(item) {
    fail OrderError.unknown_item(item)
  }

  if not shop.destinations.has(order.destination) {
    fail OrderError.unknown_destination(order.destination)
  }

  if minute_from(order.placed) is none { fail OrderError.out_of_range }
  var offers = List<Offer>()
  for method, _ in shop.carriers {
    offers.push(offer(method, shop.sources(method, order.destination, stock), basket, order.placed))
  }

  offers
}

fn offer(method: Str, sources: [Source], basket: Parcel, placed: Moment) -> Offer {
  claim if succeeds {
    result.method == method and result.answers(sources, basket, placed)
  }

  claim fails == is_out_of_range(sources, basket, placed)

  unavailable_items = basket.filter(item => not sources.any(each => each.preparation.has(item)))
  short_items = shortages(sources, basket)
  if not (unavailable_items.is_empty() and short_items.is_empty()) {
    return Offer {
      method,
      one_shipment: none,
      several_shipments: none,
      unavailable_items,
      short_items,
    }
  }

  Offer {
    method,
    one_shipment: one_shipment(sources, basket, placed),
    several_shipments: several_shipments(sources, basket, placed),
    unavailable_items,
    short_items,
  }
}

fn shortages(sources: [Source], basket: [Text]) -> List<ShortItem> {
  claim are_shortages(result, sources, basket)

  var short = List<ShortItem>()
  for item, wanted in counts_of(basket) {
    found = available(sources, item, wanted)
    if found < wanted and sources.any(each => each.preparation.has(item)) {
      short.push(ShortItem { item, wanted, available: found })
    }
  }

  short
}

fn one_shipment(sources: [Source], basket: Parcel, placed: Moment) -> Plan? {
  claim if succeeds {
    (result is not none) == are_listed(sources, basket, :together)
  }

  claim if succeeds and result is some(plan) { plan.sends_together(sources, basket, placed) }
  claim fails == outlast_calendar(sources, basket, :together, placed)

  if sources.all(source => source.slowest(basket) is none) { return none }
  made = promise(sources, [basket], placed) else fail OrderError.out_of_range
  Plan { promise: made, shipments: [shipment(sources, basket, made, placed)] }
}

fn several_shipments(sources: [Source], basket: Parcel, placed: Moment) -> Plan {
  claim if succeeds { result.sends_apart(sources, basket, placed) }
  claim if are_listed(sources, basket, :apart) {
    fails == outlast_calendar(sources, basket, :apart, placed)
  }

  whole = promise_apart(sources, basket, placed) else fail OrderError.out_of_range
  now = minute_from(placed) else panic("a promise was made for that time")
  parcels = split(sources, basket, now) else panic("every item can arrive")
  shipments = parcels.map(parcel => {
    // A later order would be split afresh, so the countdown lets each item find its own way.
    made = promise_apart(sources, parcel, placed) else panic("every item can arrive")
    proof keeps_each_date(sources, parcel, made, placed)
    shipment(sources, parcel, made, placed)
  })

  Plan { promise: whole, shipments }
}

fn promise_apart(sources: [Source], items: Parcel, placed: Moment) -> Promise? {
  claim if result is some(made) { is_exact(made, sources, items, :apart, placed) }
  claim (result is not none)
    == (minute_from(placed) is some(now) and arrive_by(sources, items, :apart, now, last_day))

  promise(sources, items.map(item => Parcel([item])), placed)
}

// A parcel that delays none of its items is promised for the day that each could first arrive.
proof fn keeps_each_date(sources: [Source], parcel: Parcel, made: Promise, placed: Moment) {
  require is_exact(made, sources, parcel, :apart, placed)
  require minute_from(placed) is some(now)
    and any due: Day { delays_nothing(sources, parcel, now, due) }
  claim is_first_arrival(made.arrives, sources, parcel, placed)
  claim every item in parcel { is_first_arrival(made.arrives, sources, [item], placed) }

  if minute_from(placed) is some(now) {
    prove every due: Day {
      if delays_nothing(sources, parcel, now, due) {
        due == made.arrives.day_number() and is_first_day(sources, parcel, now, due)
      }
    } by {
      makes_later_deadlines(sources, parcel, now, due)
      prove every deadline: Day {
        if can_arrive_by(sources, parcel, now, deadline) {
          can_arrive_by(sources, [parcel[0]], now, deadline)
        }
      }
    }
  }
}

// Explains a promise by the first warehouse that keeps it.
fn shipment(sources: [Source], parcel: Parcel, made: Promise, placed: Moment) -> Shipment {
  proved require is_first_arrival(made.arrives, sources, parcel, placed)
  claim result.items == parcel and result.promise == made and result.is_explained(sources, placed)

  now = minute_from(placed) else panic("a promise was made for that time")
  for at, source in sources {
    invariant every earlier in sources[..at] {
      not earlier.sends_by(parcel, now, made.arrives.day_number())
    }

    if source.is_hopeless(parcel, now, made.arrives.day_number()) { continue }
    steps = steps_from(source, parcel, now) else continue
    prove can_arrive_by(sources, parcel, now, steps.delivered.day_number())
    if steps.delivered == made.arrives {
      return Shipment { warehouse: source.warehouse, items: parcel, promise: made, steps }
    }
  }

  panic("some warehouse delivers the parcel on the promised date")
}

fn steps_from(source: Source, parcel: Parcel, now: Minute) -> Steps? {
  claim if result is some(steps) { steps.follow(source, parcel, now) }
  claim every deadline: Day {
    source.sends_by(parcel, now, deadline)
      == (result is some(steps) and steps.delivered.day_number() <= deadline)
  }

  slowest = try source.slowest(parcel)
  journey = try source.journey(parcel, now)
  Steps {
    slowest_item: slowest.name,
    preparation_minutes: slowest.work,
    preparation_starts: moment_of(journey.started),
    packed: moment_of(journey.packed),
    picked_up: moment_of(journey.pickup.at),
    transit_days: source.route.transit.days,
    transit_ends: date_of(journey.trip.reached),
    delivered: date_of(journey.trip.delivered),
  }
}
