// The rules in NOTES.md, proved of `quote` as a shop calls it. Each rule is a `claim`, where `at`
// is a method's position. Its `by` only cites a proof in rule_lemmas.stet, and can be skipped.
part rule_lemmas

import time
import ./basket { Needs }
import ./clock { Day, Minute, WallClock, first_minute, last_day, minute_from, moment_of }
import ./days { Weekday, WorkingDays }
import ./packing { PackingHours }
import ./promise { Grouping, Promise, arrive_by, is_exact }
import ./quote {
  Offer, Order, Plan, Shipment, Steps, arrived_by, have_enough, quote, sources_for, taken_from,
}
import ./settings { ShopSettings }
import ./shop { Shop, is_calendar_of }
import ./sources { Source, Task }
import ./stock { Stock, StockSettings }
import ./waves { more_time_is_no_worse, most_by }

pub spec fn plan_of(offers: [Offer], at: Int, grouping: Grouping) -> Plan? {
  offer = try offers.get(at)
  match grouping {
    :together => offer.one_shipment
    :apart => offer.several_shipments
  }
}

// An order gets a refusal or an offer, and never an empty answer that looks like a success.
pub proof fn a_quote_is_never_empty(given: ShopSettings, order: Order, stock: Stock) {
  claim if Shop.new(given) returns shop and quote(shop, order, stock) returns offers {
    offers.size > 0
  }
}

// Up to the cutoff, an order gets the same date and cutoff. After it, the date is later. So
// ordering later is never sooner, and no plan comes or goes with the time.
pub proof fn the_cutoff_is_exact(
  shop: Shop,
  order: Order,
  stock: Stock,
  later: Moment,
  at: Int,
  grouping: Grouping,
) {
  require order.placed <= later
  claim if quote(shop, order, stock) returns offers
      and quote(shop, Order { ..order, placed: later }, stock) returns next {
    if plan_of(offers, at, grouping) is some(plan) {
      plan_of(next, at, grouping) is some(again)
        and plan.promise.arrives <= again.promise.arrives
        and if later <= plan.promise.order_by {
          again.promise == plan.promise
        } else {
          plan.promise.arrives < again.promise.arrives
        }
    } else {
      plan_of(next, at, grouping) is none
    }
  } by {
    exact_promises_agree(sources_at(shop, order, stock, at), order, grouping, later)
  }
}

// A plan has a date at any time up to its cutoff, however early. So if an order at such a time is
// refused, that's because of another plan.
pub proof fn a_plan_lasts_until_its_cutoff(
  shop: Shop,
  order: Order,
  stock: Stock,
  placed: Moment,
  at: Int,
  grouping: Grouping,
) {
  require moment_of(first_minute) <= placed
  claim if quote(shop, order, stock) returns offers
      and plan_of(offers, at, grouping) is some(plan)
      and placed <= plan.promise.order_by {
    has_a_date(shop, Order { ..order, placed }, stock, offers[at].method, grouping)
  } by {
    promises_last(sources_at(shop, order, stock, at), order, grouping, placed)
  }
}

// Whether a plan can arrive by the end of 9998. This holds or not for each plan, while one that's
// too late refuses the whole quote.
pub spec fn has_a_date(
  shop: Shop,
  order: Order,
  stock: Stock,
  method: Str,
  grouping: Grouping,
) -> Bool {
  minute_from(order.placed) is some(now)
    and arrive_by(sources_for(shop, order, stock, method), order.items, grouping, now, last_day)
}

// A combined shipment never arrives before any part of it would have, if that were ordered alone,
// whether together or split. The part always has a date.
pub proof fn one_shipment_waits_for_each_part(
  shop: Shop,
  order: Order,
  stock: Stock,
  items: List<Text>,
  at: Int,
  grouping: Grouping,
) {
  require every item in items { items.count_of(item) <= order.items.count_of(item) }
  claim if quote(shop, order, stock) returns offers
      and plan_of(offers, at, :together) is some(whole) {
    has_a_date(shop, Order { ..order, items }, stock, offers[at].method, grouping)
      and if quote(shop, Order { ..order, items }, stock) returns alone {
        plan_of(alone, at, grouping) is some(part) and part.promise.arrives <= whole.promise.arrives
      }
  } by {
    parts_are_no_later(sources_at(shop, order, stock, at), order, items, grouping)
  }
}

// Each shipment of a split has a cutoff of its own. Up to that, as many units of its items arrive
// by its date, however the later order is split. After it, fewer of one of them do.
pub proof fn a_shipments_cutoff_is_exact(
  shop: Shop,
  order: Order,
  stock: Stock,
  later: Moment,
  at: Int,
) {
  require order.placed <= later
  claim if quote(shop, order, stock) returns offers
      and quote(shop, Order { ..order, placed: later }, stock) returns next {
    if plan_of(offers, at, :apart) is some(plan) and plan_of(next, at, :apart) is some(again) {
      every sent in plan.shipments { keeps_its_date(sent, plan, later, again) }
    }
  } by {
    splits_agree(sources_at(shop, order, stock, at), order, later)
  }
}

// No unit of a shipment's items is sent sooner in a later plan, and as many make its date just
// until its cutoff.
pub spec fn keeps_its_date(sent: Shipment, plan: Plan, later: Moment, again: Plan) -> Bool {
  opaque
  date = sent.promise.arrives.day_number()
  (every item in sent.items {
    every deadline: Day {
      arrived_by(again.shipments, item, deadline) <= arrived_by(plan.shipments, item, deadline)
    }
  })
    and (later <= sent.promise.order_by) == every item in sent.items {
      arrived_by(again.shipments, item, date) == arrived_by(plan.shipments, item, date)
    }
}

// No shipment is promised for a day when, by the shop's own settings, its carrier doesn't work or
// its destination takes no deliveries.
pub proof fn never_promises_a_closed_day(
  given: ShopSettings,
  order: Order,
  stock: Stock,
  at: Int,
  grouping: Grouping,
) {
  claim if Shop.new(given) returns shop and quote(shop, order, stock) returns offers {
    if plan_of(offers, at, grouping) is some(plan) {
      given.methods.get(offers[at].method) is some(carrier)
        and given.destinations.get(order.destination) is some(place)
        and every sent in plan.shipments {
          is_listed(sent.promise.arrives, carrier.working_days, carrier.holidays)
            and is_listed(sent.promise.arrives, place.delivery_days, place.holidays)
        }
    }
  } by {
    shipments_come_on_listed_days(given, Shop.new(given), order, stock, at)
  }
}

pub spec fn is_listed(date: time.Date, weekdays: [Weekday], holidays: [time.Date]) -> Bool {
  opaque
  not holidays.has(date) and any weekday in weekdays { Int(weekday) + 1 == date.weekday() }
}

// No shipment is promised for a day that's over, on the customer's clock, when it's collected.
pub proof fn never_promises_a_past_day(
  shop: Shop,
  order: Order,
  stock: Stock,
  at: Int,
  grouping: Grouping,
) {
  claim if quote(shop, order, stock) returns offers
      and plan_of(offers, at, grouping) is some(plan) {
    shop.destinations.get(order.destination) is some(place)
      and every sent in plan.shipments { is_still_possible(sent, order.placed, place.clock) }
  } by {
    shipments_are_still_possible(sources_at(shop, order, stock, at), order)
  }
}

pub spec fn is_still_possible(sent: Shipment, placed: Moment, customer: WallClock) -> Bool {
  opaque
  placed <= sent.steps.picked_up
    and minute_from(sent.steps.picked_up) is some(collected)
    and customer.read(collected).day <= sent.promise.arrives.day_number()
}

// No plan or shipment is promised for a day before the date that the customer gave.
pub proof fn never_comes_too_soon(
  shop: Shop,
  order: Order,
  stock: Stock,
  at: Int,
  grouping: Grouping,
) {
  claim if quote(shop, order, stock) returns offers
      and plan_of(offers, at, grouping) is some(plan)
      and order.not_before is some(wanted) {
    wanted <= plan.promise.arrives
      and every sent in plan.shipments { wanted <= sent.promise.arrives }
  } by {
    if order.not_before is some(wanted) {
      plans_are_held(sources_at(shop, order, stock, at), order, wanted)
    }
  }
}

// Nothing is packed while its warehouse is closed, however short its preparation.
pub proof fn never_packs_while_closed(
  shop: Shop,
  order: Order,
  stock: Stock,
  at: Int,
  grouping: Grouping,
) {
  claim if quote(shop, order, stock) returns offers
      and plan_of(offers, at, grouping) is some(plan) {
    every sent in plan.shipments {
      shop.warehouses.get(sent.warehouse) is some(sender)
        and is_packed_while_open(sent.steps, sender.hours)
    }
  } by {
    shipments_keep_their_hours(sources_at(shop, order, stock, at), order)
  }
}

// Work that takes any time may end just as the warehouse closes.
pub spec fn is_packed_while_open(steps: Steps, hours: PackingHours) -> Bool {
  opaque
  minute_from(steps.preparation_starts) is some(started)
    and hours.is_open(started)
    and minute_from(steps.packed) is some(packed)
    and if steps.preparation_minutes == 0 {
      packed == started
    } else {
      started < packed and hours.is_open(packed - 1)
    }
}

// No plan counts on a unit that isn't there. In terms of the stock as it's given: by the
// time that a shipment is packed, its warehouse has had the units for it and for the plan's earlier
// ones. The stock may have been checked against an `older` shop.
pub proof fn never_takes_too_many(
  older: Shop,
  given: StockSettings,
  shop: Shop,
  order: Order,
  at: Int,
  grouping: Grouping,
) {
  claim if Stock.new(older, given) returns stock and quote(shop, order, stock) returns offers {
    if plan_of(offers, at, grouping) is some(plan) {
      every index, sent in plan.shipments { is_in_stock(sent, plan.shipments[..index], given) }
    }
  } by {
    loaded = Stock.new(older, given)
    shipments_are_in_stock(sources_at(shop, order, loaded, at), order, loaded, given)
  }
}

pub spec fn is_in_stock(sent: Shipment, earlier: [Shipment], given: StockSettings) -> Bool {
  opaque
  every item in sent.items {
    if given.get(sent.warehouse) is some(entries) and entries.get(item) is some(entry) {
      taken_from(earlier, sent.warehouse, item) + sent.items.count_of(item)
        <= entry.units_at(sent.steps.packed)
    }
  }
}

// No warehouse's stock is passed over because the shop now has another name for it.
pub proof fn never_forgets_a_warehouses_stock(
  older: Shop,
  given: StockSettings,
  shop: Shop,
  order: Order,
) {
  claim if Stock.new(older, given) returns stock and quote(shop, order, stock) returns _ {
    every name, _ in given { shop.warehouses.has(name) }
  }
}
