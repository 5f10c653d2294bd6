// Steps toward the rules in rules.stet. Nothing else relies on these.
part of rules

// The warehouses behind a quote's offer at a position.
spec fn sources_at(shop: Shop, order: Order, stock: Stock, at: Int) -> [Source] {
  method = shop.carriers.keys().get(at) else return []
  sources_for(shop, order, stock, method)
}

// What `quote` claims of each plan that it offers, whichever its grouping.
spec fn is_plan_for(plan: Plan, sources: [Source], order: Order) -> Bool {
  plan.sends_together(sources, order.items, order.placed)
    or plan.sends_apart(sources, order.items, order.placed)
}

// Whether a promise for a later order keeps the spec's rules, given the one that was made first.
spec fn keeps_to(made: Promise, later: Moment, next: Promise) -> Bool {
  if later <= made.order_by { next == made } else { made.arrives < next.arrives }
}

proof fn exact_promises_agree(sources: [Source], order: Order, grouping: Grouping, later: Moment) {
  require order.placed <= later
  claim every made: Promise {
    every next: Promise {
      if is_exact(made, sources, order.items, grouping, order.placed)
          and is_exact(next, sources, order.items, grouping, later) {
        keeps_to(made, later, next)
      }
    }
  }

  if minute_from(order.placed) is some(now) and minute_from(later) is some(then) {
    earlier_is_no_worse(sources, order.items, grouping, now, then)
  }
}

// Whatever a later order can make, an earlier one can too.
proof fn earlier_is_no_worse(
  sources: [Source],
  items: [Text],
  grouping: Grouping,
  now: Minute,
  later: Minute,
) {
  require now <= later
  claim every deadline: Day {
    if arrive_by(sources, items, grouping, later, deadline) {
      arrive_by(sources, items, grouping, now, deadline)
    }
  } by {
    prove every source in sources {
      every item in items {
        source.units_by(item, later, deadline) <= source.units_by(item, now, deadline)
      }
    }
  }
}

proof fn promises_last(sources: [Source], order: Order, grouping: Grouping, placed: Moment) {
  require moment_of(first_minute) <= placed
  claim every made: Promise {
    if is_exact(made, sources, order.items, grouping, order.placed) and placed <= made.order_by {
      minute_from(placed) is some(now) and arrive_by(sources, order.items, grouping, now, last_day)
    }
  } by {
    if minute_from(placed) is some(now)
        and minute_from(made.order_by) is some(last)
        and Day.of(made.arrives.day_number()) is some(day) {
      earlier_is_no_worse(sources, order.items, grouping, now, last)
      prove arrive_by(sources, order.items, grouping, now, day)
      prove every source in sources {
        every item in order.items {
          source.units_by(item, now, day) <= source.units_by(item, now, last_day)
        }
      } by {
        source.more_time_is_no_worse(item, now, now, day, last_day)
      }
    }
  }
}

proof fn parts_are_no_later(sources: [Source], order: Order, items: [Text], grouping: Grouping) {
  require every item in items { items.count_of(item) <= order.items.count_of(item) }
  claim every whole: Promise {
    if is_exact(whole, sources, order.items, :together, order.placed) {
      minute_from(order.placed) is some(now)
        and arrive_by(sources, items, grouping, now, last_day)
        and have_enough(sources, items, grouping)
        and every part: Promise {
          if is_exact(part, sources, items, grouping, order.placed) {
            part.arrives <= whole.arrives
          }
        }
    }
  } by {
    if minute_from(order.placed) is some(now) and Day.of(whole.arrives.day_number()) is some(day) {
      fewer_units_are_no_worse(sources, order.items, items, grouping, now, day)
      fewer_units_are_no_worse(sources, order.items, items, grouping, now, last_day)
    }
  }
}

// Whatever one shipment can make, any part of it can too.
proof fn fewer_units_are_no_worse(
  sources: [Source],
  whole: [Text],
  items: [Text],
  grouping: Grouping,
  now: Minute,
  deadline: Day,
) {
  require every item in items { items.count_of(item) <= whole.count_of(item) }
  require arrive_by(sources, whole, :together, now, deadline)
  claim arrive_by(sources, items, grouping, now, deadline)
}

proof fn splits_agree(sources: [Source], order: Order, later: Moment) {
  require order.placed <= later
  claim every plan: Plan {
    every again: Plan {
      if plan.sends_apart(sources, order.items, order.placed)
          and again.sends_apart(sources, order.items, later) {
        every sent in plan.shipments { keeps_its_date(sent, plan, later, again) }
      }
    }
  } by {
    prove every sent in plan.shipments { keeps_its_date(sent, plan, later, again) } by {
      shipment_keeps_its_date(sources, order.items, sent, plan, order.placed, later, again)
    }
  }
}

proof fn shipment_keeps_its_date(
  sources: [Source],
  basket: [Text],
  sent: Shipment,
  plan: Plan,
  placed: Moment,
  later: Moment,
  again: Plan,
) {
  require placed <= later and plan.shipments.has(sent)
  require plan.sends_apart(sources, basket, placed) and again.sends_apart(sources, basket, later)
  claim keeps_its_date(sent, plan, later, again)

  prove sent.has_exact_cutoff(sources, basket, placed)

  if minute_from(placed) is some(a) and minute_from(later) is some(b) {
    prove a <= b
    prove every item: Text {
      every deadline: Day {
        arrived_by(plan.shipments, item, deadline) == most_by(sources, basket, item, a, deadline)
          and arrived_by(again.shipments, item, deadline)
            == most_by(sources, basket, item, b, deadline)
      }
    }

    prove every item: Text {
      every deadline: Day {
        most_by(sources, basket, item, b, deadline) <= most_by(sources, basket, item, a, deadline)
      }
    } by {
      more_time_is_no_worse(sources, item, a, b, deadline, deadline)
    }
  }
}

proof fn shipments_come_on_listed_days(
  given: ShopSettings,
  shop: Shop,
  order: Order,
  stock: Stock,
  at: Int,
) {
  require shop.follows(given)
  claim every plan: Plan {
    if shop.carriers.keys().get(at) is some(method)
        and is_plan_for(plan, sources_for(shop, order, stock, method), order)
        and given.methods.get(method) is some(carrier)
        and given.destinations.get(order.destination) is some(place) {
      every sent in plan.shipments {
        is_listed(sent.promise.arrives, carrier.working_days, carrier.holidays)
          and is_listed(sent.promise.arrives, place.delivery_days, place.holidays)
      }
    }
  } by {
    method = shop.carriers.keys()[at]
    carrier = given.methods[method]
    place = given.destinations[order.destination]
    prove every index, sent in plan.shipments {
      sent.is_explained(
        sources_for(shop, order, stock, method),
        plan.shipments[..index],
        order.placed,
      )
    }

    // Both of the shop's calendars are the ones in its settings.
    working_days_are_listed(shop.carriers[method], carrier.working_days, carrier.holidays)
    working_days_are_listed(
      shop.destinations[order.destination].days,
      place.delivery_days,
      place.holidays,
    )
  }
}

proof fn working_days_are_listed(
  calendar: WorkingDays,
  weekdays: [Weekday],
  holidays: [time.Date],
) {
  require is_calendar_of(calendar, weekdays, holidays)
  claim every date: time.Date {
    calendar.has(date.day_number()) == is_listed(date, weekdays, holidays)
  }
}

proof fn shipments_are_still_possible(sources: [Source], order: Order) {
  claim every plan: Plan {
    if is_plan_for(plan, sources, order) {
      every sent in plan.shipments {
        any source in sources {
          is_still_possible(sent, order.placed, source.route.transit.destination_clock)
        }
      }
    }
  } by {
    prove every index, sent in plan.shipments {
      sent.is_explained(sources, plan.shipments[..index], order.placed)
    }
  }
}

spec fn hold_until(sources: [Source], wanted: time.Date) -> Bool {
  every source in sources { source.route.transit.not_before == wanted.day_number() }
}

proof fn plans_are_held(sources: [Source], order: Order, wanted: time.Date) {
  require hold_until(sources, wanted) and order.items.size > 0
  claim every plan: Plan {
    if is_plan_for(plan, sources, order) {
      wanted <= plan.promise.arrives
        and every sent in plan.shipments { wanted <= sent.promise.arrives }
    }
  } by {
    grouping = if plan.sends_apart(sources, order.items, order.placed) {
      Grouping.apart
    } else {
      Grouping.together
    }

    promise_is_held(sources, order.items, grouping, order.placed, plan.promise, wanted)
  }
}

proof fn promise_is_held(
  sources: [Source],
  items: [Text],
  grouping: Grouping,
  placed: Moment,
  made: Promise,
  wanted: time.Date,
) {
  require hold_until(sources, wanted) and items.size > 0
  require is_exact(made, sources, items, grouping, placed)
  claim wanted <= made.arrives

  if minute_from(placed) is some(now)
      and Day.of(made.arrives.day_number()) is some(day)
      and day < wanted.day_number() {
    prove every source in sources { source.units_by(items[0], now, day) == 0 }
    prove not arrive_by(sources, items, grouping, now, day)
  }
}

spec fn source_packs_while_open(sent: Shipment, source: Source) -> Bool {
  source.warehouse == sent.warehouse and is_packed_while_open(sent.steps, source.route.hours)
}

proof fn shipments_keep_their_hours(sources: [Source], order: Order) {
  claim every plan: Plan {
    if is_plan_for(plan, sources, order) {
      every sent in plan.shipments {
        any source in sources { source_packs_while_open(sent, source) }
      }
    }
  } by {
    prove every index, sent in plan.shipments {
      any source in sources { source_packs_while_open(sent, source) }
    } by {
      shipment_keeps_its_hours(sent, plan.shipments[..index], sources, order.placed)
    }
  }
}

proof fn shipment_keeps_its_hours(
  sent: Shipment,
  earlier: [Shipment],
  sources: [Source],
  placed: Moment,
) {
  require sent.is_explained(sources, earlier, placed)
  claim any source in sources { source_packs_while_open(sent, source) }

  if minute_from(placed) is some(now) {
    prove every source in sources {
      every running_totals: Needs {
        if sent.steps.follow(source, running_totals, now) {
          is_packed_while_open(sent.steps, source.route.hours)
        }
      }
    }
  }
}

proof fn shipments_are_in_stock(
  sources: [Source],
  order: Order,
  stock: Stock,
  given: StockSettings,
) {
  require stock.follows(given)
  require every source in sources { identical(source.stock, stock.at(source.warehouse)) }
  claim every plan: Plan {
    if is_plan_for(plan, sources, order) {
      every index, sent in plan.shipments { is_in_stock(sent, plan.shipments[..index], given) }
    }
  } by {
    prove every index, sent in plan.shipments {
      is_in_stock(sent, plan.shipments[..index], given)
    } by {
      has_its_units(sent, plan.shipments[..index], sources, order.placed)
      given_stock_has_them(sent, plan.shipments[..index], sources, stock, given)
    }
  }
}

spec fn source_has_units(sent: Shipment, earlier: [Shipment], source: Source) -> Bool {
  source.warehouse == sent.warehouse and any packed: Minute {
    sent.steps.packed == moment_of(packed) and every item in sent.items {
      sent.needed(earlier, sent.warehouse, item) <= source.supply(item).units_at(packed)
    }
  }
}

proof fn has_its_units(sent: Shipment, earlier: [Shipment], sources: [Source], placed: Moment) {
  require sent.is_explained(sources, earlier, placed)
  claim any source in sources { source_has_units(sent, earlier, source) }

  if minute_from(placed) is some(now) {
    prove every source in sources {
      every running_totals: Needs {
        if sent.steps.follow(source, running_totals, now) {
          any packed: Minute {
            sent.steps.packed == moment_of(packed) and every need in running_totals {
              need.count <= source.supply(need.item).units_at(packed)
            }
          }
        }
      }
    } by {
      if sent.steps.follow(source, running_totals, now) {
        steps_have_their_units(sent.steps, source, running_totals, now)
      }
    }
  }
}

proof fn steps_have_their_units(steps: Steps, source: Source, running_totals: Needs, now: Minute) {
  require steps.follow(source, running_totals, now)
  claim any packed: Minute {
    steps.packed == moment_of(packed)
      and every need in running_totals { need.count <= source.supply(need.item).units_at(packed) }
  }

  prove every packed: Minute {
    every need in running_totals {
      if source.packs_by(need, now, packed) {
        need.count <= source.supply(need.item).units_at(packed)
      }
    }
  }
}

proof fn given_stock_has_them(
  sent: Shipment,
  earlier: [Shipment],
  sources: [Source],
  stock: Stock,
  given: StockSettings,
) {
  require stock.follows(given)
  require every source in sources { identical(source.stock, stock.at(source.warehouse)) }
  require any source in sources { source_has_units(sent, earlier, source) }
  claim is_in_stock(sent, earlier, given)
}
