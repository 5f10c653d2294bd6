// Steps toward the rules in rules.stet. Nothing else relies on these.
part of rules

// Whether a promise for a later order keeps the spec's rules, given the one that was made first.
spec fn keeps_to(made: Promise, later: Moment, next: Promise) -> Bool {
  if later <= made.order_by { next == made } else { made.arrives < next.arrives }
}

proof fn exact_promises_agree(
  sources: [Source],
  items: [Text],
  grouping: Grouping,
  placed: Moment,
  made: Promise,
  later: Moment,
  next: Promise,
) {
  require placed <= later
  require is_exact(made, sources, items, grouping, placed)
  require is_exact(next, sources, items, grouping, later)
  claim keeps_to(made, later, next)

  if minute_from(placed) is some(a) and minute_from(later) is some(b) {
    earlier_is_no_worse(sources, items, grouping, a, b)
  }
}

proof fn fewer_items_are_no_later(
  sources: [Source],
  items: [Text],
  whole: Promise,
  item: Text,
  single: Promise,
  placed: Moment,
) {
  require items.has(item)
  require is_exact(whole, sources, items, :together, placed)
  require is_exact(single, sources, [item], :together, placed)
  claim single.arrives <= whole.arrives

  if minute_from(placed) is some(now) and Day.of(whole.arrives.day_number()) is some(day) {
    fewer_units_are_no_worse(sources, items, [item], :together, now, day)
  }
}

proof fn shipment_keeps_its_date(
  sources: [Source],
  basket: [Text],
  sent: Shipment,
  plan: Plan,
  placed: Moment,
  later: Moment,
  again: Plan,
) {
  require placed <= later and plan.shipments.has(sent)
  require plan.sends_apart(sources, basket, placed) and again.sends_apart(sources, basket, later)
  claim keeps_its_date(sent, plan, later, again)

  prove sent.has_exact_cutoff(sources, basket, placed)

  if minute_from(placed) is some(a) and minute_from(later) is some(b) {
    prove a <= b
    prove every item: Text {
      every deadline: Day {
        arrived_by(plan.shipments, item, deadline) == most_by(sources, basket, item, a, deadline)
          and arrived_by(again.shipments, item, deadline)
            == most_by(sources, basket, item, b, deadline)
      }
    }

    prove every item: Text {
      every deadline: Day {
        most_by(sources, basket, item, b, deadline) <= most_by(sources, basket, item, a, deadline)
      }
    } by {
      more_time_is_no_worse(sources, item, a, b, deadline, deadline)
    }
  }
}

spec fn hold_until(sources: [Source], wanted: time.Date) -> Bool {
  every source in sources { source.route.transit.not_before == wanted.day_number() }
}

proof fn promise_is_held(
  sources: [Source],
  items: [Text],
  grouping: Grouping,
  placed: Moment,
  made: Promise,
  wanted: time.Date,
) {
  require hold_until(sources, wanted) and items.size > 0
  require is_exact(made, sources, items, grouping, placed)
  claim wanted <= made.arrives

  if minute_from(placed) is some(now)
      and Day.of(made.arrives.day_number()) is some(day)
      and day < wanted.day_number() {
    prove every source in sources { source.units_by(items[0], now, day) == 0 }
    prove not arrive_by(sources, items, grouping, now, day)
  }
}

proof fn shipment_is_held(
  sent: Shipment,
  earlier: [Shipment],
  sources: [Source],
  placed: Moment,
  wanted: time.Date,
) {
  require hold_until(sources, wanted) and sent.is_explained(sources, earlier, placed)
  claim wanted <= sent.promise.arrives
}

proof fn shipment_keeps_its_hours(
  sent: Shipment,
  earlier: [Shipment],
  sources: [Source],
  placed: Moment,
) {
  require sent.is_explained(sources, earlier, placed)
  claim any source in sources {
    source.warehouse == sent.warehouse and is_packed_while_open(sent.steps, source.route.hours)
  }

  if minute_from(placed) is some(now) {
    prove every source in sources {
      every needs: Needs {
        if sent.steps.follow(source, needs, now) {
          is_packed_while_open(sent.steps, source.route.hours)
        }
      }
    }
  }
}

spec fn source_has_units(sent: Shipment, earlier: [Shipment], source: Source) -> Bool {
  source.warehouse == sent.warehouse and any packed: Minute {
    sent.steps.packed == moment_of(packed) and every item in sent.items {
      sent.needed(earlier, sent.warehouse, item) <= source.supply(item).units_at(packed)
    }
  }
}

proof fn has_its_units(sent: Shipment, earlier: [Shipment], sources: [Source], placed: Moment) {
  require sent.is_explained(sources, earlier, placed)
  claim any source in sources { source_has_units(sent, earlier, source) }

  if minute_from(placed) is some(now) {
    prove every source in sources {
      every needs: Needs {
        if sent.steps.follow(source, needs, now) {
          any packed: Minute {
            sent.steps.packed == moment_of(packed)
              and every need in needs { need.count <= source.supply(need.item).units_at(packed) }
          }
        }
      }
    } by {
      if sent.steps.follow(source, needs, now) {
        steps_have_their_units(sent.steps, source, needs, now)
      }
    }
  }
}

proof fn steps_have_their_units(steps: Steps, source: Source, needs: Needs, now: Minute) {
  require steps.follow(source, needs, now)
  claim any packed: Minute {
    steps.packed == moment_of(packed)
      and every need in needs { need.count <= source.supply(need.item).units_at(packed) }
  }

  prove every packed: Minute {
    every need in needs {
      if source.packs_by(need, now, packed) {
        need.count <= source.supply(need.item).units_at(packed)
      }
    }
  }
}

proof fn given_stock_has_them(
  sent: Shipment,
  earlier: [Shipment],
  sources: [Source],
  stock: Stock,
  given: StockSettings,
) {
  require stock.follows(given)
  require every source in sources { identical(source.stock, stock.at(source.warehouse)) }
  require any source in sources { source_has_units(sent, earlier, source) }
  claim is_in_stock(sent, earlier, given)
}

proof fn working_days_are_listed(
  calendar: WorkingDays,
  weekdays: [Weekday],
  holidays: [time.Date],
  date: time.Date,
) {
  require is_calendar_of(calendar, weekdays, holidays)
  claim calendar.has(date.day_number()) == is_listed(date, weekdays, holidays)
}
