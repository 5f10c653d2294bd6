// Steps toward the claims in quote.stet. Nothing else relies on these.
part of quote

// There's enough for a split unless an item is unavailable or short, and otherwise for no plan.
proof fn enough_unless_missing(short: [ShortItem], sources: [Source], basket: [Text]) {
  require are_shortages(short, sources, basket)
  claim have_enough(sources, basket, :apart)
    == (short.size == 0 and every item in basket {
      any source in sources { source.preparation.has(item) }
    })

  claim if have_enough(sources, basket, :together) { have_enough(sources, basket, :apart) }
}

proof fn is_explained_alone(
  sent: Shipment,
  earlier: [Shipment],
  sources: [Source],
  sender: Size,
  needs: Needs,
  placed: Moment,
) {
  require earlier.size == 0
    and sender < sources.size
    and sent.warehouse == sources[sender].warehouse
  require sent.steps.delivered == sent.promise.arrives
  require every need in needs {
    sent.items.has(need.item) and need.count == sent.items.count_of(need.item)
  }

  require every item in sent.items {
    any need in needs { need.item == item }
  }

  require minute_from(placed) is some(now)
    and Day.of(sent.promise.arrives.day_number()) is some(day)
    and sent.steps.follow(sources[sender], needs, now)
    and every other in sources[..sender] { not other.sends_by(needs, now, day) }
  claim sent.is_explained(sources, earlier, placed)

  prove every item: Text {
    every source in sources {
      sent.needed(earlier, source.warehouse, item) == sent.items.count_of(item)
    }
  }
}

// The shipments so far have just the units that the split has counted as sent.
spec fn match_split(rest: Split, shipments: [Shipment], sources: [Source], basket: [Text]) -> Bool {
  opaque
  (every item: Text {
    shipments.sum(each => each.items.count_of(item)) == rest.sent(item)
      and rest.sent(item) + rest.waiting.count_of(item) == basket.count_of(item)
  })
    and every item: Text {
      every at, source in sources {
        taken_from(shipments, source.warehouse, item) == rest.taken(at, item)
      }
    }
}

// By every day, as many of those units have arrived as could.
spec fn are_soonest(shipments: [Shipment], rest: Split, sources: [Source], now: Minute) -> Bool {
  opaque
  every item: Text {
    every deadline: Day {
      arrived_by(shipments, item, deadline)
        == min(rest.sent(item), units_by(sources, item, now, deadline))
    }
  }
}

spec fn are_sound(
  shipments: [Shipment],
  sources: [Source],
  basket: [Text],
  placed: Moment,
) -> Bool {
  opaque
  every at, each in shipments {
    each.has_exact_cutoff(sources, basket, placed)
      and each.is_explained(sources, shipments[..at], placed)
  }
}

proof fn arrives_on_its_day(before: Split, next: Dispatch, sources: [Source], now: Minute) {
  require before.can_send(next, sources, now)
  claim every deadline: Day {
    sources[next.sender].sends_by(next.running_totals, now, deadline) == (next.day <= deadline)
  }
}

proof fn cutoff_is_exact(
  before: Split,
  earlier: [Shipment],
  next: Dispatch,
  sent: Shipment,
  sources: [Source],
  basket: [Text],
  placed: Moment,
) {
  require minute_from(placed) is some(now) and before.can_send(next, sources, now)
  require match_split(before, earlier, sources, basket)
  require sent.items == next.items
  require sent.promise.arrives == date_of(next.day)
    and sent.promise.order_by == moment_of(next.last_order)
  claim sent.has_exact_cutoff(sources, basket, placed)
}

proof fn steps_are_explained(
  before: Split,
  earlier: [Shipment],
  next: Dispatch,
  sent: Shipment,
  sources: [Source],
  basket: [Text],
  placed: Moment,
) {
  require minute_from(placed) is some(now)
    and before.can_send(next, sources, now)
    and sent.steps.follow(sources[next.sender], next.running_totals, now)
  require match_split(before, earlier, sources, basket)
  require sent.items == next.items and sent.warehouse == sources[next.sender].warehouse
  require sent.steps.delivered == sent.promise.arrives == date_of(next.day)
  claim sent.is_explained(sources, earlier, placed)
}

proof fn counts_one_more(
  before: Split,
  after: Split,
  earlier: [Shipment],
  sent: Shipment,
  sources: [Source],
  basket: [Text],
  sender: Size,
) {
  require match_split(before, earlier, sources, basket) and are_distinct(sources)
  require sender < sources.size and sent.warehouse == sources[sender].warehouse
  require every item: Text {
    after.waiting.count_of(item) + sent.items.count_of(item) == before.waiting.count_of(item)
      and after.sent(item) == before.sent(item) + sent.items.count_of(item)
  }

  require every item: Text {
    every at in 0..sources.size {
      after.taken(at, item)
        == before.taken(at, item) + if at == sender { sent.items.count_of(item) } else { 0 }
    }
  }

  claim match_split(after, earlier + [sent], sources, basket)
}

proof fn stays_soonest(
  before: Split,
  after: Split,
  earlier: [Shipment],
  sent: Shipment,
  sources: [Source],
  sender: Size,
  day: Day,
  now: Minute,
) {
  require are_soonest(earlier, before, sources, now) and sent.promise.arrives == date_of(day)
  require every item in sent.items {
    before.has_room(sources, item, sent.items.count_of(item), day, sender, now)
  }

  require every item: Text {
    after.sent(item) == before.sent(item) + sent.items.count_of(item)
  }

  claim are_soonest(earlier + [sent], after, sources, now)
}
