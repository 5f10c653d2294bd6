// What it means for a quote to be right. Only claims use these.
part of quote

// Whether items have to leave one warehouse together, or each may find its own way.
pub type Grouping = together | apart

pub spec fn is_valid(shop: Shop, order: Order) -> Bool {
  order.items.size > 0
    and shop.destinations.has(order.destination)
    and minute_from(order.placed) is not none
    and every item in order.items {
      any _, warehouse in shop.warehouses { warehouse.preparation.has(item) }
    }
}

// Whether the warehouses list the items at all, however long they take.
pub spec fn are_listed(sources: [Source], items: [Text], grouping: Grouping) -> Bool {
  match grouping {
    :together => any source in sources {
      every item in items { source.preparation.has(item) }
    }
    :apart => every item in items {
      any source in sources { source.preparation.has(item) }
    }
  }
}

// Whether the calendars allow any way at all for the items to arrive by `deadline`.
pub spec fn arrive_by(
  sources: [Source],
  items: [Text],
  grouping: Grouping,
  ordered: Minute,
  deadline: Day,
) -> Bool {
  match grouping {
    :together => can_arrive_by(sources, items, ordered, deadline)
    :apart => every item in items { can_arrive_by(sources, [item], ordered, deadline) }
  }
}

// A promise is for the first date that the calendars allow, and lasts as long as they allow it.
pub spec fn is_exact(
  made: Promise,
  sources: [Source],
  items: [Text],
  grouping: Grouping,
  placed: Moment,
) -> Bool {
  opaque
  minute_from(placed) is some(now)
    and Day.of(made.arrives.day_number()) is some(day)
    and minute_from(made.order_by) is some(last)
    and made.arrives == date_of(day)
    and placed <= made.order_by == moment_of(last)
    and (every deadline: Day {
      arrive_by(sources, items, grouping, now, deadline) == (day <= deadline)
    })
    and every later: Minute {
      if now <= later {
        arrive_by(sources, items, grouping, later, day) == (later <= last)
      }
    }
}

// Whether the items are listed, but can't arrive before the calendar ends.
pub spec fn outlast_calendar(
  sources: [Source],
  items: [Text],
  grouping: Grouping,
  placed: Moment,
) -> Bool {
  opaque
  are_listed(sources, items, grouping)
    and not (minute_from(placed) is some(now)
      and arrive_by(sources, items, grouping, now, last_day))
}

pub spec fn is_out_of_range(sources: [Source], basket: [Text], placed: Moment) -> Bool {
  outlast_calendar(sources, basket, :together, placed)
    or outlast_calendar(sources, basket, :apart, placed)
}

// Whether some warehouse can deliver all the items on this date, and none can sooner.
pub spec fn is_first_arrival(
  date: time.Date,
  sources: [Source],
  items: [Text],
  placed: Moment,
) -> Bool {
  minute_from(placed) is some(now)
    and Day.of(date.day_number()) is some(day)
    and date == date_of(day)
    and is_first_day(sources, items, now, day)
}

// The steps are those of the slowest item, and each is as soon as its calendar allows.
internal spec fn Steps.follow(self, source: Source, items: [Text], now: Minute) -> Bool {
  opaque
  items.has(@slowest_item)
    and source.preparation.get(@slowest_item) == @preparation_minutes
    and (every item in items {
      source.preparation.get(item) is some(work) and work <= @preparation_minutes
    })
    and @transit_days == source.route.transit.days
    and any journey: Journey {
      source.route.allows(now, @preparation_minutes, journey)
        and source.route.is_prompt(now, @preparation_minutes, journey)
        and @preparation_starts == moment_of(journey.started)
        and @packed == moment_of(journey.packed)
        and @picked_up == moment_of(journey.pickup.at)
        and @transit_ends == date_of(journey.trip.reached)
        and @delivered == date_of(journey.trip.delivered)
    }
}

// A shipment's steps end on its promised date, and are those of the first warehouse that makes it.
internal spec fn Shipment.is_explained(self, sources: [Source], placed: Moment) -> Bool {
  opaque
  minute_from(placed) is some(now)
    and Day.of(@promise.arrives.day_number()) is some(day)
    and @steps.delivered == @promise.arrives
    and any at, source in sources {
      source.warehouse == @warehouse
        and @steps.follow(source, @items, now)
        and not can_arrive_by(sources[..at], @items, now, day)
    }
}

internal spec fn Plan.sends_together(
  self,
  sources: [Source],
  basket: [Text],
  placed: Moment,
) -> Bool {
  opaque
  is_exact(@promise, sources, basket, :together, placed)
    and @shipments.size == 1
    and @shipments[0].items == basket
    and @shipments[0].promise == @promise
    and @shipments[0].is_explained(sources, placed)
}

internal spec fn Plan.sends_apart(self, sources: [Source], basket: [Text], placed: Moment) -> Bool {
  opaque
  is_exact(@promise, sources, basket, :apart, placed)
    and (every each in @shipments {
      is_exact(each.promise, sources, each.items, :apart, placed)
        and each.is_explained(sources, placed)
        and every item in each.items {
          is_first_arrival(each.promise.arrives, sources, [item], placed)
        }
    })
    and every item: Text {
      @shipments.sum(each => each.items.count_of(item)) == basket.count_of(item)
    }
}

// The list has just the items that some warehouse lists, but that they have too few of between
// them.
pub spec fn are_shortages(short: [ShortItem], sources: [Source], basket: [Text]) -> Bool {
  opaque
  (every each in short {
    (any source in sources { source.preparation.has(each.item) })
      and each.wanted == basket.count_of(each.item)
      and each.available == sources.sum(source => source.total(each.item))
      and each.available < each.wanted
  })
    and every item in basket {
      if (any source in sources { source.preparation.has(item) })
          and sources.sum(source => source.total(item)) < basket.count_of(item) {
        any each in short { each.item == item }
      }
    }
}

// An offer has each plan unless the warehouses don't list the items that it needs.
internal spec fn Offer.answers(self, sources: [Source], basket: [Text], placed: Moment) -> Bool {
  opaque
  @unavailable_items
      == basket.filter(item => not any source in sources { source.preparation.has(item) })
    and are_shortages(@short_items, sources, basket)
    and (@one_shipment is not none) == are_listed(sources, basket, :together)
    and (@several_shipments is not none) == are_listed(sources, basket, :apart)
    and (if @one_shipment is some(plan) { plan.sends_together(sources, basket, placed) })
    and if @several_shipments is some(plan) { plan.sends_apart(sources, basket, placed) }
}
