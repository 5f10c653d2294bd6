// Steps toward the rules in rules.stet. Nothing else relies on these.
part of rules

// Whether a promise for a later order keeps the spec's rules, given the one that was made first.
spec fn keeps_to(made: Promise, later: Moment, next: Promise) -> Bool {
  if later <= made.order_by { next == made } else { made.arrives < next.arrives }
}

proof fn exact_promises_agree(
  sources: [Source],
  items: [Text],
  grouping: Grouping,
  placed: Moment,
  made: Promise,
  later: Moment,
  next: Promise,
) {
  require placed <= later
  require is_exact(made, sources, items, grouping, placed)
  require is_exact(next, sources, items, grouping, later)
  claim keeps_to(made, later, next)

  if minute_from(placed) is some(a) and minute_from(later) is some(b) {
    earlier_is_no_worse(sources, items, grouping, a, b)
  }
}

proof fn earlier_is_no_worse(
  sources: [Source],
  items: [Text],
  grouping: Grouping,
  now: Minute,
  later: Minute,
) {
  require now <= later
  claim every deadline: Day {
    if arrive_by(sources, items, grouping, later, deadline) {
      arrive_by(sources, items, grouping, now, deadline)
    }
  }
}

proof fn fewer_items_are_no_later(
  sources: [Source],
  items: [Text],
  whole: Promise,
  item: Text,
  single: Promise,
  placed: Moment,
) {
  require items.has(item)
  require is_exact(whole, sources, items, :together, placed)
  require is_exact(single, sources, [item], :together, placed)
  claim single.arrives <= whole.arrives

  if minute_from(placed) is some(now) and Day.of(whole.arrives.day_number()) is some(day) {
    prove arrive_by(sources, [item], :together, now, day)
  }
}

proof fn shipment_keeps_its_date(
  sources: [Source],
  sent: Shipment,
  placed: Moment,
  later: Moment,
  again: Plan,
) {
  require placed <= later and minute_from(later) is not none
  require is_exact(sent.promise, sources, sent.items, :apart, placed)
  require every item in sent.items {
    is_first_arrival(sent.promise.arrives, sources, [item], placed)
  }

  require every item in sent.items {
    any resent in again.shipments { resent.items.has(item) }
  }

  require every resent in again.shipments {
    every item in resent.items {
      is_first_arrival(resent.promise.arrives, sources, [item], later)
    }
  }

  claim keeps_its_date(sent, later, again)

  spec date = sent.promise.arrives
  prove (later <= sent.promise.order_by)
    == every item in sent.items { still_makes(sources, item, later, date) }
  prove every item in sent.items {
    every resent in again.shipments {
      if resent.items.has(item) {
        date <= resent.promise.arrives
          and (date == resent.promise.arrives) == still_makes(sources, item, later, date)
      }
    }
  } by {
    item_keeps_its_date(sources, item, placed, date, later, resent.promise.arrives)
  }
}

spec fn still_makes(sources: [Source], item: Text, later: Moment, date: time.Date) -> Bool {
  opaque
  minute_from(later) is some(now)
    and Day.of(date.day_number()) is some(day)
    and can_arrive_by(sources, [item], now, day)
}

proof fn item_keeps_its_date(
  sources: [Source],
  item: Text,
  placed: Moment,
  date: time.Date,
  later: Moment,
  next: time.Date,
) {
  require placed <= later
  require is_first_arrival(date, sources, [item], placed)
  require is_first_arrival(next, sources, [item], later)
  claim date <= next and (date == next) == still_makes(sources, item, later, date)

  if minute_from(placed) is some(a)
      and minute_from(later) is some(b)
      and Day.of(next.day_number()) is some(day) {
    earlier_is_no_worse(sources, [item], :together, a, b)
    prove arrive_by(sources, [item], :together, b, day)
  }
}

proof fn is_sent_if_counted(shipments: [Shipment], item: Text) {
  claim (shipments.sum(each => each.items.count_of(item)) > 0)
    == any sent in shipments { sent.items.has(item) }
  claim shipments.sum(each => each.items.count_of(item)) >= 0

  if shipments.size > 0 { is_sent_if_counted(shipments[..shipments.size - 1], item) }
}

proof fn working_days_are_listed(
  calendar: WorkingDays,
  weekdays: [Weekday],
  holidays: [time.Date],
  date: time.Date,
) {
  require is_calendar_of(calendar, weekdays, holidays)
  claim calendar.has(date.day_number()) == is_listed(date, weekdays, holidays)
}
