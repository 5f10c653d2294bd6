// Steps toward the rules in rules.stet. Nothing else relies on these.
part of rules

// Whether a promise for a later order keeps the spec's rules, given the one that was made first.
spec fn keeps_to(made: Promise, later: Moment, next: Promise) -> Bool {
  if later <= made.order_by { next == made } else { made.arrives < next.arrives }
}

proof fn exact_promises_agree(
  sources: [Source],
  items: [Text],
  grouping: Grouping,
  placed: Moment,
  made: Promise,
  later: Moment,
  next: Promise,
) {
  require placed <= later
  require is_exact(made, sources, items, grouping, placed)
  require is_exact(next, sources, items, grouping, later)
  claim keeps_to(made, later, next)

  if minute_from(placed) is some(a) and minute_from(later) is some(b) {
    earlier_is_no_worse(sources, items, grouping, a, b)
  }
}

proof fn fewer_items_are_no_later(
  sources: [Source],
  items: [Text],
  whole: Promise,
  item: Text,
  single: Promise,
  placed: Moment,
) {
  require items.has(item)
  require is_exact(whole, sources, items, :together, placed)
  require is_exact(single, sources, [item], :together, placed)
  claim single.arrives <= whole.arrives

  if minute_from(placed) is some(now) and Day.of(whole.arrives.day_number()) is some(day) {
    fewer_units_are_no_worse(sources, items, [item], :together, now, day)
  }
}

proof fn working_days_are_listed(
  calendar: WorkingDays,
  weekdays: [Weekday],
  holidays: [time.Date],
  date: time.Date,
) {
  require is_calendar_of(calendar, weekdays, holidays)
  claim calendar.has(date.day_number()) == is_listed(date, weekdays, holidays)
}
