# Notes

## Open questions
None.

## Rules that must always hold
Those that compare two orders are for the same stock and the same not-before date.
1. If I order at any time up to the stated cutoff, I get the promised date. A minute after it, I get a
   later one.
2. Ordering later never gets me an earlier arrival.
3. A combined shipment waits for its slowest item.
4. I'm never promised a date that the calendars can't keep: nothing is packed while the warehouse
   is closed, however short its preparation, collected before it's packed, or delivered on a day with
   no deliveries or one that was over before it was collected.
5. I'm promised the earliest date that they can keep, and never one before my not-before date.
6. Every unit in my basket is in exactly one shipment.
7. No plan takes more of an item from a warehouse than it has, counts on a unit twice, or prepares
   one before it's there.
8. No shop that's accepted has a preparation time over 525,600 minutes, or a transit time over 365
   days.
9. I get an offer or a refusal, and never an empty answer.
10. No name can break a line of the report, or control my terminal in any output.

## Other rules
These are the ones that neither SPEC.md nor README.md gives.

### Calendars
- Time goes in whole minutes. An order at 14:00:01 counts as 14:01, so the cutoff is exact. So does
  stock that's due then.
- Items are prepared side by side, so their times don't add up, and more units take no longer.
- An item's preparation can start once the order is placed and the warehouse has the units for this
  shipment and for the plan's earlier ones from there. One that takes no time is started and packed at
  the first open minute from then on.
- A shift from 08:00 to 17:00 is open at 08:00 and 16:59, but not at 17:00. Work that takes any time may
  still end at 17:00.
- A holiday lasts from midnight to midnight. So a night shift is written as two, split at 24:00.
- Packing hours follow the wall clock, so a night shift is longer or shorter when the clocks change.
  A pickup at a time that's skipped or shown twice is taken at the earlier instant that it could mean.
- A listed pickup happens even outside packing hours or the carrier's working days, but not if the day
  that it's listed for is a holiday of the warehouse or the carrier. A parcel that's ready on its very
  minute catches it.
- A pickup's day is a date at the warehouse. If transit from that day could end on a date that's already
  over at the destination, it counts from just late enough that it can't.

### Plans
- Each unit, or the whole basket as one shipment, leaves from the warehouse that delivers it first. A
  later order may get the same date from another warehouse or a later pickup, and the cutoff allows for
  that.
- In a split, the units that come first in the basket go first. Those that arrive on the same day, held
  or not, share a shipment if one warehouse can send them all. Otherwise the warehouse that can send most
  of them goes first, and on a tie the first listed.
- A split's own cutoff is for the day that the whole order has arrived, so it can be later than a quick
  shipment's. A shipment's cutoff counts the units of its items in the whole plan.
- A shipment lists every unit, in the basket's order. Its steps follow the item that's packed last, and on
  a tie the first of those. They say when it's in stock only if that's after the order's minute.
- A held parcel's transit ends when it would have anyway, so it's held just if its `transit_ends` is before
  the not-before date. The report then says `held for the customer`, in place of `the next delivery day`,
  even if the parcel would have waited that long.
- An item is short if a method's warehouses list it and send it to the destination, but have too few,
  counting what's due. No item is both short and unavailable. Short items are in the basket's order, each
  of them once.

### Refusals
- The years 1 to 9998 go by UTC for a time, and apply to a plan that waits for stock or is held too. A
  not-before date in 9999 is a real date, so it's the arrival that's refused, and a method with no plan is
  listed as usual.
- A shop or stock is refused as it's loaded, whatever would be ordered, for an unknown or repeated field or
  name. If it has several faults, the refusal names one.
- A shop is also refused for an unknown time zone, an empty list of days, shifts or pickups, or a carrier
  that works on none of the delivery days of a place it serves. It's never refused for being slow. A
  warehouse may have no shipping of its own, and a method may have no warehouse that uses it.
- Stock is also refused for a missing `on_hand`, a count that's negative or not whole, an item that its
  warehouse doesn't list, or a time that's outside the years 1 to 9998 once it's rounded up. A count may be
  0. It's written without a point or an exponent, like the shop's numbers, so `2.0` is refused.
- A refusal of a field, name or value gives the names and fields that it's under, in full, with dots
  between them and a list's positions counted from 0, as in `"leeds.teapot.on_hand": is needed`. A file
  that isn't JSON in UTF-8 has no entry to name, so its refusal gives at most a position.
- A warehouse that the stock names and the shop doesn't have refuses a quote whatever is ordered, and even
  if the stock lists nothing there. The refusal names the first.

### The command
- An option that takes a value can only be given once. `--steps` and `--json` may repeat, and `--json`
  wins. `--not-before` takes nothing but a real date, written YYYY-MM-DD.
- The report rounds a countdown down, and leaves out a split that gains nothing. It shows a repeated item
  once, where it first comes, as `3 x mug`.
- In the report and in error messages, a name's line breaks, other control characters and marks that change
  the direction of text are shown as bytes, such as `\x0a`. Tabs and backslashes are left alone. `--json`
  writes the same characters as JSON escapes, such as `\u009b`, so it reads back with the exact names.
