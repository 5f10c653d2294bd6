# Notes

## Open questions
None.

## Rules that must always hold
Those that compare two orders are for the same stock and the same not-before date.
1. If I order at any time up to the stated cutoff, I get the promised date. A minute after it, I get a
   later one.
2. Ordering later never gets me an earlier arrival.
3. A combined shipment waits for its slowest item.
4. I'm never promised a date that the calendars can't keep: nothing is packed while the warehouse
   is closed, however short its preparation, collected before it's packed, or delivered on a day with
   no deliveries or one that was over before it was collected.
5. I'm promised the earliest date that they can keep, and never one before my not-before date.
6. Every unit in my basket is in exactly one shipment.
7. No plan takes more of an item from a warehouse than it has, counts on a unit twice, or prepares
   one before it's there.
8. No shop that's accepted has a preparation time over 525,600 minutes, or a transit time over 365
   days.
9. I get an offer or a refusal, and never an empty answer.
10. No name can break a line of the report, or control my terminal in any output.

## Other rules
- Time goes in whole minutes. An order at 14:00:01 counts as 14:01, so the cutoff is exact. So does
  stock that's due then.
- A parcel that's ready on the very minute of a pickup catches it.
- Preparation counts in packing hours. Items are prepared side by side, so their times don't add up,
  and more units take no longer.
- An item's preparation can start once the order is placed and the warehouse has the units for this
  shipment and for the plan's earlier ones from there. What was due in the past has arrived.
- An item with no preparation time is started and packed at the first minute at which its warehouse is
  open, once it's ordered and its units are in. A shift from 08:00 to 17:00 is open at 08:00 and 16:59,
  but not at 17:00. Work that takes any time may still end at 17:00.
- A holiday lasts from midnight to midnight. So a night shift is written as two, split at 24:00.
- A listed pickup happens even outside packing hours or the carrier's working days, but never on a
  holiday of the warehouse or the carrier.
- Packing hours follow the wall clock, so a night shift is longer or shorter when the clocks change.
  A pickup at a time that's skipped or shown twice is taken at the earlier instant that it could mean.
- Transit days count from the pickup's date at the warehouse. With none, a parcel can arrive on that
  date. But if transit could then end on a date that's already over at the destination, they count
  from just late enough that it can't.
- There's no last delivery time. With no transit days, the carrier delivers on the day from every
  pickup that's listed, however late.
- A not-before date is a date at the destination, for every method and shipment. A parcel that would
  arrive sooner is packed and collected as usual, and its transit ends when it did. The carrier holds
  it until the first day, on or after that date, that suits both it and the destination. Any other
  parcel keeps its date.
- A held parcel can be ordered for as long as it still gets its date. Held units are grouped, and their
  warehouse is chosen, like any others that arrive on the same day.
- The steps say `held for the customer`, in place of `the next delivery day`, whenever transit ends
  before the not-before date, even if the parcel would have waited that long anyway.
- A not-before date that has passed changes nothing. One in 9999 is a real date, so it's the arrival
  that's refused, and a method with no plan is listed as usual. The command refuses anything but a real
  date written YYYY-MM-DD.
- Only listed holidays are known, so a shop has to list them as far ahead as it promises.
- The slowest item is the one that's packed last, and on a tie the one that comes first in that
  shipment, which lists its units in the basket's order. The steps say when it's in stock only if that's
  after the order's minute.
- Each mention of an item in the basket is one unit, and the answer lists every unit. The report's
  lists show a repeated item once, where it first comes, as `3 x mug`.
- One shipment needs one warehouse with enough of everything, counting what's due. If there's none,
  only several are offered.
- A split may divide an item's units among warehouses and dates. By every date, as many have arrived
  as possibly could. Units that come first in the basket go first.
- A split has a cutoff for each shipment, and one for the day that the whole order has arrived. That
  one can be later than a quick shipment's.
- A split's shipment has as its cutoff the last minute at which an order still gets as many units of
  each of its items by its date, counting the whole plan.
- Each unit, or the whole basket as one shipment, leaves from the warehouse that delivers it first.
  On a tie, the steps show the first in the shop's file. A later order may get the same date from
  another warehouse or a later pickup, and the cutoff allows for that.
- Units that arrive on the same day share a shipment if one warehouse can send them all. Otherwise
  the warehouse that can send most of them goes first, and on a tie the first listed. That may not
  give the very fewest shipments.
- If a method's warehouses list an item and send it to the destination, but have too few between them,
  the offer has no plan and names the item as short. No item is both short and unavailable.
- A method that can't send some item is still listed, with those items. An empty basket, an unknown
  item or destination, and an order or arrival outside the years 1 to 9998 fail the whole quote. That
  includes a plan that would have to wait that long for stock.
- A shop is refused for an unknown or repeated field, an unknown name or time zone, an empty list of
  days, shifts or pickups, or a carrier that works on none of the delivery days of a place it serves.
- A shop with no shipping method is refused. A warehouse may have no shipping of its own, and a method
  may have no warehouse that uses it.
- A shop with a time over its limit is refused as it's loaded, whatever would be ordered. If there are
  several, the refusal names one. A shop that's within the limits is accepted, however slow it is.
- Stock is refused, whatever would be ordered, for an unknown or repeated field or name, a missing
  `on_hand`, a count that's negative or not whole, an item that its warehouse doesn't list, or a time
  that's outside the years 1 to 9998 once it's rounded up. A count is written without a point or an
  exponent, like the shop's numbers, so `2.0` is refused. It may be 0.
- A refusal of a field, name or value gives the names and fields that it's under, in full, with dots
  between them and a list's positions counted from 0. A file that isn't JSON in UTF-8 has no entry to
  name, so its refusal gives at most a position.
- A quote whose stock names a warehouse that its shop doesn't have is refused, whatever is ordered, and
  even if the stock lists nothing there. The refusal names the first. Stock is matched by name alone, so
  a renamed item, or two warehouses that swap names, aren't noticed.
- The report escapes a name as error messages do: line breaks, other control characters and marks that
  change the direction of text are shown as bytes, such as `\x0a`. Tabs and backslashes are left alone.
- The command's countdown is rounded down, and it leaves out a split that gains nothing.
