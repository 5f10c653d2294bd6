# Notes

## Open questions
- **What is "one shipment" when the items are in different warehouses?** It leaves from a warehouse
  that lists every item, and if there's none, only several shipments are offered. A shop that moves
  stock between warehouses can list the item there too, with a longer preparation time.
- **Which cutoff does a split order have?** Each shipment has its own, and the order has one for the
  day that everything has arrived. That one can be later than a quick shipment's.
- **Is preparation counted on the clock, or in packing hours?** In packing hours. Items are prepared
  side by side, so their times don't add up, and quantities don't matter.

## Rules that must always hold
1. If I order at any time up to the stated cutoff, I get the promised date.
2. If I order a minute after the cutoff, I get a later date.
3. Ordering later never gets me an earlier arrival.
4. A combined shipment waits for its slowest item.
5. I'm never promised a date that the calendars can't keep: nothing is packed while the warehouse
   is closed, collected before it's packed, or delivered on a day with no deliveries.
6. I'm promised the earliest date that they can keep.
7. Everything in my basket is in exactly one shipment.
