# Order By, Arrive By

Turns warehouse cutoffs, packing hours and carrier calendars into a delivery promise, along with the
last moment that the promise still holds.

For each shipping method, it follows a basket through preparation, pickup, transit and delivery, both
as one shipment and as several. It's a Stet library, with a small command.

## The command
Build it with `stet build`, and ask about the sample shop:

    $ tmp/main examples/shop.json mug engraved-tray --to orkney --at 2027-01-06T14:00:00Z
    standard
      In one shipment: order within 45 h (by Fri 8 Jan 11:00 GMT) for Fri 15 Jan 2027
        mug, engraved-tray from leeds
      As items are ready: order within 45 h (by Fri 8 Jan 11:00 GMT) to have it all by Fri 15 Jan 2027
        mug from leeds: order within 30 min (by Wed 6 Jan 14:30 GMT) for Tue 12 Jan 2027
        engraved-tray from leeds: order within 45 h (by Fri 8 Jan 11:00 GMT) for Fri 15 Jan 2027
    express
      Can't send mug, engraved-tray to orkney.

Without `--at`, the order is placed now. `--not-before DATE` [holds the delivery](#holding-a-delivery),
`--stock FILE` gives the [stock](#stock), `--steps` shows the steps behind each date, and `--json` prints
the library's whole answer. An option that takes a value can only be given once. It exits with 1 for an
order that can't be quoted, with 2 for a bad shop file, stock file or command line, and with 3 if output
was lost.

In the report and in error messages, a name's control characters are shown as `\x0a`, `\x1b` and so on.
`--json` writes the same characters as JSON escapes, such as `\u009b`, so it reads back with the exact
names. The library's answer has the exact names too.

## The library
Load a `Shop` once, and call `quote` for each basket. It reads no clock or file. In your own
project, run `stet add DIR shop/arrive_by`, where DIR is this folder, and then:

```stet
import shop/arrive_by { Order, Shop, quote }

pub fn print_countdowns(shop_json: [u8], now: Moment) {
  calendars = Shop.from_json(shop_json)
  order = Order { items: ["mug", "teapot"], destination: "london", placed: now }
  for offer in quote(calendars, order) {
    plan = offer.one_shipment else continue
    minutes = (plan.promise.order_by - now).seconds() / 60
    Console.print("{offer.method}: order within {minutes} min for {plan.promise.arrives}")
  }
}
```

[arrive_by.stet](arrive_by.stet) lists what you can import, and [src/quote.stet](src/quote.stet) has the
types of the answer. To build a shop in code, pass `Shop.new` the records in
[src/settings.stet](src/settings.stet).

A refusal of a shop or of stock says which entry is bad, as in `"leeds.teapot.on_hand": is needed`.
`from_json` fails with a `ShopError` or a `StockError` for those, and with a `json.Error` if the text isn't
a JSON object at all. Printing a `ShopError`, `StockError` or `OrderError` gives its exact names, so escape
it before it goes to a terminal.

Quote again when the order is placed, and ship by that quote. The date holds until the cutoff, but the
warehouse, the steps and the number of parcels may change before then.

## A shop's calendars
[examples/shop.json](examples/shop.json) is a whole shop. Only `holidays` may be left out, and there
has to be at least one method.

| Under | Each has |
|-|-|
| `methods` | its carrier's `working_days` and `holidays` |
| `destinations` | `delivery_days`, `holidays`, and the `time_zone` in which the command shows cutoffs |
| `warehouses` | a `time_zone`, `packing_hours`, `holidays`, `preparation_minutes` for each item that it has, and `shipping` |
| `shipping`, by method | `pickups`, and `transit_days` for each destination that it reaches |

A preparation time may be at most 525,600 minutes, and a transit time at most 365 days. If a warehouse
doesn't have an item, leave the item out. A shop with a larger time is refused, whether it's read from
JSON or built in code. The `ShopError` is `preparation_too_long(warehouse, item)` or
`transit_too_long(warehouse, method, destination)`.

**A shop that's within the limits can still be very slow to quote.** Preparation counts in packing
minutes, so a warehouse that packs for two minutes a week can need thousands of years. If a plan can
only come from there, its quote can take a minute, and if it's past 9998 the whole quote is refused.
It can also slow down a plan from elsewhere that's held, or waits for stock, for many months.
Even with ordinary hours, many items near the limit in many warehouses take seconds.

Preparation only goes on during packing hours, and even an item that takes 0 minutes waits for them. The
parcel takes the first pickup once it's ready. Transit days are the carrier's working days after that,
and then it's delivered on the first day that suits both the carrier and the destination.
[NOTES.md](NOTES.md) has the finer rules.

There's no last delivery time: no transit days means that the carrier delivers on the day from every
pickup that's listed. So for a same-day method, list only the pickups that it really delivers that day.

## Stock
Each mention of an item in the basket is one unit. A quote may be given stock, by warehouse and item, as
in [examples/stock.json](examples/stock.json):

    {"leeds": {"mug": {"on_hand": 2, "due": [{"quantity": 10, "at": "2027-01-11T10:00:00Z"}]}},
     "venlo": {"mug": {"on_hand": 1}}}

An item with no entry at a warehouse is never short there. `due` is optional, and in any order. What was
due in the past counts as arrived, so take it out of `due` once you've added it to `on_hand`.

**Quoting reserves nothing, and a cutoff assumes the same stock.** Two customers can be promised the same
last mug. So quote again with fresh stock when the order is placed, and reserve its units yourself.

One shipment waits until one warehouse has enough of everything. A split may divide an item's units among
warehouses and dates. If a method's warehouses have too few between them, its offer has no plan, and
`short_items` says how many there are:

    $ tmp/main examples/shop.json $(yes mug | head -13) --to london --at 2027-01-06T14:00:00Z \
        --stock examples/stock.json
    standard
      No warehouse can send it all in one shipment.
      As items are ready: order within 28 h 45 min (by Thu 7 Jan 18:45 GMT) to have it all by Wed 13 Jan 2027
        2 x mug from leeds: order within 30 min (by Wed 6 Jan 14:30 GMT) for Fri 8 Jan 2027
        mug from venlo: order within 4 h 45 min (by Wed 6 Jan 18:45 GMT) for Tue 12 Jan 2027
        10 x mug from leeds: order within 28 h 45 min (by Thu 7 Jan 18:45 GMT) for Wed 13 Jan 2027
    express
      Not enough mug: 12 of 13.

If a shipment's slowest item has to wait for its units, `in_stock` in its steps says when they come in.

In a program, call `quote(calendars, order, Stock.from_json(calendars, stock_json))`, or pass `Stock.new`
the records in [src/stock.stet](src/stock.stet). Both check the stock against the shop, which needn't be
loaded again, and fail with a `StockError` for an unknown warehouse, an item that its warehouse doesn't
list, or a time outside the years 1 to 9998.

A `Stock` still works after its shop is loaded again. But if it names a warehouse that the shop no longer
has, `quote` fails with `OrderError.unknown_warehouse(name)`. **A renamed item isn't noticed.** It has no
entry under its new name, so it's never short until you give stock that uses that name.

## Holding a delivery
An order may give the first date on which it's wanted, written YYYY-MM-DD. It's a date at the
destination, and applies to every method and shipment:

    $ tmp/main examples/shop.json mug --to london --at 2027-01-06T14:00:00Z \
        --not-before 2027-01-14 --steps
    standard
      In one shipment: order within 144 h 30 min (by Tue 12 Jan 14:30 GMT) for Thu 14 Jan 2027
        mug from leeds
          started     Wed 6 Jan 14:00 GMT, needing 30 min of packing hours for mug
          packed      Wed 6 Jan 14:30 GMT
          picked up   Wed 6 Jan 15:00 GMT
          in transit  for 2 working days, until Fri 8 Jan 2027
          delivered   Thu 14 Jan 2027, held for the customer
    express
      ...

A parcel that would arrive sooner is packed and collected as usual, and the carrier holds it until that
date. Any other parcel keeps its date, so a date that has passed changes nothing. A held parcel can be
ordered for as long as it still gets its date, and units that are held until the same day may share a
shipment.

**If the carrier doesn't work on that date, or the destination takes no deliveries, the parcel comes on
the first day after it that suits both.** So show the customer the promise's date, and not the one that
they gave. If that would be after 9998, the order is refused.

In a program, give the order a `not_before`, as in
`Order { ..order, not_before: time.Date.of(2027, 1, 14) }`. `Date.of` and `Date.parse` return none for a
date that doesn't exist, and none means no hold, so check a customer's date first. A shipment is held if
its `steps.transit_ends` is before that date.

## What's proved, and what's only tested
The proofs start from three things that are only tested. A mistake in one of them could make a date or a
cutoff wrong, with every rule below still proved:
- what a clock shows in a time zone. The zones' rules are built into the program, so a country's new rules
  need a build with a newer Stet.
- which minutes a warehouse is open, and when its pickups are, given its shifts, weekdays and holidays
- which day a parcel's transit days count from. It's proved that this is never before the pickup's date,
  but not that it's as early as it could be.

Given those, the following are proved of `quote`, for any shop, stock and order, and each method. A plan
is either the single shipment or the split, and a method's warehouses are those that ship by it to the
order's destination. [src/rules.stet](src/rules.stet) and [src/quote_terms.stet](src/quote_terms.stet)
have the exact statements.

Comparing two quotes with the same stock and not-before date, if neither is refused:
- An order at any time from now until a plan's cutoff gets the same date and the same cutoff, and one
  after it gets a later date.
- Each shipment of a split has its own cutoff. Until then, an order gets as many of each of that
  shipment's items by its date, though perhaps in other parcels. After it, fewer of at least one arrive
  by that date.
- Ordering later never gives an earlier arrival.
- A combined shipment never arrives before one of its items would have alone.

Dates:
- Each date is the earliest that the stock, packing hours, pickups, transit days and delivery days
  allow, on or after any not-before date. It goes by the calendars of the right method, destination and
  warehouses.
- No plan or shipment is promised for a day before the order's not-before date.
- No shipment is promised for a day when, by the shop's settings, its carrier doesn't work or its
  destination takes no deliveries.
- No shipment is promised for a day that's already over, on the destination's clock, when it's
  collected.

Shipments:
- A plan never counts on a unit that the given stock doesn't have, or on the same unit twice. Each item
  gets its whole preparation time after its units are in.
- Nothing is packed while its warehouse is closed. The first and last minutes of work in a shipment's
  steps are in its packing hours, and even an item that takes no time waits for an open minute.
- A split loses no unit and sends none twice, and by every date as many have arrived as could.
- A shipment leaves from the first warehouse in the settings that can send it by its date, with the stock
  that the plan's earlier shipments leave.
- Its steps follow an item that's packed last. Each step is allowed by its calendar and waits no longer
  than it has to, and the last is on the promised date. If that item's units come in after the order's
  minute, the steps say when, and otherwise they don't.

Offers and refusals:
- Every method has an offer. It lacks the single shipment only if none of its warehouses ever has enough
  of every item, and the split only if they have too few of some item between them.
- An offer names exactly the items that none of its warehouses lists. It also names exactly those that
  are short, with how many are wanted and available.
- An order is refused exactly when its basket is empty, it has an unknown item or destination, its stock
  names a warehouse that the shop doesn't have, or its time, a pickup or an arrival would be outside the
  years 1 to 9998 (in UTC, for a time). One such plan, by any method, refuses the whole quote.
- `quote` always ends, and never panics.

These are proved of `Shop.new`:
- It accepts a shop exactly when it has a method, every preparation and transit time is within its
  limit, every time zone is known, and each warehouse ships only by listed methods to listed
  destinations, with a weekday that suits both.
- A shop that it accepts has just the calendars and times that its settings list, and no quote for
  it is empty.

These are proved of `Stock.new`:
- It accepts stock exactly when the shop has each warehouse, each warehouse lists its items, and every
  time, rounded up, is in the years 1 to 9998.
- Stock that it accepts has just the entries that were given, and each unit counts from the first whole
  minute at or after it's due.

These are only tested too:
- reading the shop's and the stock's JSON, which files are refused as they're read, and the reason and
  the names that any refusal gives
- that an item with no entry in the stock is never short
- which of a day's units share a shipment, which units go first, the order of the shipments, and which
  item is named when several are equally slow
- that a not-before date that has passed changes nothing
- that `short_items` is in the basket's order, and has each item once
- the command: how it reads a date, that it refuses a repeated option, its words, how it escapes names,
  its JSON, its exit codes, when it shows a split or says that a parcel is held, and whose clock it uses

The main tests compare whole quotes with a minute-by-minute model, on random shops with two methods
and two destinations, around clock changes, with and without stock and a not-before date.
