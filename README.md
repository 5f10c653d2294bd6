# Order By, Arrive By

Turns warehouse cutoffs, packing hours and carrier calendars into a delivery promise, along with the
last moment that the promise still holds.

For each shipping method, it follows a basket through preparation, pickup, transit and delivery, both
as one shipment and as several. It's a Stet library, with a small command.

## The command
Build it with `stet build`, and ask about the sample shop:

    $ tmp/main examples/shop.json mug engraved-tray --to orkney --at 2027-01-06T14:00:00Z
    standard
      In one shipment: order within 45 h (by Fri 8 Jan 11:00 GMT) for Fri 15 Jan 2027
        mug, engraved-tray from leeds
      As items are ready: order within 45 h (by Fri 8 Jan 11:00 GMT) to have it all by Fri 15 Jan 2027
        mug from leeds: order within 30 min (by Wed 6 Jan 14:30 GMT) for Tue 12 Jan 2027
        engraved-tray from leeds: order within 45 h (by Fri 8 Jan 11:00 GMT) for Fri 15 Jan 2027
    express
      Can't send mug, engraved-tray to orkney.

Without `--at`, the order is placed now. `--steps` shows the steps behind each date, and `--json`
prints the library's whole answer. It exits with 1 for an order that can't be quoted, with 2 for a bad
shop file or command line, and with 3 if output was lost.

In the report and in error messages, a name's control characters are shown as `\x0a`, `\x1b` and so on.
The library's answer and `--json` have the exact names.

## The library
Load a `Shop` once, and call `quote` for each basket. It reads no clock or file. In your own
project, run `stet add DIR shop/arrive_by`, where DIR is this folder, and then:

```stet
import shop/arrive_by { Order, Shop, quote }

pub fn print_countdowns(shop_json: [u8], now: Moment) {
  calendars = Shop.from_json(shop_json)
  order = Order { items: ["mug", "teapot"], destination: "london", placed: now }
  for offer in quote(calendars, order) {
    plan = offer.one_shipment else continue
    minutes = (plan.promise.order_by - now).seconds() / 60
    Console.print("{offer.method}: order within {minutes} min for {plan.promise.arrives}")
  }
}
```

[arrive_by.stet](arrive_by.stet) lists what you can import, and [src/quote.stet](src/quote.stet) has the
types of the answer. To build a shop in code, pass `Shop.new` the records in
[src/settings.stet](src/settings.stet).

Quote again when the order is placed, and ship by that quote. The date holds until the cutoff, but the
warehouse, the steps and the number of parcels may change before then.

## A shop's calendars
[examples/shop.json](examples/shop.json) is a whole shop. Only `holidays` may be left out, and there
has to be at least one method.

| Under | Each has |
|-|-|
| `methods` | its carrier's `working_days` and `holidays` |
| `destinations` | `delivery_days`, `holidays`, and the `time_zone` in which the command shows cutoffs |
| `warehouses` | a `time_zone`, `packing_hours`, `holidays`, `preparation_minutes` for each item that it has, and `shipping` |
| `shipping`, by method | `pickups`, and `transit_days` for each destination that it reaches |

A preparation time may be at most 525,600 minutes, and a transit time at most 365 days. If a warehouse
doesn't have an item, leave the item out. A shop with a larger time is refused, whether it's read from
JSON or built in code. The `ShopError` is `preparation_too_long(warehouse, item)` or
`transit_too_long(warehouse, method, destination)`.

**A shop that's within the limits can still be very slow to quote.** Preparation counts in packing
minutes, so a warehouse that packs for two minutes a week can need thousands of years. If a plan can
only come from there, its quote can take a minute, and if it's past 9998 the whole quote is refused.
Even with ordinary hours, many items near the limit in many warehouses take seconds.

Preparation only goes on during packing hours. The parcel takes the first pickup once it's ready.
Transit days are the carrier's working days after that, and then it's delivered on the first day that
suits both the carrier and the destination. [NOTES.md](NOTES.md) has the finer rules.

There's no last delivery time: no transit days means that the carrier delivers on the day from every
pickup that's listed. So for a same-day method, list only the pickups that it really delivers that day.

## What's proved, and what's only tested
These are proved of `quote`, for any shop, any order and each method. The first four compare two
quotes, and hold whenever neither is refused. [src/rules.stet](src/rules.stet) states those, and
[src/quote_terms.stet](src/quote_terms.stet) says what a right offer is.
- An order at any time from now until a plan's cutoff gets the same date and the same cutoff, and one
  after it gets a later date.
- The items in each shipment of a split keep their date until that shipment's own cutoff. After it,
  at least one of them is later.
- Ordering later never gives an earlier arrival.
- A combined shipment never arrives before one of its items would have alone.
- Each date is the earliest that the packing hours, pickups, transit days and delivery days allow.
  Those are the calendars of the offer's own method, the order's destination, and the warehouses that
  serve both.
- No shipment is promised for a holiday or a weekday on which, by the shop's settings, its carrier
  doesn't work or its destination takes no deliveries.
- No shipment is promised for a day that's already over, on the destination's clock, when it's
  collected.
- Every method has an offer. It lacks the single shipment only if none of its warehouses lists every
  item, and the split only if none lists some item. It names exactly those items.
- A split loses no item and sends none twice, and each item arrives on the first day that it could.
- A shipment's steps are those of a slowest item, from the first warehouse in the settings that makes
  the date. Each step is allowed by its calendar and waits no longer than it has to, and the last is
  on the promised date.
- An order is refused exactly when its basket is empty, it has an unknown item or destination, or it,
  its pickup or its arrival by some method would be outside the years 1 to 9998 (in UTC, for a time).
  `quote` always ends, and never panics.

These are proved of `Shop.new`:
- It accepts a shop exactly when it has a method, every preparation and transit time is within its
  limit, every time zone is known, and each warehouse ships only by listed methods to listed
  destinations, with a weekday that suits both.
- A shop that it accepts has just the calendars and times that its settings list, and no quote for
  it is empty.

The proofs take as given which minutes a warehouse is open and when its pickups are. They also take
as given what a clock shows. Working those out from shifts, weekdays, holidays and time zones is only
tested. So are:
- reading the shop's JSON, which files are refused as they're read, and the reason that any refusal
  gives
- which of a day's items share a shipment, the order of the shipments, and which item is named when
  several are equally slow
- the command: its words, how it escapes names, its JSON, its exit codes, when it shows a split, and
  whose clock it uses

The main test compares whole quotes with a minute-by-minute model, on random shops with two methods
and two destinations, around clock changes.
