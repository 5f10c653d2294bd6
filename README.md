# Order By, Arrive By

Turns warehouse cutoffs, packing hours and carrier calendars into a delivery promise, along with the
last moment that the promise still holds.

For each shipping method, it follows a basket through preparation, pickup, transit and delivery, both
as one shipment and as several. It's a Stet library, with a small command.

## The command
Build it with `stet build`, and ask about the sample shop:

    $ tmp/main examples/shop.json mug engraved-tray --to orkney --at 2027-01-06T14:00:00Z
    standard
      In one shipment: order within 45 h (by Fri 8 Jan 11:00 GMT) for Fri 15 Jan 2027
        mug, engraved-tray from leeds
      As items are ready: order within 45 h (by Fri 8 Jan 11:00 GMT) to have it all by Fri 15 Jan 2027
        mug from leeds: order within 30 min (by Wed 6 Jan 14:30 GMT) for Tue 12 Jan 2027
        engraved-tray from leeds: order within 45 h (by Fri 8 Jan 11:00 GMT) for Fri 15 Jan 2027
    express
      Can't send mug, engraved-tray to orkney.

Without `--at`, the order is placed now. `--steps` shows the steps behind each date, and `--json`
prints the library's whole answer. It exits with 1 for an order that can't be quoted, with 2 for a bad
shop file or command line, and with 3 if output was lost.

## The library
Load a `Shop` once, and call `quote` for each basket. It reads no clock or file. From a module
in src/:

```stet
import ./quote { Order, quote }
import ./shop { Shop }

pub fn print_countdowns(shop_json: [u8], now: Moment) {
  calendars = Shop.from_json(shop_json)
  order = Order { items: ["mug", "teapot"], destination: "london", placed: now }
  for offer in quote(calendars, order) {
    plan = offer.one_shipment else continue
    minutes = (plan.promise.order_by - now).seconds() / 60
    Console.print("{offer.method}: order within {minutes} min for {plan.promise.arrives}")
  }
}
```

[src/quote.stet](src/quote.stet) has the types of the answer. To build a shop in code, pass `Shop.new`
the records in [src/settings.stet](src/settings.stet).

## A shop's calendars
[examples/shop.json](examples/shop.json) is a whole shop. Only `holidays` may be left out.

| Under | Each has |
|-|-|
| `methods` | its carrier's `working_days` and `holidays` |
| `destinations` | `delivery_days`, `holidays`, and the `time_zone` in which the command shows cutoffs |
| `warehouses` | a `time_zone`, `packing_hours`, `holidays`, `preparation_minutes` for each item that it has, and `shipping` |
| `shipping`, by method | `pickups`, and `transit_days` for each destination that it reaches |

Preparation only goes on during packing hours. The parcel takes the first pickup once it's ready.
Transit days are the carrier's working days after that, and then it's delivered on the first day that
suits both the carrier and the destination. [NOTES.md](NOTES.md) has the finer rules.

## What's proved, and what's only tested
These are proved of the function that makes every promise, for any calendars and any basket:
- An order at any time from now until the cutoff gets the same date and the same cutoff.
- An order after the cutoff never gets that date or an earlier one.
- Ordering later never gives an earlier arrival.
- A combined shipment never arrives before one of its items could have alone.
- The date is the earliest that the packing hours, pickups, transit days and delivery days allow,
  and there's a promise whenever they allow one by the end of 9998.

It's also proved that splitting a basket loses no item and sends none twice.

The proofs take as given which minutes a warehouse is open, when its pickups are, and which days are
working days. Working those out from weekdays, holidays and time zones is only tested. So are reading
the shop's file, choosing the warehouses and items to pass to that function, which items share a
shipment, the steps that are shown, and the command's output. The main test compares quotes with a
minute-by-minute model, on random shops around clock changes. That a shipment's steps end on its
promised date is checked on every call.
