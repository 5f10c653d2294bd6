# Order By, Arrive By

This is a Stet library, with a small command, that lets an online shop tell its customers "order within
two hours for delivery on Thursday".

You give it your warehouses' packing hours, your carriers' pickups and transit days, and your
destinations' delivery days. For each shipping method, it says when a basket will arrive, as one shipment
or as several, and gives the cutoff: the last minute at which an order still gets that date. Read its
[limits](#limits) before you show its answers to customers.

## Quoting a basket
Run `stet build` in this folder, and then ask about the sample shop:

    $ tmp/main examples/shop.json mug engraved-tray --to orkney --at 2027-01-06T14:00:00Z
    standard
      In one shipment: order within 45 h (by Fri 8 Jan 11:00 GMT) for Fri 15 Jan 2027
        mug, engraved-tray from leeds
      As items are ready: order within 45 h (by Fri 8 Jan 11:00 GMT) to have it all by Fri 15 Jan 2027
        mug from leeds: order within 30 min (by Wed 6 Jan 14:30 GMT) for Tue 12 Jan 2027
        engraved-tray from leeds: order within 45 h (by Fri 8 Jan 11:00 GMT) for Fri 15 Jan 2027
    express
      Can't send mug, engraved-tray to orkney.

Each mention of an item is one unit. Without `--at`, the order is placed now. `--steps` shows the steps
behind each date, and `--json` prints the library's whole answer.

The command exits with 1 for an order that can't be quoted, with 2 for a bad file or command line, and
with 3 if its output was lost.

## Using the library
Load a `Shop` once, and call `quote` for each basket. It reads no clock or file. These commands make a
project that uses it, where `$DIR` is the whole path of this folder:

```sh
stet new storefront tool empty
cd storefront
stet add "$DIR" shop/arrive_by
cp "$DIR/examples/shop.json" src/
```

Put this program in its src/main.stet:

```stet
import time
import shop/arrive_by { Order, Shop, quote }

const shop_json: [u8] = embed "shop.json"

fn main() {
  calendars = Shop.from_json(shop_json)
  now = time.parse("2027-01-06T14:00:00Z") else panic("not a time")  // A shop would use Clock.now().
  order = Order { items: ["mug", "teapot"], destination: "london", placed: now }
  for offer in quote(calendars, order) {
    plan = offer.one_shipment else continue
    minutes = (plan.promise.order_by - now).seconds() / 60
    Console.print("{offer.method}: order within {minutes} min for {plan.promise.arrives}")
  }
}
```

Then `stet run src/main.stet` prints:

```text
standard: order within 15 min for 2027-01-08
express: order within 105 min for 2027-01-07
```

[arrive_by.stet](arrive_by.stet) lists what you can import, and [src/quote.stet](src/quote.stet) has the
types of the answer and its `OrderError`. A bad shop or bad stock fails with a `ShopError` or a
`StockError` that says which entry is at fault, or with a `json.Error` if the text isn't a JSON object.

## Describing your shop
[examples/shop.json](examples/shop.json) is a whole shop. Only `holidays` may be left out, and there has to
be at least one method. To build one in code, pass `Shop.new` the records in
[src/settings.stet](src/settings.stet).

| Under | Each has |
|-|-|
| `methods` | its carrier's `working_days` and `holidays` |
| `destinations` | `delivery_days`, `holidays`, and the `time_zone` in which the command shows cutoffs |
| `warehouses` | a `time_zone`, `packing_hours`, `holidays`, `preparation_minutes` for each item that it has, and `shipping` |
| `shipping`, by method | `pickups`, and `transit_days` for each destination that it reaches |

Items are only prepared during packing hours, and the parcel takes the first pickup once it's ready.
Transit days are the carrier's working days after that. The parcel is then delivered on the first day that
suits both the carrier and the destination. [NOTES.md](NOTES.md) has the finer rules.

## Giving stock
A stock file, such as [examples/stock.json](examples/stock.json), says what each warehouse has `on_hand`,
and may list what's `due`, in any order. One shipment waits until one warehouse has enough of everything,
while a split may divide an item's units among warehouses and dates. If a method's warehouses have too few
between them, its offer has no plan, and its `short_items` says how many there are:

    $ tmp/main examples/shop.json $(yes mug | head -13) --to london --at 2027-01-06T14:00:00Z \
        --stock examples/stock.json
    standard
      No warehouse can send it all in one shipment.
      As items are ready: order within 28 h 45 min (by Thu 7 Jan 18:45 GMT) to have it all by Wed 13 Jan 2027
        2 x mug from leeds: order within 30 min (by Wed 6 Jan 14:30 GMT) for Fri 8 Jan 2027
        mug from venlo: order within 4 h 45 min (by Wed 6 Jan 18:45 GMT) for Tue 12 Jan 2027
        10 x mug from leeds: order within 28 h 45 min (by Thu 7 Jan 18:45 GMT) for Wed 13 Jan 2027
    express
      Not enough mug: 12 of 13.

In a program, call `quote(calendars, order, Stock.from_json(calendars, stock_json))`, or pass `Stock.new`
the records in [src/stock.stet](src/stock.stet). New stock doesn't need the shop to be loaded again, and a
`Stock` still works after it is.

## Holding a delivery
An order may give the first date on which it's wanted at its destination, for every method and shipment. A
parcel that would arrive sooner is packed and collected as usual, and the carrier holds it. It can be
ordered for as long as it still gets its date. Any other parcel keeps its date, so a date that has passed
changes nothing.

    $ tmp/main examples/shop.json mug --to orkney --at 2027-01-06T14:00:00Z \
        --not-before 2027-01-19 --steps
    standard
      In one shipment: order within 168 h 30 min (by Wed 13 Jan 14:30 GMT) for Tue 19 Jan 2027
        mug from leeds
          started     Wed 6 Jan 14:00 GMT, needing 30 min of packing hours for mug
          packed      Wed 6 Jan 14:30 GMT
          picked up   Wed 6 Jan 15:00 GMT
          in transit  for 4 working days, until Tue 12 Jan 2027
          delivered   Tue 19 Jan 2027, held for the customer
    express
      Can't send mug to orkney.

In a program, write `Order { ..order, not_before: time.Date.of(2027, 1, 19) }`.

## Limits
### Quotes
- Quoting reserves nothing, and a cutoff assumes the same stock, so two customers can be promised the same
  last mug. The warehouse, the steps and the number of parcels may also change before the cutoff. Quote
  again with fresh stock when the order is placed, reserve its units yourself, and ship by that quote.
- A tie goes to the first warehouse listed, even if it waits for stock that another has on hand. Holding
  makes more ties.
- A split may have more parcels than it needs, and holding can add one.
- A held parcel comes on the first day, on or after its date, that suits both the carrier and the
  destination. So show the customer the promise's date, and not the one that they gave.
- `Date.of` and `Date.parse` return none for a date that doesn't exist, and none means no hold. So a
  program has to check a customer's date first.
- Orders, pickups and arrivals have to be in the years 1 to 9998. One plan that's later, by any method,
  refuses the whole quote.
- The library's answers and errors have the exact names from your files, so escape them before they go to
  a terminal. The command does that for you.

### Calendars
- Only listed holidays are known, and a hold can reach far past them. List them as far ahead as you promise.
- `GMT`, `EST` and `MST` have no summer time, so name a zone by its city, as in `Europe/London`. The zones'
  rules are built in, so a country's new rules need a build with a newer Stet.
- Transit counts from the day that a pickup is listed for. One at 24:00 shows as the next day's 00:00, even
  if that's a holiday.
- There's no last delivery time. With no transit days, the carrier delivers on the day from every pickup,
  however late. So for a same-day method, list only the pickups that it really delivers that day.
- A shop is refused if a preparation time is over 525,600 minutes, or a transit time over 365 days. If a
  warehouse doesn't have an item, leave the item out.
- A shop within those limits can still be very slow to quote. A warehouse that packs for two minutes a week
  can need thousands of years, and a plan that can only come from there can take a minute or more. It can
  also slow down a plan from elsewhere that's held, or waits for stock, for many months. Even with ordinary
  hours, many items near the limit in many warehouses take seconds.

### Stock
- An item with no entry at a warehouse is never short there.
- What was due in the past counts as arrived, so take it out of `due` once you've added it to `on_hand`.
- Stock is matched to a shop by name alone. If it names a warehouse that the shop no longer has, the quote
  is refused. But a renamed item isn't noticed, and is never short until your stock uses its new name. Nor
  is it noticed if two warehouses swap names.

## What's proved, and what's only tested
The proofs start from three things that are only tested, so a mistake in one could still make a date or a
cutoff wrong: what a clock shows in a time zone, which minutes a calendar's shifts and pickups fall on, and
which day transit counts from.

Given those, these are proved of `quote`, for any shop, stock and order. The first two compare quotes that
have the same stock and not-before date, when neither is refused.
- An order up to a plan's cutoff gets the same date and cutoff, and one after it gets a later date. Ordering
  later never gives an earlier arrival. Until a split shipment's own cutoff, an order gets as many of each
  of that shipment's items by its date. After it, fewer of at least one arrive by then.
- A combined shipment never arrives before any part of the basket would have alone.
- Each date is the earliest that the stock and the calendars allow, on or after any not-before date.
- No shipment is packed while its warehouse is closed. None is promised for a day when its carrier doesn't
  work or its destination takes no deliveries, or one that's over there when it's collected.
- No plan counts on a unit that the stock doesn't have, or on one unit twice. A split sends each unit once,
  and by every date as many have arrived as could.
- A shipment leaves from the first warehouse that can make its date with the stock that's left, and its
  steps follow the calendars.
- Every method has an offer, with each plan that its warehouses have enough for. The offer names just the
  items that it can't send, and those that are short.
- An order is refused just if its basket is empty, an item, its destination or a warehouse in its stock is
  unknown, or it falls outside the years 1 to 9998.
- `quote` always ends, and never panics.

It's also proved that `Shop.new` and `Stock.new` refuse just the settings that fail their checks of
methods, names, time zones, limits and delivery days, and otherwise keep what the settings list.
[src/rules.stet](src/rules.stet) states the main rules exactly. The rest are the claims at the top of
`quote`, `Shop.new` and `Stock.new`, and the files named `*_terms.stet` define most of their words.

These are only tested:
- how JSON is read, and the reason that any refusal gives
- that an item with no entry is never short, and that a not-before date that has passed changes nothing
- which of a day's units share a shipment, which units go first, the order of shipments and of short
  items, that a short item is listed once, and which of several equally slow items is named
- the command, including its options, its output, its escaping of names and its exit codes

The main tests compare whole quotes with a slow, minute-by-minute model, on random shops around clock
changes, with and without stock and holding. To check everything, run `stet prove --thorough` and then
`stet test --thorough --scripts`.
