#!/bin/sh
# Another project adds the library and uses it: it loads one shop, builds one in code, gives stock
# both ways, holds a delivery, reads every kind of answer and catches every kind of refusal.
set -eu

project=$(cd "$(dirname "$0")/.." && pwd)
stet new storefront tool empty > /dev/null
cd storefront
cp "$project/examples/shop.json" src/
cat > src/main.stet <<'END'
import time
import shop/arrive_by {
  DestinationSettings, HourAndMinute, MethodSettings, Offer, Order, OrderError, PickupSettings, Plan,
  Promise, ShiftSettings, Shipment, ShippingSettings, Shop, ShopError, ShopSettings, Steps,
  WarehouseSettings, Weekday, quote,
  BadEntry, DueStock, ItemStock, ShortItem, Stock, StockError, StockSettings,
}

const example: [u8] = embed "shop.json"

fn one_warehouse(time_zone: Str) -> ShopSettings {
  days = Weekday.all
  noon = HourAndMinute { minutes: 12 * 60 }
  shipping = ShippingSettings {
    pickups: [PickupSettings { days, at: noon }],
    transit_days: Map<Text, Size>.of_pairs([("london", 1)]),
  }

  warehouse = WarehouseSettings {
    time_zone,
    packing_hours: [ShiftSettings { days, from: HourAndMinute { minutes: 0 }, to: noon }],
    preparation_minutes: Map<Text, Size>.of_pairs([("mug", 5)]),
    shipping: Map<Text, ShippingSettings>.of_pairs([("post", shipping)]),
  }

  london = DestinationSettings { time_zone, delivery_days: days }
  ShopSettings {
    methods: Map<Text, MethodSettings>.of_pairs([("post", MethodSettings { working_days: days })]),
    destinations: Map<Text, DestinationSettings>.of_pairs([("london", london)]),
    warehouses: Map<Text, WarehouseSettings>.of_pairs([("shed", warehouse)]),
  }
}

fn describe(offer: Offer) -> Text {
  plan: Plan = offer.one_shipment else return "none"
  shipment: Shipment = plan.shipments[0]
  steps: Steps = shipment.steps
  made: Promise = plan.promise
  "{offer.method} {made.arrives} {steps.slowest_item} {shipment.warehouse}"
}

fn print_with_stock(calendars: Shop, order: Order) {
  var given = StockSettings()
  due = DueStock { quantity: 1, at: order.placed + 24h }
  given["leeds"] = Map<Text, ItemStock>.of_pairs([("mug", ItemStock { on_hand: 1, due: [due] })])
  sold_out = Stock.from_json(calendars, `{"leeds": {"mug": {"on_hand": 0}}}`)
  for stock in [Stock.new(calendars, given), sold_out] {
    express = quote(calendars, Order { ..order, items: ["mug", "mug", "mug"] }, stock)[1]
    short: ShortItem = express.short_items[0]
    Console.print("short: {short.item} {short.available} {short.wanted}")
  }

  _ = Stock.from_json(calendars, `{"york": {}}`) catch StockError.unknown_warehouse(name) {
    Console.print("no warehouse: {name}")
  }

  _ = Stock.from_json(calendars, `{"leeds": {"mug": {}}}`) catch e { Console.print("{e}") }
  _ = Shop.from_json(example.replace("960", "-1")) catch ShopError.bad_entry(found) {
    entry: BadEntry = found
    Console.print("bad entry: {entry.path}")
  }

  renamed = Shop.from_json(example.replace("leeds", "Leeds"))
  _ = quote(renamed, order, sold_out) catch OrderError(e) {
    if e is :unknown_warehouse(name) { Console.print("renamed {name}: {e}") }
  }
}

fn main() {
  // This is 14:00 on January 6, 2027.
  order = Order { items: ["mug"], destination: "london", placed: Moment.from_seconds(1_799_244_000) }
  for calendars in [Shop.from_json(example), Shop.new(one_warehouse("UTC"))] {
    for offer in quote(calendars, order) { Console.print(describe(offer)) }
  }

  _ = Shop.new(one_warehouse("Mars")) catch ShopError(e) { Console.print("{e}") }
  var slow = one_warehouse("UTC")
  slow.warehouses["shed"].shipping["post"].transit_days["london"] = 366
  _ = Shop.new(slow) catch ShopError.transit_too_long(warehouse, method, destination) {
    Console.print("too slow: {warehouse} {method} {destination}")
  }

  slow = one_warehouse("UTC")
  slow.warehouses["shed"].preparation_minutes["mug"] = 525_601
  _ = Shop.new(slow) catch ShopError.preparation_too_long(warehouse, item) {
    Console.print("too slow: {warehouse} {item}")
  }

  _ = quote(Shop.from_json(example), Order { ..order, items: [] }) catch OrderError(e) {
    Console.print("{e}")
  }

  print_with_stock(Shop.from_json(example), order)
  held = Order { ..order, not_before: time.Date.of(2027, 1, 14) }
  Console.print(describe(quote(Shop.from_json(example), held)[0]))
}
END

stet add "$project" shop/arrive_by
stet run src/main.stet > ../out
diff ../out - <<'END'
standard 2027-01-08 mug leeds
express 2027-01-07 mug leeds
post 2027-01-08 mug shed
"destinations.london.time_zone": there's no time zone called "Mars"
too slow: shed post london
too slow: shed mug
the basket is empty
short: mug 2 3
short: mug 0 3
no warehouse: york
"leeds.mug.on_hand": is needed
bad entry: warehouses.leeds.preparation_minutes.engraved-tray
renamed leeds: the stock names "leeds", which isn't a warehouse
standard 2027-01-14 mug leeds
END
