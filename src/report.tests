import json
import ./helpers { example_json, example_stock_json, moment, no_stock, one_due, renamed }
import ./quote { quote }
import ./settings { ShopSettings }
import ./stock { Stock }

fn example() -> ShopSettings { json.decode<ShopSettings>(example_json()) }

// Returns the lines about the standard method, without their indents.
fn standard_lines(given: ShopSettings, order: Order, shows_steps: Bool = false) -> List<Text> {
  calendars = Shop.new(given)
  text = report(calendars, order, quote(calendars, order, no_stock)[..1], shows_steps)
  text.lines()[1..].map(line => "{line.trim()}")
}

fn on_wednesday(items: List<Text>, destination: Str) -> Order {
  Order { items, destination, placed: moment("2027-01-06 10:00") }
}

test "a cutoff is on the clock of the order's own destination" {
  var given = example()
  given.destinations["london"].time_zone = "America/New_York"
  given.destinations["orkney"].time_zone = "Asia/Tokyo"
  expect standard_lines(given, on_wednesday(["mug"], "london"))[0]
    == "In one shipment: order within 4 h 30 min (by Wed 6 Jan 09:30 EST) for Fri 8 Jan 2027"
  expect standard_lines(given, on_wednesday(["teapot", "kettle"], "orkney")) == [
    "No warehouse can send it all in one shipment.",
    "As items are ready: order within 32 h (by Fri 8 Jan 03:00 JST) to have it all by Fri 15 Jan 2027",
    "teapot from leeds: order within 4 h 15 min (by Wed 6 Jan 23:15 JST) for Tue 12 Jan 2027",
    "kettle from venlo: order within 32 h (by Fri 8 Jan 03:00 JST) for Fri 15 Jan 2027",
  ]
}

test "steps stay on the warehouse's clock, and only mention a wait if there is one" {
  var given = example()
  given.destinations["london"].time_zone = "America/New_York"
  expect standard_lines(given, on_wednesday(["mug", "teapot"], "london"), shows_steps: true) == [
    "In one shipment: order within 4 h 15 min (by Wed 6 Jan 09:15 EST) for Fri 8 Jan 2027",
    "mug, teapot from leeds",
    "started     Wed 6 Jan 10:00 GMT, needing 45 min of packing hours for teapot",
    "packed      Wed 6 Jan 10:45 GMT",
    "picked up   Wed 6 Jan 15:00 GMT",
    "in transit  for 2 working days, until Fri 8 Jan 2027",
    "delivered   Fri 8 Jan 2027",
  ]
}

test "a wait for stock is on the warehouse's clock" {
  calendars = Shop.new(example())
  due = one_due("venlo", "kettle", "2027-01-07T02:00:00Z")
  order = on_wednesday(["kettle"], "london")
  offers = quote(calendars, order, Stock.from_json(calendars, due))
  expect report(calendars, order, offers, true).lines()[3..5] == [
    "      in stock    Thu 7 Jan 03:00 CET",
    "      started     Thu 7 Jan 06:00 CET, needing 1 h of packing hours for kettle",
  ]
}

test "a single day in transit is in the singular" {
  var given = example()
  given.warehouses["leeds"].shipping["standard"].transit_days["london"] = 1
  expect standard_lines(given, on_wednesday(["mug"], "london"), shows_steps: true)[5]
    == "in transit  for 1 working day, until Thu 7 Jan 2027"
}

test "a split is shown if all that it gains is a later cutoff" {
  // After 14:00, the mug would have to come from Venlo.
  var given = example()
  given.warehouses["leeds"].preparation_minutes["mug"] = 60
  given.warehouses["venlo"].shipping["standard"].transit_days["london"] = 2
  expect standard_lines(given, on_wednesday(["mug", "teapot"], "london")) == [
    "In one shipment: order within 4 h (by Wed 6 Jan 14:00 GMT) for Fri 8 Jan 2027",
    "mug, teapot from leeds",
    "As items are ready: order within 4 h 15 min (by Wed 6 Jan 14:15 GMT) for Fri 8 Jan 2027",
    "mug, teapot from leeds",
  ]
}

test "only the items that can't be sent are named" {
  var given = example()
  given.warehouses["venlo"].shipping.clear()
  expect standard_lines(given, on_wednesday(["mug", "kettle"], "london"))
    == ["Can't send kettle to london."]
}

test "a repeated item is shown once, where it first comes" {
  var given = example()
  order = on_wednesday(["teapot", "mug", "kettle", "mug", "teapot", "mug", "kettle"], "london")
  expect standard_lines(given, order)[2..].map(line => "{line.cut(':').0}")
    == ["2 x teapot, 3 x mug from leeds", "2 x kettle from venlo"]
  given.warehouses["leeds"].shipping.clear()
  expect standard_lines(given, order) == ["Can't send 2 x teapot to london."]
}

// Returns reports that have every kind of line, for the example with `prefix` before every name.
fn reports_with(prefix: Str, shows_steps: Bool) -> Text {
  calendars = Shop.from_json(renamed(example_json(), prefix))
  var text = ""
  baskets: List<List<Text>> = [["mug", "engraved-tray"], ["teapot", "kettle"]]
  for basket in baskets {
    order = on_wednesday(basket.map(item => "{prefix}{item}"), "{prefix}orkney")
    text.add(report(calendars, order, quote(calendars, order, no_stock), shows_steps))
  }

  // There are enough mugs for the first of these once more come in, and too few for the second.
  stock = Stock.from_json(calendars, renamed(example_stock_json(), prefix))
  for count in [4, 14] {
    order = on_wednesday(List.filled(count, "{prefix}mug"), "{prefix}orkney")
    text.add(report(calendars, order, quote(calendars, order, stock), shows_steps))
  }

  text
}

table NamePart    | written: Str | shown: Str {
  line_feed       | "\n"         | `\x0a`
  carriage_return | "\r"         | `\x0d`
  escape          | "\u{1b}[2J"  | `\x1b[2J`
  short_escape    | "\u{9b}2J"   | `\xc2\x9b2J`
  right_to_left   | "\u{202e}"   | `\xe2\x80\xae`
  accent          | "Zürich"     | "Zürich"
  inches          | `12" pan`    | `12" pan`
  backslash       | `a\b`        | `a\b`
  like_json       | `{"`         | `{"`
}

test "every name is shown with just its unsafe parts escaped" (parts: List<NamePart>, steps: Bool) {
  written = parts.map(each => each.written).join("")
  shown = parts.map(each => each.shown).join("")
  expect reports_with(written, steps) == reports_with("@", steps).replace("@", shown)
}

test "no name can add a line to the report, or control the terminal" (prefix: Text, steps: Bool) {
  text = reports_with(prefix, steps)
  expect text.count("\n") == reports_with("", steps).count("\n")
  expect text.char_list().all(c => c is '\n' | '\t' or not c.is_unsafe_to_print())
}
