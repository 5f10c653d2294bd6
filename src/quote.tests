import zone
import ./helpers {
  date, day, example_json, example_stock_json, moment, no_mugs_at_leeds, no_stock, one_due,
}
import ./settings { ShopSettings }

// Quotes the sample shop, or a changed copy of it. January 6, 2027 is a Wednesday. The stock is
// loaded against the sample as it stands, so a changed shop is one that has changed since.
fn offers(
  items: List<Text>,
  to: Str = "london",
  at: Str = "2027-01-06 14:00",
  not_before: Str? = none,
  stock: Str = "\{}",
  shop: Str = example_json(),
) -> List<Offer> {
  order = Order { items, destination: to, placed: moment(at), not_before: not_before.map(date) }
  quote(Shop.from_json(shop), order, Stock.from_json(Shop.from_json(example_json()), stock))
}

fn summary(made: Promise?) -> Text {
  if made is some(it) { "{it.arrives} by {zone.format("%F %R", it.order_by)}" } else { "nothing" }
}

fn split_of(offer: Offer) -> List<Text> {
  plan = offer.several_shipments else return []
  plan.shipments.map(
    each => "{each.items.join("+")} from {each.warehouse}: {summary(each.promise)}"
  )
}

test "order within two hours for delivery on Thursday" {
  [standard, express] = offers(["mug"]) else panic("two methods")
  expect standard.method == "standard" and express.method == "express"
  expect summary(standard.one_shipment?.promise) == "2027-01-08 by 2027-01-06 14:30"
  expect summary(express.one_shipment?.promise) == "2027-01-07 by 2027-01-06 16:00"
}

test "each method goes by its own carrier's working days" {
  // Only express works on Saturdays.
  [standard, express] = offers(["mug"], at: "2027-01-08 14:00") else panic("two methods")
  expect summary(standard.one_shipment?.promise) == "2027-01-12 by 2027-01-08 14:30"
  expect summary(express.one_shipment?.promise) == "2027-01-09 by 2027-01-08 16:00"
}

test "the steps follow the slowest item, over a weekend and to an island" {
  plan = try offers(["mug", "engraved-tray"], to: "orkney", at: "2027-01-07 18:00")[0].one_shipment
  expect plan.shipments.map(each => each.warehouse) == ["leeds"]
  expect plan.shipments[0].steps == Steps {
    slowest_item: "engraved-tray",
    preparation_minutes: 960,
    preparation_starts: moment("2027-01-08 08:00"),
    packed: moment("2027-01-11 12:00"),
    picked_up: moment("2027-01-11 15:00"),
    transit_days: 4,
    transit_ends: date_of(day("2027-01-15")),
    delivered: date_of(day("2027-01-15")),
  }

  expect summary(plan.promise) == "2027-01-15 by 2027-01-08 11:00"
}

test "a second after the cutoff is too late" {
  shop = Shop.from_json(example_json())
  order = Order { items: ["mug"], destination: "london", placed: moment("2027-01-06 16:00") + 1s }
  expect summary(quote(shop, order, no_stock)[1].one_shipment?.promise)
    == "2027-01-08 by 2027-01-07 16:00"
}

test "there's no single shipment unless one warehouse can send everything" {
  expect offers(["teapot", "kettle"])[0].one_shipment is none
  expect offers(["mug"], to: "orkney")[1].one_shipment is none
}

test "an order that can't be quoted says why" {
  expect offers([]) fails OrderError.empty_basket
  expect offers(["mug", "sofa"]) fails OrderError.unknown_item("sofa")
  expect offers(["mug"], to: "paris") fails OrderError.unknown_destination("paris")
  expect offers(["mug"], at: "0000-01-06 14:00") fails OrderError.out_of_range
  expect offers(["mug"], at: "9998-12-30 23:00") fails OrderError.out_of_range
  expect offers(["teapot", "kettle"], at: "9998-12-30 23:00") fails OrderError.out_of_range
}

test "several shipments let the quick items go ahead" {
  expect split_of(offers(["engraved-tray", "kettle", "mug", "teapot", "mug"])[0]) == [
    "mug+teapot+mug from leeds: 2027-01-08 by 2027-01-06 14:15",
    "engraved-tray from leeds: 2027-01-12 by 2027-01-07 08:00",
    "kettle from venlo: 2027-01-12 by 2027-01-06 18:00",
  ]
}

test "a split order's own promise is for the day when everything is there" {
  offer = offers(["mug", "engraved-tray"])[0]
  expect summary(offer.several_shipments?.promise) == "2027-01-12 by 2027-01-07 08:00"
  expect offer.one_shipment?.promise == offer.several_shipments?.promise
}

test "items that can arrive together from one warehouse aren't split" {
  // With the same transit time, either warehouse can send the mug, but only the second the kettle.
  shop = example_json().replace(`"london": 4`, `"london": 2`)
  plan = try offers(["mug", "kettle"], at: "2027-01-06 10:00", shop: shop)[0].several_shipments
  expect plan.shipments.map(each => each.warehouse) == ["venlo"]
}

test "on a tie, the steps show the first warehouse in the shop's file" {
  // With the same transit time, both warehouses get the mug there on Friday.
  var given = json.decode<ShopSettings>(example_json().replace(`"london": 4`, `"london": 2`))
  order = Order { items: ["mug"], destination: "london", placed: moment("2027-01-06 10:00") }
  for first in ["leeds", "venlo"] {
    offer = quote(Shop.new(given), order, no_stock)[0]
    for plan in [try offer.one_shipment, try offer.several_shipments] {
      expect plan.shipments.map(each => each.warehouse) == [first]

      // The cutoff is Venlo's either way, since its pickup is later.
      expect summary(plan.promise) == "2027-01-08 by 2027-01-06 18:45"
    }

    given.warehouses = Map.of_pairs(given.warehouses.into_list().reversed())
  }
}

test "a method names the items that it can't send" {
  express = offers(["mug", "kettle"])[1]
  expect express.unavailable_items == ["kettle"]
  expect express.one_shipment is none and express.several_shipments is none
}

test "the last day of 9998 can be quoted like any other" {
  // It's a Thursday.
  shop = example_json().replace(`"london": 1`, `"london": 0`).replace(`"london": 2`, `"london": 0`)
  for placed in ["9998-12-30 23:00", "9998-12-31 10:00"] {
    expect summary(offers(["mug"], at: placed, shop: shop)[0].one_shipment?.promise)
      == "9998-12-31 by 9998-12-31 14:30"
  }
}

// Quotes a teapot from Leeds to London by the standard method, with both moved to other time zones.
// It's ordered on Wednesday, January 6, in time for that day's pickup.
fn teapot_between(origin: Str, destination: Str, pickup: Str, transit_days: Size) -> Text {
  var given = json.decode<ShopSettings>(example_json().replace("15:00", pickup))
  given.warehouses["leeds"].time_zone = origin
  given.warehouses["leeds"].shipping["standard"].transit_days["london"] = transit_days
  given.destinations["london"].time_zone = destination
  order = Order { items: ["teapot"], destination: "london", placed: moment("2027-01-06 14:00") }
  summary(quote(Shop.new(given), order, no_stock)[0].one_shipment?.promise)
}

test "a parcel isn't promised for a day that's over when it's collected" {
  // Wednesday's pickup is at 08:00 on Thursday in Tokyo.
  expect teapot_between("America/Los_Angeles", "Asia/Tokyo", "15:00", 0)
    == "2027-01-07 by 2027-01-06 22:15"

  // A pickup at 24:00 on Wednesday gets it there no sooner than Thursday, and one at 23:59 can.
  expect teapot_between("UTC", "UTC", "24:00", 0) == "2027-01-07 by 2027-01-06 16:15"
  expect teapot_between("UTC", "UTC", "23:59", 0) == "2027-01-06 by 2027-01-06 16:15"

  // Even a day in transit isn't always enough. Wednesday's pickup is at 00:30 on Friday there.
  expect teapot_between("Pacific/Pago_Pago", "Pacific/Kiritimati", "23:30", 1)
    == "2027-01-08 by 2027-01-07 03:15"
}

test "a parcel that goes west still counts its transit days from the warehouse's date" {
  // Thursday's pickup is at 22:00 on Wednesday in Los Angeles.
  expect teapot_between("Asia/Tokyo", "America/Los_Angeles", "15:00", 0)
    == "2027-01-07 by 2027-01-07 05:15"
}

test "short items are in the basket's order, each of them once" {
  stock =
    `{"leeds": {"mug": {"on_hand": 1}, "teapot": {"on_hand": 0}}, "venlo": {"mug": {"on_hand": 0}}}`
  offer = offers(["teapot", "mug", "kettle", "mug", "teapot"], stock: stock)[0]
  expect offer.short_items == [
    ShortItem { item: "teapot", wanted: 2, available: 0 },
    ShortItem { item: "mug", wanted: 2, available: 1 },
  ]
  expect offer.one_shipment is none and offer.several_shipments is none
}

test "the units that come first in the basket go first" {
  items: List<Text> = ["mug", "mug", "kettle", "teapot", "mug"]
  plan = try offers(items, stock: example_stock_json())[0].several_shipments
  expect plan.shipments.map(each => each.items.join("+")) == ["mug+mug+teapot", "kettle+mug"]
}

test "items that are packed at the same minute tie, and the first in the basket is named" {
  // The tray is packed at noon on Friday.
  for items in [["teapot", "engraved-tray"], ["engraved-tray", "teapot"]] {
    due = one_due("leeds", "teapot", "2027-01-08T11:15:00Z")
    offer = offers(items.map(item => "{item}"), stock: due)[0]
    expect (try offer.one_shipment).shipments[0].steps.slowest_item == items[0]
  }
}

test "of equally slow items, a split's shipment names the one that comes first in it" {
  // The teapot and the second mug are both packed at 10:45 on Monday.
  stock = `{"venlo": {"mug": {"on_hand": 0}}, "leeds": {`
    + `"mug": {"on_hand": 1, "due": [{"quantity": 1, "at": "2027-01-11T10:15:00Z"}]},`
    + `"teapot": {"on_hand": 0, "due": [{"quantity": 1, "at": "2027-01-11T10:00:00Z"}]}}}`
  plan = try offers(["mug", "teapot", "mug"], stock: stock)[0].several_shipments
  expect plan.shipments.map(each => each.items.join("+")) == ["mug", "teapot+mug"]
  expect plan.shipments[1].steps.slowest_item == "teapot"
}

test "stock that's due in the order's own minute isn't waited for" {
  for (at, in_stock) in [("14:00", none), ("14:01", some(moment("2027-01-06 14:01")))] {
    due = one_due("leeds", "teapot", "2027-01-06T{at}:00Z")
    offer = offers(["teapot"], stock: due)[0]
    expect (try offer.one_shipment).shipments[0].steps.in_stock == in_stock
  }
}

// This fails by running out of time, if a quote goes through the years in between.
test "stock may be due thousands of years from now, but has to arrive by 9998" {
  due = one_due("leeds", "teapot", "9000-01-08T09:00:00Z")
  offer = offers(["mug", "teapot", "engraved-tray"], stock: due)[0]
  expect summary(offer.one_shipment?.promise) == "9000-01-10 by 9000-01-07 08:00"
  expect offer.several_shipments?.promise == offer.one_shipment?.promise
  too_late = one_due("leeds", "teapot", "9998-12-31T09:00:00Z")
  expect offers(["teapot"], stock: too_late) fails OrderError.out_of_range
}

test "stock is refused once its warehouse is renamed" {
  shop = example_json().replace("leeds", "Leeds")
  stock = no_mugs_at_leeds
  expect offers(["mug"], stock: stock, shop: shop) fails OrderError.unknown_warehouse("leeds")
}

test "a sold-out item isn't short once it's renamed" {
  cups = offers(["cup"], stock: no_mugs_at_leeds, shop: example_json().replace("mug", "cup"))
  expect cups.map(each => each.one_shipment?.promise.arrives)
    == [date("2027-01-08"), date("2027-01-07")]
  for offer in cups {
    expect (try offer.one_shipment).shipments[0].warehouse == "leeds"
  }
}

test "each warehouse that the stock names is checked, whatever is ordered" {
  stock = Stock.from_json(Shop.from_json(example_json()), `{"leeds": {}, "venlo": {}}`)
  gone = each("leeds", "venlo")
  var given = json.decode<ShopSettings>(example_json())
  _ = given.warehouses.swap_remove(gone)
  order = Order { items: ["teapot"], destination: "london", placed: moment("2027-01-06 14:00") }
  expect quote(Shop.new(given), order, stock) fails OrderError.unknown_warehouse(gone)
}

test "stock still counts in a shop that has changed in another way" {
  stock = no_mugs_at_leeds
  holiday = example_json().replace(`"2027-04-27"`, `"2027-04-27", "2027-01-06"`)
  [standard, express] = offers(["mug"], stock: stock, shop: holiday) else panic("two methods")
  expect split_of(standard) == ["mug from venlo: 2027-01-13 by 2027-01-07 18:45"]
  expect express.short_items == [ShortItem { item: "mug", wanted: 1, available: 0 }]

  // The stock doesn't name Venlo, and an item that Leeds no longer lists can't come from there.
  expect offers(["mug"], stock: stock, shop: example_json().replace("venlo", "Venlo"))[1] == express
  unlisted = example_json().replace(`"mug": 30,`, "")
  expect offers(["mug"], stock: stock, shop: unlisted)[1].unavailable_items == ["mug"]
}

test "a parcel that would come sooner is held, and any other keeps its date" {
  [standard, express] =
    offers(["mug", "engraved-tray"], not_before: "2027-01-11") else panic("two methods")
  expect summary(standard.one_shipment?.promise) == "2027-01-12 by 2027-01-07 08:00"
  expect split_of(standard) == [
    "mug from leeds: 2027-01-11 by 2027-01-07 14:30",
    "engraved-tray from leeds: 2027-01-12 by 2027-01-07 08:00",
  ]
  expect summary(express.one_shipment?.promise) == "2027-01-11 by 2027-01-07 13:00"
  expect express.several_shipments == express.one_shipment
}

test "held units are grouped like any others that arrive on the same day" {
  mugs: List<Text> = ["mug", "mug", "mug", "mug"]
  expect split_of(offers(mugs, not_before: "2027-01-14", stock: example_stock_json())[0])
    == ["mug+mug+mug+mug from leeds: 2027-01-14 by 2027-01-12 14:30"]
  expect split_of(offers(mugs, not_before: "2027-01-12", stock: example_stock_json())[0]) == [
    "mug+mug from leeds: 2027-01-12 by 2027-01-06 18:45",
    "mug from venlo: 2027-01-12 by 2027-01-06 18:45",
    "mug from leeds: 2027-01-13 by 2027-01-11 14:30",
  ]
}

test "a parcel that's wanted on a day with no deliveries comes on the next one that has them" {
  // Only express works on Saturdays, and neither on Sundays.
  expect offers(["mug"], not_before: "2027-01-16").map(each => summary(each.one_shipment?.promise))
    == ["2027-01-18 by 2027-01-14 14:30", "2027-01-16 by 2027-01-15 16:00"]

  // Express works over Easter, but London takes no deliveries on the Friday or the Monday.
  expect offers(["mug"], not_before: "2027-03-26").map(each => each.one_shipment?.promise.arrives)
    == [date("2027-03-30"), date("2027-03-27")]

  // Orkney takes them on Tuesdays and Fridays.
  expect summary(offers(["mug"], to: "orkney", not_before: "2027-01-13")[0].one_shipment?.promise)
    == "2027-01-15 by 2027-01-11 14:30"
}

test "a date that has passed changes nothing" {
  usual = offers(["mug", "engraved-tray"])
  for not_before in ["0000-01-01", "2026-12-01", "2027-01-06"] {
    expect offers(["mug", "engraved-tray"], not_before: not_before) == usual
  }
}

test "a parcel may be held for thousands of years, but has to arrive by 9998" {
  // The last day of 9998 is a Thursday, when Orkney takes no deliveries.
  expect summary(offers(["mug"], not_before: "9998-12-31")[0].one_shipment?.promise)
    == "9998-12-31 by 9998-12-29 14:30"
  expect offers(["mug"], to: "orkney", not_before: "9998-12-31") fails OrderError.out_of_range
  expect offers(["mug"], not_before: "9999-01-01") fails OrderError.out_of_range

  // With no plan, there's no arrival to refuse.
  sold_out = `{"leeds": {"teapot": {"on_hand": 0}}}`
  expect offers(["teapot"], not_before: "9999-01-01", stock: sold_out)
    .all(each => each.short_items.size == 1)
}
