// Compares quotes with the model's, for random shops around the days when their clocks change.
import random
import time
import tzdata
import ./days { Weekday }
import ./helpers { moment, no_stock }
import ./model { Model }
import ./promise { Promise }
import ./quote { Offer, Order, Plan, quote }
import ./settings {
  DestinationSettings, HourAndMinute, MethodSettings, PickupSettings, ShiftSettings,
  ShippingSettings, ShopSettings, WarehouseSettings,
}
import ./shop { Shop }

// Each has a time zone, and a time some days before its clocks change.
table Season        | zone: Str             | start: Str {
  spring            | "Europe/Berlin"       | "2027-03-24 00:00"
  autumn            | "America/New_York"    | "2027-11-03 00:00"
  half_hour_change  | "Australia/Lord_Howe" | "2027-03-31 00:00"
  no_midnight       | "America/Santiago"    | "2027-09-01 00:00"
  back_to_yesterday | "America/St_Johns"    | "2010-11-03 00:00"
  lost_day          | "Pacific/Apia"        | "2011-12-26 00:00"
  before_1970       | "Asia/Kathmandu"      | "1969-12-26 00:00"
}

// None of these is in alphabetical order, so that a quote can't get the settings' order by sorting.
const all_items: List<Text> = ["c", "a", "b"]
const all_methods: List<Text> = ["post", "courier"]
const all_destinations: List<Text> = ["home", "abroad"]
const all_warehouses: List<Text> = ["north", "west", "east"]

// The last two are 25 hours apart, so their dates can differ by two days.
const other_zones: List<Text> = ["UTC", "Pacific/Pago_Pago", "Pacific/Kiritimati"]

type Dice { rng: random.Rng, season: Season }

fn Dice.weekdays(edit self) -> List<Weekday> {
  Weekday.all.filter(weekday => weekday == :wed or @rng.below(3) > 0)
}

fn Dice.holidays(edit self) -> List<time.Date> {
  List.filled_by(@rng.below(5), _ => time.date(moment(@season.start) + 24h * @rng.below(14)))
}

// Times are on the half hour, so that they often tie, and many are in the small hours.
fn Dice.half_hours(edit self) -> Int {
  if @rng.below(3) == 0 { @rng.below(7) } else { @rng.below(48) }
}

fn Dice.shift(edit self) -> ShiftSettings {
  start = @half_hours()
  end = min(start + 4 + @rng.below(24), 48)
  ShiftSettings {
    days: @weekdays(),
    from: HourAndMinute { minutes: start * 30 },
    to: HourAndMinute { minutes: end * 30 },
  }
}

fn Dice.pickup(edit self) -> PickupSettings {
  minutes = (@half_hours() + @rng.below(2)) * 30
  PickupSettings { days: @weekdays(), at: HourAndMinute { minutes } }
}

fn Dice.time_zone(edit self) -> Text {
  if @rng.below(3) > 0 { @season.zone } else { other_zones[@rng.below(3)] }
}

// Returns most of the names, and now and then none of them.
fn Dice.most_of(edit self, names: [Text]) -> List<Text> { names.filter(_ => @rng.below(6) > 0) }

fn Dice.shipping(edit self) -> ShippingSettings {
  ShippingSettings {
    pickups: List.filled_by(1 + @rng.below(2), _ => @pickup()),
    transit_days: Map<Text, Size>.of(@most_of(all_destinations), name => (name, @rng.below(3))),
  }
}

fn Dice.warehouse(edit self) -> WarehouseSettings {
  var preparation_minutes = Map<Text, Size>()
  for item in all_items {
    if @rng.below(4) > 0 {
      preparation_minutes[item] = @rng.below(5) * @rng.below(5) * 15
    }
  }

  WarehouseSettings {
    time_zone: @time_zone(),
    packing_hours: List.filled_by(1 + @rng.below(2), _ => @shift()),
    holidays: @holidays(),
    preparation_minutes,
    shipping: Map.of(@most_of(all_methods), name => (name, @shipping())),
  }
}

fn Dice.method(edit self) -> MethodSettings {
  MethodSettings { working_days: @weekdays(), holidays: @holidays() }
}

fn Dice.destination(edit self) -> DestinationSettings {
  DestinationSettings { time_zone: @time_zone(), delivery_days: @weekdays(), holidays: @holidays() }
}

fn Dice.shop(edit self) -> ShopSettings {
  ShopSettings {
    methods: Map.of(all_methods, name => (name, @method())),
    destinations: Map.of(all_destinations, name => (name, @destination())),
    warehouses: Map.of(all_warehouses[..1 + @rng.below(3)], name => (name, @warehouse())),
  }
}

fn Dice.order(edit self, has_seconds: Bool) -> Order {
  Order {
    items: List.filled_by(1 + @rng.below(3), _ => all_items[@rng.below(3)]),
    destination: all_destinations[@rng.below(2)],
    placed: moment(@season.start) + 15m * @rng.below(6 * 96) + if has_seconds { 1s } else { 0s },
  }
}

// The model has to give the promised date now and at the cutoff, and a later one a minute after.
fn check(made: Promise?, placed: Moment, arrival: fn(Moment) -> time.Date?) {
  expect made?.arrives == arrival(placed)
  promised = made else return
  expect placed <= promised.order_by and arrival(promised.order_by) == promised.arrives
  expect arrival(promised.order_by + 1m) is some(later) and promised.arrives < later
}

fn check_shipments(slow: Model, order: Order, plan: Plan) {
  expect plan.shipments.flat_map(each => each.items).sorted() == order.items.sorted()
  expect plan.shipments.map(each => each.promise.arrives).is_sorted()
  customer = tzdata.load(slow.shop.destinations[slow.destination].time_zone) else panic("no zone")
  for each in plan.shipments {
    expect customer.to_local(each.steps.picked_up).date <= each.promise.arrives
    expect each.warehouse == slow.sender(each.items, order.placed)
    expect each.steps == slow.steps_from(each.warehouse, each.items, order.placed)
    expect order.placed
      <= each.steps.preparation_starts
      <= each.steps.packed
      <= each.steps.picked_up
  }
}

fn check_offer(slow: Model, order: Order, offer: Offer) {
  Order { items, placed, .. } = order
  expect offer.unavailable_items
    == items.filter(item => slow.arrival_together([item], placed) is none)
  check(offer.one_shipment?.promise, placed, at => slow.arrival_together(items, at))
  check(offer.several_shipments?.promise, placed, at => slow.arrival_apart(items, at))
  if offer.one_shipment is some(one) { check_shipments(slow, order, one) }

  several = offer.several_shipments else return
  check_shipments(slow, order, several)
  expect several.shipments.map(each => each.items) == slow.parcels(items, placed)
  for each in several.shipments {
    check(each.promise, placed, at => slow.arrival_apart(each.items, at))
    for item in each.items {
      expect slow.arrival_together([item], placed) == each.promise.arrives
    }
  }

  // The basket is only split if that gets something there sooner, or it can't go together.
  if offer.one_shipment?.promise.arrives == several.shipments[0].promise.arrives {
    expect several.shipments.size == 1
  }
}

fn check_a_shop(edit dice: Dice, has_seconds: Bool) {
  given = dice.shop()
  calendars = Shop.new(given)
  order = dice.order(has_seconds)
  unknown = order.items.first_where(item => {
    not given.warehouses.any((_, warehouse) => warehouse.preparation_minutes.has(item))
  })

  if unknown is some(item) {
    expect quote(calendars, order, no_stock) fails quote.OrderError.unknown_item(item)
    return
  }

  offers = quote(calendars, order, no_stock)
  expect offers.map(offer => offer.method) == all_methods
  for offer in offers {
    slow = Model { shop: given, method: offer.method, destination: order.destination }
    check_offer(slow, order, offer)
  }
}

// A run tries several shops, since few have a pickup or a shift at just the minute that matters.
test "quotes agree with the model" (season: Season, seed: u32, has_seconds: Bool) {
  set_time_limit(120s)
  var dice = Dice { rng: random.new(seed), season }
  for _ in 0..12 { check_a_shop(edit dice, has_seconds) }
}

// This fails by running out of time, if any part of a quote follows the slow warehouse to the end.
test "a warehouse that's centuries too slow changes nothing" (season: Season, seed: u32) {
  var dice = Dice { rng: random.new(seed), season }
  var given = dice.shop()
  order = dice.order(false)
  usual = quote(Shop.new(given), order, no_stock) catch quote.OrderError(_) { return }

  // It has the same items and routes as another, but only packs for a minute a week. It may come
  // anywhere in the file.
  var slow = copy given.warehouses["north"]
  noon = HourAndMinute { minutes: 12 * 60 }
  slow.packing_hours = [
    ShiftSettings { days: [:wed], from: noon, to: HourAndMinute { minutes: noon.minutes + 1 } },
  ]
  for item in slow.preparation_minutes.keys() {
    slow.preparation_minutes[item] = 525_600 - 50_000 * dice.rng.below(9)
  }

  var warehouses = given.warehouses.into_list()
  warehouses.insert(dice.rng.below(warehouses.size + 1), ("slow", slow))
  given.warehouses = Map.of_pairs(warehouses)
  expect quote(Shop.new(given), order, no_stock) == usual
}
