// Compares quotes with the model's, for random shops around the days when their clocks change.
import random
import time
import tzdata
import ./days { Weekday }
import ./helpers { moment, no_stock }
import ./model { Load, Model, is_open, units_of }
import ./promise { Promise }
import ./quote { Offer, Order, Plan, Steps, quote }
import ./settings {
  DestinationSettings, HourAndMinute, MethodSettings, PickupSettings, ShiftSettings,
  ShippingSettings, ShopSettings, WarehouseSettings,
}
import ./shop { Shop }
import ./stock { DueStock, ItemStock, Stock, StockSettings }

// Each has a time zone, and a time some days before its clocks change.
table Season        | zone: Str             | start: Str {
  spring            | "Europe/Berlin"       | "2027-03-24 00:00"
  autumn            | "America/New_York"    | "2027-11-03 00:00"
  half_hour_change  | "Australia/Lord_Howe" | "2027-03-31 00:00"
  no_midnight       | "America/Santiago"    | "2027-09-01 00:00"
  back_to_yesterday | "America/St_Johns"    | "2010-11-03 00:00"
  lost_day          | "Pacific/Apia"        | "2011-12-26 00:00"
  before_1970       | "Asia/Kathmandu"      | "1969-12-26 00:00"
}

// None of these is in alphabetical order, so that a quote can't get the settings' order by sorting.
const all_items: List<Text> = ["c", "a", "b"]
const all_methods: List<Text> = ["post", "courier"]
const all_destinations: List<Text> = ["home", "abroad"]
const all_warehouses: List<Text> = ["north", "west", "east"]

// The last two are 25 hours apart, so their dates can differ by two days.
const other_zones: List<Text> = ["UTC", "Pacific/Pago_Pago", "Pacific/Kiritimati"]

type Dice { rng: random.Rng, season: Season }

fn Dice.weekdays(edit self) -> List<Weekday> {
  Weekday.all.filter(weekday => weekday == :wed or @rng.below(3) > 0)
}

fn Dice.holidays(edit self) -> List<time.Date> {
  List.filled_by(@rng.below(5), _ => time.date(moment(@season.start) + 24h * @rng.below(14)))
}

// Times are on the half hour, so that they often tie, and many are in the small hours.
fn Dice.half_hours(edit self) -> Int {
  if @rng.below(3) == 0 { @rng.below(7) } else { @rng.below(48) }
}

fn Dice.shift(edit self) -> ShiftSettings {
  start = @half_hours()
  end = min(start + 4 + @rng.below(24), 48)
  ShiftSettings {
    days: @weekdays(),
    from: HourAndMinute { minutes: start * 30 },
    to: HourAndMinute { minutes: end * 30 },
  }
}

fn Dice.pickup(edit self) -> PickupSettings {
  minutes = (@half_hours() + @rng.below(2)) * 30
  PickupSettings { days: @weekdays(), at: HourAndMinute { minutes } }
}

fn Dice.time_zone(edit self) -> Text {
  if @rng.below(3) > 0 { @season.zone } else { other_zones[@rng.below(3)] }
}

// Returns most of the names, and now and then none of them.
fn Dice.most_of(edit self, names: [Text]) -> List<Text> { names.filter(_ => @rng.below(6) > 0) }

fn Dice.shipping(edit self) -> ShippingSettings {
  ShippingSettings {
    pickups: List.filled_by(1 + @rng.below(2), _ => @pickup()),
    transit_days: Map<Text, Size>.of(@most_of(all_destinations), name => (name, @rng.below(3))),
  }
}

fn Dice.warehouse(edit self) -> WarehouseSettings {
  var preparation_minutes = Map<Text, Size>()
  for item in all_items {
    if @rng.below(4) > 0 {
      preparation_minutes[item] = @rng.below(5) * @rng.below(5) * 15
    }
  }

  WarehouseSettings {
    time_zone: @time_zone(),
    packing_hours: List.filled_by(1 + @rng.below(2), _ => @shift()),
    holidays: @holidays(),
    preparation_minutes,
    shipping: Map.of(@most_of(all_methods), name => (name, @shipping())),
  }
}

fn Dice.method(edit self) -> MethodSettings {
  MethodSettings { working_days: @weekdays(), holidays: @holidays() }
}

fn Dice.destination(edit self) -> DestinationSettings {
  DestinationSettings { time_zone: @time_zone(), delivery_days: @weekdays(), holidays: @holidays() }
}

fn Dice.shop(edit self) -> ShopSettings {
  ShopSettings {
    methods: Map.of(all_methods, name => (name, @method())),
    destinations: Map.of(all_destinations, name => (name, @destination())),
    warehouses: Map.of(all_warehouses[..1 + @rng.below(3)], name => (name, @warehouse())),
  }
}

// Some of these are before the order, and a few are a second past the minute.
fn Dice.restock(edit self) -> DueStock {
  at = moment(@season.start) + 30m * @rng.below(10 * 48) + if @rng.below(4) == 0 { 1s } else { 0s }
  DueStock { quantity: @rng.below(4), at }
}

fn Dice.item_stock(edit self) -> ItemStock {
  ItemStock { on_hand: @rng.below(3), due: List.filled_by(@rng.below(4), _ => @restock()) }
}

fn Dice.stock(edit self, given: ShopSettings) -> StockSettings {
  Map.of(@most_of(given.warehouses.keys()), name => {
    listed = @most_of(given.warehouses[name].preparation_minutes.keys())
    (name, Map.of(listed, item => (item, @item_stock())))
  })
}

fn Dice.order(edit self, has_seconds: Bool, most_units: Int = 3) -> Order {
  Order {
    items: List.filled_by(1 + @rng.below(most_units), _ => all_items[@rng.below(3)]),
    destination: all_destinations[@rng.below(2)],
    placed: moment(@season.start) + 15m * @rng.below(6 * 96) + if has_seconds { 1s } else { 0s },
  }
}

// The model has to give the promised date now and at the cutoff, and a later one a minute after.
fn check(made: Promise?, placed: Moment, arrival: fn(Moment) -> time.Date?) {
  expect made?.arrives == arrival(placed)
  promised = made else return
  expect placed <= promised.order_by and arrival(promised.order_by) == promised.arrives
  expect arrival(promised.order_by + 1m) is some(later) and promised.arrives < later
}

fn check_shipments(slow: Model, order: Order, plan: Plan) {
  expect plan.shipments.flat_map(each => each.items).sorted() == order.items.sorted()
  expect plan.shipments.map(each => each.promise.arrives).is_sorted()
  customer = tzdata.load(slow.shop.destinations[slow.destination].time_zone) else panic("no zone")
  for each in plan.shipments {
    expect customer.to_local(each.steps.picked_up).date <= each.promise.arrives
    expect each.steps.delivered == each.promise.arrives
    if order.not_before is some(wanted) { expect wanted <= each.promise.arrives }
    expect order.placed
      <= each.steps.preparation_starts
      <= each.steps.packed
      <= each.steps.picked_up
    check_open(slow.shop.warehouses[each.warehouse], each.steps)
  }

  check_stock(slow.stock, plan)
}

// Whatever the model says, somebody is there for the first and the last minute of the work.
fn check_open(warehouse: WarehouseSettings, steps: Steps) {
  local = tzdata.load(warehouse.time_zone) else panic("no zone")
  last = if steps.preparation_minutes == 0 { steps.packed } else { steps.packed - 1m }
  expect is_open(warehouse, local, steps.preparation_starts) and is_open(warehouse, local, last)
}

// Whatever the model says, nothing is packed until its warehouse has had that many units.
fn check_stock(stock: StockSettings, plan: Plan) {
  for warehouse, entries in stock {
    for item, entry in entries {
      var taken = 0
      for each in plan.shipments {
        if each.warehouse != warehouse or not each.items.has(item) { continue }
        taken += units_of(each.items, item)
        until = if item == each.steps.slowest_item {
          each.steps.preparation_starts
        } else {
          each.steps.packed
        }

        expect taken
          <= entry.on_hand + entry.due.filter(due => due.at <= until).sum(due => due.quantity)
      }
    }
  }
}

fn loads_of(plan: Plan) -> List<Load> {
  plan.shipments.map(each => Load {
    warehouse: each.warehouse,
    items: each.items,
    steps: each.steps,
  })
}

fn check_offer(slow: Model, order: Order, offer: Offer) {
  Order { items, placed, .. } = order
  expect offer.unavailable_items == items.filter(item => not slow.is_sent(item))
  expect offer.short_items == slow.short_items(items, placed)
  check(offer.one_shipment?.promise, placed, at => slow.arrival_together(items, at))
  check(offer.several_shipments?.promise, placed, at => slow.arrival_apart(items, at))
  if offer.one_shipment is some(one) {
    check_shipments(slow, order, one)
    expect loads_of(one) == [slow.load_together(items, placed) else panic("no sender")]
  }

  several = offer.several_shipments else return
  check_shipments(slow, order, several)
  expect loads_of(several) == slow.loads_apart(items, placed)
  for each in several.shipments {
    // Its cutoff is for all the units of its items that the plan brings by then.
    by_then = several.shipments.filter(other => other.promise.arrives <= each.promise.arrives)
    units = by_then.flat_map(other => other.items).filter(item => each.items.has(item))
    check(each.promise, placed, at => slow.arrival_apart(units, at))
  }

  // The basket is only split if that gets something there sooner, or it can't go together.
  if offer.one_shipment?.promise.arrives == several.shipments[0].promise.arrives {
    expect several.shipments.size == 1
  }
}

fn check_a_quote(given: ShopSettings, entries: StockSettings, order: Order) {
  calendars = Shop.new(given)
  stock = Stock.new(calendars, entries)
  unknown = order.items.first_where(item => {
    not given.warehouses.any((_, warehouse) => warehouse.preparation_minutes.has(item))
  })

  if unknown is some(item) {
    expect quote(calendars, order, stock) fails quote.OrderError.unknown_item(item)
    return
  }

  offers = quote(calendars, order, stock)
  expect offers.map(offer => offer.method) == all_methods
  for offer in offers {
    slow = Model {
      shop: given,
      stock: entries,
      method: offer.method,
      destination: order.destination,
      not_before: order.not_before,
    }

    check_offer(slow, order, offer)
  }
}

// A run tries several shops, since few have a pickup or a shift at just the minute that matters.
test "quotes agree with the model" (season: Season, seed: u32, has_seconds: Bool) {
  set_time_limit(120s)
  var dice = Dice { rng: random.new(seed), season }
  for _ in 0..12 {
    given = dice.shop()
    check_a_quote(given, StockSettings(), dice.order(has_seconds))
  }
}

test "quotes with stock agree with the model" (season: Season, seed: u32, has_seconds: Bool) {
  set_time_limit(120s)
  var dice = Dice { rng: random.new(seed), season }
  for _ in 0..6 {
    given = dice.shop()
    entries = dice.stock(given)
    check_a_quote(given, entries, dice.order(has_seconds, most_units: 7))
  }
}

// The date may have passed, fall among the arrivals or follow them all, and may have no deliveries.
test "held quotes agree with the model" (season: Season, seed: u32, has_stock: Bool) {
  set_time_limit(120s)
  var dice = Dice { rng: random.new(seed), season }
  for _ in 0..6 {
    given = dice.shop()
    entries = if has_stock { dice.stock(given) } else { StockSettings() }
    order = dice.order(false, most_units: 5)
    not_before = time.date(order.placed + 24h * (dice.rng.below(16) - 2))
    check_a_quote(given, entries, Order { ..order, not_before })
  }
}

test "a date that's over at the destination changes nothing" (season: Season, seed: u32) {
  var dice = Dice { rng: random.new(seed), season }
  given = dice.shop()
  calendars = Shop.new(given)
  order = dice.order(false)
  usual = quote(calendars, order, no_stock) catch quote.OrderError(_) { return }
  customer = tzdata.load(given.destinations[order.destination].time_zone) else panic("no zone")
  yesterday = try customer.to_local(order.placed).date.plus_days(-1)
  expect quote(calendars, Order { ..order, not_before: yesterday }, no_stock) == usual
}

// This fails by running out of time, if any part of a quote follows the slow warehouse to the end.
test "a warehouse that's centuries too slow changes nothing" (season: Season, seed: u32) {
  var dice = Dice { rng: random.new(seed), season }
  var given = dice.shop()
  order = dice.order(false)
  usual = quote(Shop.new(given), order, no_stock) catch quote.OrderError(_) { return }

  // It has the same items and routes as another, but only packs for a minute a week. It may come
  // anywhere in the file.
  var slow = copy given.warehouses["north"]
  noon = HourAndMinute { minutes: 12 * 60 }
  slow.packing_hours = [
    ShiftSettings { days: [:wed], from: noon, to: HourAndMinute { minutes: noon.minutes + 1 } },
  ]
  for item in slow.preparation_minutes.keys() {
    slow.preparation_minutes[item] = 525_600 - 50_000 * dice.rng.below(9)
  }

  var warehouses = given.warehouses.into_list()
  warehouses.insert(dice.rng.below(warehouses.size + 1), ("slow", slow))
  given.warehouses = Map.of_pairs(warehouses)
  expect quote(Shop.new(given), order, no_stock) == usual
}
