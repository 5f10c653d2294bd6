// Words a quote for people, or writes it as JSON. For people, cutoffs are shown on the customer's
// clock, and steps on the warehouse's.
import json
import system
import time
import zone
import ./basket { counts_of }
import ./promise { Promise }
import ./quote { Offer, Order, Plan, Shipment }
import ./shop { Shop }

// `offers` has to be the quote for this shop and this order.
pub fn report(shop: Shop, order: Order, offers: [Offer], shows_steps: Bool) -> Text {
  var page = Page { shop, order, shows_steps }
  for offer in offers { page.add_offer(offer) }
  page.text
}

// JSON itself only escapes the characters below U+0020, and others can control a terminal too.
// They can only be inside a string, where an escape means the same.
pub fn json_report(offers: List<Offer>) -> Text {
  written = json.pretty(json.encode(offers))
  var text = ""
  for c in written.chars {
    if c != '\n' and c.is_unsafe_to_print() {
      for unit in "{c}".to_utf16() { text.add("\\u{unit.hex(4)}") }
    } else {
      text.push_char(c)
    }
  }

  text + "\n"
}

type Page { shop: read Shop, order: read Order, shows_steps: Bool, text: Text = "" }

// Every line comes through here, so no name can break its line or control the terminal.
fn Page.add_line(edit self, depth: Size, line: Str) {
  @text.add("{"  ".repeat(depth)}{escaped(line)}\n")
}

// Escapes text as error messages do. The space stops a harmless `{"` at its start from being
// escaped too, which only a log needs.
fn escaped(text: Str) -> Text { "{system.unquoted_line(" {text}")}"[1..] }

fn Page.add_offer(edit self, offer: Offer) {
  @add_line(0, offer.method)
  if not offer.unavailable_items.is_empty() {
    @add_line(1, "Can't send {listed(offer.unavailable_items)} to {@order.destination}.")
  }

  for short in offer.short_items {
    @add_line(1, "Not enough {short.item}: {short.available} of {short.wanted}.")
  }

  several = offer.several_shipments else return
  if offer.one_shipment is some(one) {
    @add_plan(one, "In one shipment")

    // A split that gains nothing isn't worth showing.
    if several.shipments.size == 1 and several.promise == one.promise { return }
  } else {
    @add_line(1, "No warehouse can send it all in one shipment.")
  }

  @add_plan(several, "As items are ready")
}

fn Page.add_plan(edit self, plan: Plan, title: Str) {
  goal = if plan.shipments.size == 1 { "for" } else { "to have it all by" }
  @add_line(1, "{title}: {@countdown(plan.promise)} {goal} {day(plan.promise.arrives)}")
  for shipment in plan.shipments {
    contents = "{listed(shipment.items)} from {shipment.warehouse}"
    if plan.shipments.size == 1 {
      @add_line(2, contents)
    } else {
      @add_line(2, "{contents}: {@countdown(shipment.promise)} for {day(shipment.promise.arrives)}")
    }

    if @shows_steps { @add_steps(shipment) }
  }
}

fn Page.countdown(self, made: Promise) -> Text {
  place = @shop.destinations.get(@order.destination) else panic("the order was quoted")
  left = (made.order_by - @order.placed).seconds() / 60
  when = if left == 0 { "now" } else { "within {length(left)}" }
  "order {when} (by {place.clock.zone.format(time_format, made.order_by)})"
}

fn Page.add_steps(edit self, shipment: Shipment) {
  warehouse = @shop.warehouses.get(shipment.warehouse) else panic("the order was quoted")
  local = warehouse.hours.clock.zone
  steps = shipment.steps
  work = "{length(steps.preparation_minutes)} of packing hours for {steps.slowest_item}"
  if steps.in_stock is some(at) { @add_step("in stock", local.format(time_format, at)) }
  @add_step("started", "{local.format(time_format, steps.preparation_starts)}, needing {work}")
  @add_step("packed", local.format(time_format, steps.packed))
  @add_step("picked up", local.format(time_format, steps.picked_up))
  transit = steps.transit_days.with_noun("working day", "working days")
  @add_step("in transit", "for {transit}, until {day(steps.transit_ends)}")
  wait = if @order.not_before is some(wanted) and steps.transit_ends < wanted {
    ", held for the customer"
  } else if steps.transit_ends < steps.delivered {
    ", the next delivery day"
  } else {
    ""
  }

  @add_step("delivered", "{day(steps.delivered)}{wait}")
}

fn Page.add_step(edit self, name: Str, detail: Str) { @add_line(3, "{name.pad_end(12)}{detail}") }

// Shows a repeated item once, where it first comes.
fn listed(items: [Text]) -> Text {
  counts_of(items)
    .map((item, count) => if count == 1 { item } else { "{count} x {item}" })
    .join(", ")
}

const time_format = "%a %-d %b %H:%M %Z"

fn day(date: time.Date) -> Text { zone.format("%a %-d %b %Y", date.start_of_day()) }

fn length(minutes: Int) -> Text {
  if minutes < 60 { return "{minutes} min" }
  if minutes % 60 == 0 { "{minutes / 60} h" } else { "{minutes / 60} h {minutes % 60} min" }
}

expect [0, 59, 60, 1501].map(length) == ["0 min", "59 min", "1 h", "25 h 1 min"]
