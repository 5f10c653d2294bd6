// Spoils each entry of the sample files in turn, and checks that the refusal says where it is.
import json
import ./helpers { example_json, example_stock_json, renamed }
import ./shop { Shop }
import ./stock { Stock }

// A JSON value with one fault, and the way down to that.
data Spoiled { text: Text, path: Text = "" }

const needed_fields = "methods destinations warehouses working_days time_zone delivery_days "
  + "packing_hours preparation_minutes shipping pickups transit_days days from to at on_hand quantity"

fn with_part(parts: [Text], at: Size, changed: [Text]) -> Text {
  (parts[..at] + changed + parts[at + 1..]).join(", ")
}

// `numbers` are those that the file has no place for.
fn spoilings(node: json.Node, numbers: [Int]) -> List<Spoiled> {
  var found: List<Spoiled> = [Spoiled { text: "true" }, Spoiled { text: "null" }]
  match node.value() {
    :text(_) => found.push(Spoiled { text: `"Mars"` })
    :number(_) => found += numbers.map(number => Spoiled { text: "{number}" })
    :list(items) => found += list_spoilings(items.list(), numbers)
    :object(members) => found += object_spoilings(members.list(), numbers)
    else => panic("the samples have no other values")
  }

  found
}

fn list_spoilings(items: [json.Node], numbers: [Int]) -> List<Spoiled> {
  parts = items.map(item => item.json())
  var found = List<Spoiled>()
  for at, item in items {
    for inner in spoilings(item, numbers) {
      text = "[{with_part(parts, at, [inner.text])}]"
      found.push(Spoiled { text, path: "[{at}]{inner.path}" })
    }
  }

  found
}

fn object_spoilings(members: [json.Member], numbers: [Int]) -> List<Spoiled> {
  parts = members.map(member => "{json.quote(member.name)}: {member.value.json()}")
  var found = List<Spoiled>()
  for at, member in members {
    name = member.name
    for inner in spoilings(member.value, numbers) {
      text = with_part(parts, at, ["{json.quote(name)}: {inner.text}"])
      found.push(Spoiled { text, path: ".{name}{inner.path}" })
    }

    found.push(Spoiled { text: with_part(parts, at, [parts[at], parts[at]]), path: ".{name}" })
    found.push(Spoiled { text: with_part(parts, at, [parts[at], `"odd": true`]), path: ".odd" })
    if needed_fields.words().has(name) {
      found.push(Spoiled { text: with_part(parts, at, []), path: ".{name}" })
    }
  }

  found.map(each => Spoiled { ..each, text: "\{{each.text}}" })
}

fn check_refusals(source: Str, numbers: [Int], message: fn(Str) -> Text) {
  for spoiled in spoilings(json.parse(source).root(), numbers) {
    if spoiled.path.is_empty() { continue }
    expect message(spoiled.text).starts_with("\"{spoiled.path[1..]}\": ")
  }
}

fn check_both_files(prefix: Str) {
  shop_json = renamed(example_json(), prefix)
  check_refusals(shop_json, [-1, 999_999_999], text => {
    _ = Shop.from_json(text) catch e { return "{e}" }
    "none"
  })

  calendars = Shop.from_json(shop_json)
  check_refusals(renamed(example_stock_json(), prefix), [-1], text => {
    _ = Stock.from_json(calendars, text) catch e { return "{e}" }
    "none"
  })
}

test "a refusal has the way to its entry, with names that are long or look like JSON" {
  check_both_files(each("", `12" pan`, `a\`, `": {"a": [1, 2]}, `, "\n\u{1b}", "long ".repeat(250)))
}

test "a refusal has the way to its entry, with any names" (prefix: Text) {
  set_time_limit(120s)
  check_both_files(prefix)
}
