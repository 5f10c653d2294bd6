import ./helpers { example_json, example_stock_json, minute, moment }

// Reads the example with one piece of its text replaced.
fn stock_with(good: Str, bad: Str) -> Stock {
  Stock.from_json(Shop.from_json(example_json()), example_stock_json().replace(good, bad))
}

fn error_with(good: Str, bad: Str) -> Text {
  _ = stock_with(good, bad) catch e { return "{e}" }
  "none"
}

test "a time rounds up to the minute" {
  for (written, counted) in [
    ("10:00:00Z", "10:00"),
    ("10:00:00.001Z", "10:01"),
    ("11:00:01+01:00", "10:01"),
  ] {
    mugs = stock_with("10:00:00Z", written).warehouses["leeds"]["mug"]
    expect mugs.enough_from(3, 0) == minute("2027-01-11 {counted}")
  }
}

test "names have to refer to something" {
  expect error_with("venlo", "york") == `there's no warehouse called "york"`
  expect error_with(`"leeds"`, `"york": {}, "leeds"`) == `there's no warehouse called "york"`
  expect error_with("mug", "kettle") == `leeds doesn't list "kettle"`
  expect error_with("mug", "teapot") == `venlo doesn't list "teapot"`
}

test "a field or a name can't be unknown, repeated or missing" {
  expect error_with(`"on_hand": 2`, `"onhand": 2`).ends_with("Did you mean on_hand?")
  expect error_with(`"quantity": 10`, `"quantity": 10, "from": "x"`).ends_with("isn't allowed here")
  expect error_with("venlo", "leeds").ends_with("appears twice")
  expect error_with(`"on_hand": 1 }`, `"on_hand": 1 }, "mug": { "on_hand": 1 }`)
    .ends_with("appears twice")
  expect error_with(`"on_hand": 1`, `"on_hand": 1, "on_hand": 1`).ends_with("appears twice")
  expect error_with(`"on_hand": 2,`, "").contains("on_hand")
  expect error_with(`"quantity": 10,`, "").contains("quantity")
}

test "a refusal keeps its line number, and a text that isn't JSON has no entry to name" {
  expect error_with(`"on_hand": 1`, `"dew": []`)
    == `"venlo.mug.dew": line 6: the name at column 14 isn't allowed here`

  // For a repeated or missing name, the json module gives the line of what follows the value.
  expect error_with("venlo", `l\u0065eds`) == `"leeds, line 8": appears twice`
  expect error_with("venlo", `\ud800`) == "\"\u{fffd}\": has half of a surrogate pair"
  expect stock_with(`"on_hand": 1`, "") fails StockError.bad_entry(BadEntry {
    path: "venlo.mug.on_hand",
    line: 7,
    reason: "is needed",
  })

  expect stock_with(`"on_hand": 1`, "x") fails json.Error { cause: :not_json, .. }
  expect stock_with(example_stock_json(), "[]") fails json.Error { cause: :invalid, .. }
}

test "a count has to be whole, and can't be negative" {
  for field in [`"on_hand": 2`, `"quantity": 10`] {
    name = field.cut(':').0
    expect error_with(field, "{name}: -1").ends_with("can't be negative")
    expect error_with(field, "{name}: 1.5").contains("whole")
    expect error_with(field, "{name}: 0") == "none"
    expect error_with(field, "{name}: {Int.max_value()}") == "none"
  }
}

test "a time has to be in the years 1 to 9998" {
  usual = "2027-01-11T10:00:00Z"
  for at in ["0001-01-01T00:00:00Z", "9998-12-31T23:59:00Z"] {
    expect error_with(usual, at) == "none"
  }

  for at in ["0000-12-31T23:59:59Z", "9998-12-31T23:59:01Z", "9999-12-31T00:00:00Z"] {
    expect error_with(usual, at) == `"mug" is due at leeds outside the years 1 to 9998`
  }
}

test "stock that's built in code is checked too" {
  late = ItemStock { on_hand: 0, due: [DueStock { quantity: 1, at: moment("9999-01-01 00:00") }] }
  var given = StockSettings()
  given["leeds"] = Map<Text, ItemStock>.of_pairs([("mug", late)])
  expect Stock.new(Shop.from_json(example_json()), given) fails StockError.out_of_range(
    "leeds",
    "mug",
  )
}
