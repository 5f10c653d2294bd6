import ./helpers { example_json }

test "a warehouse is a source only where it has transit days" {
  shop = Shop.from_json(example_json())
  stock = Stock.unlimited()
  expect shop.sources("standard", "orkney", none, stock).map(source => source.warehouse)
    == ["leeds", "venlo"]
  expect shop.sources("express", "london", none, stock).map(source => source.warehouse) == ["leeds"]
  expect shop.sources("express", "orkney", none, stock).is_empty()
  expect shop.sells("kettle") and not shop.sells("sofa")
}

// Returns the error for the example with one piece of its text replaced.
fn error_with(good: Str, bad: Str) -> Text {
  _ = Shop.from_json(example_json().replace(good, bad)) catch e { return "{e}" }
  "none"
}

test "names have to refer to something" {
  expect error_with("Europe/Amsterdam", "Venlo")
    == `"warehouses.venlo.time_zone": there's no time zone called "Venlo"`
  expect error_with(`"london": 1`, `"paris": 1`)
    == `"warehouses.leeds.shipping.express.transit_days.paris": `
      + `leeds ships to "paris", which isn't a destination`
  expect error_with(`        "express"`, `"drone"`)
    == `"warehouses.leeds.shipping.drone": leeds ships by "drone", which isn't a method`
}

test "every warehouse is checked, and not just the first" {
  expect error_with(`"orkney": 6`, `"paris": 6`)
    == `"warehouses.venlo.shipping.standard.transit_days.paris": `
      + `venlo ships to "paris", which isn't a destination`
}

test "a calendar that could never deliver is refused" {
  expect error_with(`["tue", "fri"]`, `["sun"]`)
    == `"destinations.orkney.delivery_days": `
      + "standard works on none of the delivery days of orkney"
  expect error_with(`["tue", "fri"]`, "[]").ends_with("must have at least one day")
  expect error_with(`[{ "days": ["mon", "tue", "wed", "thu", "fri"], "at": "20:00" }]`, "[]")
    .ends_with("must have at least one pickup")
  venlo_shift = `{ "days": ["mon", "tue", "wed", "thu", "fri"], "from": "06:00", "to": "22:00" }`
  expect error_with(venlo_shift, "").ends_with("must have at least one shift")
  expect error_with("22:00", "06:00").contains("must end after it starts")
}

test "times are whole minutes, and a shift ends by midnight" {
  expect error_with("22:00", "24:00") == "none"
  expect error_with("22:00", "02:00").ends_with("split a night shift at 24:00")
  expect error_with("22:00", "24:01").ends_with("must be a time from 00:00 to 24:00")
  expect error_with("22:00", "22:00:30").ends_with("must be a time from 00:00 to 24:00")
  expect error_with("22:00", "22:00:00.5").ends_with("must be a time from 00:00 to 24:00")
}

test "every time of day reads back as it's written" {
  for minutes in 0..=24 * 60 {
    written = json.encode(settings.HourAndMinute { minutes })
    expect json.decode<settings.HourAndMinute>(written).minutes == minutes
  }
}

test "slips that would change a promise are refused" {
  expect error_with(`"holidays"`, `"holiday"`).ends_with("Did you mean holidays?")
  expect error_with(`"teapot": 45`, `"mug": 45`).ends_with("appears twice")
  expect error_with(`"teapot": 45`, `"teapot": -45`)
    .ends_with("must be at least 0, and not too large")
  expect error_with("2027-04-27", "2027-04-31").ends_with("must be a date, such as 2026-01-02")
}

test "a time that's over its limit is refused by name, wherever it's listed" {
  example = json.decode<ShopSettings>(example_json())
  excess = each(1, 999_999_999, Size.largest() - 525_600)
  for name, warehouse in example.warehouses {
    for item, _ in warehouse.preparation_minutes {
      var given = copy example
      given.warehouses[name].preparation_minutes[item] = 525_600 + excess
      expect Shop.new(given) fails ShopError.preparation_too_long(name, item)
    }

    for method, shipping in warehouse.shipping {
      for destination, _ in shipping.transit_days {
        var given = copy example
        given.warehouses[name].shipping[method].transit_days[destination] = 365 + excess
        expect Shop.new(given) fails ShopError.transit_too_long(name, method, destination)
      }
    }
  }
}
