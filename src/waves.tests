import ./helpers { day, example_json, example_stock_json, minute }
import ./shop { Shop }
import ./stock { Stock }

const now = minute("2027-01-06 14:00")

// Leeds takes two working days to London, and Venlo four.
fn with_sources(check: fn([Source])) {
  calendars = Shop.from_json(example_json())
  check(
    calendars.sources("standard", "london", none, Stock.from_json(calendars, example_stock_json()))
  )
}

fn mugs(count: Count) -> Need { Need { item: "mug", count } }

test "more units take until another warehouse or a restock can add them" {
  with_sources(sources => {
    for (count, date) in [(1, "08"), (2, "08"), (3, "12"), (4, "13"), (13, "13")] {
      expect last_arrival(sources, mugs(count), now) == day("2027-01-{date}")
    }

    expect last_arrival(sources, mugs(14), now) is none
  })
}

test "an item with no entry is never short" {
  with_sources(sources => {
    teapots = Need { item: "teapot", count: Size.largest() }
    expect last_arrival(sources, teapots, now) == day("2027-01-08")
  })
}

test "a cutoff lasts while the warehouses that are left have enough" {
  with_sources(sources => {
    for (count, last) in [(12, "2027-01-11 14:30"), (13, "2027-01-07 18:45")] {
      wave = wave_by(sources, mugs(count), now, day("2027-01-13"))
      expect wave.windows.map(window => window.units) == [12, 1]
      expect wave.last_order(sources, mugs(count), now) == minute(last)
    }
  })
}
