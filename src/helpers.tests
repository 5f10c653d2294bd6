// What several modules' tests share: times written as text, a simple route and the sample files.
import json
import time
import tzdata
import ./clock { Day, Minute, WallClock }
import ./days { Weekday, WorkingDays }
import ./packing { PackingHours, Shift }
import ./pickups { Pickups, WeeklyPickup }
import ./route { Route }
import ./stock { Stock }
import ./transit { Transit }

pub fn date(text: Str) -> time.Date { time.Date.parse(text) else panic("not a date") }

pub fn day(text: Str) -> Day { date(text).day_number() }

// Reads a time in UTC, such as "2027-01-06 14:00".
pub fn moment(text: Str) -> Moment {
  time.parse("{text.replace(" ", "T")}:00Z") else panic("not a time")
}

pub fn minute(text: Str) -> Minute { moment(text).seconds() / 60 }

pub fn clock_in(name: Str) -> WallClock {
  WallClock { zone: tzdata.load(name) else panic("not a time zone") }
}

pub const monday_to_friday: List<Weekday> = [:mon, :tue, :wed, :thu, :fri]

pub fn working_days(weekdays: [Weekday], holidays: [Str] = []) -> WorkingDays {
  WorkingDays { weekdays, holidays: Set.of(holidays.map(holiday => Int(day(holiday)))) }
}

// A warehouse in London that packs from 09:00 to 12:00 and from 13:00 to 17:00 on weekdays.
pub fn office_hours(holidays: [Str] = []) -> PackingHours {
  PackingHours {
    clock: clock_in("Europe/London"),
    shifts: [
      Shift { weekdays: monday_to_friday, from: 13 * 60, to: 17 * 60 },
      Shift { weekdays: monday_to_friday, from: 9 * 60, to: 12 * 60 },
    ],
    holidays: working_days([], holidays).holidays,
  }
}

const at_four: List<WeeklyPickup> = [WeeklyPickup { weekdays: monday_to_friday, at: 16 * 60 }]
const every_weekday = working_days(monday_to_friday)

// A route whose carrier works on weekdays, collects at 16:00, and takes `days` in transit.
pub fn route_from(
  hours: PackingHours,
  days: Size,
  destination: WorkingDays = every_weekday,
) -> Route {
  pickups = Pickups {
    clock: hours.clock,
    weekly: at_four,
    warehouse_holidays: hours.holidays,
    carrier_holidays: every_weekday.holidays,
  }

  transit = Transit { carrier: every_weekday, days, destination, destination_clock: hours.clock }
  Route { hours, pickups, transit }
}

const example_bytes: [u8] = embed "../examples/shop.json"

pub fn example_json() -> Text { example_bytes.utf8_lossy() }

const example_stock_bytes: [u8] = embed "../examples/stock.json"

// Leeds has 2 mugs, and 10 more on Monday, January 11. Venlo has 1.
pub fn example_stock_json() -> Text { example_stock_bytes.utf8_lossy() }

pub const no_stock = Stock.unlimited()

// Stock in which a warehouse has none of an item, and one is due at a time such as
// "2027-01-08T11:15:00Z".
pub fn one_due(warehouse: Str, item: Str, at: Str) -> Text {
  `{"WAREHOUSE": {"ITEM": {"on_hand": 0, "due": [{"quantity": 1, "at": "TIME"}]}}}`
    .replace("WAREHOUSE", warehouse)
    .replace("ITEM", item)
    .replace("TIME", at)
}

pub const no_mugs_at_leeds = `{"leeds": {"mug": {"on_hand": 0}}}`

// Puts `prefix` before every name in one of the sample files.
pub fn renamed(take source: Text, prefix: Str) -> Text {
  for name in "standard express london orkney leeds venlo mug teapot engraved-tray kettle".words() {
    source = source.replace(json.quote(name), json.quote("{prefix}{name}"))
  }

  source
}
