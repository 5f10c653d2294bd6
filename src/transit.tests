import ./days { Weekday }
import ./helpers { clock_in, day, monday_to_friday, working_days }

test "a parcel waits for a day that suits both the carrier and the destination" {
  carrier = working_days(monday_to_friday)
  destination = working_days(Weekday.all, ["2027-01-08"])
  destination_clock = clock_in("UTC")
  transit = Transit { carrier, days: 2, destination, destination_clock }

  expect transit.trip(day("2027-01-06"))
    == Trip { reached: day("2027-01-08"), delivered: day("2027-01-11") }
  expect transit.last_collection(day("2027-01-11")) == day("2027-01-07")
  expect transit.last_collection(day("2027-01-10")) == day("2027-01-05")
}

test "with no transit days, a parcel can arrive on the day that it's collected" {
  weekdays = working_days(monday_to_friday)
  destination_clock = clock_in("UTC")
  transit = Transit { carrier: weekdays, days: 0, destination: weekdays, destination_clock }
  expect transit.trip(day("2027-01-06"))?.delivered == day("2027-01-06")
  expect transit.trip(day("2027-01-09"))?.delivered == day("2027-01-11")
}

test "a held parcel ends its transit as usual, and can be collected later" {
  weekdays = working_days(monday_to_friday)
  destination_clock = clock_in("UTC")
  not_before = day("2027-01-14")
  transit = Transit {
    carrier: weekdays,
    days: 2,
    destination: weekdays,
    destination_clock,
    not_before,
  }

  expect transit.trip(day("2027-01-06"))
    == Trip { reached: day("2027-01-08"), delivered: not_before }
  expect transit.trip(day("2027-01-13"))?.delivered == day("2027-01-15")
  expect transit.last_collection(not_before) == day("2027-01-12")
  expect transit.last_collection(day("2027-01-13")) is none
}
