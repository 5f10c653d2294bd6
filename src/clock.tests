import ./helpers { clock_in, day, minute, moment }

test "the supported years are 1 to 9998" {
  expect "{date_of(first_day)} {date_of(last_day)}" == "0001-01-01 9998-12-31"
  expect minute_from(moment_of(first_minute) - 1us) is none
  expect minute_from(moment_of(last_minute) + 1us) is none
}

test "part of a minute counts as the next one" {
  expect minute_from(moment("2027-01-06 14:00")) == minute("2027-01-06 14:00")
  expect minute_from(moment("2027-01-06 14:00") + 1us) == minute("2027-01-06 14:01")
  expect minute_from(moment("1969-12-31 23:58") + 30s) == minute("1969-12-31 23:59")
}

test "a wall clock shows the local day and time" {
  expect clock_in("Asia/Kathmandu").read(minute("2027-01-06 20:00"))
    == Reading { day: day("2027-01-07"), time: 60 + 45 }

  // Liberia was 44 minutes and 30 seconds behind UTC, so this is 11:15:30.
  expect clock_in("Africa/Monrovia").read(minute("1970-06-01 12:00")).time == 11 * 60 + 15
}

test "a clock is steady until midnight, or until it's changed" {
  berlin = clock_in("Europe/Berlin")
  expect berlin.steady_until(minute("2027-01-06 14:00")) == minute("2027-01-06 23:00")
  expect berlin.steady_until(minute("2027-03-28 00:10")) == minute("2027-03-28 01:00")
}

test "a time that's skipped or shown twice is taken at its earliest" {
  berlin = clock_in("Europe/Berlin")
  expect berlin.instant(day("2027-07-01"), 16 * 60) == minute("2027-07-01 14:00")
  expect berlin.instant(day("2027-07-01"), 24 * 60) == minute("2027-07-01 22:00")
  expect berlin.instant(day("2027-03-28"), 150) == minute("2027-03-28 00:30")
  expect berlin.instant(day("2027-10-31"), 150) == minute("2027-10-31 00:30")
}
