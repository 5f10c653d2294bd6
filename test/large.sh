#!/bin/sh
# Runs the built program on a large shop and basket, and on waits that outlast the calendar.
set -eu

# Prints a shop with $1 warehouses, each of which has most of 2,000 items, and $2 days in transit.
# Preparation takes up to three days.
make_shop() {
  awk -v warehouses="$1" -v transit="$2" 'BEGIN {
    days = "[\"mon\",\"tue\",\"wed\",\"thu\",\"fri\"]"
    zone = "\"time_zone\":\"Europe/Berlin\""
    printf "{\"methods\":{\"post\":{\"working_days\":%s}},", days
    printf "\"destinations\":{\"home\":{%s,\"delivery_days\":%s}},\"warehouses\":{", zone, days
    for (w = 0; w < warehouses; w++) {
      printf "%s\"w%d\":{%s,", (w ? "," : ""), w, zone
      printf "\"packing_hours\":[{\"days\":%s,\"from\":\"08:00\",\"to\":\"16:00\"}],", days
      printf "\"shipping\":{\"post\":{\"pickups\":[{\"days\":%s,\"at\":\"16:00\"}],", days
      printf "\"transit_days\":{\"home\":%d}}},\"preparation_minutes\":{\"i0\":60", transit
      for (i = 1; i < 2000; i++) if (i != w + 1) printf ",\"i%d\":%d", i, (i * 7 + w) % 1440
      printf "}}"
    }
    print "}}"
  }'
}

ask() { "$PROGRAM" shop.json "$@" --to home --at 2027-01-06T09:00:00Z; }

make_shop 50 2 > shop.json
ask $(seq -f 'i%g' 0 1999) > out
grep -q 'No warehouse can send it all' out
grep -qF '(by Thu 7 Jan 08:50 CET) to have it all by Wed 13 Jan 2027' out
[ "$(grep -oE '\bi[0-9]+' out | wc -l)" -eq 2000 ]
[ "$(grep -oE '\bi[0-9]+' out | sort -u | wc -l)" -eq 2000 ]

# Once they're held, one warehouse can send all but the item that it lacks.
ask $(seq -f 'i%g' 0 1999) --not-before 2027-01-20 > out
grep -qF '(by Thu 14 Jan 08:50 CET) to have it all by Wed 20 Jan 2027' out
[ "$(grep -c ' from w.* for Wed 20 Jan 2027$' out)" -eq 2 ]

# Prints a shop that packs for one minute each weekday, and needs $1 of them for i0.
make_slow_shop() {
  make_shop 1 2 | sed -e 's/"to":"16:00"/"to":"08:01"/' -e "s/\"i0\":60/\"i0\":$1/"
}

# 20,871 weeks are exactly 400 years.
make_slow_shop $((20871 * 5)) > shop.json
ask i0 | grep -qF '(by Thu 7 Jan 08:00 CET) for Fri 8 Jan 2427'

expect_out_of_range() {
  code=0
  "$PROGRAM" shop.json i0 --to home --at "$1" 2> err || code=$?
  [ "$code" -eq 1 ]
  grep -q 'outside the years 1 to 9998' err
}

make_shop 1 365 > shop.json
expect_out_of_range 9998-01-06T09:00:00Z
make_slow_shop 525600 > shop.json
expect_out_of_range 8000-01-06T09:00:00Z

# Packing for a minute each weekday, Venlo would take centuries over a mug. That mustn't hold up the
# answer from Leeds.
sed -e 's/"mug": 15/"mug": 525600/' -e 's/"to": "22:00"/"to": "06:01"/' \
  "$(dirname "$0")/../examples/shop.json" > shop.json
timeout 30 "$PROGRAM" shop.json $(yes mug | head -20) --to london --at 2027-01-06T14:00:00Z > out
grep -qF '(by Wed 6 Jan 14:30 GMT) for Fri 8 Jan 2027' out

# Nor must it when Leeds has to wait for more mugs.
echo '{"leeds": {"mug": {"on_hand": 2, "due": [{"quantity": 18, "at": "2027-01-11T10:00:00Z"}]}}}' \
  > stock.json
timeout 30 "$PROGRAM" shop.json $(yes mug | head -20) --to london --at 2027-01-06T14:00:00Z \
  --stock stock.json > out
grep -qF '18 x mug from leeds: order within 120 h 30 min (by Mon 11 Jan 14:30 GMT) for Wed 13' out

# Each of 50 warehouses gets one i0 a year for a century, so 5,000 of them take as many shipments.
make_shop 50 2 > shop.json
awk 'BEGIN {
  for (w = 0; w < 50; w++) {
    printf "%s\"w%d\":{\"i0\":{\"on_hand\":0,\"due\":[", (w ? "," : "{"), w
    for (year = 2127; year > 2027; year--) {
      printf "%s{\"quantity\":1,\"at\":\"%d-01-06T09:00:00Z\"}", (year < 2127 ? "," : ""), year
    }
    printf "]}}"
  }
  print "}"
}' > stock.json
ask $(yes i0 | head -5000) --stock stock.json > out
grep -qF '(by Mon 6 Jan 15:00 CET) to have it all by Wed 8 Jan 2127' out
[ "$(grep -c '^    i0 from w49:' out)" -eq 100 ]
[ "$(grep -c '^    i0 from' out)" -eq 5000 ]
ask $(yes i0 | head -5001) --stock stock.json | grep -qF 'Not enough i0: 5000 of 5001.'

# Held for as long as they can be, they take one shipment from each warehouse.
ask $(yes i0 | head -5000) --stock stock.json --not-before 9998-12-31 > out
[ "$(grep -c '^    100 x i0 from .*(by Tue 29 Dec 15:00 CET) for Thu 31 Dec 9998$' out)" -eq 50 ]
