import zone
import ./helpers { moment, office_hours, route_from }
import ./supply { Supply }

// "near" is a day away, and closes for the week of January 11. "far" is three days away.
fn promised(items: Parcel, ordered: Str, grouping: Grouping = :together) -> Text {
  near_hours = office_hours(["2027-01-11", "2027-01-12", "2027-01-13", "2027-01-14", "2027-01-15"])
  far_hours = office_hours()
  near_items = Map<Text, Size>.of_pairs([("mug", 30), ("lamp", 120), ("pen", 10)])
  far_items = Map<Text, Size>.of_pairs([("mug", 10), ("desk", 600)])
  stock = Map<Text, Supply>()
  both = [
    Source { warehouse: "near", preparation: near_items, stock, route: route_from(near_hours, 1) },
    Source { warehouse: "far", preparation: far_items, stock, route: route_from(far_hours, 3) },
  ]

  made = promise(both, items, grouping, moment(ordered)) else return "nothing"
  "{made.arrives} by {zone.format("%F %R", made.order_by)}"
}

test "a parcel waits for its slowest item" {
  expect promised(["mug"], "2027-01-06 14:30") == "2027-01-07 by 2027-01-06 15:30"
  expect promised(["mug", "lamp"], "2027-01-06 14:00") == "2027-01-07 by 2027-01-06 14:00"
  expect promised(["mug", "lamp"], "2027-01-06 14:01") == "2027-01-08 by 2027-01-07 14:00"
}

test "another warehouse takes over when it's quicker" {
  expect promised(["mug"], "2027-01-08 15:30") == "2027-01-11 by 2027-01-08 15:30"
  expect promised(["mug"], "2027-01-08 15:31") == "2027-01-13 by 2027-01-08 15:50"
}

test "a parcel has to come from one warehouse" {
  expect promised(["pen", "desk"], "2027-01-06 10:00") == "nothing"
}

test "a quick parcel can end the countdown before the slow one does" {
  expect promised(["desk"], "2027-01-08 14:00") == "2027-01-15 by 2027-01-11 13:00"
  expect promised(["pen", "desk"], "2027-01-08 14:00", :apart) == "2027-01-15 by 2027-01-08 15:50"
}
