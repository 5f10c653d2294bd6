// Counts the units in a list of items, where each mention of an item is one unit.

pub type Count = Size where it > 0

// Some units of one item.
pub data Need { item: Text, count: Count }

pub type Needs = List<Need> where it.size > 0

// The names of some items that travel together, with a mention for each unit.
pub type Parcel = List<Text> where it.size > 0

// Returns how often each item comes, in the order that they first do.
pub fn counts_of(items: [Text]) -> Map<Text, Count> {
  claim every item: Text {
    result.has(item) == items.has(item) and (result.get(item) else 0) == items.count_of(item)
  }

  var counts = Map<Text, Count>()
  for item in items { counts[item] = (counts.get(item) else 0) + 1 }
  counts
}

// Returns a need for each item, in the order that they first come.
pub fn needs_of(items: Parcel) -> Needs {
  claim every need in result {
    items.has(need.item) and need.count == items.count_of(need.item)
  }

  claim every item in items {
    any need in result { need.item == item }
  }

  counts_of(items).map((item, count) => Need { item, count })
}

expect counts_of(["mug", "jug", "mug"]).into_list() == [("mug", 2), ("jug", 1)]
