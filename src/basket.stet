// Counts the units in a list of items, where each mention of an item is one unit.

pub type Count = Size where it > 0

// Some units of one item.
pub data Need { item: Text, count: Count }

// Returns how often each item comes, in the order that they first do.
pub fn counts_of(items: [Text]) -> Map<Text, Count> {
  claim every item: Text {
    result.has(item) == items.has(item) and (result.get(item) else 0) == items.count_of(item)
  }

  var counts = Map<Text, Count>()
  for item in items { counts[item] = (counts.get(item) else 0) + 1 }
  counts
}

expect counts_of(["mug", "jug", "mug"]).into_list() == [("mug", 2), ("jug", 1)]
