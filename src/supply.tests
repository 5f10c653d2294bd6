const mugs = Supply.new(2, [
  Restock { quantity: 5, at: 300 },
  Restock { quantity: 0, at: 50 },
  Restock { quantity: 1, at: 100 },
  Restock { quantity: 2, at: 100 },
])

test "units count from the minute that they're due, in whatever order they're listed" {
  expect [99, 100, 299, 300].map(minute => mugs.available(20, minute)) == [2, 5, 5, 10]
  expect mugs.available(4, 300) == 4
  expect [2, 3, 5, 6, 10].map(wanted => mugs.enough_from(wanted, 0)) == [0, 100, 100, 300, 300]
  expect mugs.enough_from(11, 0) is none
}

test "what was due in the past has arrived" { expect mugs.enough_from(5, 200) == 200 }

test "the largest quantities don't overflow" {
  most = Restock { quantity: Int.max_value(), at: 100 }
  plenty = Supply.new(1, [most, most])
  expect plenty.available(1000, 100) == 1000 and plenty.enough_from(1000, 0) == 100
}
