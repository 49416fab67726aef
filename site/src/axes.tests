expect levels(0) == [0, 100]
expect levels(60_000) == [0, 20_000, 40_000, 60_000, 80_000]
expect levels(105_000) == [0, 50_000, 100_000, 150_000]

test "there are a few levels, and the top one is over the highest cost" (highest: u32) {
  found = levels(Int(highest))
  expect 2 <= found.size <= 6 and found[found.size - 1] > Int(highest)
}

test "each busy day has a column to itself, and no day is skipped or repeated" (numbers: List<u8>) {
  busy_days = numbers.map(number => Date.from_day_number(20_000 + Int(number)))
  columns = columns_for(busy_days)
  for day in busy_days { expect columns.has(Column { first: day, days: 1 }) }
  for i in 1..columns.size {
    expect columns[i].first == days_after(columns[i - 1].first, columns[i - 1].days)
  }
}

test "two quiet days are drawn, and three or thousands are folded" {
  busy_days = [0, 3, 7, 20_000].map(number => Date.from_day_number(20_000 + number))
  expect columns_for(busy_days).map(column => column.days) == [1, 1, 1, 1, 3, 1, 19_992, 1]
}
