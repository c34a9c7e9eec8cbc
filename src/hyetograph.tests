import ./table_file

test "a central peak alternates, beginning after the peak" {
  expect arrange([7, 6, 5, 4, 3, 2, 1], 3) == [1, 3, 5, 7, 6, 4, 2]
  expect arrange([6, 5, 4, 3, 2, 1], 2) == [2, 4, 6, 5, 3, 1]
}

test "an early peak has a steep rise and a long tail" {
  expect arrange([9, 8, 7, 6, 5, 4, 3, 2, 1], 2) == [2, 6, 9, 8, 7, 5, 4, 3, 1]
}

test "the peak may be at either end, and the blocks may come in any order" {
  expect arrange([2, 3, 1], 0) == [3, 2, 1]
  expect arrange([2, 3, 1], 2) == [1, 2, 3]
  expect arrange([5], 0) == [5]
}

test "arranging only reorders the blocks" (blocks: List<Depth>, position: u16) {
  if blocks.is_empty() { return }
  expect arrange(blocks, Int(position) % blocks.size).sorted() == blocks.sorted()
}

expect peak_step(12, 0) == 0
expect peak_step(12, 50) == 5
expect peak_step(12, 50.01) == 6
expect peak_step(12, 100) == 11

test "the wettest stretch of each length holds the table's depth for that length" {
  table = table_file.parse("minutes,2\n5,8.1\n10,12.4\n30,21.03\n60,26\n120,31.5\n")
  curve = Curve.of(table, 2) else panic("that's the table's column")
  depths = design(curve, 120, 5, each(0, 20, 37.5, 50, 100))
  for point in curve.points {
    width = point.minutes / 5
    windows = List.filled_by(depths.size - width + 1, at => depths[at..at + width].sum())
    expect windows.max() == point.total
  }
}
