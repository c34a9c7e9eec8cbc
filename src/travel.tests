// The corners of a block that's 3 km wide and 4 km tall: southwest, southeast, northwest,
// northeast.
const corners: List<Position> = [
  Position { east: 500_000, north: 6_000_000 },
  Position { east: 503_000, north: 6_000_000 },
  Position { east: 500_000, north: 6_004_000 },
  Position { east: 503_000, north: 6_004_000 },
]

fn at_ten_meters_a_second(from: Bearing) -> List<Delay> {
  delays(corners, Motion { from, speed: 36 })
}

test "a storm first reaches the side that it comes from" {
  expect at_ten_meters_a_second(each(0.0, 360.0)) == [400, 400, 0, 0]
  expect at_ten_meters_a_second(90) == [300, 0, 300, 0]
  expect at_ten_meters_a_second(180) == [0, 0, 400, 400]
  expect at_ten_meters_a_second(270) == [0, 300, 0, 300]
}

test "only the distance along the storm's path counts" {
  expect at_ten_meters_a_second(216.87) == [0, 180, 320, 500]  // This follows the diagonal.
}

test "a storm that would never get across is refused" {
  expect delays(corners, Motion { from: 0, speed: each(0.0001, 1e-320) }) fails TooSlow {}
}

test "the clock starts at the first area" (
  first: Position,
  others: List<Position>,
  motion: Motion,
) {
  found = delays([first] + others, motion) catch TooSlow(_) { return }
  expect found.has(0)
}
