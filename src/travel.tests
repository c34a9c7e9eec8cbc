// The corners of a block that's 3 km wide and 4 km tall: southwest, southeast, northwest,
// northeast.
const corners: List<Position> = [
  Position { east: 500_000, north: 6_000_000 },
  Position { east: 503_000, north: 6_000_000 },
  Position { east: 500_000, north: 6_004_000 },
  Position { east: 503_000, north: 6_004_000 },
]

fn at_ten_meters_a_second(from: Bearing) -> List<Delay> {
  delays(corners, Motion { from, speed: 36 })
}

test "a storm first reaches the side that it comes from" {
  expect at_ten_meters_a_second(each(0.0, 360.0)) == [400, 400, 0, 0]
  expect at_ten_meters_a_second(90) == [300, 0, 300, 0]
  expect at_ten_meters_a_second(180) == [0, 0, 400, 400]
  expect at_ten_meters_a_second(270) == [0, 300, 0, 300]
}

test "only the distance along the storm's path counts" {
  expect at_ten_meters_a_second(216.87) == [0, 180, 320, 500]  // This follows the diagonal.
}

test "a storm that would never get across is refused" {
  expect delays(corners, Motion { from: 0, speed: each(0.0001, 1e-320) }) fails TooSlow {}
}

test "the clock starts at the first area" (
  first: Position,
  others: List<Position>,
  motion: Motion,
) {
  found = delays([first] + others, motion) catch TooSlow(_) { return }
  expect found.has(0)
}

type Offset = Int where -50_000 <= it <= 50_000
type Lean = Int where -20 <= it <= 20
type Speed = Int where 1 <= it <= 150

// The model takes the storm's heading as so much east and so much north, and needs no sines.
test "a delay is the distance along the storm's path, divided by its speed" (
  places: [(Offset, Offset); 5],
  east: Lean,
  north: Lean,
  speed: Speed,
) {
  if east == 0 and north == 0 { return }
  from = 180 + F64(east).atan2(F64(north)).to_degrees()
  positions = places.map(((x, y)) => Position { east: F64(500_000 + x), north: F64(6_000_000 + y) })
  along = places.map(((x, y)) => x * east + y * north)
  for at, delay in delays(positions, Motion { from, speed: F64(speed) }) {
    meters = F64(along[at] - (along.min() else never)) / F64(east * east + north * north).sqrt()
    hours = meters / 1000 / F64(speed)
    expect (F64(delay) - hours * 3600).abs() <= 0.5001
  }
}

test "a storm may take 366 days to cross, and not a second more" {
  motion = Motion { from: 270, speed: 3.6 }
  start = Position { east: 0, north: 0 }
  expect delays([start, Position { ..start, east: 31_622_400 }], motion) == [0, 31_622_400]
  expect delays([start, Position { ..start, east: 31_622_401 }], motion) fails TooSlow {}
}
