import ./models { gauged }

fn moved(depths: [Depth], from_step: Minutes, delay: Delay, to_step: Minutes) -> List<Depth> {
  curve = MassCurve(depths, from_step)
  curve.series(delay, to_step, curve.steps_needed(delay, to_step))
}

test "a delay of whole steps only moves the rain" {
  expect moved([1, 700, 33], 5, 0, 5) == [1, 700, 33]
  expect moved([1, 700, 33], 5, 600, 5) == [0, 0, 1, 700, 33]
}

test "a delay of part of a step shares each step's rain between two" {
  expect moved([100, 500], 5, 60, 5) == [80, 420, 100]
}

test "a longer step adds up the shorter ones, even if it doesn't divide the storm" {
  expect moved([1, 2, 3, 4, 5], 5, 0, 10) == [3, 7, 5]
  expect moved([10, 20], 5, 0, 7) == [18, 12]
  expect moved([10, 20], 5, 0, 60) == [30]
}

test "a shorter step spreads out the odd hundredths" {
  expect moved([100, 1], 3, 0, 1) == [33, 34, 33, 0, 1, 0]
}

test "the deepest and longest storm fits, after the longest delay" {
  year = units.minutes_in_year
  expect moved([10_000_000], year, 60 * year, year) == [0, 10_000_000]
}

type ShortStep = Int where 1 <= it <= 7
type ShortDelay = Int where 0 <= it <= 1000

test "a series matches rain that's poured a second at a time" (
  rain: [u16; 4],
  from_step: ShortStep,
  delay: ShortDelay,
  to_step: ShortStep,
) {
  shape = rain.map(depth => Depth(depth))
  expect moved(shape, from_step, delay, to_step).map(depth => Int(depth))
    == gauged(shape, from_step, delay, 0, to_step)
}
