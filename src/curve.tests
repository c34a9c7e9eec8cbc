import ./table_file

fn curve_of(text: Str, years: Years) -> Curve? { Curve.of(table_file.parse(text), years) }

fn depth_of(text: Str, years: Years, minutes: Minutes) -> Depth {
  (curve_of(text, years) else panic("the test stays inside its table")).depth(minutes)
}

const sample = "minutes,2,50\n10,10,20\n90,40,45\n"

test "a cell of the table is used as it is" {
  expect depth_of(sample, 2, 10) == 1000
  expect depth_of(sample, 50, 90) == 4500
}

test "depth is a straight line against the logarithm of the return period" {
  expect depth_of(sample, 10, 10) == 1500  // 10 is the geometric mean of 2 and 50.
  expect depth_of(sample, 25, 10) == 1785  // 10 + 10 × ln 12.5 / ln 25 = 17.8466
}

test "depth is a straight line against duration on a log-log plot" {
  expect depth_of(sample, 2, 30) == 2000   // Both are geometric means.
  expect depth_of(sample, 50, 60) == 3875  // 20 × 2.25 ^ (ln 6 / ln 9) = 38.7456
}

test "rain is steady within the table's shortest duration" {
  expect depth_of(sample, 2, 1) == 100
  expect depth_of("minutes,2\n3,0.02\n", 2, 1) == 1
}

test "a return period beyond the table has no curve" {
  expect curve_of(sample, each(1.99, 50.01)) is none
}

type Gain = Int where 0 <= it <= 3_000_000

// The logarithms are floats, so this isn't proved.
test "between cells too, a longer or rarer storm never has less rain" (
  gains: [Gain; 3],
  first: Minutes,
  second: Minutes,
  years: Years,
) {
  cells = [1, 1 + gains[0], 1 + gains[1], 1 + max(gains[0], gains[1]) + gains[2]].map(
    depth => units.depth_text(depth)
  )
  text = "minutes,0.01,1000000\n2,{cells[0]},{cells[1]}\n527040,{cells[2]},{cells[3]}\n"
  shorter = min(first, second)
  depth = depth_of(text, years, shorter)

  expect depth <= depth_of(text, years, max(first, second))
  expect depth <= depth_of(text, years, min(shorter + 1, units.minutes_in_year))
  if Years.of(years + 0.01) is some(rarer) { expect depth <= depth_of(text, rarer, shorter) }
}
