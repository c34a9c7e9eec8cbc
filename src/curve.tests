import ./samples { Gains, curve_of }
import ./table_file

fn depth_of(text: Str, years: Years, minutes: Minutes) -> Depth {
  curve_of(table_file.parse(text), years).depth(minutes)
}

const sample = "minutes,2,50\n10,10,20\n90,40,45\n"

test "a cell of the table is used as it is" {
  expect depth_of(sample, 2, 10) == 1000
  expect depth_of(sample, 50, 90) == 4500
}

test "depth is a straight line against the logarithm of the return period" {
  expect depth_of(sample, 10, 10) == 1500  // 10 is the geometric mean of 2 and 50.
  expect depth_of(sample, 25, 10) == 1785  // 10 + 10 × ln 12.5 / ln 25 = 17.8466
}

test "depth is a straight line against duration on a log-log plot" {
  expect depth_of(sample, 2, 30) == 2000   // Both are geometric means.
  expect depth_of(sample, 50, 60) == 3875  // 20 × 2.25 ^ (ln 6 / ln 9) = 38.7456
}

test "rain is steady within the table's shortest duration" {
  expect depth_of(sample, 2, 1) == 100
  expect depth_of("minutes,2\n3,0.02\n", 2, 1) == 1
}

test "a return period beyond the table has no curve" {
  expect Curve.of(table_file.parse(sample), each(1.99, 50.01)) is none
}

fn city_depth(years: Years, minutes: Minutes) -> Depth {
  depth_of(samples.city_csv, years, minutes)
}

// These were worked out apart from this program, in 50-digit decimals.
test city_depth {
  // Between each two columns
  3, 5        => 803
  7, 30       => 2405
  20, 60      => 3747
  30, 360     => 6458
  75, 1440    => 10204
  // Between each two rows
  10, 7       => 1301
  10, 12      => 1749
  10, 20      => 2194
  10, 45      => 2968
  10, 90      => 3668
  10, 180     => 4405
  10, 600     => 5910
  10, 1000    => 6656
  // Between both
  3, 1000     => 5044
  20, 45      => 3398
  75, 90      => 5255
  99.99, 1439 => 10638
}

// The height at `x` of the straight line through two points.
fn on_line(from: (F64, F64), to: (F64, F64), x: F64) -> F64 {
  from.1 + (to.1 - from.1) * (x - from.0) / (to.0 - from.0)
}

// The extra hundredth of a unit allows for a Weight, which is itself rounded.
fn is_nearest(depth: Depth, exact: F64) -> Bool { (F64(depth) - exact).abs() <= 0.51 }

type Eighths = Int where 0 <= it <= 8

test "between any two columns, depth is on the line that joins those two" (
  gains: Gains,
  way: Eighths,
) {
  table = samples.table_of(gains)
  periods = table.grid.years
  for right in 1..periods.size {
    (low, high) = (periods[right - 1], periods[right])
    years = Years(units.TwoPlaces.units(low.units + (high.units - low.units) * way / 8))
    curve = curve_of(table, years)
    for at, row in table.grid.rows {
      from = (F64(low).log10(), F64(row.totals[right - 1]))
      to = (F64(high).log10(), F64(row.totals[right]))
      expect is_nearest(curve.points[at].total, on_line(from, to, F64(years).log10()))
    }
  }
}

test "between any two rows, depth is on the line that joins those two" (
  gains: Gains,
  way: Eighths,
) {
  table = samples.table_of(gains)
  for years in table.grid.years {
    curve = curve_of(table, years)
    for at in 1..curve.points.size {
      (shorter, longer) = (curve.points[at - 1], curve.points[at])
      minutes = shorter.minutes + (longer.minutes - shorter.minutes) * way / 8
      from = (F64(shorter.minutes).ln(), F64(shorter.total).ln())
      to = (F64(longer.minutes).ln(), F64(longer.total).ln())
      expect is_nearest(curve.depth(minutes), on_line(from, to, F64(minutes).ln()).exp())
    }
  }
}

type Gain = Int where 0 <= it <= 3_000_000

// The logarithms are floats, so this isn't proved.
test "between cells too, a longer or rarer storm never has less rain" (
  gains: [Gain; 3],
  first: Minutes,
  second: Minutes,
  years: Years,
) {
  cells = [1, 1 + gains[0], 1 + gains[1], 1 + max(gains[0], gains[1]) + gains[2]].map(
    depth => units.depth_text(depth)
  )
  text = "minutes,0.01,1000000\n2,{cells[0]},{cells[1]}\n527040,{cells[2]},{cells[3]}\n"
  shorter = min(first, second)
  depth = depth_of(text, years, shorter)

  expect depth <= depth_of(text, years, max(first, second))
  expect depth <= depth_of(text, years, min(shorter + 1, units.minutes_in_year))
  if Years.of(years + 0.01) is some(rarer) { expect depth <= depth_of(text, rarer, shorter) }
}

fn never_falls_by_the_minute(curve: Curve) -> Bool {
  List.filled_by(curve.longest(), at => curve.fine_depth(at + 1)).is_sorted()
}

test "no minute of any city's curve takes rain away" (gains: Gains, way: Eighths) {
  curve = curve_of(samples.table_of(gains), Years(2 + 12 * way))
  expect never_falls_by_the_minute(curve)
}

// The flattest line is where one minute's float is closest to the next.
test "no minute of a year takes rain away, on the flattest line or the steepest" {
  table = table_file.parse("minutes,2\n1,{each("99999.99", "0.01")}\n527040,100000\n")
  expect never_falls_by_the_minute(curve_of(table, 2))
}

test "a slightly rarer storm has no less rain on either side of a column" (
  gains: Gains,
  way: Eighths,
) {
  table = samples.table_of(gains)
  for column in table.grid.years[1..5] {
    depths = [column - 0.01, column, column + 0.01].map(
      years => curve_of(table, years).depth(5 + 179 * way)
    )
    expect depths.is_sorted()
  }
}
