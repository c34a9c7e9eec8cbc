import ./samples { Gains, curve_of }
import ./table_file

test "a central peak alternates, beginning after the peak" {
  expect arrange([7, 6, 5, 4, 3, 2, 1], 3) == [1, 3, 5, 7, 6, 4, 2]
  expect arrange([6, 5, 4, 3, 2, 1], 2) == [2, 4, 6, 5, 3, 1]
}

test "an early peak has a steep rise and a long tail" {
  expect arrange([9, 8, 7, 6, 5, 4, 3, 2, 1], 2) == [2, 6, 9, 8, 7, 5, 4, 3, 1]
}

test "the peak may be at either end, and the blocks may come in any order" {
  expect arrange([2, 3, 1], 0) == [3, 2, 1]
  expect arrange([2, 3, 1], 2) == [1, 2, 3]
  expect arrange([5], 0) == [5]
}

test "arranging only reorders the blocks" (blocks: List<FineDepth>, position: u16) {
  if blocks.is_empty() { return }
  expect arrange(blocks, Int(position) % blocks.size).sorted() == blocks.sorted()
}

type Count = Int where 1 <= it <= 60

test "the two sides of the peak fill in proportion to their lengths" (count: Count, position: u16) {
  peak = Int(position) % count
  ranks =
    arrange(List.filled_by(count, at => FineDepth(count - at)), peak).map(depth => count - depth)
  for placed in 1..count {
    // The side before the peak has its share of the steps so far, to within half a step.
    before = ranks[..peak].count(rank => rank <= placed)
    expect 2 * (before * (count - 1) - placed * peak).abs() <= count - 1
  }
}

expect peak_step(12, 0) == 0
expect peak_step(12, 50) == 5
expect peak_step(12, 50.01) == 6
expect peak_step(12, 100) == 11

fn wettest(depths: [Depth], width: Size) -> Int? {
  List.filled_by(depths.size - width + 1, at => depths[at..at + width].sum()).max()
}

test "the wettest stretch of each length holds the table's depth for that length" {
  table = table_file.parse("minutes,2\n5,8.1\n10,12.4\n30,21.03\n60,26\n120,31.5\n")
  curve = curve_of(table, 2)
  depths = design(curve, 120, 5, each(0, 20, 37.5, 50, 100))
  for point in curve.points { expect wettest(depths, point.minutes / 5) == point.total }
}

type Rarity = Int where 200 <= it <= 10_000  // in hundredths of a year
type Step = Int where 1 <= it <= 24

// This shows that the example's table meets the condition in the claims of `design`.
test "a city's storm has each shorter storm's depth, to within a hundredth" (
  rarity: Rarity,
  step: Step,
  count: Count,
  peak: PeakPosition,
) {
  curve = curve_of(samples.city_table(), TwoPlaces.units(rarity))
  depths = design(curve, count * step, step, peak)
  for width in 1..=count {
    rain = wettest(depths, width) else panic("the storm is that long")
    is_row = curve.points.any(point => point.minutes == width * step)
    expect (if is_row { 0 } else { -1 }) <= rain - curve.depth(width * step) <= 1
  }
}

test "for any table, the wettest stretch has the heaviest of what each step adds" (
  gains: Gains,
  rarity: Rarity,
  step: Step,
  count: Count,
  peak: PeakPosition,
) {
  curve = curve_of(samples.table_of(gains), TwoPlaces.units(rarity))
  added = unrounded_blocks(curve, count, step)
  depths = design(curve, count * step, step, peak)
  for width in 1..=count {
    rain = wettest(depths, width) else panic("the storm is that long")

    // That's a hundredth for the steps, half of one for the storm's depth, and a little for floats.
    expect (F64(rain) - added.last_items(width).sum()).abs() <= 1.5001
  }
}

test "rain that gets more intense with duration has its heaviest step at the peak" {
  curve = curve_of(table_file.parse("minutes,2\n5,5\n10,12\n"), 2)
  expect design(curve, 10, 5, 0) == [700, 500]
}

// The rain in this many minutes, in hundredths of a millimeter that aren't rounded.
fn unrounded_depth(curve: Curve, minutes: Int) -> F64 {
  longer = curve.points.first_where(point => point.minutes >= minutes) else panic("it's too long")
  shorter = curve.points.last_where(point => point.minutes < minutes)
    else return F64(longer.total * minutes) / F64(longer.minutes)
  power = (F64(longer.total) / F64(shorter.total)).ln()
    / (F64(longer.minutes) / F64(shorter.minutes)).ln()
  F64(shorter.total) * (F64(minutes) / F64(shorter.minutes)).pow(power)
}

// What each further step adds, from the lightest to the heaviest.
fn unrounded_blocks(curve: Curve, count: Minutes, step: Minutes) -> List<F64> {
  totals = List.filled_by(count + 1, at => unrounded_depth(curve, at * step))
  List.filled_by(count, at => totals[at + 1] - totals[at]).sorted_by(depth => depth)
}

// The storm in unrounded steps. It only uses `arrange` to say which rank goes where.
fn unrounded_storm(curve: Curve, count: Minutes, step: Minutes, peak: PeakPosition) -> List<F64> {
  added = unrounded_blocks(curve, count, step)
  arrange(List.filled_by(count, at => FineDepth(at)), peak_step(count, peak))
    .map(rank => added[rank])
}

// The most rain that any stretch has over or under the same stretch of the unrounded storm.
fn most_moved(depths: [Depth], unrounded: [F64]) -> F64 {
  var ahead = 0.0, most = 0.0, least = 0.0
  for at, depth in depths {
    ahead += F64(depth) - unrounded[at]
    most = max(most, ahead)
    least = min(least, ahead)
  }

  most - least
}

type ShortStep = Int where 1 <= it <= 6
type UpToADay = Int where 6 <= it <= 1440

test "for any table and step, rounding moves at most 0.02 mm into or out of any stretch" (
  gains: Gains,
  rarity: Rarity,
  step: ShortStep,
  length: UpToADay,
  peak: PeakPosition,
) {
  curve = curve_of(samples.table_of(gains), TwoPlaces.units(rarity))
  count = length / step
  depths = design(curve, count * step, step, peak)
  expect most_moved(depths, unrounded_storm(curve, count, step, peak)) <= 2
}

test "nor does it move more in a year of minutes, however light or heavy the rain" {
  year = units.minutes_in_year
  table = table_file.parse("minutes,2\n5,7.1\n{year},{each("7.2", "900", "100000")}\n")
  curve = curve_of(table, 2)
  depths = design(curve, year - 1, 1, 37.5)
  expect most_moved(depths, unrounded_storm(curve, year - 1, 1, 37.5)) <= 2
}

test "light rain falls a hundredth at a time, and the peak rounds up" {
  quarter = hundredth / 4
  expect rounded(List.filled(8, FineDepth(quarter)), 2) == [0, 0, 1, 0, 0, 0, 1, 0]
  expect rounded([3 * quarter, 5 * quarter, 5 * quarter, 3 * quarter], 2) == [1, 1, 2, 0]
}

test "steady rain stays steady, though its floats are a little off" {
  curve = curve_of(table_file.parse("minutes,2\n5,3.5\n600,420\n"), 2)
  expect design(curve, 599, 1, 50) == List.filled(599, Depth(70))
}
