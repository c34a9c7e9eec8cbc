import ./models { gauged }
import ./samples { curve_of }
import ./table_file

const west_and_east: List<Position> = [
  Position { east: 0, north: 0 },
  Position { east: 9000, north: 0 },
]

fn still_storm() -> Storm {
  Storm { name: "a", minutes: 40, years: 10, step: 10, peak: 50, output_step: 10, motion: none }
}

fn plan_of(take storm: Storm) -> Plan {
  table = table_file.parse("minutes,2,10\n10,10,16\n20,14,22\n30,16,25\n40,17,27\n")
  Plan(storm, table, west_and_east)
}

test "a storm that doesn't move falls everywhere at once" {
  expect plan_of(still_storm()).series(each(0, 1)) == [300, 1600, 600, 200]
}

test "a moving storm's series are padded to the same length" {
  plan = plan_of(Storm { ..still_storm(), motion: Motion { from: 270, speed: 36 } })
  expect plan.delays == [0, 900]
  expect plan.series(0) == [300, 1600, 600, 200, 0, 0]
  expect plan.series(1) == [0, 150, 950, 1100, 400, 100]
}

test "the output step doesn't change the storm's shape" {
  expect plan_of(Storm { ..still_storm(), output_step: 5 }).series(0)
    == [150, 150, 800, 800, 300, 300, 100, 100]
}

test "a storm may be on the table's edge, but not beyond it" {
  expect plan_of(Storm { ..still_storm(), minutes: 10, years: 2 }).series(0) == [1000]
  expect plan_of(Storm { ..still_storm(), years: each(1.99, 10.01) }) fails :years_beyond_table
  expect plan_of(Storm {
    ..still_storm(),
    minutes: each(9, 41),
    step: 1,
  }) fails :minutes_beyond_table
}

test "a storm is a whole number of steps" {
  expect plan_of(Storm { ..still_storm(), step: each(15, 80) }) fails :uneven_step
}

type Step = Int where 1 <= it <= 15
type Count = Int where 5 <= it <= 12
type Offset = Int where 0 <= it <= 5000

// The city's 20-year storm, going east at a meter a second.
fn city_plan(count: Count, step: Minutes, output_step: Minutes, easts: [Offset]) -> Plan {
  motion = Motion { from: 270, speed: 3.6 }
  storm = Storm { name: "a", minutes: count * step, years: 20, step, peak: 35, output_step, motion }
  positions = easts.map(east => Position { east: F64(east), north: 0 })
  Plan(storm, samples.city_table(), positions)
}

test "every area gets the designed storm, later by its own delay" (
  count: Count,
  step: Step,
  output_step: Step,
  easts: [Offset; 4],
) {
  curve = curve_of(samples.city_table(), 20)
  shape = hyetograph.design(curve, count * step, step, 35)
  plan = city_plan(count, step, output_step, easts)
  (first, last) = (easts.min() else never, easts.max() else never)
  for area, east in easts {
    expect plan.series(area).map(depth => Int(depth))
      == gauged(shape, step, east - first, last - east, output_step)
  }
}

// README.md gives this advice.
test "an output step of half the storm's keeps the peak, whatever the delay" (
  count: Count,
  output_step: Step,
  east: Offset,
) {
  designed = city_plan(count, 2 * output_step, 2 * output_step, [0]).series(0).max() else never
  delayed = city_plan(count, 2 * output_step, output_step, [0, east]).series(1).max() else never
  expect (2 * delayed - designed).abs() <= 2
}

test "areas tie for the lowest peak if the run list gives them the same one" {
  // A little of the second area's rain falls in the next day's step.
  plan = city_plan(12, 120, 1440, [0, 60])
  expect plan.series(0).max() != plan.series(1).max()
  expect plan.lowered_peak()?.area == 0
}
