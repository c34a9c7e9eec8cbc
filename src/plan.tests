import ./table_file

const west_and_east: List<Position> = [
  Position { east: 0, north: 0 },
  Position { east: 9000, north: 0 },
]

fn still_storm() -> Storm {
  Storm { name: "a", minutes: 40, years: 10, step: 10, peak: 50, output_step: 10, motion: none }
}

fn plan_of(take storm: Storm) -> Plan {
  table = table_file.parse("minutes,2,10\n10,10,16\n20,14,22\n30,16,25\n40,17,27\n")
  Plan(storm, table, west_and_east)
}

test "a storm that doesn't move falls everywhere at once" {
  expect plan_of(still_storm()).series(each(0, 1)) == [300, 1600, 600, 200]
}

test "a moving storm's series are padded to the same length" {
  plan = plan_of(Storm { ..still_storm(), motion: Motion { from: 270, speed: 36 } })
  expect plan.delays == [0, 900]
  expect plan.series(0) == [300, 1600, 600, 200, 0, 0]
  expect plan.series(1) == [0, 150, 950, 1100, 400, 100]
}

test "the output step doesn't change the storm's shape" {
  expect plan_of(Storm { ..still_storm(), output_step: 5 }).series(0)
    == [150, 150, 800, 800, 300, 300, 100, 100]
}

test "a storm may be on the table's edge, but not beyond it" {
  expect plan_of(Storm { ..still_storm(), minutes: 10, years: 2 }).series(0) == [1000]
  expect plan_of(Storm { ..still_storm(), years: each(1.99, 10.01) }) fails :years_beyond_table
  expect plan_of(Storm {
    ..still_storm(),
    minutes: each(9, 41),
    step: 1,
  }) fails :minutes_beyond_table
}

test "a storm is a whole number of steps" {
  expect plan_of(Storm { ..still_storm(), step: each(15, 80) }) fails :uneven_step
}
