// Positions that look like longitude and latitude.
import server/scenarios { CommandResult, read_file }
import /src/main {
  Inputs, areas_in_degrees, day_table, moving_row, run_program, steep_table, still_row, with_inputs,
}

pub const degrees_refused = CommandResult {
  exit_code: 1,
  stderr: "designstorm: areas.csv: the positions look like longitude and latitude, since east_m and north_m each span less than 5. They have to be meters for a storm that moves\n",
}

test "a moving storm over longitude and latitude is refused" with scenarios {
  with_inputs(Inputs(steep_table, areas_in_degrees, "{still_row}\n{moving_row}"), () => {
    expect run_program() == degrees_refused
    expect read_file("rain/runs.csv") is none
  })
}

test "a storm that doesn't move may have any positions" with scenarios {
  with_inputs(Inputs(steep_table, areas_in_degrees, still_row), () => {
    expect run_program()
      == CommandResult { stdout: "still: 19.00 mm in 15 min\nWrote 2 series to rain\n" }
  })
}

test "a storm may move over areas that are at one point, or 5 meters apart" with scenarios {
  with_inputs(Inputs(steep_table, "Roof,12,55\nYard,12,{each(55, 60)}", moving_row), () => {
    expect run_program()
      == CommandResult { stdout: "moving: 19.00 mm in 15 min\nWrote 2 series to rain\n" }
  })
}

test "a mistake in the storms is reported before longitude and latitude are" with scenarios {
  inputs = Inputs(steep_table, areas_in_degrees, "{moving_row}\nuneven,15,10,50,4,,,")
  with_inputs(inputs, () => {
    outcome = run_program()
    expect outcome.exit_code == 1 and outcome.stderr.count("\n") == 1
    expect outcome.stderr.starts_with("designstorm: storms.csv: cell E3: ")
  })
}

type FourPlaces = Decimal(4)
type Corner = Int where -1_800_000 <= it <= 1_800_000  // in a FourPlaces' units

// How far an area is from the corner, in the same units.
table Gap    | units: Int {
  nothing    | 0
  least      | 1
  town       | 1691
  just_under | 49_999
  five       | 50_000
  far        | 30_000_000
}

test "a run is refused just when a storm moves over areas that differ, and by less than 5 each way" (
  corner: (Corner, Corner),
  gaps: [(Gap, Gap); 3],
  moves: [Bool; 2],
) with scenarios {
  easts = gaps.map(gap => corner.0 + gap.0.units)
  norths = gaps.map(gap => corner.1 + gap.1.units)
  spans = [easts, norths].map(values => (values.max() else never) - (values.min() else never))
  var area_rows = "", storm_rows = ""
  for at, east in easts {
    area_rows.add("a{at},{FourPlaces.units(east)},{FourPlaces.units(norths[at])}\n")
  }

  for at, is_moving in moves {
    storm_rows.add("s{at}{if is_moving { moving_row } else { still_row }}\n")
  }

  with_inputs(Inputs(steep_table, area_rows, storm_rows), () => {
    outcome = run_program()
    if moves.has(true) and spans != [0, 0] and spans.all(span => span < 50_000) {
      expect outcome == degrees_refused and read_file("rain/runs.csv") is none
    } else {
      expect outcome.exit_code == 0
    }
  })
}

test "longitude and latitude are reported before an end after 9999 is" with scenarios {
  with_inputs(Inputs(day_table, areas_in_degrees, moving_row), () => {
    expect run_program("--swmm 9999-12-31T08:00") == degrees_refused
  })
}
