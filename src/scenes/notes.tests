// The summary's notes about a peak that may be too low.
import server/scenarios { CommandResult, read_file }
import /src/main { Inputs, run_program, steep_table, two_areas, usual, with_inputs }
import /src/samples { storms_header }
import ./wanted { SmallStep }

pub const lowered = "  note: the output step lowers the peak from"

test "a peak that a delay splits gets a note, and one that a short step keeps doesn't"
    with scenarios {
  inputs = Inputs(
    steep_table,
    "West,0,0\nMiddle,1500,0\nEast,3000,0",
    "split,15,10,50,5,,270,36\nkept,15,10,50,5,2,270,36",
  )
  with_inputs(inputs, () => {
    outcome = run_program()
    expect outcome == CommandResult {
      stdout: """
        split: 19.00 mm in 15 min
          note: the output step lowers the peak from 120.00 to 96.00 mm/h at Middle
        kept: 19.00 mm in 15 min
        Wrote 6 series to rain

        """,
    }
  })
}

test "a peak of exactly 95% gets no note, and one just under it does" with scenarios {
  inputs = Inputs(
    steep_table,
    "Dock,0,0\nHill,2700,2690",
    "edge,15,2,50,5,,270,36\nunder,15,2,50,5,,180,36",
  )
  with_inputs(inputs, () => {
    outcome = run_program()
    expect (read_file("rain/runs.csv") else "").contains(",68.40,series/edge/Hill.csv")
    expect outcome == CommandResult {
      stdout: """
        edge: 11.00 mm in 15 min
        under: 11.00 mm in 15 min
          note: the output step lowers the peak from 72.00 to 68.28 mm/h at Hill
        Wrote 4 series to rain

        """,
    }
  })
}

test "a coarse output step gets a note, which names the first of the areas that tie"
    with scenarios {
  with_inputs(Inputs(steep_table, "Zoo,3000,0\nAbbey,0,0", "coarse,15,10,50,5,15,,"), () => {
    expect run_program() == CommandResult {
      stdout: """
        coarse: 19.00 mm in 15 min
          note: the output step lowers the peak from 120.00 to 76.00 mm/h at Zoo
        Wrote 2 series to rain

        """,
    }
  })
}

pub fn no_row_note(shortest: Int, step: Int) -> Text {
  "  note: the table has no row under {shortest} min, so the peak in {step} min steps may be too low"
}

const hourly_table = "minutes,2,10\n1440,48,72\n60,18,30\n120,24,39\n"

test "a storm that's built in steps shorter than any row gets a note, whatever its output step"
    with scenarios {
  storm_rows =
    "fine,120,10,50,5,,,\nhourly,120,10,50,60,,,\nrecut,120,10,50,60,5,,\nregrouped,60,2,50,30,60,,"
  with_inputs(Inputs(hourly_table, two_areas, storm_rows), () => {
    expect run_program() == CommandResult {
      stdout: """
        fine: 39.00 mm in 120 min
          note: the table has no row under 60 min, so the peak in 5 min steps may be too low
        hourly: 39.00 mm in 120 min
        recut: 39.00 mm in 120 min
        regrouped: 18.00 mm in 60 min
          note: the table has no row under 60 min, so the peak in 30 min steps may be too low
        Wrote 8 series to rain

        """,
    }
  })
}

test "the note about the table's rows comes before a storm's other lines" with scenarios {
  with_inputs(Inputs(hourly_table, two_areas, "coarse,60,10,50,10,120,,"), () => {
    expect run_program("--uplift 1440:20 --swmm 2027-06-01T08:00") == CommandResult {
      stdout: """
        Uplift: 20% up to 1440 min
        coarse: 36.00 mm in 60 min
          note: the table has no row under 60 min, so the peak in 10 min steps may be too low
          note: the output step lowers the peak from 36.00 to 18.00 mm/h at West
          swmm: 2027-06-01 08:00 to 2027-06-02 10:00
        Wrote 2 series to rain
        SWMM step for all storms: 120 min

        """,
    }
  })
}

// A length that divides an hour. There are so few that a row and a step often tie.
type Divisor = Int where 1 <= it <= 6

test "a storm gets the note about the table's rows just when every row is longer than its step" (
  rows: [Divisor; 2],
  steps: [(Divisor, SmallStep); 3],
) with scenarios {
  var durations: List<Int> = [60]
  for minutes in rows { durations.push_unique(minutes) }

  var storms_text = "{storms_header}\n", expected = List<Text>()
  for at, (step, output_step) in steps {
    storms_text.add("s{at},60,2,50,{step},{output_step},,\n")
    expected.push("s{at}: 60.00 mm in 60 min")
    if durations.all(minutes => minutes > step) {
      expected.push(no_row_note(durations.min() else never, step))
    }
  }

  rainfall = "minutes,2\n{durations.map(each => "{each},{each}\n").join("")}"
  with_inputs(Inputs { ..usual, rainfall, storms: storms_text }, () => {
    summary = run_program().stdout
    lines = summary.lines().filter(line => not line.starts_with(lowered))
    expect lines.join("\n") == "{expected.join("\n")}\nWrote 6 series to rain"
  })
}
