// --uplift.
import server/scenarios { CommandResult, read_file, write_file }
import /src/main {
  Inputs, day_table, files_in, hour_row, run_program, two_areas, two_hour_table, usual, with_inputs,
}
import /src/models { two_places }
import /src/samples
import ./wanted { Wanted, Whole, wanted_csv }

const two_bands = "--uplift 60:40,1440:20"
const two_bands_line = "Uplift: 40% up to 60 min, 20% up to 1440 min\n"

test "an uplift raises each row by its band, and is recorded in the summary and the folder"
    with scenarios {
  storm_rows = "squall,15,10,50,5,,,\nhour,60,2,50,5,,,\nday,1440,10,50,60,,,"
  with_inputs(Inputs(day_table, two_areas, storm_rows), () => {
    expect run_program(two_bands) == CommandResult {
      stdout: """
        Uplift: 40% up to 60 min, 20% up to 1440 min
        squall: 26.60 mm in 15 min
        hour: 28.00 mm in 60 min
        day: 86.40 mm in 1440 min
        Wrote 6 series to rain

        """,
    }

    expect read_file("rain/uplift.txt") == two_bands_line
  })
}

test "a storm between rows is interpolated from the raised depths" with scenarios {
  inputs = Inputs(day_table, two_areas, "between,360,5,50,10,,,\nhalf hour,30,10,50,5,,,")
  with_inputs(inputs, () => {
    expect run_program(two_bands) == CommandResult {
      stdout: "{two_bands_line}between: 55.05 mm in 360 min\nhalf hour: 34.52 mm in 30 min\nWrote 4 series to rain\n",
    }
  })
}

test "raised halves go up, and the summary has even the bands that cover no row" with scenarios {
  storm_rows = "a,10,2,50,5,,,\nb,10,10,50,5,,,\nc,30,2,50,5,,,\nd,30,10,50,5,,,\ne,120,10,50,5,,,"
  table = "minutes,10,2\n120,61.05,40\n10,16.05,10.01\n30,30.1,20.03\n"
  with_inputs(Inputs(table, two_areas, storm_rows), () => {
    expect run_program("--uplift 5:200,29:50,119:15,527040:0") == CommandResult {
      stdout: """
        Uplift: 200% up to 5 min, 50% up to 29 min, 15% up to 119 min, 0% up to 527040 min
        a: 15.02 mm in 10 min
          note: the table has no row under 10 min, so the peak in 5 min steps may be too low
        b: 24.08 mm in 10 min
          note: the table has no row under 10 min, so the peak in 5 min steps may be too low
        c: 23.03 mm in 30 min
          note: the table has no row under 10 min, so the peak in 5 min steps may be too low
        d: 34.62 mm in 30 min
          note: the table has no row under 10 min, so the peak in 5 min steps may be too low
        e: 61.05 mm in 120 min
          note: the table has no row under 10 min, so the peak in 5 min steps may be too low
        Wrote 10 series to rain

        """,
    }
  })
}

test "an uplift goes with --swmm, and with the note about a lowered peak" with scenarios {
  storm_rows = "coarse,15,10,50,5,6,,\nmoving,60,2,50,10,,270,18"
  with_inputs(Inputs(day_table, two_areas, storm_rows), () => {
    expect run_program("--uplift 1440:25 --swmm 2027-06-01T08:00") == CommandResult {
      stdout: """
        Uplift: 25% up to 1440 min
        coarse: 23.75 mm in 15 min
          note: the output step lowers the peak from 150.00 to 130.00 mm/h at West
          swmm: 2027-06-01 08:00 to 2027-06-02 08:18
        moving: 25.00 mm in 60 min
          swmm: 2027-06-03 08:00 to 2027-06-04 09:10
        Wrote 4 series to rain
        SWMM step for all storms: 2 min

        """,
    }
  })
}

test "a row beyond the last band is refused, even if no storm needs it" with scenarios {
  with_inputs(Inputs(day_table, two_areas, "squall,15,10,50,5,,,"), () => {
    expect run_program("--uplift 60:40,1439:20") == CommandResult {
      exit_code: 1,
      stderr: "designstorm: rainfall.csv: cell A6: 1440 minutes is longer than the uplift's last band\n",
    }

    expect files_in("rain").is_empty()
  })
}

test "a depth that's raised too far is refused, even if no storm needs it" with scenarios {
  inputs = Inputs("minutes,2,10\n10,10,16\n20,14,90000\n", two_areas, "burst,10,2,50,5,,,")
  with_inputs(inputs, () => {
    expect run_program("--uplift 20:20") == CommandResult {
      exit_code: 1,
      stderr: "designstorm: rainfall.csv: an uplift of 20% raises cell C3 (20 min, 10-year: 90000.00 mm) above 100000 mm\n",
    }

    expect files_in("rain").is_empty()
  })
}

test "an uplift that leaves a longer storm with less rain is refused" with scenarios {
  with_inputs(usual, () => {
    expect run_program("--uplift 30:8,40:0") == CommandResult {
      exit_code: 1,
      stderr: "designstorm: rainfall.csv: after the uplift, a longer storm brings less rain: cell B5 (40 min, 2-year: 17.00 mm) is below cell B4 (30 min, 2-year: 17.28 mm)\n",
    }

    expect files_in("rain").is_empty()
  })
}

test "every column in which the raised rain falls is named" with scenarios {
  with_inputs(Inputs(two_hour_table, two_areas, hour_row), () => {
    expect run_program("--uplift 60:50,120:20") == CommandResult {
      exit_code: 1,
      stderr: """
        designstorm: rainfall.csv: after the uplift, a longer storm brings less rain: cell B5 (120 min, 2-year: 28.80 mm) is below cell B4 (60 min, 2-year: 30.00 mm)
        designstorm: rainfall.csv: after the uplift, a longer storm brings less rain: cell C5 (120 min, 10-year: 46.80 mm) is below cell C4 (60 min, 10-year: 48.00 mm)

        """,
    }
  })
}

test "a wrong uplift exits with 2" with scenarios {
  with_inputs(Inputs(day_table, two_areas, "squall,15,10,50,5,,,"), () => {
    uplift = each("1440:20,60:40", "1440:201", "-5:10", "", "1440:20 --uplift 1440:30")
    outcome = run_program("--uplift {uplift}")
    expect outcome.exit_code == 2 and outcome.stdout == "" and outcome.stderr.contains("--uplift")
    expect files_in("rain").is_empty()
  })
}

test "an uplift of 0% changes no file, and only adds its own" with scenarios {
  with_inputs(usual, () => {
    options = "--swmm 2027-06-01T08:00"
    plain = run_program(options, out: "plain").stdout.replace("plain", "rain")
    expect run_program("{options} --uplift 15:0,40:0")
      == CommandResult { stdout: "Uplift: 0% up to 15 min, 0% up to 40 min\n{plain}" }

    var files = files_in("rain")
    expect files.swap_remove("uplift.txt") is not none
    expect files == files_in("plain")
  })
}

// A band ends a minute before one of the city's rows, at it, or a minute after it.
type Nudge = Int where -1 <= it <= 1

// How many points a band has over the next. The larger ones let shorter storms overtake.
type Lead = Int where -10 <= it <= 30

// The city's table, typed again with each row raised by the shortest band that covers it.
fn retyped_city(bands: [(Int, Int)]) -> Text {
  var text = "{samples.city_csv.lines()[0]}\n"
  for row in samples.city_table().grid.rows {
    (_, percent) = bands.filter(band => band.0 >= row.minutes).min_by(band => band.0)
      else panic("the last band covers the table")
    cells = row.totals.map(total => {
      added = total * percent  // in hundredths of a hundredth
      two_places(total + added / 100 + if added % 100 >= 50 { 1 } else { 0 })
    })

    text.add("{row.minutes},{cells.join(",")}\n")
  }

  text
}

test "an uplift gives the same files, summary or refusal as a table that's retyped" (
  ends: [(Nudge, Lead); 3],
  last_percent: Whole,
  wanted: [Wanted; 2],
) with scenarios {
  var bands: List<(Int, Int)> = [(1440, last_percent)]
  for at, row_minutes in [360, 60, 10] {
    (nudge, lead) = ends[at]
    bands.insert(0, (row_minutes + nudge, max(bands[0].1 + lead, 0)))
  }

  uplift = bands.map(band => "{band.0}:{band.1}").join(",")
  heading = "Uplift: {bands.map(band => "{band.1}% up to {band.0} min").join(", ")}\n"
  options = "--swmm 2027-06-01T08:00"
  with_inputs(Inputs { ..usual, rainfall: retyped_city(bands), storms: wanted_csv(wanted) }, () => {
    retyped = run_program(options, out: "retyped")
    write_file("rainfall.csv", samples.city_csv)
    outcome = run_program("{options} --uplift {uplift}")

    var files = files_in("retyped")
    if retyped.exit_code == 0 {
      expect outcome
        == CommandResult { stdout: heading + retyped.stdout.replace("retyped", "rain") }
      files["uplift.txt"] = copy heading.bytes
    } else {
      stderr = retyped.stderr.replace(": a longer", ": after the uplift, a longer")
      expect outcome == CommandResult { exit_code: 1, stderr }
    }

    expect files_in("rain") == files
  })
}
