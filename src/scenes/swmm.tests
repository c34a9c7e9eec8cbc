// --swmm and --dry-hours.
import server/scenarios { CommandResult, read_file, write_file }
import /src/main {
  Inputs, day_table, files_in, hour_row, read_depths, run_program, squall_row, still_row, two_areas,
  two_hour_table, usual, with_inputs,
}
import /src/models { two_places }
import /src/samples { areas_csv, storms_csv }
import /src/simulation { DryHours }
import ./wanted { Near, Wanted, wanted_csv }

test "a storm's run lasts to the end of its series, and then a day" with scenarios {
  with_inputs(Inputs(day_table, two_areas, squall_row), () => {
    expect run_program("--swmm 2027-06-01T08:00") == CommandResult {
      stdout: """
        squall: 19.00 mm in 15 min
          swmm: 2027-06-01 08:00 to 2027-06-02 08:20
        Wrote 2 series to rain
        SWMM step for all storms: 5 min

        """,
    }
  })
}

test "storms with different steps share one, and each run is as long as it is alone"
    with scenarios {
  storm_rows = "coarse,15,10,50,5,6,,\nhour,60,2,50,10,,270,18\nall day,1440,10,50,1440,,,"
  with_inputs(Inputs(day_table, two_areas, storm_rows), () => {
    expect run_program("--swmm 2028-02-27T23:50") == CommandResult {
      stdout: """
        coarse: 19.00 mm in 15 min
          note: the output step lowers the peak from 120.00 to 104.00 mm/h at West
          swmm: 2028-02-27 23:50 to 2028-02-29 00:08
        hour: 20.00 mm in 60 min
          swmm: 2028-02-29 23:50 to 2028-03-02 01:00
        all day: 72.00 mm in 1440 min
          swmm: 2028-03-02 23:50 to 2028-03-04 23:50
        Wrote 6 series to rain
        SWMM step for all storms: 2 min

        """,
    }

    expect read_file("rain/swmm/_all.csv") == """
      storm,start,end
      coarse,2028-02-27 23:50,2028-02-29 00:08
      hour,2028-02-29 23:50,2028-03-02 01:00
      all day,2028-03-02 23:50,2028-03-04 23:50

      """
  })
}

test "a storm may begin just as the last run ends, and otherwise waits for the start's time of day"
    with scenarios {
  storm_rows = "still,60,10,50,15,,,\nmoving,60,10,50,5,,90,36\nlast,60,2,50,10,,,"
  with_inputs(Inputs(day_table, two_areas, storm_rows), () => {
    expect run_program("--swmm 2027-12-30T08:00 --dry-hours 23") == CommandResult {
      stdout: """
        still: 32.00 mm in 60 min
          swmm: 2027-12-30 08:00 to 2027-12-31 08:00
        moving: 32.00 mm in 60 min
          swmm: 2027-12-31 08:00 to 2028-01-01 08:05
        last: 20.00 mm in 60 min
          swmm: 2028-01-02 08:00 to 2028-01-03 08:00
        Wrote 6 series to rain
        SWMM step for all storms: 5 min

        """,
    }
  })
}

test "a run with no dry hours may end at midnight, in a century that has no leap day"
    with scenarios {
  storm_rows = "a,60,2,50,60,,,\nb,1440,2,50,90,,,"
  with_inputs(Inputs(day_table, two_areas, storm_rows), () => {
    expect run_program("--swmm 2100-02-28T23:00 --dry-hours 0") == CommandResult {
      stdout: """
        a: 20.00 mm in 60 min
          swmm: 2100-02-28 23:00 to 2100-03-01 00:00
        b: 48.00 mm in 1440 min
          swmm: 2100-03-01 23:00 to 2100-03-02 23:00
        Wrote 4 series to rain
        SWMM step for all storms: 30 min

        """,
    }
  })
}

test "a start that isn't a real time exits with 2" with scenarios {
  with_inputs(Inputs(day_table, two_areas, squall_row), () => {
    start = each("2027-02-29T08:00", "1899-12-31T23:59", "2027-06-01T08:00:00")
    outcome = run_program("--swmm {start}")
    expect outcome.exit_code == 2 and outcome.stdout == "" and outcome.stderr.contains("--swmm")
    expect read_file("rain/runs.csv") is none
  })
}

test "the dry hours are a whole number up to a year's, and need --swmm" with scenarios {
  with_inputs(Inputs(day_table, two_areas, squall_row), () => {
    start = "--swmm 2027-06-01T08:00"
    options = each("--dry-hours 24", "{start} --dry-hours {each("-1", "8761", "1.5", "day")}")
    outcome = run_program(options)
    expect outcome.exit_code == 2 and outcome.stderr.contains("--dry-hours")
    expect read_file("rain/runs.csv") is none

    expect run_program("{start} --dry-hours 8760").stdout
      .contains("  swmm: 2027-06-01 08:00 to 2028-05-31 08:20\n")
  })
}

test "dry hours without --swmm are told that they need it" with scenarios {
  with_inputs(Inputs(two_hour_table, two_areas, hour_row), () => {
    outcome = run_program("--dry-hours 12")
    expect outcome.exit_code == 2 and outcome.stdout == ""
    expect outcome.stderr.contains("--dry-hours needs --swmm")
  })
}

const too_late = CommandResult {
  exit_code: 1,
  stderr: "designstorm: the SWMM simulation of all the storms would end after the year 9999\n",
}

test "a simulation has to end by the last minute of 9999" with scenarios {
  with_inputs(Inputs(day_table, two_areas, "{squall_row}\nsecond,15,2,50,5,,,"), () => {
    expect run_program("--swmm 9999-12-30T08:00") == too_late

    write_file("storms.csv", storms_csv(squall_row))
    expect run_program("--swmm 9999-12-30T23:40") == too_late
    expect read_file("rain/runs.csv") is none
    expect run_program("--swmm 9999-12-30T23:39").stdout.contains(" to 9999-12-31 23:59\n")
  })
}

test "each storm has the lines to paste into a model, and so do all of them together"
    with scenarios {
  storm_rows = "all day,1440,10,50,1440,,,\n{squall_row}"
  with_inputs(Inputs(day_table, two_areas, storm_rows), () => {
    expect run_program("--swmm 2027-06-01T08:00").exit_code == 0
    expect read_file("rain/swmm/squall.inp") == """
      [OPTIONS]
      START_DATE 06/01/2027
      START_TIME 08:00
      REPORT_START_DATE 06/01/2027
      REPORT_START_TIME 08:00
      END_DATE 06/02/2027
      END_TIME 08:20

      [RAINGAGES]
      West VOLUME 0:05 1.0 FILE "squall.dat" West MM
      Old_Town VOLUME 0:05 1.0 FILE "squall.dat" Old_Town MM

      """
    expect (read_file("rain/swmm/all day.inp") else "").ends_with(
      "\nOld_Town VOLUME 24:00 1.0 FILE \"all day.dat\" Old_Town MM\n"
    )
    expect read_file("rain/swmm/_all.inp") == """
      [OPTIONS]
      START_DATE 06/01/2027
      START_TIME 08:00
      REPORT_START_DATE 06/01/2027
      REPORT_START_TIME 08:00
      END_DATE 06/04/2027
      END_TIME 08:20

      [RAINGAGES]
      West VOLUME 0:05 1.0 FILE "_all.dat" West MM
      Old_Town VOLUME 0:05 1.0 FILE "_all.dat" Old_Town MM

      """
  })
}

test "areas that would share a gage are refused, but only with --swmm" with scenarios {
  area_rows = "Old Town,0,0\nWest,1500,0\nold_town,3000,0"
  with_inputs(Inputs(day_table, area_rows, still_row), () => {
    expect run_program("--swmm 2027-06-01T08:00") == CommandResult {
      exit_code: 1,
      stderr: "designstorm: areas.csv: cell A4: cell A2 has the same name as a SWMM gage, where each space becomes _\n",
    }

    expect run_program()
      == CommandResult { stdout: "still: 19.00 mm in 15 min\nWrote 3 series to rain\n" }
  })
}

test "a rain file has each step with rain, area by area and then by time" with scenarios {
  storm_rows = "{squall_row}\nblock,10,2,50,10,,,"
  with_inputs(Inputs(day_table, two_areas, storm_rows), () => {
    expect run_program("--swmm 2027-12-31T23:50").exit_code == 0
    expect read_file("rain/swmm/block.dat")
      == "West 2027 12 31 23 50 9.00\nOld_Town 2027 12 31 23 50 9.00\n"
    expect read_file("rain/swmm/_all.dat") == """
      West 2027 12 31 23 50 3.00
      West 2027 12 31 23 55 10.00
      West 2028 01 01 00 00 6.00
      West 2028 01 02 23 50 4.50
      West 2028 01 02 23 55 4.50
      Old_Town 2027 12 31 23 55 3.00
      Old_Town 2028 01 01 00 00 10.00
      Old_Town 2028 01 01 00 05 6.00
      Old_Town 2028 01 02 23 50 4.50
      Old_Town 2028 01 02 23 55 4.50

      """
  })
}

test "--swmm adds its files, even the joint ones for a single storm, and changes no other"
    with scenarios {
  with_inputs(usual, () => {
    expect run_program(out: "plain").exit_code == 0
    expect run_program("--swmm 2027-06-01T08:00").exit_code == 0
    var files = files_in("rain")
    for name in ["squall.dat", "squall.inp", "_all.dat", "_all.inp", "_all.csv"] {
      expect files.swap_remove("swmm/{name}") is not none
    }

    expect files == files_in("plain")
  })
}

type Year = Int where 1900 <= it <= 9990
type MinuteOfYear = Int where 0 <= it < 365 * 1440
type Multiple = Int where 1 <= it <= 6

// The year, month, day, hour and minute that come this long after `first_year` began, as text. It
// counts off a month at a time.
fn counted_time(first_year: Int, minutes: Int) -> List<Text> {
  var year = first_year, month = 1, days = minutes / 1440
  loop {
    is_leap = year % 4 == 0 and (year % 100 != 0 or year % 400 == 0)
    length = [31, if is_leap { 29 } else { 28 }, 31, 30, 31, 30, 31, 31, 30, 31, 30, 31][month - 1]
    if days < length { break }
    days -= length
    year += month / 12
    month = month % 12 + 1
  }

  [year, month, days + 1, minutes / 60 % 24, minutes % 60].map(number => number.zero_pad(2))
}

fn counted_text(first_year: Int, minutes: Int) -> Text {
  parts = counted_time(first_year, minutes)
  "{parts[..3].join("-")} {parts[3..].join(":")}"
}

// The lines for a series file's rain, if its minute 0 comes `begin` minutes after the year began.
fn model_lines(gage: Str, series: Str, step: Int, year: Int, begin: Int) -> Text {
  var lines = ""
  for at, depth in read_depths(series) {
    if depth == 0 { continue }
    lines.add("{gage} {counted_time(year, begin + at * step).join(" ")} {two_places(depth)}\n")
  }

  lines
}

// The model starts from the series files, and from those of a second run in the joint step.
test "SWMM's rain and times are the same as a model's" (
  wanted: [Wanted; 3],
  multiple: Multiple,
  far: (Near, Near),
  year: Year,
  start: MinuteOfYear,
  dry_hours: DryHours,
) with scenarios {
  steps = wanted.map(storm => storm.output_step * multiple)
  var joint_step = steps[0]
  while steps.any(step => step % joint_step != 0) { joint_step -= 1 }

  inputs = Inputs {
    rainfall: samples.city_csv,
    areas: areas_csv("z 1,{far.0},{far.1}\na b c,1500,-5"),
    storms: wanted_csv(wanted, _ => joint_step),
  }

  with_inputs(inputs, () => {
    expect run_program(out: "cut").exit_code == 0
    write_file("storms.csv", wanted_csv(wanted, storm => storm.output_step * multiple))
    start_text = counted_text(year, start).replace(" ", "T")
    outcome = run_program("--swmm {start_text} --dry-hours {dry_hours}")
    expect outcome.stdout.ends_with("SWMM step for all storms: {joint_step} min\n")

    var joint: List<Text> = ["", ""], times = "storm,start,end\n", begin: Int = start
    for at, step in steps {
      var alone = ""
      for area, (name, gage) in [("z 1", "z_1"), ("a b c", "a_b_c")] {
        (series, cut) = ("rain/series/s{at}/{name}.csv", "cut/series/s{at}/{name}.csv")
        alone.add(model_lines(gage, series, step, year, start))
        joint[area].add(model_lines(gage, cut, joint_step, year, begin))

        // The shorter steps add up to the series' own.
        sums = read_depths(cut).chunks(step / joint_step).map(depths => depths.sum())
        expect sums == read_depths(series)
      }

      expect read_file("rain/swmm/s{at}.dat") == alone
      end = begin + read_depths("rain/series/s{at}/z 1.csv").size * step + dry_hours * 60
      times.add("s{at},{counted_text(year, begin)},{counted_text(year, end)}\n")
      while begin < end { begin += 1440 }
    }

    expect read_file("rain/swmm/_all.dat") == joint.join("")
    expect read_file("rain/swmm/_all.csv") == times
  })
}
