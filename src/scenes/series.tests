// The series files and the run list.
import server/scenarios { CommandResult, read_file }
import /src/hyetograph
import /src/main { Inputs, read_depths, run_program, short_table, usual, with_inputs }
import /src/mass_curve
import /src/models { gauged, two_places }
import /src/samples { areas_csv, curve_of }
import /src/units
import ./notes { lowered, no_row_note }
import ./positions { degrees_refused }
import ./wanted { Near, SmallStep, Wanted, Whole, wanted_csv }

test "a storm crosses two areas" with scenarios {
  with_inputs(usual, () => {
    expect run_program() == CommandResult {
      stdout: "squall: 27.00 mm in 40 min\n{lowered} 96.00 to 66.00 mm/h at East End\nWrote 2 series to rain\n",
    }

    expect read_file("rain/runs.csv") == """
      storm,area,minutes,years,depth_mm,delay_s,step_min,steps,peak_start_min,peak_mm_h,series,chart
      squall,West,40,10,27.00,0,10,6,10,96.00,series/squall/West.csv,charts/squall/West.svg
      squall,East End,40,10,27.00,900,10,6,30,66.00,series/squall/East End.csv,charts/squall/East End.svg

      """
    expect read_file("rain/series/squall/East End.csv") == """
      start_min,end_min,depth_mm,intensity_mm_h
      0,10,0.00,0.00
      10,20,1.50,9.00
      20,30,9.50,57.00
      30,40,11.00,66.00
      40,50,4.00,24.00
      50,60,1.00,6.00

      """
  })
}

type Rarity = Int where 200 <= it <= 1000
type Offset = Int where -20_000 <= it <= 20_000

test "whatever the storm, its files keep the rules" (
  wanted_count: SmallStep,
  step: SmallStep,
  output_step: SmallStep,
  rarity: Rarity,
  peak: Whole,
  east: Offset,
) with scenarios {
  minutes = step * wanted_count.clamp(10.ceil_div(step), 40 / step)  // This keeps it in the table.
  years = units.TwoPlaces.units(rarity)
  storm_row = "s,{minutes},{years},{peak},{step},{output_step},270,3.6"
  with_inputs(Inputs(short_table, "a,0,0\nb,{east},777", storm_row), () => {
    expect run_program().exit_code == 0

    runs = (read_file("rain/runs.csv") else panic("the run list is missing")).lines()
      .map(line => Text(line))
    expect runs.size == 3
    for run in runs[1..] {
      cells = run.split(',').list()
      depths = read_depths("rain/{cells[10]}")
      expect units.TwoPlaces.units(depths.sum()).text() == cells[4]
      expect depths.all(depth => depth >= 0)

      // The storm goes east at a meter a second.
      delay = max(if cells[1] == "a" { -east } else { east }, 0)
      length = output_step * 60
      expect cells[5] == "{delay}"
      expect depths.size == (east.abs() + minutes * 60).ceil_div(length)
      expect depths[..delay / length].sum() == 0
      expect depths[(delay + minutes * 60).ceil_div(length)..].sum() == 0
    }
  })
}

fn per_hour(depth: Int, minutes: Int) -> Int { (120 * depth + minutes) / (2 * minutes) }

// The model starts from the designed shape, which has claims and tests of its own.
test "each storm's series in each area, the run list and the summary are the same as a model's" (
  wanted: [Wanted; 2],
  places: [(Near, Near); 3],
) with scenarios {
  var area_rows = List<Text>()
  for at, (east, north) in places { area_rows.push("a{at},{east},{north}") }

  var files = Map<Text, Text>(), runs = "", summary = ""
  for number, storm in wanted {
    Wanted { count, step, output_step, peak, years, is_northbound } = storm
    minutes = count * step
    curve = curve_of(samples.city_table(), units.Years(years))
    shape = hyetograph.design(curve, minutes, step, hyetograph.PeakPosition(peak))
    along = places.map(((east, north)) => if is_northbound { north } else { east })
    (first, last) = (along.min() else never, along.max() else never)
    var peaks = List<Int>()
    for at, meters in along {
      depths = gauged(shape, step, meters - first, last - meters, output_step)
      var text = "start_min,end_min,depth_mm,intensity_mm_h\n", heaviest = 0
      for row, depth in depths {
        text.add(
          "{row * output_step},{(row + 1) * output_step},{two_places(depth)},{two_places(per_hour(depth, output_step))}\n"
        )
        if depth > depths[heaviest] { heaviest = row }
      }

      name = "s{number}/a{at}"
      files["series/{name}.csv"] = text
      runs.add("s{number},a{at},{minutes},{years},{two_places(shape.sum())},{meters - first},")
      runs.add("{output_step},{depths.size},{heaviest * output_step},")
      runs.add(
        "{two_places(per_hour(depths[heaviest], output_step))},series/{name}.csv,charts/{name}.svg\n"
      )
      peaks.push(per_hour(depths[heaviest], output_step))
    }

    summary.add("s{number}: {two_places(shape.sum())} mm in {minutes} min\n")
    if step < 5 { summary.add("{no_row_note(5, step)}\n") }
    (built, lowest) = (per_hour(shape.max() else never, step), peaks.min() else never)
    if 20 * (built - lowest) > built {
      area = peaks.find(lowest) else panic("that's one of them")
      summary.add("{lowered} {two_places(built)} to {two_places(lowest)} mm/h at a{area}\n")
    }
  }

  inputs = Inputs {
    rainfall: samples.city_csv,
    areas: areas_csv(area_rows.join("\n")),
    storms: wanted_csv(wanted),
  }

  with_inputs(inputs, () => {
    outcome = run_program()
    if places.any(place => place != places[0])
        and places.all(a => places.all(b => a.0 - b.0 < 5 and a.1 - b.1 < 5)) {
      expect outcome == degrees_refused
      return
    }

    expect outcome == CommandResult { stdout: "{summary}Wrote 6 series to rain\n" }
    for path, text in files { expect read_file("rain/{path}") == text }
    expect (read_file("rain/runs.csv") else "").cut('\n').1 == runs
  })
}

fn longest_dry_spell(depths: [Int]) -> Int? {
  depths.split_where(depth => depth > 0).map(spell => spell.size).max()
}

test "a long storm in short steps has light rain out to its ends" with scenarios {
  storm_rows = "three-day,4320,2,50,1,,,\nten-day,14400,2,50,1,,,"
  table = "minutes,2\n5,7.1\n60,21.3\n1440,49.2\n4320,65\n14400,95\n"
  with_inputs(Inputs(table, "Basin,0,0", storm_rows), () => {
    note = no_row_note(5, 1)
    expect run_program() == CommandResult {
      stdout: "three-day: 65.00 mm in 4320 min\n{note}\nten-day: 95.00 mm in 14400 min\n{note}\nWrote 2 series to rain\n",
    }

    three_day = read_depths("rain/series/three-day/Basin.csv")
    ten_day = read_depths("rain/series/ten-day/Basin.csv")
    expect longest_dry_spell(three_day) is some(minutes) and minutes <= 10
    expect longest_dry_spell(ten_day) is some(minutes) and minutes <= 10

    // In unrounded steps, the wettest 3 days have 65.30 mm.
    totals = mass_curve.MassCurve(ten_day.map(depth => units.Depth(depth)), 1).totals
    wettest = List.filled_by(totals.size - 4320, at => totals[at + 4320] - totals[at]).max()
    expect wettest is some(rain) and (rain - 6530).abs() <= 2
  })
}
