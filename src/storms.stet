// Reads the storms that the engineer wants, and plans each one.
import ./areas { Area }
import ./names { Names }
import ./plan { Obstacle, Peak, Plan, Storm }
import ./rainfall { Table }
import ./sheet { Cell, Refusal, Row, Sheet }
import ./travel { Bearing, KilometersPerHour, Motion }
import ./units { TwoPlaces }

// Every column is needed, even if its cells are blank. Otherwise a misspelled heading would quietly
// give a different storm.
data Columns {
  name: Size,
  minutes: Size,
  years: Size,
  peak: Size,
  step: Size,
  output_step: Size,
  from: Size,
  speed: Size,
}

pub fn parse(text: Str, table: Table, areas: [Area]) -> List<Plan> {
  source = Sheet.parse(text)
  columns = Columns {
    name: source.column("name"),
    minutes: source.column("minutes"),
    years: source.column("years"),
    peak: source.column("peak_percent"),
    step: source.column("step_min"),
    output_step: source.column("output_step_min"),
    from: source.column("from_degrees"),
    speed: source.column("speed_kmh"),
  }

  positions = areas.map(area => area.position)
  var used = Names()
  source.read_rows(row => {
    storm = read_storm(row, columns, edit used)
    Plan(storm, table, positions) catch obstacle { fail explain(obstacle, row, columns, table) }
  })
}

fn read_storm(row: Row, columns: Columns, edit used: Names) -> Storm {
  name = used.add(row.cell(columns.name))
  minutes = row.cell(columns.minutes).minutes()
  years = row.cell(columns.years).years()
  peak = read_peak(row.cell(columns.peak))
  step = row.cell(columns.step).minutes()
  output_cell = row.cell(columns.output_step)
  output_step = if output_cell.text.is_empty() { step } else { output_cell.minutes() }
  motion = read_motion(row.cell(columns.from), row.cell(columns.speed))
  Storm { name, minutes, years, step, peak, output_step, motion }
}

fn read_motion(from: Cell, speed: Cell) -> Motion? {
  if from.text.is_empty() and speed.text.is_empty() { return none }
  Motion { from: bearing(from), speed: kilometers_per_hour(speed) }
}

fn read_peak(cell: Cell) -> Peak {
  if TwoPlaces.read(cell.text) is some(number) and Peak.of(number) is some(peak) { return peak }

  // This reads a float, since a ratio often has three decimals, as 0.375 does.
  if cell.text.to_float() is some(number) and 0 < number < 1 {
    fail cell.expected("a percent, such as 35 and not 0.35")
  }

  fail cell.expected("a percentage from 0 to 100, with at most two decimals")
}

const still_hint = "for a storm that doesn't move, leave both direction and speed blank"

fn bearing(cell: Cell) -> Bearing {
  if cell.text.to_float() is some(number) and Bearing.of(number) is some(from) { return from }
  fail cell.expected("degrees from 0 to 360 ({still_hint})")
}

fn kilometers_per_hour(cell: Cell) -> KilometersPerHour {
  if cell.text.to_float() is some(number) and KilometersPerHour.of(number) is some(speed) {
    return speed
  }

  fail cell.expected("a speed above 0 km/h ({still_hint})")
}

fn explain(obstacle: Obstacle, row: Row, columns: Columns, table: Table) -> Refusal {
  years = table.grid.years.map(period => units.short_text(period))
  minutes = table.grid.rows.map(each => each.minutes)
  match obstacle {
    :years_beyond_table => row.cell(columns.years)
      .expected("a return period within the table's {years[0]} to {years[years.size - 1]} years")
    :minutes_beyond_table => row.cell(columns.minutes)
      .expected("a duration within the table's {minutes[0]} to {minutes[minutes.size - 1]} minutes")
    :uneven_step => row.cell(columns.step)
      .expected("a step that divides the storm's {row.cell(columns.minutes).text} minutes evenly")
    :too_slow => row.cell(columns.speed).expected("a speed that crosses the areas within a year")
  }
}
