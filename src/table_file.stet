// Reads the rainfall table, which has durations down the side and return periods across the top.
import ./rainfall { Grid, Inversion, Inverted, Table, Total }
import ./sheet { Cell, Refusal, Sheet }
import ./units { Minutes, TwoPlaces, Years }
import ./uplift { Blocked, Obstacle, Uplift }

// Where the file has each duration's row and each return period's column. The table is sorted, so
// it takes this to name one of its cells.
type Layout { rows: Map<Minutes, Size>, columns: Map<Years, Size> }

pub fn parse(text: Str) -> Table {
  (grid, layout) = read_grid(text)
  check_order(grid, layout)
}

// The table has to pass as it's published too, or an uplift could hide a mistake in it.
pub fn parse_raised(text: Str, uplift: Uplift) -> Table {
  (grid, layout) = read_grid(text)
  published = check_order(grid, layout)
  uplift.apply(published) catch e {
    problems = match e {
      Blocked(blocked) => blocked.obstacles.map(obstacle => layout.explain_obstacle(obstacle))
      Inverted(inverted) =>
        inverted.inversions.map(pair => "after the uplift, {layout.explain_inversion(pair)}")
    }

    fail Refusal { problems }
  }
}

fn check_order(take grid: Grid, layout: Layout) -> Table {
  Table(grid) catch inverted {
    fail Refusal { problems: inverted.inversions.map(pair => layout.explain_inversion(pair)) }
  }
}

fn read_grid(text: Str) -> (Grid, Layout) {
  source = Sheet.parse(text)
  var layout = Layout { rows: Map(), columns: find_columns(source.header) }
  years = layout.columns.keys().sorted()

  var rows = source.read_rows(row => {
    minutes = row.cell(0).minutes()
    if layout.rows.get(minutes) is some(first) {
      fail row.cell(0).refusal("row {first} is for {minutes} minutes too")
    }

    layout.rows[minutes] = row.number
    rainfall.Row { minutes, totals: years.map(period => total(row.cell(layout.columns[period]))) }
  })

  rows.sort_by(row => row.minutes)
  (Grid { years, rows }, layout)
}

// Returns the column of each return period.
fn find_columns(header: sheet.Row) -> Map<Years, Size> {
  // The heading has to give the unit, since a table in hours would look just as good.
  if header.cell(0).text.lower_ascii() != "minutes" or header.cells.size < 2 {
    fail header.cell(0).expected(`"minutes", and return periods to the right of it`)
  }

  var columns = Map<Years, Size>()
  for column in 1..header.cells.size {
    heading = header.cell(column)
    years = heading.years()
    if columns.get(years) is some(first) {
      fail heading.refusal("cell {header.cell(first).address()} has the same return period")
    }

    columns[years] = column
  }

  columns
}

fn total(cell: Cell) -> Total {
  if TwoPlaces.read(cell.text) is some(number) and Total.of(number.units) is some(depth) {
    return depth
  }

  fail cell.expected("a depth from 0.01 to 100000 mm, with at most two decimals")
}

fn Layout.explain_inversion(self, pair: Inversion) -> Text {
  difference = if pair.harsher.years == pair.milder.years { "longer" } else { "rarer" }
  "a {difference} storm brings less rain: {@describe(pair.harsher)} is below {@describe(pair.milder)}"
}

fn Layout.explain_obstacle(self, obstacle: Obstacle) -> Text {
  match obstacle {
    :beyond_bands(minutes) => "cell {sheet.address(@rows[minutes], 0)}: {minutes} minutes is longer than the uplift's last band"
    :too_deep(cell, percent) => "an uplift of {percent}% raises {@describe(cell)} above 100000 mm"
  }
}

fn Layout.describe(self, cell: rainfall.Cell) -> Text {
  address = sheet.address(@rows[cell.minutes], @columns[cell.years])
  storm = "{cell.minutes} min, {units.short_text(cell.years)}-year"
  "cell {address} ({storm}: {units.depth_text(cell.total)} mm)"
}
