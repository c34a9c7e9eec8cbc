// Reads the rainfall table, which has durations down the side and return periods across the top.
import ./rainfall { Grid, Inversion, Inverted, Table, Total }
import ./sheet { Cell, Refusal, Sheet }
import ./units { Minutes, TwoPlaces, Years }
import ./uplift { Blocked, Obstacle, Uplift }

// With an uplift, it returns the raised table.
pub fn parse(text: Str, optional_uplift: Uplift? = none) -> Table {
  source = Sheet.parse(text)
  column_of = find_columns(source.header)
  years = column_of.keys().sorted()

  var row_of = Map<Minutes, Size>()
  var rows = source.read_rows(row => {
    minutes = row.cell(0).minutes()
    if row_of.get(minutes) is some(first) {
      fail row.cell(0).refusal("row {first} is for {minutes} minutes too")
    }

    row_of[minutes] = row.number
    rainfall.Row { minutes, totals: years.map(period => total(row.cell(column_of[period]))) }
  })

  rows.sort_by(row => row.minutes)

  published = Table(Grid { years, rows }) catch inverted {
    fail Refusal {
      problems: inverted.inversions.map(pair => explain_inversion(pair, row_of, column_of)),
    }
  }

  uplift = optional_uplift else return published
  uplift.apply(published) catch e {
    problems = match e {
      Blocked(blocked) => blocked.obstacles.map(each => explain_obstacle(each, row_of, column_of))
      Inverted(inverted) => inverted.inversions.map(
        pair => "after the uplift, {explain_inversion(pair, row_of, column_of)}"
      )
    }

    fail Refusal { problems }
  }
}

// Returns the column of each return period.
fn find_columns(header: sheet.Row) -> Map<Years, Size> {
  // The heading has to give the unit, since a table in hours would look just as good.
  if header.cell(0).text.lower_ascii() != "minutes" or header.cells.size < 2 {
    fail header.cell(0).expected(`"minutes", and return periods to the right of it`)
  }

  var column_of = Map<Years, Size>()
  for column in 1..header.cells.size {
    heading = header.cell(column)
    years = heading.years()
    if column_of.get(years) is some(first) {
      fail heading.refusal("cell {header.cell(first).address()} has the same return period")
    }

    column_of[years] = column
  }

  column_of
}

fn total(cell: Cell) -> Total {
  if TwoPlaces.read(cell.text) is some(number) and Total.of(number.units) is some(depth) {
    return depth
  }

  fail cell.expected("a depth from 0.01 to 100000 mm, with at most two decimals")
}

fn explain_inversion(
  pair: Inversion,
  row_of: Map<Minutes, Size>,
  column_of: Map<Years, Size>,
) -> Text {
  harsher = describe(pair.harsher, row_of, column_of)
  milder = describe(pair.milder, row_of, column_of)
  difference = if pair.harsher.years == pair.milder.years { "longer" } else { "rarer" }
  "a {difference} storm brings less rain: {harsher} is below {milder}"
}

fn explain_obstacle(
  obstacle: Obstacle,
  row_of: Map<Minutes, Size>,
  column_of: Map<Years, Size>,
) -> Text {
  match obstacle {
    :beyond_bands(minutes) => "cell {sheet.address(row_of[minutes], 0)}: {minutes} minutes is longer than the uplift's last band"
    :too_deep(cell, percent) =>
      "an uplift of {percent}% raises {describe(cell, row_of, column_of)} above 100000 mm"
  }
}

fn describe(cell: rainfall.Cell, row_of: Map<Minutes, Size>, column_of: Map<Years, Size>) -> Text {
  address = sheet.address(row_of[cell.minutes], column_of[cell.years])
  storm = "{cell.minutes} min, {units.short_text(cell.years)}-year"
  "cell {address} ({storm}: {units.depth_text(cell.total)} mm)"
}
