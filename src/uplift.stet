// A climate allowance, which adds a percentage to each row of the rainfall table.
import ./rainfall { Cell, Grid, Row, Table, Total }
import ./units { Minutes }

pub const summary_path = "uplift.txt"

pub type Percent = Int where 0 <= it <= 200

// It covers the durations up to and including `longest` that no earlier band does.
pub data Band { longest: Minutes, percent: Percent }

pub data Uplift { bands: List<Band> }
  where bands.size > 0, every i in 1..bands.size { bands[i - 1].longest < bands[i].longest }

pub Uplift is Shown {
  fn text(self) -> Text {
    @bands.map(band => "{band.longest}:{band.percent}").join(",")
  }
}

pub Uplift is FromText {
  misfit = "must be pairs such as 60:40,1440:20, with whole minutes that rise, from 1 to 527040, and whole percents from 0 to 200"

  fn read(text: Str) -> Uplift? {
    var bands = List<Band>()
    for pair in text.split(',') {
      band = try read_band(pair)
      if bands.last() is some(before) and band.longest <= before.longest { return none }
      bands.push(band)
    }

    Uplift { bands }
  }
}

fn read_band(pair: Str) -> Band? {
  (minutes, some(percent)) = pair.cut(':') else return none
  Band {
    longest: try Minutes.of(try minutes.parse_digits(10)),
    percent: try Percent.of(try percent.parse_digits(10)),
  }
}

// The line that tells one scenario from another.
pub fn Uplift.summary(self) -> Text {
  "Uplift: {@bands.map(band => "{band.percent}% up to {band.longest} min").join(", ")}"
}

// Why a row or a cell of the table can't be raised. A cell has its published depth.
pub type Obstacle = beyond_bands(Minutes) | too_deep(Cell, Percent)

pub data Blocked { obstacles: List<Obstacle> }

// The raised depths go through the same check as the published ones, since a shorter storm that
// gets a larger percentage may overtake a longer one.
pub fn Uplift.apply(self, table: Table) -> Table {
  var rows = List<Row>(), obstacles = List<Obstacle>()
  for row in table.grid.rows {
    percent = @percent(row.minutes) else {
      obstacles.push(:beyond_bands(row.minutes))
      continue
    }

    var totals = List<Total>()
    for column, total in row.totals {
      if raise(total, percent) is some(raised) {
        totals.push(raised)
      } else {
        cell = Cell { minutes: row.minutes, years: table.grid.years[column], total }
        obstacles.push(:too_deep(cell, percent))
      }
    }

    rows.push(Row { minutes: row.minutes, totals })
  }

  if not obstacles.is_empty() { fail Blocked { obstacles } }
  Table(Grid { years: table.grid.years, rows })
}

// Returns none for a duration that's longer than the last band.
fn Uplift.percent(self, minutes: Minutes) -> Percent? {
  @bands.get(@bands.partition_point(band => band.longest < minutes))?.percent
}

// Returns none if that's more than a table may hold.
fn raise(total: Total, percent: Percent) -> Total? {
  Total.of((total * (100 + percent) + 50) / 100)
}
