// An uplift for a wetter climate, which adds a percentage to each row of the rainfall table.
import ./plan { Plan, Storm }
import ./rainfall { Cell, Grid, Inverted, Row, Table, Total }
import ./travel { Position }
import ./units { Minutes }

// How much is added to a depth, in percent.
pub type Increase = Int where 0 <= it <= 200

// It covers the durations up to and including `longest` that no earlier band does.
pub data Band { longest: Minutes, percent: Increase }

pub data Uplift { bands: List<Band> }
  where bands.size > 0, every i in 1..bands.size { bands[i - 1].longest < bands[i].longest }

pub Uplift is Shown {
  fn text(self) -> Text {
    @bands.map(band => "{band.longest}:{band.percent}").join(",")
  }
}

pub Uplift is FromText {
  misfit = "must be pairs such as 60:40,1440:20, with whole minutes that rise, from 1 to 527040, and whole percents from 0 to 200"

  fn read(text: Str) -> Uplift? {
    var bands = List<Band>()
    for pair in text.split(',') {
      band = try read_band(pair)
      if bands.last() is some(before) and band.longest <= before.longest { return none }
      bands.push(band)
    }

    Uplift { bands }
  }
}

fn read_band(pair: Str) -> Band? {
  (minutes, some(percent)) = pair.cut(':') else return none
  Band {
    longest: try Minutes.of(try minutes.parse_digits(10)),
    percent: try Increase.of(try percent.parse_digits(10)),
  }
}

// The line that says which uplift a run used.
pub fn Uplift.summary(self) -> Text {
  "Uplift: {@bands.map(band => "{band.percent}% up to {band.longest} min").join(", ")}"
}

// Why a row or a cell of the table can't be raised. A cell has its published depth.
pub type Obstacle = beyond_bands(Minutes) | too_deep(Cell, Increase)

pub data Blocked { obstacles: List<Obstacle> }

// This is the first band that's long enough.
spec fn Uplift.covers(self, band: Int, minutes: Int) -> Bool {
  0 <= band < @bands.size
    and minutes <= @bands[band].longest
    and every earlier in 0..band { @bands[earlier].longest < minutes }
}

// `raised` is the nearest hundredth to `total` with the percentage added, and a half goes up.
spec fn is_raised(total: Int, percent: Int, raised: Int) -> Bool {
  -50 < 100 * (raised - total) - total * percent <= 50
}

// With the percentage added, it rounds to more than 100000 mm.
spec fn is_too_deep(total: Int, percent: Int) -> Bool {
  100 * total + total * percent >= 100 * 10_000_000 + 50
}

spec fn Uplift.can_raise(self, row: Row) -> Bool {
  any at, band in @bands {
    @covers(at, row.minutes) and every total in row.totals { not is_too_deep(total, band.percent) }
  }
}

spec fn Uplift.raises(self, row: Row, raised: Row) -> Bool {
  raised.minutes == row.minutes
    and raised.totals.size == row.totals.size
    and any at, band in @bands {
      @covers(at, row.minutes) and every column, total in row.totals {
        is_raised(total, band.percent, raised.totals[column])
      }
    }
}

// The two have the same durations and return periods, and each row is raised by its own band.
spec fn Uplift.raises_all(self, grid: Grid, raised: Grid) -> Bool {
  raised.years == grid.years
    and raised.rows.size == grid.rows.size
    and every at, row in grid.rows { @raises(row, raised.rows[at]) }
}

// The raised depths go through the same check as the published ones, since a shorter storm that
// gets a larger percentage may overtake a longer one.
pub fn Uplift.apply(self, table: Table) -> Table {
  claim if succeeds { @raises_all(table.grid, result.grid) }
  claim (fails Blocked { .. }) == not every row in table.grid.rows { @can_raise(row) }

  // Otherwise it's refused just if the raised rain falls somewhere.
  claim if @raise_grid(table.grid) returns raised {
    succeeds == rainfall.never_falls(raised)
      and if fails Inverted { inversions } { rainfall.are_the_faults(raised, inversions) }
  }

  Table(@raise_grid(table.grid))
}

fn Uplift.raise_grid(self, grid: Grid) -> Grid {
  claim succeeds == every row in grid.rows { @can_raise(row) }
  claim if succeeds { @raises_all(grid, result) }

  var rows = List<Row>(), obstacles = List<Obstacle>()
  for at, row in grid.rows {
    invariant obstacles.is_empty() == every done in 0..at { @can_raise(grid.rows[done]) }
    invariant if obstacles.is_empty() {
      rows.size == at and every done in 0..at { @raises(grid.rows[done], rows[done]) }
    }

    percent = @percent(row.minutes) else {
      obstacles.push(:beyond_bands(row.minutes))
      continue
    }

    spec was_clear = obstacles.is_empty()
    var totals = List<Total>()
    for column, total in row.totals {
      invariant obstacles.is_empty()
        == (was_clear and every left in 0..column { not is_too_deep(row.totals[left], percent) })
      invariant if obstacles.is_empty() {
        totals.size == column
          and every left in 0..column { is_raised(row.totals[left], percent, totals[left]) }
      }

      if raise(total, percent) is some(raised) {
        totals.push(raised)
      } else {
        cell = Cell { minutes: row.minutes, years: grid.years[column], total }
        obstacles.push(:too_deep(cell, percent))
      }
    }

    rows.push(Row { minutes: row.minutes, totals })
  }

  if not obstacles.is_empty() { fail Blocked { obstacles } }
  Grid { years: grid.years, rows }
}

// Returns none for a duration that's longer than the last band.
fn Uplift.percent(self, minutes: Minutes) -> Increase? {
  claim (result is none) == (minutes > @bands[@bands.size - 1].longest)
  claim every at, band in @bands {
    if @covers(at, minutes) { result == band.percent }
  }

  claim if result is not none {
    any at in 0..@bands.size { @covers(at, minutes) }
  }

  @bands.get(@bands.partition_point(band => band.longest < minutes))?.percent
}

// Returns none if that's more than a table may hold.
fn raise(total: Total, percent: Increase) -> Total? {
  claim (result is none) == is_too_deep(total, percent)
  claim if result is some(raised) { is_raised(total, percent, raised) }

  Total.of((total * (100 + percent) + 50) / 100)
}

// An uplift never leaves a drain to be sized for less rain than was published.
pub proof fn never_lowers(uplift: Uplift, table: Table) {
  claim if uplift.apply(table) returns raised {
    every at, row in table.grid.rows {
      every column, total in row.totals { total <= raised.grid.rows[at].totals[column] }
    }
  }
}

// With 0% in every band, a table that they cover is accepted, and comes out as it went in.
pub proof fn zero_changes_nothing(uplift: Uplift, table: Table) {
  require every band in uplift.bands { band.percent == 0 }
  require every row in table.grid.rows {
    row.minutes <= uplift.bands[uplift.bands.size - 1].longest
  }

  claim uplift.apply(table) returns raised and raised.grid == table.grid

  // Each row has a band, and 0% can't raise a depth too far.
  prove every row in table.grid.rows { uplift.can_raise(row) } by {
    prove uplift.percent(row.minutes) is not none
  }
}

// A storm that's in the table gets exactly its cell's raised depth.
pub proof fn storm_gets_its_raised_cell(
  uplift: Uplift,
  table: Table,
  storm: Storm,
  positions: [Position],
) {
  require not positions.is_empty()
  claim if uplift.apply(table) returns raised and Plan(storm, raised, positions) returns planned {
    every row in table.grid.rows {
      every column, period in table.grid.years {
        every at, band in uplift.bands {
          if row.minutes == storm.minutes
              and period == storm.years
              and uplift.covers(at, row.minutes) {
            is_raised(row.totals[column], band.percent, planned.depth())
          }
        }
      }
    }
  }
}
