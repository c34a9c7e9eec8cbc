// A city's rainfall table, and the rule that a longer or rarer storm never brings less rain.
import ./units { Depth, Minutes, Years }

// A table has no zeros, since its depths are interpolated by their logarithms.
pub type Total = Depth where it > 0

// The totals for one duration, with one for each return period.
pub data Row { minutes: Minutes, totals: List<Total> }

// Totals by duration and return period, in rising order of both. They haven't been compared yet.
pub data Grid { years: List<Years>, rows: List<Row> }
  where years.size > 0 and rows.size > 0,
    every row in rows { row.totals.size == years.size },
    every i in 1..years.size { years[i - 1] < years[i] },
    every i in 1..rows.size { rows[i - 1].minutes < rows[i].minutes }

pub data Cell { minutes: Minutes, years: Years, total: Total }

// Two neighboring cells, of which the longer or rarer storm has less rain.
pub data Inversion { milder: Cell, harsher: Cell }

pub data Inverted { inversions: List<Inversion> }

// A grid that has passed the check.
pub type Table { pub readonly grid: Grid }
  claim never_falls(@grid)

// No storm has less rain than any other that's at most as long and at most as rare.
pub spec fn never_falls(grid: Grid) -> Bool {
  every row in 0..grid.rows.size {
    every column in 0..grid.years.size {
      every longer in row..grid.rows.size {
        every rarer in column..grid.years.size {
          grid.rows[row].totals[column] <= grid.rows[longer].totals[rarer]
        }
      }
    }
  }
}

pub fn Table.new(take grid: Grid) -> Table {
  claim fails == not never_falls(old grid)
  claim if succeeds { result.grid == old grid }
  claim if fails Inverted { inversions } { are_the_faults(old grid, inversions) }

  inversions = find_inversions(grid)
  if not inversions.is_empty() { fail Inverted { inversions } }
  Table { grid }
}

// Rain is taken as steady within the table's shortest row, so a storm that's built in shorter steps
// may peak too low. Returns that row's duration, or none if `step` is at least as long.
pub fn Table.row_that_flattens_peak(self, step: Minutes) -> Minutes? {
  claim (result is none) == any row in @grid.rows { row.minutes <= step }
  claim if result is some(shortest) {
    (any row in @grid.rows { row.minutes == shortest })
      and every row in @grid.rows { row.minutes >= shortest }
  }

  shortest = @grid.rows[0].minutes
  if shortest > step { shortest } else { none }
}

fn Grid.cell(self, row: Size, column: Size) -> Cell {
  require row < @rows.size, column < @years.size

  Cell { minutes: @rows[row].minutes, years: @years[column], total: @rows[row].totals[column] }
}

spec fn is_at(grid: Grid, cell: Cell, row: Int, column: Int) -> Bool {
  0 <= row < grid.rows.size
    and 0 <= column < grid.years.size
    and grid.rows[row].minutes == cell.minutes
    and grid.years[column] == cell.years
    and grid.rows[row].totals[column] == cell.total
}

// The cells are neighbors in the table, and they really do break the rule.
spec fn is_at_fault(grid: Grid, pair: Inversion) -> Bool {
  pair.milder.minutes <= pair.harsher.minutes
    and pair.milder.years <= pair.harsher.years
    and pair.harsher.total < pair.milder.total
    and any row in 0..grid.rows.size {
      any column in 0..grid.years.size {
        is_at(grid, pair.harsher, row, column)
          and (is_at(grid, pair.milder, row - 1, column)
            or is_at(grid, pair.milder, row, column - 1))
      }
    }
}

// If this cell has less rain than the one above it or the one to its left, each such pair is
// listed.
spec fn is_covered(grid: Grid, pairs: [Inversion], row: Int, column: Int) -> Bool {
  require 0 <= row < grid.rows.size, 0 <= column < grid.years.size

  total = grid.rows[row].totals[column]
  (if row > 0 and total < grid.rows[row - 1].totals[column] {
    any pair in pairs {
      is_at(grid, pair.harsher, row, column) and is_at(grid, pair.milder, row - 1, column)
    }
  })
    and (if column > 0 and total < grid.rows[row].totals[column - 1] {
      any pair in pairs {
        is_at(grid, pair.harsher, row, column) and is_at(grid, pair.milder, row, column - 1)
      }
    })
}

// Every pair of neighbors that's out of order is listed, and nothing else is.
pub spec fn are_the_faults(grid: Grid, pairs: [Inversion]) -> Bool {
  (every pair in pairs { is_at_fault(grid, pair) }) and every row in 0..grid.rows.size {
    every column in 0..grid.years.size { is_covered(grid, pairs, row, column) }
  }
}

// Only neighbors are compared, so that one mistyped cell is reported once or twice, and not against
// half of the table.
fn find_inversions(grid: Grid) -> List<Inversion> {
  claim result.is_empty() == never_falls(grid)
  claim are_the_faults(grid, result)

  var found = List<Inversion>()
  for row in 0..grid.rows.size {
    for column in 0..grid.years.size {
      invariant every pair in found { is_at_fault(grid, pair) }
      invariant every above in 0..row {
        every other in 0..grid.years.size { is_covered(grid, found, above, other) }
      }

      invariant every left in 0..column { is_covered(grid, found, row, left) }

      harsher = grid.cell(row, column)
      if column > 0 {
        milder = grid.cell(row, column - 1)
        if harsher.total < milder.total { found.push(Inversion { milder, harsher }) }
      }

      if row > 0 {
        milder = grid.cell(row - 1, column)
        if harsher.total < milder.total { found.push(Inversion { milder, harsher }) }
      }
    }
  }

  found
}
