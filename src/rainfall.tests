// A grid for 10, 20, 30… minutes and 2, 4, 6… years.
fn grid_of(totals: [List<Total>]) -> Grid {
  years = List.filled_by(totals[0].size, column => Years(2 * (column + 1)))
  rows = List.filled_by(totals.size, row => Row { minutes: 10 * (row + 1), totals: totals[row] })
  Grid { years, rows }
}

test "equal totals are accepted" { _ = Table(grid_of([[500, 500], [500, 500]])) }

test "a longer storm with less rain is refused, and both cells are given" {
  milder = Cell { minutes: 10, years: 4, total: 900 }
  harsher = Cell { minutes: 20, years: 4, total: 899 }
  expect Table(grid_of([[500, 900], [600, 899]])) fails Inverted {
    inversions: [Inversion { milder, harsher }],
  }
}

test "a rarer storm with less rain is refused, and both cells are given" {
  milder = Cell { minutes: 10, years: 2, total: 500 }
  harsher = Cell { minutes: 10, years: 4, total: 499 }
  expect Table(grid_of([[500, 499], [600, 900]])) fails Inverted {
    inversions: [Inversion { milder, harsher }],
  }
}

test "every pair of neighbors that's out of order is given" {
  found = find_inversions(grid_of([[1, 2, 3], [4, 99, 6], [7, 8, 9]]))
  expect found.map(pair => (pair.milder.total, pair.harsher.total)) == [(99, 6), (99, 8)]
}
