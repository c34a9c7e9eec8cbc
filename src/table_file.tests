import random
import ./samples { Gains, uplift_of }
import ./sheet { problems }

test "rows and columns may come in any order" {
  table = parse("Minutes,10,0.5\n60,30,12.25\n5,9.5,4\n")
  expect table.grid.years == [0.5, 10]
  expect table.grid.rows == [
    rainfall.Row { minutes: 5, totals: [400, 950] },
    rainfall.Row { minutes: 60, totals: [1225, 3000] },
  ]
}

test "cells are named by where they are in the file, and not in the sorted table" {
  expect problems(() => parse("minutes,10,2\n\n60,11,12\n5,11.5,4\n")) == [
    "a rarer storm brings less rain: cell B3 (60 min, 10-year: 11.00 mm) is below cell C3 (60 min, 2-year: 12.00 mm)",
    "a longer storm brings less rain: cell B3 (60 min, 10-year: 11.00 mm) is below cell B4 (5 min, 10-year: 11.50 mm)",
  ]
}

test "a depth is never rounded, and can't be zero or negative" {
  depth = each("1.005", "0", "-1", "100000.01", "12 mm")
  expect problems(() => parse("minutes,2\n5,{depth}\n")) == [
    "cell B2: expected a depth from 0.01 to 100000 mm, with at most two decimals, but found \"{depth}\"",
  ]
}

expect problems(() => parse("minutes,2,5\n5,1\n"))
  == ["cell C2: expected a depth from 0.01 to 100000 mm, with at most two decimals, but it's empty"]

expect problems(() => parse("minutes,2\n5,1\n5,2\n")) == ["cell A3: row 2 is for 5 minutes too"]

expect problems(() => parse("minutes,2,2.0\n5,1,1\n"))
  == ["cell C1: cell B1 has the same return period"]

expect problems(() => parse("hours,2\n5,1\n"))
  == [`cell A1: expected "minutes", and return periods to the right of it, but found "hours"`]

expect problems(() => parse("minutes\n5\n")).size == 1
expect problems(() => parse("minutes,0\n5,1\n"))[0].starts_with("cell B1: expected a return period")

type Small = Int where 1 <= it <= 4  // With so few depths, there are many ties and many faults.

test "every pair of neighbors that's out of order is named once, however the file is shuffled" (
  depths: [[Small; 4]; 4],
  seed: u32,
) {
  // The file's rows and columns hold these ranks. Rank 0 is for 10 minutes, or for 1 year.
  var rng = random.new(seed), rows = [0, 1, 2, 3], columns = [0, 1, 2, 3]
  rng.shuffle(edit rows)
  rng.shuffle(edit columns)
  var text = "minutes,{columns.map(column => "{column + 1}").join(",")}\n"
  var cells = Map<(Int, Int), Text>()
  for line, row in rows {
    text.add("{10 * (row + 1)},{columns.map(column => "{depths[row][column]}").join(",")}\n")
    for place, column in columns {
      storm = "{10 * (row + 1)} min, {column + 1}-year: {depths[row][column]}.00 mm"
      cells[(row, column)] = "cell {"BCDE"[place..place + 1]}{line + 2} ({storm})"
    }
  }

  var expected = List<Text>()
  for (row, column), cell in cells {
    if row > 0 and depths[row][column] < depths[row - 1][column] {
      expected.push("a longer storm brings less rain: {cell} is below {cells[(row - 1, column)]}")
    }

    if column > 0 and depths[row][column] < depths[row][column - 1] {
      expected.push("a rarer storm brings less rain: {cell} is below {cells[(row, column - 1)]}")
    }
  }

  expect problems(() => parse(text)).sorted() == expected.sorted()
}

test "a table that's in order is read cell for cell, however the file is shuffled" (
  gains: Gains,
  seed: u32,
) {
  grid = samples.table_of(gains).grid
  var rng = random.new(seed), rows = copy grid.rows
  var columns = List.filled_by(grid.years.size, column => column)
  rng.shuffle(edit rows)
  rng.shuffle(edit columns)
  var text = "minutes,{columns.map(column => "{grid.years[column]}").join(",")}\n"
  for row in rows {
    cells =
      columns.map(column => "{row.totals[column] / 100}.{(row.totals[column] % 100).zero_pad(2)}")
    text.add("{row.minutes},{cells.join(",")}\n")
  }

  expect parse(text).grid == grid
}

test "what an uplift can't raise is named by where it is in the file" {
  text = "minutes,10,2\n90,90000,50\n\n60,90000,40\n5,9,4\n"
  expect problems(() => parse_raised(text, uplift_of("89:20"))) == [
    "an uplift of 20% raises cell B4 (60 min, 10-year: 90000.00 mm) above 100000 mm",
    "cell A2: 90 minutes is longer than the uplift's last band",
  ]
}

test "a row beyond the last band is refused even if nothing is added" {
  expect problems(() => parse_raised("minutes,2\n5,4\n60,12\n", uplift_of("59:0")))
    == ["cell A3: 60 minutes is longer than the uplift's last band"]
}

test "an uplift that leaves a longer storm with less rain is refused, with the raised depths" {
  text = "minutes,10,2\n120,33,24\n60,30,20\n"
  expect problems(() => parse_raised(text, uplift_of("60:40,1440:20"))) == [
    "after the uplift, a longer storm brings less rain: cell B2 (120 min, 10-year: 39.60 mm) is below cell B3 (60 min, 10-year: 42.00 mm)",
  ]
}

test "a table that's out of order is refused as it's published, even if an uplift would hide that" {
  uplift = uplift_of(each("60:0,120:50", "60:0"))
  expect problems(() => parse_raised("minutes,2\n60,30\n120,29\n", uplift)) == [
    "a longer storm brings less rain: cell B3 (120 min, 2-year: 29.00 mm) is below cell B2 (60 min, 2-year: 30.00 mm)",
  ]
}
