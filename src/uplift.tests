import ./samples { uplift_of }
import ./table_file

test "each pair is a band" {
  expect uplift_of("1:200,60:40,527040:0").bands == [
    Band { longest: 1, percent: 200 },
    Band { longest: 60, percent: 40 },
    Band { longest: 527_040, percent: 0 },
  ]
}

test "anything but pairs with no spaces is refused" {
  text = each(
    "",
    ",",
    "60",
    "60:",
    ":40",
    "60:40,",
    ",60:40",
    "60:40,,90:20",
    "60:40:20",
    "60:40;90:20",
    "60:40, 90:20",
    " 60:40",
    "60:40\n",
  )
  expect Uplift.read(text) is none
}

test "each number is whole, and in its range" {
  number = each("-1", "-0", "+5", "1.5", "5.0", "1e1", "1_0", "5%", "٥", "18446744073709551621")
  expect Uplift.read(each("{number}:40", "60:{number}", "0:40", "527041:40", "60:201")) is none
}

test "the minutes have to rise" {
  expect Uplift.read("5:50,60:40,{each(60, 59, 5)}:20") is none
}

expect uplift_of("1440:25").summary() == "Uplift: 25% up to 1440 min"
expect uplift_of("060:040,1440:0").summary() == "Uplift: 40% up to 60 min, 0% up to 1440 min"
expect "{uplift_of("60:40,1440:20")}" == "60:40,1440:20"

fn raised(uplift: Str, csv: Str) -> List<List<Total>> {
  uplift_of(uplift).apply(table_file.parse(csv)).grid.rows.map(row => row.totals)
}

test "a band covers its last minute, and needn't end at a row" {
  csv = "minutes,2,10\n59,10,20\n60,10,20\n61,20,40\n1440,30,60\n"
  expect raised("5:200,60:40,100:20,200:150,1440:0", csv)
    == [[1400, 2800], [1400, 2800], [2400, 4800], [3000, 6000]]
}

test "a depth is rounded to the nearest hundredth, and a half goes up" {
  expect [49, 50, 149, 150].map(percent => raise(1, percent)) == [1, 2, 2, 3]
  expect raise(1001, 50) == 1502 and raise(1003, 50) == 1505
}

test "a depth may be raised to 100000 mm once it's rounded, and no further" {
  expect raise(5_000_000, 100) == 10_000_000 and raise(5_000_001, 100) is none
  expect raise(8_333_333, 20) == 10_000_000 and raise(8_333_334, 20) is none
  expect raise(9_615_385, 4) == 10_000_000  // That's 100000.004 mm before it's rounded.
}

test "every row beyond the bands is given, and every cell that's raised too far" {
  expect raised(
    "20:100",
    "minutes,2,10\n10,5,6\n20,60000,70000\n21,60000,70000\n30,60000,70000\n",
  ) fails Blocked {
    obstacles: [
      :too_deep(Cell { minutes: 20, years: 2, total: 6_000_000 }, 100),
      :too_deep(Cell { minutes: 20, years: 10, total: 7_000_000 }, 100),
      :beyond_bands(21),
      :beyond_bands(30),
    ],
  }
}

test "a shorter storm may be raised to a longer one's depth, but not past it" {
  expect raised("60:40,120:20", "minutes,2\n60,30\n120,35\n") == [[4200], [4200]]

  milder = Cell { minutes: 60, years: 2, total: 4200 }
  harsher = Cell { minutes: 120, years: 2, total: 4199 }
  expect raised("60:40,120:20", "minutes,2\n60,30\n120,34.99\n") fails rainfall.Inverted {
    inversions: [rainfall.Inversion { milder, harsher }],
  }
}
