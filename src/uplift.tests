fn uplift_of(text: Str) -> Uplift { Uplift.read(text) else panic("that's an uplift") }

test "each pair is a band" {
  expect uplift_of("1:200,60:40,527040:0").bands == [
    Band { longest: 1, percent: 200 },
    Band { longest: 60, percent: 40 },
    Band { longest: 527_040, percent: 0 },
  ]
}

test "anything but pairs with no spaces is refused" {
  text = each(
    "",
    ",",
    "60",
    "60:",
    ":40",
    "60:40,",
    ",60:40",
    "60:40,,90:20",
    "60:40:20",
    "60:40;90:20",
    "60:40, 90:20",
    " 60:40",
    "60:40\n",
  )
  expect Uplift.read(text) is none
}

test "each number is whole, and in its range" {
  number = each("-1", "-0", "+5", "1.5", "5.0", "1e1", "1_0", "5%", "٥", "18446744073709551621")
  expect Uplift.read(each("{number}:40", "60:{number}", "0:40", "527041:40", "60:201")) is none
}

test "the minutes have to rise" {
  expect Uplift.read("5:50,60:40,{each(60, 59, 5)}:20") is none
}

expect uplift_of("1440:25").summary() == "Uplift: 25% up to 1440 min"
expect uplift_of("060:040,1440:0").summary() == "Uplift: 40% up to 60 min, 0% up to 1440 min"
expect "{uplift_of("60:40,1440:20")}" == "60:40,1440:20"
