import unicode
import ./samples { areas_csv, storms_csv }
import ./storms
import ./table_file

fn two_areas() -> List<Area> { areas.parse(areas_csv("West,0,0\nEast,9000,0")) }

fn plan_of(row: Str) -> Plan {
  table = table_file.parse("minutes,10\n20,22\n40,27\n")
  storms.parse(storms_csv(row), table, two_areas())[0]
}

// A storm from the east, built in 20-minute steps of 22 and 5 mm and written in 10-minute steps.
fn westward_plan() -> Plan { plan_of("squall,40,10,0,20,10,90,36") }

const east_rain: List<Depth> = [1100, 1100, 250, 250, 0, 0]
const west_rain: List<Depth> = [0, 550, 1100, 675, 250, 125]

test "a series is drawn in its output steps, on the storm's whole clock" {
  chart = series_chart(westward_plan(), two_areas()[0], 900, west_rain)
  frame = Frame { left: 70, top: 96, width: 660, height: 270 }
  expect chart.contains("10 min steps, peak 66.00 mm/h")
  expect drawing.time_axis(frame, 60).all(part => chart.contains(part.text()))

  // The axis ends at 75 mm/h, which is 12.5 mm in a step.
  expect chart.contains(">75</text>")
  expect chart.contains(drawing.bars(frame, west_rain, 1250, rain_color).text())
}

test "each row of an overview has its own area's rain" {
  chart = overview_chart(westward_plan(), two_areas())
  first = Frame { left: 170, top: 120, width: 600, height: 50 }
  expect chart.contains("The tallest bar is 66.00 mm/h.")
  expect chart.contains(drawing.bars(first, east_rain, 1100, rain_color).text())
  expect chart.contains(
    drawing.bars(Frame { ..first, top: 194 }, west_rain, 1100, rain_color).text()
  )

  whole = Frame { ..first, top: 96, height: 148 }
  expect drawing.time_axis(whole, 60).all(part => chart.contains(part.text()))
}

test "an overview's scale fits its wettest row, even if that isn't the first" {
  plan = plan_of("squall,40,10,100,20,30,270,54")
  expect plan.series(0) == [1600, 1100] and plan.series(1) == [500, 2200]

  chart = overview_chart(plan, two_areas())
  second = Frame { left: 170, top: 194, width: 600, height: 50 }
  expect chart.contains("The tallest bar is 44.00 mm/h.")
  expect chart.contains(drawing.bars(second, [500, 2200], 2200, rain_color).text())
}

test "the running total reaches the storm's depth when steps share a bar" {
  frame = Frame { left: 0, top: 0, width: 600, height: 100 }
  total = running_total(frame, List.filled(1200, Depth(1)), 1200).text()
  expect total.contains(" 300,50 ") and total.contains(" 600,0\"")
}

// The room that a text or a bar takes up. A bar has no text.
data Shape { left: F64, top: F64, right: F64, bottom: F64, text: Text = "" }

fn Shape.overlaps(self, other: Shape) -> Bool {
  @left < other.right and other.left < @right and @top < other.bottom and other.top < @bottom
}

fn attribute(tag: Str, name: Str) -> Str? { (try tag.cut_text(" {name}=\"").1).cut('"').0 }

fn number_in(tag: Str, name: Str) -> F64? { (try attribute(tag, name)).to_float() }

// The viewer chooses the font, so every letter is taken to be as wide as DejaVu Sans's bold Щ,
// which is a fifth wider than its W.
fn text_shape(tag: Str) -> Shape {
  text = (tag.cut('>').1 else panic("the tag isn't closed")).cut('<').0
  size = number_in(tag, "font-size") else 12.0
  width = 1.33 * size * F64(unicode.grapheme_count(text))
  (some(x), some(y)) =
    (number_in(tag, "x"), number_in(tag, "y")) else panic("the text has no place")
  left = match attribute(tag, "text-anchor") else "start" {
    "end" => x - width
    "middle" => x - width / 2
    else => x
  }

  Shape { left, top: y - 0.95 * size, right: left + width, bottom: y + 0.25 * size, text }
}

// A bar is drawn as "M left bottom V top H right V bottom Z".
fn bar_shapes(tag: Str) -> List<Shape> {
  (attribute(tag, "d") else panic("the path is empty")).split('M').list()[1..].map(bar => {
    numbers = bar.split_in(ascii_set(" VHZ")).filter_map(word => word.to_float())
    Shape { left: numbers[0], top: numbers[2], right: numbers[3], bottom: numbers[1] }
  })
}

// Some text has the name, or both ends of a long one. It's in the picture, and touches nothing
// else.
fn shows_clearly(chart: Str, letters: [Text]) -> Bool {
  var shapes = List<Shape>()
  for tag in chart.lines() {
    if tag.starts_with("<text ") { shapes.push(text_shape(tag)) }
    if tag.starts_with("<path ") { shapes.append(bar_shapes(tag)) }
  }

  parts = if letters.size <= 40 {
    [letters.join(""), ""]
  } else {
    [letters.first_items(18).join(""), letters.last_items(18).join("")]
  }

  (some(width), some(height)) =
    (number_in(chart, "width"), number_in(chart, "height")) else panic("the picture has no size")
  shapes.any(name => {
    name.text.cut_text(parts[0]).1 is some(rest)
      and rest.contains(parts[1])
      and 0 <= name.left
      and name.right <= width
      and 0 <= name.top
      and name.bottom <= height
      and shapes.count(other => name.overlaps(other)) == 1
  })
}

type StormLetters = Int where 1 <= it <= 240
type AreaLetters = Int where 1 <= it <= 60

// No two of its letters are the same, and each takes several bytes. Some have an accent.
fn letters_from(first: Char, count: Int) -> List<Text> {
  List.filled_by(count, at => {
    "{Char.of(u32(Int(first) + at)) else never}{if at % 7 == 0 { "\u{308}" } else { "" }}"
  })
}

fn expect_clear_names(storm_letters: StormLetters, area_letters: [AreaLetters; 2]) {
  names = [letters_from('一', area_letters[0]), letters_from('가', area_letters[1])]
  places = areas.parse(areas_csv("{names[0].join("")},0,0\n{names[1].join("")},9000,0"))

  // Its one step makes a bar as large as a bar can be.
  plan = plan_of("{"W".repeat(storm_letters)},20,10,0,20,,,")
  overview = overview_chart(plan, places)
  for at, letters in names {
    expect shows_clearly(series_chart(plan, places[at], 0, plan.series(at)), letters)
    expect shows_clearly(overview, letters)
  }
}

test "whatever the names, both charts show each area's clearly" (
  storm_letters: StormLetters,
  area_letters: [AreaLetters; 2],
) {
  expect_clear_names(storm_letters, area_letters)
}

test "an area's name is clear at every length around the limit" {
  expect_clear_names(each(1, 60), [each(1..=42), 40])
}
