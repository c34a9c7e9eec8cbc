import ./storms
import ./table_file

fn two_areas() -> List<Area> { areas.parse("name,east_m,north_m\nWest,0,0\nEast,9000,0\n") }

fn plan_of(row: Str) -> Plan {
  header = "name,minutes,years,peak_percent,step_min,output_step_min,from_degrees,speed_kmh"
  table = table_file.parse("minutes,10\n20,22\n40,27\n")
  storms.parse("{header}\n{row}\n", table, two_areas())[0]
}

// A storm from the east, built in 20-minute steps of 22 and 5 mm and written in 10-minute steps.
fn westward_plan() -> Plan { plan_of("squall,40,10,0,20,10,90,36") }

const east_rain: List<Depth> = [1100, 1100, 250, 250, 0, 0]
const west_rain: List<Depth> = [0, 550, 1100, 675, 250, 125]

test "a series is drawn in its output steps, on the storm's whole clock" {
  chart = series_chart(westward_plan(), two_areas()[0], 900, west_rain)
  frame = Frame { left: 70, top: 96, width: 660, height: 270 }
  expect chart.contains("10 min steps, peak 66.00 mm/h")
  expect drawing.time_axis(frame, 60).all(part => chart.contains(part.text()))

  // The axis ends at 75 mm/h, which is 12.5 mm in a step.
  expect chart.contains(">75</text>")
  expect chart.contains(drawing.bars(frame, west_rain, 1250, rain_color).text())
}

test "each row of an overview has its own area's rain" {
  chart = overview_chart(westward_plan(), two_areas())
  first = Frame { left: 170, top: 102, width: 600, height: 50 }
  expect chart.contains("The tallest bar is 66.00 mm/h.")
  expect chart.contains(drawing.bars(first, east_rain, 1100, rain_color).text())
  expect chart.contains(
    drawing.bars(Frame { ..first, top: 158 }, west_rain, 1100, rain_color).text()
  )

  whole = Frame { ..first, top: 96, height: 112 }
  expect drawing.time_axis(whole, 60).all(part => chart.contains(part.text()))
}

test "an overview's scale fits its wettest row, even if that isn't the first" {
  plan = plan_of("squall,40,10,100,20,30,270,54")
  expect plan.series(0) == [1600, 1100] and plan.series(1) == [500, 2200]

  chart = overview_chart(plan, two_areas())
  second = Frame { left: 170, top: 158, width: 600, height: 50 }
  expect chart.contains("The tallest bar is 44.00 mm/h.")
  expect chart.contains(drawing.bars(second, [500, 2200], 2200, rain_color).text())
}

test "the running total reaches the storm's depth when steps share a bar" {
  frame = Frame { left: 0, top: 0, width: 600, height: 100 }
  total = running_total(frame, List.filled(1200, Depth(1)), 1200).text()
  expect total.contains(" 300,50 ") and total.contains(" 600,0\"")
}
