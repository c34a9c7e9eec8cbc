// The charts, as the command writes them.
import server/scenarios { read_file }
import /src/main { Inputs, day_table, run_program, usual, with_inputs }

test "each series has a chart" with scenarios {
  with_inputs(usual, () => {
    expect run_program().exit_code == 0
    chart = read_file("rain/charts/squall/East End.svg") else panic("the chart is missing")
    expect chart.contains("<title>squall at East End</title>")
    expect chart.contains(
      "10-year storm, 27.00 mm in 40 min, 10 min steps, peak 66.00 mm/h, delayed by 0:15:00"
    )

    // The axes run to 75 mm/h and 30 mm, over the 270 pixels above y = 366.
    expect chart.contains(">75</text>") and chart.contains("M400.5 366V128.4H509.5V366Z")
    expect chart.contains(">30</text>") and chart.contains(" 730,123\"")
  })
}

test "a storm's overview lists the areas as it reaches them" with scenarios {
  with_inputs(Inputs { ..usual, storms: usual.storms.replace("270", "90") }, () => {
    expect run_program().exit_code == 0
    chart = read_file("rain/charts/squall/_overview.svg") else panic("the chart is missing")
    expect chart.contains("moving from 90° at 36 km/h")
    expect chart.contains("The tallest bar is 96.00 mm/h.<")
    (above, some(below)) = chart.cut_text(">+0:00:00<") else panic("the first row is missing")
    expect above.contains(">East End<")
      and below.contains(">West<")
      and below.contains(">+0:15:00<")
  })
}

test "a chart shows its area's whole name, however long the storm's is" with scenarios {
  names = [1, 2, 3, 4].map(number => "Mill Creek Subcatchment {number}")
  storm = "s".repeat(60)
  area_rows = names.map(name => "{name},0,0").join("\n")
  inputs = Inputs(day_table, area_rows, "{storm},60,10,35,5,,,")
  with_inputs(inputs, () => {
    expect run_program().exit_code == 0
    overview = read_file("rain/charts/{storm}/_overview.svg") else panic("the overview is missing")
    for name in names {
      chart = read_file("rain/charts/{storm}/{name}.svg") else panic("the chart is missing")
      expect chart.contains("{name}</text>")
      expect overview.contains(">{name}</text>")
    }
  })
}
