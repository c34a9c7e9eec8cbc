// The text of the series files and the run list.
import csv
import ./areas { Area }
import ./heaviest { HeaviestStep }
import ./plan { Plan }
import ./units { Depth, Minutes }

pub const run_list_path = "runs.csv"
pub const uplift_path = "uplift.txt"

pub fn series_path(plan: Plan, area: Area) -> Text { "series/{plan.storm.name}/{area.name}.csv" }

pub fn chart_path(plan: Plan, area: Area) -> Text { "charts/{plan.storm.name}/{area.name}.svg" }

// No area's name begins with _.
pub fn overview_path(plan: Plan) -> Text { "charts/{plan.storm.name}/_overview.svg" }

pub fn series_csv(depths: [Depth], step: Minutes) -> Text {
  var text = "start_min,end_min,depth_mm,intensity_mm_h\n"
  for at, depth in depths {
    text.add(
      "{at * step},{(at + 1) * step},{units.depth_text(depth)},{units.intensity(depth, step)}\n"
    )
  }

  text
}

// A row for each storm in each area, which is one run of a drainage model.
pub type RunList { rows: csv.Writer }

pub fn RunList.new() -> RunList {
  // No name can start a formula, so this is safe in a spreadsheet too.
  var rows = csv.Writer.for_programs(',', line_ending: :lf)
  rows.write_row([
    "storm", "area", "minutes", "years", "depth_mm", "delay_s", "step_min", "steps",
    "peak_start_min", "peak_mm_h", "series", "chart",
  ])
  RunList { rows }
}

pub fn RunList.add(edit self, plan: Plan, area: Area, delay: units.Delay, depths: [Depth]) {
  step = plan.storm.output_step
  peak = HeaviestStep.of(depths, step)
  @rows.write_row([
    plan.storm.name,
    area.name,
    "{plan.storm.minutes}",
    units.short_text(plan.storm.years),
    units.depth_text(plan.depth()),
    "{delay}",
    "{step}",
    "{depths.size}",
    "{peak.index * step}",
    "{peak.intensity}",
    series_path(plan, area),
    chart_path(plan, area),
  ])
}

pub fn RunList.take_text(edit self) -> Text { @rows.take_text() }

expect series_csv([0, 1234, 1], 7)
  == "start_min,end_min,depth_mm,intensity_mm_h\n0,7,0.00,0.00\n7,14,12.34,105.77\n14,21,0.01,0.09\n"
