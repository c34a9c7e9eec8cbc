// Draws the storms, as SVG.
import markup
import ./areas { Area }
import ./drawing { Frame, Heading, label, line, margin }
import ./heaviest { HeaviestStep }
import ./plan { Plan }
import ./travel { Motion }
import ./units { Delay, Depth, Minutes, TwoPlaces }

const rain_color = "#2f74b5"
const total_color = "#c2570c"
const floor_color = "#9aa5b1"

// An area's chart has an axis on each side. They have the same marks, so that they can share their
// grid lines.
const series_frame = Frame { left: 70, top: drawing.frame_top, width: 660, height: 270 }
const axis_marks = 5
const axis_title_rise = 16.0  // above the frame
const mark_label_gap = 8.0    // beside the frame
const mark_label_drop = 4.0   // below the grid line, which centers it there
const total_thickness = 2

// An overview's row has its area's name on a line of its own, above the bars. Its delay is to their
// left.
const max_overview_rows = 20
const overview_left = 170.0
const overview_width = 600.0
const overview_note_rise = 20.0  // above the first row
const row_height = 74.0
const name_height = 24.0
const name_rise = 6.0    // above the top of the bars
const delay_drop = 10.0  // below it

// One area's rain as bars, with its running total as a line.
pub fn series_chart(plan: Plan, area: Area, delay: Delay, depths: [Depth]) -> Text {
  step = plan.storm.output_step
  peak = HeaviestStep.of(depths, step)
  rate_spacing = drawing.round_number_from((peak.depth * 60).ceil_div(step * axis_marks))
  total_spacing = drawing.round_number_from(plan.depth().ceil_div(axis_marks))

  var parts = drawing.time_axis(series_frame, depths.size * step)
  parts.append(side_axes(series_frame, rate_spacing, total_spacing))
  parts.push(
    drawing.bars(series_frame, depths, F64(axis_marks * rate_spacing * step) / 60, rain_color)
  )
  parts.push(running_total(series_frame, depths, F64(axis_marks * total_spacing)))

  var subtitle = "{subtitle_start(plan)}, peak {peak.intensity} mm/h"
  if delay > 0 { subtitle.add(", delayed by {delay_text(delay)}") }
  heading = Heading { lead: "{plan.storm.name} at", area_name: area.name }
  drawing.document(series_frame.bottom() + drawing.time_axis_height, heading, subtitle, parts)
}

// Intensity is on the left, and the total on the right. Each spacing is in hundredths.
fn side_axes(frame: Frame, rate_spacing: Int, total_spacing: Int) -> List<Html> {
  title_y = frame.top - axis_title_rise
  var parts: List<Html> = [
    label(margin, title_y, :start, "intensity (mm/h)", rain_color),
    label(drawing.width - margin, title_y, :end, "total so far (mm)", total_color),
  ]

  (left, right) = (frame.left - mark_label_gap, frame.right() + mark_label_gap)
  for mark in 0..=axis_marks {
    y = frame.y(F64(mark) / F64(axis_marks))
    label_y = y + mark_label_drop
    parts.push(line([(frame.left, y), (frame.right(), y)]))
    parts.push(label(left, label_y, :end, hundredths(mark * rate_spacing), rain_color))
    parts.push(label(right, label_y, :start, hundredths(mark * total_spacing), total_color))
  }

  parts
}

// The storm as it crosses the areas: a row for each, in order of arrival and all at one scale.
pub fn overview_chart(plan: Plan, areas: [Area]) -> Text {
  require areas.size == plan.delays.size

  shown = spread_by_arrival(plan.delays, max_overview_rows)
  rows = shown.map(area => plan.series(area))
  step = plan.storm.output_step
  peaks = rows.map(depths => HeaviestStep.of(depths, step))
  peak = peaks.max_by(each => each.depth) else panic("a storm has a series")
  height = row_height * F64(shown.size)
  frame = Frame { left: overview_left, top: drawing.frame_top, width: overview_width, height }

  var parts = drawing.time_axis(frame, plan.step_count * step)
  var note = "The tallest bar is {peak.intensity} mm/h."
  if shown.size < areas.size {
    note.add(" Showing {shown.size} of {areas.size} areas, from first to last.")
  }

  parts.push(label(margin, frame.top - overview_note_rise, :start, note))

  for at, area in shown {
    top = frame.top + row_height * F64(at) + name_height
    row = Frame { ..frame, top, height: row_height - name_height }
    parts.push(line([(margin, row.bottom()), (row.right(), row.bottom())], floor_color))
    parts.push(drawing.bars(row, rows[at], F64(peak.depth), rain_color))
    name = drawing.fitted_name(areas[area].name)
    parts.push(label(margin, row.top - name_rise, :start, name, drawing.heading_color))
    parts.push(label(margin, row.top + delay_drop, :start, "+{delay_text(plan.delays[area])}"))
  }

  heading = Heading { lead: "{plan.storm.name} in every area" }
  subtitle = "{subtitle_start(plan)}, {motion_text(plan.storm.motion)}"
  drawing.document(frame.bottom() + drawing.time_axis_height, heading, subtitle, parts)
}

// Areas in order of arrival. If there are more than `limit`, they're picked at even intervals.
fn spread_by_arrival(delays: [Delay], limit: Size) -> List<Size> {
  require limit >= 2

  order = List.filled_by(delays.size, area => Size(area)).sorted_by(area => delays[area])
  if order.size <= limit { return order }
  List.filled_by(limit, row => order[row * (order.size - 1) / (limit - 1)])
}

fn running_total(frame: Frame, depths: [Depth], full: F64) -> Html {
  var points: List<(F64, F64)> = [(frame.left, frame.bottom())], done = 0, fallen = 0
  for group in depths.chunks(drawing.steps_per_bar(depths)) {
    done += group.size
    fallen += group.sum()
    points.push((frame.x(F64(done) / F64(depths.size)), frame.y(F64(fallen) / full)))
  }

  line(points, total_color, total_thickness)
}

fn subtitle_start(plan: Plan) -> Text {
  depth = "{units.depth_text(plan.depth())} mm in {plan.storm.minutes} min"
  "{units.short_text(plan.storm.years)}-year storm, {depth}, {plan.storm.output_step} min steps"
}

fn motion_text(motion: Motion?) -> Text {
  some(moving) = motion else return "not moving"
  "moving from {moving.from}° at {moving.speed} km/h"
}

fn hundredths(count: Int) -> Text { units.short_text(TwoPlaces.units(count)) }

fn delay_text(delay: Delay) -> Text {
  "{delay / 3600}:{(delay / 60 % 60).zero_pad(2)}:{(delay % 60).zero_pad(2)}"
}

expect delay_text(0) == "0:00:00"
expect delay_text(36_065) == "10:01:05"
expect spread_by_arrival([30, 0, 30, 10], 4) == [1, 3, 0, 2]
expect spread_by_arrival([60, 50, 40, 30, 20, 10, 0], 3) == [6, 3, 0]
