// The parts that the charts are made of, as SVG.
import markup
import unicode
import ./units { Depth, Minutes }

// Places and sizes are in pixels, from the picture's top left corner. A text's y is its baseline.
pub const width = 800.0
pub const margin = 24.0

const label_font_size = 12
const subtitle_font_size = 13
const subtitle_baseline = 54

// The heading and the subtitle are above this.
pub const frame_top = 96.0

// These are measured down from the bottom of a frame, and the time axis needs all of its height.
const tick_length = 4.0
const tick_label_drop = 18.0
const caption_drop = 38.0
pub const time_axis_height = 54.0

pub const heading_color = "#1b2733"
pub const label_color = "#52606d"
pub const grid_color = "#dde3e9"
const background_color = "#ffffff"

// Bars are set apart only if their steps are at least this wide.
const min_width_for_gap = 5.0
const bar_gap = 0.5

// A time axis has at most this many spaces between its marks.
const max_time_spaces = 12

// More bars than this would be thinner than a pixel.
const max_bars = 600

pub data Frame { left: F64, top: F64, width: F64, height: F64 }

pub fn Frame.right(self) -> F64 { @left + @width }

pub fn Frame.bottom(self) -> F64 { @top + @height }

// These take a share of the frame from 0 to 1, measured from its bottom left corner.
pub fn Frame.x(self, share: F64) -> F64 { @left + share * @width }

pub fn Frame.y(self, share: F64) -> F64 { @bottom() - share * @height }

pub type Anchor = start | middle | end

pub fn pixels(value: F64) -> Text { value.to_fixed(2).without_trailing_zeros() }

// Cuts a text that would run off the chart.
fn shortened(text: Str, max_letters: Size) -> Text {
  if unicode.grapheme_count(text) <= max_letters { return text }
  "{unicode.first_graphemes(text, max_letters - 1)}…"
}

// The viewer chooses the font, so these limits allow for letters a third wider than the font's
// size. An area's name gets a line to itself, unless it's in a heading that's short enough.
const max_name_letters = 40
const max_short_heading_letters = 32

// This cuts a storm's long name. It only fits the picture with letters of ordinary width.
const max_heading_line_letters = 64

// A long name loses its middle, since areas often differ only at the end.
pub fn fitted_name(name: Str) -> Text {
  letters = unicode.graphemes(name).list()
  if letters.size <= max_name_letters { return name }
  kept = max_name_letters / 2
  "{letters.first_items(kept).join("")}…{letters.last_items(kept - 1).join("")}"
}

// What a chart shows. If that's one area, its name follows the lead.
pub data Heading { lead: Text, area_name: Text? = none }

fn Heading.title(self) -> Text {
  name = @area_name else return @lead
  "{@lead} {name}"
}

// A heading is one large line, or two smaller ones if its area's name needs a line to itself.
table HeadingLine | baseline: Int | font_size: Int {
  only            | 32            | 18
  upper           | 19            | 14
  lower           | 36            | 14
}

fn Heading.lines(self) -> Html {
  title = @title()
  if @area_name is some(name) and unicode.grapheme_count(title) > max_short_heading_letters {
    return "{heading_line(:upper, @lead)}\n{heading_line(:lower, fitted_name(name))}"
  }

  heading_line(:only, title)
}

fn heading_line(place: HeadingLine, text: Str) -> Html {
  "<text x=\"{margin}\" y=\"{place.baseline}\" font-size=\"{place.font_size}\" font-weight=\"bold\" fill=\"{heading_color}\">{shortened(text, max_heading_line_letters)}</text>"
}

pub fn document(height: F64, heading: Heading, subtitle: Str, parts: [Html]) -> Text {
  (wide, tall) = (pixels(width), pixels(height))
  svg: Html = """
    <svg xmlns="http://www.w3.org/2000/svg" width="{wide}" height="{tall}" viewBox="0 0 {wide} {tall}" font-family="sans-serif" font-size="{label_font_size}">
    <title>{heading.title()}</title>
    <rect width="{wide}" height="{tall}" fill="{background_color}"/>
    {heading.lines()}
    <text x="{margin}" y="{subtitle_baseline}" font-size="{subtitle_font_size}" fill="{label_color}">{subtitle}</text>
    {parts}</svg>

    """
  svg.xml()
}

pub fn label(x: F64, y: F64, anchor: Anchor, text: Str, color: Str = label_color) -> Html {
  "<text x=\"{pixels(x)}\" y=\"{pixels(y)}\" text-anchor=\"{anchor.name}\" fill=\"{color}\">{text}</text>\n"
}

pub fn line(points: [(F64, F64)], color: Str = grid_color, thickness: Int = 1) -> Html {
  path = points.map(((x, y)) => "{pixels(x)},{pixels(y)}").join(" ")
  "<polyline points=\"{path}\" fill=\"none\" stroke=\"{color}\" stroke-width=\"{thickness}\"/>\n"
}

pub fn steps_per_bar(depths: [Depth]) -> Int { max(depths.size.ceil_div(max_bars), 1) }

// A bar for each step, where `full` is the depth that fills the frame. If several steps have to
// share a bar, it shows the heaviest, so that a short peak can't vanish.
pub fn bars(frame: Frame, depths: [Depth], full: F64, color: Str) -> Html {
  step_width = frame.width / F64(depths.size)
  gap = if step_width >= min_width_for_gap { bar_gap } else { 0.0 }
  var path = "", done = 0
  for group in depths.chunks(steps_per_bar(depths)) {
    left = frame.left + F64(done) * step_width + gap
    done += group.size
    right = frame.left + F64(done) * step_width - gap
    heaviest = group.max() else never
    if heaviest == 0 { continue }

    top = frame.y(F64(heaviest) / full)
    bottom = pixels(frame.bottom())
    path.add("M{pixels(left)} {bottom}V{pixels(top)}H{pixels(right)}V{bottom}Z")
  }

  "<path d=\"{path}\" fill=\"{color}\"/>\n"
}

table TimeUnit | length: Minutes {
  minutes      | 1
  hours        | 60
  days         | 1440
}

// The unit of a time axis, and how many of it there are from one mark to the next.
fn time_marks(minutes: Int) -> (TimeUnit, Int) {
  if [1, 2, 5, 10, 15, 30].first_where(n => minutes <= max_time_spaces * n) is some(n) {
    return (:minutes, n)
  }

  if [1, 2, 3, 6, 12].first_where(n => minutes <= max_time_spaces * 60 * n) is some(n) {
    return (:hours, n)
  }

  (:days, round_number_from(minutes.ceil_div(max_time_spaces * 1440)))
}

pub fn time_axis(frame: Frame, minutes: Int) -> List<Html> {
  (unit, spacing) = time_marks(minutes)
  var parts = List<Html>()
  for mark in 0..=minutes / unit.length by spacing {
    x = frame.x(F64(mark * unit.length) / F64(minutes))
    parts.push(line([(x, frame.top), (x, frame.bottom() + tick_length)]))
    parts.push(label(x, frame.bottom() + tick_label_drop, :middle, "{mark}"))
  }

  caption = "{unit.name} since the storm reached the first area"
  parts.push(label(frame.x(0.5), frame.bottom() + caption_drop, :middle, caption))
  parts
}

// The first of 1, 2, 3, 4, 5, 6, 8, 10, 15, 20, 25, 30, 40… that's at least `least`.
pub fn round_number_from(least: Int) -> Int {
  if least > 80 { return 10 * round_number_from(least.ceil_div(10)) }
  [1, 2, 3, 4, 5, 6, 8, 10, 15, 20, 25, 30, 40, 50, 60, 80].first_where(n => n >= least) else never
}

expect [1, 7, 11, 80, 81, 2288, 5001].map(n => round_number_from(n))
  == [1, 8, 15, 80, 100, 2500, 6000]

expect shortened("Östra", 5) == "Östra" and shortened("Östra", 4) == "Öst…"

expect fitted_name("Mill Creek Subcatchment North of Rail Yard 12")
  == "Mill Creek Subcatchm…rth of Rail Yard 12"

expect time_marks(60) == (:minutes, 5)
expect time_marks(1500) == (:hours, 3)
expect time_marks(30 * 1440) == (:days, 3)

test "bars stand on the frame's floor, and dry steps have none" {
  frame = Frame { left: 10, top: 0, width: 30, height: 100 }
  expect bars(frame, [0, 50, 200], 200, "red").text()
    == "<path d=\"M20.5 100V75H29.5V100ZM30.5 100V0H39.5V100Z\" fill=\"red\"/>\n"
}

test "one wet step in a long series is drawn at its full height" {
  var depths = List.filled(60_000, Depth(0))
  depths[30_050] = 200
  expect bars(Frame { left: 0, top: 0, width: 600, height: 100 }, depths, 200, "red")
    .text()
    .contains("\"M300 100V0H301V100Z\"")
}

test "a time axis in hours has each mark at its own time" {
  parts =
    time_axis(Frame { left: 0, top: 0, width: 960, height: 100 }, 480).map(part => part.text())
  expect parts.has(label(120, 118, :middle, "1").text())
  expect parts.has(label(960, 118, :middle, "8").text())
}
