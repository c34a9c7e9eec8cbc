// Runs the real main on a simulated machine. The tests that do so are in scenes/, with a file for
// each subject, and this has what they share.
import csv
import server/scenarios { CommandResult, read_file, run_command, write_file }
import ./samples { areas_csv, storms_csv, storms_header }
import ./sheet

// The text of the three files that a run is given.
pub data Inputs { rainfall: Text, areas: Text, storms: Text }

// The areas and storms are given without their headings.
pub fn Inputs.new(table: Str, area_rows: Str, storm_rows: Str) -> Inputs {
  Inputs { rainfall: table, areas: areas_csv(area_rows), storms: storms_csv(storm_rows) }
}

pub table Input | path: Str {
  rainfall      | "rainfall.csv"
  areas         | "areas.csv"
  storms        | "storms.csv"
}

pub fn Inputs.text(self, input: Input) -> Str {
  match input {
    :rainfall => @rainfall
    :areas => @areas
    :storms => @storms
  }
}

pub const short_table = "minutes,2,10\n10,10,16\n20,14,22\n30,16,25\n40,17,27\n"
pub const steep_table = "minutes,2,10\n5,6,10\n10,9,16\n15,11,19\n60,20,32\n"
pub const day_table = "{steep_table}1440,48,72\n"

pub const two_areas = "West,0,0\nOld Town,3000,0"
pub const areas_in_degrees = "West,12.4512,55.6761\nEast,12.6203,55.7012"

pub const still_row = "still,15,10,50,5,,,"
pub const moving_row = "moving,15,10,50,5,,270,36"
pub const squall_row = "squall,15,10,50,5,,270,36"

// One storm crosses two areas.
pub const usual = Inputs(short_table, "West,0,0\nEast End,9000,0", "squall,40,10,50,10,,270,36")

// Plays the scene on a simulated machine that has these files in its working folder.
pub fn with_inputs(inputs: Inputs, scene: fn()) {
  scenarios.run(
    main,
    autostart: false,
    files: [
      (Input.rainfall.path, inputs.rainfall),
      (Input.areas.path, inputs.areas),
      (Input.storms.path, inputs.storms),
    ],
    scene,
  )
}

pub fn command(options: Str = "", out: Str = "rain") -> Text {
  "--rainfall rainfall.csv --areas areas.csv --storms storms.csv --out {out} {options}".trim()
}

pub fn run_program(options: Str = "", out: Str = "rain") -> CommandResult {
  run_command(command(options, out))
}

pub fn files_in(folder: Str) -> Map<Text, List<u8>> {
  scenarios.main_host().edit_disk(disk => {
    var files = Map<Text, List<u8>>()
    for path, bytes in disk.files {
      if path.strip_prefix("{folder}/") is some(name) { files[name] = bytes }
    }

    files
  })
}

// The depths in a series file, in hundredths of a millimeter.
pub fn read_depths(path: Str) -> List<Int> {
  text = read_file(path) else panic("the series is missing")
  text.lines()[1..].map(line => {
    (units.TwoPlaces.read(line.split(',').get(2) else "") else panic("that's no depth")).units
  })
}

pub fn two_places(hundredths: Int) -> Text { "{hundredths / 100}.{(hundredths % 100).zero_pad(2)}" }

test "each series has a chart" with scenarios {
  with_inputs(usual, () => {
    expect run_program().exit_code == 0
    chart = read_file("rain/charts/squall/East End.svg") else panic("the chart is missing")
    expect chart.contains("<title>squall at East End</title>")
    expect chart.contains(
      "10-year storm, 27.00 mm in 40 min, 10 min steps, peak 66.00 mm/h, delayed by 0:15:00"
    )

    // The axes run to 75 mm/h and 30 mm, over the 270 pixels above y = 366.
    expect chart.contains(">75</text>") and chart.contains("M400.5 366V128.4H509.5V366Z")
    expect chart.contains(">30</text>") and chart.contains(" 730,123\"")
  })
}

test "a storm's overview lists the areas as it reaches them" with scenarios {
  with_inputs(Inputs { ..usual, storms: usual.storms.replace("270", "90") }, () => {
    expect run_program().exit_code == 0
    chart = read_file("rain/charts/squall/_overview.svg") else panic("the chart is missing")
    expect chart.contains("moving from 90° at 36 km/h")
    expect chart.contains("The tallest bar is 96.00 mm/h.<")
    (above, some(below)) = chart.cut_text(">+0:00:00<") else panic("the first row is missing")
    expect above.contains(">East End<")
      and below.contains(">West<")
      and below.contains(">+0:15:00<")
  })
}

test "a table with less rain in a longer storm is refused, with the cells named" with scenarios {
  with_inputs(Inputs { ..usual, rainfall: short_table.replace("17,27", "17,24") }, () => {
    expect run_program() == CommandResult {
      exit_code: 1,
      stderr: "designstorm: rainfall.csv: a longer storm brings less rain: cell C5 (40 min, 10-year: 24.00 mm) is below cell C4 (30 min, 10-year: 25.00 mm)\n",
    }

    expect read_file("rain/runs.csv") is none
  })
}

test "one bad storm stops them all" with scenarios {
  with_inputs(Inputs { ..usual, storms: "{usual.storms}flood,40,100,50,10\n" }, () => {
    expect run_program() == CommandResult {
      exit_code: 1,
      stderr: "designstorm: storms.csv: cell C3: expected a return period within the table's 2 to 10 years, but found \"100\"\n",
    }

    expect read_file("rain/series/squall/West.csv") is none
  })
}

test "a cell's control characters don't reach the terminal" with scenarios {
  with_inputs(Inputs { ..usual, areas: areas_csv("a,\"\u{1b}[8m\n1\",0") }, () => {
    stderr = run_program().stderr
    expect stderr.starts_with("designstorm: areas.csv: cell B2: expected meters")
    expect stderr.count("\n") == 1 and not stderr.contains("\u{1b}")
  })
}

test "a missing input exits with 2" with scenarios {
  with_inputs(usual, () => {
    scenarios.remove_file("rainfall.csv")
    expect run_program() == CommandResult {
      exit_code: 2,
      stderr: "designstorm: rainfall.csv: no such file or folder\n",
    }
  })
}

test "a wrong option exits with 2" with scenarios {
  with_inputs(usual, () => {
    expect run_program(each("--out other", "--force")).exit_code == 2
    expect read_file("rain/runs.csv") is none
  })
}

test "an unclosed quote is refused" with scenarios {
  with_inputs(Inputs { ..usual, areas: "{usual.areas}\"North,0,5\nSouth,0,-5\n" }, () => {
    expect run_program() == CommandResult {
      exit_code: 1,
      stderr: "designstorm: areas.csv: a quote isn't closed, on line 4\n",
    }
  })
}

// Changes one byte of an input, or cuts the input off there.
test "a damaged input is used or refused, and never causes a crash" (
  input: Input,
  position: u16,
  new_byte: u8?,
) with scenarios {
  var bytes = copy usual.text(input).bytes
  at = Int(position) % bytes.size
  if new_byte is some(byte) { bytes[at] = byte } else { bytes.truncate(at) }
  with_inputs(usual, () => {
    write_file(input.path, bytes)
    outcome = run_program()
    has_output = read_file("rain/runs.csv") is not none
    expect outcome.exit_code == if bytes.utf8() is none { 2 } else if has_output { 0 } else { 1 }
    expect outcome.stderr.is_empty() == has_output
  })
}

type Padding = Int where 0 <= it <= 3

// Each of these ends in cells that are blank, and a spreadsheet may save more.
const sparse = Inputs {
  rainfall: "minutes,10\n40,27.5",
  areas: "name,east_m,north_m,notes\nPond 2.1,12.5,300.25,",
  storms: "{storms_header}\nstill,40,10,37.10,10,,,",
}

// A comma shifts the cells after it under the wrong headings, where they may still look right.
test "a row with a stray comma anywhere is refused, however many blank cells follow" (
  input: Input,
  padding: Padding,
  position: u8,
) with scenarios {
  blanks = ",".repeat(padding)
  lines = sparse.text(input).lines()
  (header, row) = ("{lines[0]}{blanks}", "{lines[1]}{blanks}")
  at = Int(position) % (row.size + 1)
  with_inputs(usual, () => {
    write_file(input.path, "{header}\n{row[..at]},{row[at..].trim_prefix(".")}\n")
    outcome = run_program()
    expect outcome.exit_code == 1 and outcome.stderr.starts_with("designstorm: {input.path}: cell ")
    expect read_file("rain/runs.csv") is none

    write_file(input.path, "{header}\n{row}\n")
    expect run_program().exit_code == 0
  })
}

fn ditto_refused(path: Str, address: Str) -> CommandResult {
  CommandResult {
    exit_code: 1,
    stderr: "designstorm: {path}: cell {address}: this looks like a ditto mark, so write out the value. A quoted cell can't begin with a comma or a line break\n",
  }
}

test "ditto marks among the areas are refused" with scenarios {
  inputs = Inputs {
    rainfall: day_table,
    areas: "name,soil,east_m,north_m\nL,clay,0,0\nM,\",1000,0\nN,\",9000,0\n",
    storms: storms_csv("s,60,10,35,5,,270,36"),
  }

  with_inputs(inputs, () => {
    expect run_program() == ditto_refused("areas.csv", "B3")
    expect files_in("rain").is_empty()
  })
}

test "ditto marks at the ends of the storms' lines are refused" with scenarios {
  inputs = Inputs {
    ..usual,
    rainfall: day_table,
    storms: "{storms_header},source\na,60,2,35,5,,,,city\r\nb,60,5,35,5,,,,\"\r\nc,60,10,35,5,,,,\"\r\n",
  }

  with_inputs(inputs, () => { expect run_program() == ditto_refused("storms.csv", "I3") })
}

test "other quoted cells may hold commas, line breaks and quotes" with scenarios {
  inputs = Inputs {
    rainfall: day_table,
    areas: "name,soil,east_m,north_m\nL,\"clay, wet\nand deep\",0,0\nM,\"\"\"\",1000,0\nN,\"\",2000,0\nO,\"6\"\", then sand,\",3000,0\nP,\"peat\n\",4000,0\n",
    storms: storms_csv("s,15,10,50,5,,,"),
  }

  with_inputs(inputs, () => {
    expect run_program()
      == CommandResult { stdout: "s: 19.00 mm in 15 min\nWrote 5 series to rain\n" }
  })
}

// The areas and storms have columns that nothing reads: first, in the middle and last.
const annotated = Inputs {
  rainfall: "minutes,2,10\n10,10,16\n20,14,22\n40,17,27",
  areas: "id,name,soil,east_m,north_m,notes\n1,L,clay,0,0,a\n2,M,clay,1000,0,a\n3,N,clay,9000,0,a",
  storms: "id,{storms_header.replace("years", "by,years")},notes\n1,a,40,me,2,50,10,,,,a\n2,b,40,me,5,50,10,,,,a\n3,c,20,me,10,50,10,,,,a",
}

table Mark     | text: Str {
  bare         | "\""
  space_after  | "\" "
  space_before | " \""
}

// Types the marks down one column, in place of the rows' own cells.
fn with_marks(text: Str, column: Size, marks: [Mark?], line_end: Str) -> Text {
  var marked = ""
  for row, line in text.lines() {
    var cells = line.split(',').map(cell => Text(cell))
    if marks[row] is some(mark) { cells[column] = mark.text }
    marked.add("{cells.join(",")}{line_end}")
  }

  marked
}

test "lone quote marks down any column of any input are refused, and the first is named" (
  input: Input,
  position: u8,
  marks: [Mark?; 4],
  has_crlf: Bool,
) with scenarios {
  text = annotated.text(input)
  column = Int(position) % (text.lines()[0].count(",") + 1)
  with_inputs(usual, () => {
    write_file(input.path, with_marks(text, column, marks, if has_crlf { "\r\n" } else { "\n" }))
    outcome = run_program()
    first = marks.find_where(mark => mark is not none) else {
      expect outcome.exit_code == 0
      return
    }

    expect outcome.exit_code == 1 and files_in("rain").is_empty()

    // Where the marks aren't even valid CSV, the message may say that instead.
    is_csv = {
      _ = csv.rows(read_file(input.path) else "", ',')
      true
    } catch _ {
      false
    }

    if is_csv {
      expect outcome == ditto_refused(input.path, sheet.address(first + 1, column))
    }
  })
}

test "a peak that's given as a ratio is refused" with scenarios {
  ratio = each("0.35", "0.99", "0.01", "0.375")
  inputs = Inputs(day_table, two_areas, "p,60,10,35,5,,,\nr,60,10,{ratio},5,,,")
  with_inputs(inputs, () => {
    expect run_program() == CommandResult {
      exit_code: 1,
      stderr: "designstorm: storms.csv: cell D3: expected a percent, such as 35 and not 0.35, but found \"{ratio}\"\n",
    }

    expect files_in("rain").is_empty()
  })
}

test "peaks of exactly 0 and 1 are percents" with scenarios {
  area_rows = "Mill Creek Subcatchment 1,0,0\nMill Creek Subcatchment 2,3000,0"
  storm_rows = "first,60,10,0,5,,,\nzero,60,10,0.00,5,,,\none,60,10,1,5,,,"
  with_inputs(Inputs(day_table, area_rows, storm_rows), () => {
    expect run_program() == CommandResult {
      stdout: "first: 32.00 mm in 60 min\nzero: 32.00 mm in 60 min\none: 32.00 mm in 60 min\nWrote 6 series to rain\n",
    }
  })
}

test "a chart shows its area's whole name, however long the storm's is" with scenarios {
  names = [1, 2, 3, 4].map(number => "Mill Creek Subcatchment {number}")
  storm = "s".repeat(60)
  area_rows = names.map(name => "{name},0,0").join("\n")
  inputs = Inputs(day_table, area_rows, "{storm},60,10,35,5,,,")
  with_inputs(inputs, () => {
    expect run_program().exit_code == 0
    overview = read_file("rain/charts/{storm}/_overview.svg") else panic("the overview is missing")
    for name in names {
      chart = read_file("rain/charts/{storm}/{name}.svg") else panic("the chart is missing")
      expect chart.contains("{name}</text>")
      expect overview.contains(">{name}</text>")
    }
  })
}
