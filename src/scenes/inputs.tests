// What the command line and the three inputs may hold, and how a mistake in them is reported.
import server/scenarios { CommandResult, read_file, write_file }
import /src/main {
  Input, Inputs, day_table, files_in, hour_row, run_program, short_table, two_areas, two_hour_table,
  usual, with_inputs,
}
import /src/samples { areas_csv, storms_header }

test "a wrong option exits with 2" with scenarios {
  with_inputs(usual, () => {
    expect run_program(each("--out other", "--force")).exit_code == 2
    expect read_file("rain/runs.csv") is none
  })
}

test "a missing input exits with 2" with scenarios {
  with_inputs(usual, () => {
    scenarios.remove_file("rainfall.csv")
    expect run_program() == CommandResult {
      exit_code: 2,
      stderr: "designstorm: rainfall.csv: no such file or folder\n",
    }
  })
}

test "a spreadsheet's files are read with their byte-order marks, in any order and case"
    with scenarios {
  inputs = Inputs {
    rainfall: "\u{feff}Minutes,50,2\r\n90,45,40\r\n10,20,10\r\n",
    areas: "\u{feff}NORTH_M,hectares,Name,East_m\r\n0,4.2, West ,0\r\n,,,\r\n0,7,Old Town,3000\r\n",
    storms: "Years,name,STEP_MIN,minutes,peak_percent,speed_kmh,from_degrees,output_step_min\r\n10,between,10,30,50,,,\r\n50,corner,30,90,100\r\n",
  }

  with_inputs(inputs, () => {
    expect run_program() == CommandResult {
      stdout: "between: 25.25 mm in 30 min\ncorner: 45.00 mm in 90 min\nWrote 4 series to rain\n",
    }
  })
}

test "a table with less rain in a longer storm is refused, with the cells named" with scenarios {
  with_inputs(Inputs { ..usual, rainfall: short_table.replace("17,27", "17,24") }, () => {
    expect run_program() == CommandResult {
      exit_code: 1,
      stderr: "designstorm: rainfall.csv: a longer storm brings less rain: cell C5 (40 min, 10-year: 24.00 mm) is below cell C4 (30 min, 10-year: 25.00 mm)\n",
    }

    expect read_file("rain/runs.csv") is none
  })
}

test "a table that falls by just 0.01 mm is refused, even if no storm needs that row"
    with scenarios {
  with_inputs(Inputs(two_hour_table.replace("39", "31.99"), two_areas, hour_row), () => {
    expect run_program() == CommandResult {
      exit_code: 1,
      stderr: "designstorm: rainfall.csv: a longer storm brings less rain: cell C5 (120 min, 10-year: 31.99 mm) is below cell C4 (60 min, 10-year: 32.00 mm)\n",
    }
  })
}

test "areas whose names differ only in case are refused" with scenarios {
  with_inputs(Inputs(two_hour_table, "{two_areas}\nWEST,6000,0", hour_row), () => {
    expect run_program() == CommandResult {
      exit_code: 1,
      stderr: "designstorm: areas.csv: cell A4: cell A2 has the same name\n",
    }
  })
}

test "a storm that's just rarer than the table's last column is refused" with scenarios {
  with_inputs(Inputs(two_hour_table, two_areas, "{hour_row}\nflood,60,10.01,35,5,,,"), () => {
    expect run_program() == CommandResult {
      exit_code: 1,
      stderr: "designstorm: storms.csv: cell C3: expected a return period within the table's 2 to 10 years, but found \"10.01\"\n",
    }
  })
}

test "one bad storm stops them all" with scenarios {
  with_inputs(Inputs { ..usual, storms: "{usual.storms}flood,40,100,50,10\n" }, () => {
    expect run_program() == CommandResult {
      exit_code: 1,
      stderr: "designstorm: storms.csv: cell C3: expected a return period within the table's 2 to 10 years, but found \"100\"\n",
    }

    expect read_file("rain/series/squall/West.csv") is none
  })
}

test "a peak that's given as a ratio is refused" with scenarios {
  ratio = each("0.35", "0.99", "0.01", "0.375")
  inputs = Inputs(day_table, two_areas, "p,60,10,35,5,,,\nr,60,10,{ratio},5,,,")
  with_inputs(inputs, () => {
    expect run_program() == CommandResult {
      exit_code: 1,
      stderr: "designstorm: storms.csv: cell D3: expected a percent, such as 35 and not 0.35, but found \"{ratio}\"\n",
    }

    expect files_in("rain").is_empty()
  })
}

test "peaks of exactly 0 and 1 are percents" with scenarios {
  area_rows = "Mill Creek Subcatchment 1,0,0\nMill Creek Subcatchment 2,3000,0"
  storm_rows = "first,60,10,0,5,,,\nzero,60,10,0.00,5,,,\none,60,10,1,5,,,"
  with_inputs(Inputs(day_table, area_rows, storm_rows), () => {
    expect run_program() == CommandResult {
      stdout: "first: 32.00 mm in 60 min\nzero: 32.00 mm in 60 min\none: 32.00 mm in 60 min\nWrote 6 series to rain\n",
    }
  })
}

test "a cell's control characters don't reach the terminal" with scenarios {
  with_inputs(Inputs { ..usual, areas: areas_csv("a,\"\u{1b}[8m\n1\",0") }, () => {
    stderr = run_program().stderr
    expect stderr.starts_with("designstorm: areas.csv: cell B2: expected meters")
    expect stderr.count("\n") == 1 and not stderr.contains("\u{1b}")
  })
}

// Changes one byte of an input, or cuts the input off there.
test "a damaged input is used or refused, and never causes a crash" (
  input: Input,
  position: u16,
  new_byte: u8?,
) with scenarios {
  var bytes = copy usual.text(input).bytes
  at = Int(position) % bytes.size
  if new_byte is some(byte) { bytes[at] = byte } else { bytes.truncate(at) }
  with_inputs(usual, () => {
    write_file(input.path, bytes)
    outcome = run_program()
    has_output = read_file("rain/runs.csv") is not none
    expect outcome.exit_code == if bytes.utf8() is none { 2 } else if has_output { 0 } else { 1 }
    expect outcome.stderr.is_empty() == has_output
  })
}

type Padding = Int where 0 <= it <= 3

// Each of these ends in cells that are blank, and a spreadsheet may save more.
const sparse = Inputs {
  rainfall: "minutes,10\n40,27.5",
  areas: "name,east_m,north_m,notes\nPond 2.1,12.5,300.25,",
  storms: "{storms_header}\nstill,40,10,37.10,10,,,",
}

// A comma shifts the cells after it under the wrong headings, where they may still look right.
test "a row with a stray comma anywhere is refused, however many blank cells follow" (
  input: Input,
  padding: Padding,
  position: u8,
) with scenarios {
  blanks = ",".repeat(padding)
  lines = sparse.text(input).lines()
  (header, row) = ("{lines[0]}{blanks}", "{lines[1]}{blanks}")
  at = Int(position) % (row.size + 1)
  with_inputs(usual, () => {
    write_file(input.path, "{header}\n{row[..at]},{row[at..].trim_prefix(".")}\n")
    outcome = run_program()
    expect outcome.exit_code == 1 and outcome.stderr.starts_with("designstorm: {input.path}: cell ")
    expect read_file("rain/runs.csv") is none

    write_file(input.path, "{header}\n{row}\n")
    expect run_program().exit_code == 0
  })
}
