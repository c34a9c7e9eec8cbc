// Quotes in the inputs, and ditto marks.
import csv
import server/scenarios { CommandResult, read_file, write_file }
import /src/main {
  Input, Inputs, day_table, files_in, hour_row, run_program, two_hour_table, usual, with_inputs,
}
import /src/samples { storms_csv, storms_header }
import /src/sheet

test "an unclosed quote is refused" with scenarios {
  with_inputs(Inputs { ..usual, areas: "{usual.areas}\"North,0,5\nSouth,0,-5\n" }, () => {
    expect run_program() == CommandResult {
      exit_code: 1,
      stderr: "designstorm: areas.csv: a quote isn't closed, on line 4\n",
    }
  })
}

fn ditto_refused(path: Str, address: Str) -> CommandResult {
  CommandResult {
    exit_code: 1,
    stderr: "designstorm: {path}: cell {address}: this looks like a ditto mark, so write out the value. A quoted cell can't begin with a comma or a line break\n",
  }
}

test "ditto marks among the areas are refused" with scenarios {
  inputs = Inputs {
    rainfall: day_table,
    areas: "name,soil,east_m,north_m\nL,clay,0,0\nM,\",1000,0\nN,\",9000,0\n",
    storms: storms_csv("s,60,10,35,5,,270,36"),
  }

  with_inputs(inputs, () => {
    expect run_program() == ditto_refused("areas.csv", "B3")
    expect files_in("rain").is_empty()
  })
}

test "a ditto mark with a space after it is refused" with scenarios {
  inputs = Inputs {
    rainfall: two_hour_table,
    areas: "name,soil,east_m,north_m\nL,clay,0,0\nM,\" ,1000,0\nN,\",9000,0\n",
    storms: storms_csv(hour_row),
  }

  with_inputs(inputs, () => { expect run_program() == ditto_refused("areas.csv", "B3") })
}

test "an opening quote that touches text begins an ordinary cell, which a ditto mark may close"
    with scenarios {
  inputs = Inputs {
    rainfall: two_hour_table,
    areas: "name,soil,east_m,north_m\nL,clay,0,0\nM,\"clay,1000,0\nN,\",9000,0\n",
    storms: storms_csv(hour_row),
  }

  with_inputs(inputs, () => {
    expect run_program()
      == CommandResult { stdout: "hour: 32.00 mm in 60 min\nWrote 2 series to rain\n" }
  })
}

test "ditto marks at the ends of the storms' lines are refused" with scenarios {
  inputs = Inputs {
    ..usual,
    rainfall: day_table,
    storms: "{storms_header},source\na,60,2,35,5,,,,city\r\nb,60,5,35,5,,,,\"\r\nc,60,10,35,5,,,,\"\r\n",
  }

  with_inputs(inputs, () => { expect run_program() == ditto_refused("storms.csv", "I3") })
}

test "other quoted cells may hold commas, line breaks and quotes" with scenarios {
  inputs = Inputs {
    rainfall: day_table,
    areas: "name,soil,east_m,north_m\nL,\"clay, wet\nand deep\",0,0\nM,\"\"\"\",1000,0\nN,\"\",2000,0\nO,\"6\"\", then sand,\",3000,0\nP,\"peat\n\",4000,0\n",
    storms: storms_csv("s,15,10,50,5,,,"),
  }

  with_inputs(inputs, () => {
    expect run_program()
      == CommandResult { stdout: "s: 19.00 mm in 15 min\nWrote 5 series to rain\n" }
  })
}

// The areas and storms have columns that nothing reads: first, in the middle and last.
const annotated = Inputs {
  rainfall: "minutes,2,10\n10,10,16\n20,14,22\n40,17,27",
  areas: "id,name,soil,east_m,north_m,notes\n1,L,clay,0,0,a\n2,M,clay,1000,0,a\n3,N,clay,9000,0,a",
  storms: "id,{storms_header.replace("years", "by,years")},notes\n1,a,40,me,2,50,10,,,,a\n2,b,40,me,5,50,10,,,,a\n3,c,20,me,10,50,10,,,,a",
}

table Mark     | text: Str {
  bare         | "\""
  space_after  | "\" "
  space_before | " \""
}

// Types the marks down one column, in place of the rows' own cells.
fn with_marks(text: Str, column: Size, marks: [Mark?], line_end: Str) -> Text {
  var marked = ""
  for row, line in text.lines() {
    var cells = line.split(',').map(cell => Text(cell))
    if marks[row] is some(mark) { cells[column] = mark.text }
    marked.add("{cells.join(",")}{line_end}")
  }

  marked
}

test "lone quote marks down any column of any input are refused, and the first is named" (
  input: Input,
  position: u8,
  marks: [Mark?; 4],
  has_crlf: Bool,
) with scenarios {
  text = annotated.text(input)
  column = Int(position) % (text.lines()[0].count(",") + 1)
  with_inputs(usual, () => {
    write_file(input.path, with_marks(text, column, marks, if has_crlf { "\r\n" } else { "\n" }))
    outcome = run_program()
    first = marks.find_where(mark => mark is not none) else {
      expect outcome.exit_code == 0
      return
    }

    expect outcome.exit_code == 1 and files_in("rain").is_empty()

    // Where the marks aren't even valid CSV, the message may say that instead.
    is_csv = {
      _ = csv.rows(read_file(input.path) else "", ',')
      true
    } catch _ {
      false
    }

    if is_csv {
      expect outcome == ditto_refused(input.path, sheet.address(first + 1, column))
    }
  })
}
