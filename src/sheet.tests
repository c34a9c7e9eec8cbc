// What a file is refused for, which is nothing if `read` accepts it.
pub fn problems<T>(read: fn() -> T fails Refusal) -> List<Text> {
  _ = read() catch refused { return refused.problems }
  []
}

expect address(4, 2) == "C4"
expect address(1, 25) == "Z1"
expect address(1, 26) == "AA1"
expect address(9, 702) == "AAA9"

test "a spreadsheet's padding is ignored, and rows keep their numbers" {
  sheet = Sheet.parse("\u{feff}a, b ,,\r\n,,,\r\n\r\n1,,,\r\n")
  expect sheet.header == Row { number: 1, cells: ["a", "b"], width: 4 }
  expect sheet.rows == [Row { number: 4, cells: ["1"], width: 4 }]
  expect sheet.rows[0].cell(1).text == ""
}

test "a decimal comma doesn't pass as two numbers" {
  expect Sheet.parse("a,b\n1,2,5\n").read_rows(row => row.number) fails Refusal {
    problems: ["cell C2: this column has no heading"],
  }
}

test "a file needs headings and data" {
  expect Sheet.parse(each("", "a,b\n", "a,b\n,\n")) fails Refusal {
    problems: ["expected a row of headings, and at least one row below it"],
  }
}

test "every bad row is reported" {
  expect Sheet.parse("minutes\n0\n5\n2.5\n").read_rows(row => row.cell(0).minutes()) fails Refusal {
    problems: [
      `cell A2: expected whole minutes, from 1 to 527040, but found "0"`,
      `cell A4: expected whole minutes, from 1 to 527040, but found "2.5"`,
    ],
  }
}

test "a row that's too wide doesn't hide the other bad rows" {
  expect Sheet.parse("minutes\n2,5\n0\n5\n7,5\n")
    .read_rows(row => row.cell(0).minutes()) fails Refusal {
      problems: [
        "cell B2: this column has no heading",
        `cell A3: expected whole minutes, from 1 to 527040, but found "0"`,
        "cell B5: this column has no heading",
      ],
    }
}

table Piece | text: Str {
  letter    | "a"
  space     | " "
  comma     | ","
  lf        | "\n"
  crlf      | "\r\n"
  quote     | "\""
}

test "a quoted cell that doesn't begin as a ditto mark does is read as it's written" (
  pieces: List<Piece>,
) {
  cell = each("a", " a", "\"") + pieces.map(piece => piece.text).join("")
  sheet = Sheet.parse("a,b,c\n1,\"{cell.replace("\"", "\"\"")}\",2\n3,4,5\n")
  expect sheet.rows.map(row => row.cells) == [["1", cell.trim(), "2"], ["3", "4", "5"]]
}

test "a space after the opening quote keeps a cell, unless it lies between lone marks on two lines" {
  cell = each(" , wet", " ,", " \nclay", " , wet,\nand deep")
  expect Sheet.parse("a,b\n1,\"{cell}\"\n").rows[0].cell(1).text == cell.trim()
  expect Sheet.parse("a,b,c\nM,\" ,1000\nN,\",9000\n") fails Refusal { .. }
}

test "a ditto mark is named by its row in a spreadsheet, even in a row that would be blank" {
  _ = Sheet.parse("a,b\n1,\"two\nlines\"\n\n,\"\n\"\n") catch refused {
    expect refused.problems[0].starts_with("cell B4: this looks like a ditto mark")
    return
  }

  panic("it was accepted")
}
