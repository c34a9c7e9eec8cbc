// Reads a CSV file as a spreadsheet shows it, so that a problem can name its cell, as in "C4".
import csv
import ./units { Minutes, TwoPlaces, Years }

// What's wrong with an input file, with a line for each problem.
pub data Refusal { problems: List<Text> }

// `cells` leaves out any blank ones at the end, and `width` counts them too.
pub data Row { number: Size, cells: List<Text>, width: Size }

// There's at least one row below the header.
pub type Sheet { pub readonly header: Row, pub readonly rows: List<Row> }

pub data Cell { row: Size, column: Size, text: Text }

pub fn refusal(take problem: Text) -> Refusal { Refusal { problems: [problem] } }

pub fn Sheet.parse(text: Str) -> Sheet {
  var rows = filled_rows(text) catch csv.ParseError(e) { fail refusal("{e}") }
  if rows.size < 2 {
    fail refusal("expected a row of headings, and at least one row below it")
  }

  header = rows.remove(0)
  Sheet { header, rows }
}

// Spreadsheets often save empty rows and columns after the data, so those are left out.
fn filled_rows(text: Str) -> List<Row> {
  var reader = csv.reader(text, ','), rows = List<Row>()
  while reader.next() {
    if reader.row.find_where(cell => begins_at_ditto(cell)) is some(column) {
      fail Cell { row: reader.row_number, column, text: "\"" }.refusal(
        "this looks like a ditto mark, so write out the value. A quoted cell can't begin with a comma or a line break"
      )
    }

    var cells = reader.row.map(cell => Text(cell.trim()))
    last = cells.find_last_where(cell => not cell.is_empty()) else continue
    cells.truncate(last + 1)
    rows.push(Row { number: reader.row_number, cells, width: reader.row.size })
  }

  rows
}

const cell_ends = ascii_set(",\r\n")
const blanks = ascii_set(" \t")

// CSV takes all that's between two ditto marks for one quoted cell, which then begins with what
// should have ended the first mark's cell. This takes a cell that hasn't been trimmed.
fn begins_at_ditto(cell: Str) -> Bool {
  if cell.get(0) is some(first) and cell_ends.has(first) { return true }

  // A space may follow the first mark. Other cells may begin that way too, so it only counts if the
  // second mark stands alone as well, on a later line.
  inner = cell.trim_chars(blanks)
  not inner.is_empty()
    and cell_ends.has(inner[0])
    and cell_ends.has(inner[inner.size - 1])
    and inner.has('\n')
}

// The column with this heading, in upper or lower case.
pub fn Sheet.column(self, heading: Str) -> Size {
  @find_column(heading) else fail refusal("no column has the heading \"{heading}\"")
}

pub fn Sheet.find_column(self, heading: Str) -> Size? {
  first = try @header.cells.find_where(text => text.equals_no_case_ascii(heading))
  last = try @header.cells.find_last_where(text => text.equals_no_case_ascii(heading))
  if last != first {
    fail @header.cell(last).refusal("cell {@header.cell(first).address()} has the same heading")
  }

  first
}

// Converts every row, or fails with the problems of all the rows that have any.
pub fn Sheet.read_rows<T: Owned>(self, convert: fn(Row) -> T fails Refusal) -> List<T> {
  claim if succeeds { result.size == @rows.size }

  var values = List<T>(), problems = List<Text>()
  for row in @rows {
    if @overhang(row) is some(refused) {
      problems.append(refused.problems)
      continue
    }

    value = convert(row) catch refused {
      problems.append(refused.problems)
      continue
    }

    values.push(value)
  }

  if not problems.is_empty() { fail Refusal { problems } }
  values
}

// A decimal comma pushes the cells after it one column to the right. If the last of them is blank,
// only the row's width shows it.
fn Sheet.overhang(self, row: Row) -> Refusal? {
  if row.cells.size > @header.cells.size {
    return row.cell(row.cells.size - 1).refusal("this column has no heading")
  }

  if row.width > @header.width {
    return row.cell(row.width - 1).refusal("this row has more commas than the headings do")
  }

  none
}

// A cell beyond the end of the row is empty.
pub fn Row.cell(self, column: Size) -> Cell {
  Cell { row: @number, column, text: if column < @cells.size { @cells[column] } else { "" } }
}

// Rows count from 1, as in a spreadsheet, and columns from 0.
pub fn address(row: Size, column: Size) -> Text {
  var letters = "", left = column + 1
  while left > 0 {
    letters.insert(0, "{Char(u8(Int('A') + (left - 1) % 26))}")
    left = (left - 1) / 26
  }

  "{letters}{row}"
}

pub fn Cell.address(self) -> Text { address(@row, @column) }

pub fn Cell.refusal(self, problem: Str) -> Refusal { refusal("cell {@address()}: {problem}") }

pub fn Cell.expected(self, what: Str) -> Refusal {
  found = if @text.is_empty() { "it's empty" } else { "found \"{@text}\"" }
  @refusal("expected {what}, but {found}")
}

pub fn Cell.minutes(self) -> Minutes {
  if @text.to_int() is some(number) and Minutes.of(number) is some(minutes) { return minutes }
  fail @expected("whole minutes, from 1 to {units.minutes_in_year}")
}

pub fn Cell.years(self) -> Years {
  if TwoPlaces.read(@text) is some(number) and Years.of(number) is some(years) { return years }
  fail @expected("a return period from 0.01 to 1000000 years, with at most two decimals")
}
