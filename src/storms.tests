import ./samples { areas_csv, storms_csv, storms_header }
import ./sheet { problems }
import ./table_file

fn parse_storms(text: Str) -> List<Plan> {
  table = table_file.parse("minutes,2,10\n10,10,16\n40,17,27\n")
  parse(text, table, areas.parse(areas_csv("west,0,0\neast,9000,0")))
}

fn parse_rows(rows: Str) -> List<Plan> { parse_storms(storms_csv(rows)) }

test "every column is read" {
  expect parse_rows("squall,30,2.5,37.5,10,4,270,36")[0].storm == Storm {
    name: "squall",
    minutes: 30,
    years: 2.5,
    peak: 37.5,
    step: 10,
    output_step: 4,
    motion: Motion { from: 270, speed: 36 },
  }
}

test "columns may come in any order and case, and others are ignored" {
  shuffled = "Notes,SPEED_KMH,from_degrees,output_step_min,Peak_Percent,Years,Step_Min,minutes,name"
  expect parse_storms("{shuffled}\nn/a,36,270,4,37.5,2.5,10,30,squall\n")[0].storm
    == parse_rows("squall,30,2.5,37.5,10,4,270,36")[0].storm
}

test "with blanks, a storm keeps its step and doesn't move" {
  storm = parse_rows("still,30,2,50,10,,,")[0].storm
  expect storm.output_step == 10 and storm.motion is none
}

test "a misspelled heading is refused" {
  expect parse_storms(
    "{storms_header.replace("output_step", "out_step")}\na,30,2,50,10,1,,\n"
  ) fails Refusal { problems: [`no column has the heading "output_step_min"`] }
}

test "each storm that can't be built is named by its cell" {
  rows = "a,30,25,50,10\nb,60,2,50,10\nc,30,2,50,7\nd,30,2,50,10,,90,0.001\nA,30,2,50,10"
  expect problems(() => parse_storms("{storms_header}\n{rows}")) == [
    `cell C2: expected a return period within the table's 2 to 10 years, but found "25"`,
    `cell B3: expected a duration within the table's 10 to 40 minutes, but found "60"`,
    `cell E4: expected a step that divides the storm's 30 minutes evenly, but found "7"`,
    `cell H5: expected a speed that crosses the areas within a year, but found "0.001"`,
    "cell A6: cell A2 has the same name",
  ]
}

fn first_problem(row: Str) -> Text { problems(() => parse_rows(row))[0] }

test "a direction and a speed come together" {
  expect first_problem("a,30,2,50,10,,90,").starts_with("cell H2: expected a speed above 0")
  expect first_problem("a,30,2,50,10,,,20").starts_with("cell G2: expected degrees from 0 to 360")
}

expect first_problem("a,30,2,100.01,10").starts_with("cell D2: expected a percentage")
expect first_problem("a,30,2,50,0").starts_with("cell E2: expected whole minutes")
expect first_problem("a,30,2,50,10,0").starts_with("cell F2: expected whole minutes")
expect first_problem("a,30,2,50,10,,361,20").starts_with("cell G2: expected degrees")
expect first_problem("a,30,2,50,10,,90,0").starts_with("cell H2: expected a speed above 0")

test "a decimal comma is refused when the row's last cells are blank" {
  // This would pass for a 2-year storm with its peak at 5%, built in one step of 30 minutes.
  expect problems(() => parse_rows("a,30,2,5,30,10,,,"))
    == ["cell I2: this row has more commas than the headings do"]
}
