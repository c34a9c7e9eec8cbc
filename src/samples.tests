// Inputs for the tests of other modules, and the values that are read from them.
import ./curve { Curve }
import ./rainfall { Grid, Row, Table, Total }
import ./table_file
import ./units { Minutes, Years }
import ./uplift { Uplift }

pub const storms_header =
  "name,minutes,years,peak_percent,step_min,output_step_min,from_degrees,speed_kmh"

pub fn storms_csv(rows: Str) -> Text { "{storms_header}\n{rows}\n" }

pub fn areas_csv(rows: Str) -> Text { "name,east_m,north_m\n{rows}\n" }

pub fn uplift_of(text: Str) -> Uplift { Uplift.read(text) else panic("that's an uplift") }

pub const city_csv = """
  minutes,2,5,10,25,50,100
  5,7.1,9.2,10.7,12.6,14.1,15.6
  10,10.6,13.8,16,18.9,21.1,23.4
  15,12.9,16.8,19.5,23.1,25.8,28.6
  30,17,22.3,25.9,30.8,34.5,38.3
  60,21.3,28,32.7,39,43.8,48.7
  120,25.9,34,39.8,47.6,53.6,59.7
  360,34.6,44.9,52.4,62.5,70.4,78.5
  720,41.3,53.1,61.7,73.3,82.4,91.7
  1440,49.2,62.7,72.4,85.6,95.9,106.4
  """

const durations: List<Minutes> = [5, 10, 15, 30, 60, 120, 360, 720, 1440]
const periods: List<Years> = [2, 5, 10, 25, 50, 100]

// How much each cell has over the deeper of the cells above it and to its left.
pub type Gains = [[u16; 6]; 9]

// A table with the city's rows and columns. Its rain may grow in any way, however unnatural.
pub fn table_of(gains: Gains) -> Table {
  var rows = List<Row>()
  for at, minutes in durations {
    var totals = List<Total>()
    for column, gain in gains[at] {
      above = if at == 0 { 1 } else { rows[at - 1].totals[column] }
      totals.push(max(above, totals.last() else 1) + gain)
    }

    rows.push(Row { minutes, totals })
  }

  Table(Grid { years: periods, rows })
}

pub fn city_table() -> Table { table_file.parse(city_csv) }

pub fn curve_of(table: Table, years: Years) -> Curve {
  Curve.of(table, years) else panic("the test stays inside its table")
}
