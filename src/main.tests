// Runs the real main on a simulated machine. The tests that do so are in scenes/, with a file for
// each subject, and this has what they share.
import server/scenarios { CommandResult, read_file, run_command }
import ./samples { areas_csv, storms_csv }
import ./units

// The text of the three files that a run is given.
pub data Inputs { rainfall: Text, areas: Text, storms: Text }

// The areas and storms are given without their headings.
pub fn Inputs.new(table: Str, area_rows: Str, storm_rows: Str) -> Inputs {
  Inputs { rainfall: table, areas: areas_csv(area_rows), storms: storms_csv(storm_rows) }
}

pub table Input | path: Str {
  rainfall      | "rainfall.csv"
  areas         | "areas.csv"
  storms        | "storms.csv"
}

pub fn Inputs.text(self, input: Input) -> Str {
  match input {
    :rainfall => @rainfall
    :areas => @areas
    :storms => @storms
  }
}

pub const short_table = "minutes,2,10\n10,10,16\n20,14,22\n30,16,25\n40,17,27\n"
pub const steep_table = "minutes,2,10\n5,6,10\n10,9,16\n15,11,19\n60,20,32\n"
pub const two_hour_table = "minutes,2,10\n5,6,10\n15,11,19\n60,20,32\n120,24,39\n"
pub const day_table = "{steep_table}1440,48,72\n"

pub const two_areas = "West,0,0\nOld Town,3000,0"
pub const areas_in_degrees = "West,12.4512,55.6761\nEast,12.6203,55.7012"

pub const still_row = "still,15,10,50,5,,,"
pub const hour_row = "hour,60,10,35,5,,,"
pub const moving_row = "moving,15,10,50,5,,270,36"
pub const squall_row = "squall,15,10,50,5,,270,36"

// One storm crosses two areas.
pub const usual = Inputs(short_table, "West,0,0\nEast End,9000,0", "squall,40,10,50,10,,270,36")

// Plays the scene on a simulated machine that has these files in its working folder.
pub fn with_inputs(inputs: Inputs, scene: fn()) {
  scenarios.run(
    main,
    autostart: false,
    files: [
      (Input.rainfall.path, inputs.rainfall),
      (Input.areas.path, inputs.areas),
      (Input.storms.path, inputs.storms),
    ],
    scene,
  )
}

pub fn command(options: Str = "", out: Str = "rain") -> Text {
  "--rainfall rainfall.csv --areas areas.csv --storms storms.csv --out {out} {options}".trim()
}

pub fn run_program(options: Str = "", out: Str = "rain") -> CommandResult {
  run_command(command(options, out))
}

pub fn files_in(folder: Str) -> Map<Text, List<u8>> {
  scenarios.main_host().edit_disk(disk => {
    var files = Map<Text, List<u8>>()
    for path, bytes in disk.files {
      if path.strip_prefix("{folder}/") is some(name) { files[name] = bytes }
    }

    files
  })
}

// The depths in a series file, in hundredths of a millimeter.
pub fn read_depths(path: Str) -> List<Int> {
  text = read_file(path) else panic("the series is missing")
  text.lines()[1..].map(line => {
    (units.TwoPlaces.read(line.split(',').get(2) else "") else panic("that's no depth")).units
  })
}
