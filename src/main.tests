// These tests run the real main on a simulated machine.
import server/scenarios { CommandResult, run_command, write_file }

const rainfall_csv = "minutes,2,10\n10,10,16\n20,14,22\n30,16,25\n40,17,27\n"
const command = "--rainfall rainfall.csv"

fn with_inputs(scene: fn()) {
  scenarios.run(main, autostart: false, files: [("rainfall.csv", rainfall_csv)], scene)
}

test "a sound table is accepted" with scenarios {
  with_inputs(() => { expect run_command(command) == CommandResult {} })
}

test "a table with less rain in a longer storm is refused, with the cells named" with scenarios {
  with_inputs(() => {
    write_file("rainfall.csv", rainfall_csv.replace("17,27", "17,24"))
    expect run_command(command) == CommandResult {
      exit_code: 1,
      stderr: "designstorm: rainfall.csv: a longer storm brings less rain: cell C5 (40 min, 10-year: 24.00 mm) is below cell C4 (30 min, 10-year: 25.00 mm)\n",
    }
  })
}

test "a missing input exits with 2" with scenarios {
  with_inputs(() => {
    scenarios.remove_file("rainfall.csv")
    expect run_command(command) == CommandResult {
      exit_code: 2,
      stderr: "designstorm: rainfall.csv: no such file or folder\n",
    }
  })
}
