// What may be at --out, and that it gets a whole set of files or none.
import file_details
import io
import unix
import server/scenarios { CommandResult, read_file, write_file }
import /src/main { command, files_in, run_program, usual, with_inputs }

test "the folder above the output has to exist" with scenarios {
  with_inputs(usual, () => {
    expect run_program(out: "rain/new") == CommandResult {
      exit_code: 3,
      stderr: "designstorm: can't write the output: rain/new: no such file or folder\n",
    }
  })
}

test "an earlier run's files are never overwritten" with scenarios {
  with_inputs(usual, () => {
    expect run_program().exit_code == 0
    write_file("rain/runs.csv", "my notes")
    expect run_program() == out_taken("rain", "rain/rain")
    expect read_file("rain/runs.csv") == "my notes"
  })
}

test "a second run is refused, even though it would write the same files" with scenarios {
  with_inputs(usual, () => {
    expect run_program().exit_code == 0
    before = (names_on_disk(), files_in("rain"))
    expect run_program() == out_taken("rain", "rain/rain")
    expect (names_on_disk(), files_in("rain")) == before
  })
}

test "an input can't be the output" with scenarios {
  with_inputs(usual, () => {
    expect run_program(out: "areas.csv").exit_code == 3
    expect read_file("areas.csv") == usual.areas
  })
}

fn out_taken(out: Str, inside: Str) -> CommandResult {
  CommandResult {
    exit_code: 3,
    stderr: "designstorm: {out} already exists. --out has to be new, or an empty folder that you own and not a link. If {out} is a folder, choose a new one inside it, such as {inside}\n",
  }
}

// Anyone may write to it.
fn make_team_folder(owner: Int) {
  scenarios.main_host().run_function(() => {
    io.make_folders("team")
    file_details.chmod("team", 0o777)
    file_details.chown("team", owner, none)
  })
}

fn team_owner() -> Int? {
  scenarios.main_host().run_function(() => file_details.metadata("team", follow: false)?.user)
}

test "a colleague's empty folder is refused for its owner, and one inside it works" with scenarios {
  with_inputs(usual, () => {
    make_team_folder(1234)
    expect run_program(out: "team") == out_taken("team", "team/rain")
    expect run_program(out: "team/rain").exit_code == 0
  })
}

type Occupant = folder | link_to_folder | file

test "whatever is at --out is used or left alone, just as the message says, and its advice works"
    with scenarios {
  occupant = each(Occupant.all)
  (is_mine, is_empty, slash) = (each(true, false), each(true, false), each("", "/"))
  name = match occupant {
    :folder => "team"
    :link_to_folder => "link"
    :file => "file"
  }

  with_inputs(usual, () => {
    make_team_folder(if is_mine { 0 } else { 1234 })
    if not is_empty { write_file("team/notes", "theirs") }
    write_file("file", "mine")
    scenarios.main_host().run_function(() => file_details.make_symlink("team", "link"))
    before = (names_on_disk(), files_in("team"), team_owner())

    outcome = run_program(out: "{name}{slash}")
    if occupant is :folder and is_mine and is_empty {
      expect outcome.exit_code == 0
      return
    }

    expect outcome == out_taken("{name}{slash}", "{name}/rain")
    expect (names_on_disk(), files_in("team"), team_owner()) == before
    expect read_file("file") == "mine"
    if occupant is not :file { expect run_program(out: "{name}/rain").exit_code == 0 }
  })
}

test "whatever fails, there's a whole set of files or none" with scenarios {
  with_inputs(usual, () => scenarios.check_all_or_nothing(command()))
}

test "whatever fails, SWMM's files are part of the whole set or none" with scenarios {
  with_inputs(usual, () => scenarios.check_all_or_nothing(command("--swmm 2027-06-01T08:00")))
}

test "whatever fails, uplift.txt is part of the whole set or none" with scenarios {
  with_inputs(usual, () => scenarios.check_all_or_nothing(command("--uplift 40:20")))
}

// Everything in the working folder, hidden or not.
fn names_on_disk() -> List<Text> {
  scenarios.main_host().run_function(() => io.list_names(".").map(name => Text(name)))
}

test "Ctrl-C leaves no unfinished series behind" with scenarios {
  with_inputs(usual, () => {
    before = names_on_disk()
    process = scenarios.start_command(command())
    scenarios.wait(30ms)
    process.signal(:int)
    expect process.wait_for_exit(1m) == 130
    expect names_on_disk() == before
  })
}

type Stop = int | term | hup
type Milliseconds = Int where 0 <= it <= 100  // A run takes about 70 on the simulated machine.

test "a run that's asked to stop at any moment leaves a whole set of files, or no trace" (
  stop: Stop,
  after: Milliseconds,
  has_swmm: Bool,
) with scenarios {
  (signal, code): (unix.SignalKind, Int) = match stop {
    :int => (:int, 130)
    :term => (:term, 143)
    :hup => (:hup, 129)
  }

  // SWMM's files make a run almost twice as long.
  (options, file_count, wait) = if has_swmm {
    ("--swmm 2027-06-01T08:00", 11, 2 * after)
  } else {
    ("", 6, after)
  }

  with_inputs(usual, () => {
    expect run_program(options, out: "whole").exit_code == 0
    before = names_on_disk()
    process = scenarios.start_command(command(options))
    scenarios.wait(Duration.from_ms(wait))
    process.signal(signal)
    exit_code = process.wait_for_exit(1m)
    expect process.stderr() == ""
    if names_on_disk() == before {
      expect exit_code == code
    } else {
      // The signal came too late to stop the save, and perhaps after the run had ended.
      expect exit_code == code or exit_code == 0
      expect names_on_disk() == (before + ["rain"]).sorted()
      expect files_in("rain").size == file_count and files_in("rain") == files_in("whole")
    }
  })
}

test "two runs into one folder don't mix their files" with scenarios {
  with_inputs(usual, () => {
    write_file("other.csv", usual.storms.replace("40,10", "30,2"))
    other = command().replace("storms.csv", "other.csv")
    scenarios.check_concurrent(command(), other, busy: ["busy"])
  })
}
