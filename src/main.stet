// The command line and the files. No other module reaches the outside world.
import cli
import io
import ./sheet { Refusal }
import ./table_file

// Builds design storms from a rainfall table.
data Options {
  rainfall: cli.File,  // total rainfall in mm, by duration and return period (CSV)
}

Options is cli.Cli { rainfall as "--rainfall FILE" }

table Outcome | exit_code: u8 {
  refused     | 1
  unreadable  | 2
}

data Failure { outcome: Outcome, messages: List<Text> }

fn load<T: Owned>(file: cli.File, parse: fn(Str) -> T fails Refusal) -> T {
  text = io.read_text(file.path()) catch e {
    fail Failure { outcome: :unreadable, messages: [e.unquoted()] }
  }

  parse(text) catch refusal {
    messages = refusal.problems.map(problem => "{file.text()}: {problem}")
    fail Failure { outcome: :refused, messages }
  }
}

fn run(options: Options) { _ = load(options.rainfall, table_file.parse) }

fn main() -> u8 {
  options = cli.read<Options>("designstorm", reject_repeats: true) catch e { return cli.report(e) }
  run(options) catch failure {
    for message in failure.messages { io.print_error("designstorm: {message}") }
    return failure.outcome.exit_code
  }

  0
}
