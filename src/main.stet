// The command line and the files. No other module reaches the outside world.
import cli
import error
import file_trees { TreeWriter }
import io
import sockets
import system
import ./areas { Area }
import ./calendar
import ./charts
import ./plan { Plan }
import ./report { RunList }
import ./sheet { Refusal }
import ./simulation { DryHours, Simulation }
import ./storms
import ./study { Study }
import ./summary
import ./swmm
import ./table_file
import ./uplift { Uplift }

// All that's written goes into one new folder, by a save that may not replace what's there.
claim never uses files except [io.read_text, file_trees.save_tree_with, TreeWriter.add_file]

claim before file_trees.save_tree_with(_, options, _) {
  not options.replace_target and not file_trees.save_tree_with called
}

// Builds design storms from a rainfall table, and writes a rain series for each drainage area.
data Options {
  // CSV of total mm: "minutes" down the side, and return periods across the top
  rainfall: cli.File,
  areas: cli.File,  // CSV with name, east_m, north_m
  // CSV with name, minutes, years, peak_percent, step_min, output_step_min, from_degrees, speed_kmh
  storms: cli.File,
  out: cli.File,         // where to write, which has to be new or empty
  swmm: Start?,          // write SWMM's files too, starting at a time such as 2027-06-01T08:00
  dry_hours: DryHours?,  // how long the drains get to empty after a storm (24 if left out)
  // raise the table's rows: 60:40,1440:20 adds 40% up to 60 minutes, and then 20% up to 1440
  uplift: Uplift?,
} where dry_hours is none or swmm is not none, "--dry-hours needs --swmm"

Options is cli.Cli {
  rainfall as "--rainfall FILE",
  areas as "--areas FILE",
  storms as "--storms FILE",
  out as "--out FOLDER",
  swmm as "--swmm START",
  dry_hours as "--dry-hours N",
  uplift as "--uplift BANDS"
}

const default_dry_hours = 24

// A Time is only a number, which the command line would read as one. This gives it the form of a
// date.
data Start { time: calendar.Time }

Start is Shown {
  fn text(self) -> Text { calendar.iso_text(@time) }
}

Start is FromText {
  misfit = "must be a real date and time from 1900 on, written as 2027-06-01T08:00"

  fn read(text: Str) -> Start? { Start { time: try calendar.parse(text) } }
}

table Outcome | exit_code: u8 {
  refused     | 1
  unreadable  | 2
  unwritable  | 3
}

data Failure { outcome: Outcome, messages: List<Text> }

fn load<T: Owned>(file: cli.File, parse: fn(Str) -> T fails Refusal) -> T {
  text = io.read_text(file.path()) catch e {
    fail Failure { outcome: :unreadable, messages: [e.unquoted()] }
  }

  parse(text) catch refusal { fail refused(file, refusal) }
}

fn refused(file: cli.File, refusal: Refusal) -> Failure {
  messages = refusal.problems.map(problem => "{file.text()}: {problem}")
  Failure { outcome: :refused, messages }
}

// The first file with a mistake stops the run.
fn load_study(options: Options) -> Study {
  table = load(options.rainfall, text => match options.uplift {
    some(uplift) => table_file.parse_raised(text, uplift)
    none => table_file.parse(text)
  })

  places = load(options.areas, text => areas.parse(text, needs_gages: options.swmm is not none))
  plans = load(options.storms, text => storms.parse(text, table, places))
  study = Study { uplift: options.uplift, table, places, plans }
  study.check_positions() catch refusal { fail refused(options.areas, refusal) }
  study
}

// Returns none unless SWMM's files are wanted.
fn joint_simulation(options: Options, plans: [Plan]) -> Simulation? {
  start = try options.swmm
  Simulation(plans, start.time, options.dry_hours else default_dry_hours) catch _ {
    message = "the SWMM simulation of all the storms would end after the year 9999"
    fail Failure { outcome: :refused, messages: [message] }
  }
}

// A signal cancels the save, which then has a minute to remove what it has written.
fn save_or_end_by_signal(folder: cli.File, study: Study, joint: Simulation?) {
  (_, received) = sockets.until_signal([:int, :term, :hup], 1m, () => save(folder, study, joint))
  if received is some(signal) { Signals.exit_with_signal(signal) }
}

// The folder appears whole or not at all, so a model can't be run on a mix of old and new rain.
fn save(folder: cli.File, study: Study, joint: Simulation?) {
  options = system.TreeOptions {
    max_total_bytes: Size.largest(),
    max_entries: Size.largest(),
    mode: 0o666,
    allow_empty_target: true,
  }

  file_trees.save_tree_with(
    folder.path(),
    options,
    (edit tree) => fill(edit tree, study, joint),
  ) catch e {
    fail Failure { outcome: :unwritable, messages: explain_failed_save(e, folder.text()) }
  }
}

fn explain_failed_save(cause: error.Error, out: Str) -> List<Text> {
  match cause.code {
    "canceled" => []  // There's nothing to report after a signal, and the program ends by it.
    "exists" => [taken_message(out)]
    else => ["can't write the output: {cause.operator_message()}"]
  }
}

// The save doesn't say what's in its way, so this has to be true of a file, a link and any folder.
fn taken_message(out: Str) -> Text {
  inside = "{out.trim_suffix("/")}/rain"
  "{out} already exists. --out has to be new, or an empty folder that you own and not a link. If {out} is a folder, choose a new one inside it, such as {inside}"
}

fn fill(edit tree: TreeWriter, study: Study, joint: Simulation?) {
  add_series_files(edit tree, study.plans, study.places)
  if joint is some(simulation) { add_swmm_files(edit tree, simulation, study.places) }
  if study.uplift is some(uplift) {
    add_file(edit tree, report.uplift_path, "{uplift.summary()}\n")
  }
}

// Each series comes with its chart and its row of the run list.
fn add_series_files(edit tree: TreeWriter, plans: [Plan], places: [Area]) {
  var runs = RunList()
  for plan in plans {
    for at, area in places {
      depths = plan.series(at)
      add_file(
        edit tree,
        report.series_path(plan, area),
        report.series_csv(depths, plan.storm.output_step),
      )
      chart = charts.series_chart(plan, area, plan.delays[at], depths)
      add_file(edit tree, report.chart_path(plan, area), chart)
      runs.add(plan, area, plan.delays[at], depths)
    }

    add_file(edit tree, report.overview_path(plan), charts.overview_chart(plan, places))
  }

  add_file(edit tree, report.run_list_path, runs.take_text())
}

fn add_swmm_files(edit tree: TreeWriter, joint: Simulation, places: [Area]) {
  for at, plan in joint.plans {
    add_simulation(edit tree, joint.alone(at), plan.storm.name, places)
  }

  add_simulation(edit tree, joint, swmm.joint_name, places)
  add_file(edit tree, swmm.times_path, swmm.times_csv(joint))
}

fn add_simulation(edit tree: TreeWriter, simulation: Simulation, name: Str, places: [Area]) {
  tree.add_file(swmm.rain_path(name), add => swmm.write_rain(simulation, places, add))
  add_file(edit tree, swmm.input_path(name), swmm.input_text(simulation, name, places))
}

fn add_file(edit tree: TreeWriter, path: Str, text: Str) { tree.add_file(path, add => add(text)) }

fn run(options: Options) {
  study = load_study(options)
  joint = joint_simulation(options, study.plans)
  save_or_end_by_signal(options.out, study, joint)
  for line in summary.lines(study, joint, options.out.text()) { Console.print(line) }
}

fn main() -> u8 {
  options = cli.read<Options>("designstorm", reject_repeats: true) catch e { return cli.report(e) }
  run(options) catch failure {
    for message in failure.messages { Log.line("designstorm: {system.unquoted_line(message)}") }
    return failure.outcome.exit_code
  }

  0
}
