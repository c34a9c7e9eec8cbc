// Plays storms one after another on the calendar, as a drainage model will run them.
import ./calendar { Time, minutes_in_day }
import ./plan { Plan }
import ./units { Depth, Minutes }

// How long the drains get to empty after a storm.
pub type DryHours = Int where 0 <= it <= 8760

// A storm's minute 0, and the end of its dry hours.
pub data Run { begin: Time, end: Time }

// There's a run for each plan. `step` is every gage's, since a gage can only have one.
pub type Simulation {
  pub readonly plans: [Plan],
  pub readonly dry_hours: DryHours,
  pub readonly runs: List<Run>,
  pub readonly step: Minutes,
}

// The last run would end after the year 9999.
pub data TooLate {}

pub fn Simulation.new(plans: [Plan], start: Time, dry_hours: DryHours) -> Simulation {
  require not plans.is_empty()

  Simulation { plans, dry_hours, runs: schedule(plans, start, dry_hours), step: common_step(plans) }
}

fn schedule(plans: [Plan], start: Time, dry_hours: DryHours) -> List<Run> {
  var runs = List<Run>(), begin: Int = start
  for plan in plans {
    length = plan.series_minutes() + dry_hours * 60
    end = Time.of(begin + length) else fail TooLate {}
    runs.push(Run { begin, end })

    // Sewage flow follows the clock, so every storm begins at the same time of day.
    begin += length.round_up(minutes_in_day)
  }

  runs
}

fn common_step(plans: [Plan]) -> Minutes {
  require not plans.is_empty()

  var step = plans[0].storm.output_step
  for plan in plans { step = step.gcd(plan.storm.output_step) }
  step
}

// One of the storms by itself, from the same start and in its own output step.
pub fn Simulation.alone(self, storm: Size) -> Simulation {
  require storm < @plans.size

  Simulation(@plans[storm..storm + 1], @runs[0].begin, @dry_hours) catch _ {
    panic("a storm alone ends no later than it does among the others")
  }
}

pub fn Simulation.whole_run(self) -> Run {
  Run { begin: @runs[0].begin, end: @runs[@runs.size - 1].end }
}

// The rain in the step that begins at `time`.
pub data Reading { time: Time, depth: Depth }

// What one area's gage records during one storm, leaving out the dry steps.
pub fn Simulation.readings(self, storm: Size, area: Size) -> List<Reading> {
  require storm < @plans.size and area < @plans[storm].delays.size

  var readings = List<Reading>()
  for at, depth in @plans[storm].series_in(area, @step) {
    if depth > 0 {
      readings.push(Reading { time: @runs[storm].begin + at * @step, depth })
    }
  }

  readings
}
