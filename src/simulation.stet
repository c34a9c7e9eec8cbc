// Plays storms one after another on the calendar, as a drainage model will run them.
import ./calendar { Time, minutes_in_day }
import ./plan { Plan }
import ./units { Depth, Minutes }

// How long the drains get to empty after a storm.
pub type DryHours = Int where 0 <= it <= 8760

// A storm's minute 0, and the end of its dry hours.
pub data Run { begin: Time, end: Time }

// There's a run for each plan. `step` is every gage's, since a gage can only have one.
pub type Simulation {
  pub readonly plans: [Plan],
  pub readonly dry_hours: DryHours,
  pub readonly runs: List<Run>,
  pub readonly step: Minutes,
}
  claim not @plans.is_empty() and follows_calendar(@runs, @plans, @dry_hours)
  claim every plan in @plans { plan.storm.output_step % @step == 0 }

// Each run lasts for its series and the dry hours. The next begins at the first one's time of day,
// on the first day when that isn't before the end.
spec fn follows_calendar(runs: [Run], plans: [Plan], dry_hours: Int) -> Bool {
  runs.size == plans.size
    and (every at, run in runs {
      run.end == run.begin + plans[at].step_count * plans[at].storm.output_step + dry_hours * 60
        and (run.begin - runs[0].begin) % 1440 == 0
    })
    and (every at in 1..runs.size { runs[at - 1].end <= runs[at].begin < runs[at - 1].end + 1440 })
    and every at, run in runs {
      every later in at + 1..runs.size { run.end <= runs[later].begin }
    }
}

// The minutes from the first storm's beginning to the end of the last one's dry hours.
spec fn total_minutes(plans: [Plan], dry_hours: Int) -> Int {
  last = plans.last() else return 0
  total_minutes(plans[..plans.size - 1], dry_hours).ceil_div(1440) * 1440
    + last.step_count * last.storm.output_step
    + dry_hours * 60
}

// The last run would end after the year 9999.
pub data TooLate {}

pub fn Simulation.new(plans: [Plan], start: Time, dry_hours: DryHours) -> Simulation {
  require not plans.is_empty()
  claim succeeds == (start + total_minutes(plans, dry_hours) <= calendar.latest)
  claim if succeeds {
    identical(result.plans, plans)
      and result.dry_hours == dry_hours
      and result.runs[0].begin == start
  }

  claim if succeeds and plans.size == 1 { result.step == plans[0].storm.output_step }

  // No longer step divides every storm's.
  claim if succeeds {
    every longer in result.step + 1..=units.minutes_in_year {
      any plan in plans { plan.storm.output_step % longer != 0 }
    }
  }

  Simulation { plans, dry_hours, runs: schedule(plans, start, dry_hours), step: common_step(plans) }
}

fn schedule(plans: [Plan], start: Time, dry_hours: DryHours) -> List<Run> {
  require not plans.is_empty()
  claim succeeds == (start + total_minutes(plans, dry_hours) <= calendar.latest)
  claim if succeeds {
    follows_calendar(result, plans, dry_hours) and result[0].begin == start
  }

  var runs = List<Run>(), begin: Int = start
  for at, plan in plans {
    invariant begin == start + total_minutes(plans[..at], dry_hours).ceil_div(1440) * 1440
    invariant if at > 0 {
      runs[0].begin == start and runs[at - 1].end == start + total_minutes(plans[..at], dry_hours)
    }

    length = plan.series_minutes() + dry_hours * 60
    end = Time.of(begin + length) else fail TooLate {}
    runs.push(Run { begin, end })

    // Sewage flow follows the clock, so every storm begins at the same time of day.
    begin += length.round_up(minutes_in_day)
  }

  runs
}

fn common_step(plans: [Plan]) -> Minutes {
  require not plans.is_empty()
  claim every plan in plans { plan.storm.output_step % result == 0 }
  claim every other in 1..=units.minutes_in_year {
    if every plan in plans { plan.storm.output_step % other == 0 } { result % other == 0 }
  }

  var step = plans[0].storm.output_step
  for plan in plans { step = step.gcd(plan.storm.output_step) }
  step
}

// One of the storms by itself, from the same start and in its own output step.
pub fn Simulation.alone(self, storm_index: Size) -> Simulation {
  require storm_index < @plans.size
  claim never panics
  claim result.plans.size == 1 and identical(result.plans[0], @plans[storm_index])
  claim result.runs[0].begin == @runs[0].begin and result.dry_hours == @dry_hours
  claim result.step == @plans[storm_index].storm.output_step

  Simulation(@plans[storm_index..storm_index + 1], @runs[0].begin, @dry_hours) catch _ {
    panic("a storm alone ends no later than it does among the others")
  }
}

pub fn Simulation.whole_run(self) -> Run {
  claim every run in @runs { result.begin <= run.begin and run.end <= result.end }
  claim result.begin == @runs[0].begin and any run in @runs { run.end == result.end }

  Run { begin: @runs[0].begin, end: @runs[@runs.size - 1].end }
}

// The rain in the step that begins at `time`.
pub data Reading { time: Time, depth: Depth }

// The rain in the steps that begin before `time`.
spec fn rain_before(readings: [Reading], time: Int) -> Int {
  readings.sum(reading => if reading.time < time { reading.depth } else { 0 })
}

// What one area's gage records during one storm, leaving out the dry steps.
pub fn Simulation.readings(self, storm_index: Size, area_index: Size) -> List<Reading> {
  require storm_index < @plans.size and area_index < @plans[storm_index].delays.size
  spec plan = @plans[storm_index]
  spec begin = @runs[storm_index].begin
  claim never panics

  // The storm is cut as if the simulation's step were its own.
  claim every done in 0..=plan.series_in(area_index, @step).size {
    rain_before(result, begin + done * @step) == plan.series_in(area_index, @step)[..done].sum()
  }

  // Over each step of the area's series, they add up to that step's depth, and there's no more.
  claim every at, depth in plan.series(area_index) {
    from = begin + at * plan.storm.output_step
    rain_before(result, from + plan.storm.output_step) - rain_before(result, from) == depth
  }

  claim result.sum(reading => reading.depth) == plan.depth()
  claim every reading in result {
    reading.depth > 0 and reading.time >= begin and (reading.time - begin) % @step == 0
  }

  claim every at in 1..result.size { result[at - 1].time + @step <= result[at].time }

  // The drains get all of their dry hours before another storm begins or the simulation ends.
  claim every reading in result {
    drained = reading.time + @step + @dry_hours * 60
    drained <= @whole_run().end
      and every later in storm_index + 1..@runs.size { drained <= @runs[later].begin }
  }

  depths = @plans[storm_index].series_in(area_index, @step)
  readings = wet_steps(depths, @runs[storm_index].begin, @step)

  // Each of the series' steps ends where one of the simulation's does, with the same total so far.
  spec parts = plan.storm.output_step / @step
  prove plan.storm.output_step == parts * @step
  prove depths.size * @step <= plan.step_count * plan.storm.output_step
  prove every done in 0..=plan.step_count {
    rain_before(readings, begin + done * plan.storm.output_step)
      == plan.series(area_index)[..done].sum()
  } by {
    plan.rain.cuts_agree(
      plan.delays[area_index],
      plan.series(area_index),
      plan.storm.output_step,
      depths,
      @step,
      done,
    )
    prove rain_before(readings, begin + done * parts * @step)
      == depths[..min(done * parts, depths.size)].sum()
  }

  readings
}

fn wet_steps(depths: [Depth], begin: Time, step: Minutes) -> List<Reading> {
  claim result.sum(reading => reading.depth) == depths.sum()
  claim every done: Int {
    if done >= 0 {
      rain_before(result, begin + done * step) == depths[..min(done, depths.size)].sum()
    }
  }

  claim every reading in result {
    reading.depth > 0
      and begin <= reading.time <= begin + (depths.size - 1) * step
      and (reading.time - begin) % step == 0
  }

  claim every at in 1..result.size { result[at - 1].time + step <= result[at].time }

  var readings = List<Reading>()
  for at, depth in depths {
    invariant readings.sum(reading => reading.depth) == depths[..at].sum()
    invariant every reading in readings { reading.time + step <= begin + at * step }

    if depth > 0 { readings.push(Reading { time: begin + at * step, depth }) }
  }

  readings
}
