// Puts a storm together: its depth from the table, its shape, and its series for each area.
import ./curve { Curve }
import ./heaviest { HeaviestStep }
import ./hyetograph { PeakPosition }
import ./mass_curve { MassCurve, StepCount }
import ./names { Name }
import ./rainfall { Grid, Table }
import ./travel { Motion, Position }
import ./units { Delay, Depth, Minutes, TwoPlaces, Years }

// Anything between 0 and 1 was surely meant as a ratio, and would put the peak at the very start.
pub type Peak = PeakPosition where it == 0 or it >= 1

// A storm as the engineer asks for it. It's built in steps of `step`, and written in steps of
// `output_step`. With no motion, it falls everywhere at once.
pub data Storm {
  name: Name,
  minutes: Minutes,
  years: Years,
  step: Minutes,
  peak: Peak,
  output_step: Minutes,
  motion: Motion?,
}

pub type Obstacle = years_beyond_table | minutes_beyond_table | uneven_step | too_slow

// `delays` has one for each area. Every area's series has `step_count` steps.
pub type Plan {
  pub readonly storm: Storm,
  pub readonly rain: MassCurve,
  pub readonly delays: List<Delay>,
  pub readonly step_count: StepCount,
}
  claim every delay in @delays {
    delay + @rain.seconds() <= @step_count * @storm.output_step * 60
  }

  // There are no more steps than the last area needs.
  claim any delay in @delays {
    delay + @rain.seconds() > (@step_count - 1) * @storm.output_step * 60
  }

// The storm's duration and return period are both within the table's.
spec fn is_within(storm: Storm, grid: Grid) -> Bool {
  grid.years[0] <= storm.years <= grid.years[grid.years.size - 1]
    and grid.rows[0].minutes <= storm.minutes <= grid.rows[grid.rows.size - 1].minutes
}

pub fn Plan.new(take storm: Storm, table: Table, positions: [Position]) -> Plan {
  require not positions.is_empty()
  claim if succeeds {
    identical(result.storm, old storm) and result.delays.size == positions.size
  }

  claim if succeeds { result.rain.seconds() == old storm.minutes * 60 }
  claim if succeeds {
    is_within(old storm, table.grid)
      and Curve.of(table, old storm.years) is some(curve)
      and result.depth() == curve.depth(old storm.minutes)
  }

  // It has at least the rain of any cell that's no longer and no rarer, and at most that of any
  // that's no shorter and no commoner. So a storm that's in the table gets exactly its cell.
  claim if succeeds {
    every row in table.grid.rows {
      every column, period in table.grid.years {
        (if row.minutes <= old storm.minutes and period <= old storm.years {
          row.totals[column] <= result.depth()
        })
          and (if row.minutes >= old storm.minutes and period >= old storm.years {
            row.totals[column] >= result.depth()
          })
      }
    }
  }

  // The rain has the shape that was designed.
  claim if succeeds and Curve.of(table, old storm.years) is some(curve) {
    shape = hyetograph.design(curve, old storm.minutes, old storm.step, old storm.peak)
    result.rain.step == old storm.step
      and every at, depth in shape { result.rain.totals[at + 1] - result.rain.totals[at] == depth }
  }

  // Each area has the delay of its own position, or none if the storm doesn't move.
  claim if succeeds {
    match old storm.motion {
      some(motion) => travel.delays(positions, motion) returns delays and result.delays == delays
      none => every delay in result.delays { delay == 0 }
    }
  }

  claim if fails Obstacle.too_slow {
    old storm.motion is some(motion) and travel.delays(positions, motion) fails travel.TooSlow {}
  }

  // A storm that fits the table is only ever refused for its speed.
  claim if is_within(old storm, table.grid) and old storm.minutes % old storm.step == 0 {
    succeeds or fails Obstacle.too_slow
  }

  curve = Curve.of(table, storm.years) else fail Obstacle.years_beyond_table
  if not curve.shortest() <= storm.minutes <= curve.longest() { fail Obstacle.minutes_beyond_table }
  if storm.minutes % storm.step != 0 { fail Obstacle.uneven_step }
  rain = MassCurve(hyetograph.design(curve, storm.minutes, storm.step, storm.peak), storm.step)

  delays = match storm.motion {
    some(motion) => travel.delays(positions, motion) catch travel.TooSlow(_) {
      fail Obstacle.too_slow
    }
    none => List.filled(positions.size, Delay(0))
  }

  step_count = rain.steps_needed(delays.max() else never, storm.output_step)
  Plan { storm, rain, delays, step_count }
}

pub fn Plan.depth(self) -> Depth { @rain.depth() }

// From minute 0 to the end of the series' last step.
pub fn Plan.series_minutes(self) -> Int { @step_count * @storm.output_step }

// The rain in each output step at one area, which is given by its place in the list of positions.
pub fn Plan.series(self, area: Size) -> List<Depth> {
  require area < @delays.size
  claim never panics
  claim result.sum() == @depth()
  claim result.size == @step_count
  claim @rain.is_repeated_by(result, @storm.output_step, @delays[area])

  // If its step is kept and it's delayed by whole steps, each step's rain is only moved.
  claim every skipped in 0..@step_count {
    if @storm.output_step == @rain.step and @delays[area] == skipped * @rain.step * 60 {
      every at in 0..@rain.totals.size - 1 {
        result.get(skipped + at) == @rain.totals[at + 1] - @rain.totals[at]
      }
    }
  }

  claim every at, depth in result {
    length = @storm.output_step * 60
    has_not_arrived = (at + 1) * length <= @delays[area]
    has_passed = at * length >= @delays[area] + @rain.seconds()
    if has_not_arrived or has_passed { depth == 0 }
  }

  proof @rain.is_exact_between_steps()
  @rain.series(@delays[area], @storm.output_step, @step_count)
}

// One area's rain as if the output step were `step`. It isn't padded to the last area's length.
pub fn Plan.series_in(self, area: Size, step: Minutes) -> List<Depth> {
  require area < @delays.size
  claim result.sum() == @depth()
  claim @rain.is_repeated_by(result, step, @delays[area])
  claim (result.size - 1) * step * 60 < @delays[area] + @rain.seconds() <= result.size * step * 60

  @rain.series(@delays[area], step, @rain.steps_needed(@delays[area], step))
}

// The intensity of the storm's heaviest step, as it's built.
fn Plan.built_peak(self) -> TwoPlaces {
  spec totals = @rain.totals
  claim every at in 1..totals.size {
    units.intensity(totals[at] - totals[at - 1], @rain.step) <= result
  }

  claim any at in 1..totals.size {
    units.intensity(totals[at] - totals[at - 1], @rain.step) == result
  }

  depths =
    List.filled_by(@rain.totals.size - 1, at => Depth(@rain.totals[at + 1] - @rain.totals[at]))
  HeaviestStep.of(depths, @rain.step).intensity
}

// The intensity of the heaviest step at one area, as the run list gives it.
fn Plan.peak_at(self, area: Size) -> TwoPlaces {
  require area < @delays.size

  HeaviestStep.of(@series(area), @storm.output_step).intensity
}

// A storm's peak as it's built, and the lowest of its areas' peaks, in millimeters an hour.
pub data LoweredPeak { built: TwoPlaces, lowest: TwoPlaces, area: Size }

// Returns none unless some area's series peaks more than 5% below the storm as it's built.
pub fn Plan.lowered_peak(self) -> LoweredPeak? {
  claim (result is none)
    == every area in 0..@delays.size { 100 * @peak_at(area).units >= 95 * @built_peak().units }

  // It names the first of the areas with the lowest peak.
  claim if result is some(found) {
    found.built == @built_peak()
      and found.area < @delays.size
      and found.lowest == @peak_at(found.area)
      and every area in 0..@delays.size {
        if area < found.area {
          @peak_at(area) > found.lowest
        } else {
          @peak_at(area) >= found.lowest
        }
      }
  }

  built = @built_peak()
  peaks = List.filled_by(@delays.size, area => @peak_at(area))
  area = peaks.find_min_by(peak => peak) else panic("a storm has at least one area")
  if peaks[area] * 100 >= built * 95 { return none }
  LoweredPeak { built, lowest: peaks[area], area }
}
