// Delays a storm and changes its time step, without gaining or losing any rain.
//
// Both work on the storm's mass curve, which is the rain that has fallen by each moment. Only that
// running total is ever rounded. A step's depth is the rise in it, so the steps always add up.
import ./units { Delay, Depth, Minutes }

// `totals` has the rain that has fallen by the start of each step, and then by the end of the last.
pub type MassCurve { pub readonly step: Minutes, pub readonly totals: List<Depth> }
  claim @totals.size >= 2 and (@totals.size - 1) * @step <= units.minutes_in_year
  claim @totals[0] == 0
  claim every i in 0..@totals.size {
    every j in i..@totals.size { @totals[i] <= @totals[j] }
  }

// A storm and its delay may each last a year.
pub type StepCount = Int where 1 <= it <= 2 * units.minutes_in_year

pub fn MassCurve.new(depths: [Depth], step: Minutes) -> MassCurve {
  require 1 <= depths.size * step <= units.minutes_in_year
  claim result.step == step and result.totals.size == depths.size + 1
  claim every at, depth in depths { result.totals[at + 1] - result.totals[at] == depth }
  claim result.depth() == depths.sum()

  var totals: List<Depth> = [0]
  for at, depth in depths { totals.push(totals[at] + depth) }
  MassCurve { step, totals }
}

pub fn MassCurve.depth(self) -> Depth { @totals[@totals.size - 1] }

pub fn MassCurve.seconds(self) -> Int { (@totals.size - 1) * @step * 60 }

// The rain that has fallen this long after the storm began, if it's steady within each step. It's
// multiplied by the seconds in a step, so that nothing is rounded.
pub spec fn MassCurve.exact_by(self, seconds: Int) -> Int {
  length = @step * 60
  if seconds <= 0 { return 0 }
  at = seconds / length
  if at >= @totals.size - 1 { return @totals[@totals.size - 1] * length }
  @totals[at] * length + (@totals[at + 1] - @totals[at]) * (seconds % length)
}

// The series is this storm, later by `delay`. By the end of each of its steps it has had what the
// storm had that much earlier, to the nearest hundredth.
pub spec fn MassCurve.is_repeated_by(self, series: [Depth], step: Minutes, delay: Delay) -> Bool {
  length = @step * 60
  every done in 0..=series.size {
    -length < 2 * (series[..done].sum() * length - @exact_by(done * step * 60 - delay)) <= length
  }
}

// The rain that has fallen this long after the storm began.
fn MassCurve.fallen_by(self, seconds: Int) -> Depth {
  claim never panics
  claim if seconds <= 0 { result == 0 }
  claim if seconds >= @seconds() { result == @depth() }

  // Rain is steady within a step, and the result is the nearest hundredth to that.
  claim -@step * 60 < 2 * (result * @step * 60 - @exact_by(seconds)) <= @step * 60

  if seconds <= 0 { return 0 }
  if seconds >= @seconds() { return @depth() }

  length = @step * 60
  at = seconds / length
  @totals[at] + part_of(@totals[at + 1] - @totals[at], seconds % length, length)
}

fn part_of(depth: Depth, elapsed: Int, length: Int) -> Depth {
  require 0 <= elapsed < length <= 60 * units.minutes_in_year
  claim result <= depth

  (2 * depth * elapsed + length) / (2 * length)
}

proof fn rain_only_adds_up(curve: MassCurve, earlier: Int, later: Int) {
  require earlier <= later
  claim curve.fallen_by(earlier) <= curve.fallen_by(later)
}

pub proof fn MassCurve.is_exact_between_steps(self) {
  claim every at, total in @totals { @fallen_by(at * @step * 60) == total }
}

// If several steps of one series make a step of another, they hold exactly that step's rain, since
// both round the same running total. The finer one may end sooner, once the storm has passed.
pub proof fn MassCurve.cuts_agree(
  self,
  delay: Delay,
  coarse: [Depth],
  coarse_step: Minutes,
  fine: [Depth],
  fine_step: Minutes,
  done: Int,
) {
  require @is_repeated_by(coarse, coarse_step, delay), @is_repeated_by(fine, fine_step, delay)
  require coarse_step % fine_step == 0, delay + @seconds() <= fine.size * fine_step * 60
  require 0 <= done <= coarse.size
  claim fine[..min(done * (coarse_step / fine_step), fine.size)].sum() == coarse[..done].sum()

  count = min(done * (coarse_step / fine_step), fine.size)
  prove @exact_by(count * fine_step * 60 - delay) == @exact_by(done * coarse_step * 60 - delay)
}

// The fewest steps that hold the whole storm after this delay.
pub fn MassCurve.steps_needed(self, delay: Delay, step: Minutes) -> StepCount {
  claim (result - 1) * step * 60 < delay + @seconds() <= result * step * 60

  (delay + @seconds()).ceil_div(step * 60)
}

// The rain in each of `count` steps, at a place where the storm begins after `delay`.
pub fn MassCurve.series(self, delay: Delay, step: Minutes, count: StepCount) -> List<Depth> {
  require delay + @seconds() <= count * step * 60
  claim never panics  // A negative Depth would, so this proves that there's none.
  claim result.size == count
  claim result.sum() == @depth()
  claim every at, depth in result {
    depth == @fallen_by((at + 1) * step * 60 - delay) - @fallen_by(at * step * 60 - delay)
  }

  claim @is_repeated_by(result, step, delay)

  // It's dry before the storm arrives, and after it has passed.
  claim every at, depth in result {
    if (at + 1) * step * 60 <= delay or at * step * 60 >= delay + @seconds() { depth == 0 }
  }

  var depths = List<Depth>(), fallen: Depth = 0
  for at in 0..count {
    invariant depths.size == at and depths.sum() == fallen
    invariant fallen == @fallen_by(at * step * 60 - delay)

    proof rain_only_adds_up(self, at * step * 60 - delay, (at + 1) * step * 60 - delay)
    reached = @fallen_by((at + 1) * step * 60 - delay)
    depths.push(reached - fallen)
    fallen = reached
  }

  depths
}
