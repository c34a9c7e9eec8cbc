// Terms and lemmas for claims about a storm's shape and the rain in its stretches. None of it is
// built.
import ./units { Depth, FineDepth, hundredth }

// Rain never eases on the way up to the peak, and never picks up after it.
pub spec fn peaks_at(depths: [FineDepth], peak: Int) -> Bool {
  (every i in 0..peak { depths[i] <= depths[i + 1] })
    and (every i in peak + 1..depths.size { depths[i - 1] >= depths[i] })
}

// No step outweighs the peak, and none has more than a hundredth over one between it and the peak.
pub spec fn nearly_peaks_at(depths: [Depth], peak: Int) -> Bool {
  0 <= peak < depths.size and every far, depth in depths {
    depth <= depths[peak]
      and every near in min(far, peak)..=max(far, peak) { depth <= depths[near] + 1 }
  }
}

// Every stretch has the rain of the same stretch of `fine`, to within less than `limit`.
pub spec fn moves_less_than(depths: [Depth], fine: [FineDepth], limit: Int) -> Bool {
  depths.size == fine.size and every start in 0..=depths.size {
    every end in start..=depths.size {
      -limit < depths[start..end].sum() * hundredth - fine[start..end].sum() < limit
    }
  }
}

// Some `width` steps in a row hold at least this much rain.
pub spec fn wettest_at_least(depths: [Int], width: Int, rain: Int) -> Bool {
  width >= 0 and any start in 0..=depths.size - width { depths[start..start + width].sum() >= rain }
}

// No `width` steps in a row hold more than this.
pub spec fn wettest_at_most(depths: [Int], width: Int, rain: Int) -> Bool {
  width >= 0
    and every start in 0..=depths.size - width { depths[start..start + width].sum() <= rain }
}

// No block after the first `width` is heavier than one of those by more than `slack`.
pub spec fn eases_after(blocks: [FineDepth], width: Int, slack: Int) -> Bool {
  0 <= width <= blocks.size and every early in 0..width {
    every late in width..blocks.size { blocks[late] <= blocks[early] + slack }
  }
}

// The rain that stands above a level, in all the steps together. It doesn't depend on their order,
// which is how the lemmas compare a storm's steps with its blocks.
spec fn rain_above(depths: [FineDepth], level: Int) -> Int {
  depths.sum(depth => max(depth - level, 0))
}

proof fn stretch_never_exceeds_rain_above(depths: [FineDepth], start: Int, end: Int, level: Int) {
  require 0 <= start <= end <= depths.size
  claim depths[start..end].sum() <= (end - start) * level + rain_above(depths, level)
}

proof fn heaviest_stretch_has_all_rain_above(
  depths: [FineDepth],
  start: Int,
  end: Int,
  level: Int,
) {
  require 0 <= start <= end <= depths.size
  require every at, depth in depths {
    if start <= at < end { depth >= level } else { depth <= level }
  }

  claim depths[start..end].sum() == (end - start) * level + rain_above(depths, level)
}

// Where the wettest stretch starts. It grows from the peak, toward whichever side has more rain.
spec fn wettest_start(depths: [FineDepth], peak: Int, width: Int) -> Int {
  decreases width

  if width <= 1 { return peak }
  start = wettest_start(depths, peak, width - 1)
  before = depths.get(start - 1) else return start
  after = depths.get(start + width - 1) else return start - 1
  if before > after { start - 1 } else { start }
}

proof fn wettest_has_heaviest_steps(depths: [FineDepth], peak: Int, width: Int) {
  require 0 <= peak < depths.size, 1 <= width <= depths.size, peaks_at(depths, peak)
  decreases width

  spec start = wettest_start(depths, peak, width)
  claim 0 <= start <= peak < start + width <= depths.size
  claim every at, depth in depths {
    level = min(depths[start], depths[start + width - 1])
    if start <= at < start + width { depth >= level } else { depth <= level }
  }

  if width > 1 { wettest_has_heaviest_steps(depths, peak, width - 1) }
}

// Once blocks are arranged around a peak, some stretch has as much rain as the first ones had.
pub proof fn arranging_loses_no_stretch(
  depths: [FineDepth],
  blocks: [FineDepth],
  peak: Int,
  width: Int,
) {
  require is_permutation(depths, blocks), 0 <= peak < depths.size, peaks_at(depths, peak)
  require 1 <= width <= blocks.size
  claim wettest_at_least(depths, width, blocks[..width].sum())

  wettest_has_heaviest_steps(depths, peak, width)
  start = wettest_start(depths, peak, width)
  level = min(depths[start], depths[start + width - 1])
  heaviest_stretch_has_all_rain_above(depths, start, start + width, level)
  stretch_never_exceeds_rain_above(blocks, 0, width, level)

  // Both lists have the same rain above that level, and the wettest stretch has all of it.
  permutation_sum(depths, blocks, depth => max(depth - level, 0))
}

// If the first blocks are the heaviest, no stretch has more than they do, however they're arranged.
pub proof fn arranging_adds_no_stretch(
  depths: [FineDepth],
  blocks: [FineDepth],
  width: Int,
  slack: Int,
) {
  require is_permutation(depths, blocks), 1 <= width <= units.minutes_in_year
  require slack >= 0, eases_after(blocks, width, slack)
  claim wettest_at_most(depths, width, blocks[..width].sum() + width * slack)

  lightest = blocks[..width].min() else 0
  level = lightest + slack

  // Both lists have the same rain above that level, and it all comes from the first blocks.
  permutation_sum(depths, blocks, depth => max(depth - level, 0))
  prove rain_above(blocks[width..], level) == 0
  prove rain_above(blocks[..width], level) <= blocks[..width].sum() - width * lightest
  prove every start in 0..=depths.size - width {
    depths[start..start + width].sum() <= blocks[..width].sum() + width * slack
  } by {
    stretch_never_exceeds_rain_above(depths, start, start + width, level)
  }
}

// Each step is rounded up or down, so two can only swap places by a hundredth.
pub proof fn rounding_keeps_the_peak(depths: [Depth], fine: [FineDepth], peak: Int) {
  require moves_less_than(depths, fine, hundredth), 0 <= peak < fine.size, peaks_at(fine, peak)
  require depths[peak] * hundredth >= fine[peak]
  claim nearly_peaks_at(depths, peak)

  prove every at, depth in depths { -hundredth < depth * hundredth - fine[at] < hundredth }

  // On both sides, a step that's farther from the peak had no more rain before it was rounded.
  prove every far in 0..=peak {
    every near in far..=peak { fine[far] <= fine[near] }
  }

  prove every far in peak..fine.size {
    every near in peak..=far { fine[far] <= fine[near] }
  }
}

// A stretch keeps all of its whole hundredths.
pub proof fn rounding_keeps_the_wettest(
  depths: [Depth],
  fine: [FineDepth],
  width: Int,
  rain: Int,
  whole: Int,
) {
  require moves_less_than(depths, fine, hundredth), wettest_at_least(fine, width, rain)
  require whole * hundredth <= rain
  claim wettest_at_least(depths, width, whole)
}

// No stretch gains more than what takes it to the next whole hundredth.
pub proof fn rounding_adds_no_stretch(
  depths: [Depth],
  fine: [FineDepth],
  width: Int,
  rain: Int,
  whole: Int,
) {
  require moves_less_than(depths, fine, hundredth), wettest_at_most(fine, width, rain)
  require whole * hundredth >= rain
  claim wettest_at_most(depths, width, whole)
}

// The first step of those that hold the heaviest `placed` blocks.
pub spec fn first_of(placed: Int, peak: Int, room_after: Int) -> Int {
  decreases placed

  if placed <= 1 { return peak }
  first = first_of(placed - 1, peak, room_after)
  last = first + placed - 2
  if (2 * (last - peak) + 1) * peak <= (2 * (peak - first) + 1) * room_after {
    first
  } else {
    first - 1
  }
}

// Which of those blocks a step holds, counting from the heaviest. Their depths don't come into it.
pub spec fn rank_of(at: Int, placed: Int, peak: Int, room_after: Int) -> Int {
  decreases placed
  claim 0 <= result < max(placed, 1)

  if placed <= 1 { return 0 }
  first = first_of(placed - 1, peak, room_after)
  if first <= at < first + placed - 1 {
    rank_of(at, placed - 1, peak, room_after)
  } else {
    placed - 1
  }
}

// No step of `lighter` has more than the same step of `heavier`.
pub spec fn never_exceeds(lighter: [FineDepth], heavier: [FineDepth]) -> Bool {
  lighter.size == heavier.size and every at, depth in lighter { depth <= heavier[at] }
}

spec fn count_from(depths: [FineDepth], level: Int) -> Int {
  depths.sum(depth => if depth >= level { 1 } else { 0 })
}

proof fn heavier_reach_a_level_more_often(lighter: [FineDepth], heavier: [FineDepth], level: Int) {
  require never_exceeds(lighter, heavier)
  claim count_from(lighter, level) <= count_from(heavier, level)
}

// At least as many of the heavier blocks reach any level, so each rank is at least as heavy.
pub proof fn sorting_keeps_order(lighter: [FineDepth], heavier: [FineDepth], rank: Int) {
  require never_exceeds(lighter, heavier), 0 <= rank < lighter.size <= units.minutes_in_year
  claim lighter.sorted()[rank] <= heavier.sorted()[rank]

  level = lighter.sorted()[rank]
  heavier_reach_a_level_more_often(lighter, heavier, level)
  prove count_from(lighter.sorted()[rank..], level) == lighter.size - rank
  prove count_from(lighter.sorted(), level) >= lighter.size - rank
  if heavier.sorted()[rank] < level {
    prove count_from(heavier.sorted()[..rank + 1], level) == 0
    prove count_from(heavier.sorted()[rank + 1..], level) <= lighter.size - rank - 1
  }
}

proof fn stretch_lacks_no_more_than_the_whole(
  lighter: [FineDepth],
  heavier: [FineDepth],
  start: Int,
  end: Int,
) {
  require never_exceeds(lighter, heavier), 0 <= start <= end <= lighter.size
  claim 0 <= heavier[start..end].sum() - lighter[start..end].sum() <= heavier.sum() - lighter.sum()
}

// If `with_total` only adds rain or only takes it away, no stretch changes by more than the total
// does.
pub proof fn errors_add_up(depths: [Depth], fitted: [FineDepth], unrounded: [FineDepth]) {
  require moves_less_than(depths, fitted, hundredth)
  require never_exceeds(fitted, unrounded) or never_exceeds(unrounded, fitted)
  require (fitted.sum() - unrounded.sum()).abs() <= hundredth / 2
  claim moves_less_than(depths, unrounded, hundredth + hundredth / 2)

  prove every start in 0..=depths.size {
    every end in start..=depths.size {
      (fitted[start..end].sum() - unrounded[start..end].sum()).abs() <= hundredth / 2
    }
  } by {
    if never_exceeds(fitted, unrounded) {
      stretch_lacks_no_more_than_the_whole(fitted, unrounded, start, end)
    } else {
      stretch_lacks_no_more_than_the_whole(unrounded, fitted, start, end)
    }
  }
}
