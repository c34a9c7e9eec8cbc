// Builds a hyetograph, which is a storm's rain for each time step, by the alternating block method.
import ./curve { Curve }
import ./stretches {
  eases_after, never_exceeds, moves_less_than, nearly_peaks_at, peaks_at, wettest_at_least,
  wettest_at_most,
}
import ./units { Depth, FineDepth, Minutes, TwoPlaces, hundredth }

// How far through a storm its peak comes, in percent.
pub type PeakPosition = TwoPlaces where 0 <= it <= 100

const hundred_percent = 10_000  // in a PeakPosition's units

pub fn design(curve: Curve, minutes: Minutes, step: Minutes, peak: PeakPosition) -> List<Depth> {
  require minutes <= curve.longest(), minutes % step == 0
  spec steps = minutes / step
  spec gains = with_total(blocks(curve, steps, step), curve.depth(minutes) * hundredth)
  claim never panics except [Curve.fine_depth]
  claim result.size * step == minutes
  claim result.sum() == curve.depth(minutes)
  claim curve.allows(minutes, result.sum())
  claim nearly_peaks_at(result, peak_step(steps, peak))

  // Rounding the steps, and the storm's depth too, moves little into or out of any stretch.
  spec unrounded = arrange(blocks(curve, steps, step), peak_step(steps, peak))
  claim moves_less_than(result, unrounded, hundredth + hundredth / 2)

  // The storm holds every shorter one of its rarity, to within a hundredth. A delay or a new step
  // may flatten it later.
  claim every width in 1..=steps {
    wettest_at_least(result, width, min(curve.depth(width * step), curve.depth(minutes)) - 1)
  }

  // Its wettest stretch has exactly the table's depth, if no later block outweighs an earlier one.
  // If some do by `slack`, it has at most that much more a step, rounded up in all.
  claim every point in curve.points {
    every width in 1..=steps {
      if width * step == point.minutes {
        wettest_at_least(result, width, point.total) and every slack: FineDepth {
          if eases_after(gains, width, slack) {
            wettest_at_most(result, width, point.total + (width * slack).ceil_div(hundredth))
          }
        }
      }
    }
  }

  // Rounding comes last. Otherwise the blocks would be ranked by which way each had been rounded.
  count = minutes / step
  peak_at = peak_step(count, peak)
  added = blocks(curve, count, step)
  fitted = with_total(added, curve.depth(minutes) * hundredth)
  shape = arrange(fitted, peak_at)
  depths = rounded(shape, peak_at)

  // Fitting only takes rain away or only adds it, and that's still so once it's arranged.
  proof arranging_keeps_order(fitted, added, peak_at)
  proof arranging_keeps_order(added, fitted, peak_at)
  proof stretches.errors_add_up(depths, shape, unrounded)

  // What `arrange` claims of the shape survives rounding, to the hundredth.
  proof stretches.rounding_keeps_the_peak(depths, shape, peak_at)
  prove every width in 1..=count {
    wettest_at_least(depths, width, min(curve.depth(width * step), curve.depth(minutes)) - 1)
  } by {
    stretches.rounding_keeps_the_wettest(
      depths,
      shape,
      width,
      fitted[..width].sum(),
      min(curve.depth(width * step), curve.depth(minutes)) - 1,
    )
  }

  prove every point in curve.points {
    every width in 1..=count {
      if width * step == point.minutes { wettest_at_least(depths, width, point.total) }
    }
  } by {
    stretches.rounding_keeps_the_wettest(depths, shape, width, fitted[..width].sum(), point.total)
  }

  prove every point in curve.points {
    every width in 1..=count {
      every slack: FineDepth {
        if width * step == point.minutes and eases_after(fitted, width, slack) {
          wettest_at_most(depths, width, point.total + (width * slack).ceil_div(hundredth))
        }
      }
    }
  } by {
    stretches.rounding_adds_no_stretch(
      depths,
      shape,
      width,
      fitted[..width].sum() + width * slack,
      point.total + (width * slack).ceil_div(hundredth),
    )
  }

  depths
}

// The step in which the peak falls. If it's on the line between two, that's the earlier one.
pub fn peak_step(count: Minutes, peak: PeakPosition) -> Size {
  spec whole = PeakPosition(100).units
  claim result < count
  claim if peak == 0 {
    result == 0
  } else {
    result * whole < count * peak.units <= (result + 1) * whole
  }

  if peak == 0 { 0 } else { (count * peak.units).ceil_div(hundred_percent) - 1 }
}

// What each further step adds to the storm.
fn blocks(curve: Curve, count: Minutes, step: Minutes) -> List<FineDepth> {
  require count * step <= curve.longest()
  claim never panics except [Curve.fine_depth]  // A negative depth would, so there's none.
  claim result.size == count
  claim result.sum() == curve.fine_depth(count * step)

  claim every width in 1..=count {
    result[..width].sum() >= min(curve.fine_depth(width * step), curve.fine_depth(count * step))
  }

  // The first blocks add up to a shorter storm: the table's own if it has one of that length, and
  // otherwise the interpolated one.
  claim every point in curve.points {
    every width in 1..=count {
      if width * step == point.minutes { result[..width].sum() == point.total * hundredth }
    }
  }

  spec is_in_order = every i in 1..=count {
    every j in i..=count { curve.fine_depth(i * step) <= curve.fine_depth(j * step) }
  }

  claim if is_in_order {
    every width in 1..=count { result[..width].sum() == curve.fine_depth(width * step) }
  }

  total = curve.fine_depth(count * step)
  var depths = List<FineDepth>(), fallen: FineDepth = 0
  for done in 0..count {
    invariant depths.size == done and depths.sum() == fallen and fallen <= total
    invariant every width in 1..=done {
      depths[..width].sum() >= min(curve.fine_depth(width * step), total)
    }

    invariant every point in curve.points {
      every width in 1..=done {
        if width * step == point.minutes { depths[..width].sum() == point.total * hundredth }
      }
    }

    invariant every point in curve.points {
      if point.minutes >= done * step { fallen <= point.total * hundredth }
    }

    invariant if is_in_order {
      every width in 1..=done { depths[..width].sum() == curve.fine_depth(width * step) }
    }

    // Between the table's rows, depths come from floats, which can't be proved to round in order.
    // No test has seen them fail to, but with this a block isn't negative even if they do.
    reached = curve.fine_depth((done + 1) * step).clamp(fallen, total)
    depths.push(reached - fallen)
    fallen = reached
  }

  depths
}

// A storm's depth is rounded, so its blocks may be off from it by half a hundredth. The last ones
// make up the difference, which leaves the shorter storms as they are.
fn with_total(blocks: [FineDepth], total: FineDepth) -> List<FineDepth> {
  require blocks.size > 0
  claim result.size == blocks.size
  claim result.sum() == total
  claim every width in 0..blocks.size { result[..width].sum() == min(blocks[..width].sum(), total) }
  claim if total <= blocks.sum() {
    never_exceeds(result, blocks)
  } else {
    never_exceeds(blocks, result)
  }

  var depths = List<FineDepth>(), left = total
  for at in 0..blocks.size - 1 {
    invariant depths.size == at and depths.sum() == total - left

    depth = min(blocks[at], left)
    depths.push(depth)
    left -= depth
  }

  depths.push(left)
  depths
}

// Puts the heaviest block at the peak, and each of the rest next to those that are already placed.
// The two sides fill in proportion to their room, so that the storm keeps its shape when the peak
// is off center.
fn arrange(blocks: [FineDepth], peak: Size) -> List<FineDepth> {
  require peak < blocks.size <= units.minutes_in_year
  claim result.size == blocks.size
  claim result.sum() == blocks.sum()
  claim peaks_at(result, peak)
  claim is_permutation(result, blocks)
  claim every at, depth in result {
    depth
      == blocks.sorted()
        .reversed()[stretches.rank_of(at, blocks.size, peak, blocks.size - 1 - peak)]
  }

  claim every width in 1..=blocks.size { wettest_at_least(result, width, blocks[..width].sum()) }
  claim every width in 1..=blocks.size {
    every slack: FineDepth {
      if eases_after(blocks, width, slack) {
        wettest_at_most(result, width, blocks[..width].sum() + width * slack)
      }
    }
  }

  ranked = blocks.sorted().reversed()
  room_after = blocks.size - 1 - peak
  var depths = List.filled(blocks.size, FineDepth(0)), first = peak, last = peak
  depths[peak] = ranked[0]
  for rank in 1..ranked.size {
    invariant 0 <= first <= peak <= last < depths.size and last - first + 1 == rank
    invariant every at, depth in depths {
      if first <= at <= last { depth >= ranked[rank - 1] } else { depth == 0 }
    }

    // The steps so far are the heaviest blocks, and they already have the storm's shape.
    invariant depths.sum() == ranked[..rank].sum() and peaks_at(depths, peak)
    invariant is_permutation(depths[first..last + 1], ranked[..rank])
    invariant first == stretches.first_of(rank, peak, room_after)
    invariant every at in first..=last {
      depths[at] == ranked[stretches.rank_of(at, rank, peak, room_after)]
    }

    // Each side's share is taken at the middle of its next step.
    if (2 * (last - peak) + 1) * peak <= (2 * (peak - first) + 1) * room_after {
      last += 1
      depths[last] = ranked[rank]
    } else {
      first -= 1
      depths[first] = ranked[rank]
    }
  }

  prove is_permutation(depths, blocks)
  prove every width in 1..=blocks.size {
    wettest_at_least(depths, width, blocks[..width].sum())
  } by {
    stretches.arranging_loses_no_stretch(depths, blocks, peak, width)
  }

  prove every width in 1..=blocks.size {
    every slack: FineDepth {
      if eases_after(blocks, width, slack) {
        wettest_at_most(depths, width, blocks[..width].sum() + width * slack)
      }
    }
  } by {
    stretches.arranging_adds_no_stretch(depths, blocks, width, slack)
  }

  depths
}

// Both are ranked in the same way, and each rank goes to the same step.
proof fn arranging_keeps_order(lighter: [FineDepth], heavier: [FineDepth], peak: Size) {
  require peak < lighter.size <= units.minutes_in_year, heavier.size == lighter.size
  claim if never_exceeds(lighter, heavier) {
    never_exceeds(arrange(lighter, peak), arrange(heavier, peak))
  }

  if never_exceeds(lighter, heavier) {
    prove every rank in 0..lighter.size { lighter.sorted()[rank] <= heavier.sorted()[rank] } by {
      stretches.sorting_keeps_order(lighter, heavier, rank)
    }
  }
}

// Rounds each step to a hundredth, and carries what's left over into the next, so that errors don't
// add up and light rain still falls. The carry starts at what makes the peak round up, or else a
// step that's nearly as heavy could outweigh it.
fn rounded(fine: [FineDepth], peak: Size) -> List<Depth> {
  require peak < fine.size, FineDepth.of(fine.sum()) is not none
  claim never panics
  claim moves_less_than(result, fine, hundredth)
  claim if fine.sum() % hundredth == 0 { result.sum() * hundredth == fine.sum() }
  claim result[peak] * hundredth >= fine[peak]

  var depths = List<Depth>(), carry = hundredth - 1 - fine[..peak].sum() % hundredth
  spec start = carry
  for at, depth in fine {
    invariant depths.size == at and 0 <= carry < hundredth
    invariant depths.sum() * hundredth + carry == start + fine[..at].sum()
    invariant every done in 0..=at {
      0 <= start + fine[..done].sum() - depths[..done].sum() * hundredth < hundredth
    }

    depths.push((carry + depth) / hundredth)
    carry = (carry + depth) % hundredth
  }

  depths
}
