// Builds a hyetograph, which is a storm's rain for each time step, by the alternating block method.
import ./curve { Curve }
import ./stretches { eases_after, peaks_at, wettest_at_least, wettest_at_most }
import ./units { Depth, Minutes, TwoPlaces }

// How far through a storm its peak comes.
pub type Percent = TwoPlaces where 0 <= it <= 100

const hundred_percent = 10_000  // in a Percent's units

pub fn design(curve: Curve, minutes: Minutes, step: Minutes, peak: Percent) -> List<Depth> {
  require minutes <= curve.longest(), minutes % step == 0
  spec steps = minutes / step
  spec gains = blocks(curve, steps, step)
  claim never panics except [Curve.depth]
  claim result.size * step == minutes
  claim result.sum() == curve.depth(minutes)
  claim curve.allows(minutes, result.sum())
  claim peaks_at(result, peak_step(minutes / step, peak))
  claim is_permutation(result, gains)

  // The storm holds every shorter one of its rarity. A delay or a new step may flatten it later.
  claim every width in 1..=steps {
    wettest_at_least(result, width, min(curve.depth(width * step), curve.depth(minutes)))
  }

  // Its wettest stretch has exactly the table's depth, if no later block outweighs an earlier one.
  // If some do by `slack`, as rounding can by a hundredth, it has at most that much more a step.
  claim every point in curve.points {
    every width in 1..=steps {
      if width * step == point.minutes {
        wettest_at_least(result, width, point.total) and every slack: Depth {
          if eases_after(gains, width, slack) {
            wettest_at_most(result, width, point.total + width * slack)
          }
        }
      }
    }
  }

  count = minutes / step
  arrange(blocks(curve, count, step), peak_step(count, peak))
}

// The step in which the peak falls. If it's on the line between two, that's the earlier one.
pub fn peak_step(count: Minutes, peak: Percent) -> Size {
  spec whole = Percent(100).units
  claim result < count
  claim if peak == 0 {
    result == 0
  } else {
    result * whole < count * peak.units <= (result + 1) * whole
  }

  if peak == 0 { 0 } else { (count * peak.units).ceil_div(hundred_percent) - 1 }
}

// What each further step adds to the storm. The running totals are rounded and the blocks aren't,
// so no rain is lost to rounding.
fn blocks(curve: Curve, count: Minutes, step: Minutes) -> List<Depth> {
  require count * step <= curve.longest()
  claim never panics except [Curve.depth]  // A negative Depth would, so there's none.
  claim result.size == count
  claim result.sum() == curve.depth(count * step)
  claim curve.allows(count * step, result.sum())

  claim every width in 1..=count {
    result[..width].sum() >= min(curve.depth(width * step), curve.depth(count * step))
  }

  // The first blocks add up to a shorter storm: the table's own if it has one of that length, and
  // otherwise the interpolated one.
  claim every point in curve.points {
    every width in 1..=count {
      if width * step == point.minutes { result[..width].sum() == point.total }
    }
  }

  spec is_in_order = every i in 1..=count {
    every j in i..=count { curve.depth(i * step) <= curve.depth(j * step) }
  }

  claim if is_in_order {
    every width in 1..=count { result[..width].sum() == curve.depth(width * step) }
  }

  total = curve.depth(count * step)
  var depths = List<Depth>(), fallen: Depth = 0
  for done in 0..count {
    invariant depths.size == done and depths.sum() == fallen and fallen <= total
    invariant every width in 1..=done {
      depths[..width].sum() >= min(curve.depth(width * step), total)
    }

    invariant if is_in_order {
      every width in 1..=done { depths[..width].sum() == curve.depth(width * step) }
    }

    // Between the table's rows, depths come from floats, which can't be proved to round in order.
    // No test has seen them fail to, but with this a block isn't negative even if they do.
    reached = curve.depth((done + 1) * step).clamp(fallen, total)
    depths.push(reached - fallen)
    fallen = reached
  }

  depths
}

// Puts the heaviest block at the peak, and each of the rest next to those that are already placed.
// The two sides fill in proportion to their room, so that the storm keeps its shape when the peak
// is off center.
fn arrange(blocks: [Depth], peak: Size) -> List<Depth> {
  require peak < blocks.size <= units.minutes_in_year
  claim result.size == blocks.size
  claim result.sum() == blocks.sum()
  claim peaks_at(result, peak)
  claim is_permutation(result, blocks)
  claim every width in 1..=blocks.size { wettest_at_least(result, width, blocks[..width].sum()) }
  claim every width in 1..=blocks.size {
    every slack: Depth {
      if eases_after(blocks, width, slack) {
        wettest_at_most(result, width, blocks[..width].sum() + width * slack)
      }
    }
  }

  ranked = blocks.sorted().reversed()
  room_after = blocks.size - 1 - peak
  var depths = List.filled(blocks.size, Depth(0)), first = peak, last = peak
  depths[peak] = ranked[0]
  for rank in 1..ranked.size {
    invariant 0 <= first <= peak <= last < depths.size and last - first + 1 == rank
    invariant every at, depth in depths {
      if first <= at <= last { depth >= ranked[rank - 1] } else { depth == 0 }
    }

    // The steps so far are the heaviest blocks, and they already have the storm's shape.
    invariant depths.sum() == ranked[..rank].sum() and peaks_at(depths, peak)
    invariant is_permutation(depths[first..last + 1], ranked[..rank])

    // Each side's share is taken at the middle of its next step.
    if (2 * (last - peak) + 1) * peak <= (2 * (peak - first) + 1) * room_after {
      last += 1
      depths[last] = ranked[rank]
    } else {
      first -= 1
      depths[first] = ranked[rank]
    }
  }

  prove is_permutation(depths, blocks)
  prove every width in 1..=blocks.size {
    wettest_at_least(depths, width, blocks[..width].sum())
  } by {
    stretches.arranging_loses_no_stretch(depths, blocks, peak, width)
  }

  prove every width in 1..=blocks.size {
    every slack: Depth {
      if eases_after(blocks, width, slack) {
        wettest_at_most(depths, width, blocks[..width].sum() + width * slack)
      }
    }
  } by {
    stretches.arranging_adds_no_stretch(depths, blocks, width, slack)
  }

  depths
}
