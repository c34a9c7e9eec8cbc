// Finds a series' peak. The run list, the charts and the summary's note all have to give the same
// one, so they all get it here.
import ./units { Depth, Minutes, TwoPlaces }

// `index` is its place in the series, and `intensity` is in millimeters an hour.
pub data HeaviestStep { index: Size, depth: Depth, intensity: TwoPlaces }

// Of several steps that are equally heavy, it's the first.
pub fn HeaviestStep.of(depths: [Depth], step: Minutes) -> HeaviestStep {
  require not depths.is_empty()
  claim result.index < depths.size and depths[result.index] == result.depth
  claim every at, depth in depths {
    if at < result.index { depth < result.depth } else { depth <= result.depth }
  }

  claim result.intensity == units.intensity(result.depth, step)
  claim every depth in depths { units.intensity(depth, step) <= result.intensity }
  claim any depth in depths { units.intensity(depth, step) == result.intensity }

  most = depths.max() else never
  index = depths.find(most) else never
  HeaviestStep { index, depth: most, intensity: units.intensity(most, step) }
}

expect HeaviestStep.of([100, 700, 0, 700], 5)
  == HeaviestStep { index: 1, depth: 700, intensity: 84 }
