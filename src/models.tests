// Slow, plain models that several modules' tests compare with. They call none of the program's
// code.
import ./units { Depth }

// Pours a storm a second at a time, with `delay` dry seconds before it and `padding` after it. The
// gauge is read after each output step, to the nearest hundredth.
pub fn gauged(shape: [Depth], step: Int, delay: Int, padding: Int, output_step: Int) -> List<Int> {
  parts = step * 60  // This many make a hundredth of a millimeter.
  var poured = List.filled(delay, 0)
  for depth in shape { poured.grow_by(parts, depth) }
  poured.grow_by(padding, 0)

  var depths = List<Int>(), exact = 0
  for seconds in poured.chunks(output_step * 60) {
    exact += seconds.sum()
    depths.push((exact + parts / 2) / parts - depths.sum())
  }

  depths
}

pub fn two_places(hundredths: Int) -> Text { "{hundredths / 100}.{(hundredths % 100).zero_pad(2)}" }
