// Generated storms, for the scenes that compare a run with a model.
import /src/samples { storms_header }

pub type SmallStep = Int where 1 <= it <= 20
pub type Whole = Int where 0 <= it <= 100
type Count = Int where 5 <= it <= 12
type Period = Int where 2 <= it <= 100
pub type Near = Int where 0 <= it <= 3000

// A storm that fits the city's table, and goes north or east at a meter a second.
pub data Wanted {
  count: Count,
  step: SmallStep,
  output_step: SmallStep,
  peak: Whole,
  years: Period,
  is_northbound: Bool,
}

pub fn own_output_step(storm: Wanted) -> Int { storm.output_step }

// The storms are named s0, s1 and so on.
pub fn wanted_csv(wanted: [Wanted], output_step: fn(Wanted) -> Int = own_output_step) -> Text {
  var text = "{storms_header}\n"
  for at, storm in wanted {
    text.add("s{at},{storm.count * storm.step},{storm.years},{storm.peak},{storm.step},")
    text.add("{output_step(storm)},{if storm.is_northbound { 180 } else { 270 }},3.6\n")
  }

  text
}
