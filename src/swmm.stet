// The text of the files for SWMM, the drainage model.
import ./calendar
import ./simulation { Simulation }

// What the joint simulation's files are called. No storm's name begins with _.
pub const joint_name = "_all"

pub const times_path = "swmm/{joint_name}.csv"

// Says where each storm is in the results. No name has a comma or a quote.
pub fn times_csv(simulation: Simulation) -> Text {
  var text = "storm,start,end\n"
  for at, run in simulation.runs {
    name = simulation.plans[at].storm.name
    text.add("{name},{calendar.text(run.begin)},{calendar.text(run.end)}\n")
  }

  text
}
