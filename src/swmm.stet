// The text of the files for SWMM, the drainage model.
import ./areas { Area }
import ./calendar { DateTime }
import ./simulation { Reading, Simulation }
import ./units

// What the joint simulation's files are called. No storm's name begins with _.
pub const joint_name = "_all"

pub const times_path = "swmm/{joint_name}.csv"

pub fn input_path(name: Str) -> Text { "swmm/{name}.inp" }

pub fn rain_path(name: Str) -> Text { "swmm/{rain_file(name)}" }

fn rain_file(name: Str) -> Text { "{name}.dat" }

// The lines to paste into a model, whose rain is in the file with this name.
pub fn input_text(simulation: Simulation, name: Str, places: [Area]) -> Text {
  run = simulation.whole_run()
  var text = "[OPTIONS]\n"
  for (option, moment) in [("START", run.begin), ("REPORT_START", run.begin), ("END", run.end)] {
    when = DateTime.of(moment)
    text.add("{option}_DATE {when.month.zero_pad(2)}/{when.day.zero_pad(2)}/{when.year}\n")
    text.add("{option}_TIME {when.clock_text()}\n")
  }

  text.add("\n[RAINGAGES]\n")
  step = "{simulation.step / 60}:{(simulation.step % 60).zero_pad(2)}"
  for area in places {
    gage = areas.gage_name(area.name)
    text.add("{gage} VOLUME {step} 1.0 FILE \"{rain_file(name)}\" {gage} MM\n")
  }

  text
}

// Passes a rain file to `add` in pieces, since the joint one has the rain of every series.
pub fn write_rain<E>(simulation: Simulation, places: [Area], add: fn([u8]) fails E) {
  for area_index, area in places {
    gage = areas.gage_name(area.name)
    for storm_index in 0..simulation.plans.size {
      for reading in simulation.readings(storm_index, area_index) { add(rain_line(gage, reading)) }
    }
  }
}

fn rain_line(gage: Str, reading: Reading) -> Text {
  DateTime { year, month, day, hour, minute } = DateTime.of(reading.time)
  when = "{year} {month.zero_pad(2)} {day.zero_pad(2)} {hour.zero_pad(2)} {minute.zero_pad(2)}"
  "{gage} {when} {units.depth_text(reading.depth)}\n"
}

// Says where each storm is in the results. No name has a comma or a quote.
pub fn times_csv(simulation: Simulation) -> Text {
  var text = "storm,start,end\n"
  for at, run in simulation.runs {
    name = simulation.plans[at].storm.name
    text.add("{name},{calendar.text(run.begin)},{calendar.text(run.end)}\n")
  }

  text
}
