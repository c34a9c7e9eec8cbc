// Words the summary that's printed once the files have been saved.
import ./calendar
import ./plan { Plan }
import ./simulation { Run, Simulation }
import ./study { Study }
import ./units

pub fn lines(study: Study, joint: Simulation?, out: Str) -> List<Text> {
  var summary = List<Text>()
  if study.uplift is some(uplift) { summary.push(uplift.summary()) }
  for at, plan in study.plans {
    summary.push(storm_line(plan))
    if flat_peak_note(study, plan) is some(note) { summary.push(note) }
    if lowered_peak_note(study, plan) is some(note) { summary.push(note) }
    if joint is some(simulation) { summary.push(swmm_line(simulation.runs[at])) }
  }

  summary.push("Wrote {study.plans.size * study.places.size} series to {out}")
  if joint is some(simulation) {
    summary.push("SWMM step for all storms: {simulation.step} min")
  }

  summary
}

fn storm_line(plan: Plan) -> Text {
  "{plan.storm.name}: {units.depth_text(plan.depth())} mm in {plan.storm.minutes} min"
}

fn flat_peak_note(study: Study, plan: Plan) -> Text? {
  shortest = try study.table.row_that_flattens_peak(plan.storm.step)
  "  note: the table has no row under {shortest} min, so the peak in {plan.storm.step} min steps may be too low"
}

fn lowered_peak_note(study: Study, plan: Plan) -> Text? {
  peak = try plan.lowered_peak()
  "  note: the output step lowers the peak from {peak.built} to {peak.lowest} mm/h at {study.places[peak.area].name}"
}

fn swmm_line(run: Run) -> Text {
  "  swmm: {calendar.text(run.begin)} to {calendar.text(run.end)}"
}
