// All that one run of the command has read, and the check that needs more than one of its files.
import ./areas { Area }
import ./plan { Plan }
import ./rainfall { Table }
import ./sheet
import ./uplift { Uplift }

// If there's an uplift, `table` is the raised one. Each plan has a delay for each of the `places`.
pub data Study { uplift: Uplift?, table: Table, places: List<Area>, plans: List<Plan> }

// Only a storm that moves uses the positions, so without one they may be in any unit.
pub fn Study.check_positions(self) {
  if @plans.any(plan => plan.storm.motion is not none) and areas.look_like_degrees(@places) {
    fail sheet.refusal(
      "the positions look like longitude and latitude, since east_m and north_m each span less than {areas.min_span}. They have to be meters for a storm that moves"
    )
  }
}
