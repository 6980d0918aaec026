// Targets that can be reached, to offer in place of those that were refused.
import ./dosing
import ./edge
import ./equilibrium { BeyondPrecision, Equilibria, Finite }
import ./plan { Outcome }
import ./targets { Ranges, Target }
import ./water { Water }

// Each pair keeps one of the refused targets. It's none if the numbers are too extreme for doses.
pub data WayOut { lowest_index: Target? = none, highest_ph: Target? = none }

// The chemist will copy the report's six decimals, so those are what has to get doses.
fn if_reachable(equilibria: Equilibria, raw: Water, ph: F64, saturation_index: F64) -> Target? {
  pair = Target {
    ph: try Finite.of(ph.round_to(6)),
    saturation_index: try Finite.of(saturation_index.round_to(6)),
  }

  outcome = dosing.solve(equilibria, raw, pair) catch BeyondPrecision(_) { return none }
  if outcome is :reached(_) { pair } else { none }
}

pub fn find(equilibria: Equilibria, raw: Water, ranges: Ranges, outcome: Outcome) -> WayOut {
  claim terminates

  // Either pair gets doses.
  claim if result.lowest_index is some(pair) {
    dosing.solve(equilibria, raw, pair) returns :reached(_)
  }

  claim if result.highest_ph is some(pair) {
    dosing.solve(equilibria, raw, pair) returns :reached(_)
  }

  // Only a refusal that blames lime or acid has a way out.
  claim if outcome is not :negative_dose(_) {
    result.lowest_index is none and result.highest_ph is none
  }

  if outcome is not :negative_dose(_) { return WayOut {} }
  refused = ranges.easiest_corner() else return WayOut {}
  (ph, index) = (refused.ph, refused.saturation_index)
  WayOut {
    lowest_index: if_reachable(equilibria, raw, ph, edge.lowest_index(equilibria, raw, ph)),
    highest_ph: if_reachable(equilibria, raw, edge.highest_ph(equilibria, raw, index), index),
  }
}
