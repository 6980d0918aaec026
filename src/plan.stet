// The answer that every solver gives, and the one check that doses pass before they're given.
//
// The doses are solved forward, which knows nothing of the targets, so it's a real check of them.
// The tolerance is then shared. Part is for the miss that's measured, and the rest is for the doubt
// that rounding leaves in that measure.
import ./chemicals { Doses, no_doses }
import ./equilibrium { BeyondPrecision, Equilibria }
import ./targets { Ranges }
import ./water { Water }

const charge_tolerance = 1e-10     // This is in eq/L, and comes from the spec.
pub const target_tolerance = 1e-6  // This is for both pH and the saturation index.

// Targets that some doses come this close to aren't refused. The rule is 5e-7, and the rest is
// room for rounding.
pub const reach = 6e-7

// The miss's usual share is half. That's ample for doses that were worked out to land on a number
// or on a range's end, and steps are taken to miss by at least this much.
pub const usual_miss = target_tolerance / 2.0

// The nearest doses may be as far off as `reach`. This is 1e-7 more, so that rounding can't fail
// doses that are just within it, and it leaves 3e-7 for the doubt.
const near_miss = 7e-7

// Doses, and the water that comes of solving forward from them.
pub data Plan { doses: Doses, treated: Water }

pub type Outcome =
  | reached(Plan)
  | negative_dose(needed: Doses)  // Each chemical whose dose is below 0 is an obstacle.
  | no_carbonate                  // Neither chemical adds any.

// Where doses came from, which decides how they're confirmed. Each difference changes some answers.
// - Steps aren't aimed at a target, so they may land anywhere in the tolerance.
// - A range with no min admits an index of minus infinity, so it would admit one that underflowed.
//   A number doesn't, and its calcium and carbonate were already found to fit a float. Checking
//   them again would turn down right answers at the very edge of underflow.
pub table Source     | allowed_miss: F64 | checks_underflow: Bool {
  exact_for_numbers  | usual_miss        | false
  nearest_to_numbers | near_miss         | false
  least_for_ranges   | usual_miss        | true
  steps              | target_tolerance  | true
}

pub fn Plan.new(equilibria: Equilibria, raw: Water, doses: Doses) -> Plan {
  Plan { doses, treated: raw.dosed(equilibria, doses) }
}

// The share of the tolerance that's not left for the doubt in the pH.
//
// Steps' allowed miss would leave nothing, so they count the miss that's measured. That has no room
// to spare for the rounding of the constants' logarithms, so it's added. It's at most 2.3e-10,
// which other doses can ignore, since they're aimed at least 1e-7 inside their allowed miss.
fn Plan.counted_miss(self, equilibria: Equilibria, ranges: Ranges, source: Source) -> F64 {
  if source is not :steps { return source.allowed_miss }
  max(ranges.miss(@treated) + equilibria.log_scale * F64.epsilon(), usual_miss)
}

// Returns false if the water misses a target, and fails if floats can't confirm that it meets both.
pub fn Plan.lands(self, equilibria: Equilibria, ranges: Ranges, source: Source) -> Bool {
  if source.checks_underflow { @treated.check_index() }
  if not ranges.admit(@treated, source.allowed_miss) { return false }

  // The saturation index moves at most twice as far as the pH.
  ph_doubt = (target_tolerance - @counted_miss(equilibria, ranges, source)) / 2.0
  if not @treated.has_sure_ph(equilibria, ph_doubt) { fail BeyondPrecision {} }
  check_balance(@treated)
  true
}

fn check_balance(water: Water) {
  if not water.is_in_balance(charge_tolerance) { fail BeyondPrecision {} }
}

// This is for doses that were worked out to land, so that a miss means that floats gave out.
pub fn confirmed_plan(
  equilibria: Equilibria,
  raw: Water,
  ranges: Ranges,
  doses: Doses,
  source: Source,
) -> Plan {
  plan = Plan(equilibria, raw, doses)
  if not plan.lands(equilibria, ranges, source) { fail BeyondPrecision {} }
  plan
}

// Leaves the water as it was analyzed. Its pH was measured and not solved for, so only its balance
// is left to confirm.
pub fn undosed_plan(raw: Water) -> Plan {
  check_balance(raw)
  Plan { doses: no_doses, treated: raw }
}
