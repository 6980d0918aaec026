// The terms that the claims about ranges use, and the proof that an imbalance changes no doses.
part of ranges

import ../analysis { Analysis }
import ../water { RawWater }

spec fn is_near_end(x: F64, end: Finite?) -> Bool { end is some(at) and (x - at).abs() <= 1e-6 }

proof fn near_an_end_is_nearly_inside(x: F64, range: Range) {
  claim if is_near_end(x, range.min) or is_near_end(x, range.max) { is_nearly_inside(x, range) }
}

// Returns true if both ends are there, and this is what they get as numbers.
spec fn is_answer_for(
  outcome: Outcome,
  equilibria: Equilibria,
  raw: Water,
  ph_end: Finite?,
  index_end: Finite?,
) -> Bool {
  ph_end is some(ph)
    and index_end is some(saturation_index)
    and dosing.solve(equilibria, raw, Target { ph, saturation_index }) returns expected
    and identical(outcome, expected)
}

// Returns true if the outcome is what comes of taking this approach.
spec fn follows(outcome: Outcome, equilibria: Equilibria, raw: Water, chosen: Approach) -> Bool {
  match chosen {
    :as_numbers(corner) | :both_chemicals(corner) =>
      dosing.solve(equilibria, raw, corner) returns expected and identical(outcome, expected)
    :at_most_one_chemical(doses) => outcome is :reached(plan) and identical(plan.doses, doses)
    :no_carbonate => outcome is :no_carbonate
  }
}

// If an analysis gets doses, other ions can't change them or turn them into a refusal.
pub proof fn imbalance_never_changes_answer(
  equilibria: Equilibria,
  a: Analysis,
  b: Analysis,
  ranges: Ranges,
) {
  require identical(b, Analysis { ..a, other_ions: b.other_ions })

  claim if RawWater(equilibria, a) returns x
      and RawWater(equilibria, b) returns y
      and solve(equilibria, x.water, ranges) returns :reached(first)
      and solve(equilibria, y.water, ranges) returns outcome {
    outcome is :reached(second) and identical(first.doses, second.doses)
  }

  // Both waters are approached in the same way, and any corner gets the same doses in each.
  if RawWater(equilibria, a) returns x and RawWater(equilibria, b) returns y {
    prove identical(x.water.without_bystanders(), y.water.without_bystanders())
    chosen = approach(equilibria, x.water.without_bystanders(), ranges)
    if chosen is :as_numbers(corner) | :both_chemicals(corner) {
      dosing.imbalance_never_changes_answer(equilibria, a, b, corner)
    }
  }
}
