// The terms that the claims about ranges use.
part of ranges

spec fn is_near_end(x: F64, end: Finite?) -> Bool { end is some(at) and (x - at).abs() <= 1e-6 }

proof fn near_an_end_is_nearly_inside(x: F64, range: Range) {
  claim if is_near_end(x, range.min) or is_near_end(x, range.max) { is_nearly_inside(x, range) }
}

// Returns true if both ends are there, and this is what they get as numbers.
spec fn is_answer_for(
  outcome: Outcome,
  equilibria: Equilibria,
  raw: Water,
  ph_end: Finite?,
  index_end: Finite?,
) -> Bool {
  ph_end is some(ph)
    and index_end is some(saturation_index)
    and dosing.solve(equilibria, raw, Target { ph, saturation_index }) returns expected
    and identical(outcome, expected)
}

// Returns true if the outcome is what comes of taking this approach.
spec fn follows(outcome: Outcome, equilibria: Equilibria, raw: Water, chosen: Approach) -> Bool {
  match chosen {
    :as_numbers(corner) | :both_chemicals(corner) =>
      dosing.solve(equilibria, raw, corner) returns expected and identical(outcome, expected)
    :at_most_one_chemical(doses) => outcome is :reached(plan) and identical(plan.doses, doses)
    :no_carbonate => outcome is :no_carbonate
  }
}
