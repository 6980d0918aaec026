// Finds the least doses that land in a range of pH and a range of saturation index.
//
// Both doses rise with the index and fall with the pH. What one chemical reaches is a rising curve
// through the water's own pH and index, and it takes both to get above that curve. If the curve
// passes through the ranges, the least dose is where it enters them. If it doesn't, they get the
// answer for their nearest corner.
part proofs/ranges

import ./chemicals { Doses, no_doses }
import ./dosing
import ./edge
import ./equilibrium { BeyondPrecision, Equilibria, Finite }
import ./plan { Outcome, Plan, confirmed_plan, usual_miss }
import ./targets { Range, Ranges, Target, is_inside, is_nearly_inside }
import ./water { Water }

// The dose of one chemical that reaches the end.
fn to_ph(equilibria: Equilibria, raw: Water, end: Finite?) -> Doses {
  if end is some(ph) { edge.doses_for_ph(equilibria, raw, ph) } else { no_doses }
}

fn to_index(equilibria: Equilibria, raw: Water, end: Finite?) -> Doses {
  if end is some(index) { edge.doses_for_index(equilibria, raw, index) } else { no_doses }
}

// Lime has to bring the water up to both mins, or else acid has to bring it down to both maxes.
fn least_of_one_chemical(equilibria: Equilibria, raw: Water, ranges: Ranges) -> Doses {
  (ph, index) = (ranges.ph, ranges.saturation_index)
  lime = max(to_ph(equilibria, raw, ph.min).lime, to_index(equilibria, raw, index.min).lime)
  if lime > 0.0 { return Doses { lime, acid: 0.0 } }
  acid = max(to_ph(equilibria, raw, ph.max).acid, to_index(equilibria, raw, index.max).acid)
  Doses { lime: 0.0, acid }
}

type Approach =
  | as_numbers(Target)  // Both targets are numbers, or no doses land inside both ranges.
  | both_chemicals(Target)
  | at_most_one_chemical(Doses)
  | no_carbonate

fn approach(equilibria: Equilibria, raw: Water, ranges: Ranges) -> Approach {
  are_numbers = ranges.ph.is_number() and ranges.saturation_index.is_number()
  if are_numbers and ranges.easiest_corner() is some(target) { return :as_numbers(target) }

  has_carbonate = raw.totals.carbonate != 0.0
  if not has_carbonate and ranges.saturation_index.min is not none { return :no_carbonate }
  if ranges.admit(raw, 0.0) { return :at_most_one_chemical(no_doses) }

  if has_carbonate
      and ranges.easiest_corner() is some(corner)
      and edge.lowest_index(equilibria, raw, corner.ph) > corner.saturation_index {
    return :as_numbers(corner)
  }

  if ranges.cheapest_corner() is some(corner)
      and edge.lowest_index(equilibria, raw, corner.ph) < corner.saturation_index {
    return :both_chemicals(corner)
  }

  :at_most_one_chemical(least_of_one_chemical(equilibria, raw, ranges))
}

fn is_at(end: Finite?, x: F64) -> Bool { end is some(limit) and x.is_near(limit, usual_miss) }

// Any less lime would leave the water below a min, and any less acid would leave it above a max.
// Water with no calcium may need less lime than a float holds, and then it gets the smallest float.
fn stops_at_edge(ranges: Ranges, doses: Doses, treated: Water) -> Bool {
  (ph, index) = (ranges.ph, ranges.saturation_index)
  is_at_min = is_at(ph.min, treated.ph) or is_at(index.min, treated.saturation_index)
  is_at_max = is_at(ph.max, treated.ph) or is_at(index.max, treated.saturation_index)
  (doses.lime < 1e-307 or is_at_min) and (doses.acid == 0.0 or is_at_max)
}

// Besides landing, the least doses have to go no further into the ranges than they need.
fn least_plan(equilibria: Equilibria, raw: Water, ranges: Ranges, doses: Doses) -> Plan {
  plan = confirmed_plan(equilibria, raw, ranges, doses, :least_for_ranges)
  if not stops_at_edge(ranges, doses, plan.treated) { fail BeyondPrecision {} }
  plan
}

pub fn solve(equilibria: Equilibria, raw: Water, ranges: Ranges) -> Outcome {
  claim terminates

  // The doses aren't negative, and the water that they give is in both ranges and in balance.
  spec ph = ranges.ph
  spec index = ranges.saturation_index
  claim if succeeds and result is :reached(plan) {
    plan.doses.lime >= 0.0
      and plan.doses.acid >= 0.0
      and identical(plan.treated, raw.dosed(equilibria, plan.doses))
      and is_nearly_inside(plan.treated.ph, ph)
      and is_nearly_inside(plan.treated.saturation_index, index)
      and plan.treated.charges().net().abs() <= 1e-10
      and plan.treated.net_charge().abs() <= 1e-10
  } by {
    if result is :reached(plan) {
      near_an_end_is_nearly_inside(plan.treated.ph, ph)
      near_an_end_is_nearly_inside(plan.treated.saturation_index, index)
    }
  }

  // Two numbers get just what the solver for numbers gives them, and fail only if it does.
  spec are_numbers =
    ph.min is not none and ph.min == ph.max and index.min is not none and index.min == index.max
  claim if are_numbers and ph.min is some(a) and index.max is some(b) {
    identical(
      if succeeds { some(result) } else { none },
      dosing.solve(equilibria, raw, Target { ph: a, saturation_index: b }) catch _ { none },
    )
  }

  // Otherwise, water that's already inside both gets exactly no doses.
  claim if succeeds
      and not are_numbers
      and is_inside(raw.ph, ph)
      and is_inside(raw.saturation_index, index)
      and result is not :no_carbonate {
    result is :reached(plan) and plan.doses.lime == 0.0 and plan.doses.acid == 0.0
  }

  // Doses are a corner's, or else they're of one chemical, and stop at the near edge of a range.
  claim if succeeds and result is :reached(plan) {
    (doses, treated) = (plan.doses, plan.treated)
    is_at_min = is_near_end(treated.ph, ph.min) or is_near_end(treated.saturation_index, index.min)
    is_at_max = is_near_end(treated.ph, ph.max) or is_near_end(treated.saturation_index, index.max)
    is_answer_for(result, equilibria, raw, ph.max, index.min)
      or is_answer_for(result, equilibria, raw, ph.min, index.max)
      or (doses.acid == 0.0 and (doses.lime < 1e-307 or is_at_min))
      or (doses.lime == 0.0 and is_at_max)
  }

  // Lime or acid is only blamed as it would be for the pH's min and the index's max, as numbers.
  claim if succeeds and result is :negative_dose(_) {
    is_answer_for(result, equilibria, raw, ph.min, index.max)
  }

  // Carbonate is blamed just when the water has none and the index has a min.
  claim if raw.totals.carbonate == 0.0 and index.min is not none {
    succeeds and result is :no_carbonate
  }

  claim if succeeds and result is :no_carbonate {
    raw.totals.carbonate == 0.0 and index.min is not none
  }

  // The other ions and the inert ion have no say in how the ranges are approached.
  claim if succeeds {
    follows(result, equilibria, raw, approach(equilibria, raw.without_bystanders(), ranges))
  }

  match approach(equilibria, raw.without_bystanders(), ranges) {
    :as_numbers(corner) => dosing.solve(equilibria, raw, corner)
    :both_chemicals(corner) => {
      // Only the other corner can show that the ranges are out of reach.
      :reached(plan) = dosing.solve(equilibria, raw, corner) else fail BeyondPrecision {}
      :reached(plan)
    }
    :at_most_one_chemical(doses) => :reached(least_plan(equilibria, raw, ranges, doses))
    :no_carbonate => :no_carbonate
  }
}
