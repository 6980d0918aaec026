// Finds the least doses that land in a range of pH and a range of saturation index.
//
// Both doses rise with the index and fall with the pH. What one chemical reaches is a rising curve
// through the water's own pH and index, and it takes both to get above that curve. If the curve
// passes through the ranges, the least dose is where it enters them. If it doesn't, they get the
// answer for their nearest corner.
import json { Json }
import ./dosing { Outcome, Plan, Target, exact_miss, no_doses }
import ./edge
import ./equilibrium { BeyondPrecision, Equilibria, Finite }
import ./water { Doses, Water }

// The ends count as inside, and one that's none sets no limit.
pub data Range { min: Finite? = none, max: Finite? = none }
  where is_in_order(min, max), "min is above max"

pub Range is Json { null_is_none = false }

fn is_in_order(low: F64?, high: F64?) -> Bool { not (low is some(a) and high is some(b) and a > b) }

pub fn Range.exactly(number: Finite) -> Range { Range { min: number, max: number } }

fn Range.is_number(self) -> Bool { @min is some(low) and @max is some(high) and low == high }

// Returns true if x is inside, or no more than `miss` outside.
fn Range.admits(self, x: F64, miss: F64) -> Bool {
  (if @min is some(low) { low - x <= miss } else { true })
    and (if @max is some(high) { x - high <= miss } else { true })
}

pub data Ranges { ph: Range, saturation_index: Range }

fn Ranges.admit(self, water: Water, miss: F64) -> Bool {
  @ph.admits(water.ph, miss) and @saturation_index.admits(water.saturation_index, miss)
}

// If this corner takes a negative dose, so does all the rest.
pub fn Ranges.easiest_corner(self) -> Target? {
  Target { ph: try @ph.min, saturation_index: try @saturation_index.max }
}

// If this corner takes both chemicals, all the rest takes more of each.
fn Ranges.cheapest_corner(self) -> Target? {
  Target { ph: try @ph.max, saturation_index: try @saturation_index.min }
}

// The dose of one chemical that reaches the end.
fn to_ph(equilibria: Equilibria, raw: Water, end: Finite?) -> Doses {
  if end is some(ph) { edge.doses_for_ph(equilibria, raw, ph) } else { no_doses }
}

fn to_index(equilibria: Equilibria, raw: Water, end: Finite?) -> Doses {
  if end is some(index) { edge.doses_for_index(equilibria, raw, index) } else { no_doses }
}

// Lime has to bring the water up to both mins, or else acid has to bring it down to both maxes.
fn least_of_one_chemical(equilibria: Equilibria, raw: Water, ranges: Ranges) -> Doses {
  (ph, index) = (ranges.ph, ranges.saturation_index)
  lime = max(to_ph(equilibria, raw, ph.min).lime, to_index(equilibria, raw, index.min).lime)
  if lime > 0.0 { return Doses { lime, acid: 0.0 } }
  acid = max(to_ph(equilibria, raw, ph.max).acid, to_index(equilibria, raw, index.max).acid)
  Doses { lime: 0.0, acid }
}

fn is_at(end: Finite?, x: F64) -> Bool { end is some(limit) and x.is_near(limit, exact_miss) }

// Any less lime would leave the water below a min, and any less acid would leave it above a max.
// Water with no calcium may need less lime than a float holds, and then it gets the smallest float.
fn stops_at_edge(ranges: Ranges, doses: Doses, treated: Water) -> Bool {
  (ph, index) = (ranges.ph, ranges.saturation_index)
  is_at_min = is_at(ph.min, treated.ph) or is_at(index.min, treated.saturation_index)
  is_at_max = is_at(ph.max, treated.ph) or is_at(index.max, treated.saturation_index)
  (doses.lime < 1e-307 or is_at_min) and (doses.acid == 0.0 or is_at_max)
}

// The forward solution knows nothing of the ranges, so it's a real check of the doses.
fn checked_plan(equilibria: Equilibria, raw: Water, ranges: Ranges, doses: Doses) -> Plan {
  treated = raw.dosed(equilibria, doses)
  treated.check_index()
  is_right = ranges.admit(treated, exact_miss)
    and stops_at_edge(ranges, doses, treated)
    and dosing.is_sure(equilibria, treated, exact_miss)
  if not is_right { fail BeyondPrecision {} }
  Plan { doses, treated }
}

pub fn solve(equilibria: Equilibria, raw: Water, ranges: Ranges) -> Outcome {
  is_two_numbers = ranges.ph.is_number() and ranges.saturation_index.is_number()
  if is_two_numbers and ranges.easiest_corner() is some(target) {
    return dosing.solve(equilibria, raw, target)
  }

  if raw.totals.carbonate == 0.0 and ranges.saturation_index.min is not none {
    return :no_carbonate
  }

  if ranges.admit(raw, 0.0) {
    return :reached(checked_plan(equilibria, raw, ranges, no_doses))
  }

  if ranges.easiest_corner() is some(corner)
      and edge.lowest_index(equilibria, raw, corner.ph) > corner.saturation_index {
    return dosing.solve(equilibria, raw, corner)
  }

  if ranges.cheapest_corner() is some(corner)
      and edge.lowest_index(equilibria, raw, corner.ph) < corner.saturation_index {
    // Only the other corner can show that the ranges are out of reach.
    :reached(plan) = dosing.solve(equilibria, raw, corner) else fail BeyondPrecision {}
    return :reached(plan)
  }

  doses = least_of_one_chemical(equilibria, raw.without_bystanders(), ranges)
  :reached(checked_plan(equilibria, raw, ranges, doses))
}
