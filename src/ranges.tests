import ./analysis { Analysis }
import ./equilibrium { Constants }
import ./samples {
  Position, Sample, between, coefficients, constants, equilibria, magnitude, soft_water, water_of,
}
import ./water { RawWater }

fn outcome_for(analysis: Analysis, ph: Range, saturation_index: Range) -> Outcome {
  solve(equilibria(), water_of(analysis), Ranges { ph, saturation_index })
}

fn plan_for(analysis: Analysis, ph: Range, saturation_index: Range) -> Plan {
  :reached(plan) = outcome_for(analysis, ph, saturation_index) else panic("it was refused")
  plan
}

fn as_numbers(analysis: Analysis, ph: F64, saturation_index: F64) -> Outcome {
  dosing.solve(equilibria(), water_of(analysis), Target { ph, saturation_index })
}

// How far a generated range reaches from a value, on one side.
type Margin = unlimited | zero | some_way(Position)

fn Margin.from(self, x: F64, sign: F64) -> Finite? {
  match self {
    :unlimited => none
    :zero => x
    :some_way(position) => x + sign * magnitude(-8.0, 1.0, position)
  }
}

data Margins { below: Margin, above: Margin }

// An index of minus infinity is only inside a range with no min.
fn Margins.around(self, x: F64) -> Range {
  if not x.is_finite() { return Range { max: @above.from(-5.0, 1.0) } }
  Range { min: @below.from(x, -1.0), max: @above.from(x, 1.0) }
}

type Lack = nothing | calcium | carbonate

fn Lack.of(self, sample: Sample) -> Analysis {
  match self {
    :nothing => sample.analysis()
    :calcium => Analysis { ..sample.analysis(), calcium_mol_per_l: 0.0 }
    :carbonate => Analysis { ..sample.analysis(), total_carbonate_mol_per_l: 0.0 }
  }
}

fn dose_at(position: Position?) -> F64 {
  if position is some(at) { magnitude(-8.0, -1.0, at) } else { 0.0 }
}

test "ranges that some doses land in get no more of either chemical" (
  sample: Sample,
  lack: Lack,
  lime: Position?,
  acid: Position?,
  ph: Margins,
  index: Margins,
) {
  rival = Doses { lime: dose_at(lime), acid: dose_at(acid) }
  goal = water_of(lack.of(sample)).dosed(equilibria(), rival)
  ranges = Ranges { ph: ph.around(goal.ph), saturation_index: index.around(goal.saturation_index) }

  plan = plan_for(lack.of(sample), ranges.ph, ranges.saturation_index)
  expect 0.0 <= plan.doses.lime <= rival.lime + 1e-13
  expect 0.0 <= plan.doses.acid <= rival.acid + 1e-13
  expect ranges.admit(plan.treated, 1e-7)
}

test "water that's inside both ranges, or at their ends, gets exactly no doses" (
  sample: Sample,
  lack: Lack,
  ph: Margins,
  index: Margins,
) {
  analysis = lack.of(sample)
  own_index = water_of(analysis).saturation_index
  expect plan_for(analysis, ph.around(analysis.ph), index.around(own_index)).doses == no_doses
}

test "ranges within 5e-7 of what one chemical reaches get no more than one" (
  sample: Sample,
  dose: Position?,
  is_lime: Bool,
  gap: Position,
  ph: Margin,
  index: Margin,
) {
  doses = if is_lime { (dose_at(dose), 0.0) } else { (0.0, dose_at(dose)) }
  goal = water_of(sample.analysis()).dosed(equilibria(), Doses { lime: doses.0, acid: doses.1 })
  low = goal.ph + between(1e-8, 5e-7, gap)
  high = goal.saturation_index - between(1e-8, 5e-7, gap)

  plan = plan_for(
    sample.analysis(),
    Range { min: low, max: ph.from(low, 1.0) },
    Range { min: index.from(high, -1.0), max: high },
  )

  expect min(plan.doses.lime, plan.doses.acid) == 0.0
  expect :reached(plan) == as_numbers(sample.analysis(), low, high)
}

test "ranges that take both chemicals, or are out of reach, get their nearest corner's answer" (
  sample: Sample,
  position: Position,
  gap: Position,
  ph_margin: Margin,
  index_margin: Margin,
) {
  (analysis, edge_ph) = (sample.analysis(), between(7.0, 12.0, position))
  edge_index = edge.lowest_index(equilibria(), water_of(analysis), edge_ph)

  // The corner is more than 1e-6 off the edge in both pH and index, on one side or the other.
  sign = each(-1.0, 1.0)
  offset = sign * (1e-6 + magnitude(-12.0, -0.5, gap))
  (ph, index) = (edge_ph - offset, edge_index + offset)
  (far_ph, far_index) = (ph_margin.from(ph, -sign), index_margin.from(index, sign))

  outcome = if sign > 0.0 {
    outcome_for(analysis, Range { min: far_ph, max: ph }, Range { min: index, max: far_index })
  } else {
    outcome_for(analysis, Range { min: ph, max: far_ph }, Range { min: far_index, max: index })
  }

  expect outcome == as_numbers(analysis, ph, index)
  expect (outcome is :reached(_)) == (sign > 0.0)
}

test "an imbalance never changes the least doses" (sample: Sample) {
  analysis = Analysis { ..soft_water, other_ions: sample.analysis().other_ions }
  index = each(Range { min: 0.0 }, Range { max: -2.0 })
  expect plan_for(analysis, Range {}, index).doses == plan_for(soft_water, Range {}, index).doses
}

test "an end that's far off is as good as none" {
  far = each(400.0, 1e6, F64.max_value())
  (wide, up_from_8) = (Range { min: -far, max: far }, Range { min: 8.0, max: far })
  expect plan_for(soft_water, wide, wide).doses == no_doses
  expect plan_for(soft_water, up_from_8, wide) == plan_for(soft_water, Range { min: 8.0 }, Range {})

  index = each(Range { min: 0.5 }, Range { max: -2.0 })
  expect plan_for(soft_water, wide, index) == plan_for(soft_water, Range {}, index)
}

test "ranges that floats can't solve for get no answer" {
  (ph, index) = each(
    (Range { min: 400.0 }, Range {}),
    (Range { max: -400.0 }, Range {}),
    (Range {}, Range { min: 400.0 }),
    (Range {}, Range { max: -400.0 }),
  )

  expect outcome_for(soft_water, ph, index) fails BeyondPrecision {}
}

test "an index that underflows after treatment isn't taken for minus infinity" {
  odd = Equilibria(Constants { ..constants, pk2: 307.0 }, coefficients)
  ranges = Ranges { ph: Range { max: 2.0 }, saturation_index: Range {} }
  expect solve(odd, RawWater(odd, soft_water).water, ranges) fails BeyondPrecision {}
}

test "water with no carbonate is dosed for its pH alone, unless the index has a min" {
  analysis = Analysis { ..soft_water, total_carbonate_mol_per_l: 0.0 }
  ph = each(5.0, 9.0)
  plan = plan_for(analysis, Range.exactly(ph), each(Range {}, Range { max: -400.0 }))
  expect plan.treated.ph.is_near(ph, 1e-9) and min(plan.doses.lime, plan.doses.acid) == 0.0
  expect outcome_for(analysis, Range.exactly(ph), Range { min: -400.0 }) is :no_carbonate
}

test "water with no calcium needs lime for any index with a min" {
  analysis = Analysis { ..soft_water, calcium_mol_per_l: 0.0 }
  expect plan_for(analysis, Range { max: 7.0 }, Range { max: -400.0 }).doses.lime == 0.0
  expect 0.0 < plan_for(analysis, Range {}, Range { min: -400.0 }).doses.lime < 3e-308
  expect outcome_for(analysis, Range { max: 7.2 }, Range { min: -3.0 })
    == as_numbers(analysis, 7.2, -3.0)
}

test "the check rejects doses that fall short of the ranges, or go further in than they need" {
  water = water_of(soft_water)
  (ph, index) = each(
    (Range { min: 8.0 }, Range {}),
    (Range { max: 7.0 }, Range {}),
    (Range {}, Range { min: 0.0 }),
    (Range {}, Range { max: -2.0 }),
  )

  least = plan_for(soft_water, ph, index).doses
  share = each(0.9999, 1.0001)
  doses = Doses { lime: share * least.lime, acid: share * least.acid }
  expect least_plan(
    equilibria(),
    water,
    Ranges { ph, saturation_index: index },
    doses,
  ) fails BeyondPrecision {}
}
