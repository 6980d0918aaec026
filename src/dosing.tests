import ./bisection { bisect }
import ./equilibrium { Coefficients, Constants }
import ./samples {
  Position, Sample, between, coefficients, constants, equilibria, magnitude, soft_water, water_of,
}

fn outcome_for(analysis: Analysis, ph: F64, saturation_index: F64) -> Outcome {
  solve(equilibria(), water_of(analysis), Target { ph, saturation_index })
}

// A quarter of the generated doses are exactly 0, which is the edge of what can be reached.
fn dose_at(position: Position) -> F64 {
  if position % 4 == 0 { 0.0 } else { magnitude(-8.0, -1.0, position) }
}

test "whatever some doses reach is never refused, and gives those doses back" (
  sample: Sample,
  lime: Position,
  acid: Position,
) {
  doses = Doses { lime: dose_at(lime), acid: dose_at(acid) }
  goal = water_of(sample.analysis()).dosed(equilibria(), doses)
  :reached(plan) =
    outcome_for(sample.analysis(), goal.ph, goal.saturation_index) else panic("it was refused")
  expect plan.doses.lime.is_near(doses.lime, 1e-13) and plan.doses.acid.is_near(doses.acid, 1e-13)
  expect plan.treated.ph.is_near(goal.ph, 1e-8)
  expect plan.treated.saturation_index.is_near(goal.saturation_index, 1e-8)
}

// A fifth of the generated offsets are at one end or the other.
fn offset_at(position: Position) -> F64 { between(-6.25e-7, 6.25e-7, position).clamp(-5e-7, 5e-7) }

// No doses, lime alone and acid alone give the edge of what can be reached.
type Edge = untreated | lime(Position) | acid(Position)

fn Edge.doses(self) -> Doses {
  match self {
    :untreated => Doses { lime: 0.0, acid: 0.0 }
    :lime(position) => Doses { lime: magnitude(-14.0, -1.0, position), acid: 0.0 }
    :acid(position) => Doses { lime: 0.0, acid: magnitude(-14.0, -1.0, position) }
  }
}

test "targets within 5e-7 of what some doses reach get doses" (
  sample: Sample,
  edge: Edge,
  ph: Position,
  index: Position,
) {
  water = water_of(sample.analysis())
  goal = water.dosed(equilibria(), edge.doses())
  target = Target {
    ph: goal.ph + offset_at(ph),
    saturation_index: goal.saturation_index + offset_at(index),
  }

  :reached(plan) = solve(equilibria(), water, target) else panic("it was refused")
  expect plan.treated.ph.is_near(target.ph, 1e-6)
  expect plan.treated.saturation_index.is_near(target.saturation_index, 1e-6)

  exact = needed_doses(equilibria(), water, target)
  if exact.lime >= 0.0 and exact.acid >= 0.0 {
    expect plan.doses == exact
  } else if edge is :untreated {
    expect plan.doses == Doses { lime: 0.0, acid: 0.0 }
  }
}

test "targets more than 1e-6 beyond what any doses reach are refused" (
  sample: Sample,
  edge: Edge,
  position: Position,
) {
  goal = water_of(sample.analysis()).dosed(equilibria(), edge.doses())
  gap = 1e-6 + magnitude(-12.0, 0.0, position)
  expect outcome_for(sample.analysis(), goal.ph + gap, goal.saturation_index - gap)
    is :negative_dose(_)
}

test "salty water isn't refused the pH that solving forward gives it" {
  analysis = Sample { ph: 229, calcium: 0, carbonate: 0, sodium: 0, sulfate: 750 }.analysis()
  goal = water_of(analysis).dosed(equilibria(), Doses { lime: 0.0, acid: 0.0 })
  expect outcome_for(analysis, goal.ph, goal.saturation_index) is :reached(_)
}

// In 60 digits, these targets take 4.2e-16 mol/L of lime and 7.8e-19 eq/L of acid.
test "lime that's dropped as rounding doesn't make acid an obstacle" {
  brackish = Equilibria(
    Constants {
      pk1: 6.17174799569678,
      pk2: 10.452185402763515,
      pkw: 14.224583771831867,
      pksp: 8.534793710779114,
    },
    Coefficients {
      hydrogen: 0.8617816233152271,
      hydroxide: 0.7191868329451118,
      carbonic_acid: 0.48774467494542567,
      bicarbonate: 0.4704470131466604,
      carbonate: 0.34951574362203985,
      calcium: 0.8325138643349246,
    },
  )

  raw = RawWater(brackish, Analysis {
    ph: 6.276712252843652,
    calcium_mol_per_l: 0.004182649570571309,
    total_carbonate_mol_per_l: 2.461718292638747e-05,
    other_ions: [],
  })

  target = Target { ph: 6.276712252898695, saturation_index: -3.27999257853691 }
  expect solve(brackish, raw.water, target) is :reached(_)
}

test "water that's already on target needs no doses" (sample: Sample) {
  analysis = sample.analysis()
  :reached(plan) = outcome_for(analysis, analysis.ph, water_of(analysis).saturation_index)
    else panic("it was refused")
  expect plan.doses == Doses { lime: 0.0, acid: 0.0 }
}

test "an imbalance never changes the doses" (sample: Sample, ph: Position) {
  target_ph = between(8.0, 9.0, ph)
  analysis = Analysis { ..soft_water, other_ions: sample.analysis().other_ions }
  :reached(plan) = outcome_for(analysis, target_ph, 1.0) else panic("it was refused")
  :reached(usual) = outcome_for(soft_water, target_ph, 1.0) else panic("it was refused")
  expect plan.doses == usual.doses
}

test "lime is the obstacle for water with too much calcium" {
  hard_water = Analysis { ..soft_water, ph: 8.3, calcium_mol_per_l: 1e-3 }
  :negative_dose(needed) = outcome_for(hard_water, 7.0, -1.05) else panic("no dose was negative")
  expect needed.lime < 0.0 and needed.acid > 0.0
}

test "acid is the obstacle when the lime that's allowed can't raise the pH enough" {
  :negative_dose(needed) = outcome_for(soft_water, 8.3, 0.0) else panic("no dose was negative")
  expect needed.lime > 0.0 and needed.acid < 0.0
}

test "both are obstacles for a higher pH with less calcium" {
  :negative_dose(needed) = outcome_for(soft_water, 9.0, -1.0) else panic("no dose was negative")
  expect needed.lime < 0.0 and needed.acid < 0.0
}

test "a target that's just over 1e-6 out of reach is refused, and isn't rounded into reach" {
  index = water_of(soft_water).saturation_index
  (ph_gap, index_gap) = each((0.0, 3e-6), (3e-6, 0.0), (1.0001e-6, 1.0001e-6))
  expect outcome_for(soft_water, soft_water.ph + ph_gap, index - index_gap) is :negative_dose(_)
}

test "a target that's out of reach by a trace takes no doses" {
  index = water_of(soft_water).saturation_index
  (ph_gap, index_gap) = each((0.0, 1e-10), (1e-10, 0.0), (5e-7, 5e-7))
  :reached(plan) =
    outcome_for(soft_water, soft_water.ph + ph_gap, index - index_gap) else panic("it was refused")
  expect plan.doses == Doses { lime: 0.0, acid: 0.0 }
}

test "lime is rounding within 1e-13 of the calcium, and no further" {
  (share, is_rounding) =
    each((-1.2e-13, false), (-0.8e-13, true), (0.8e-13, true), (1.2e-13, false))
  var water = water_of(soft_water)
  target = Target { ph: soft_water.ph, saturation_index: water.saturation_index }
  water.totals.calcium *= 1.0 - share

  lime = needed_doses(equilibria(), water, target).lime
  expect if is_rounding { lime == 0.0 } else { (lime / 4e-4).is_near(share, 1e-14) }
}

test "acid is rounding within 1e-13 of the charges, and no further" {
  (share, is_rounding) =
    each((-1.2e-13, false), (-0.8e-13, true), (0.8e-13, true), (1.2e-13, false))
  var water = water_of(soft_water)
  target = Target { ph: soft_water.ph, saturation_index: water.saturation_index }
  charges = 2.0 * 4e-4 + 2.0 * 1.0645e-3  // The calcium, and the carbonates before and after.
  water.species.hydroxide += share * charges

  acid = needed_doses(equilibria(), water, target).acid
  expect if is_rounding { acid == 0.0 } else { (acid / charges).is_near(share, 1e-14) }
}

test "water with no carbonate has no saturation index to reach" {
  analysis = Analysis { ..soft_water, total_carbonate_mol_per_l: 0.0 }
  expect outcome_for(analysis, 8.0, 0.0) is :no_carbonate
}

test "water with no calcium can be dosed" {
  expect outcome_for(Analysis { ..soft_water, calcium_mol_per_l: 0.0 }, 8.0, 0.0) is :reached(_)
}

test "the check rejects any refusal of targets that some doses reach" (
  sample: Sample,
  lime: Position,
  acid: Position,
  blamed: Position,
) {
  water = water_of(sample.analysis())
  doses = Doses { lime: magnitude(-8.0, -1.0, lime), acid: magnitude(-8.0, -1.0, acid) }
  goal = water.dosed(equilibria(), doses)
  target = Target { ph: goal.ph, saturation_index: goal.saturation_index }

  negative = -magnitude(-18.0, 1.0, blamed)
  expect not is_fair_refusal(equilibria(), water, target, Doses { ..doses, lime: negative })
  expect not is_fair_refusal(equilibria(), water, target, Doses { ..doses, acid: negative })
}

test "the check rejects a refusal that blames both chemicals when one is the obstacle" {
  target =
    each(Target { ph: 7.0, saturation_index: -1.4 }, Target { ph: 8.3, saturation_index: 0.0 })
  water = water_of(soft_water)
  needed = needed_doses(equilibria(), water, target)
  expect is_fair_refusal(equilibria(), water, target, needed)

  both = Doses { lime: -needed.lime.abs(), acid: -needed.acid.abs() }
  expect not is_fair_refusal(equilibria(), water, target, both)
}

test "a dose that's negative by more than rounding passes the check, and is refused if it's far" (
  sample: Sample,
  shift: Position,
) {
  analysis = sample.analysis()
  water = water_of(analysis)
  gap = magnitude(-13.0, 0.0, shift)
  target = Target { ph: analysis.ph, saturation_index: water.saturation_index - gap }
  needed = needed_doses(equilibria(), water, target)
  expect needed.lime < 0.0 and is_fair_refusal(equilibria(), water, target, needed)

  // Acid lowers the index at most twice as far as the pH, so no doses come within a third of this.
  if gap > 3e-6 {
    expect solve(equilibria(), water, target) == :negative_dose(needed)
  }
}

// In 60 digits, neither dose is negative. But floats this large can't hold the index to 1e-13.
test "a dose that's only negative by rounding blames no chemical" {
  blurred = Equilibria(Constants { ..constants, pksp: 1028.48 }, coefficients)
  raw = RawWater(blurred, soft_water).water
  target = Target { ph: 7.2, saturation_index: 1018.8054218524726 }
  needed = needed_doses(blurred, raw, target)
  expect needed.lime < 0.0 and not is_fair_refusal(blurred, raw, target, needed)
  expect solve(blurred, raw, target) is :reached(plan) and plan.doses == no_doses
}

test "targets that floats can't solve for aren't blamed on a chemical" {
  (ph, index) = each((8.0, 400.0), (8.0, 30.0), (400.0, 0.0), (-200.0, 0.0))
  expect outcome_for(soft_water, ph, index) fails BeyondPrecision {}
}

// The carbonate just fits a float at this pH, and rounding leaves some treated waters a hair lower.
test "numbers get their doses even at the very edge of underflow" {
  odd = Equilibria(Constants { ..constants, pk2: 307.0 }, coefficients)
  raw = RawWater(odd, Analysis { ..soft_water, ph: 8.0 }).water
  ph = bisect(at => odd.species(1.2e-3, F64(10).pow(-at)).carbonate < F64.smallest_normal())

  var underflows = 0
  for tenths in 1..=20 {
    saturation_index = edge.lowest_index(odd, raw, ph) + F64(tenths) / 10.0
    :reached(plan) = solve(odd, raw, Target { ph, saturation_index }) else panic("it was refused")
    if plan.treated.species.carbonate < F64.smallest_normal() { underflows += 1 }
  }

  expect underflows > 0
}

test "a dose that overflows isn't given or blamed" {
  // This takes 1.3e308 mol/L of lime, and twice that of acid.
  index = water_of(soft_water).saturation_index + 311.5
  expect needed_doses(equilibria(), water_of(soft_water), Target {
    ph: 7.2,
    saturation_index: index,
  }) fails BeyondPrecision {}
}

test "a balance that only comes of rounding isn't accepted" {
  analysis = Analysis { ..soft_water, total_carbonate_mol_per_l: 2.6e-13 }
  expect outcome_for(analysis, 14.15, each(2.0, 3.0, 4.0, 5.27)) fails BeyondPrecision {}
}

test "a pH that's lost in the rounding of huge doses isn't accepted" {
  analysis = Analysis { ..soft_water, total_carbonate_mol_per_l: 1e-8 }
  expect outcome_for(analysis, 7.0, 0.0) fails BeyondPrecision {}
}
