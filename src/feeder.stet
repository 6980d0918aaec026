// Rounds doses up to the steps that a feeder can be set to.
//
// The least doses land on a range's edge, so rounding them up may carry the water out of a range,
// or off a number. The rounded doses are therefore solved forward, and checked like any others.
// If they miss and it takes both chemicals, higher steps are tried too.
part proofs/feeder

import ./chemicals { Doses, acid_mg_per_eq, lime_mg_per_mol }
import ./equilibrium { BeyondPrecision, Equilibria }
import ./plan { Outcome, Plan, target_tolerance, undosed_plan }
import ./targets { Ranges, is_nearly_inside }
import ./water { Water }

// This is exact, and prints with all three places, so what's printed is what was solved.
pub type MgPerL = Decimal(3)

pub const smallest_step: MgPerL = 0.001

pub type Step = MgPerL
  where smallest_step <= it <= 100, "must be a multiple of 0.001, from 0.001 to 100"

// How far above its least dose each chemical may go, when it takes both.
const max_extra: MgPerL = 10

// What the feeders are set to, and the plan for just those amounts.
pub data Settings { lime: MgPerL, acid: MgPerL, plan: Plan }

pub type Stepping =
  | not_needed  // There's no step, or there are no doses.
  | in_steps(Settings)
  | off_target
  | too_extreme

// The outcome as the operator gets it.
pub fn Stepping.applied_to(self, solved: Outcome) -> Outcome {
  if self is :in_steps(settings) { :reached(settings.plan) } else { solved }
}

fn rounded_up(dose: F64, mg_per_mol: F64, step: Step) -> MgPerL {
  claim if succeeds { is_rounded_up(result, dose * (mg_per_mol * 1000.0), step) }
  claim if succeeds and dose == 0.0 { result == 0 }

  micrograms = dose * (mg_per_mol * 1000.0)
  thousandths = micrograms.ceil().to_int(0, Int.max_value() - step.units)
    else fail BeyondPrecision {}
  prove if micrograms == 0.0 { micrograms.ceil() == 0.0 }
  MgPerL.units(thousandths.round_up(step.units))
}

fn highest_allowed(dose: F64, mg_per_mol: F64) -> MgPerL {
  micrograms = dose * (mg_per_mol * 1000.0)
  thousandths = micrograms.floor().to_int(0, Int.max_value() - max_extra.units)
    else fail BeyondPrecision {}
  MgPerL.units(thousandths) + max_extra
}

fn next_step(setting: MgPerL, step: Step) -> MgPerL {
  setting.checked_add(step) else fail BeyondPrecision {}
}

// This rounds only once, so that 148.186 mg/L of lime is no more than 0.002 mol/L.
fn in_moles(mass: MgPerL, mg_per_mol: F64) -> F64 { F64(mass.units) / (mg_per_mol * 1000.0) }

fn doses_of(lime: MgPerL, acid: MgPerL) -> Doses {
  Doses { lime: in_moles(lime, lime_mg_per_mol), acid: in_moles(acid, acid_mg_per_eq) }
}

fn checked_steps(
  equilibria: Equilibria,
  raw: Water,
  ranges: Ranges,
  least: Doses,
  step: Step,
) -> Stepping {
  // Water that's just outside a range has a trace for its least dose, which isn't worth a step.
  if ranges.admit(raw, target_tolerance) {
    return :in_steps(Settings { lime: 0, acid: 0, plan: undosed_plan(raw) })
  }

  takes_both = least.lime > 0.0 and least.acid > 0.0
  max_lime = highest_allowed(least.lime, lime_mg_per_mol)
  max_acid = highest_allowed(least.acid, acid_mg_per_eq)
  first_lime = rounded_up(least.lime, lime_mg_per_mol, step)
  first_acid = rounded_up(least.acid, acid_mg_per_eq, step)
  spec first_misses =
    not ranges.admit(raw.dosed(equilibria, doses_of(first_lime, first_acid)), 1e-6)
  var lime = first_lime, acid = first_acid
  loop {
    invariant lime >= first_lime and lime.units % step.units == 0
    invariant acid >= first_acid and acid.units % step.units == 0
    invariant if lime > first_lime or acid > first_acid {
      takes_both and lime <= max_lime and acid <= max_acid
    }

    invariant if lime > first_lime or acid > first_acid { first_misses }
    decreases max(max_lime.units - lime.units, 0) + max(max_acid.units - acid.units, 0)

    plan = Plan(equilibria, raw, doses_of(lime, acid))
    if plan.lands(equilibria, ranges, :steps) { return :in_steps(Settings { lime, acid, plan }) }

    // Lime raises both the pH and the index, and acid lowers both. So above a max, this acid can't
    // land with more lime, and below a min, this lime can't land with more acid. No pair that lands
    // is ever passed, and the first that's found has the least of each.
    if ranges.are_exceeded_by(plan.treated, target_tolerance) {
      acid = next_step(acid, step)
    } else {
      lime = next_step(lime, step)
    }

    if not takes_both or lime > max_lime or acid > max_acid { return :off_target }
  }
}

pub fn round_up(
  equilibria: Equilibria,
  raw: Water,
  ranges: Ranges,
  outcome: Outcome,
  step: Step?,
) -> Stepping {
  claim terminates
  claim (result is :not_needed) == (step is none or outcome is not :reached(_))

  // Water that's already on target is never dosed, and is told so if its balance can be confirmed.
  claim if is_on_target(raw, ranges) and result is not :not_needed {
    if raw.is_in_balance(1e-10) {
      result is :in_steps(set) and set.lime == 0 and set.acid == 0
    } else {
      result is :too_extreme
    }
  }

  // For other water, each dose goes up to the next multiple of the step. It only goes further if
  // those doses miss and both are above 0, and then by no more than 10 mg/L in all.
  claim if not is_on_target(raw, ranges)
      and result is :in_steps(set)
      and outcome is :reached(least)
      and step is some(size) {
    (lime, acid) = (least.doses.lime * 74_093_000.0, least.doses.acid * 36_461_000.0)
    (is_rounded_up(set.lime, lime, size) and is_rounded_up(set.acid, acid, size))
      or (least.doses.lime > 0.0
        and least.doses.acid > 0.0
        and rounding_misses(equilibria, raw, ranges, least.doses, size)
        and is_higher_step(set.lime, lime, size)
        and is_higher_step(set.acid, acid, size))
  }

  // A dose of 0 stays 0.
  claim if result is :in_steps(set) and outcome is :reached(least) {
    (least.doses.lime != 0.0 or set.lime == 0) and (least.doses.acid != 0.0 or set.acid == 0)
  }

  // The treated water is what the settings themselves give.
  claim if result is :in_steps(set) {
    identical(set.plan.doses, fed(set.lime, set.acid))
      and identical(
        set.plan.treated,
        if is_on_target(raw, ranges) {
          raw
        } else {
          raw.dosed(equilibria, fed(set.lime, set.acid))
        },
      )
  }

  // Rounding never gives a negative dose, or water that's off target or out of balance.
  claim if result is :in_steps(set) {
    set.lime >= 0
      and set.acid >= 0
      and is_on_target(set.plan.treated, ranges)
      and set.plan.treated.net_charge().abs() <= 1e-10
  }

  // Steps are only said to miss the targets if the rounded doses do.
  claim if result is :off_target and outcome is :reached(least) and step is some(size) {
    rounding_misses(equilibria, raw, ranges, least.doses, size)
  }

  (:reached(plan), some(size)) = (outcome, step) else return :not_needed
  checked_steps(equilibria, raw, ranges, plan.doses, size) catch BeyondPrecision(_) { :too_extreme }
}
