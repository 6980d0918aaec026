// Gives doses in the steps that a feeder can be set to.
//
// The least doses land on a range's edge, so rounding them up may carry the water out of a range,
// or off a number. The rounded doses are therefore solved forward, and checked like any others.
// If they miss and it takes both chemicals, higher steps are tried too.
part proofs/feeder

import ./chemicals { Doses, acid_mg_per_eq, lime_mg_per_mol }
import ./equilibrium { BeyondPrecision, Equilibria }
import ./plan { Outcome, Plan, target_tolerance, undosed_plan }
import ./targets { Ranges, is_nearly_inside }
import ./water { Water }

// This is exact, and prints with all three places, so what's printed is what was solved.
pub type MgPerL = Decimal(3)

pub const smallest_step: MgPerL = 0.001

pub type Step = MgPerL
  where smallest_step <= it <= 100, "must be a multiple of 0.001, from 0.001 to 100"

// How far above its least dose each chemical may go, when it takes both.
const max_extra: MgPerL = 10

// The units of an MgPerL are micrograms a liter.
const lime_micrograms_per_mol = lime_mg_per_mol * 1000.0
const acid_micrograms_per_eq = acid_mg_per_eq * 1000.0

// What the feeders are set to, and the plan for just those amounts.
pub data Settings { lime: MgPerL, acid: MgPerL, plan: Plan }

pub type Stepping =
  | not_needed  // There's no step, or there are no doses.
  | in_steps(Settings)
  | off_target
  | too_extreme

// The outcome as the operator gets it.
pub fn Stepping.applied_to(self, solved: Outcome) -> Outcome {
  if self is :in_steps(settings) { :reached(settings.plan) } else { solved }
}

fn rounded_up(dose: F64, micrograms_per_mol: F64, step: Step) -> MgPerL {
  claim if succeeds { is_rounded_up(result, dose * micrograms_per_mol, step) }
  claim if succeeds and dose == 0.0 { result == 0 }

  micrograms = dose * micrograms_per_mol
  thousandths = micrograms.ceil().to_int(0, Int.max_value() - step.units)
    else fail BeyondPrecision {}
  prove if micrograms == 0.0 { micrograms.ceil() == 0.0 }
  MgPerL.units(thousandths.round_up(step.units))
}

fn highest_allowed(dose: F64, micrograms_per_mol: F64) -> MgPerL {
  micrograms = dose * micrograms_per_mol
  thousandths = micrograms.floor().to_int(0, Int.max_value() - max_extra.units)
    else fail BeyondPrecision {}
  MgPerL.units(thousandths) + max_extra
}

fn next_step(setting: MgPerL, step: Step) -> MgPerL {
  setting.checked_add(step) else fail BeyondPrecision {}
}

// Each dose is rounded only once, so that 148.186 mg/L of lime is no more than 0.002 mol/L.
fn doses_of(lime: MgPerL, acid: MgPerL) -> Doses {
  Doses {
    lime: F64(lime.units) / lime_micrograms_per_mol,
    acid: F64(acid.units) / acid_micrograms_per_eq,
  }
}

fn Settings.new(equilibria: Equilibria, raw: Water, lime: MgPerL, acid: MgPerL) -> Settings {
  Settings { lime, acid, plan: Plan(equilibria, raw, doses_of(lime, acid)) }
}

// Searches upward from the rounded doses, which missed.
//
// Lime raises both the pH and the index, and acid lowers both. So above a max, this acid can't land
// with more lime, and below a min, this lime can't land with more acid. No pair that lands is ever
// passed, and the first that's found has the least of each.
fn higher_steps(
  equilibria: Equilibria,
  raw: Water,
  ranges: Ranges,
  least: Doses,
  step: Step,
  rounded: Settings,
) -> Stepping {
  proved require rounded.lime.units % step.units == 0 and rounded.acid.units % step.units == 0

  max_lime = highest_allowed(least.lime, lime_micrograms_per_mol)
  max_acid = highest_allowed(least.acid, acid_micrograms_per_eq)
  var lime = rounded.lime, acid = rounded.acid, missed = rounded.plan.treated
  loop {
    invariant lime >= rounded.lime and lime.units % step.units == 0
    invariant acid >= rounded.acid and acid.units % step.units == 0
    decreases max(max_lime.units - lime.units, 0) + max(max_acid.units - acid.units, 0)

    if ranges.are_exceeded_by(missed, target_tolerance) {
      acid = next_step(acid, step)
    } else {
      lime = next_step(lime, step)
    }

    if lime > max_lime or acid > max_acid { return :off_target }
    higher = Settings(equilibria, raw, lime, acid)
    if higher.plan.lands(equilibria, ranges, :steps) { return :in_steps(higher) }
    missed = higher.plan.treated
  }
}

// Tries 0 of each, then the least doses rounded up, and then, if it takes both, higher steps.
fn first_to_land(
  equilibria: Equilibria,
  raw: Water,
  ranges: Ranges,
  least: Doses,
  step: Step,
) -> Stepping {
  // Water that's just outside a range has a trace for its least dose, which isn't worth a step.
  if ranges.admit(raw, target_tolerance) {
    return :in_steps(Settings { lime: 0, acid: 0, plan: undosed_plan(raw) })
  }

  lime = rounded_up(least.lime, lime_micrograms_per_mol, step)
  acid = rounded_up(least.acid, acid_micrograms_per_eq, step)
  rounded = Settings(equilibria, raw, lime, acid)
  if rounded.plan.lands(equilibria, ranges, :steps) { return :in_steps(rounded) }

  takes_both = least.lime > 0.0 and least.acid > 0.0
  if takes_both { higher_steps(equilibria, raw, ranges, least, step, rounded) } else { :off_target }
}

pub fn set_in_steps(
  equilibria: Equilibria,
  raw: Water,
  ranges: Ranges,
  outcome: Outcome,
  step: Step?,
) -> Stepping {
  claim terminates
  claim (result is :not_needed) == (step is none or outcome is not :reached(_))

  // Water that's already on target is never dosed, and is told so if its balance can be confirmed.
  claim if is_on_target(raw, ranges) and result is not :not_needed {
    if raw.is_in_balance(1e-10) {
      result is :in_steps(set) and set.lime == 0 and set.acid == 0
    } else {
      result is :too_extreme
    }
  }

  // For other water, each dose goes up to the next multiple of the step. It only goes further if
  // those doses miss and both are above 0, and then by no more than 10 mg/L in all.
  claim if not is_on_target(raw, ranges)
      and result is :in_steps(set)
      and outcome is :reached(least)
      and step is some(size) {
    (lime, acid) = (least.doses.lime * 74_093_000.0, least.doses.acid * 36_461_000.0)
    (is_rounded_up(set.lime, lime, size) and is_rounded_up(set.acid, acid, size))
      or (least.doses.lime > 0.0
        and least.doses.acid > 0.0
        and rounding_misses(equilibria, raw, ranges, least.doses, size)
        and is_higher_step(set.lime, lime, size)
        and is_higher_step(set.acid, acid, size))
  }

  // A dose of 0 stays 0.
  claim if result is :in_steps(set) and outcome is :reached(least) {
    (least.doses.lime != 0.0 or set.lime == 0) and (least.doses.acid != 0.0 or set.acid == 0)
  }

  // The treated water is what the settings themselves give.
  claim if result is :in_steps(set) {
    identical(set.plan.doses, fed(set.lime, set.acid))
      and identical(
        set.plan.treated,
        if is_on_target(raw, ranges) {
          raw
        } else {
          raw.dosed(equilibria, fed(set.lime, set.acid))
        },
      )
  }

  // Rounding never gives a negative dose, or water that's off target or out of balance.
  claim if result is :in_steps(set) {
    set.lime >= 0
      and set.acid >= 0
      and is_on_target(set.plan.treated, ranges)
      and set.plan.treated.net_charge().abs() <= 1e-10
  }

  // Steps are only said to miss the targets if the rounded doses do.
  claim if result is :off_target and outcome is :reached(least) and step is some(size) {
    rounding_misses(equilibria, raw, ranges, least.doses, size)
  }

  (:reached(plan), some(size)) = (outcome, step) else return :not_needed
  first_to_land(equilibria, raw, ranges, plan.doses, size) catch BeyondPrecision(_) { :too_extreme }
}
