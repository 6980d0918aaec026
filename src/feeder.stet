// Rounds doses up to the steps that a feeder can be set to.
//
// The least doses land on a range's edge, so rounding them up may carry the water out of a range,
// or off a number. The rounded doses are therefore solved forward, and checked like any others.
import ./dosing { Outcome, Plan, exact_miss, target_tolerance }
import ./equilibrium { BeyondPrecision, Equilibria }
import ./ranges { Ranges }
import ./water { Doses, Water, acid_mg_per_eq, lime_mg_per_mol }

// This is exact, and prints with all three places, so what's printed is what was solved.
pub type MgPerL = Decimal(3)
pub type Step = MgPerL where 0.001 <= it <= 100, "must be a multiple of 0.001, from 0.001 to 100"

// What the feeders are set to, and the plan for just those amounts.
pub data Settings { lime: MgPerL, acid: MgPerL, plan: Plan }

pub type Stepping =
  | not_needed  // There's no step, or there are no doses.
  | in_steps(Settings)
  | off_target
  | too_extreme

// The outcome as the operator gets it.
pub fn Stepping.applied_to(self, solved: Outcome) -> Outcome {
  if self is :in_steps(settings) { :reached(settings.plan) } else { solved }
}

fn rounded_up(dose: F64, mg_per_mol: F64, step: Step) -> MgPerL {
  thousandths = (dose * (mg_per_mol * 1000.0)).ceil().to_int(0, Int.max_value() - step.units)
    else fail BeyondPrecision {}
  MgPerL.units(thousandths.round_up(step.units))
}

// This rounds only once, so that 148.186 mg/L of lime is no more than 0.002 mol/L.
fn in_moles(mass: MgPerL, mg_per_mol: F64) -> F64 { F64(mass.units) / (mg_per_mol * 1000.0) }

// What the water's miss leaves of the tolerance is for the doubt in it, and in the constants' logs.
fn is_sure(equilibria: Equilibria, ranges: Ranges, treated: Water) -> Bool {
  miss = ranges.miss(treated) + equilibria.log_scale * F64.epsilon()
  dosing.is_sure(equilibria, treated, max(miss, exact_miss))
}

fn checked_steps(
  equilibria: Equilibria,
  raw: Water,
  ranges: Ranges,
  least: Doses,
  step: Step,
) -> Stepping {
  lime = rounded_up(least.lime, lime_mg_per_mol, step)
  acid = rounded_up(least.acid, acid_mg_per_eq, step)
  doses = Doses { lime: in_moles(lime, lime_mg_per_mol), acid: in_moles(acid, acid_mg_per_eq) }
  treated = raw.dosed(equilibria, doses)
  treated.check_index()
  if not ranges.admit(treated, target_tolerance) { return :off_target }
  if not is_sure(equilibria, ranges, treated) { fail BeyondPrecision {} }
  :in_steps(Settings { lime, acid, plan: Plan { doses, treated } })
}

pub fn round_up(
  equilibria: Equilibria,
  raw: Water,
  ranges: Ranges,
  outcome: Outcome,
  step: Step?,
) -> Stepping {
  (:reached(plan), some(size)) = (outcome, step) else return :not_needed
  checked_steps(equilibria, raw, ranges, plan.doses, size) catch BeyondPrecision(_) { :too_extreme }
}
