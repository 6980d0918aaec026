// Finds the doses that reach the targets, or the reason why none can.
//
// No search is needed. Total carbonate is fixed, so the target pH sets every carbonate species. The
// target saturation index then sets the calcium, which only lime supplies, and the balance of
// charge sets the acid. That's the only solution, so if it has a negative dose, no doses will do.
import ./equilibrium { BeyondPrecision, Equilibria, Finite, antilog }
import ./water { Doses, Water }

pub const charge_tolerance = 1e-10  // This is in eq/L, and comes from the spec.
pub const target_tolerance = 1e-6   // This is for both pH and the saturation index.

// A dose is a difference of larger amounts. Below this fraction of them, it's only rounding.
const rounding_fraction = 1e-13

pub data Target { ph: Finite, saturation_index: Finite }

// Doses, and the water that comes of solving forward from them.
pub data Plan { doses: Doses, treated: Water }

pub type Outcome =
  | reached(Plan)
  | negative_dose(needed: Doses)  // Each chemical whose dose is below 0 is an obstacle.
  | no_carbonate                  // Neither chemical adds any.

// Without this, a target that takes exactly no dose would be refused whenever it rounded down.
fn without_rounding(dose: F64, scale: F64) -> F64 {
  claim identical(result, if dose.abs() <= 1e-13 * scale { 0.0 } else { dose })

  if dose.abs() <= rounding_fraction * scale { 0.0 } else { dose }
}

// Returns the one solution, in which either dose may be negative.
fn needed_doses(equilibria: Equilibria, raw: Water, target: Target) -> Doses {
  species = equilibria.species(raw.totals.carbonate, antilog(-target.ph))
  calcium = equilibria.calcium_for(target.saturation_index, species.carbonate)
  lime = calcium - raw.totals.calcium

  // Each mole of lime adds two equivalents of alkalinity, and the acid takes away any excess. This
  // counts even lime that's about to be dropped as rounding, or the acid could come out negative.
  excess = 2.0 * lime - (species.alkalinity() - raw.species.alkalinity())
  scale = 2.0 * calcium + species.gross_charge() + raw.species.gross_charge()
  if not (excess.is_finite() and scale.is_finite()) { fail BeyondPrecision {} }
  Doses { lime: without_rounding(lime, calcium), acid: without_rounding(excess, scale) }
}

// Half of the targets' tolerance is for the result, and half for the doubt in it. The saturation
// index moves at most twice as far as the pH.
fn meets(equilibria: Equilibria, treated: Water, target: Target) -> Bool {
  treated.ph.is_near(target.ph, target_tolerance / 2.0)
    and treated.saturation_index.is_near(target.saturation_index, target_tolerance / 2.0)
    and treated.has_sure_ph(equilibria, target_tolerance / 4.0)
    and treated.is_in_balance(charge_tolerance)
}

// At the target pH, the water's own calcium already overshoots the index, and lime only adds more.
fn is_lime_an_obstacle(equilibria: Equilibria, raw: Water, target: Target) -> Bool {
  raw.trial(equilibria, target.ph, raw.totals.calcium).surely_overshoots(target.saturation_index)
}

// At the target pH, this calcium overshoots the index, and still leaves too little positive charge.
// The index calls for less calcium and acid adds anions, and each of those leaves less still.
fn is_acid_an_obstacle(equilibria: Equilibria, raw: Water, target: Target, calcium: F64) -> Bool {
  trial = raw.trial(equilibria, target.ph, calcium)
  trial.surely_overshoots(target.saturation_index) and trial.is_surely_negative()
}

// Checks a refusal by working forward, so that a slip in `needed_doses` can't blame a chemical.
fn is_fair_refusal(equilibria: Equilibria, raw: Water, target: Target, needed: Doses) -> Bool {
  // Any calcium that passes the test will do. This has enough to spare to cover half of the acid.
  species = equilibria.species(raw.totals.carbonate, antilog(-target.ph))
  ample = equilibria.calcium_for(target.saturation_index, species.carbonate) - needed.acid / 4.0

  (needed.lime >= 0.0 or is_lime_an_obstacle(equilibria, raw, target))
    and (needed.acid >= 0.0 or is_acid_an_obstacle(equilibria, raw, target, ample))
}

// At this pH, the index is too high with no lime, or with no acid even too much calcium can't hold
// the pH up.
spec fn has_obstacle(equilibria: Equilibria, raw: Water, ph: F64, index: F64) -> Bool
    fails BeyondPrecision {
  raw.trial(equilibria, ph, raw.totals.calcium).saturation_index > index or any calcium: F64 {
    raw.trial(equilibria, ph, calcium).saturation_index > index
      and raw.trial(equilibria, ph, calcium).net_charge < 0.0
  }
}

pub fn solve(equilibria: Equilibria, raw: Water, target: Target) -> Outcome {
  claim terminates

  // Nobody is told to add a negative dose.
  claim if succeeds and result is :reached(plan) {
    plan.doses.lime >= 0.0 and plan.doses.acid >= 0.0
  }

  // The treated water is what the doses give, and it's on target and in balance.
  claim if succeeds and result is :reached(plan) {
    identical(plan.treated, raw.dosed(equilibria, plan.doses))
      and (plan.treated.ph - target.ph).abs() <= 1e-6
      and (plan.treated.saturation_index - target.saturation_index).abs() <= 1e-6
      and plan.treated.charges().net().abs() <= 1e-10
  }

  // It's also in balance if its ions are added up one by one, without the solver's own sums.
  claim if succeeds and result is :reached(plan) { plan.treated.net_charge().abs() <= 1e-10 }

  // Whether they're given or refused, the doses are the ones that were worked out.
  claim if succeeds and result is :reached(plan) {
    identical(plan.doses, needed_doses(equilibria, raw, target))
  }

  claim if succeeds and result is :negative_dose(needed) {
    identical(needed, needed_doses(equilibria, raw, target))
  }

  // A refusal always has an obstacle to name.
  claim if succeeds and result is :negative_dose(needed) { needed.lime < 0.0 or needed.acid < 0.0 }
  claim (succeeds and result is :no_carbonate) == (raw.totals.carbonate == 0.0)

  // Lime is only blamed if the index at the target pH is too high without any.
  claim if succeeds and result is :negative_dose(needed) and needed.lime < 0.0 {
    raw.trial(equilibria, target.ph, raw.totals.calcium).saturation_index > target.saturation_index
  }

  // Acid is only blamed if, without any, even too much calcium can't hold the pH up to the target.
  claim if succeeds and result is :negative_dose(needed) and needed.acid < 0.0 {
    any calcium: F64 {
      raw.trial(equilibria, target.ph, calcium).saturation_index > target.saturation_index
        and raw.trial(equilibria, target.ph, calcium).net_charge < 0.0
    }
  }

  // Water that's already within 5e-7 of both targets is never blamed on a chemical.
  spec is_on_target = (raw.ph - target.ph).abs() <= 5e-7
    and (raw.saturation_index - target.saturation_index).abs() <= 5e-7
  claim if succeeds and is_on_target { result is not :negative_dose(_) }

  // A lower pH and a higher index are easier to reach. A refusal stands even if both targets are
  // eased by 5e-7 or more.
  claim if succeeds and result is :negative_dose(_) {
    any ease: F64 {
      ease >= 5e-7
        and has_obstacle(equilibria, raw, target.ph - ease, target.saturation_index + ease)
    }
  }

  if raw.totals.carbonate == 0.0 { return :no_carbonate }
  doses = needed_doses(equilibria, raw, target)
  if doses.lime < 0.0 or doses.acid < 0.0 {
    if not is_fair_refusal(equilibria, raw, target, doses) { fail BeyondPrecision {} }
    return :negative_dose(needed: doses)
  }

  // The forward solution knows nothing of the targets, so it's a real check of the doses.
  treated = raw.dosed(equilibria, doses)
  if not meets(equilibria, treated, target) { fail BeyondPrecision {} }
  :reached(Plan { doses, treated })
}

// Two waters that differ only in their other ions and their imbalance need the same doses.
pub proof fn imbalance_never_changes_doses(equilibria: Equilibria, a: Water, b: Water, to: Target) {
  require identical(a.totals.calcium, b.totals.calcium)
  require identical(a.totals.carbonate, b.totals.carbonate), identical(a.species, b.species)

  claim identical(
    needed_doses(equilibria, a, to) catch _ { none },
    needed_doses(equilibria, b, to) catch _ { none },
  )
}
