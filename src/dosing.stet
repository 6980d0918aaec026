// Finds the doses that reach the targets, or the reason why none can.
//
// Total carbonate is fixed, so the target pH sets every carbonate species. The target saturation
// index then sets the calcium, which only lime supplies, and the balance of charge sets the acid.
// That's the only exact solution. If it has a negative dose, other doses may still come close
// enough, as they do for targets that were rounded to six decimals.
part proofs/dosing

import ./chemicals { Doses, no_doses, without_rounding }
import ./edge
import ./equilibrium { BeyondPrecision, Equilibria, Finite, antilog }
import ./plan { Outcome, confirmed_plan, reach }
import ./targets { Target }
import ./trial { Trial }
import ./water { Water }

// Returns the one solution, in which either dose may be negative.
fn needed_doses(equilibria: Equilibria, raw: Water, target: Target) -> Doses {
  species = equilibria.species(raw.totals.carbonate, antilog(-target.ph))
  calcium = equilibria.calcium_for(target.saturation_index, species.carbonate)
  lime = calcium - raw.totals.calcium

  // Each mole of lime adds two equivalents of alkalinity, and the acid takes away any excess. This
  // counts even lime that's about to be dropped as rounding, or the acid could come out negative.
  excess = 2.0 * lime - (species.alkalinity() - raw.species.alkalinity())
  scale = 2.0 * calcium + species.gross_charge() + raw.species.gross_charge()
  if not (excess.is_finite() and scale.is_finite()) { fail BeyondPrecision {} }
  Doses { lime: without_rounding(lime, calcium), acid: without_rounding(excess, scale) }
}

// How far the pH and the index are above their targets, added together.
fn overshoot(water: Water, target: Target) -> F64 {
  (water.ph - target.ph) + (water.saturation_index - target.saturation_index)
}

// Returns the doses that come closest to targets that none meet exactly. Those are of one chemical,
// since adding the other and restoring the pH only raises the index, which is already too high. A
// chemical moves the pH and the index the same way, so it's closest where their misses cancel.
fn nearest_doses(equilibria: Equilibria, raw: Water, target: Target) -> Doses {
  // Start from the pH that's solved for, as each dose's is, since rounding can move it a little.
  untreated = raw.dosed(equilibria, no_doses)
  edge.doses_to_cancel(equilibria, untreated, water => overshoot(water, target))
}

// At the target pH, the water's own calcium already overshoots the index, and lime only adds more.
fn is_lime_an_obstacle(equilibria: Equilibria, raw: Water, target: Target) -> Bool {
  Trial(equilibria, raw, target.ph, raw.totals.calcium).surely_overshoots(target.saturation_index)
}

// At the target pH, this calcium overshoots the index, and still leaves too little positive charge.
// The index calls for less calcium and acid adds anions, and each of those leaves less still.
fn is_acid_an_obstacle(equilibria: Equilibria, raw: Water, target: Target, calcium: F64) -> Bool {
  trial = Trial(equilibria, raw, target.ph, calcium)
  trial.surely_overshoots(target.saturation_index) and trial.is_surely_negative()
}

// Any calcium that passes that test will do. This has enough to spare to cover half of the acid.
fn ample_calcium(equilibria: Equilibria, raw: Water, target: Target, needed: Doses) -> F64 {
  species = equilibria.species(raw.totals.carbonate, antilog(-target.ph))
  equilibria.calcium_for(target.saturation_index, species.carbonate) - needed.acid / 4.0
}

// Checks a refusal by working forward, so that a slip in `needed_doses` can't blame a chemical.
fn is_fair_refusal(equilibria: Equilibria, raw: Water, target: Target, needed: Doses) -> Bool {
  ample = ample_calcium(equilibria, raw, target, needed)
  (needed.lime >= 0.0 or is_lime_an_obstacle(equilibria, raw, target))
    and (needed.acid >= 0.0 or is_acid_an_obstacle(equilibria, raw, target, ample))
}

// Both doses rise with the index and fall with the pH. So if the lowest pH and the highest index
// that are close enough still take a negative dose, all the rest do.
fn is_out_of_reach(equilibria: Equilibria, raw: Water, target: Target) -> Bool {
  ph = Finite.of(target.ph - reach) else fail BeyondPrecision {}
  saturation_index = Finite.of(target.saturation_index + reach) else fail BeyondPrecision {}
  easiest = Target { ph, saturation_index }
  ample = ample_calcium(equilibria, raw, easiest, needed_doses(equilibria, raw, easiest))
  is_lime_an_obstacle(equilibria, raw, easiest)
    or is_acid_an_obstacle(equilibria, raw, easiest, ample)
}

pub fn solve(equilibria: Equilibria, raw: Water, target: Target) -> Outcome {
  claim terminates

  // Nobody is told to add a negative dose.
  claim if succeeds and result is :reached(plan) {
    plan.doses.lime >= 0.0 and plan.doses.acid >= 0.0
  }

  // The treated water is what the doses give, and it's on target and in balance.
  claim if succeeds and result is :reached(plan) {
    identical(plan.treated, raw.dosed(equilibria, plan.doses))
      and (plan.treated.ph - target.ph).abs() <= 1e-6
      and (plan.treated.saturation_index - target.saturation_index).abs() <= 1e-6
      and plan.treated.charges().net().abs() <= 1e-10
  }

  // It's also in balance if its ions are added up one by one, without the solver's own sums.
  claim if succeeds and result is :reached(plan) { plan.treated.net_charge().abs() <= 1e-10 }

  // If the exact doses can be added, they're the ones that are given. A refusal gives them too.
  spec exact = needed_doses(equilibria, raw, target) catch _ { no_doses }
  spec is_exact = exact.lime >= 0.0 and exact.acid >= 0.0
  claim if succeeds and result is :reached(plan) and is_exact {
    identical(plan.doses, needed_doses(equilibria, raw, target))
  }

  claim if succeeds and result is :negative_dose(needed) {
    identical(needed, needed_doses(equilibria, raw, target))
  }

  // A refusal always has an obstacle to name.
  claim if succeeds and result is :negative_dose(needed) { needed.lime < 0.0 or needed.acid < 0.0 }
  claim (succeeds and result is :no_carbonate) == (raw.totals.carbonate == 0.0)

  // Lime is only blamed if the index at the target pH is too high without any.
  claim if succeeds and result is :negative_dose(needed) and needed.lime < 0.0 {
    Trial(equilibria, raw, target.ph, raw.totals.calcium).saturation_index > target.saturation_index
  }

  // Acid is only blamed if, without any, even too much calcium can't hold the pH up to the target.
  claim if succeeds and result is :negative_dose(needed) and needed.acid < 0.0 {
    any calcium: F64 {
      Trial(equilibria, raw, target.ph, calcium).saturation_index > target.saturation_index
        and Trial(equilibria, raw, target.ph, calcium).net_charge < 0.0
    }
  }

  // Water that's already within 5e-7 of both targets is never blamed on a chemical, and gets no
  // doses unless they're the exact ones.
  spec is_within_half_tolerance = (raw.ph - target.ph).abs() <= 5e-7
    and (raw.saturation_index - target.saturation_index).abs() <= 5e-7
  claim if succeeds and is_within_half_tolerance { result is not :negative_dose(_) }
  claim if succeeds and result is :reached(plan) and is_within_half_tolerance and not is_exact {
    plan.doses.lime == 0.0 and plan.doses.acid == 0.0
  }

  // A lower pH and a higher index are easier to reach. A refusal stands even if both targets are
  // eased by 5e-7 or more: lime or acid is still an obstacle, as above.
  claim if succeeds and result is :negative_dose(_) {
    any ease: F64 {
      ease >= 5e-7 and any calcium: F64 {
        Trial(equilibria, raw, target.ph - ease, calcium) returns trial
          and trial.saturation_index > target.saturation_index + ease
          and (identical(calcium, raw.totals.calcium) or trial.net_charge < 0.0)
      }
    }
  }

  if raw.totals.carbonate == 0.0 { return :no_carbonate }
  wanted = target.as_ranges()
  needed = needed_doses(equilibria, raw, target)
  if needed.lime < 0.0 or needed.acid < 0.0 {
    is_close_enough = wanted.admit(raw, reach)
    if not is_close_enough and is_out_of_reach(equilibria, raw, target) {
      if not is_fair_refusal(equilibria, raw, target, needed) { fail BeyondPrecision {} }
      return :negative_dose(needed)
    }

    doses = if is_close_enough {
      no_doses
    } else {
      nearest_doses(equilibria, raw.without_bystanders(), target)
    }

    return :reached(confirmed_plan(equilibria, raw, wanted, doses, :nearest_to_numbers))
  }

  :reached(confirmed_plan(equilibria, raw, wanted, needed, :exact_for_numbers))
}
