// Water at equilibrium, and its balance of charge. Concentrations are in mol/L and charges in eq/L.
part proofs/water

import math
import ./analysis { Analysis, Ion }
import ./bisection { bisect }
import ./chemicals { Doses }
import ./equilibrium { BeyondPrecision, Equilibria, Species, antilog, full_precision }

// How far rounding may have moved a net charge, as a fraction of the charges that were summed.
const charge_rounding = 1e-14

// Amounts of positive and negative charge. Neither is below 0.
pub data Charges { positive: F64, negative: F64 }

pub fn Charges.net(self) -> F64 { @positive - @negative }
pub fn Charges.gross(self) -> F64 { @positive + @negative }

// The net charge, or 0 if it's no more than rounding, as it is for 0.1 + 0.2 against 0.3.
pub fn Charges.imbalance(self) -> F64 {
  // No imbalance is made up, and none that's real is hidden.
  spec is_finite = @gross().is_finite() and @positive >= 0.0 and @negative >= 0.0
  claim if is_finite { result == 0.0 or result == @positive - @negative }
  claim if is_finite {
    (result == 0.0) == ((@positive - @negative).abs() <= 1e-14 * (@positive + @negative))
  }

  if @net().abs() <= charge_rounding * @gross() { 0.0 } else { @net() }
}

// Rounding alone doesn't take an imbalance beyond a share of the charges that it's exactly at.
pub fn Charges.is_imbalance_beyond(self, share: F64) -> Bool {
  @net().abs() > (share + charge_rounding) * @gross()
}

// Huge charges can round to the same float while they differ by more than the tolerance.
fn Charges.surely_balance(self, tolerance: F64) -> Bool {
  claim if result and tolerance <= 1.0 { @net().abs() <= tolerance }

  @net().abs() + charge_rounding * @gross().abs() <= tolerance
}

// The amounts that stay the same whatever the pH, since no gas escapes and no solid forms.
pub data Totals {
  calcium: F64,
  carbonate: F64,
  other_ions: Charges,
  inert_ion: F64,  // The signed charge that makes up for the analysis's imbalance.
  // The net charge of the other ions and the inert ion together. It's whatever balances the rest at
  // the measured pH, and isn't worked out from those ions, so that the rounding of a brine's large
  // amounts can't move the pH.
  background_charge: F64,
  acid_anion: F64,
}

// The net charge that doesn't depend on pH. In balanced water, it equals the alkalinity.
pub fn Totals.fixed_charge(self) -> F64 { 2.0 * @calcium + @background_charge - @acid_anion }

pub data Water { totals: Totals, ph: F64, saturation_index: F64, species: Species }

fn Water.new(equilibria: Equilibria, totals: Totals, hydrogen_activity: F64) -> Water {
  species = equilibria.species(totals.carbonate, hydrogen_activity)
  Water {
    totals,
    ph: -hydrogen_activity.log10(),
    saturation_index: equilibria.saturation_index(totals.calcium, species.carbonate),
    species,
  }
}

// If Ca++ or CO3-- underflowed, the index would be wrong, or read as if the water had none.
pub fn Water.check_index(self) {
  if @totals.calcium > 0.0 and @totals.carbonate > 0.0 {
    _ = full_precision(@totals.calcium)
    _ = full_precision(@species.carbonate)
  }
}

// Leaves out the other ions and the inert ion, so that they can have no say in a search. Their net
// charge stays, as the background, so doses give the same pH and index.
pub fn Water.without_bystanders(self) -> Water {
  other_ions = Charges { positive: 0.0, negative: 0.0 }
  Water { ..self, totals: Totals { ..@totals, other_ions, inert_ion: 0.0 } }
}

// Returns true if no ion's amount is negative or over a million moles a liter. Floats couldn't show
// a balance of 1e-10 eq/L at a hundredth of that.
fn Water.has_sound_amounts(self) -> Bool {
  is_sound(@totals.calcium)
    and is_sound(@species.hydrogen)
    and is_sound(@species.hydroxide)
    and is_sound(@species.bicarbonate)
    and is_sound(@species.carbonate)
    and is_sound(@totals.acid_anion)
    and is_sound(@totals.other_ions.positive)
    and is_sound(@totals.other_ions.negative)
    and is_sound(@totals.inert_ion.abs())
}

fn is_sound(amount: F64) -> Bool { 0.0 <= amount <= 1e6 }

pub fn Water.charges(self) -> Charges {
  // Each ion is counted once, with its own charge, to within rounding.
  spec rounding = 4e-15 * result.gross() + 1e-30
  claim if @has_sound_amounts() { (result.net() - @net_charge()).abs() <= rounding }
  claim if @has_sound_amounts() { (result.gross() - @gross_charge()).abs() <= rounding }

  Charges {
    positive: @species.hydrogen
      + 2.0 * @totals.calcium
      + @totals.other_ions.positive
      + max(@totals.inert_ion, 0.0),
    negative: @species.hydroxide
      + @species.bicarbonate
      + 2.0 * @species.carbonate
      + @totals.other_ions.negative
      + @totals.acid_anion
      + max(-@totals.inert_ion, 0.0),
  }
}

pub fn Water.is_in_balance(self, tolerance: F64) -> Bool {
  claim if result and tolerance == 1e-10 { @net_charge().abs() <= 1e-10 }

  @has_sound_amounts() and @charges().surely_balance(tolerance)
}

// The sums are exact, so that their rounding doesn't grow with the length of the list.
fn charges_of(ions: [Ion]) -> Charges {
  var positive = math.ExactSum.new(), negative = math.ExactSum.new()
  for ion in ions {
    charge = F64(ion.charge)
    if charge > 0.0 {
      positive.add_product(charge, ion.mol_per_l)
    } else {
      negative.add_product(-charge, ion.mol_per_l)
    }
  }

  Charges { positive: positive.value(), negative: negative.value() }
}

// The water before treatment, and the charges that its analysis accounted for.
pub type RawWater { pub readonly water: Water, pub readonly analyzed: Charges }
  // The inert ion cancels exactly the imbalance that's reported.
  claim @water.totals.inert_ion == -@analyzed.imbalance()

// Takes the measured pH as right, and adds an inert ion to make up for any imbalance.
pub fn RawWater.new(equilibria: Equilibria, analysis: Analysis) -> RawWater {
  // The calcium, the carbonate and the species come from the analysis, whatever its other ions.
  claim if succeeds {
    identical(result.water.totals.calcium, analysis.calcium_mol_per_l)
      and identical(result.water.totals.carbonate, analysis.total_carbonate_mol_per_l)
      and identical(
        result.water.species,
        equilibria.species(analysis.total_carbonate_mol_per_l, antilog(-analysis.ph)),
      )
  }

  // So does the pH. The water has no acid yet.
  claim if succeeds {
    identical(result.water.ph, -antilog(-analysis.ph).log10())
      and result.water.totals.acid_anion == 0.0
  }

  // The imbalance is that of this same water without its inert ion.
  claim if succeeds {
    identical(
      result.analyzed,
      Water { ..result.water, totals: Totals { ..result.water.totals, inert_ion: 0.0 } }.charges(),
    )
  }

  (calcium, carbonate) = (analysis.calcium_mol_per_l, analysis.total_carbonate_mol_per_l)
  hydrogen_activity = antilog(-analysis.ph)
  alkalinity = equilibria.species(carbonate, hydrogen_activity).alkalinity()
  totals = Totals {
    calcium,
    carbonate,
    other_ions: charges_of(analysis.other_ions),
    inert_ion: 0.0,  // The analysis's own charges are added up without it.
    background_charge: alkalinity - 2.0 * calcium,
    acid_anion: 0.0,
  }

  var water = Water(equilibria, totals, hydrogen_activity)
  water.check_index()

  analyzed = water.charges()
  if not analyzed.gross().is_finite() { fail BeyondPrecision {} }
  water.totals.inert_ion = 0.0 - analyzed.imbalance()  // A minus sign alone would make 0 into -0.
  RawWater { water, analyzed }
}

// Solves forward: adds the doses, and finds the pH at which the charges balance.
pub fn Water.dosed(self, equilibria: Equilibria, doses: Doses) -> Water {
  // Treatment adds only what's dosed, and the inert ion is carried through it.
  claim identical(result.totals.calcium, @totals.calcium + doses.lime)
  claim identical(result.totals.acid_anion, @totals.acid_anion + doses.acid)
  claim identical(result.totals.carbonate, @totals.carbonate)
  claim identical(result.totals.other_ions, @totals.other_ions)
  claim identical(result.totals.inert_ion, @totals.inert_ion)

  // The pH, the species and the index all describe this one water.
  claim any activity: F64 {
    identical(result.ph, -activity.log10())
      and identical(result.species, equilibria.species(@totals.carbonate, activity))
  }

  claim identical(
    result.saturation_index,
    equilibria.saturation_index(result.totals.calcium, result.species.carbonate),
  )

  // The hydroxide of lime and the hydrogen of acid aren't totals. They follow from the balance.
  totals = Totals {
    ..@totals,
    calcium: @totals.calcium + doses.lime,
    acid_anion: @totals.acid_anion + doses.acid,
  }

  Water(equilibria, totals, balancing_activity(equilibria, totals.carbonate, totals.fixed_charge()))
}

fn net_charge_at(
  equilibria: Equilibria,
  carbonate: F64,
  fixed_charge: F64,
  hydrogen_activity: F64,
) -> F64 {
  fixed_charge - equilibria.species(carbonate, hydrogen_activity).alkalinity()
}

// Net charge rises with the activity of hydrogen ions, so it crosses zero once.
fn balancing_activity(equilibria: Equilibria, carbonate: F64, fixed_charge: F64) -> F64 {
  bisect(activity => net_charge_at(equilibria, carbonate, fixed_charge, activity) < 0.0)
}

// Returns true if the net charge changes sign within `margin` of this water's pH, by more than
// rounding could account for. That fails when huge doses leave the water with almost no buffer.
pub fn Water.has_sure_ph(self, equilibria: Equilibria, margin: F64) -> Bool {
  fixed = 2.0 * @totals.calcium + @totals.background_charge.abs() + @totals.acid_anion
  doubt = charge_rounding * (fixed + @species.gross_charge())
  net_charge_at(equilibria, @totals.carbonate, @totals.fixed_charge(), antilog(margin - @ph))
      > doubt
    and net_charge_at(equilibria, @totals.carbonate, @totals.fixed_charge(), antilog(-margin - @ph))
      < -doubt
}
