import ./samples { Sample, equilibria, water_of }

test "a trial at a water's own pH and calcium finds it as it is" (sample: Sample) {
  analysis = sample.analysis()
  water = water_of(analysis)
  trial = Trial(equilibria(), water, analysis.ph, analysis.calcium_mol_per_l)
  expect trial.saturation_index == water.saturation_index and trial.net_charge.abs() <= 1e-16

  // Its doubt is more than one rounding, and less than the 1e-13 that a dose is allowed.
  expect 1e-15 < trial.index_doubt < 2e-14
  expect 1e-15 < trial.charge_doubt / (2.0 * water.species.gross_charge()) < 5e-14
}

test "the check doesn't trust an index or a charge that's within its doubt" {
  trial = Trial { saturation_index: 1.0, net_charge: -1.0, index_doubt: 0.25, charge_doubt: 0.5 }
  expect trial.surely_overshoots(0.5) and not trial.surely_overshoots(0.75)
  expect trial.is_surely_negative() and not Trial { ..trial, net_charge: -0.5 }.is_surely_negative()
}
