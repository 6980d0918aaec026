import ./samples { Sample, coefficients, constants, is_close, soft_water }

fn equilibria() -> Equilibria { Equilibria(constants, coefficients) }

test "an analysis with too much positive charge gets an inert anion" {
  raw = RawWater(equilibria(), soft_water)
  expect is_close(raw.analyzed.positive, 0.0017000678448757505)
  expect is_close(raw.analyzed.negative, 0.001664496432031835)
  expect raw.water.totals.inert_ion.is_near(0.001664496432031835 - 0.0017000678448757505, 1e-17)
}

test "an analysis with too much negative charge gets an inert cation" {
  raw = RawWater(equilibria(), Analysis { ..soft_water, other_ions: [] })
  expect raw.analyzed.net() < 0.0 and raw.water.totals.inert_ion == -raw.analyzed.net()
}

test "the inert ion balances any analysis, at its measured pH" (sample: Sample) {
  water = RawWater(equilibria(), sample.analysis()).water
  expect water.charges().net().abs() <= 1e-14
  expect is_close(water.ph, sample.analysis().ph)
}

test "a charge that overflows is reported" {
  analysis = Analysis { ..soft_water, calcium_mol_per_l: 1e308 }
  expect RawWater(equilibria(), analysis) fails BeyondPrecision {}
}
