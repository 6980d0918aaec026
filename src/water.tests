import ./samples {
  Position, Sample, constants, equilibria, ideal_coefficients, is_close, magnitude, soft_water,
  water_of,
}
import ./trial { Trial }

test "an analysis with too much positive charge gets an inert anion" {
  raw = RawWater(equilibria(), soft_water)
  expect is_close(raw.analyzed.positive, 0.0017000678448757505)
  expect is_close(raw.analyzed.negative, 0.001664496432031835)
  expect raw.water.totals.inert_ion.is_near(0.001664496432031835 - 0.0017000678448757505, 1e-17)
}

test "an analysis with too much negative charge gets an inert cation" {
  raw = RawWater(equilibria(), Analysis { ..soft_water, other_ions: [] })
  expect raw.analyzed.net() < 0.0 and is_close(raw.water.totals.inert_ion, -raw.analyzed.net())
}

test "the inert ion balances any analysis, at its measured pH" (sample: Sample) {
  water = water_of(sample.analysis())
  expect water.charges().net().abs() <= 1e-14
  expect is_close(water.ph, sample.analysis().ph)
}

test "each ion is counted once, on its own side, with its own charge" {
  inert_ion = each(-1.0, 1.0)
  water = Water {
    totals: Totals {
      calcium: 10.0,
      carbonate: 7.0,
      other_ions: Charges { positive: 100.0, negative: 10.0 },
      inert_ion,
      background_charge: 7.0,
      acid_anion: 100.0,
    },
    ph: 7.0,
    saturation_index: 7.0,
    species: Species {
      hydrogen: 1000.0,
      hydroxide: 1000.0,
      carbonic_acid: 7.0,
      bicarbonate: 10_000.0,
      carbonate: 100_000.0,
    },
  }

  expect water.charges()
    == if inert_ion > 0.0 {
      Charges { positive: 1121.0, negative: 211_110.0 }
    } else {
      Charges { positive: 1120.0, negative: 211_111.0 }
    }
}

// Whole amounts are summed without rounding, so the answer is exact.
test "the other ions are each counted once, with their own charge" (ions: List<(i8, u16)>) {
  charges =
    charges_of(ions.map(((charge, amount)) => Ion { name: "", charge, mol_per_l: F64(amount) }))
  expect charges.positive == F64(ions.sum(((charge, amount)) => max(Int(charge), 0) * amount))
  expect charges.negative == F64(ions.sum(((charge, amount)) => max(-Int(charge), 0) * amount))
}

test "charges that are too large to show 1e-10 aren't called balanced" {
  expect Charges { positive: 4000.0, negative: 4000.0 }.surely_balance(1e-10)
  expect not Charges { positive: 6000.0, negative: 6000.0 }.surely_balance(1e-10)
}

test "a pH isn't sure if rounding could hide the change of sign on either side" {
  water = water_of(soft_water)
  expect water.has_sure_ph(equilibria(), 1e-7)

  // This leaves 1e-17 eq/L at one end of the margin, where rounding may be 2e-17.
  side = each(-1.0, 1.0)
  edge = Trial(equilibria(), water, water.ph - side * 1e-7, water.totals.calcium).net_charge
  var shifted = copy water
  shifted.totals.background_charge -= edge - side * 1e-17
  expect not shifted.has_sure_ph(equilibria(), 1e-7)
}

test "a negative amount can't make up a balance" {
  var water = water_of(soft_water)
  expect water.is_in_balance(1e-10)
  water.totals.acid_anion -= 1e-4
  water.species.bicarbonate += 1e-4
  expect not water.is_in_balance(1e-10)
}

test "only an imbalance within 1e-14 of the charges is rounding" {
  sign = each(-1.0, 1.0)
  expect Charges { positive: 0.5 + sign * 0.9e-14, negative: 0.5 }.imbalance() == 0.0
  expect Charges { positive: 0.5 + sign * 1.1e-14, negative: 0.5 }.imbalance() * sign > 1e-14
}

test "a charge that overflows is reported" {
  analysis = Analysis { ..soft_water, calcium_mol_per_l: 1e308 }
  expect RawWater(equilibria(), analysis) fails BeyondPrecision {}
}

test "an index that underflows is reported, and isn't shown as minus infinity" {
  analysis = each(
    Analysis { ..soft_water, ph: -160.0 },
    Analysis { ..soft_water, total_carbonate_mol_per_l: 1e-320 },
  )
  expect RawWater(equilibria(), analysis) fails BeyondPrecision {}
  expect RawWater(equilibria(), Analysis { ..analysis, calcium_mol_per_l: 0.0 }) succeeds
}

test "with no doses, solving forward gives back the measured pH" (sample: Sample) {
  water = water_of(sample.analysis())
  expect water.dosed(equilibria(), Doses { lime: 0.0, acid: 0.0 }).ph.is_near(water.ph, 1e-8)
}

test "pure water takes the textbook pH of a strong acid or base" {
  ideal = Equilibria(constants, ideal_coefficients)
  pure = RawWater(ideal, Analysis {
    ph: 7.0,
    calcium_mol_per_l: 0.0,
    total_carbonate_mol_per_l: 0.0,
    other_ions: [],
  }).water

  expect pure.dosed(ideal, Doses { lime: 0.0, acid: 1e-2 }).ph.is_near(2.0, 1e-9)
  expect pure.dosed(ideal, Doses { lime: 5e-3, acid: 0.0 }).ph.is_near(12.0, 1e-9)
  expect pure.dosed(ideal, Doses { lime: 5e-3, acid: 1e-2 }).ph.is_near(7.0, 1e-9)
  expect pure.dosed(ideal, Doses { lime: 0.0, acid: 1e-8 }).ph.is_near(6.9783, 1e-4)
}

test "lime raises the pH, acid lowers it, and the charges balance" (
  sample: Sample,
  position: Position,
) {
  water = water_of(sample.analysis())
  dose = magnitude(-8.0, 0.0, position)
  limed = water.dosed(equilibria(), Doses { lime: dose, acid: 0.0 })
  acidified = water.dosed(equilibria(), Doses { lime: 0.0, acid: dose })
  expect acidified.ph < water.ph < limed.ph
  expect limed.charges().net().abs() <= 1e-14 and acidified.charges().net().abs() <= 1e-14
}

test "a brine's other ions don't blur the pH that's solved for" {
  analysis = Sample { ph: 500, calcium: 0, carbonate: 0, sodium: 1000, sulfate: 1000 }.analysis()
  water = water_of(analysis)
  expect water.dosed(equilibria(), Doses { lime: 0.0, acid: 0.0 }).ph.is_near(7.0, 1e-14)
}
