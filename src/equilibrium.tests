import ./samples { Position, between, coefficients, constants, is_close, magnitude }

test "the species obey each law of mass action, and add up" (
  ph_position: Position,
  total_position: Position,
) {
  h = antilog(-between(-1.0, 15.0, ph_position))
  total = magnitude(-9.0, 0.0, total_position)
  species = Equilibria(constants, coefficients).species(total, h)

  carbonic_acid = 1.01 * species.carbonic_acid
  bicarbonate = 0.92 * species.bicarbonate
  carbonate = 0.72 * species.carbonate
  expect is_close(0.93 * species.hydrogen, h)
  expect is_close(h * 0.91 * species.hydroxide, 1e-14)
  expect is_close((h * bicarbonate / carbonic_acid).log10(), -6.35)
  expect is_close((h * carbonate / bicarbonate).log10(), -10.33)
  expect is_close(species.carbonic_acid + species.bicarbonate + species.carbonate, total)
}

test "the saturation index compares activities with the solubility product" {
  equilibria = Equilibria(constants, coefficients)
  index = (0.73 * 2e-3 * 0.72 * 1e-5 / antilog(-8.48)).log10()
  expect is_close(equilibria.saturation_index(2e-3, 1e-5), index)
  expect is_close(equilibria.calcium_for(index, 1e-5), 2e-3)
  expect equilibria.saturation_index(0.0, 1e-5) == -F64.infinity()
}

test "all carbonate takes one form at the ends of a float's range" {
  equilibria = Equilibria(constants, coefficients)
  acidic = equilibria.species(1e-3, 1e305)
  basic = equilibria.species(1e-3, 1e-305)
  expect acidic.carbonic_acid == 1e-3 and acidic.carbonate == 0.0
  expect basic.carbonate == 1e-3 and basic.carbonic_acid == 0.0
}

test "a constant that a float can't hold is reported" {
  pk1 = each(-400.0, 315.0, 400.0)
  expect Equilibria(Constants { ..constants, pk1 }, coefficients) fails BeyondPrecision {}
}
