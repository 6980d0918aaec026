import ./analysis { Analysis }
import ./samples { Position, Sample, equilibria, magnitude, soft_water, water_of }

test "the pH or the index that one chemical reaches gives back its dose, and the other figure" (
  sample: Sample,
  position: Position,
  is_lime: Bool,
) {
  water = water_of(sample.analysis())
  dose = magnitude(-8.0, -1.0, position)
  doses = if is_lime { Doses { lime: dose, acid: 0.0 } } else { Doses { lime: 0.0, acid: dose } }
  goal = water.dosed(equilibria(), doses)

  for found in [
    doses_for_ph(equilibria(), water, goal.ph),
    doses_for_index(equilibria(), water, goal.saturation_index),
  ] {
    expect found.lime.is_near(doses.lime, 1e-13) and found.acid.is_near(doses.acid, 1e-13)
    expect min(found.lime, found.acid) == 0.0
  }

  expect lowest_index(equilibria(), water, goal.ph).is_near(goal.saturation_index, 1e-8)
  expect highest_ph(equilibria(), water, goal.saturation_index).is_near(goal.ph, 1e-8)
}

test "both chemicals together reach no lower index and no higher pH" (
  sample: Sample,
  lime: Position,
  acid: Position,
) {
  water = water_of(sample.analysis())
  doses = Doses { lime: magnitude(-8.0, -1.0, lime), acid: magnitude(-8.0, -1.0, acid) }
  goal = water.dosed(equilibria(), doses)
  expect lowest_index(equilibria(), water, goal.ph) < goal.saturation_index
  expect highest_ph(equilibria(), water, goal.saturation_index) > goal.ph
}

test "a water's own pH and index take no dose, even if they're off by rounding" (sample: Sample) {
  analysis = sample.analysis()
  water = water_of(analysis)
  rounding = each(-4e-15, 0.0, 4e-15)
  expect doses_for_ph(equilibria(), water, analysis.ph + rounding) == no_doses
  expect doses_for_index(equilibria(), water, water.saturation_index + rounding) == no_doses
}

test "with no calcium, lime that's too little to move the pH still sets the index" {
  water = water_of(Analysis { ..soft_water, calcium_mol_per_l: 0.0 })
  doses = doses_for_index(equilibria(), water, -30.0)
  expect water.dosed(equilibria(), doses).saturation_index.is_near(-30.0, 1e-13)
  expect highest_ph(equilibria(), water, -30.0).is_near(7.2, 1e-13)
}

test "a pH that's beyond a float has an infinite index" {
  expect lowest_index(equilibria(), water_of(soft_water), 400.0) == F64.infinity()
  expect lowest_index(equilibria(), water_of(soft_water), -400.0) == -F64.infinity()
}
