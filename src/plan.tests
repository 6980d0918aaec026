import ./samples { equilibria, soft_water, water_of }
import ./targets { Range, Target }

fn lands(treated: Water, ranges: Ranges, source: Source) -> Bool {
  Plan { doses: no_doses, treated }.lands(equilibria(), ranges, source)
}

fn own_numbers(water: Water) -> Ranges {
  Target { ph: water.ph, saturation_index: water.saturation_index }.as_ranges()
}

test "the check rejects water that misses a target or is out of balance" {
  water = water_of(soft_water)
  (wanted, source) = (own_numbers(water), each(Source.all))
  expect lands(water, wanted, source)

  sign = each(-1.0, 1.0)
  expect not lands(Water { ..water, ph: water.ph + sign * 2e-6 }, wanted, source)
  saturation_index = Range.exactly(water.saturation_index + sign * 2e-6)
  expect not lands(water, Ranges { ..wanted, saturation_index }, source)

  var unbalanced = copy water
  unbalanced.totals.background_charge += sign * 2e-10
  expect lands(unbalanced, wanted, source) fails BeyondPrecision {}

  var wrong_inert_ion = copy water
  wrong_inert_ion.totals.inert_ion += sign * 2e-10
  expect lands(wrong_inert_ion, wanted, source) fails BeyondPrecision {}
}

test "each source of doses may miss by its own amount, and no more" {
  (source, allowed) = each(
    (Source.exact_for_numbers, 5e-7),
    (Source.nearest_to_numbers, 7e-7),
    (Source.least_for_ranges, 5e-7),
    (Source.steps, 1e-6),
  )

  water = water_of(soft_water)
  miss = allowed + each(-1e-9, 1e-9)
  wanted = Ranges { ..own_numbers(water), ph: Range.exactly(water.ph + miss) }
  expect lands(water, wanted, source) == (miss < allowed)
}

test "only ranges and steps are checked for underflow" {
  var water = water_of(soft_water)
  water.totals.inert_ion -= 2.0 * water.species.carbonate  // This keeps it in balance.
  water.species.carbonate = 1e-310

  source = each(Source.all)
  if source is :least_for_ranges | :steps {
    expect lands(water, own_numbers(water), source) fails BeyondPrecision {}
  } else {
    expect lands(water, own_numbers(water), source)
  }
}

test "only steps count the rounding of the constants' logarithms" {
  (water, source) = (water_of(soft_water), each(Source.all))
  ph = Range { min: water.ph + source.allowed_miss - 1e-10 }
  wanted = Ranges { ph, saturation_index: Range {} }
  expect lands(water, wanted, source)

  plan = Plan { doses: no_doses, treated: water }
  coarse = Equilibria { ..equilibria(), log_scale: 1e6 }
  if source is :steps {
    expect plan.lands(coarse, wanted, source) fails BeyondPrecision {}
  } else {
    expect plan.lands(coarse, wanted, source)
  }
}
