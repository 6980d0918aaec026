import ./analysis { Analysis }
import ./ranges
import ./samples { Position, Sample, between, equilibria, magnitude, soft_water, water_of }
import ./targets { Range }

fn stepping_for(analysis: Analysis, ph: Range, saturation_index: Range, step: Step?) -> Stepping {
  (raw, wanted) = (water_of(analysis), Ranges { ph, saturation_index })
  set_in_steps(equilibria(), raw, wanted, ranges.solve(equilibria(), raw, wanted), step)
}

test "a dose goes up to the next step, and stays if it's on one" {
  expect rounded_up(0.0, lime_micrograms_per_mol, 0.5) == 0
    and rounded_up(-0.0, lime_micrograms_per_mol, 0.5) == 0
  expect rounded_up(F64.smallest_normal(), lime_micrograms_per_mol, 0.5) == 0.5
  expect rounded_up(6.9e-5, lime_micrograms_per_mol, 0.5) == 5.5
  expect rounded_up(0.002, lime_micrograms_per_mol, 0.001) == 148.186
  expect rounded_up(0.00200000000001, lime_micrograms_per_mol, 0.001) == 148.187
  expect rounded_up(1000.0, acid_micrograms_per_eq, 100) == 36_461_000
  expect rounded_up(1e300, acid_micrograms_per_eq, 100) fails BeyondPrecision {}
}

fn is_next_step(setting: MgPerL, mg_per_l: F64, step: Step) -> Bool {
  setting % step == 0 and F64(setting - step) < mg_per_l <= F64(setting) * (1.0 + 1e-15)
}

test "doses that can't overshoot are always given in steps, with the water that they give" (
  sample: Sample,
  rise: Position,
  step: Step,
) {
  raw = water_of(sample.analysis())
  change = magnitude(-5.0, 0.0, rise)
  wanted = each(
    Ranges { ph: Range { min: raw.ph + change }, saturation_index: Range {} },
    Ranges { ph: Range {}, saturation_index: Range { max: raw.saturation_index - change } },
  )

  :reached(least) = ranges.solve(equilibria(), raw, wanted) else panic("it was refused")
  :in_steps(set) =
    set_in_steps(equilibria(), raw, wanted, :reached(least), step) else panic("it isn't in steps")
  expect is_next_step(set.lime, least.doses.lime * 74_093.0, step)
  expect is_next_step(set.acid, least.doses.acid * 36_461.0, step)

  printed = Doses { lime: F64(set.lime) / 74_093.0, acid: F64(set.acid) / 36_461.0 }
  expect set.plan.treated.ph.is_near(raw.dosed(equilibria(), printed).ph, 1e-8)
}

test "steps are given just while they leave the water within 1e-6 of both targets" {
  excess = each(-1.0e-6, 0.0, 6e-7, 9.99e-7, 1.001e-6, 0.01)
  from = Range { min: 7.5 }
  :in_steps(set) = stepping_for(soft_water, from, Range {}, 1) else panic("it isn't in steps")
  treated = set.plan.treated
  (ph, index) = each(
    (Range { ..from, max: treated.ph - excess }, Range {}),
    (from, Range { max: treated.saturation_index - excess }),
  )

  expected: Stepping = if excess < 1e-6 { :in_steps(set) } else { :off_target }
  expect stepping_for(soft_water, ph, index, 1) == expected
}

// The brine has so little buffer that a pH that's solved for can't be confirmed this near a limit.
test "water gets no step just while it's within 1e-6 of its targets" {
  analysis = each(soft_water, Analysis {
    ..soft_water,
    calcium_mol_per_l: 1.0,
    total_carbonate_mol_per_l: 1e-8,
  })

  raw = water_of(analysis)
  gap = each(0.0, 1e-9, 6e-7, 9.99e-7, 1.001e-6)
  (ph, index) = each(
    (Range { min: raw.ph + gap }, Range {}),
    (Range { max: raw.ph - gap }, Range {}),
    (Range {}, Range { min: raw.saturation_index + gap }),
    (Range {}, Range { max: raw.saturation_index - gap }),
  )

  :in_steps(set) = stepping_for(analysis, ph, index, 1) else panic("it isn't in steps")
  expect set.lime + set.acid == if gap < 1e-6 { 0 } else { 1 }
}

test "acid that's rounded up can't take the water below a min" {
  (ph, index) =
    each((Range { min: 6.9, max: 7.0 }, Range {}), (Range { max: 7.0 }, Range { min: -1.5 }))

  expect stepping_for(soft_water, ph, index, 0.1) is :in_steps(_)
  expect stepping_for(soft_water, ph, index, 10) == :off_target
}

// The dose rounded up, and then the other multiples of the step that are within 10 mg/L of it.
fn multiples_near(mg_per_l: F64, step: Step) -> List<MgPerL> {
  var multiples = List<MgPerL>(), next: MgPerL = 0
  while multiples.is_empty() or F64(next) <= mg_per_l + 10.0 {
    if F64(next) >= mg_per_l { multiples.push(next) }
    next += step
  }

  multiples
}

// This tries every pair, so it assumes nothing about how the water responds to a dose.
fn first_pair_to_land(raw: Water, wanted: Ranges, least: Doses, step: Step) -> (MgPerL, MgPerL)? {
  acids = multiples_near(least.acid * 36_461.0, step)
  for lime in multiples_near(least.lime * 74_093.0, step) {
    for acid in acids {
      doses = Doses { lime: F64(lime) / 74_093.0, acid: F64(acid) / 36_461.0 }
      if wanted.miss(raw.dosed(equilibria(), doses)) <= 1e-6 { return (lime, acid) }
    }
  }

  none
}

test "both chemicals get the pair that lands with the least lime, and then the least acid" (
  sample: Sample,
  lime: Position,
  acid: Position,
  ph_width: Position,
  index_width: Position,
) {
  step: Step = each(0.25, 1, 3.7, 15)
  raw = water_of(sample.analysis())
  least = Doses { lime: between(1.1e-6, 1e-3, lime), acid: between(1.1e-6, 2e-3, acid) }
  corner = raw.dosed(equilibria(), least)
  (ph, index) = (corner.ph, corner.saturation_index)
  wanted = Ranges {
    ph: Range { min: ph - magnitude(-3.0, 0.5, ph_width), max: ph },
    saturation_index: Range { min: index, max: index + magnitude(-3.0, 0.5, index_width) },
  }

  expected: (MgPerL, MgPerL)? = if wanted.miss(raw) <= 1e-6 {
    (0, 0)
  } else {
    first_pair_to_land(raw, wanted, least, step)
  }

  stepping =
    set_in_steps(equilibria(), raw, wanted, :reached(Plan { doses: least, treated: corner }), step)
  if stepping is :in_steps(set) {
    expect expected == (set.lime, set.acid)
  } else {
    expect stepping == :off_target
    expect expected == none
  }
}

// Only 30 mg/L of lime and 25 of acid land on these targets.
test "each dose may be up to 10 mg/L above its least, before that's rounded" {
  raw = water_of(soft_water)
  treated = raw.dosed(equilibria(), doses_of(30, 25))
  wanted = Ranges {
    ph: Range.exactly(treated.ph),
    saturation_index: Range.exactly(treated.saturation_index),
  }

  (extra_lime, extra_acid) = (each(0.5, 9.9999, 10.0001), each(0.5, 9.9999, 10.0001))
  doses = Doses { lime: (30.0 - extra_lime) / 74_093.0, acid: (25.0 - extra_acid) / 36_461.0 }
  stepping = set_in_steps(equilibria(), raw, wanted, :reached(Plan { doses, treated }), 1)
  if max(extra_lime, extra_acid) < 10.0 {
    expect stepping is :in_steps(set) and set.lime == 30 and set.acid == 25
  } else {
    expect stepping == :off_target
  }
}

test "a dose of 0 stays 0, even if some of it would land" {
  (ph, both) = each(
    (Range { min: 7.25, max: 7.3 }, doses_of(9, 8)),
    (Range { min: 7.12, max: 7.199 }, doses_of(1, 1)),
  )

  wanted = Ranges { ph, saturation_index: Range {} }
  expect wanted.miss(water_of(soft_water).dosed(equilibria(), both)) == 0.0
  expect stepping_for(soft_water, ph, Range {}, 1) == :off_target
}

test "water with no carbonate, or no calcium, is dosed in steps" {
  analysis = each(
    Analysis { ..soft_water, total_carbonate_mol_per_l: 0.0 },
    Analysis { ..soft_water, calcium_mol_per_l: 0.0 },
  )

  :in_steps(set) = stepping_for(analysis, Range { max: 7.0 }, Range { max: 0.0 }, 5)
    else panic("it isn't in steps")
  expect set.lime == 0 and set.acid == 5 and not set.plan.treated.saturation_index.is_finite()
}

// 4.007 mg/L of acid takes this water to pH 7, where it has almost no buffer for all its calcium.
test "steps whose pH can't be confirmed are too extreme" {
  brine = Analysis {
    ph: 10.0,
    calcium_mol_per_l: 20.0,
    total_carbonate_mol_per_l: 0.0,
    other_ions: [],
  }

  expect stepping_for(brine, Range { max: 9.5 }, Range {}, 1) is :in_steps(_)
  expect stepping_for(brine, Range { max: 9.5 }, Range {}, 4.007) == :too_extreme
}

test "nothing is rounded without a step, or without doses" {
  expect stepping_for(soft_water, Range { min: 7.5 }, Range {}, none) == :not_needed
  expect stepping_for(soft_water, Range { min: 9.0 }, Range { max: -1.0 }, 1) == :not_needed
}
