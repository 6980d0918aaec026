// The terms that the claims about doses in steps use.
part of feeder

// Returns true if this is the least multiple of the step that covers so many micrograms a liter.
spec fn is_rounded_up(setting: MgPerL, micrograms: F64, step: Step) -> Bool {
  setting.units % step.units == 0
    and micrograms.ceil().to_int() is some(needed)
    and needed <= setting.units < needed + step.units
}

// Returns true if this is a multiple of the step, from so many micrograms a liter to 10 mg/L more.
spec fn is_higher_step(setting: MgPerL, micrograms: F64, step: Step) -> Bool {
  setting.units % step.units == 0
    and micrograms.ceil().to_int() is some(above)
    and micrograms.floor().to_int() is some(below)
    and above <= setting.units <= below + 10_000
}

// What feeders at these settings add, in mol/L of Ca(OH)2 and eq/L of HCl.
spec fn fed(lime: MgPerL, acid: MgPerL) -> Doses {
  Doses { lime: F64(lime.units) / 74_093_000.0, acid: F64(acid.units) / 36_461_000.0 }
}

// Returns true if the water is within the whole tolerance, 1e-6, of both targets.
spec fn is_on_target(water: Water, ranges: Ranges) -> Bool {
  is_nearly_inside(water.ph, ranges.ph)
    and is_nearly_inside(water.saturation_index, ranges.saturation_index)
}

spec fn rounding_misses(
  equilibria: Equilibria,
  raw: Water,
  ranges: Ranges,
  least: Doses,
  step: Step,
) -> Bool {
  rounded_up(least.lime, 74_093_000.0, step) returns lime
    and rounded_up(least.acid, 36_461_000.0, step) returns acid
    and not is_on_target(raw.dosed(equilibria, fed(lime, acid)), ranges)
}
