// What the chemist asks for: a pH and a saturation index, as two numbers or as two ranges.
part proofs/targets

import json { Json }
import ./equilibrium { Finite }
import ./water { Water }

pub data Target { ph: Finite, saturation_index: Finite }

// The ends count as inside, and one that's none sets no limit.
pub data Range { min: Finite? = none, max: Finite? = none }
  where is_in_order(min, max), "min is above max"

pub Range is Json { null_is_none = false }

fn is_in_order(low: F64?, high: F64?) -> Bool { not (low is some(a) and high is some(b) and a > b) }

pub fn Range.exactly(number: Finite) -> Range { Range { min: number, max: number } }

pub fn Range.is_number(self) -> Bool { @min is some(low) and @max is some(high) and low == high }

// Returns true if x is inside, or no more than `miss` outside.
fn Range.admits(self, x: F64, miss: F64) -> Bool {
  claim if miss == 0.0 and is_inside(x, self) { result }

  (if @min is some(low) { x - low >= -miss } else { true })
    and (if @max is some(high) { x - high <= miss } else { true })
}

fn Range.is_exceeded_by(self, x: F64, miss: F64) -> Bool { @max is some(high) and x - high > miss }

// How far x is outside, which is 0 if it's inside.
fn Range.miss(self, x: F64) -> F64 {
  if @min is some(low) and x < low { return low - x }
  if @max is some(high) and x > high { return x - high }
  0.0
}

pub data Ranges { ph: Range, saturation_index: Range }

pub fn Target.as_ranges(self) -> Ranges {
  Ranges { ph: Range.exactly(@ph), saturation_index: Range.exactly(@saturation_index) }
}

pub fn Ranges.admit(self, water: Water, miss: F64) -> Bool {
  @ph.admits(water.ph, miss) and @saturation_index.admits(water.saturation_index, miss)
}

// Returns true if the pH or the index is more than `miss` above its max.
pub fn Ranges.are_exceeded_by(self, water: Water, miss: F64) -> Bool {
  @ph.is_exceeded_by(water.ph, miss)
    or @saturation_index.is_exceeded_by(water.saturation_index, miss)
}

pub fn Ranges.miss(self, water: Water) -> F64 {
  max(@ph.miss(water.ph), @saturation_index.miss(water.saturation_index))
}

// If this corner takes a negative dose, so does all the rest.
pub fn Ranges.easiest_corner(self) -> Target? {
  Target { ph: try @ph.min, saturation_index: try @saturation_index.max }
}

// If this corner takes both chemicals, all the rest takes more of each.
pub fn Ranges.cheapest_corner(self) -> Target? {
  Target { ph: try @ph.max, saturation_index: try @saturation_index.min }
}
