// A search over the positive floats.

// Returns the least positive float that isn't too small. Positive floats are in the same order as
// their bits, so bisecting the bits needs no guess or tolerance, and ends on neighboring floats
// within 63 steps.
pub fn bisect(is_too_small: fn(F64) -> Bool) -> F64 {
  claim result > 0.0

  var low = F64.smallest_normal().bits(), high = F64.max_value().bits()
  while high - low > 1 {
    decreases high - low

    middle = low + (high - low) / 2
    if is_too_small(F64.from_bits(middle)) { low = middle } else { high = middle }
  }

  F64.from_bits(high)
}
