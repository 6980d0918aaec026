// What the claims mean by being in a range.
part of targets

pub spec fn is_inside(x: F64, range: Range) -> Bool {
  (range.min is none or range.min is some(low) and low <= x)
    and (range.max is none or range.max is some(high) and x <= high)
}

pub spec fn is_nearly_inside(x: F64, range: Range) -> Bool {
  (range.min is none or range.min is some(low) and x - low >= -1e-6)
    and (range.max is none or range.max is some(high) and x - high <= 1e-6)
}
