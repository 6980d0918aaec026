// Inputs that the tests share.
import ./equilibrium { Coefficients, Constants }

// Calcite and fresh water at 25 C.
pub const constants = Constants { pk1: 6.35, pk2: 10.33, pkw: 14.0, pksp: 8.48 }

// These all differ, so that a test notices if two are swapped.
pub const coefficients = Coefficients {
  hydrogen: 0.93,
  hydroxide: 0.91,
  carbonic_acid: 1.01,
  bicarbonate: 0.92,
  carbonate: 0.72,
  calcium: 0.73,
}

// A generated position in a range.
pub type Step = Int where 0 <= it <= 1000

pub fn between(low: F64, high: F64, step: Step) -> F64 { low + (high - low) * F64(step) / 1000.0 }

// Spreads the steps evenly over the powers of ten from `low` to `high`.
pub fn magnitude(low: F64, high: F64, step: Step) -> F64 { F64(10).pow(between(low, high, step)) }

pub fn is_close(actual: F64, expected: F64) -> Bool {
  actual.is_near(expected, 1e-12 * expected.abs())
}
