// Inputs that the tests share.
import ./analysis { Analysis, Ion }
import ./equilibrium { Coefficients, Constants, Equilibria }
import ./water { RawWater, Water }

// Calcite and fresh water at 25 C.
pub const constants = Constants { pk1: 6.35, pk2: 10.33, pkw: 14.0, pksp: 8.48 }

// These all differ, so that a test notices if two are swapped.
pub const coefficients = Coefficients {
  hydrogen: 0.93,
  hydroxide: 0.91,
  carbonic_acid: 1.01,
  bicarbonate: 0.92,
  carbonate: 0.72,
  calcium: 0.73,
}

pub const ideal_coefficients = Coefficients {
  hydrogen: 1.0,
  hydroxide: 1.0,
  carbonic_acid: 1.0,
  bicarbonate: 1.0,
  carbonate: 1.0,
  calcium: 1.0,
}

pub const soft_water = Analysis {
  ph: 7.2,
  calcium_mol_per_l: 4e-4,
  total_carbonate_mol_per_l: 1.2e-3,
  other_ions: [
    Ion { name: "sodium", charge: 1, mol_per_l: 5e-4 },
    Ion { name: "magnesium", charge: 2, mol_per_l: 2e-4 },
    Ion { name: "chloride", charge: -1, mol_per_l: 3e-4 },
    Ion { name: "sulfate", charge: -2, mol_per_l: 1.5e-4 },
  ],
}

pub fn equilibria() -> Equilibria { Equilibria(constants, coefficients) }
pub fn water_of(analysis: Analysis) -> Water { RawWater(equilibria(), analysis).water }

// A generated position in a range.
pub type Position = Int where 0 <= it <= 1000

pub fn between(low: F64, high: F64, position: Position) -> F64 {
  low + (high - low) * F64(position) / 1000.0
}

// Spreads the positions evenly over the powers of ten from `low` to `high`.
pub fn magnitude(low: F64, high: F64, position: Position) -> F64 {
  F64(10).pow(between(low, high, position))
}

pub fn is_close(actual: F64, expected: F64) -> Bool {
  actual.is_near(expected, 1e-12 * expected.abs())
}

// A generated water, from nearly pure to brine, whose analysis is seldom balanced.
pub data Sample {
  ph: Position,
  calcium: Position,
  carbonate: Position,
  sodium: Position,
  sulfate: Position,
}

pub fn Sample.analysis(self) -> Analysis {
  Analysis {
    ph: between(2.0, 12.0, @ph),
    calcium_mol_per_l: magnitude(-7.0, -1.0, @calcium),
    total_carbonate_mol_per_l: magnitude(-7.0, -1.0, @carbonate),
    other_ions: [
      Ion { name: "sodium", charge: 1, mol_per_l: magnitude(-6.0, 0.5, @sodium) },
      Ion { name: "sulfate", charge: -2, mol_per_l: magnitude(-6.0, 0.0, @sulfate) },
    ],
  }
}
