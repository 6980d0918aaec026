// Amounts of the two chemicals, which are lime and a strong acid.

pub const lime_mg_per_mol = 74_093.0  // Ca(OH)2
pub const acid_mg_per_eq = 36_461.0   // HCl

// A dose is a difference of larger amounts. Below this fraction of them, it's only rounding.
const rounding_fraction = 1e-13

// A dose per liter: lime in moles of Ca(OH)2, and strong acid in equivalents.
pub data Doses { lime: F64, acid: F64 }

pub const no_doses = Doses { lime: 0.0, acid: 0.0 }

// Without this, a target that takes exactly no dose would be refused whenever it rounded down.
pub fn without_rounding(dose: F64, scale: F64) -> F64 {
  claim identical(result, if dose.abs() <= 1e-13 * scale { 0.0 } else { dose })

  if dose.abs() <= rounding_fraction * scale { 0.0 } else { dose }
}
