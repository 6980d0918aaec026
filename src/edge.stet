// What one chemical can reach, which is the edge of what any doses can.
//
// Lime alone raises both the pH and the saturation index, and acid alone lowers both. Adding both,
// to the same pH, only adds calcium. So one chemical gives the lowest index at each pH, and the
// highest pH at each index. These functions take any finite number, and don't check their answers.
import ./bisection { bisect }
import ./chemicals { Doses, no_doses, without_rounding }
import ./equilibrium { Equilibria, Species }
import ./water { Water }

// An index that's this close to the water's own differs from it only by rounding.
const index_rounding = 1e-13

// This doesn't use `antilog`, since a pH that's beyond a float just takes an infinite dose.
fn species_at(equilibria: Equilibria, raw: Water, ph: F64) -> Species {
  equilibria.species(raw.totals.carbonate, F64(10).pow(-ph))
}

pub fn doses_for_ph(equilibria: Equilibria, raw: Water, ph: F64) -> Doses {
  gain = species_at(equilibria, raw, ph).alkalinity() - raw.species.alkalinity()
  needed = without_rounding(gain, raw.species.gross_charge())
  Doses {
    lime: if needed > 0.0 { needed / 2.0 } else { 0.0 },
    acid: if needed < 0.0 { -needed } else { 0.0 },
  }
}

// Finds the dose of one chemical that brings a water's `excess` to 0. That has to be a measure that
// lime raises and acid lowers.
pub fn doses_to_cancel(equilibria: Equilibria, raw: Water, excess: fn(Water) -> F64) -> Doses {
  if excess(raw) < 0.0 {
    lime = bisect(dose => excess(raw.dosed(equilibria, Doses { lime: dose, acid: 0.0 })) < 0.0)
    Doses { lime, acid: 0.0 }
  } else {
    acid = bisect(dose => excess(raw.dosed(equilibria, Doses { lime: 0.0, acid: dose })) > 0.0)
    Doses { lime: 0.0, acid }
  }
}

// This searches the doses and not the pH, since in water with no calcium, lime that's too little to
// move the pH still sets the index.
pub fn doses_for_index(equilibria: Equilibria, raw: Water, index: F64) -> Doses {
  if raw.saturation_index.is_near(index, index_rounding) { return no_doses }
  doses_to_cancel(equilibria, raw, water => water.saturation_index - index)
}

pub fn lowest_index(equilibria: Equilibria, raw: Water, ph: F64) -> F64 {
  calcium = raw.totals.calcium + doses_for_ph(equilibria, raw, ph).lime
  equilibria.saturation_index(calcium, species_at(equilibria, raw, ph).carbonate)
}

pub fn highest_ph(equilibria: Equilibria, raw: Water, index: F64) -> F64 {
  raw.dosed(equilibria, doses_for_index(equilibria, raw, index)).ph
}
