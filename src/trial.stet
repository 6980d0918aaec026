// What a water would be like if it could be held at some pH, with some amount of calcium. A refusal
// is checked by such trials, before any chemical is blamed.
import ./equilibrium { Equilibria, antilog }
import ./water { Totals, Water }

// Each doubt is how far rounding may have moved that figure.
pub data Trial { saturation_index: F64, net_charge: F64, index_doubt: F64, charge_doubt: F64 }

pub fn Trial.new(equilibria: Equilibria, water: Water, ph: F64, calcium: F64) -> Trial {
  species = equilibria.species(water.totals.carbonate, antilog(-ph))

  // Each logarithm may be off in its last bit, and each species by that power of ten.
  logs =
    equilibria.log_scale + 2.0 * ph.abs() + calcium.log10().abs() + species.carbonate.log10().abs()
  index_doubt = logs * F64.epsilon() / 2.0
  Trial {
    saturation_index: equilibria.saturation_index(calcium, species.carbonate),
    net_charge: Totals { ..water.totals, calcium }.fixed_charge() - species.alkalinity(),
    index_doubt,
    charge_doubt: index_doubt * F64(10).ln()
      * (species.gross_charge() + water.species.gross_charge()),
  }
}

pub fn Trial.surely_overshoots(self, saturation_index: F64) -> Bool {
  @saturation_index > saturation_index and @saturation_index - saturation_index > @index_doubt
}

pub fn Trial.is_surely_negative(self) -> Bool { @net_charge < 0.0 and -@net_charge > @charge_doubt }
