// The equilibria of water, dissolved carbonate and calcium carbonate. Concentrations are in mol/L.
part proofs/equilibrium

pub type Finite = F64 where it.is_finite(), "must be a finite number"
pub type Coefficient = F64 where 0.0 < it <= F64.max_value(), "must be a finite number above 0"

// Each of these is minus the base-ten logarithm of a constant that relates activities, shown as {}.
pub data Constants {
  pk1: Finite,   // {H+} {HCO3-} / {H2CO3}
  pk2: Finite,   // {H+} {CO3--} / {HCO3-}
  pkw: Finite,   // {H+} {OH-}
  pksp: Finite,  // {Ca++} {CO3--} at saturation
}

// A species' activity is its concentration times its coefficient.
pub data Coefficients {
  hydrogen: Coefficient,
  hydroxide: Coefficient,
  carbonic_acid: Coefficient,
  bicarbonate: Coefficient,
  carbonate: Coefficient,
  calcium: Coefficient,
}

// The numbers are too large, too small or too far apart for a 64-bit float to give a sure answer.
// This says nothing about whether the chemistry has one.
pub data BeyondPrecision {}

// Passes on a positive number, unless it has overflowed or lost digits to underflow.
pub fn full_precision(x: F64) -> F64 {
  if not (F64.smallest_normal() <= x <= F64.max_value()) { fail BeyondPrecision {} }
  x
}

pub fn antilog(exponent: F64) -> F64 { full_precision(F64(10).pow(exponent)) }

// The constants with the activity coefficients folded in, so that they relate concentrations,
// shown as [], to the activity of hydrogen ions, which is what pH measures.
pub data Equilibria {
  k1: F64,       // {H+} [HCO3-] / [H2CO3]
  k2: F64,       // {H+} [CO3--] / [HCO3-]
  kw: F64,       // {H+} [OH-]
  log_ksp: F64,  // log10([Ca++] [CO3--]) at saturation
  hydrogen_coefficient: F64,
  log_scale: F64,  // The logarithms behind these, added without signs. It scales their rounding.
}

// A float holds a logarithm of this size to 1e-10, which leaves the index sure to its six decimals.
const max_log_scale = 1e6

pub fn Equilibria.new(constants: Constants, gamma: Coefficients) -> Equilibria {
  pks = [constants.pk1, constants.pk2, constants.pkw, constants.pksp]
  gammas = [gamma.hydroxide, gamma.carbonic_acid, gamma.bicarbonate, gamma.carbonate, gamma.calcium]
  log_scale = pks.sum(pk => pk.abs()) + gammas.sum(each => full_precision(each).log10().abs())
  if log_scale > max_log_scale { fail BeyondPrecision {} }

  Equilibria {
    k1: antilog(gamma.carbonic_acid.log10() - gamma.bicarbonate.log10() - constants.pk1),
    k2: antilog(gamma.bicarbonate.log10() - gamma.carbonate.log10() - constants.pk2),
    kw: antilog(-gamma.hydroxide.log10() - constants.pkw),
    log_ksp: -gamma.calcium.log10() - gamma.carbonate.log10() - constants.pksp,
    hydrogen_coefficient: full_precision(gamma.hydrogen),
    log_scale,
  }
}

// The concentrations that depend on pH. Carbonic acid includes dissolved carbon dioxide.
pub data Species {
  hydrogen: F64,
  hydroxide: F64,
  carbonic_acid: F64,
  bicarbonate: F64,
  carbonate: F64,
}

pub fn Equilibria.species(self, total_carbonate: F64, hydrogen_activity: F64) -> Species {
  // Real water is far inside these ranges.
  spec is_in_range = 1e-15 <= hydrogen_activity <= 10.0
    and 1e-15 <= @k1 <= 1.0
    and 1e-15 <= @k2 <= 1.0
    and 1e-15 <= total_carbonate <= 100.0

  // The three forms of carbonate obey the laws of mass action, and add up to the total.
  claim if is_in_range {
    agree(hydrogen_activity * result.bicarbonate, @k1 * result.carbonic_acid)
  } by {
    first_mass_action(total_carbonate, hydrogen_activity, @k1, @k2)
  }

  claim if is_in_range {
    agree(hydrogen_activity * result.carbonate, @k2 * result.bicarbonate)
  } by {
    second_mass_action(total_carbonate, hydrogen_activity, @k1, @k2)
  }

  claim if is_in_range {
    agree(result.carbonic_acid + result.bicarbonate + result.carbonate, total_carbonate)
  } by {
    forms_add_up(total_carbonate, hydrogen_activity, @k1, @k2)
  }

  // H+ has the activity that was asked for, and OH- obeys the ion product of water.
  claim if is_in_range and 0.01 <= @hydrogen_coefficient <= 100.0 {
    agree(@hydrogen_coefficient * result.hydrogen, hydrogen_activity)
  }

  claim if is_in_range and 1e-20 <= @kw <= 1.0 { agree(hydrogen_activity * result.hydroxide, @kw) }

  // Each form has its own quotient, so that a ratio that overflows makes it 0 and spoils no other.
  h = hydrogen_activity
  Species {
    hydrogen: h / @hydrogen_coefficient,
    hydroxide: @kw / h,
    carbonic_acid: total_carbonate / (1.0 + @k1 / h * (1.0 + @k2 / h)),
    bicarbonate: total_carbonate / (h / @k1 + 1.0 + @k2 / h),
    carbonate: total_carbonate / (1.0 + h / @k2 * (1.0 + h / @k1)),
  }
}

// The net negative charge of these species, in eq/L. Lime raises it, and acid lowers it.
pub fn Species.alkalinity(self) -> F64 { @bicarbonate + 2.0 * @carbonate + @hydroxide - @hydrogen }

// The same terms without their signs, which is the scale of the alkalinity's rounding.
pub fn Species.gross_charge(self) -> F64 {
  @bicarbonate + 2.0 * @carbonate + @hydroxide + @hydrogen
}

// This is minus infinity for water with no calcium or no carbonate.
pub fn Equilibria.saturation_index(self, calcium: F64, carbonate: F64) -> F64 {
  calcium.log10() + carbonate.log10() - @log_ksp
}

// Returns the calcium that gives this saturation index.
pub fn Equilibria.calcium_for(self, saturation_index: F64, carbonate: F64) -> F64 {
  antilog(saturation_index + @log_ksp - full_precision(carbonate).log10())
}
