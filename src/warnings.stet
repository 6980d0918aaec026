// Numbers that are solved as written, but that the chemist should check. Each warning is one line.
import ./problem { Problem }

// A value that's exactly at its limit gets no warning.
const max_mol_per_l = 0.05
const min_pk = 1.0
const max_coefficient = 2.0

pub fn about_input(given: Problem) -> List<Text> {
  (analysis, pk, gamma) = (given.analysis, given.constants, given.activity_coefficients)
  amounts = [
    ("calcium_mol_per_l", analysis.calcium_mol_per_l),
    ("total_carbonate_mol_per_l", analysis.total_carbonate_mol_per_l),
  ]

  constants = [("pk1", pk.pk1), ("pk2", pk.pk2), ("pkw", pk.pkw), ("pksp", pk.pksp)]
  coefficients = [
    ("hydrogen", gamma.hydrogen),
    ("hydroxide", gamma.hydroxide),
    ("carbonic_acid", gamma.carbonic_acid),
    ("bicarbonate", gamma.bicarbonate),
    ("carbonate", gamma.carbonate),
    ("calcium", gamma.calcium),
  ]

  var warnings = List<Text>()
  for (name, amount) in amounts {
    if amount > max_mol_per_l {
      warnings.push("{name} is above {max_mol_per_l}. Check that it's in mol/L, and not mmol/L")
    }
  }

  for (name, constant) in constants {
    if constant < min_pk {
      warnings.push("{name} is below {min_pk}. Check that it's a pK, and not the K itself")
    }
  }

  for (name, coefficient) in coefficients {
    if coefficient > max_coefficient {
      warnings.push(
        "activity_coefficients.{name} is above {max_coefficient}. Check that it isn't a percentage"
      )
    }
  }

  warnings
}
