// Numbers that are solved as written, but that the chemist should check. Each warning is one line.
import ./feeder { Step, Stepping, smallest_step }
import ./plan { Outcome }
import ./problem { Problem }
import ./water { Charges }

// A value that's exactly at its limit gets no warning.
const max_mol_per_l = 0.05
const min_pk = 1.0
const max_coefficient = 2.0
const max_imbalance_percent = 10.0
const max_lime_mol_per_l = 0.002

pub fn about_input(given: Problem) -> List<Text> {
  (analysis, pk, gamma) = (given.analysis, given.constants, given.activity_coefficients)
  amounts = [
    ("calcium_mol_per_l", analysis.calcium_mol_per_l),
    ("total_carbonate_mol_per_l", analysis.total_carbonate_mol_per_l),
  ]

  constants = [("pk1", pk.pk1), ("pk2", pk.pk2), ("pkw", pk.pkw), ("pksp", pk.pksp)]
  coefficients = [
    ("hydrogen", gamma.hydrogen),
    ("hydroxide", gamma.hydroxide),
    ("carbonic_acid", gamma.carbonic_acid),
    ("bicarbonate", gamma.bicarbonate),
    ("carbonate", gamma.carbonate),
    ("calcium", gamma.calcium),
  ]

  var warnings = List<Text>()
  for (name, amount) in amounts {
    if amount > max_mol_per_l {
      warnings.push("{name} is above {max_mol_per_l}. Check that it's in mol/L, and not mmol/L")
    }
  }

  for (name, constant) in constants {
    if constant < min_pk {
      warnings.push("{name} is below {min_pk}. Check that it's a pK, and not the K itself")
    }
  }

  for (name, coefficient) in coefficients {
    if coefficient > max_coefficient {
      warnings.push(
        "activity_coefficients.{name} is above {max_coefficient}. Check that it isn't a percentage"
      )
    }
  }

  warnings
}

pub fn about_imbalance(analyzed: Charges) -> List<Text> {
  if not analyzed.is_imbalance_beyond(max_imbalance_percent / 100.0) { return [] }
  [
    "the charge imbalance is beyond {max_imbalance_percent}%. Check for a missing ion or wrong units",
  ]
}

pub fn about_doses(outcome: Outcome) -> List<Text> {
  // Only lime that's given gets a warning, and not lime that a refusal mentions.
  claim result.size == if outcome is :reached(plan) and plan.doses.lime > 0.002 { 1 } else { 0 }

  if outcome is :reached(plan) and plan.doses.lime > max_lime_mol_per_l {
    return [
      "the lime dose is above {max_lime_mol_per_l} mol/L, so the activity coefficients may no "
        + "longer hold. Check them for the treated water",
    ]
  }

  []
}

pub fn about_steps(stepping: Stepping, step: Step?) -> List<Text> {
  claim result.size == if stepping is :off_target | :too_extreme { 1 } else { 0 }

  match stepping {
    :not_needed | :in_steps(_) => []
    :off_target => {
      advice = if step == smallest_step {
        "wider ranges"
      } else {
        "a smaller step, or wider ranges"
      }

      ["--step wasn't used, since the rounded doses would miss the targets. Try {advice}"]
    }
    :too_extreme => [
      "--step wasn't used, since the numbers are too extreme to confirm the rounded doses",
    ]
  }
}
