import ./analysis { Analysis, Ion }
import ./dosing
import ./equilibrium { BeyondPrecision, Constants, Equilibria }
import ./samples { Position, between, constants, ideal_coefficients, magnitude }
import ./targets { Target }

// At pH 7, these make H+ equal OH-, and split carbonate 1 : 10 : 1, for 1 equivalent a mole.
fn round_equilibria() -> Equilibria {
  Equilibria(Constants { ..constants, pk1: 6.0, pk2: 8.0 }, ideal_coefficients)
}

fn neutral_water(calcium: F64, carbonate: F64, sodium: F64, chloride: F64) -> RawWater {
  RawWater(round_equilibria(), Analysis {
    ph: 7.0,
    calcium_mol_per_l: calcium,
    total_carbonate_mol_per_l: carbonate,
    other_ions: [
      Ion { name: "sodium", charge: 1, mol_per_l: sodium },
      Ion { name: "chloride", charge: -1, mol_per_l: chloride },
    ],
  })
}

test "an analysis that balances exactly has no inert ion, however its floats round" {
  raw = each(
    neutral_water(0.0, 0.0, 0.0, 0.0),
    neutral_water(0.0, 0.0, 0.1, 0.1),
    neutral_water(1e-4, 0.0, 1e-4, 3e-4),
    neutral_water(4e-4, 1.2e-3, 7e-4, 3e-4),
  )

  expect analysis(raw).ends_with("  0.000000e+00 eq/L (0.00%), so there is no inert ion\n")
}

test "water that's said to have no inert ion has none after treatment" {
  raw = neutral_water(4e-4, 1.2e-3, each(7e-4, 7.00000000000001e-4), 3e-4)
  solved = dosing.solve(round_equilibria(), raw.water, Target { ph: 7.0, saturation_index: 1.5 })
  expect outcome(solved).contains("Inert ion's charge  0.000000000000e+00  eq/L\n")
}

test "a slight imbalance is still reported, and carried" {
  expect analysis(neutral_water(0.0, 0.0, 1.000000000001e-3, 1e-3)).ends_with("inert anion\n")
  expect analysis(neutral_water(0.0, 0.0, 1e-3, 1.000000000001e-3)).ends_with("inert cation\n")
}

test "only a chemical whose dose is below 0 is blamed" {
  doses = [-1e-3, -5e-324, -0.0, 0.0, 5e-324, 1e-3]
  (lime, acid) = (each(0..doses.size), each(0..doses.size))
  text = outcome(:negative_dose(needed: Doses { lime: doses[lime], acid: doses[acid] }))

  (blames_lime, blames_acid) = (lime < 2, acid < 2)
  expect text.contains("Lime is an obstacle") == blames_lime
  expect text.contains("Acid is an obstacle") == blames_acid
  expect text.contains("Taking that lime out") == (blames_lime and blames_acid)
}

test "every figure in the report is finite, however large or small the amounts" (
  calcium: Position,
  carbonate: Position,
  sodium: Position,
  ph: Position,
) {
  amounts = [calcium, carbonate, sodium].map(position => magnitude(-307.0, 307.0, position))
  target = Target { ph: between(-1.0, 15.0, ph), saturation_index: 0.0 }
  raw = neutral_water(amounts[0], amounts[1], amounts[2], 0.0) catch BeyondPrecision(_) { return }
  var report = analysis(raw)
  report += outcome(dosing.solve(round_equilibria(), raw.water, target)) catch BeyondPrecision(_) {
    ""
  }

  expect not report.lower_ascii().contains("inf") and not report.lower_ascii().contains("nan")
}

test "a line that can't be reached is left out, and the heading goes with the last" {
  pair = Target { ph: 8.3, saturation_index: -0.0 }
  expect reachable(WayOut {}) == ""
  expect reachable(WayOut { lowest_index: pair })
    == "\nWhat can be reached\n  At pH 8.300000, the lowest index is 0.000000\n"
  expect reachable(WayOut { highest_ph: pair })
    == "\nWhat can be reached\n  At index 0.000000, the highest pH is 8.300000\n"
}

test "a figure that's rounded to six decimals reads back from the report as it was" (
  position: Position,
) {
  figure = (each(-1.0, 1.0) * magnitude(-7.0, 6.5, position)).round_to(6)
  expect fixed(figure).to_float() == figure
}

test fixed {
  -0.0    => "0.000000"
  -1e-15  => "0.000000"
  -4.9e-7 => "0.000000"
  -5.1e-7 => "-0.000001"
  5.1e-7  => "0.000001"
}
