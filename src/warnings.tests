import ./chemicals { Doses }
import ./inputs { example }
import ./plan { Plan }
import ./samples { soft_water, water_of }

// Each field that can get a warning, with its text in the example, its limit and the next float.
const limits: List<(Text, Text, Text, Text)> = [
  ("calcium_mol_per_l", "0.0004", "0.05", "0.05000000000000001"),
  ("total_carbonate_mol_per_l", "0.0012", "0.05", "0.05000000000000001"),
  ("pk1", "6.35", "1", "0.9999999999999999"),
  ("pk2", "10.33", "1", "0.9999999999999999"),
  ("pkw", "14.0", "1", "0.9999999999999999"),
  ("pksp", "8.48", "1", "0.9999999999999999"),
  ("activity_coefficients.hydrogen", "0.95", "2", "2.0000000000000004"),
  ("activity_coefficients.hydroxide", "0.94", "2", "2.0000000000000004"),
  ("activity_coefficients.carbonic_acid", "1.0", "2", "2.0000000000000004"),
  ("activity_coefficients.bicarbonate", "0.94", "2", "2.0000000000000004"),
  ("activity_coefficients.carbonate", "0.79", "2", "2.0000000000000004"),
  ("activity_coefficients.calcium", "0.8", "2", "2.0000000000000004"),
]

test "each field that's past its limit is named, in order, and none that's at its limit" (
  is_past: [Bool; 12],
) {
  var input = example.utf8_lossy(), expected = List<Text>()
  for at, (name, usual, limit, past) in limits {
    key = name.trim_prefix("activity_coefficients.")
    value = if is_past[at] { past } else { limit }
    input = input.replace("\"{key}\": {usual}", "\"{key}\": {value}")
    if is_past[at] { expected.push(name) }
  }

  expect about_input(problem.parse(input)).map(warning => "{warning.cut(' ').0}") == expected
}

test "an imbalance gets a warning only beyond 10%, however its floats round" (size: u16) {
  (larger, is_beyond) = each((10.999, false), (11.0, false), (11.00000000001, true), (1e9, true))
  unit = F64(Int(size) + 1) * 1e-6
  (more, less) = (larger * unit, 9.0 * unit)
  analyzed =
    each(Charges { positive: more, negative: less }, Charges { positive: less, negative: more })
  expect about_imbalance(analyzed).size == if is_beyond { 1 } else { 0 }
}

test "lime gets a warning only if it's given, and above 0.002 mol/L" {
  (lime, count) = each((0.0, 0), (0.002, 0), (0.0020000000000000005, 1))
  treated = water_of(soft_water)
  expect about_doses(:reached(Plan { doses: Doses { lime, acid: 1.0 }, treated })).size == count
  expect about_doses(:negative_dose(needed: Doses { lime, acid: -1.0 })).is_empty()
}
