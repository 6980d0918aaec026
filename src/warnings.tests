const example: [u8] = embed "../examples/soft-water.json"

// Each field that can get a warning, with its text in the example, its limit and the next float.
const limits: List<(Text, Text, Text, Text)> = [
  ("calcium_mol_per_l", "0.0004", "0.05", "0.05000000000000001"),
  ("total_carbonate_mol_per_l", "0.0012", "0.05", "0.05000000000000001"),
  ("pk1", "6.35", "1", "0.9999999999999999"),
  ("pk2", "10.33", "1", "0.9999999999999999"),
  ("pkw", "14.0", "1", "0.9999999999999999"),
  ("pksp", "8.48", "1", "0.9999999999999999"),
  ("activity_coefficients.hydrogen", "0.95", "2", "2.0000000000000004"),
  ("activity_coefficients.hydroxide", "0.94", "2", "2.0000000000000004"),
  ("activity_coefficients.carbonic_acid", "1.0", "2", "2.0000000000000004"),
  ("activity_coefficients.bicarbonate", "0.94", "2", "2.0000000000000004"),
  ("activity_coefficients.carbonate", "0.79", "2", "2.0000000000000004"),
  ("activity_coefficients.calcium", "0.8", "2", "2.0000000000000004"),
]

test "each field that's past its limit is named, in order, and none that's at its limit" (
  is_past: [Bool; 12],
) {
  var input = example.utf8_lossy(), expected = List<Text>()
  for at, (name, usual, limit, past) in limits {
    key = name.trim_prefix("activity_coefficients.")
    value = if is_past[at] { past } else { limit }
    input = input.replace("\"{key}\": {usual}", "\"{key}\": {value}")
    if is_past[at] { expected.push(name) }
  }

  expect about_input(problem.parse(input)).map(warning => "{warning.cut(' ').0}") == expected
}
