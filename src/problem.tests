import ./inputs { Input, example }

test "the example is read" {
  problem = parse(example)
  expect problem.target == Targets { ph: :number(8.3), saturation_index: :number(0.2) }
  expect problem.analysis.other_ions[3].charge == -2
}

test "a target is a number, or a range with either end left out" {
  (text, range) = each(
    ("8.3", Range { min: 8.3, max: 8.3 }),
    (`{"min": 8.3, "max": 8.3}`, Range { min: 8.3, max: 8.3 }),
    (`{"max": 8.5, "min": -7}`, Range { min: -7.0, max: 8.5 }),
    (`{"min": 7.5}`, Range { min: 7.5 }),
    (`{"max": 8.5}`, Range { max: 8.5 }),
    (`{}`, Range {}),
  )

  expect parse(Input { target_ph: text }.json()).target.ranges()
    == Ranges { ph: range, saturation_index: Range.exactly(0.2) }
  expect parse(Input { target_index: text }.json()).target.ranges()
    == Ranges { ph: Range.exactly(8.3), saturation_index: range }
}

test "both targets are required" {
  target = each(`"ph": 8.3, `, `, "saturation_index": 0.2`)
  expect parse(example.replace(target, "")) fails json.Error { .. }
}

test "a value outside its range is rejected by name" {
  (input, path) = each(
    (Input { calcium: "-0.0004" }.json(), "analysis.calcium_mol_per_l"),
    (Input { carbonate: "1e999" }.json(), "analysis.total_carbonate_mol_per_l"),
    (Input { sodium: "-1" }.json(), "analysis.other_ions[0].mol_per_l"),
    (Input {}.json().replace(`"charge": 2`, `"charge": 2.5`), "analysis.other_ions[1].charge"),
    (Input { target_ph: `"NaN"` }.json(), "target.ph"),
    (Input { pksp: `"Infinity"` }.json(), "constants.pksp"),
    (Input { carbonate_coefficient: "0" }.json(), "activity_coefficients.carbonate"),
  )

  _ = parse(input) catch json.Error(e) {
    expect e.path == path
    return
  }

  panic("it was accepted")
}

test "a missing, unknown or repeated field is rejected" {
  replacement = each("", `"pkw": 14.0, "pk3": 1, `, `"pkw": 14.0, "pkw": 13.0, `)
  expect parse(example.replace(`"pkw": 14.0, `, replacement)) fails json.Error { .. }
}

test "an other ion that has its own field is rejected, in any letter case and amount" {
  (listed, field) = each(
    ("Calcium", "calcium_mol_per_l"),
    ("Ca", "calcium_mol_per_l"),
    ("biCarbonate", "total_carbonate_mol_per_l"),
    ("HCo3", "total_carbonate_mol_per_l"),
    ("Carbonate", "total_carbonate_mol_per_l"),
    ("Co3", "total_carbonate_mol_per_l"),
  )

  name = each(listed.lower_ascii(), listed.upper_ascii(), "{listed}")
  amount = each("0", "0.001")
  input = each(
    Input { sodium: amount }.json().replace("sodium", name),
    Input { sulfate: amount }.json().replace("sulfate", name),
  )

  _ = parse(input) catch MisplacedIon(ion) {
    expect ion == MisplacedIon { name, field }
    return
  }

  panic("it was accepted")
}

test "only whole names are rejected" {
  name = each("", "Ca2+", "Ca++", " Ca", "HCO3-", "cadmium", "calcium sulfate", "Co", "CO2")
  expect parse(example.replace("sodium", name)).analysis.other_ions[0].name == name
}

test "a truncated file is rejected" {
  expect parse(example[..each(0..example.trim_end().size)]) fails json.Error { .. }
}
