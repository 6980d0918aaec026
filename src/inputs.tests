// Input files for the tests. Each is examples/soft-water.json, but for the fields that it names.

pub const example: [u8] = embed "../examples/soft-water.json"

// Each value is JSON as it's typed, so that a test can give one that's wrong or beyond a float.
pub data Input {
  ph: Text = "7.2",
  calcium: Text = "0.0004",
  carbonate: Text = "0.0012",
  sodium: Text = "0.0005",
  magnesium: Text = "0.0002",
  chloride: Text = "0.0003",
  sulfate: Text = "0.00015",
  extra_ion: Text? = none,
  target_ph: Text = "8.3",
  target_index: Text = "0.2",
  pk1: Text = "6.35",
  pksp: Text = "8.48",
  carbonate_coefficient: Text = "0.79",
  calcium_coefficient: Text = "0.8",
}

// This is examples/band.json.
pub const band = Input {
  target_ph: `{"min": 7.5, "max": 8.5}`,
  target_index: `{"min": 0, "max": 0.3}`,
}

pub fn Input.json(self) -> Text {
  extra_ion = if @extra_ion is some(ion) { ", {ion}" } else { "" }
  """
    \{
      "analysis": \{
        "ph": {@ph},
        "calcium_mol_per_l": {@calcium},
        "total_carbonate_mol_per_l": {@carbonate},
        "other_ions": [
          \{"name": "sodium", "charge": 1, "mol_per_l": {@sodium}},
          \{"name": "magnesium", "charge": 2, "mol_per_l": {@magnesium}},
          \{"name": "chloride", "charge": -1, "mol_per_l": {@chloride}},
          \{"name": "sulfate", "charge": -2, "mol_per_l": {@sulfate}}{extra_ion}
        ]
      },
      "target": \{"ph": {@target_ph}, "saturation_index": {@target_index}},
      "constants": \{"pk1": {@pk1}, "pk2": 10.33, "pkw": 14.0, "pksp": {@pksp}},
      "activity_coefficients": \{
        "hydrogen": 0.95,
        "hydroxide": 0.94,
        "carbonic_acid": 1.0,
        "bicarbonate": 0.94,
        "carbonate": {@carbonate_coefficient},
        "calcium": {@calcium_coefficient}
      }
    }

    """
}

test "an input that names no field is the example" {
  expect Input {}.json() == example.utf8_lossy()
}
