{
  "analysis": {
    "ph": 7.2,
    "calcium_mol_per_l": 0.0004,
    "total_carbonate_mol_per_l": 0.0012,
    "other_ions": [
      {"name": "sodium", "charge": 1, "mol_per_l": 0.0005},
      {"name": "magnesium", "charge": 2, "mol_per_l": 0.0002},
      {"name": "chloride", "charge": -1, "mol_per_l": 0.0003},
      {"name": "sulfate", "charge": -2, "mol_per_l": 0.00015}
    ]
  },
  "target": {"ph": {"min": 7.5, "max": 8.5}, "saturation_index": {"min": 0, "max": 0.3}},
  "constants": {"pk1": 6.35, "pk2": 10.33, "pkw": 14.0, "pksp": 8.48},
  "activity_coefficients": {
    "hydrogen": 0.95,
    "hydroxide": 0.94,
    "carbonic_acid": 1.0,
    "bicarbonate": 0.94,
    "carbonate": 0.79,
    "calcium": 0.8
  }
}
