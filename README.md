# limedose

Calculates the doses of lime and strong acid that bring water to a target pH and calcium carbonate
saturation index, or says which chemical makes that impossible.

    stet build -o tmp/limedose
    tmp/limedose examples/soft-water.json

The [report](examples/soft-water.txt) begins like this, and goes on to list the treated water's ions.

    Water as analyzed
      pH                7.200000
      Saturation index  -1.147024
      Charge imbalance  3.951258e-05 eq/L (1.18%), carried as an inert anion

    Doses
      Lime  2.3665433144081418e-04 mol/L (17.534 mg/L as Ca(OH)2)
      Acid  3.3102383798745379e-04 eq/L (12.069 mg/L as HCl)

    Treated water, solved forward from the doses
      pH                8.300000
      Saturation index  0.200000

A file of `-` is standard input. The same water can't have that pH with an index of 0:

    sed 's/"saturation_index": 0.2/"saturation_index": 0/' examples/soft-water.json | tmp/limedose -

    No doses can reach these targets.
      Acid is an obstacle: it would take -1.3888137225875538e-04 eq/L (-5.064 mg/L as HCl).
        The lime that the targets allow leaves the pH too low, and acid only lowers it.

| Exit code | Meaning |
|-|-|
| 0 | The doses are in the report. |
| 1 | No doses can reach the targets, and the report says why. |
| 2 | The command line or the input is wrong. |
| 3 | The numbers are too extreme to solve accurately, as with thousands of moles per liter. |
| 4 | The report couldn't be written. |

## Input

Copy [examples/soft-water.json](examples/soft-water.json). Every field is required, and an unknown
one is an error.

| Section | Fields |
|-|-|
| `analysis` | `ph`, `calcium_mol_per_l`, `total_carbonate_mol_per_l` (CO2, H2CO3, HCO3- and CO3-- together, which isn't alkalinity) and `other_ions` |
| each of `other_ions` | `name`, a whole signed `charge`, and `mol_per_l`. These only carry charge, whatever their names, so leave out calcium and the carbonates. The list may be empty |
| `target` | `ph` and `saturation_index` |
| `constants` | `pk1` and `pk2` of carbonic acid, `pkw` of water and `pksp` of calcium carbonate. Each is -log10 of the constant in activities, such as 8.48 |
| `activity_coefficients` | `hydrogen`, `hydroxide`, `carbonic_acid`, `bicarbonate`, `carbonate` and `calcium`, each above 0 |

## Method

No gas escapes and no solid forms, so total carbonate is fixed, and the target pH sets each of its
species. The target index then sets the calcium, and so the lime. The balance of charge sets the
acid. That solution is the only one, so a negative dose in it means that no doses will do.

Your activity coefficients are used both before and after treatment. If the doses are large enough
to change the ionic strength much, they'll be less accurate.

## What's proved, checked and tested

**Proved:**
- The solver never gives a negative dose. When it refuses, a dose that it worked out is negative or
  the water has no carbonate.
- The other ions and the imbalance don't change the doses that it works out.
- Dosing adds the lime to the calcium and the acid to its anion, and leaves total carbonate, the
  other ions and the inert ion as they were.
- The ratios of the three carbonate species obey mass action to 13 digits, for pH -1 to 15, total
  carbonate of 1e-15 to 100 mol/L, and constants of 1e-15 to 1 after correction for activity.
- The solver always ends, and the program never panics.

**Checked on every run,** and proved not to be skipped: before any doses are given, the program
solves forward from them, without looking at the targets. The pH and the index must be within 1e-6
of the targets, and the charges must balance within 1e-10 eq/L. Otherwise it exits with 3.

**Only tested:**
- That the chemistry's formulas are right, including the correction for activity, the sums of
  charge, the size of the imbalance, and that the species add up to the total. test/reference.py
  checks the printed doses and obstacles against a separate model in 60-digit arithmetic.
- That reachable targets are never refused, and that ordinary water never exits with 3.
- Reading the input, and the wording and numbers of the report.
