# limedose

Calculates the doses of lime and strong acid that bring water to a target pH and calcium carbonate
saturation index, or says which chemical makes that impossible. Either target may be a range.

    stet build -o tmp/limedose
    tmp/limedose examples/soft-water.json

The [report](examples/soft-water.txt) begins like this, and goes on to list the treated water's ions.

    Water as analyzed
      pH                7.200000
      Saturation index  -1.147024
      Charge imbalance  3.951258e-05 eq/L (1.18%), carried as an inert anion

    Doses
      Lime  2.3665433144081418e-04 mol/L (17.534 mg/L as Ca(OH)2)
      Acid  3.3102383798745379e-04 eq/L (12.069 mg/L as HCl)

    Treated water, solved forward from the doses
      pH                8.300000
      Saturation index  0.200000

To work to a band, give ranges, as [examples/band.json](examples/band.json) does for the same water:

    "target": {"ph": {"min": 7.5, "max": 8.5}, "saturation_index": {"min": 0, "max": 0.3}},

You get the least lime and the least acid that land inside both, which here is lime alone:

    Doses
      Lime  6.9018246037996328e-05 mol/L (5.114 mg/L as Ca(OH)2)
      Acid  0.0000000000000000e+00 eq/L (0.000 mg/L as HCl)

    Treated water, solved forward from the doses
      pH                8.232788
      Saturation index  0.000000

The least doses land on a range's edge, as this index does. If you want a margin, narrow the range.

Doses meet both targets within 1e-6. That holds for this long report's mol/L and eq/L, and for the
short report's mg/L. The long report's mg/L are rounded to the nearest, and can miss: in one poorly
buffered water, they gave pH 7.495574 for a `min` of 7.5. If you dose in mg/L, use
[`--step`](#doses-in-steps), which gives the short report.

A file of `-` is standard input. The same water can't have a pH of 8.3 with an index of 0:

    sed 's/"saturation_index": 0.2/"saturation_index": 0/' examples/soft-water.json | tmp/limedose -

    No doses can reach these targets.
      Acid is an obstacle: it would take -1.3888137225875538e-04 eq/L (-5.064 mg/L as HCl).
        The lime that the targets allow leaves the pH too low, and acid only lowers it.

    What can be reached
      At pH 8.300000, the lowest index is 0.069249
      At index 0.000000, the highest pH is 8.232788

Either line's pair gets doses if you copy it as your targets. For ranges, the first line starts from
the pH's `min` and the second from the index's `max`. A line is left out if its numbers are too
extreme to get doses.

| Exit code | Meaning |
|-|-|
| 0 | The doses are in the report. |
| 1 | No doses can reach the targets, and the report says why. |
| 2 | The command line or the input is wrong. |
| 3 | The numbers are too extreme to solve accurately, as with thousands of moles per liter. |
| 4 | The report couldn't be written. |

## Doses in steps

If your feeders are set in steps, give `--step MG`, where MG is a multiple of 0.001 from 0.001
to 100. Each dose is then in mg/L, rounded up to a multiple of the step, and a dose of 0 stays 0.

    tmp/limedose --step 0.5 examples/band.json

The report is short. It has the water as analyzed, and then the water that these very doses give:

    Doses
      Lime  5.500 mg/L as Ca(OH)2
      Acid  0.000 mg/L as HCl

    Treated water, solved forward from the doses
      pH                8.395573
      Saturation index  0.167383

Water that's already within 1e-6 of both targets gets 0 of each, even if the long report would give
it a trace of a dose.

Doses in steps still have to land, which is to meet both targets within 1e-6. If it takes both
chemicals, the rounded doses seldom do, so other multiples of the step then count too. Each dose may
be from its least dose to 10 mg/L above it. Of the pairs that land, you get the one with the least
lime, and then the least acid. For pH 7.5 to 8, this water's least doses are 30.037 mg/L of lime and
25.096 of acid, and `--step 1` gives 34 and 29.

If nothing lands, or the numbers are too extreme to confirm the doses, you get the long report with
its unrounded doses, exit code 0, and a warning that says why. That happens to examples/band.json
with `--step 1`, since 6 mg/L of lime takes the pH above 8.5. It usually happens if a target is a
number, so give ranges with room for a step. A refusal, or exit 3, is the same with the option as
without it.

## Input

Copy [examples/soft-water.json](examples/soft-water.json). Every field is required, apart from a
range's ends, and an unknown one is an error.

| Section | Fields |
|-|-|
| `analysis` | `ph`, `calcium_mol_per_l`, `total_carbonate_mol_per_l` (CO2, H2CO3, HCO3- and CO3-- together, which isn't alkalinity) and `other_ions` |
| each of `other_ions` | `name`, a whole signed `charge`, and `mol_per_l`. These only carry charge, so leave out calcium and the carbonates. The list may be empty |
| `target` | `ph` and `saturation_index`, each a number or a range |
| a range | `min` and `max`, which count as inside. One that's left out sets no limit, so `{}` allows any value. `min` can't be above `max`, and equal ends are the same as that number |
| `constants` | `pk1` and `pk2` of carbonic acid, `pkw` of water and `pksp` of calcium carbonate. Each is -log10 of the constant in activities, such as 8.48 |
| `activity_coefficients` | `hydrogen`, `hydroxide`, `carbonic_acid`, `bicarbonate`, `carbonate` and `calcium`, each above 0 |

An other ion named calcium, Ca, bicarbonate, HCO3, carbonate or CO3, in any letter case, is an
error, whatever its amount. Only those whole names are caught: one named `Ca2+` or `HCO3-` is
accepted, and only carries charge, so the doses will be wrong.

## Warnings

Doubtful numbers are solved as written, with a line on standard error that begins
`limedose: warning:` and says what to check. They come in this order, with one for each field:

1. `calcium_mol_per_l` or `total_carbonate_mol_per_l` above 0.05, as if it were in mmol/L.
2. A constant below 1, as if it were a K and not a pK.
3. An activity coefficient above 2.
4. A charge imbalance beyond 10% either way, before it's rounded for the report.
5. A lime dose that you're given, above 0.002 mol/L, where the activity coefficients may no longer
   hold. If your doses are in steps, this goes by the dose in steps.
6. Doses that can't be given in the steps of `--step`.

The first four also come with a refusal, and with exit 3 as far as they're known. A value exactly at
its limit gets no warning, and nor does input that exits with 2. A warning never changes the report
or the exit code, even if it can't be written.

## Method

No gas escapes and no solid forms, so total carbonate is fixed, and the target pH sets each of its
species. The target index then sets the calcium, and so the lime. The balance of charge sets the
acid. That's the only exact solution.

If it has a negative dose, but some doses of 0 or more come within 5e-7 of both targets, you get
those that come closest, which are of one chemical. Water that's already that close gets 0 of each.
So targets that are copied from a report's six decimals aren't refused. Doses always meet both
targets within 1e-6, and if none can, you're refused.

For ranges, both doses rise with the index and fall with the pH, so the same doses have the least of
each:

- Water that's already inside both gets exactly 0 of each.
- If one chemical will do, you get the least of it that lands, and exactly 0 of the other.
- If it takes both, you get the report for the pH's `max` and the index's `min` as numbers.
- If no doses land inside both, you get the answer for the pH's `min` and the index's `max` as
  numbers: doses if they come close enough, and else the refusal.
- An index of minus infinity is inside any range with no `min`. So water with no carbonate is dosed
  for its pH alone, unless the index has a `min`, when it's refused.

Your activity coefficients are used both before and after treatment. If the doses are large enough
to change the ionic strength much, they'll be less accurate. Lime just under its warning's limit can
still shift them. For the example's water with 144 mg/L of lime and 139 of acid, the Davies equation
puts the index about 0.1 below the one that's printed.

## What's proved, checked and tested

The proofs cover any answer that you get, but don't rule out exit 3 in place of an answer.
They also stop at logarithms and powers, so the formulas for activity, pH, the saturation index and
the doses are only tested. So is turning a number into the figure that's printed.

**Proved:**
- You're never given a negative dose. You're only refused if a dose that the solver worked out is
  negative, or the water has no carbonate.
- If both targets are numbers, and neither exact dose is negative, you get those doses. If one is
  negative but the water is already within 5e-7 of both targets, you get exactly 0 of each. Two
  ranges with equal ends get the same answer as those numbers.
- For other ranges, water that's already inside both gets exactly 0 of each.
- If ranges get both chemicals, the doses are those for one end of each range, taken as numbers.
  Lime or acid is only blamed if it would be for the pH's `min` and the index's `max`.
- Carbonate is blamed just when the water has none and the index is a number or has a `min`.
- A refusal for a negative dose names each chemical whose dose is below 0, and not one whose dose is
  0 or more.
- The inert ion cancels exactly the imbalance that's reported, and the report rightly calls it an
  anion, a cation or none. That imbalance is positive minus negative charge in the water as
  analyzed, or 0 if that's within 1e-14 of their sum.
- The other ions and the imbalance don't change the pH or the saturation index, before or after any
  doses, or the doses that the solver works out.
- The sums of charge count each ion once, with its own charge, to 14 digits of their total, for
  amounts up to a million mol/L. Adding up your list of `other_ions` is only tested.
- Dosing adds the lime to the calcium and the acid to its anion, and leaves total carbonate, the
  other ions and the inert ion as they were.
- Before and after treatment, the three carbonate species obey mass action and add up to the total,
  to 13 digits, for pH -1 to 15, total carbonate of 1e-15 to 100 mol/L, and constants of 1e-15 to 1
  after correction for activity. There H+ and OH- match the pH too, if hydrogen's coefficient is
  0.01 to 100 and water's constant is 1e-20 to 1.
- With `--step`, water that's already within 1e-6 of both targets never gets a step. Unless it's
  refused or gets exit 3, it gets 0 of each, or the long report if its balance can't be confirmed.
- For other water, doses in steps are the solver's doses, each rounded up to the next multiple of
  the step. They're only higher multiples if those miss and both are above 0, and each is then
  within 10 mg/L of the solver's. A dose of 0 stays 0.
- The short report has the doses in steps, and the pH and the index that they give.
- Steps are only judged to miss the targets if the rounded doses are more than 1e-6 off, and you
  then get the long report. That no higher pair would land is only tested.
- The command solves the problem that it read, and prints the analysis first. If the output can be
  written, the report ends with the solver's answer, and the exit code is 0 for doses and 1 for a
  refusal. A problem that gets no answer never exits with 0 or 1.
- No input is accepted with an other ion that has one of the six names that Input lists.
- A warning never goes to standard output. Carrying on when standard error is closed, full or a
  broken pipe is only tested.
- The lime's warning applies just when you're given more than 0.002 mol/L. For doses in steps, it
  goes by the dose in the short report.
- The solver always ends, and the program never panics.

**Checked on every run,** and proved not to be skipped. If a check fails, the program exits with 3,
except as noted.
- Before any doses are given, the program solves forward from them, without looking at the targets.
  The pH and the index must be within 1e-6 of the numbers or ranges, and the ions' charges, with the
  inert ion that was reported, must balance within 1e-10 eq/L.
- For ranges, lime alone must stop within 1e-6 of a `min`, and acid alone within 1e-6 of a `max`.
  That leaves out doses for one end of each range, taken as numbers, and lime below 1e-307 mol/L.
- Before lime or acid is blamed, the program tries the water at the target pH. For lime, the index
  must be too high with none added. For acid, there must be too little positive charge with none
  added, even with more calcium than the index allows. One of the two must also hold for a pH that's
  lower and an index that's higher, each by at least 5e-7, or the closest doses are tried instead.
- Each pair that a refusal offers is solved first, and must get doses. If it doesn't, its line is
  left out, and the exit code is still 1.
- Doses in steps are solved forward again, and get the first of these checks. With 0 of each, it's
  the water as analyzed that's checked. If no steps pass, you get the unrounded doses and a warning.

The checks use the solver's own formulas for the species and the index, so a mistake in those would
pass them. That a refusal's check rules out all doses also rests on an argument, which isn't proved:
more calcium raises the index and the net charge, acid lowers the net charge, and a higher pH raises
the index and lowers the net charge.

**Only tested:**
- That the formulas are right, and that the long report shows the right figures, including the doses
  in mg/L. test/two_numbers.py compares every figure, and each obstacle, with a separate model in
  60-digit arithmetic.
- That targets get doses whenever some come within 5e-7 of both, and that the search finds those.
- That no doses that land in both ranges use less lime or less acid, and that one chemical is used
  whenever it will do. test/ranges.py looks for such doses in the same model.
- That a refusal's pairs are the lowest index and the highest pH, that they're printed as they were
  solved, and that a line is only left out if it would get no doses.
- That higher steps are found whenever a pair lands, and have the least lime and then the least
  acid. One test tries every pair, and test/steps.py works back from the targets in the model.
- That doses in steps are only called too extreme if they are, and that the short report's pH and
  index are right to six decimals. test/steps.py solves forward from the printed doses in the model.
- That the checks allow for rounding, so that numbers too extreme for a float get no answer and not
  a wrong one. The allowances are estimates, and not proved bounds.
- That the program doesn't give up needlessly. For pH -1 to 15 and realistic constants, the model
  accepts exit 3 only for reachable targets whose charges come to 5,000 eq/L or more, or to ten
  million times the water's buffer capacity. Ordinary water can get it for far-off targets, as the
  example does for pH 3 with an index of 0.
- When the first four warnings apply, and that all warnings are written, in order and in the right
  words.
- Reading the input and the step, formatting the numbers, the words that name an obstacle, the rest
  of the report's wording, and which of exit codes 2 to 4 an error gets.
