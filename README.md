# limedose

limedose is a command for the chemist at a water treatment plant. You give it a water analysis, a
target pH and a target saturation index. It tells you how much lime (calcium hydroxide) and strong
acid to add, or which chemical makes those targets impossible.

The saturation index says whether water tends to dissolve calcium carbonate or to deposit it. Below
0, the water dissolves it, and can attack concrete. Above 0, it deposits scale, which clogs pipes.
So a plant usually aims near 0. The index is the base-ten logarithm of calcium activity times
carbonate activity, divided by the solubility product.

## Getting doses

Build the command in this folder, and run it on the example, which is a soft water that's to be
brought to pH 8.3 and an index of 0.2. For your own water, copy that file and change
[its fields](#input).

    stet build -o tmp/limedose
    tmp/limedose examples/soft-water.json

It prints the [long report](examples/soft-water.txt), which begins like this, and goes on to list
the treated water's ions.

    Water as analyzed
      pH                7.200000
      Saturation index  -1.147024
      Charge imbalance  3.951258e-05 eq/L (1.18%), carried as an inert anion

    Doses
      Lime  2.3665433144081418e-04 mol/L (17.534 mg/L as Ca(OH)2)
      Acid  3.3102383798745379e-04 eq/L (12.069 mg/L as HCl)

    Treated water, solved forward from the doses
      pH                8.300000
      Saturation index  0.200000

Positive and negative charges seldom balance in a real analysis. The difference is reported, and is
carried through the calculation as an inert ion, which takes part in no reaction.

The doses meet both targets within 1e-6. That holds for the long report's mol/L and eq/L. Its mg/L
are rounded to the nearest, and can miss: in one poorly buffered water, they gave pH 7.495574 where
at least 7.5 was wanted. If you dose in mg/L, use [`--step`](#doses-in-steps), which gives a short
report whose mg/L do meet the targets.

### Ranges

Either target may be a range. [examples/band.json](examples/band.json) is the same water with these
targets:

    "target": {"ph": {"min": 7.5, "max": 8.5}, "saturation_index": {"min": 0, "max": 0.3}},

You get the least lime and the least acid that land inside both, which here is lime alone:

    Doses
      Lime  6.9018246037996328e-05 mol/L (5.114 mg/L as Ca(OH)2)
      Acid  0.0000000000000000e+00 eq/L (0.000 mg/L as HCl)

    Treated water, solved forward from the doses
      pH                8.232788
      Saturation index  0.000000

The least doses land on a range's edge, as this index does. If you want a margin, narrow the range.

### When no doses will do

Some targets would take a negative dose. The example's water can't have a pH of 8.3 with an index of
0, so the command refuses, and offers targets that it can reach. A file name of `-` means standard
input.

    sed 's/"saturation_index": 0.2/"saturation_index": 0/' examples/soft-water.json | tmp/limedose -

After the water as analyzed, it prints this:

    No doses can reach these targets.
      Acid is an obstacle: it would take -1.3888137225875538e-04 eq/L (-5.064 mg/L as HCl).
        The lime that the targets allow leaves the pH too low, and acid only lowers it.

    What can be reached
      At pH 8.300000, the lowest index is 0.069249
      At index 0.000000, the highest pH is 8.232788

Either line's pair gets doses if you copy it as your targets. For ranges, the first line starts from
the pH's `min` and the second from the index's `max`. A line is left out if its numbers are too
extreme to get doses.

### Exit codes

| Exit code | Meaning |
|-|-|
| 0 | The doses are in the report. |
| 1 | No doses can reach the targets, and the report says why. |
| 2 | The command line or the input is wrong. |
| 3 | The numbers are too extreme to solve accurately, as with thousands of moles per liter. |
| 4 | The report couldn't be written. |

## Doses in steps

If your feeders are set in steps, give `--step MG`, where MG is a multiple of 0.001 from 0.001
to 100. Each dose is then in mg/L, rounded up to a multiple of the step, and a dose of 0 stays 0.

    tmp/limedose --step 0.5 examples/band.json

The report is short. It has the water as analyzed, and then the water that these very doses give:

    Doses
      Lime  5.500 mg/L as Ca(OH)2
      Acid  0.000 mg/L as HCl

    Treated water, solved forward from the doses
      pH                8.395573
      Saturation index  0.167383

Water that's already within 1e-6 of both targets is never given a step. Where the long report would
give it a trace of a dose, the short report gives 0 of each. But water that's between 6e-7 and 1e-6
off its targets can be refused, even with `--step`.

Doses in steps still have to land, which is to meet both targets within 1e-6. If it takes both
chemicals, the rounded doses seldom do, so other multiples of the step then count too. Each dose may
be from its least dose to 10 mg/L above it. Of the pairs that land, you get the one with the least
lime, and then the least acid. For pH 7.5 to 8, this water's least doses are 30.037 mg/L of lime and
25.096 of acid, and `--step 1` gives 34 and 29.

If nothing lands, or the numbers are too extreme to confirm the doses, you get the long report with
its unrounded doses, exit code 0, and a warning that says why. That happens to examples/band.json
with `--step 1`, since 6 mg/L of lime takes the pH above 8.5. It usually happens if a target is a
number, so give ranges with room for a step. A refusal, or exit 3, is the same with the option as
without it.

## Input

The input is a JSON file like [examples/soft-water.json](examples/soft-water.json). Every field is
required, apart from a range's ends, and an unknown one is an error.

| Section | Fields |
|-|-|
| `analysis` | `ph`, `calcium_mol_per_l`, `total_carbonate_mol_per_l` (CO2, H2CO3, HCO3- and CO3-- together, which isn't alkalinity) and `other_ions` |
| each of `other_ions` | `name`, a whole signed `charge`, and `mol_per_l`. These only carry charge, so leave out calcium and the carbonates. The list may be empty |
| `target` | `ph` and `saturation_index`, each a number or a range |
| a range | `min` and `max`, which count as inside. One that's left out sets no limit, so `{}` allows any value. `min` can't be above `max`, and equal ends are the same as that number |
| `constants` | `pk1` and `pk2` of carbonic acid, `pkw` of water and `pksp` of calcium carbonate. Each is -log10 of the constant in activities, such as 8.48 |
| `activity_coefficients` | `hydrogen`, `hydroxide`, `carbonic_acid`, `bicarbonate`, `carbonate` and `calcium`, each above 0 |

An other ion named calcium, Ca, bicarbonate, HCO3, carbonate or CO3, in any letter case, is an
error, whatever its amount. Only those whole names are caught: one named `Ca2+` or `HCO3-` is
accepted, and only carries charge, so the doses will be wrong.

## Warnings

Doubtful numbers are solved as written, with a line on standard error that begins
`limedose: warning:` and says what to check. They come in this order, with one for each field:

1. `calcium_mol_per_l` or `total_carbonate_mol_per_l` above 0.05, as if it were in mmol/L.
2. A constant below 1, as if it were a K and not a pK.
3. An activity coefficient above 2.
4. A charge imbalance beyond 10% either way, before it's rounded for the report.
5. A lime dose that you're given, above 0.002 mol/L, where the activity coefficients may no longer
   hold. If your doses are in steps, this goes by the dose in steps.
6. Doses that can't be given in the steps of `--step`.

The first four also come with a refusal, and with exit 3 as far as they're known. A value exactly at
its limit gets no warning, and nor does input that exits with 2. A warning never changes the report
or the exit code, even if it can't be written.

## Method

No gas escapes and no solid forms, so total carbonate is fixed, and the target pH sets each of its
species. The target index then sets the calcium, and so the lime. The balance of charge sets the
acid. That's the only exact solution.

If it has a negative dose, but some doses of 0 or more come within 5e-7 of both targets, you get
those that come closest, which are of one chemical. Water that's already that close gets 0 of each.
So targets that are copied from a report's six decimals aren't refused. Doses always meet both
targets within 1e-6, and if none can, you're refused.

A refusal rests on this argument: more calcium raises the index and the net charge, acid lowers the
net charge, and a higher pH raises the index and lowers the net charge. So lime is an obstacle if,
at the target pH, the index is too high with none added. Acid is one if there's too little positive
charge with none added, even with more calcium than the index allows.

For ranges, both doses rise with the index and fall with the pH, so the same doses have the least of
each:

- Water that's already inside both gets exactly 0 of each.
- If one chemical will do, you get the least of it that lands, and exactly 0 of the other.
- If it takes both, you get the report for the pH's `max` and the index's `min` as numbers.
- If no doses land inside both, you get the answer for the pH's `min` and the index's `max` as
  numbers: doses if they come close enough, and else the refusal.
- An index of minus infinity is inside any range with no `min`. So water with no carbonate is dosed
  for its pH alone, unless the index has a `min`, when it's refused.

Your activity coefficients are used both before and after treatment. If the doses are large enough
to change the ionic strength much, they'll be less accurate. Lime just under its warning's limit can
still shift them. For the example's water with 144 mg/L of lime and 139 of acid, the Davies equation
puts the index about 0.1 below the one that's printed.

## What's proved, and what's only tested

A rule that's **proved** holds for every input, and `stet prove` confirms that. A rule that's
**checked** is one that the program tests on its own answer in every run, and it's proved not to
skip that test. A rule that's **only tested** has been tried on many waters by
`stet test --scripts`, which compares the reports with a separate model in 60-digit arithmetic.

The proofs stop at logarithms and powers. So the formulas for activity, pH, the saturation index and
the doses are only tested. The checks use the same formulas, so a mistake in one could pass them,
and their allowances for rounding are estimates. No proof rules out exit 3 in place of an answer.

**The doses reach your targets.** It's proved that no dose is negative. The doses are checked by
solving forward from them: both targets must be met within 1e-6, and the charges must balance within
1e-10 eq/L. If they don't, you get exit 3 and no doses.

**You aren't told to add more than you need.** It's proved that two numbers get the exact doses if
neither is negative, and otherwise get 0 of each if the water is already within 5e-7 of both. It's
proved that water inside both ranges gets 0 of each, unless both have equal ends and count as
numbers. Other ranges get the answer for one end of each, or else one chemical, which is checked to
stop within 1e-6 of a range's near end, unless it's lime below 1e-307 mol/L. That no smaller doses
would land is only tested.

**A refusal names the obstacle.** It's proved that a refusal names just the chemicals whose
doses came out negative, or else carbonate, when the water has none and the index is a number or has
a `min`. Before lime or acid is blamed, the water is checked at the target pH, and again with both
targets eased by at least 5e-7. That this rules out all doses rests on the argument under
[Method](#method), so it's only tested that you're never refused when some come within 5e-7. Each
pair that a refusal offers is checked to get doses. That it's the best pair is only tested.

**Steps give the water that's shown.** It's proved that the short report's doses are multiples of
your step, and that its pH and index are worked out from them. Water within 1e-6 of both targets
never gets a step. Other water's doses are rounded up, and only go higher if those miss and both are
above 0, and then to no more than 10 mg/L above the least. Steps are checked like any doses, but if
none pass, you get the long report. That the least higher pair is found, whenever one lands, is only
tested.

**An imbalance doesn't change your doses.** It's proved that the inert ion cancels exactly the
imbalance that's reported, which is 0 if it's within 1e-14 of the charges. It's also proved that the
other ions change neither the pH, the index nor the long report's doses. Adding up your list of them
is only tested.

**Nothing is lost or made up.** It's proved that treatment adds only what's dosed, and that the sums
of charge count each ion once, to 14 digits, for amounts up to a million mol/L. The three carbonate
species are proved to obey mass action and add up to their total, to 13 digits, for pH -1 to 15,
total carbonate of 1e-15 to 100 mol/L, and constants of 1e-15 to 1 after correction for activity.
There H+ and OH- match the pH too, if hydrogen's coefficient is 0.01 to 100 and water's constant is
1e-20 to 1.

**The report answers your problem.** It's proved that the command solves the problem that it read,
that the solver always ends, and that the program never panics. If the report can be written, it's
proved to end with that answer, with exit code 0 for doses and 1 for a refusal. It's also proved
that the six names under [Input](#input) are never accepted, that warnings stay off standard output,
and that the lime's warning applies just when you're given more than 0.002 mol/L. Reading the input,
printing the figures, the wording, the other warnings, carrying on when a warning can't be written,
and the choice among exit codes 2 to 4 are only tested.

**It seldom gives up.** This is only tested. For pH -1 to 15 and realistic constants, the tests
accept exit 3 only for reachable targets whose charges come to 5,000 eq/L or more, or to ten million
times the water's buffer capacity. Ordinary water can get it for far-off targets, as the example
does for pH 3 with an index of 0.
