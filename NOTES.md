# Notes

## Open questions about the spec

None.

## Rules that must always hold

A target is a number or a range, and a range's ends count as inside it.

1. The doses that I'm given, solved forward, bring my water to within 1e-6 of both of my targets.
   That goes for doses in steps too.
2. Positive and negative charges in the treated water balance within 1e-10 eq/L.
3. I'm never told to add a negative dose. If no doses of 0 or more come within 1e-6 of both targets,
   I'm refused and told which chemical is the obstacle.
4. I'm never refused targets that doses of 0 or more would meet within 5e-7.
5. An imbalance in my analysis is reported and carried as an inert ion. It never changes my pH or
   my doses.
6. Treatment adds only what's dosed: no carbonate comes or goes, and calcium rises by just the lime.
7. A warning never changes the report or the exit code, even if it can't be written.
8. No doses that land inside both of my ranges use less lime than mine, or less acid, beyond
   rounding. With `--step`, mine are those least doses, each rounded up by less than a step, unless
   rule 11 makes them 0. If the rounded doses miss and both are above 0, each may be up to 10 mg/L
   above its least dose, and I get the pair that lands with the least lime, and then the least acid.
9. Either pair that a refusal says can be reached gets doses when I copy it as my targets.
10. The short report's doses are multiples of my step, and its pH and index are those that they
    give, as they're printed.
11. I'm never given a step of either chemical for water that's already within 1e-6 of both targets,
    beyond rounding.

## Other rules

- If the doses that meet two numbers exactly are 0 or more, they're the ones that are given.
  Otherwise, water that's within 6e-7 of both gets exactly 0 of each. Other water gets the dose of
  one chemical that comes closest, if that's within 6e-7 of both, and is refused if it isn't.
- A number that's paired with a range is a range with equal ends. If any doses land inside both
  ranges, water that's outside one by more than rounding gets them, however small they are.
- An end may be any finite number, however far off, and `null` isn't one.
- Water with no calcium needs some lime for any index with a `min`. If that's less than a float
  holds, it gets 2.2e-308 mol/L.
- What can be reached is worked out from the targets as they were given, and then rounded.
- A refusal gives the doses that would meet the targets exactly, and names each that's negative. If
  both are, it names both chemicals.
- The one set of activity coefficients is used both before and after treatment.
- Ions form no pairs, such as CaHCO3+ or CaSO4. The other ions and the acid's anion only carry
  charge.
- A dose within 1e-13 of the amounts that it's the difference of is rounding, and counts as 0. For
  lime, those amounts are the calcium that the targets take. For acid, they're the charge of that
  calcium, and of the carbonates, H+ and OH- both before and after. A range takes no dose
  for a pH whose dose is within 1e-13 of the charge of the water's carbonates, H+ and OH-, or for an
  index that's within 1e-13 of the water's own.
- If floats can't confirm the doses, a refusal or the analyzed water's index, the program exits with
  3, and blames no chemical. Thousands of eq/L of any ion, even the inert one, are too much to
  confirm doses in. A pKsp beyond about a million, or a coefficient or calcium that's above 0 and
  below 2.2e-308, is too coarse in a float to confirm an index. A number below 2.5e-324 is read as
  0.
- The imbalance is positive minus negative charge, and its percentage is of their sum. It's reported
  with a refusal too, and is never a reason to refuse. One within 1e-14 of that sum is rounding, so
  it's reported as 0, with no inert ion.
- Water with no carbonate is refused if the index is a number or has a `min`, with carbonate as the
  obstacle. Water with no calcium can be dosed. The index of either is shown as minus infinity.
- Doses are of pure chemicals and don't change the water's volume. Any strong acid will do at the
  dose in eq/L, and the mass is given for HCl. A mass that's too large for a float is left out.
- There's no limit on pH, a concentration or a dose, so a dose may be more than would dissolve.
- An imbalance that passes 10% by no more than 1e-14 of the charges is at the limit but for
  rounding, and gets no warning.
- With exit 3, the imbalance gets a warning only if the analysis could be worked out. With exit 4,
  the lime and `--step` get none, since no doses were given.
- A step is read as an exact decimal, so `.5`, `0.5000` and `5e-1` are all 0.5.
- For water that's more than 1e-6 off a target, any dose above 0, however small, is rounded up to at
  least one step.
- The 10 mg/L is counted from the least dose before it's rounded. It doesn't limit the rounded doses
  themselves, which a larger step can put further above.
- If the least pair that lands is too extreme to confirm, you get that warning, and no higher pair.
- When steps miss, the warning advises a smaller step or wider ranges, and at 0.001 only the ranges.
- A mole of lime is 74,093 mg, and an equivalent of acid is 36,461 mg. So 148.186 mg/L of lime is
  exactly at its warning's limit.
- If several other ions have to leave `other_ions`, the error names the first.
- Help that can't be written exits with the runtime's 101, and not with 4.
