# Notes

## Open questions about the spec

None.

## Rules that must always hold

1. The doses that I'm given land: solved forward, they bring my water to within 1e-6 of both of my
   targets, whether those are numbers or ranges.
2. Positive and negative charges in the treated water balance within 1e-10 eq/L.
3. I'm never told to add a negative dose. If no doses of 0 or more land, I'm refused and told which
   chemical is the obstacle. I'm never refused if some come within 5e-7 of both targets.
4. Either pair that a refusal says can be reached gets doses when I copy it as my targets.
5. An imbalance in my analysis is reported and carried as an inert ion. It never changes my pH or
   my doses, and is never a reason to refuse me.
6. Treatment adds only what's dosed: no carbonate comes or goes, and calcium rises by just the lime.
7. The long report has the least doses. None that bring my water inside both of my ranges use less
   lime, or less acid, beyond rounding.
8. With `--step`, the short report's doses are multiples of my step, and its pH and index are those
   that they give, as they're printed. They're the first of these that lands:
   - 0 of each. So water that's already within 1e-6 of both targets never gets a step, beyond
     rounding.
   - The least doses, each rounded up by less than a step, however small the dose or large the step.
   - If both least doses are above 0, the pair with the least lime, and then the least acid, in
     which each is from its unrounded least dose to 10 mg/L above that.

   If none lands, I get the long report, and a warning that advises a smaller step or wider ranges
   (at 0.001, only the ranges). If the first that lands is too extreme to confirm, the warning says
   that instead, and no higher pair is tried.
9. A warning never changes the report or the exit code, even if it can't be written.

## Other rules

Input
- There's no limit on pH, a concentration or a dose, so a dose may be more than would dissolve.
- A range's end may be any finite number, however far off, and `null` isn't one.
- A number below 2.5e-324 is read as 0. A step is read as an exact decimal, so `.5`, `0.5000` and
  `5e-1` are all 0.5.
- If several other ions have to leave `other_ions`, the error names the first.

Chemistry
- Ions form no pairs, such as CaHCO3+ or CaSO4, and the acid's anion only carries charge.
- Doses are of pure chemicals and don't change the water's volume. Any strong acid will do at the
  dose in eq/L.
- A mole of lime is 74,093 mg, and an equivalent of acid is 36,461 mg. So 148.186 mg/L of lime is
  exactly at its warning's limit.
- Water with no calcium can be dosed, and needs some lime for any index with a `min`. If that's less
  than a float holds, it gets 2.2e-308 mol/L.

Near a target
- When the exact doses for two numbers include a negative one, the cutoff is 6e-7. Water that's that
  close to both gets exactly 0 of each. Other water gets the closest doses if they're that close,
  and is refused if they aren't.
- If any doses land inside both ranges, the long report gives them to water that's outside one by
  more than rounding, however small they are. A number that's paired with a range counts as a range.

Rounding
- A dose within 1e-13 of the amounts that it's the difference of is rounding, and counts as 0. For
  lime, those amounts are the calcium that the targets take. For acid, they're the charge of that
  calcium, and of the carbonates, H+ and OH- both before and after. A range takes no dose for a pH
  whose dose is within 1e-13 of the charge of the water's carbonates, H+ and OH-, or for an index
  that's within 1e-13 of the water's own.
- The imbalance is positive minus negative charge, and its percentage is of their sum. Within 1e-14
  of that sum is rounding. So an imbalance that's that close to 0 is reported as 0, with no inert
  ion, and one that's that close to 10% gets no warning.
- If floats can't confirm the doses, a refusal or the analyzed water's index, the program exits with
  3, and blames no chemical. Thousands of eq/L of any ion, even the inert one, are too much to
  confirm doses in. A pKsp beyond about a million, or a coefficient or calcium that's above 0 and
  below 2.2e-308, is too coarse in a float to confirm an index.

Output
- A refusal gives each obstacle's dose for meeting the targets exactly. What can be reached is
  worked out from the targets as they were given, and then rounded.
- The index of water with no calcium or no carbonate is shown as minus infinity.
- A mass that's too large for a float is left out.
- With exit 4, the lime and `--step` get no warning, since no doses were given.
- Help that can't be written exits with the runtime's 101, and not with 4.
