# Notes

## Open questions about the spec

- **Which chemical is the obstacle when both doses would be negative?** We name both.
- **Do the activity coefficients change with the doses?** The chemist supplies one set, so we use
  it for the water both before and after treatment.
- **Should an impractical dose get a warning?** It gets none. For pH 6, the example's water is told
  to take 28.6 g/L of lime, at which its activity coefficients would be far off.
- **Should a likely slip in the input be rejected?** It isn't, since the spec sets no limits.
  Calcium that's listed among the other ions only carries charge, so the doses are too high.
  Constants that are given as K and not pK, or amounts in mmol/L, are solved as written, and only a
  large imbalance may show it.
- **Do ions form pairs, such as CaHCO3+ or CaSO4?** The spec names none, so we model none. The
  other ions and the acid's anion only carry charge.

## Rules that must always hold

1. The doses that I'm given, solved forward, bring my water to within 1e-6 of both of my targets.
2. Positive and negative charges in the treated water balance within 1e-10 eq/L.
3. I'm never told to add a negative dose. If no doses of 0 or more come within 1e-6 of both targets,
   I'm refused and told which chemical is the obstacle.
4. I'm never refused targets that doses of 0 or more would meet within 5e-7.
5. An imbalance in my analysis is reported and carried as an inert ion. It never changes my pH or
   my doses.
6. Treatment adds only what's dosed: no carbonate comes or goes, and calcium rises by just the lime.

## Other rules

- If the doses that meet both targets exactly are 0 or more, they're the ones that are given.
  Otherwise, water that's within 6e-7 of both gets exactly 0 of each. Other water gets the dose of
  one chemical that comes closest, if that's within 6e-7 of both, and is refused if it isn't.
- A refusal gives the doses that would meet the targets exactly, and names each that's negative.
- A dose within 1e-13 of the amounts that it's the difference of is rounding, and counts as 0. For
  lime, those amounts are the calcium that the targets take. For acid, they're the charge of that
  calcium, and of the carbonates, H+ and OH- both before and after.
- If floats can't confirm the doses, a refusal or the analyzed water's index, the program exits with
  3, and blames no chemical. Thousands of eq/L of any ion, even the inert one, are too much to
  confirm doses in. A pKsp beyond about a million, or a coefficient or calcium that's above 0 and
  below 2.2e-308, is too coarse in a float to confirm an index. A number below 2.5e-324 is read as
  0.
- The imbalance is positive minus negative charge, and its percentage is of their sum. It's reported
  with a refusal too, and is never a reason to refuse. One within 1e-14 of that sum is rounding, so
  it's reported as 0, with no inert ion.
- Water with no carbonate is refused, with carbonate as the obstacle. Water with no calcium can be
  dosed, and its saturation index is shown as minus infinity.
- Doses are of pure chemicals and don't change the water's volume. Any strong acid will do at the
  dose in eq/L, and the mass is given for HCl. A mass that's too large for a float is left out.
- There's no limit on pH, a concentration or a dose, so a dose may be more than would dissolve.
