# Reviews

## 2027-01-06, at 4c71b1a

**No bug found.**

### What I tried

- 40,000 drawn inputs, each with and without `--step`, against a model of my own. They had pH 1 to
  13.5, water with no calcium or no carbonate, open and very narrow ranges, and targets on the edge
  of what one chemical reaches. The doses, the obstacles, the rounding, the short report and the
  lime's warning all agreed, and no smaller doses that I tried landed. Every refusal that blamed
  lime or acid offered two pairs, and each got doses. Exit 3 came only where it would take over
  0.3 mol/L of lime.
- Steps at and past their limits, oddly spelled, repeated and missing.
- Odd JSON: repeated keys, a byte-order mark, deep nesting, long numbers, and a file that's cut
  short, doubled or inside another.
- A link, a folder, the report piped back in, a full standard output, and a full or closed standard
  error. 2 million ions took 0.7 s.

### For the owner to decide

Each of these follows README.md or NOTES.md, but could hurt a user. The water is the example's.

1. **`--step` almost never works when it takes both chemicals.** With pH 7.5 to 8 and index 0 to
   0.3, steps of 1, 0.5, 0.25, 0.1, 0.01 and 0.001 all get the long report (30.037 mg/L of lime and
   25.096 of acid). The warning says "Try a smaller step, or wider ranges", but there's no step
   below 0.001, and leaving out the pH's `min` and the index's `max` doesn't help. Yet 34 and
   29 mg/L would land, at pH 7.998939 and index 0.026851. Of 1,000 drawn plant waters with the band
   of examples/band.json, 248 took both chemicals. A step of 0.5 wasn't used for 244 of those, and
   one of 0.001 for 245. For 106 of the 244, other multiples of 0.5 land with at most about 10 mg/L
   more of each. With one chemical, a step of 0.5 wasn't used for 80 of 617. This is the first open
   question in NOTES.md: should other multiples be tried?
2. **Calcium under another name gives wrong doses, with no warning.** Put 0 in `calcium_mol_per_l`,
   and list the 0.0004 mol/L as an other ion named `Ca2+`, `calcium ` with a trailing space, or
   `Ca++`, which is the report's own spelling. For pH 8.3 and index 0.2, the lime is 47.172 mg/L in
   place of 17.534, and the real index would be 0.41. Should more names be caught?
3. **A dose that's next to nothing becomes a whole step.** With any pH, and the water's own printed
   index of -1.147024 as the `max`, the acid is 7e-12 eq/L. `--step 5` makes that 5 mg/L, which
   takes the index to -1.560834, though no dose at all is within 1e-6. Should it get 0?
4. **A dose may be more than would dissolve.** pH 6.5 with index 0.2 gets 4,823 mg/L of lime and
   exit 0. The one warning is about the activity coefficients. Should it mention solubility?

## 2027-01-06, a second look, at 60c417c

**No bug found.**

### What I tried

- 30,000 drawn inputs, each with and without `--step`, against a 90-digit model of my own. They were
  desalinated water, brine, acid mine water, boiler water and soda lakes, and waters with wild
  constants, coefficients and amounts (down to 1e-320). The targets were built from known doses,
  and some were then nudged. All doses landed, and none was more than known doses that landed. The
  printed pH and index agreed, no refusal was wrong, and each offered pair got doses. Only the wild
  waters got exit 3.
- Adding up the printed table of ions. It balanced within 1e-10 eq/L, except in wild waters of over
  200 eq/L, where its 13 digits are too few to show that.
- 1,500 plant waters with their sections and ions reordered, which changed nothing. I gave the 1,455
  that got doses back as treated, and each then got 0.000 mg/L of both.
- Targets and charges of the wrong type, escaped keys and names, -0, UTF-16, Latin-1 and CRLF.
- Odd file names, a named pipe, a terminal, slow and non-blocking pipes, and a closed standard input
  or output.

### For the owner to decide

These follow README.md or NOTES.md too. The water is the example's, unless it's given.

5. **An open range lets a step overshoot far, with no warning.** With a pH of at least 7.5 and an
   index of at least 0, the least lime is 5.114 mg/L. `--step 5` gives 10 mg/L, for pH 9.267421 and
   index 1.058115, which would scale pipes. The short report shows both, but not that half the dose
   would do. Should a large overshoot get a warning?
6. **Lime just under its warning's limit can miss the index by 0.1.** pH 7 to 7.55 with index 0 to
   0.3 gets 144.227 mg/L of lime and 139.212 of acid, an index of 0, and no warning. If the
   coefficients shift with ionic strength as the Davies equation says, I estimate an index of -0.11,
   so the water would still dissolve calcium carbonate. Should the limit be below 0.002 mol/L?
7. **The long report's mg/L figures don't meet the targets within 1e-6.** Only its mol/L and eq/L
   figures do. For pH 8.3 and index 0.2, 17.534 and 12.069 mg/L give pH 8.300016, which is harmless.
   With little buffer it's more: water of pH 3, with 0.001 mol/L of calcium and 1e-5 of carbonate,
   gets 39.355 mg/L of lime for pH 7.5 to 8.5 and any index. That gives pH 7.495574, outside the
   range. Should README.md say which figures the promise is for?

Case 3 above also comes up in ordinary use. Of the 1,455 treated waters that I gave back, with their
printed pH and calcium and the band of examples/band.json, `--step 0.5` dosed 293 again.
