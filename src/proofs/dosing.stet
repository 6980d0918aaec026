// The proofs that an imbalance never changes the doses for two numbers.
part of dosing

import ../analysis { Analysis }
import ../water { RawWater }

// Two waters that differ only in their other ions and their imbalance need the same doses.
pub proof fn imbalance_never_changes_doses(equilibria: Equilibria, a: Water, b: Water, to: Target) {
  require identical(a.totals.calcium, b.totals.calcium)
  require identical(a.totals.carbonate, b.totals.carbonate), identical(a.species, b.species)

  claim identical(
    needed_doses(equilibria, a, to) catch _ { none },
    needed_doses(equilibria, b, to) catch _ { none },
  )
}

// If an analysis gets doses, exact or not, other ions can't change them or turn them into a
// refusal.
pub proof fn imbalance_never_changes_answer(
  equilibria: Equilibria,
  a: Analysis,
  b: Analysis,
  to: Target,
) {
  require identical(b, Analysis { ..a, other_ions: b.other_ions })

  claim if RawWater(equilibria, a) returns x
      and RawWater(equilibria, b) returns y
      and solve(equilibria, x.water, to) returns :reached(first)
      and solve(equilibria, y.water, to) returns outcome {
    outcome is :reached(second) and identical(first.doses, second.doses)
  }
}
