// The terms that the claims about water use, and the proof that an imbalance never moves the pH.
part of water

// Each ion's charge times its amount. The other ions and the inert ion are already in equivalents.
pub spec fn Water.net_charge(self) -> F64 {
  2.0 * @totals.calcium
    + 1.0 * @species.hydrogen
    + -1.0 * @species.hydroxide
    + -1.0 * @species.bicarbonate
    + -2.0 * @species.carbonate
    + -1.0 * @totals.acid_anion
    + @totals.other_ions.positive
    - @totals.other_ions.negative
    + @totals.inert_ion
}

// The same without the signs.
spec fn Water.gross_charge(self) -> F64 {
  2.0 * (@totals.calcium + @species.carbonate)
    + (@species.hydrogen + @species.hydroxide + @species.bicarbonate + @totals.acid_anion)
    + @totals.other_ions.positive
    + @totals.other_ions.negative
    + @totals.inert_ion.abs()
}

spec fn reads_the_same(a: Water, b: Water) -> Bool {
  identical(a.ph, b.ph) and identical(a.saturation_index, b.saturation_index)
}

// Whatever its other ions, and so its imbalance, an analysis has the same pH and saturation index,
// both as it is and after any doses.
pub proof fn imbalance_never_changes_ph(
  equilibria: Equilibria,
  a: Analysis,
  b: Analysis,
  doses: Doses,
) {
  require identical(b, Analysis { ..a, other_ions: b.other_ions })

  claim if RawWater(equilibria, a) returns x and RawWater(equilibria, b) returns y {
    reads_the_same(x.water, y.water)
      and reads_the_same(x.water.dosed(equilibria, doses), y.water.dosed(equilibria, doses))
  }
}
