import ./analysis { Analysis }
import ./ranges
import ./samples { Position, Sample, between, equilibria, soft_water, water_of }
import ./targets { Range }

fn way_out_of(water: Water, target: Target) -> WayOut {
  wanted = Ranges {
    ph: Range { min: target.ph },
    saturation_index: Range { max: target.saturation_index },
  }

  find(equilibria(), water, wanted, ranges.solve(equilibria(), water, wanted))
}

fn is_refused(water: Water, target: Target) -> Bool {
  dosing.solve(equilibria(), water, target) is :negative_dose(_)
}

// Both figures have to move, since doses that come close enough in both aren't refused.
fn just_beyond(pair: Target) -> Target {
  Target { ph: pair.ph + 2e-6, saturation_index: pair.saturation_index - 2e-6 }
}

test "each pair keeps one target, and is as far as the other can go" (
  sample: Sample,
  has_calcium: Bool,
  ph: Position,
  shortfall: Position,
) {
  var analysis = sample.analysis()
  if not has_calcium { analysis.calcium_mol_per_l = 0.0 }
  water = water_of(analysis)

  // Water with no calcium can have any index at or below its own pH.
  edge_ph = between(if has_calcium { 4.0 } else { analysis.ph + 0.01 }, 12.5, ph)
  index = edge.lowest_index(equilibria(), water, edge_ph) - between(0.0, 3.0, shortfall)
  target = just_beyond(Target { ph: edge_ph, saturation_index: index })
  expect is_refused(water, target)
  way_out = way_out_of(water, target)

  lowest = way_out.lowest_index else panic("there's no lowest index")
  expect lowest.ph == target.ph.round_to(6) and not is_refused(water, lowest)
  expect is_refused(water, just_beyond(lowest))

  highest = way_out.highest_ph else panic("there's no highest pH")
  expect highest.saturation_index == target.saturation_index.round_to(6)
    and not is_refused(water, highest)
  expect is_refused(water, just_beyond(highest))
}

test "doses, and a refusal for no carbonate, have no way out" {
  analysis = Analysis { ..soft_water, total_carbonate_mol_per_l: each(1.2e-3, 0.0) }
  expect way_out_of(water_of(analysis), Target { ph: 8.3, saturation_index: 0.2 }) == WayOut {}
}

// An index of -40 takes a pH of -14, and a pH of 18 takes 5,000 mol/L of lime.
test "a pair that's too extreme to get doses is left out" {
  (ph, index) = (each(8.3, 18.0), each(0.0, -40.0))
  target = Target { ph, saturation_index: index }
  expect is_refused(water_of(soft_water), target)

  way_out = way_out_of(water_of(soft_water), target)
  expect (way_out.lowest_index is none) == (ph == 18.0)
  expect (way_out.highest_ph is none) == (index == -40.0)
}
