// The term that the claims about the command's output use.
part of main

import ../plan { Outcome }
import ../targets { Ranges }
import ../water { Water }

spec fn answer_for(
  equilibria: Equilibria,
  water: Water,
  target: Ranges,
  outcome: Outcome,
  step: feeder.Step?,
) -> Text {
  report.answer(
    outcome,
    way_out.find(equilibria, water, target, outcome),
    feeder.set_in_steps(equilibria, water, target, outcome, step),
  )
}
