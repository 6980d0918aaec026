// The input file. Every field is required, so that no result rests on a value that nobody chose.
import json { Json }
import ./analysis { Analysis }
import ./dosing { Target }
import ./equilibrium { Coefficients, Constants }

pub data Problem {
  analysis: Analysis,
  target: Target,
  constants: Constants,
  activity_coefficients: Coefficients,
}

Problem is Json

pub fn parse(input: [u8]) -> Problem { json.decode_strict<Problem>(input) }
