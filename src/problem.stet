// The input file. Every field is required, so that no result rests on a value that nobody chose.
part proofs/problem

import json { Json }
import ./analysis { Analysis }
import ./equilibrium { Coefficients, Constants, Finite }
import ./targets { Range, Ranges }

pub type NumberOrRange = number(Finite) | range(Range)

pub NumberOrRange is Json { tag = :untagged }

fn NumberOrRange.as_range(self) -> Range {
  match self {
    :number(number) => Range.exactly(number)
    :range(range) => range
  }
}

pub data Targets { ph: NumberOrRange, saturation_index: NumberOrRange }

pub fn Targets.ranges(self) -> Ranges {
  claim means(@ph, result.ph) and means(@saturation_index, result.saturation_index)

  Ranges { ph: @ph.as_range(), saturation_index: @saturation_index.as_range() }
}

pub data Problem {
  analysis: Analysis,
  target: Targets,
  constants: Constants,
  activity_coefficients: Coefficients,
}

Problem is Json

// An other ion that has a field of its own. Among the others, it would only carry charge.
pub data MisplacedIon { name: Text, field: Text }

table field_that_counts(lowercase_name: Str) -> Str? {
  "calcium" or "ca" => "calcium_mol_per_l"
  "bicarbonate" or "hco3" or "carbonate" or "co3" => "total_carbonate_mol_per_l"
  else              => none
}

pub fn parse(input: [u8]) -> Problem {
  claim if succeeds {
    every ion in result.analysis.other_ions {
      ion.name.lower_ascii() is not "calcium" | "ca" | "bicarbonate" | "hco3" | "carbonate" | "co3"
    }
  }

  problem = json.decode_strict<Problem>(input)
  for ion in problem.analysis.other_ions {
    if field_that_counts(ion.name.lower_ascii()) is some(field) {
      fail MisplacedIon { name: ion.name, field }
    }
  }

  problem
}
