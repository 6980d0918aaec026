must not panic

import cli
import io
import json
import ./dosing
import ./equilibrium { BeyondPrecision, Equilibria }
import ./problem
import ./report
import ./water { RawWater }

// Calculates the lime and acid doses that bring water to a target pH and saturation index.
data Options {
  file: cli.FileOrDash,  // the analysis, targets and constants, as JSON (- for standard input)
}

Options is cli.Cli { file as "FILE" }

const exit_reached: u8 = 0
const exit_refused: u8 = 1
const exit_bad_input: u8 = 2
const exit_beyond_precision: u8 = 3
const exit_output_lost: u8 = 4

type OutputLost { cause: io.Error }

fn print(text: Str) {
  io.write_stdout(text) catch cause { fail OutputLost { cause } }
}

fn run(options: Options) -> u8 {
  given = problem.parse(io.reader_or_stdin(options.file.path()).read_all())
  equilibria = Equilibria(given.constants, given.activity_coefficients)
  raw = RawWater(equilibria, given.analysis)
  print(report.analysis(raw))

  outcome = dosing.solve(equilibria, raw.water, given.target)
  print("\n{report.outcome(outcome)}")
  if outcome is :reached(_) { exit_reached } else { exit_refused }
}

fn main() -> u8 {
  options = cli.read<Options>("limedose") catch e { return cli.report(e) }
  run(options) catch e {
    match e {
      io.Error(cause) => io.report(exit_bad_input, "limedose: {cause}")
      json.Error(cause) => io.report(exit_bad_input, "limedose: invalid input: {cause}")
      BeyondPrecision(_) => io.report(
        exit_beyond_precision,
        "limedose: the numbers are too extreme to solve accurately. Check the targets and units",
      )
      OutputLost(lost) => io.report(exit_output_lost, "limedose: output was lost: {lost.cause}")
    }
  }
}
