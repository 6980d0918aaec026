must not panic

part proofs/command

import cli
import io
import json
import ./equilibrium { BeyondPrecision, Equilibria }
import ./feeder
import ./problem
import ./ranges
import ./report
import ./warnings
import ./water { RawWater }
import ./way_out

// Calculates the lime and acid doses that bring water to a target pH and saturation index.
data Options {
  file: cli.FileOrDash,  // the analysis, targets and constants, as JSON (- for standard input)
  step: feeder.Step?,  // round doses up to a multiple of MG mg/L (0.001 to 100), in a short report
}

Options is cli.Cli { file as "FILE", step as "--step MG" }

const exit_reached: u8 = 0
const exit_refused: u8 = 1
const exit_bad_input: u8 = 2
const exit_beyond_precision: u8 = 3
const exit_output_lost: u8 = 4

type OutputLost { cause: io.Error }

fn print(text: Str) {
  io.write_stdout(text) catch cause { fail OutputLost { cause } }
}

// This can't fail, so a warning that can't be written changes nothing else.
fn warn(lines: [Text]) {
  claim succeeds
  claim never uses Stdout

  for line in lines { io.print_error("limedose: warning: {line}") }
}

fn run(options: Options) -> u8 {
  // The problem that's solved is the one that was read.
  claim before ranges.solve(equilibria, water, target) {
    any problem.parse(_) returned given {
      identical(target, given.target.ranges())
        and Equilibria(given.constants, given.activity_coefficients) returns expected
        and identical(equilibria, expected)
        and RawWater(equilibria, given.analysis) returns raw
        and identical(water, raw.water)
    }
  }

  // The imbalance is printed first, so it's reported whatever the answer.
  claim before ranges.solve(_, water, _) {
    any report.analysis(raw) returned text {
      identical(raw.water, water) and io.printed() == text.bytes
    }
  }

  // Once the solver has answered, only the printing can fail.
  claim after ranges.solve(equilibria, water, target) returned outcome {
    print("\n{answer_for(equilibria, water, target, outcome, options.step)}") called
  }

  // What follows it is the solver's answer, with an exit code of 0 for doses and 1 for a refusal.
  claim if succeeds {
    any ranges.solve(equilibria, water, target) returned outcome {
      result == (if outcome is :reached(_) { 0 } else { 1 })
        and io.printed() is some(text)
        and text.ends_with(answer_for(equilibria, water, target, outcome, options.step))
    }
  }

  // The lime's warning goes by the doses that were printed.
  claim before warnings.about_doses(warned_of) {
    any report.answer(outcome, _, stepping) returned _ {
      identical(warned_of, if stepping is :in_steps(set) { :reached(set.plan) } else { outcome })
    }
  }

  given = problem.parse(io.reader_or_stdin(options.file.path()).read_all())
  warn(warnings.about_input(given))

  equilibria = Equilibria(given.constants, given.activity_coefficients)
  raw = RawWater(equilibria, given.analysis)
  warn(warnings.about_imbalance(raw.analyzed))
  print(report.analysis(raw))

  target = given.target.ranges()
  outcome = ranges.solve(equilibria, raw.water, target)
  stepping = feeder.set_in_steps(equilibria, raw.water, target, outcome, options.step)
  reachable = way_out.find(equilibria, raw.water, target, outcome)
  print("\n{report.answer(outcome, reachable, stepping)}")
  warn(warnings.about_doses(stepping.applied_to(outcome)))
  warn(warnings.about_steps(stepping, options.step))
  if outcome is :reached(_) { exit_reached } else { exit_refused }
}

fn main() -> u8 {
  claim never panics

  // An answer keeps its exit code, and a run that gives none never exits with 0 or 1.
  claim every run(_) returned code { result == code }
  claim if run called and result <= 1 { run returned _ }

  options = cli.read<Options>("limedose") catch e { return cli.report(e) }
  run(options) catch e {
    match e {
      io.Error(cause) => io.report(exit_bad_input, "limedose: {cause}")
      json.Error(cause) => io.report(exit_bad_input, "limedose: invalid input: {cause}")
      problem.MisplacedIon(ion) => io.report(
        exit_bad_input,
        "limedose: invalid input: take {ion.name} out of other_ions, since {ion.field} counts it",
      )
      BeyondPrecision(_) => io.report(
        exit_beyond_precision,
        "limedose: the numbers are too extreme to solve accurately. Check the targets and units",
      )
      OutputLost(lost) => io.report(exit_output_lost, "limedose: output was lost: {lost.cause}")
    }
  }
}
