// The command: reads the terms, runs the solver and prints the report.
import cli
import cores
import io
import ./goal { BudgetTooSmall, Goal, Proportion }
import ./integrand { Positive }
import ./report
import ./sampler { OutOfRange }
import ./solver { Threads }
import ./term { InvalidLine, parse_terms }

const tolerance_not_met: u8 = 1
const bad_input: u8 = 2
const output_lost: u8 = 3

// Adds up weighted integrals, which are read from FILE or standard input.
//
// Each line has a weight, a function, and bounds for each dimension:
//
//     2.5 gaussian(0.3, 0.01) 0..1 0..1
//
// With s the sum of the coordinates, and r the distance from (C, C, ...):
//
//     gaussian(C, W)      exp(-r^2 / (2 W^2))
//     lorentzian(C, W)    1 / (1 + r^2 / W^2)
//     breit_wigner(M, W)  1 / ((s - M^2)^2 + M^2 W^2)
//     exponential(K)      exp(K s)
//     cosine(K)           cos(K s)
//     power(P)            s^P
//     log()               ln s
//
// Up to eight functions can be multiplied with *. Each may list its own axes in
// brackets, counting the bounds from 1, and its s and r then use only those:
//
//     5 breit_wigner(91.19, 2.495)[1] * gaussian(0, 0.3)[2, 3] 100..1e6 -1..1 -1..1
//
// Give --tolerance, --relative or both. With --relative, the tolerance is FRACTION
// times the absolute value of the whole sum, so -r 1e-6 asks for about six digits.
// With both it's the larger of the two, so add --tolerance if the sum may be 0.
data Options {
  file: cli.FileOrDash?,
  tolerance: Positive?,    // the absolute error to allow in the sum
  relative: Proportion?,   // the error to allow as a part of the sum, above 0 and below 1
  threads: Threads?,       // how many workers to run (default: one for each core)
  max_evaluations: Size?,  // give up rather than evaluate more than N times
} where tolerance is not none or relative is not none, "--tolerance or --relative is needed"

Options is cli.Cli {
  file as "FILE",
  tolerance as "-t --tolerance ERROR",
  relative as "-r --relative FRACTION",
  threads as "-j --threads"
}

type NoTerms {}

fn run(options: Options) -> u8 {
  // It exits with 0 only after the solver has met the tolerance that was asked for.
  claim before solver.solve(_, goal, _) {
    identical(goal.tolerance, options.tolerance else 0.0)
      and identical(goal.relative, options.relative)
      and goal.budget == options.max_evaluations
  }

  claim if succeeds and result == 0 {
    last solver.solve returned outcome and outcome.verdict == :converged
  }

  terms = parse_terms(io.reader_or_stdin(options.file?.path()).read_all().utf8_lossy())
  if terms.is_empty() { fail NoTerms {} }

  goal = Goal {
    tolerance: options.tolerance else 0.0,
    relative: options.relative,
    budget: options.max_evaluations,
  }

  outcome = solver.solve(terms, goal, options.threads else cores.count())
  io.write_stdout(report.format(terms, outcome)) catch e {
    return io.report(output_lost, "integrate: the output is incomplete: {e}")
  }

  if outcome.verdict == :converged { 0 } else { tolerance_not_met }
}

fn main() -> u8 {
  options = cli.read<Options>("integrate") catch e { return cli.report(e) }
  run(options) catch failure {
    message: LogLine = match failure {
      io.Error(e) => "{e}"
      NoTerms(_) => "the input has no terms"
      InvalidLine(e) => "line {e.line}: {e.mistake.message}"
      OutOfRange(e) => "line {e.line}: the term is out of double precision's range"
      BudgetTooSmall(e) => "--max-evaluations must be at least {e.needed}, to sample each term once"
    }

    io.report(bad_input, "integrate: {message}")
  }
}
