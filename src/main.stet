// The command line. It exits with 1 if a run goes wrong, and with 2 if it can't begin.
import cli
import io
import system
import ./cluster { Cluster, NeverSettled, Setup }
import ./digests { Depth }
import ./mirrors { Policy }
import ./network { Faults, Percent, Span }
import ./player { StepFailed }
import ./scripts { BadLine }
import ./storms { Storm }
import ./violations { Violation }

// Simulates map mirrors that repair their differences over an unreliable network.
data Options {
  seed: u32 = 1,            // the same seed repeats a run exactly
  loss: Percent = 15,       // percent of messages that are lost
  repeat: Percent = 10,     // percent of messages that arrive twice
  delay: Span = 300ms,      // the most that an ordinary message is delayed
  late: Percent = 2,        // percent of messages that are very late
  late_by: Span = 2m,       // the most that those are delayed
  skew: Span = 5s,          // the most that two mirrors' clocks differ by
  marker_life: Span = 30s,  // how long a deletion marker is kept
  depth: Depth = 3,         // levels of the digest tree, which has 16^depth leaves
  trace: Bool,              // print each message that arrives (->) or doesn't (-x)
  command: Command,
}

type Command =
  | play(script: cli.FileOrDash)  // follow a script, or - for standard input
  | storm(Storm)                  // write tiles, crash mirrors and split the network at random

Options is cli.Cli { command as "COMMAND" }

fn Options.setup(self) -> Setup {
  Setup {
    seed: @seed,
    policy: Policy { depth: @depth, marker_life: @marker_life },
    faults: Faults { loss: @loss, repeat: @repeat, delay: @delay, late: @late, late_by: @late_by },
    skew: @skew,
    is_traced: @trace,
  }
}

type Failure = bad_input(Text) | run_failed(Text)

const never_settled = "the mirrors never settled"

fn play(file: cli.FileOrDash, setup: Setup) {
  bytes = io.reader_or_stdin(file.path()).read_all() catch e { fail Failure.bad_input("{e}") }
  source = bytes.utf8() else fail Failure.bad_input("the script isn't UTF-8")
  script = scripts.parse(source) catch BadLine { number, problem } {
    fail Failure.bad_input("line {number}: {problem.description}")
  }

  var simulation = Cluster.new(script.names, setup)
  player.play(edit simulation, script) catch e {
    fail Failure.run_failed(match e {
      StepFailed(step) => "line {step.line_number}: {step.reason}"
      Violation(violation) => simulation.explain(violation)
      NeverSettled(_) => never_settled
    })
  }
}

fn storm(plan: Storm, setup: Setup) {
  var simulation = Cluster.new(plan.names(), setup)
  report = plan.run(edit simulation, setup.seed) catch e {
    fail Failure.run_failed(match e {
      Violation(violation) => simulation.explain(violation)
      NeverSettled(_) => never_settled
    })
  }

  Console.print("{report}All rules held.")
}

fn run(options: Options) {
  match options.command {
    :play(file) => play(file, options.setup())
    :storm(plan) => storm(plan, options.setup())
  }
}

fn report_error(exit_code: u8, message: Str) -> u8 {
  io.report(exit_code, "mirrors: {system.unquoted_line(message)}")
}

fn main() -> u8 {
  options = cli.read<Options>("mirrors") catch e { return cli.report(e) }
  run(options) catch failure {
    return match failure {
      :bad_input(message) => report_error(2, message)
      :run_failed(message) => report_error(1, message)
    }
  }

  0
}
