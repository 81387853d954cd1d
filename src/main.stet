// The command: reads a scenario, runs it, and prints what happened.
import cli
import io
import system
import ./cluster { Cluster }
import ./explain
import ./network { Conditions, Percent }
import ./scenario { Scenario, Span, end_of_time }
import ./summary
import ./waits { Waits }

// Simulates a cluster whose scheduler evicts less important jobs to fit urgent ones.
// FILE, or else standard input, has a line for each machine and each job:
//
//   machine NAME cpu=N memory=N
//   job NAME cpu=N memory=N priority=N [shutdown=TIME] [at=TIME] [runs=TIME] [within=TIME]
data Options {
  file: cli.FileOrDash?,
  loss: Percent = 10,   // how many messages in 100 are lost
  repeat: Percent = 5,  // how many in 100 of the rest arrive twice
  delay: Span = 50ms,   // the longest that a message takes
  seed: Int = 1,        // picks the network's faults
  until: Span?,         // stop at this time, and not when nothing more can happen
  waits: Bool,          // print only how long each job waited, and whether it met its limit
} where loss < 100 or until is not none, "with --loss 100 a run never settles, so it needs --until"

Options is cli.Cli {
  file as "FILE",
  loss as "--loss PERCENT",
  repeat as "--repeat PERCENT",
  delay as "--delay TIME",
  until as "--until TIME"
}

fn read_scenario(file: cli.FileOrDash?) -> Scenario {
  input = io.reader_or_stdin(file?.path()).read_all()
  scenario.parse(input.utf8() else fail NotText {})
}

type NotText {}

fn print_run(given: Scenario, options: Options, add: fn([u8]) fails io.Error) {
  conditions = Conditions {
    loss: options.loss,
    repeat: options.repeat,
    max_delay: options.delay,
    seed: options.seed,
  }

  var simulated = Cluster.new(given, conditions), waited = Waits.new(given)
  simulated.run(options.until else end_of_time, (now, event) => {
    waited.record(now, event)
    if not options.waits and explain.timeline_line(given, now, event) is some(line) {
      add("{line}\n")
    }
  })

  add(
    if options.waits {
      waited.report(given, simulated)
    } else {
      summary.describe(given, simulated, waited)
    }
  )
}

fn complain(exit_code: u8, message: Str) -> u8 {
  io.report(exit_code, "makeroom: {system.unquoted_line(message)}")
}

fn main() -> u8 {
  options = cli.read<Options>("makeroom") catch e { return cli.report(e) }
  given = read_scenario(options.file) catch e {
    return match e {
      scenario.Mistake(mistake) => complain(1, "line {mistake.line_number}: {mistake.message}")
      NotText(_) => complain(1, "the scenario isn't UTF-8")
      io.Error(reason) => complain(2, "{reason}")
    }
  }

  io.with_stdout(add => print_run(given, options, add)) catch e {
    return complain(3, "the output is incomplete: {e}")
  }

  0
}
