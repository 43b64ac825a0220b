// The command line. Only this module reads or prints anything.
import cli
import io
import system
import ./generator { City }
import ./network { Conditions, Delay, Percent }
import ./rules/accounts { Fee }
import ./rules/fees { Policy }
import ./rules/protocol { ReconcilerCount }
import ./run_time
import ./scenario { Mistake, Scenario }
import ./simulation { Setup }
import ./summary
import ./tracing { Detail }
import ./trial { Counts, Outcome }

// Simulates bike-share stations and the reconcilers that turn their reports into trips and fees.
type Command =
  | run(file: cli.FileOrDash, Options, Tracing)  // run a scenario, and print its trips and balances
  // run a scenario, and print each trip that was ever charged
  | fees(file: cli.FileOrDash, Options, Tracing)
  // run a scenario with many seeds, to look for a broken rule
  | sweep(file: cli.FileOrDash, Options, Sweep)
  | generate(City)  // print a random scenario

Command is cli.Cli

type Period = Duration where 0s <= it <= run_time.max_hours * 1h, "has to be from 0s to 8760000h"
type CrashCount = Int where 0 <= it <= 1_000_000, "has to be from 0 to 1000000"
type RunCount = Int where it >= 1, "has to be at least 1"

data Options {
  deadline: Period = 2h,             // how long after an undock the fee falls due
  hold: Period? = none,              // how long after that a fee waits for word from every station
  fee: Fee = 100,                    // the missing-return fee
  reconcilers: ReconcilerCount = 3,  // how many there are, named r1, r2 and so on
  loss: Percent = 20,                // the percentage of messages that are lost
  repeat: Percent = 10,              // the percentage of the rest that arrive twice
  delay: Delay = 20s,                // the longest that a message takes
  crashes: CrashCount = 2,           // how many crashes to add at random
  seed: Int = 1,                     // the same seed replays the same run
}

data Tracing {
  trace: Detail?,  // print what happens, as it happens
}

data Sweep {
  runs: RunCount = 100,  // how many seeds to try, counting up from --seed
}

Options is cli.Cli
Tracing is cli.Cli { trace as "--trace" }
Sweep is cli.Cli

fn Options.setup(self) -> Setup {
  Setup {
    policy: Policy { deadline: @deadline, fee: @fee, hold: @hold },
    conditions: Conditions { loss: @loss, repeat: @repeat, max_delay: @delay },
    random_crashes: @crashes,
    seed: @seed,
  }
}

fn read_scenario(file: cli.FileOrDash, reconcilers: ReconcilerCount) -> Scenario {
  scenario.parse(io.reader_or_stdin(file.path()).read_all(), reconcilers)
}

fn run(plan: Scenario, options: Options, trace: Detail?) -> Bool {
  outcome = traced_run(plan, options, trace)
  Console.print(summary.of_run(outcome))
  outcome.violations.is_empty()
}

fn list_fees(plan: Scenario, options: Options, trace: Detail?) -> Bool {
  outcome = traced_run(plan, options, trace)
  Console.print(summary.of_fees(outcome, options.setup().policy, not plan.waivers.is_empty()))
  outcome.violations.is_empty()
}

fn traced_run(plan: Scenario, options: Options, trace: Detail?) -> Outcome {
  names = plan.nodes.keys()
  outcome = trial.run(plan, options.setup(), (now, happening) => {
    if trace is some(detail) and tracing.line(now, happening, detail, names) is some(line) {
      Console.print(line)
    }
  })

  if trace is not none { Console.print("") }
  outcome
}

fn sweep(plan: Scenario, options: Options, runs: RunCount) -> Bool {
  var totals = Counts {}
  for index in 0..runs {
    // Every Int is a seed, so the largest is followed by the smallest.
    seed = options.seed +% index
    outcome = trial.run(plan, Setup { ..options.setup(), seed }, (_, _) => {})
    if not outcome.violations.is_empty() {
      Console.print(summary.of_broken_sweep(seed, outcome.violations))
      return false
    }

    totals.add(outcome.counts)
  }

  Console.print(summary.of_clean_sweep(runs, totals))
  true
}

// Returns whether every rule held.
fn perform(command: Command) -> Bool {
  rules_held = match command {
    :run(file, options, shown) =>
      run(read_scenario(file, options.reconcilers), options, shown.trace)
    :fees(file, options, shown) =>
      list_fees(read_scenario(file, options.reconcilers), options, shown.trace)
    :sweep(file, options, many) =>
      sweep(read_scenario(file, options.reconcilers), options, many.runs)
    :generate(city) => {
      Stdout.write(generator.scenario_text(city))
      true
    }
  }

  // Prints can't fail, so this is where any that were lost come to light.
  if Stdout.flush() is :failed(reason) { fail io.Error { path: "standard output", reason } }
  rules_held
}

fn main() -> u8 {
  command = cli.read<Command>("docktrips") catch e { return cli.report(e) }
  rules_held = perform(command) catch failure {
    return match failure {
      Mistake(e) =>
        io.report(2, "docktrips: line {e.line_number}: {system.unquoted_line(e.message)}")
      io.Error(e) => io.report(2, "docktrips: {e}")
    }
  }

  if rules_held { 0 } else { 1 }
}
