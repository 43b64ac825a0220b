// The command line. Only this module reads or prints anything.
import cli
import io
import system
import ./accounts { Fee }
import ./fees { Policy }
import ./generator { City }
import ./network { Conditions, Delay, Percent }
import ./protocol { ReconcilerCount }
import ./run_time
import ./scenario { Mistake, Scenario }
import ./simulation { Setup }
import ./summary
import ./tracing { Detail }
import ./trial

// Simulates bike-share stations and the reconcilers that turn their reports into trips and fees.
type Command =
  | run(file: cli.FileOrDash, Options)  // run a scenario, and print its trips and balances
  | generate(City)                      // print a random scenario

Command is cli.Cli

type Deadline = Duration where 0s <= it <= run_time.max_hours * 1h, "has to be from 0s to 8760000h"
type CrashCount = Int where 0 <= it <= 1_000_000, "has to be from 0 to 1000000"

data Options {
  deadline: Deadline = 2h,           // how long after an undock the fee falls due
  fee: Fee = 100,                    // the missing-return fee
  reconcilers: ReconcilerCount = 3,  // how many there are, named r1, r2 and so on
  loss: Percent = 20,                // the percentage of messages that are lost
  repeat: Percent = 10,              // the percentage of the rest that arrive twice
  delay: Delay = 20s,                // the longest that a message takes
  crashes: CrashCount = 2,           // how many crashes to add at random
  trace: Detail?,                    // print what happens, as it happens
  seed: Int = 1,                     // the same seed replays the same run
}

Options is cli.Cli { trace as "--trace" }

fn Options.setup(self) -> Setup {
  Setup {
    policy: Policy { deadline: @deadline, fee: @fee },
    conditions: Conditions { loss: @loss, repeat: @repeat, max_delay: @delay },
    random_crashes: @crashes,
    seed: @seed,
  }
}

fn read_scenario(file: cli.FileOrDash, reconcilers: ReconcilerCount) -> Scenario {
  scenario.parse(io.reader_or_stdin(file.path()).read_all(), reconcilers)
}

fn run(plan: Scenario, options: Options) -> Bool {
  names = plan.nodes.keys()
  outcome = trial.run(plan, options.setup(), (now, happening) => {
    if options.trace is some(detail) and tracing.line(now, happening, detail, names) is some(line) {
      Console.print(line)
    }
  })

  if options.trace is not none { Console.print("") }
  Console.print(summary.of_run(outcome).trim_end())
  outcome.violations.is_empty()
}

// Returns whether every rule held.
fn perform(command: Command) -> Bool {
  match command {
    :run(file, options) => run(read_scenario(file, options.reconcilers), options)
    :generate(city) => {
      io.write_stdout(generator.scenario_text(city))
      true
    }
  }
}

fn main() -> u8 {
  command = cli.read<Command>("docktrips") catch e { return cli.report(e) }
  rules_held = perform(command) catch failure {
    return match failure {
      Mistake(e) =>
        io.report(2, "docktrips: line {e.line_number}: {system.unquoted_line(e.message)}")
      io.Error(e) => io.report(2, "docktrips: {e}")
    }
  }

  if rules_held { 0 } else { 1 }
}
