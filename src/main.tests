// The tests in commands/ run the real main on a simulated machine, and this has what they share.
// The one test here calls main's own functions, with a scenario that no file could give it.
import server/scenarios { CommandResult }
import ./helpers { undock }
import ./rules/reports { Undock }
import ./scenario { Ride }

const late_return: [u8] = embed "../scenarios/late-return.txt"

pub fn with_tool(scene: fn()) {
  scenarios.run(main, autostart: false, () => {
    scenarios.write_file("late-return.txt", late_return)
    scene()
  })
}

pub const perfect_network = "--loss 0 --repeat 0 --delay 0s --crashes 0"

pub fn refusal(message: Str) -> CommandResult {
  CommandResult { exit_code: 2, stderr: "docktrips: {message}\n" }
}

// How a command ends that prints these lines, and then that every rule held.
pub fn success(lines: Str) -> CommandResult {
  CommandResult { exit_code: 0, stdout: "{lines}\nEvery reconciler agrees, and every rule held.\n" }
}

pub const day_with_r2_down = """
  ride ann b1 harbor 0:00 market 0:20
  ride bob b2 harbor 0:05 market 4:30
  ride cy b3 market 0:10
  crash r2 0:15 5:00
  """

// No scenario file can say that Bob takes a bicycle that Ann never returns. It's a way to make a
// run that breaks rules, since Bob's return reverses Ann's fee.
fn impossible_scenario() -> Scenario {
  var plan = scenario.parse("ride bob b1 pier 3:00 market 3:10\noffline pier 0:00 5:00", 3)
  plan.rides.insert(0, Ride { start: Undock { ..undock("ann", 0), station: "market" }, back: none })
  plan
}

test "run, fees and sweep report what the audit finds, during the run and at its end" {
  options = Options { loss: 0, crashes: 0 }
  expect not each(
    run(impossible_scenario(), options, none),
    list_fees(impossible_scenario(), options, none),
    sweep(impossible_scenario(), options, 3),
  )
  printed = Console.print.calls.map(call => call.args.t).join("\n")
  expect printed.contains("BROKEN: r1 reversed a fee while the bicycle was still out.")
  expect printed.contains("BROKEN: r1 ended with a wrong balance.")
}
