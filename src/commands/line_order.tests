// That names decide a run, and the order of a scenario's lines doesn't.
import random
import server/scenarios { run_command }
import ../main { perfect_network, success, with_tool }
import ../plans { FewNodes, PlannedFault, PlannedRide, PlannedWaiver, text_of }

test "the order of the rides doesn't decide who is charged" with scenarios {
  ann = "ride ann b1 h 0:00 m 0:20\n"
  bob = "ride bob b2 h 0:00 p 0:20\n"
  cut = "cut r1 r2 0:00 5:00\n"
  with_tool(() => {
    for input in ["{ann}{bob}{cut}", "{cut}{bob}{ann}"] {
      expect run_command("fees - --reconcilers 2 {perfect_network}", input: input) == success("""
        bike  rider  undocked  returned  ride     hold
        b1    ann     0:00:00   0:20:00  in-time  -

        Fees: 1 (0 lost, 0 late, 1 in time).
        """)
    }
  })
}

test "the same lines in any order print the same, traces included" (
  rides: List<PlannedRide>,
  faults: List<PlannedFault>,
  waivers: List<PlannedWaiver>,
  reconcilers: FewNodes,
  has_hold: Bool,
  seed: u16,
) with scenarios {
  set_time_limit(120s)
  text = text_of(rides, faults, reconcilers, waivers)
  var lines = text.lines(), rng = random.new(seed)
  rng.shuffle(edit lines)
  hold = if has_hold { " --hold 20m" } else { "" }
  command = "run - --trace all --reconcilers {reconcilers} --seed {seed}{hold}"
  with_tool(() => {
    ran = run_command(command, input: text)
    expect ran.exit_code == 0
    expect run_command(command, input: lines.join("\n")) == ran
  })
}

test "stations take their first reconciler in the order of their names" with scenarios {
  input = ["s2", "é", "a", "s10", "Z"].map(name => "ride ann b{name} {name} 0:00").join("\n")
  with_tool(() => {
    trace = run_command("run - {perfect_network} --trace all", input: input).stdout
    for sending in ["Z sends r1", "a sends r2", "s10 sends r3", "s2 sends r1", "é sends r2"] {
      expect trace.contains(" 0:00:00  {sending} 1 fact")
    }
  })
}
