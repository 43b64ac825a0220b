// Which trips `fees` lists, and what it calls them.
import server/scenarios { run_command }
import ../main { day_with_r2_down, perfect_network, success, with_tool }

test "fees lists each trip that was ever charged" with scenarios {
  with_tool(() => {
    expect run_command("fees - {perfect_network}", input: day_with_r2_down) == success("""
      bike  rider  undocked  returned  ride     hold
      b1    ann     0:00:00   0:20:00  in-time  -
      b2    bob     0:05:00   4:30:00  late     -
      b3    cy      0:10:00         -  lost     -

      Fees: 3 (1 lost, 1 late, 1 in time).
      """)
  })
}

test "fees calls a return at the deadline itself in time" with scenarios {
  input = """
    ride ann b1 harbor 0:00 market 2:00
    ride bob b2 harbor 0:00 market 2:00:01
    ride cy b3 harbor 0:00 harbor 0:10
    offline market 1:00 3:00
    """

  with_tool(() => {
    expect run_command("fees - {perfect_network}", input: input) == success("""
      bike  rider  undocked  returned  ride     hold
      b1    ann     0:00:00   2:00:00  in-time  -
      b2    bob     0:00:00   2:00:01  late     -

      Fees: 2 (0 lost, 1 late, 1 in time).
      """)
  })
}

test "a fee that's saved at the hold's last instant was charged during it" with scenarios {
  with_tool(() => {
    ran = run_command("fees - --hold 1us {perfect_network}", input: "ride cy b3 market 0:10")
    expect ran.stdout.contains("lost  during\n")
  })
}
