// Who is charged under `--hold`, and what a hold leaves alone.
import server/scenarios { CommandResult, run_command }
import ../main { day_with_r2_down, perfect_network, success, with_tool }

test "with a hold, a reconciler that was down doesn't charge for a ride that was in time"
    with scenarios {
  with_tool(() => {
    ran = run_command("fees - --hold 1h {perfect_network}", input: day_with_r2_down)
    expect ran == success("""
      bike  rider  undocked  returned  ride  hold
      b2    bob     0:05:00   4:30:00  late  during
      b3    cy      0:10:00         -  lost  during

      Fees: 2 (1 lost, 1 late, 0 in time).
      """)
  })
}

test "a long hold waits out a station that's offline" with scenarios {
  input = """
    ride ann b1 harbor 0:00 market 0:20
    ride cy b3 harbor 0:10
    offline market 0:15 6:00
    """

  with_tool(() => {
    ran = run_command("fees - --hold 8h {perfect_network}", input: input)
    expect ran == success("""
      bike  rider  undocked  returned  ride  hold
      b3    cy      0:10:00         -  lost  during

      Fees: 1 (1 lost, 0 late, 0 in time).
      """)
  })
}

test "once a short hold has ended, most reconcilers may charge without that station"
    with scenarios {
  input = """
    ride ann b1 harbor 0:00 market 0:20
    ride cy b3 harbor 0:10
    offline market 0:15 6:00
    """

  with_tool(() => {
    ran = run_command("fees - --hold 1h {perfect_network}", input: input)
    expect ran == success("""
      bike  rider  undocked  returned  ride     hold
      b1    ann     0:00:00   0:20:00  in-time  after
      b3    cy      0:10:00         -  lost     after

      Fees: 2 (1 lost, 0 late, 1 in time).
      """)
  })
}

test "half of the reconcilers can't charge, so a return can still come in first" with scenarios {
  input = """
    ride ann b1 harbor 0:10 market 0:20
    offline market 0:15 6:00
    crash r2 0:00 8:00
    """

  with_tool(() => {
    ran = run_command("fees - --hold 1h --reconcilers 2 {perfect_network}", input: input)
    expect ran == success("""
      bike  rider  undocked  returned  ride  hold

      Fees: 0 (0 lost, 0 late, 0 in time).
      """)
  })
}

test "most reconcilers that come back together after a hold may charge for a ride in time"
    with scenarios {
  input = """
    ride ann b1 h 0:00 m 0:20
    crash r2 0:10 5:00
    crash r3 0:10 5:00
    offline r1 4:00 9:00
    offline m 4:00 9:00
    """

  with_tool(() => {
    ran = run_command("fees - --hold 1h {perfect_network}", input: input)
    expect ran == success("""
      bike  rider  undocked  returned  ride     hold
      b1    ann     0:00:00   0:20:00  in-time  after

      Fees: 1 (0 lost, 0 late, 1 in time).
      """)
  })
}

test "a long hold charges just the lost bicycles, however bad the network" with scenarios {
  input = """
    ride ann b1 harbor 0:00 market 0:15
    ride bob b1 market 0:30 pier 0:50
    ride cy b2 pier 0:20 market 2:20
    ride dee b3 harbor 1:00
    ride eve b4 market 0:40
    offline market 0:10 9:00
    cut r1 r2 1:00 7:00
    crash r3 2:00 6:30
    """

  with_tool(() => {
    ran = run_command("fees - --hold 48h --loss 60 --repeat 30 --crashes 20 --seed 7", input: input)
    expect ran == success("""
      bike  rider  undocked  returned  ride  hold
      b3    dee     1:00:00         -  lost  during
      b4    eve     0:40:00         -  lost  during

      Fees: 2 (2 lost, 0 late, 0 in time).
      """)
  })
}

test "a hold of no time is still a hold" with scenarios {
  input = """
    ride ann b1 harbor 0:00 market 0:20
    ride cy b3 market 0:10
    offline r2 0:15 5:00
    """

  with_tool(() => {
    ran = run_command("fees - --hold 0s {perfect_network}", input: input)
    expect ran == success("""
      bike  rider  undocked  returned  ride  hold
      b3    cy      0:10:00         -  lost  after

      Fees: 1 (1 lost, 0 late, 0 in time).
      """)
  })
}

// Returns the words of a run's tables. A fee that was reversed counts as none.
fn final_tables(ran: CommandResult) -> List<Text> {
  expect ran.exit_code == 0
  tables = ran.stdout.cut_text("Messages: ").0
  tables.words().map(word => if word == "reversed" { "-" } else { "{word}" })
}

test "a hold changes no final trip or balance" with scenarios {
  with_tool(() => {
    city = run_command("generate --rides 60 --bikes 20").stdout
    plain = final_tables(run_command("run -", input: city))
    for hold in ["0s", "1h", "8760000h"] {
      expect final_tables(run_command("run - --hold {hold}", input: city)) == plain
      expect run_command("sweep - --hold {hold} --runs 3", input: city).exit_code == 0
    }
  })
}

test "a hold sends nothing more while no fee is held" with scenarios {
  with_tool(() => {
    scenarios.write_file(
      "quiet",
      "ride ann b1 harbor 0:00 market 0:10\nride bob b1 market 999:00 pier 999:10",
    )
    expect run_command("run quiet --hold 1h") == run_command("run quiet")
  })
}
