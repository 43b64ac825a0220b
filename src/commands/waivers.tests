// What `waive` lines do.
import server/scenarios { CommandResult, run_command }
import ../main { perfect_network, refusal, success, with_tool }

// How `run` ends with one reconciler on a perfect network, when every rule holds.
fn run_success(tables: Str, messages: Int) -> CommandResult {
  success("{tables}\n\nMessages: {messages} sent, 0 lost, 0 repeated. Crashes: 0.")
}

test "a waiver gives the rider their fee back, and isn't a message" with scenarios {
  input = """
    ride ann b1 harbor 0:00 market 0:20
    ride cy b3 market 0:10
    ride dee b4 harbor 0:30
    waive b3 0:10 r1 6:00
    """

  tables = """
    bike  rider  from    undocked  to      returned  fee
    b1    ann    harbor   0:00:00  market   0:20:00  -
    b3    cy     market   0:10:00  -              -  waived
    b4    dee    harbor   0:30:00  -              -  charged

    rider    owes
    ann      0.00
    cy       0.00
    dee    100.00
    """

  with_tool(() => {
    ran = run_command("run - --reconcilers 1 {perfect_network}", input: input)
    expect ran == run_success(tables, messages: 8)
  })
}

test "a waiver leaves the rider's other fees alone" with scenarios {
  input = """
    waive b1 0:40:00 r1 9:00  # stolen
    ride ann b1 harbor 0:00 market 0:20
    ride cy b1 market 0:40
    ride cy b2 harbor 1:00
    ride bob b5 harbor 0:05 market 4:30
    """

  tables = """
    bike  rider  from    undocked  to      returned  fee
    b1    ann    harbor   0:00:00  market   0:20:00  -
    b1    cy     market   0:40:00  -              -  waived
    b2    cy     harbor   1:00:00  -              -  charged
    b5    bob    harbor   0:05:00  market   4:30:00  reversed

    rider   owes
    ann     0.00
    bob     0.00
    cy     25.50
    """

  with_tool(() => {
    ran = run_command("run - --fee 25.50 --reconcilers 1 {perfect_network}", input: input)
    expect ran == run_success(tables, messages: 12)
  })
}

test "fees counts a waiver that was entered at a reconciler that was down" with scenarios {
  input = """
    ride ann b1 harbor 0:00 market 0:20
    ride cy b3 market 0:10
    ride dee b4 harbor 0:30
    crash r2 5:00 7:00
    offline r2 7:00 12:00
    waive b3 0:10 r2 6:00
    """

  with_tool(() => {
    expect run_command("fees - {perfect_network}", input: input) == success("""
      bike  rider  undocked  returned  ride  hold
      b3    cy      0:10:00         -  lost  -
      b4    dee     0:30:00         -  lost  -

      Fees: 2 (2 lost, 0 late, 0 in time).
      Waived: 1 (100.00).
      """)
  })
}

test "fees totals waivers that were entered at once, on both sides of a cut" with scenarios {
  input = """
    ride ann b1 harbor 0:00 market 0:15
    ride dee b3 harbor 1:00
    ride eve b4 market 0:40
    ride eve b5 pier 0:50
    offline market 0:10 9:00
    cut r1 r3 29:00 35:00
    waive b3 1:00 r1 30:00
    waive b5 0:50 r3 30:00
    """

  with_tool(() => {
    options = "--fee 12.25 --hold 48h --loss 60 --repeat 30 --crashes 20 --seed 7"
    expect run_command("fees - {options}", input: input) == success("""
      bike  rider  undocked  returned  ride  hold
      b3    dee     1:00:00         -  lost  during
      b4    eve     0:40:00         -  lost  during
      b5    eve     0:50:00         -  lost  during

      Fees: 3 (3 lost, 0 late, 0 in time).
      Waived: 2 (24.50).
      """)
  })
}

test "a fee is only given back if it was charged, and only once" with scenarios {
  input = """
    ride ann b1 harbor 0:00 market 0:20  # Never charged.
    waive b1 0:00 r1 6:00
    ride ann b2 harbor 0:00 market 4:00  # Waived, and then returned.
    waive b2 0:00 r2 3:00
    ride ann b3 harbor 0:00 market 4:00  # Returned, and then waived.
    waive b3 0:00 r3 5:00
    ride ann b4 harbor 0:00              # Waived before it's charged.
    waive b4 0:00 r1 0:00
    ride ann b5 harbor 0:00              # Waived three times.
    waive b5 0:00 r1 6:00
    waive b5 0:00 r1 6:00
    waive b5 0:00 r2 6:00
    ride ann b6 harbor 0:00
    """

  with_tool(() => {
    expect run_command("run - {perfect_network}", input: input).stdout.starts_with("""
      bike  rider  from    undocked  to      returned  fee
      b1    ann    harbor   0:00:00  market   0:20:00  -
      b2    ann    harbor   0:00:00  market   4:00:00  reversed
      b3    ann    harbor   0:00:00  market   4:00:00  reversed
      b4    ann    harbor   0:00:00  -              -  waived
      b5    ann    harbor   0:00:00  -              -  waived
      b6    ann    harbor   0:00:00  -              -  charged

      rider    owes
      ann    100.00
      """)
    expect run_command("fees - {perfect_network}", input: input).stdout
      .contains("\nFees: 5 (3 lost, 2 late, 0 in time).\nWaived: 2 (200.00).\n")
    expect run_command("sweep - --loss 50 --crashes 20 --runs 20", input: input).exit_code == 0
  })
}

test "a waiver brings on no fee for a ride that the reconcilers haven't heard of" with scenarios {
  input = """
    ride ann b1 harbor 0:00 harbor 0:20
    offline harbor 0:00 9:00
    waive b1 0:00 r1 3:00
    """

  with_tool(() => {
    expect run_command("fees - {perfect_network}", input: input) == success("""
      bike  rider  undocked  returned  ride  hold

      Fees: 0 (0 lost, 0 late, 0 in time).
      Waived: 0 (0.00).
      """)
  })
}

test "a bad waiver is refused by each command, with its line number" with scenarios {
  rides = "ride ann b1 harbor 0:00 market 0:20\nride cy b3 market 0:10\n"
  with_tool(() => {
    expect run_command("run -", input: "{rides}waive b3 0:11 r1 6:00\n")
      == refusal("line 3: no ride on b3 begins at 0:11")
    expect run_command("fees -", input: "{rides}waive b3 0:10 market 6:00\n")
      == refusal("line 3: no reconciler is named market")
    expect run_command("sweep - --reconcilers 2", input: "waive b3 0:10 r3 6:00\n{rides}")
      == refusal("line 1: no reconciler is named r3")
    expect run_command("run -", input: "{rides}\nwaive b3 0:10 r1 0:09:59\n")
      == refusal("line 4: a waiver can't be entered before its trip begins")
  })
}
