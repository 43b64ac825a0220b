// When random crashes fall, and how long the network stays bad.
import server/scenarios { run_command }
import ../main { success, with_tool }

test "a late waiver doesn't draw the random crashes away from a ride" with scenarios {
  with_tool(() => {
    options = "--hold 10m --reconcilers 1 --crashes 1000 --loss 0 --repeat 0 --delay 0s"
    ran = run_command("fees - {options}", input: "ride ann b1 h 0:00\nwaive b1 0:00 r1 8000:00")
    expect ran == success("""
      bike  rider  undocked  returned  ride  hold
      b1    ann     0:00:00         -  lost  after

      Fees: 1 (1 lost, 0 late, 0 in time).
      Waived: 1 (100.00).
      """)
  })
}

test "a short scenario's network is still bad at the deadline, and through the hold"
    with scenarios {
  with_tool(() => {
    options = "--reconcilers 1 --loss 100 --repeat 0 --delay 0s --crashes 0"
    expect run_command("fees - {options}", input: "ride ann b1 h 0:00 m 0:21") == success("""
      bike  rider  undocked  returned  ride     hold
      b1    ann     0:00:00   0:21:00  in-time  -

      Fees: 1 (0 lost, 0 late, 1 in time).
      """)

    held = run_command("fees - --hold 1h --loss 100 --crashes 0", input: "ride ann b1 h 0:00")
    expect held == success("""
      bike  rider  undocked  returned  ride  hold
      b1    ann     0:00:00         -  lost  after

      Fees: 1 (1 lost, 0 late, 0 in time).
      """)
  })
}

test "with no rides there are no random crashes, but a crash line still happens" with scenarios {
  input = """
    # No rides today.
    crash r2 0:10 0:20
    """

  with_tool(() => {
    ran = run_command("run - --crashes 1000", input: input)
    expect ran == success("""
      bike  rider  from  undocked  to  returned  fee

      rider  owes

      Messages: 0 sent, 0 lost, 0 repeated. Crashes: 1.
      """)
  })
}
