// What `--trace` shows.
import server/scenarios { run_command }
import ../main { perfect_network, success, with_tool }

test "the trace tells the story of a rebuilt trip and a reversed fee" with scenarios {
  input = """
    ride ann b1 harbor 0:00 market 0:15
    ride bob b1 pier 0:30 harbor 0:50
    offline pier 0:10 1:00
    crash market 0:10 3:00
    """

  with_tool(() => {
    ran = run_command("run - --reconcilers 1 {perfect_network} --trace story", input: input)
    story = ran.stdout.cut_text("\n\n").0.lines().map(line => line.trim())
    expect story == [
      "0:00:00  ann takes b1 from harbor",
      "0:10:00  fault starts: offline pier",
      "0:10:00  market crashes",
      "0:15:00  b1 is returned to market",
      "0:30:00  bob takes b1 from pier",
      "0:50:00  b1 is returned to harbor",
      "1:00:00  fault ends: offline pier",
      "1:02:30  r1 rebuilds ann's 0:00:00 trip on b1: its return is missing, "
        + "and the return at 0:50:00 isn't its own",
      "2:00:00  r1 saves the fee for ann's 0:00:00 trip on b1",
      "3:00:00  market restarts",
      "3:00:00  r1 saves the reversal of the fee for ann's 0:00:00 trip on b1",
    ]
  })
}

test "the trace shows each hold begin, and the ground for each fee" with scenarios {
  input = """
    ride ann b1 harbor 0:00 market 0:20
    ride cy b2 pier 4:00
    offline market 0:15 3:30
    crash pier 1:00 3:30
    """

  with_tool(() => {
    options = "--reconcilers 1 --hold 1h {perfect_network} --trace story"
    ran = run_command("run - {options}", input: input)
    expect ran.stdout.lines().filter(line => line.contains("  r1 ")).map(line => line.trim()) == [
      "2:00:00  r1 holds the fee for ann's 0:00:00 trip on b1",
      "3:00:00  r1 saves the fee for ann's 0:00:00 trip on b1",
      "3:00:00  r1 charges for ann's 0:00:00 trip on b1: the hold has ended and most reconcilers "
        + "know of no return, with no word from market, pier",
      "3:32:30  r1 saves the reversal of the fee for ann's 0:00:00 trip on b1",
      "6:00:00  r1 holds the fee for cy's 4:00:00 trip on b2",
      "6:00:00  r1 saves the fee for cy's 4:00:00 trip on b2",
      "6:00:00  r1 charges for cy's 4:00:00 trip on b2: word from every station shows that it "
        + "wasn't back by the deadline",
    ]
  })
}

test "the trace shows a waiver entered, and each reconciler saving it once" with scenarios {
  input = """
    ride cy b3 market 0:10
    crash r2 5:00 7:00
    offline r3 5:00 8:00
    waive b3 0:10 r2 6:00
    waive b3 0:10 r1 9:00
    """

  with_tool(() => {
    ran = run_command("run - {perfect_network} --trace story", input: input)
    expect ran.exit_code == 0
    expect ran.stdout.lines().filter(line => line.contains("waiver")).map(line => line.trim()) == [
      "6:00:00  staff enter a waiver at r2 for cy's 0:10:00 trip on b3",
      "6:00:00  r2 saves the waiver for cy's 0:10:00 trip on b3",
      "7:00:00  r1 saves the waiver for cy's 0:10:00 trip on b3",
      "8:02:30  r3 saves the waiver for cy's 0:10:00 trip on b3",
      "9:00:00  staff enter a waiver at r1 for cy's 0:10:00 trip on b3",
    ]
  })
}

test "the full trace shows a report saved before it's acknowledged" with scenarios {
  with_tool(() => {
    input = "ride ann b1 harbor 0:00"
    ran = run_command("run - --reconcilers 1 {perfect_network} --trace all", input: input)
    expect ran.stdout.lines()[..7].map(line => line.trim_prefix(" 0:00:00  ")) == [
      "ann takes b1 from harbor",
      "harbor sends r1 1 fact up to 1",
      "r1 gets 1 fact up to 1 from harbor",
      "r1 saves the undock for ann's 0:00:00 trip on b1",
      "r1 sends harbor an ack up to 1",
      "harbor gets an ack up to 1 from r1",
      "harbor saves r1's ack up to 1",
    ]
  })
}

test "the full trace shows word being asked for and given" with scenarios {
  with_tool(() => {
    options = "--reconcilers 1 --hold 1h {perfect_network} --trace all"
    trace = run_command("run - {options}", input: "ride ann b1 harbor 0:00").stdout
    expect trace.contains(" 2:00:00  r1 sends harbor a request for word, and any facts after 0\n")
    expect trace.contains(" 2:00:00  r1 gets 1 fact with the word of 1 node from harbor\n")
  })
}

test "fees traces the same run as run does" with scenarios {
  with_tool(() => {
    arguments = "late-return.txt --seed 9 --trace all"
    trace = run_command("run {arguments}").stdout.cut_text("\n\n").0
    expect run_command("fees {arguments}").stdout.starts_with("{trace}\n\nbike  rider  undocked")
  })
}

test "the trace shows a trip rebuilt with its own return" with scenarios {
  input = """
    ride ann b1 h 0:00 m 0:10
    ride bob b1 m 0:10 h 0:40
    offline m 0:05 3:00
    """

  with_tool(() => {
    ran = run_command("run - --reconcilers 1 {perfect_network} --trace story", input: input)
    expect ran == success("""
       0:00:00  ann takes b1 from h
       0:05:00  fault starts: offline m
       0:10:00  b1 is returned to m
       0:10:00  bob takes b1 from m
       0:40:00  b1 is returned to h
       3:00:00  fault ends: offline m
       3:02:30  r1 rebuilds ann's 0:00:00 trip on b1: it ended at 0:10:00, and the return at 0:40:00 isn't its own

      bike  rider  from  undocked  to  returned  fee
      b1    ann    h      0:00:00  m    0:10:00  -
      b1    bob    m      0:10:00  h    0:40:00  -

      rider  owes
      ann    0.00
      bob    0.00

      Messages: 43 sent, 37 lost, 0 repeated. Crashes: 0.
      """)
  })
}

test "the trace shows a waiver that waits out a crash and a hold" with scenarios {
  input = """
    ride cy b3 m 0:10
    crash r1 0:30 1:30
    waive b3 0:10 r1 1:00
    waive b3 0:10 r1 4:00
    """

  with_tool(() => {
    ran = run_command(
      "fees - --hold 1h --reconcilers 1 {perfect_network} --trace story",
      input: input,
    )
    expect ran == success("""
       0:10:00  cy takes b3 from m
       0:30:00  r1 crashes
       1:00:00  staff enter a waiver at r1 for cy's 0:10:00 trip on b3
       1:00:00  r1 saves the waiver for cy's 0:10:00 trip on b3
       1:30:00  r1 restarts
       2:10:00  r1 holds the fee for cy's 0:10:00 trip on b3
       2:10:00  r1 saves the fee for cy's 0:10:00 trip on b3
       2:10:00  r1 charges for cy's 0:10:00 trip on b3: word from every station shows that it wasn't back by the deadline
       4:00:00  staff enter a waiver at r1 for cy's 0:10:00 trip on b3

      bike  rider  undocked  returned  ride  hold
      b3    cy      0:10:00         -  lost  during

      Fees: 1 (1 lost, 0 late, 0 in time).
      Waived: 1 (100.00).
      """)
  })
}
