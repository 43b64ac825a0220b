// These tests run the real main on a simulated machine.
import random
import server/scenarios { CommandResult, run_command }
import ./helpers { undock }
import ./plans { FewNodes, PlannedFault, PlannedRide, PlannedWaiver, text_of }
import ./reports { Undock }
import ./scenario { Ride }

const late_return: [u8] = embed "../scenarios/late-return.txt"

fn with_tool(scene: fn()) {
  scenarios.run(main, autostart: false, () => {
    scenarios.write_file("late-return.txt", late_return)
    scene()
  })
}

const perfect_network = "--loss 0 --repeat 0 --delay 0s --crashes 0"

test "run prints the trips, the balances and the verdict" with scenarios {
  with_tool(() => {
    ran = run_command("run late-return.txt --fee 12.50")
    tables = """
      bike  rider  from    undocked  to      returned  fee
      b1    ann    harbor   0:00:00  market   0:15:00  -
      b1    bob    market   0:30:00  pier     0:50:00  -
      b2    cy     pier     0:20:00  market   0:40:00  reversed
      b3    dee    harbor   1:00:00  -              -  charged

      rider   owes
      ann     0.00
      bob     0.00
      cy      0.00
      dee    12.50
      """

    expect ran.exit_code == 0
    expect ran.stdout.starts_with(tables)
    expect ran.stdout.ends_with("\nEvery reconciler agrees, and every rule held.\n")
  })
}

test "the user's deadline decides whether a held-up return is charged for" with scenarios {
  with_tool(() => {
    expect run_command("run late-return.txt --deadline 2h30m").stdout.contains("0:40:00  reversed")
    expect run_command("run late-return.txt --deadline 5h").stdout.contains("0:40:00  -")
  })
}

test "one report to one reconciler takes a batch and an ack" with scenarios {
  with_tool(() => {
    ran = run_command("run - --reconcilers 1 {perfect_network}", input: "ride ann b1 harbor 0:00")
    expect ran.stdout.contains("\nMessages: 2 sent, 0 lost, 0 repeated. Crashes: 0.\n")
  })
}

fn refusal(message: Str) -> CommandResult {
  CommandResult { exit_code: 2, stderr: "docktrips: {message}\n" }
}

test "bad input is refused, and an empty scenario isn't" with scenarios {
  with_tool(() => {
    expect run_command("run x") == refusal("\"x\": no such file or folder")
    expect run_command("run late-return.txt --reconcilers 1")
      == refusal("line 11: no station or reconciler is named r2")
    expect run_command("run - --loss 101")
      == refusal("--loss: has to be from 0 to 100 (see --help)")
    for command in ["run", "fees", "sweep"] {
      expect run_command("{command} - --hold 8760001h")
        == refusal("--hold: has to be from 0s to 8760000h (see --help)")
      expect run_command("{command} - --hold -1s")
        == refusal("--hold has to be a length of time, such as 250ms, 30s or 1h30m (see --help)")
    }

    for option in ["--fee -1", "--reconcilers 0", "--delay 25h", "--crashes -1", "--repeat 101"] {
      expect run_command("run - {option}").exit_code == 2
    }

    scenarios.write_file("binary", [u8('\n'), 0xff])
    expect run_command("run binary") == refusal("line 2: this isn't UTF-8")
    expect run_command("run -", input: "").exit_code == 0
  })
}

test "the trace tells the story of a rebuilt trip and a reversed fee" with scenarios {
  input = """
    ride ann b1 harbor 0:00 market 0:15
    ride bob b1 pier 0:30 harbor 0:50
    offline pier 0:10 1:00
    crash market 0:10 3:00
    """

  with_tool(() => {
    ran = run_command("run - --reconcilers 1 {perfect_network} --trace story", input: input)
    story = ran.stdout.cut_text("\n\n").0.lines().map(line => line.trim())
    expect story == [
      "0:00:00  ann takes b1 from harbor",
      "0:10:00  fault starts: offline pier",
      "0:10:00  market crashes",
      "0:15:00  b1 is returned to market",
      "0:30:00  bob takes b1 from pier",
      "0:50:00  b1 is returned to harbor",
      "1:00:00  fault ends: offline pier",
      "1:02:30  r1 rebuilds ann's 0:00:00 trip on b1: its return is missing, "
        + "and the return at 0:50:00 isn't its own",
      "2:00:00  r1 saves the fee for ann's 0:00:00 trip on b1",
      "3:00:00  market restarts",
      "3:00:00  r1 saves the reversal of the fee for ann's 0:00:00 trip on b1",
    ]
  })
}

test "the trace shows each hold begin, and the ground for each fee" with scenarios {
  input = """
    ride ann b1 harbor 0:00 market 0:20
    ride cy b2 pier 4:00
    offline market 0:15 3:30
    crash pier 1:00 3:30
    """

  with_tool(() => {
    options = "--reconcilers 1 --hold 1h {perfect_network} --trace story"
    ran = run_command("run - {options}", input: input)
    expect ran.stdout.lines().filter(line => line.contains("  r1 ")).map(line => line.trim()) == [
      "2:00:00  r1 holds the fee for ann's 0:00:00 trip on b1",
      "3:00:00  r1 saves the fee for ann's 0:00:00 trip on b1",
      "3:00:00  r1 charges for ann's 0:00:00 trip on b1: the hold has ended and most reconcilers "
        + "know of no return, with no word from market, pier",
      "3:32:30  r1 saves the reversal of the fee for ann's 0:00:00 trip on b1",
      "6:00:00  r1 holds the fee for cy's 4:00:00 trip on b2",
      "6:00:00  r1 saves the fee for cy's 4:00:00 trip on b2",
      "6:00:00  r1 charges for cy's 4:00:00 trip on b2: word from every station shows that it "
        + "wasn't back by the deadline",
    ]
  })
}

test "the trace shows a waiver entered, and each reconciler saving it once" with scenarios {
  input = """
    ride cy b3 market 0:10
    crash r2 5:00 7:00
    offline r3 5:00 8:00
    waive b3 0:10 r2 6:00
    waive b3 0:10 r1 9:00
    """

  with_tool(() => {
    ran = run_command("run - {perfect_network} --trace story", input: input)
    expect ran.exit_code == 0
    expect ran.stdout.lines().filter(line => line.contains("waiver")).map(line => line.trim()) == [
      "6:00:00  staff enter a waiver at r2 for cy's 0:10:00 trip on b3",
      "6:00:00  r2 saves the waiver for cy's 0:10:00 trip on b3",
      "7:00:00  r1 saves the waiver for cy's 0:10:00 trip on b3",
      "8:02:30  r3 saves the waiver for cy's 0:10:00 trip on b3",
      "9:00:00  staff enter a waiver at r1 for cy's 0:10:00 trip on b3",
    ]
  })
}

test "the full trace shows word being asked for and given" with scenarios {
  with_tool(() => {
    options = "--reconcilers 1 --hold 1h {perfect_network} --trace all"
    trace = run_command("run - {options}", input: "ride ann b1 harbor 0:00").stdout
    expect trace.contains(" 2:00:00  r1 sends harbor a request for word, and any facts after 0\n")
    expect trace.contains(" 2:00:00  r1 gets 1 fact with the word of 1 node from harbor\n")
  })
}

test "the full trace shows a report saved before it's acknowledged" with scenarios {
  with_tool(() => {
    input = "ride ann b1 harbor 0:00"
    ran = run_command("run - --reconcilers 1 {perfect_network} --trace all", input: input)
    expect ran.stdout.lines()[..7].map(line => line.trim_prefix(" 0:00:00  ")) == [
      "ann takes b1 from harbor",
      "harbor sends r1 1 fact up to 1",
      "r1 gets 1 fact up to 1 from harbor",
      "r1 saves the undock for ann's 0:00:00 trip on b1",
      "r1 sends harbor an ack up to 1",
      "harbor gets an ack up to 1 from r1",
      "harbor saves r1's ack up to 1",
    ]
  })
}

test "what generate prints can be run" with scenarios {
  with_tool(() => {
    made = run_command("generate --rides 60 --seed 3").stdout
    expect made == run_command("generate --rides 60 --seed 3").stdout
    expect made != run_command("generate --rides 60 --seed 4").stdout
    ran = run_command("run -", input: made)
    expect ran.exit_code == 0 and ran.stdout.contains("reversed")
  })
}

// Returns the number of messages that a run or a sweep says it sent.
fn messages_sent(arguments: Str) -> Int? {
  ran = run_command(arguments)
  expect ran.exit_code == 0 and ran.stdout.ends_with("every rule held.\n")
  (try ran.stdout.cut_text("Messages: ").1).cut(' ').0.to_int()
}

test "a sweep makes the same runs as run does with each seed" with scenarios {
  with_tool(() => {
    singles = [5, 6, 7].filter_map(seed => messages_sent("run late-return.txt --seed {seed}"))
    expect messages_sent("sweep late-return.txt --seed 5 --runs 3") == singles.sum()
    expect messages_sent("sweep late-return.txt --seed {Int.max_value()} --runs 2") is not none
    expect run_command("sweep late-return.txt --runs 0").exit_code == 2
  })
}

// What `fees` prints when every rule holds.
fn fee_report(lines: Str) -> CommandResult {
  CommandResult { exit_code: 0, stdout: "{lines}\nEvery reconciler agrees, and every rule held.\n" }
}

const day_with_r2_down = """
  ride ann b1 harbor 0:00 market 0:20
  ride bob b2 harbor 0:05 market 4:30
  ride cy b3 market 0:10
  crash r2 0:15 5:00
  """

test "fees lists each trip that was ever charged" with scenarios {
  with_tool(() => {
    expect run_command("fees - {perfect_network}", input: day_with_r2_down) == fee_report("""
      bike  rider  undocked  returned  ride     hold
      b1    ann     0:00:00   0:20:00  in-time  -
      b2    bob     0:05:00   4:30:00  late     -
      b3    cy      0:10:00         -  lost     -

      Fees: 3 (1 lost, 1 late, 1 in time).
      """)
  })
}

test "fees calls a return at the deadline itself in time" with scenarios {
  input = """
    ride ann b1 harbor 0:00 market 2:00
    ride bob b2 harbor 0:00 market 2:00:01
    ride cy b3 harbor 0:00 harbor 0:10
    offline market 1:00 3:00
    """

  with_tool(() => {
    expect run_command("fees - {perfect_network}", input: input) == fee_report("""
      bike  rider  undocked  returned  ride     hold
      b1    ann     0:00:00   2:00:00  in-time  -
      b2    bob     0:00:00   2:00:01  late     -

      Fees: 2 (0 lost, 1 late, 1 in time).
      """)
  })
}

test "fees traces the same run as run does" with scenarios {
  with_tool(() => {
    arguments = "late-return.txt --seed 9 --trace all"
    trace = run_command("run {arguments}").stdout.cut_text("\n\n").0
    expect run_command("fees {arguments}").stdout.starts_with("{trace}\n\nbike  rider  undocked")
  })
}

test "with a hold, a reconciler that was down doesn't charge for a ride that was in time"
    with scenarios {
  with_tool(() => {
    ran = run_command("fees - --hold 1h {perfect_network}", input: day_with_r2_down)
    expect ran == fee_report("""
      bike  rider  undocked  returned  ride  hold
      b2    bob     0:05:00   4:30:00  late  during
      b3    cy      0:10:00         -  lost  during

      Fees: 2 (1 lost, 1 late, 0 in time).
      """)
  })
}

test "a long hold waits out a station that's offline" with scenarios {
  input = """
    ride ann b1 harbor 0:00 market 0:20
    ride cy b3 harbor 0:10
    offline market 0:15 6:00
    """

  with_tool(() => {
    ran = run_command("fees - --hold 8h {perfect_network}", input: input)
    expect ran == fee_report("""
      bike  rider  undocked  returned  ride  hold
      b3    cy      0:10:00         -  lost  during

      Fees: 1 (1 lost, 0 late, 0 in time).
      """)
  })
}

test "once a short hold has ended, most reconcilers may charge without that station"
    with scenarios {
  input = """
    ride ann b1 harbor 0:00 market 0:20
    ride cy b3 harbor 0:10
    offline market 0:15 6:00
    """

  with_tool(() => {
    ran = run_command("fees - --hold 1h {perfect_network}", input: input)
    expect ran == fee_report("""
      bike  rider  undocked  returned  ride     hold
      b1    ann     0:00:00   0:20:00  in-time  after
      b3    cy      0:10:00         -  lost     after

      Fees: 2 (1 lost, 0 late, 1 in time).
      """)
  })
}

test "half of the reconcilers can't charge, so a return can still come in first" with scenarios {
  input = """
    ride ann b1 harbor 0:10 market 0:20
    offline market 0:15 6:00
    crash r2 0:00 8:00
    """

  with_tool(() => {
    ran = run_command("fees - --hold 1h --reconcilers 2 {perfect_network}", input: input)
    expect ran == fee_report("""
      bike  rider  undocked  returned  ride  hold

      Fees: 0 (0 lost, 0 late, 0 in time).
      """)
  })
}

test "a long hold charges just the lost bicycles, however bad the network" with scenarios {
  input = """
    ride ann b1 harbor 0:00 market 0:15
    ride bob b1 market 0:30 pier 0:50
    ride cy b2 pier 0:20 market 2:20
    ride dee b3 harbor 1:00
    ride eve b4 market 0:40
    offline market 0:10 9:00
    cut r1 r2 1:00 7:00
    crash r3 2:00 6:30
    """

  with_tool(() => {
    ran = run_command("fees - --hold 48h --loss 60 --repeat 30 --crashes 20 --seed 7", input: input)
    expect ran == fee_report("""
      bike  rider  undocked  returned  ride  hold
      b3    dee     1:00:00         -  lost  during
      b4    eve     0:40:00         -  lost  during

      Fees: 2 (2 lost, 0 late, 0 in time).
      """)
  })
}

test "a hold of no time is still a hold" with scenarios {
  input = """
    ride ann b1 harbor 0:00 market 0:20
    ride cy b3 market 0:10
    offline r2 0:15 5:00
    """

  with_tool(() => {
    ran = run_command("fees - --hold 0s {perfect_network}", input: input)
    expect ran == fee_report("""
      bike  rider  undocked  returned  ride  hold
      b3    cy      0:10:00         -  lost  after

      Fees: 1 (1 lost, 0 late, 0 in time).
      """)
  })
}

test "a fee that's saved at the hold's last instant was charged during it" with scenarios {
  with_tool(() => {
    ran = run_command("fees - --hold 1us {perfect_network}", input: "ride cy b3 market 0:10")
    expect ran.stdout.contains("lost  during\n")
  })
}

test "a hold changes no final trip or balance" with scenarios {
  with_tool(() => {
    city = run_command("generate --rides 60 --bikes 20").stdout
    plain = final_tables(run_command("run -", input: city))
    for hold in ["0s", "1h", "8760000h"] {
      expect final_tables(run_command("run - --hold {hold}", input: city)) == plain
      expect run_command("sweep - --hold {hold} --runs 3", input: city).exit_code == 0
    }
  })
}

// Returns the words of a run's tables. A fee that was reversed counts as none.
fn final_tables(ran: CommandResult) -> List<Text> {
  expect ran.exit_code == 0
  tables = ran.stdout.cut_text("Messages: ").0
  tables.words().map(word => if word == "reversed" { "-" } else { "{word}" })
}

test "a hold sends nothing more while no fee is held" with scenarios {
  with_tool(() => {
    scenarios.write_file(
      "quiet",
      "ride ann b1 harbor 0:00 market 0:10\nride bob b1 market 999:00 pier 999:10",
    )
    expect run_command("run quiet --hold 1h") == run_command("run quiet")
  })
}

// What `run` prints with one reconciler on a perfect network, when every rule holds.
fn run_report(tables: Str, messages: Int) -> CommandResult {
  fee_report("{tables}\n\nMessages: {messages} sent, 0 lost, 0 repeated. Crashes: 0.")
}

test "a waiver gives the rider their fee back, and isn't a message" with scenarios {
  input = """
    ride ann b1 harbor 0:00 market 0:20
    ride cy b3 market 0:10
    ride dee b4 harbor 0:30
    waive b3 0:10 r1 6:00
    """

  tables = """
    bike  rider  from    undocked  to      returned  fee
    b1    ann    harbor   0:00:00  market   0:20:00  -
    b3    cy     market   0:10:00  -              -  waived
    b4    dee    harbor   0:30:00  -              -  charged

    rider    owes
    ann      0.00
    cy       0.00
    dee    100.00
    """

  with_tool(() => {
    ran = run_command("run - --reconcilers 1 {perfect_network}", input: input)
    expect ran == run_report(tables, messages: 8)
  })
}

test "a waiver leaves the rider's other fees alone" with scenarios {
  input = """
    waive b1 0:40:00 r1 9:00  # stolen
    ride ann b1 harbor 0:00 market 0:20
    ride cy b1 market 0:40
    ride cy b2 harbor 1:00
    ride bob b5 harbor 0:05 market 4:30
    """

  tables = """
    bike  rider  from    undocked  to      returned  fee
    b1    ann    harbor   0:00:00  market   0:20:00  -
    b1    cy     market   0:40:00  -              -  waived
    b2    cy     harbor   1:00:00  -              -  charged
    b5    bob    harbor   0:05:00  market   4:30:00  reversed

    rider   owes
    ann     0.00
    bob     0.00
    cy     25.50
    """

  with_tool(() => {
    ran = run_command("run - --fee 25.50 --reconcilers 1 {perfect_network}", input: input)
    expect ran == run_report(tables, messages: 12)
  })
}

test "fees counts a waiver that was entered at a reconciler that was down" with scenarios {
  input = """
    ride ann b1 harbor 0:00 market 0:20
    ride cy b3 market 0:10
    ride dee b4 harbor 0:30
    crash r2 5:00 7:00
    offline r2 7:00 12:00
    waive b3 0:10 r2 6:00
    """

  with_tool(() => {
    expect run_command("fees - {perfect_network}", input: input) == fee_report("""
      bike  rider  undocked  returned  ride  hold
      b3    cy      0:10:00         -  lost  -
      b4    dee     0:30:00         -  lost  -

      Fees: 2 (2 lost, 0 late, 0 in time).
      Waived: 1 (100.00).
      """)
  })
}

test "fees totals waivers that were entered at once, on both sides of a cut" with scenarios {
  input = """
    ride ann b1 harbor 0:00 market 0:15
    ride dee b3 harbor 1:00
    ride eve b4 market 0:40
    ride eve b5 pier 0:50
    offline market 0:10 9:00
    cut r1 r3 29:00 35:00
    waive b3 1:00 r1 30:00
    waive b5 0:50 r3 30:00
    """

  with_tool(() => {
    options = "--fee 12.25 --hold 48h --loss 60 --repeat 30 --crashes 20 --seed 7"
    expect run_command("fees - {options}", input: input) == fee_report("""
      bike  rider  undocked  returned  ride  hold
      b3    dee     1:00:00         -  lost  during
      b4    eve     0:40:00         -  lost  during
      b5    eve     0:50:00         -  lost  during

      Fees: 3 (3 lost, 0 late, 0 in time).
      Waived: 2 (24.50).
      """)
  })
}

test "a fee is only given back if it was charged, and only once" with scenarios {
  input = """
    ride ann b1 harbor 0:00 market 0:20  # Never charged.
    waive b1 0:00 r1 6:00
    ride ann b2 harbor 0:00 market 4:00  # Waived, and then returned.
    waive b2 0:00 r2 3:00
    ride ann b3 harbor 0:00 market 4:00  # Returned, and then waived.
    waive b3 0:00 r3 5:00
    ride ann b4 harbor 0:00              # Waived before it's charged.
    waive b4 0:00 r1 0:00
    ride ann b5 harbor 0:00              # Waived three times.
    waive b5 0:00 r1 6:00
    waive b5 0:00 r1 6:00
    waive b5 0:00 r2 6:00
    ride ann b6 harbor 0:00
    """

  with_tool(() => {
    expect run_command("run - {perfect_network}", input: input).stdout.starts_with("""
      bike  rider  from    undocked  to      returned  fee
      b1    ann    harbor   0:00:00  market   0:20:00  -
      b2    ann    harbor   0:00:00  market   4:00:00  reversed
      b3    ann    harbor   0:00:00  market   4:00:00  reversed
      b4    ann    harbor   0:00:00  -              -  waived
      b5    ann    harbor   0:00:00  -              -  waived
      b6    ann    harbor   0:00:00  -              -  charged

      rider    owes
      ann    100.00
      """)
    expect run_command("fees - {perfect_network}", input: input).stdout
      .contains("\nFees: 5 (3 lost, 2 late, 0 in time).\nWaived: 2 (200.00).\n")
    expect run_command("sweep - --loss 50 --crashes 20 --runs 20", input: input).exit_code == 0
  })
}

test "a waiver brings on no fee for a ride that the reconcilers haven't heard of" with scenarios {
  input = """
    ride ann b1 harbor 0:00 harbor 0:20
    offline harbor 0:00 9:00
    waive b1 0:00 r1 3:00
    """

  with_tool(() => {
    expect run_command("fees - {perfect_network}", input: input) == fee_report("""
      bike  rider  undocked  returned  ride  hold

      Fees: 0 (0 lost, 0 late, 0 in time).
      Waived: 0 (0.00).
      """)
  })
}

test "a bad waiver is refused by each command, with its line number" with scenarios {
  rides = "ride ann b1 harbor 0:00 market 0:20\nride cy b3 market 0:10\n"
  with_tool(() => {
    expect run_command("run -", input: "{rides}waive b3 0:11 r1 6:00\n")
      == refusal("line 3: no ride on b3 begins at 0:11")
    expect run_command("fees -", input: "{rides}waive b3 0:10 market 6:00\n")
      == refusal("line 3: no reconciler is named market")
    expect run_command("sweep - --reconcilers 2", input: "waive b3 0:10 r3 6:00\n{rides}")
      == refusal("line 1: no reconciler is named r3")
    expect run_command("run -", input: "{rides}\nwaive b3 0:10 r1 0:09:59\n")
      == refusal("line 4: a waiver can't be entered before its trip begins")
  })
}

test "the order of the rides doesn't decide who is charged" with scenarios {
  ann = "ride ann b1 h 0:00 m 0:20\n"
  bob = "ride bob b2 h 0:00 p 0:20\n"
  cut = "cut r1 r2 0:00 5:00\n"
  with_tool(() => {
    for input in ["{ann}{bob}{cut}", "{cut}{bob}{ann}"] {
      expect run_command("fees - --reconcilers 2 {perfect_network}", input: input) == fee_report("""
        bike  rider  undocked  returned  ride     hold
        b1    ann     0:00:00   0:20:00  in-time  -

        Fees: 1 (0 lost, 0 late, 1 in time).
        """)
    }
  })
}

test "the same lines in any order print the same, traces included" (
  rides: List<PlannedRide>,
  faults: List<PlannedFault>,
  waivers: List<PlannedWaiver>,
  reconcilers: FewNodes,
  has_hold: Bool,
  seed: u16,
) with scenarios {
  set_time_limit(120s)
  text = text_of(rides, faults, reconcilers, waivers)
  var lines = text.lines(), rng = random.new(seed)
  rng.shuffle(edit lines)
  hold = if has_hold { " --hold 20m" } else { "" }
  command = "run - --trace all --reconcilers {reconcilers} --seed {seed}{hold}"
  with_tool(() => {
    ran = run_command(command, input: text)
    expect ran.exit_code == 0
    expect run_command(command, input: lines.join("\n")) == ran
  })
}

test "stations take their first reconciler in the order of their names" with scenarios {
  input = ["s2", "é", "a", "s10", "Z"].map(name => "ride ann b{name} {name} 0:00").join("\n")
  with_tool(() => {
    trace = run_command("run - {perfect_network} --trace all", input: input).stdout
    for sending in ["Z sends r1", "a sends r2", "s10 sends r3", "s2 sends r1", "é sends r2"] {
      expect trace.contains(" 0:00:00  {sending} 1 fact")
    }
  })
}

test "a late waiver doesn't draw the random crashes away from a ride" with scenarios {
  with_tool(() => {
    options = "--hold 10m --reconcilers 1 --crashes 1000 --loss 0 --repeat 0 --delay 0s"
    ran = run_command("fees - {options}", input: "ride ann b1 h 0:00\nwaive b1 0:00 r1 8000:00")
    expect ran == fee_report("""
      bike  rider  undocked  returned  ride  hold
      b1    ann     0:00:00         -  lost  after

      Fees: 1 (1 lost, 0 late, 0 in time).
      Waived: 1 (100.00).
      """)
  })
}

test "a short scenario's network is still bad at the deadline, and through the hold"
    with scenarios {
  with_tool(() => {
    options = "--reconcilers 1 --loss 100 --repeat 0 --delay 0s --crashes 0"
    expect run_command("fees - {options}", input: "ride ann b1 h 0:00 m 0:21") == fee_report("""
      bike  rider  undocked  returned  ride     hold
      b1    ann     0:00:00   0:21:00  in-time  -

      Fees: 1 (0 lost, 0 late, 1 in time).
      """)

    held = run_command("fees - --hold 1h --loss 100 --crashes 0", input: "ride ann b1 h 0:00")
    expect held == fee_report("""
      bike  rider  undocked  returned  ride  hold
      b1    ann     0:00:00         -  lost  after

      Fees: 1 (1 lost, 0 late, 0 in time).
      """)
  })
}

// This many riders each take a bicycle on the same journey.
fn crowd(size: Int, journey: Str) -> Text {
  List.filled_by(size, at => "ride p{at + 1} b{at + 1} {journey}\n").join("")
}

const no_fees = """
  bike  rider  undocked  returned  ride  hold

  Fees: 0 (0 lost, 0 late, 0 in time).
  """

test "catching up with peers charges nobody who was in time" with scenarios {
  others = "ride cy c1 h 0:30\nride dee c2 h 0:30 m 4:00\ncrash r3 0:00 5:00"
  with_tool(() => {
    ran = run_command("fees - {perfect_network}", input: crowd(256, "h 0:00 m 0:20") + others)
    expect ran == fee_report("""
      bike  rider  undocked  returned  ride  hold
      c1    cy      0:30:00         -  lost  -
      c2    dee     0:30:00   4:00:00  late  -

      Fees: 2 (1 lost, 1 late, 0 in time).
      """)
  })
}

test "catching up with a station charges nobody who was in time" with scenarios {
  input = crowd(200, "h 0:10 h 0:30") + "offline h 0:00 5:00"
  with_tool(() => {
    expect run_command("fees - {perfect_network}", input: input) == fee_report(no_fees)
  })
}

test "a reconciler that had an undock before it went down still charges on restart" with scenarios {
  input = "ride ann a1 h 0:00 m 0:20\n{crowd(200, "h 0:10 m 0:30")}crash r3 0:05 5:00"
  with_tool(() => {
    expect run_command("fees - {perfect_network}", input: input) == fee_report("""
      bike  rider  undocked  returned  ride     hold
      a1    ann     0:00:00   0:20:00  in-time  -

      Fees: 1 (0 lost, 0 late, 1 in time).
      """)
  })
}

test "a busy station's returns get round in time, with nothing down" with scenarios {
  options = "--deadline 52m --delay 5m --loss 0 --repeat 0 --crashes 0"
  with_tool(() => {
    ran = run_command("fees - {options}", input: crowd(2000, "h 0:00 h 0:01"))
    expect ran == fee_report(no_fees)
  })
}

// No scenario file can say that Bob takes a bicycle that Ann never returns. It's a way to make a
// run that breaks rules, since Bob's return reverses Ann's fee.
fn impossible_scenario() -> Scenario {
  var plan = scenario.parse("ride bob b1 pier 3:00 market 3:10\noffline pier 0:00 5:00", 3)
  plan.rides.insert(0, Ride { start: Undock { ..undock("ann", 0), station: "market" }, back: none })
  plan
}

test "run, fees and sweep report what the audit finds, during the run and at its end" {
  options = Options { loss: 0, crashes: 0 }
  expect not each(
    run(impossible_scenario(), options, none),
    list_fees(impossible_scenario(), options, none),
    sweep(impossible_scenario(), options, 3),
  )
  printed = Console.print.calls.map(call => call.args.t).join("\n")
  expect printed.contains("BROKEN: r1 reversed a fee while the bicycle was still out.")
  expect printed.contains("BROKEN: r1 ended with a wrong balance.")
}
