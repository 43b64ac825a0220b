// What `run` prints, and the scenarios and options that it takes.
import server/scenarios { run_command }
import ../main { perfect_network, refusal, success, with_tool }

test "run prints the trips, the balances and the verdict" with scenarios {
  with_tool(() => {
    ran = run_command("run late-return.txt --fee 12.50")
    tables = """
      bike  rider  from    undocked  to      returned  fee
      b1    ann    harbor   0:00:00  market   0:15:00  -
      b1    bob    market   0:30:00  pier     0:50:00  -
      b2    cy     pier     0:20:00  market   0:40:00  reversed
      b3    dee    harbor   1:00:00  -              -  charged

      rider   owes
      ann     0.00
      bob     0.00
      cy      0.00
      dee    12.50
      """

    expect ran.exit_code == 0
    expect ran.stdout.starts_with(tables)
    expect ran.stdout.ends_with("\nEvery reconciler agrees, and every rule held.\n")
  })
}

const readme: [u8] = embed "../../README.md"

test "README.md's example prints what it shows" with scenarios {
  with_tool(() => {
    output = run_command("run late-return.txt").stdout
    expect readme.contains("$ out/docktrips run scenarios/late-return.txt\n{output}```")
  })
}

test "the user's deadline decides whether a held-up return is charged for" with scenarios {
  with_tool(() => {
    expect run_command("run late-return.txt --deadline 2h30m").stdout.contains("0:40:00  reversed")
    expect run_command("run late-return.txt --deadline 5h").stdout.contains("0:40:00  -")
  })
}

test "one report to one reconciler takes a batch and an ack" with scenarios {
  with_tool(() => {
    ran = run_command("run - --reconcilers 1 {perfect_network}", input: "ride ann b1 harbor 0:00")
    expect ran.stdout.contains("\nMessages: 2 sent, 0 lost, 0 repeated. Crashes: 0.\n")
  })
}

test "lost counts repeated copies too, so it can be more than sent" with scenarios {
  options = "--reconcilers 1 --loss 0 --repeat 100 --delay 0s --crashes 0"
  input = """
    ride ann b1 h 0:00
    crash r1 0:00 0:10
    """

  with_tool(() => {
    ran = run_command("run - {options}", input: input)
    expect ran == success("""
      bike  rider  from  undocked  to  returned  fee
      b1    ann    h      0:00:00  -          -  charged

      rider    owes
      ann    100.00

      Messages: 8 sent, 10 lost, 8 repeated. Crashes: 1.
      """)
  })
}

test "names are compared exactly, and sorted by their bytes" with scenarios {
  input = "\u{feff}ride ann b2 h 0:00\r\nride Ann B2 h 0:01\r\n\r\n"
    + "ride ann b10 h 0:02:30  # Lost too.\r\n"

  with_tool(() => {
    ran = run_command("run - --fee 0.05 --reconcilers 1 {perfect_network}", input: input)
    expect ran == success("""
      bike  rider  from  undocked  to  returned  fee
      B2    Ann    h      0:01:00  -          -  charged
      b10   ann    h      0:02:30  -          -  charged
      b2    ann    h      0:00:00  -          -  charged

      rider  owes
      Ann    0.05
      ann    0.10

      Messages: 6 sent, 0 lost, 0 repeated. Crashes: 0.
      """)
  })
}

test "bad input is refused, and an empty scenario isn't" with scenarios {
  with_tool(() => {
    expect run_command("run x") == refusal("\"x\": no such file or folder")
    expect run_command("run late-return.txt --reconcilers 1")
      == refusal("line 11: no station or reconciler is named r2")
    expect run_command("run - --loss 101")
      == refusal("--loss: has to be from 0 to 100 (see --help)")
    for command in ["run", "fees", "sweep"] {
      expect run_command("{command} - --hold 8760001h")
        == refusal("--hold: has to be from 0s to 8760000h (see --help)")
      expect run_command("{command} - --hold -1s")
        == refusal("--hold has to be a length of time, such as 250ms, 30s or 1h30m (see --help)")
    }

    for option in ["--fee -1", "--reconcilers 0", "--delay 25h", "--crashes -1", "--repeat 101"] {
      expect run_command("run - {option}").exit_code == 2
    }

    scenarios.write_file("binary", [u8('\n'), 0xff])
    expect run_command("run binary") == refusal("line 2: this isn't UTF-8")
    expect run_command("run -", input: "").exit_code == 0
  })
}

test "a ride on a bicycle that's never returned is refused, even on an earlier line"
    with scenarios {
  with_tool(() => {
    expect run_command("run -", input: "ride bob b1 m 9:00 h 9:20\nride ann b1 h 0:00\n")
      == refusal("line 1: b1 is still out on the ride at line 2")
  })
}

test "what generate prints can be run" with scenarios {
  with_tool(() => {
    made = run_command("generate --rides 60 --seed 3").stdout
    expect made == run_command("generate --rides 60 --seed 3").stdout
    expect made != run_command("generate --rides 60 --seed 4").stdout
    ran = run_command("run -", input: made)
    expect ran.exit_code == 0 and ran.stdout.contains("reversed")
  })
}
