// Who is charged when a reconciler has many reports to take in at once.
import server/scenarios { run_command }
import ../main { perfect_network, success, with_tool }

// This many riders each take a bicycle on the same journey.
fn crowd(size: Int, journey: Str) -> Text {
  List.filled_by(size, at => "ride p{at + 1} b{at + 1} {journey}\n").join("")
}

const no_fees = """
  bike  rider  undocked  returned  ride  hold

  Fees: 0 (0 lost, 0 late, 0 in time).
  """

test "catching up with peers charges nobody who was in time" with scenarios {
  others = "ride cy c1 h 0:30\nride dee c2 h 0:30 m 4:00\ncrash r3 0:00 5:00"
  with_tool(() => {
    ran = run_command("fees - {perfect_network}", input: crowd(256, "h 0:00 m 0:20") + others)
    expect ran == success("""
      bike  rider  undocked  returned  ride  hold
      c1    cy      0:30:00         -  lost  -
      c2    dee     0:30:00   4:00:00  late  -

      Fees: 2 (1 lost, 1 late, 0 in time).
      """)
  })
}

test "catching up with a station charges nobody who was in time" with scenarios {
  input = crowd(200, "h 0:10 h 0:30") + "offline h 0:00 5:00"
  with_tool(() => {
    expect run_command("fees - {perfect_network}", input: input) == success(no_fees)
  })
}

test "a reconciler that had an undock before it went down still charges on restart" with scenarios {
  input = "ride ann a1 h 0:00 m 0:20\n{crowd(200, "h 0:10 m 0:30")}crash r3 0:05 5:00"
  with_tool(() => {
    expect run_command("fees - {perfect_network}", input: input) == success("""
      bike  rider  undocked  returned  ride     hold
      a1    ann     0:00:00   0:20:00  in-time  -

      Fees: 1 (0 lost, 0 late, 1 in time).
      """)
  })
}

test "a busy station's returns get round in time, with nothing down" with scenarios {
  options = "--deadline 52m --delay 5m --loss 0 --repeat 0 --crashes 0"
  with_tool(() => {
    ran = run_command("fees - {options}", input: crowd(2000, "h 0:00 h 0:01"))
    expect ran == success(no_fees)
  })
}
