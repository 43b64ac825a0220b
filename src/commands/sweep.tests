// What `sweep` prints.
import server/scenarios { run_command }
import ../main { perfect_network, success, with_tool }

// Returns how many messages a run or a sweep says were sent, lost and repeated, and its crashes.
fn counts_from(arguments: Str) -> List<Int> {
  ran = run_command(arguments)
  expect ran.exit_code == 0 and ran.stdout.ends_with("every rule held.\n")
  line = ran.stdout.cut_text("Messages: ").1 else panic("it printed no counts")
  line.words().filter_map(word => word.trim_suffix(".").to_int())
}

test "a sweep makes the same runs as run does with each seed" with scenarios {
  with_tool(() => {
    singles = [5, 6, 7].map(seed => counts_from("run late-return.txt --seed {seed}"))
    expect counts_from("sweep late-return.txt --seed 5 --runs 3")
      == List.filled_by(4, place => singles.sum(counts => counts[place]))
    expect counts_from("sweep late-return.txt --seed {Int.max_value()} --runs 2").size == 4
    expect run_command("sweep late-return.txt --runs 0").exit_code == 2
  })
}

test "a sweep adds up its runs' messages and crashes" with scenarios {
  input = "ride ann b1 h 0:00 m 0:20\nride cy b3 m 0:10\ncrash r1 5:00 6:00\n"
  with_tool(() => {
    expect run_command("sweep - --runs 5 --reconcilers 1 {perfect_network}", input: input)
      == success("Runs: 5. Messages: 30 sent, 0 lost, 0 repeated. Crashes: 5.")
  })
}
