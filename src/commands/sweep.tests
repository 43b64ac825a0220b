// What `sweep` prints.
import server/scenarios { run_command }
import ../main { with_tool }

// Returns the number of messages that a run or a sweep says it sent.
fn messages_sent(arguments: Str) -> Int? {
  ran = run_command(arguments)
  expect ran.exit_code == 0 and ran.stdout.ends_with("every rule held.\n")
  (try ran.stdout.cut_text("Messages: ").1).cut(' ').0.to_int()
}

test "a sweep makes the same runs as run does with each seed" with scenarios {
  with_tool(() => {
    singles = [5, 6, 7].filter_map(seed => messages_sent("run late-return.txt --seed {seed}"))
    expect messages_sent("sweep late-return.txt --seed 5 --runs 3") == singles.sum()
    expect messages_sent("sweep late-return.txt --seed {Int.max_value()} --runs 2") is not none
    expect run_command("sweep late-return.txt --runs 0").exit_code == 2
  })
}
