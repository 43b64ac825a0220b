// Times as people write them here: H:MM or H:MM:SS since the run began. The hours go on past 24.

// This keeps every time in a run well inside a Moment's range. It's about a thousand years.
pub const max_hours = 8_760_000

pub fn parse(text: Str) -> Moment? {
  (hours_text, some(rest)) = text.cut(':') else return none
  (minutes_text, seconds_text) = rest.cut(':')
  hours = try hours_text.parse_digits(10)
  if hours > max_hours { return none }
  minutes = try parse_below_sixty(minutes_text)
  seconds = try parse_below_sixty(seconds_text else "00")
  Moment.from_seconds(Int(hours) * 3600 + minutes * 60 + seconds)
}

fn parse_below_sixty(text: Str) -> Int? {
  number = try text.parse_digits(10)
  if text.size == 2 and number < 60 { Int(number) } else { none }
}

pub fn format(time: Moment) -> Text {
  seconds = time.seconds()
  "{seconds / 3600}:{(seconds / 60 % 60).zero_pad(2)}:{(seconds % 60).zero_pad(2)}"
}

expect parse("26:05") == Moment.epoch() + 26h + 5m
expect format(Moment.epoch() + 26h + 5m + 9s) == "26:05:09"

test "a time reads back as it was written" (seconds: u32) {
  time = Moment.from_seconds(seconds)
  expect parse(format(time)) == time
}

test "other text isn't a time" {
  bad = each("", "5", ":05", "1:5", "1:60", "-1:00", "1:00:", "1:00:00:00", "8760001:00")
  expect parse(bad) is none
}
