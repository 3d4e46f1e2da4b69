import ./helpers { week_of }

const terms = Terms {
  solo_rate: 24,
  shared_rate: 32,
  overtime_rate: 48,
  guaranteed_rate: 30,
  overtime_after: 10 * 60,
  guaranteed: 5 * 60,
}

// Returns the statement's lines, with single spaces between their words.
fn statement(first: Str, second: Str) -> List<Text> {
  week = week_of("2027-01-04")
  printed = text(
    week,
    Agreement { terms, schedule: none },
    notes.read("Family: A\n{first}", week),
    notes.read("Family: B\n{second}", week),
  )
  printed.lines().map(line => line.words().list().join(" "))
}

test "a day with two visits has two rows" {
  lines = statement("1/4 8am-noon, 2pm-3pm", "1/4 11am-12:30pm")
  expect lines[3..5]
    == ["Mon Jan 4 8:00am-12:00pm 11:00am-12:30pm 1h 00m 4h 00m 0h 30m", "2:00pm-3:00pm"]
}

test "only this week's part of an overnight is paid" {
  lines = statement("1/3 8pm - 1/4 7am overnight", "1/10 10pm - 1/11 7am overnight")
  expect lines.has("Mon Jan 4 midnight-7:00am 0h 00m 7h 00m 0h 00m")
  expect lines.has("Sun Jan 10 10:00pm-midnight 0h 00m 0h 00m 2h 00m")
  expect lines.has("Owes $168.00 $48.00")
}

test "overtime is explained" {
  together = statement("1/4 8am-2pm", "1/5 8am-12:01pm")
  expect together.has("Overtime A 0h 00.5m $48.00 $0.40")
  expect together.has(
    "0h 01m of overtime came from both families' solo hours together, so each takes half."
  )

  long = statement("1/4 7am-7pm", "1/4 8am-9pm")
  expect long.has("1h 00m of overtime came from the shared hours, so each pays half.")
  expect long.has("1h 00m of overtime came from A's solo hours.")
  expect long.has("2h 00m of overtime came from B's solo hours.")
}

test "a week with no care pays the guarantee, and says so" {
  lines = statement("1/14 8am-5pm", "")
  expect lines.has("Guaranteed, not worked both 5h 00m $30.00 $150.00")
  expect lines.last_items(3) == [
    "A's notes have no care in this week.",
    "Not paid here: A's 1 stretch outside this week.",
    "B's notes have no care in this week.",
  ]
}
