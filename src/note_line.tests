import ./dates { Dates }
import ./helpers { date, week_of }

// Reads the line as if it came under the heading "Jan 3".
fn notes(line: Str) -> Text {
  week = week_of("2027-01-04")
  var scanner = Scanner(line, Dates { last: date("2027-01-03") }, week.monday)
  found = read(edit scanner, 1, week, :twelve_hour)
  found
    .map(note => {
      night = if note.is_overnight { " overnight" } else { "" }
      "{note.action} {note.date.day} {note.time.hour}:{note.time.minute.zero_pad(2)}{night}"
    })
    .join(", ")
}

test "a day is read in each style" {
  line = each(
    "Mon 1/4 drop-off 8:30am, pickup 5:30 PM",
    "Jan 4: 8:30 a.m. dropped off; 5:30 p.m. picked up.",
    "2027-01-04 in 8:30am out 17:30",
    "• 1/4 8:30am–5:30pm",
    "- Monday, January 4th - from 8:30 AM to 5:30 PM EST",
    "Dropped off on 1/4 at 8:30am - p/u @5:30pm",
    "4 Jan. 2027 8:30 a.m. EST to 5:30 p.m. EST",
    "•Jan.4th 8:30am-5:30pm",
  )
  expect notes(line) == "drop_off 4 8:30, pickup 4 17:30"
}

test "a line with no date takes the last one" {
  expect notes("pickup noon") == "pickup 3 12:00"
  expect notes(each("Mon 1/4:", "", "----")) == ""
}

test "a line may have several stretches or dates" {
  expect notes("1/4 8am-noon, 2pm-5pm")
    == "drop_off 4 8:00, pickup 4 12:00, drop_off 4 14:00, pickup 4 17:00"
  expect notes(each("Fri 1/8 7pm - Sat 1/9 1am overnight", "-8th Jan 7pm-9th Jan 1am overnight"))
    == "drop_off 8 19:00 overnight, pickup 9 1:00 overnight"
}

test "a word that isn't understood is queried" {
  expect notes("1/4 8am-5pm canceled") fails :unknown_word("canceled", :hash)
  expect notes("1/4 no pickup 5pm") fails :unknown_word("no", :take_out)
  expect notes("1/4 17:30 pickup PM") fails :unknown_word("pm", :hash)
}

test "a time and its action have to come together" {
  line = each("1/4 pickup", "1/4 5pm", "1/4 8am 5pm", "1/4 8am-", "drop 8am-5pm", "1/4 overnight")
  expect notes(line) fails :unmatched_time
  expect notes(each("1/8 7pm-1am overnight", "1/4 8am-8am")) fails :backward_range
}

test "a date after its time is queried" {
  line =
    each("8am drop-off 1/4", "8am in 1/4, 5pm out", "1/4 in 8am out 5pm 1/5", "1/4-1/5 8am-5pm")
  expect notes(line) fails :misplaced_date
  expect notes("7pm dropoff; 1/4 1am pickup overnight") fails :misplaced_date
}

test "a drop-off or a pickup that's given as a range is queried" {
  line = each(
    "1/4 drop-off 8am-8:15am, pickup 5pm-5:15pm",
    "1/4 8am-8:15am drop-off, 5pm-5:15pm pickup",
    "1/4 in 8am-noon, out noon-1pm",
    "1/4 drop-off 8am-8:15am, pickup",
  )
  expect notes(line) fails :unmatched_time
}

// The ways that actions and times can stand between two commas.
table Phrase   | form: Str                   | is_clear: Bool {
  action_first | "<action> <start>"          | true
  time_first   | "<start> <action>"          | true
  range        | "<start><to><end>"          | true
  no_time      | "<action>"                  | false
  window       | "<action> <start><to><end>" | false
  window_first | "<start><to><end> <action>" | false
  end_only     | "<action> until <end>"      | false
}

fn check_phrases(phrases: [Phrase], to: Str) {
  var written = List<Text>(), meant = List<Text>()
  for index, phrase in phrases {
    (word, action) = if index % 2 == 0 { ("in", "drop_off") } else { ("out", "pickup") }
    (start, end) = ("{13 + index}:00", "{13 + index}:30")
    written.push(
      phrase.form
        .replace("<action>", word)
        .replace("<to>", to)
        .replace("<start>", start)
        .replace("<end>", end)
    )
    meant.push(
      if phrase is :range { "drop_off 3 {start}, pickup 3 {end}" } else { "{action} 3 {start}" }
    )
  }

  line = written.join(", ")
  found = notes(line) catch doubt { "{doubt}" }
  expected = if phrases.all(phrase => phrase.is_clear) {
    meant.join(", ")
  } else {
    "unmatched_time"
  }

  expect (line, found) == (line, expected)
}

test "a line means what its phrases mean, and is queried if any of them is unclear" {
  set_time_limit(120s)
  to = each("-", " to ")
  var lines: List<List<Phrase>> = [[]]
  for _ in 0..4 {
    lines = lines.flat_map(line => Phrase.all.map(phrase => line + [phrase]))
    for line in lines { check_phrases(line, to) }
  }
}

test "a joining word may come before an action, or after one that has its time" {
  word = each("to", "until", "-")
  line = each("in 8am {word} out 5pm", "8am in {word} 5pm out", "8am in {word} out at 5pm")
  expect notes(line) == "drop_off 3 8:00, pickup 3 17:00"
}

test "only a dash may come between an action and its time" {
  action = each("in", "picked up")
  time = each("5pm", "at 5pm", "- 5pm", "1/4 - 5pm")
  expect notes("{action} - {time}") == notes("{action} {time}")
  expect notes("{action} {each("to", "until")} {time}") fails :unmatched_time
}
