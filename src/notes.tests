import random
import ./helpers { week_of }
import ./reading { outcome }

test "a date is a heading for the lines below it" {
  expect outcome(["FAMILY: Núñez", "Mon 1/4", "  in 8am", "  out 5pm # late", "1/5", "9am-10am"])
    == "Núñez [540, 60]"
  expect outcome(["Family: A", "8am-5pm"]) == "2 no_date"
}

test "a family may say that it uses the 24-hour clock" {
  expect outcome(["Family: A", "Clock: 24-hour", "1/4 08:30-12:00"]) == "A [210]"
  expect outcome(["Family: A", "1/4 08:30-12:00"]) == "2 no_am_or_pm"
  expect outcome(["Family: A", "Clock: army"]) == "2 unknown_clock"
}

test "a PM that could go with both ends of a range is queried" {
  range = each("5:30-6:30pm", "05:30 to 06:30 P.M.", "1:00-2 pm", "11:58-11:59pm")
  expect outcome(["Family: A", "Clock: 24-hour", "1/4 {range}"]) == "3 shared_pm"
}

test "such a range gets that question even if it would overlap a morning's visit" {
  expect outcome(["Family: A", "Clock: 24-hour", "1/4 8:00-12:00", "5:30-6:30pm"]) == "4 shared_pm"
}

test "a range that can only be read one way may mix the clocks" {
  (range, minutes) = each(
    ("9:00-5:30pm", 510),
    ("5:30-5:30pm", 720),
    ("5:30am-6:30pm", 780),
    ("5:30-18:30", 780),
    ("0:30-1pm", 750),
    ("12:30-1pm", 30),
    ("17:30-6:30pm", 60),
  )
  expect outcome(["Family: A", "Clock: 24-hour", "1/4 {range}"]) == "A [{minutes}]"
}

test "the notes name exactly one family" {
  expect outcome([each("", "Family:", "1/4 8am-5pm")]) == "1 no_family"
  expect outcome(["Family: A", "Family: B"]) == "2 second_family"
  expect outcome(["Family: A"]) == "A []"
}

test "every unclear line is queried, and not the notes that it leaves unpaired" {
  expect outcome(["Family: A", "1/4 in 8am", "out 5:30", "1/5 in 8am", "out 17:30 PM"])
    == "3 no_am_or_pm, 5 unread_am_or_pm"
}

test "a missing pickup can be answered at the end of the file" {
  expect outcome(["Family: A", "1/4 in 8am", "1/5 8am-9am"]) == "2 no_pickup"
  expect outcome(["Family: A", "1/4 in 8am", "1/5 8am-9am", "1/4 out 10am"]) == "A [120, 60]"
}

test "a night when the clocks change has its real length" {
  expect outcome(["Family: A", "3/13 8pm - 3/14 8am overnight"], "2027-03-14") == "A [660]"
  expect outcome(["Family: A", "11/6 8pm - 11/7 8am overnight"], "2027-11-07") == "A [780]"
  expect outcome(["Family: A", "11/7 1:30am EDT - 1:30am EST"], "2027-11-07") == "A [60]"
  expect outcome(["Family: A", "11/7 1:30 a.m. EDT - 1:30 a.m. EST"], "2027-11-07") == "A [60]"
}

const every_style = """
  Family: Núñez
  Mon 1/4 drop-off 8:30am, pickup 5:30 PM # late
  Tues. Jan 5th, 2027: 8 a.m.–noon
  Clock: 24-hour
  2027-01-08 19:00 EST to 9 Jan 01:00 overnight
  """

test "damaged notes are read or queried, and never panic" (position: u16, inserted: Text, cut: u8) {
  characters = every_style.char_list().map(c => "{c}")
  start = Int(position) % characters.size
  end = min(start + cut % 4, characters.size)
  _ = outcome([characters[..start].join("") + inserted + characters[end..].join("")])
}

test "a damaged day off is read or queried, and never panics" (at: u8, inserted: Text, cut: u8) {
  line = each("Fri 12/31/9999 to 1/2 nanny vacation", "Holiday from Jan. 4th - 2027-01-08")
  start = Int(at) % line.size
  end = min(start + cut % 4, line.size)
  file = "Family: A\n{line[..start]}{inserted}{line[end..]}"
  _ = read(file, week_of("2027-01-04"), has_bookings: true) catch _ { return }
}

test "dates at the ends of the calendar don't panic" {
  expect outcome([every_style]) == "Núñez [540, 240, 360]"
  expect outcome(["Family: A", "9999-12-31 10pm-11pm", "1000-01-01 1am-2am"]) == "A [60, 60]"
}

test "the end of an absence isn't taken for its pickup" {
  expect outcome(["Family: A", "1/4 in 8am", "out until 1pm # dentist", "in 1pm", "out 5pm"])
    == "3 unmatched_time"
  expect outcome(["Family: A", "1/4 in until 1pm", "out 5pm"]) == "2 unmatched_time"
}

test "a PM that could go with both ends of a visit is queried, as it is in a range" {
  visit = each("in 5:30, out 6:30pm", "5:30 drop-off - 6:30pm pickup", "in 5:30\nout 6:30pm")
  expect outcome(["Family: A", "Clock: 24-hour", "1/4 {visit}"]) == "3 shared_pm"
}

test "a note on the family's line isn't taken for part of its name" {
  expect outcome(["Family: Okafor 1/4 8am-5pm", "1/5 8am-5pm"]) == "1 note_in_name"
  expect outcome(["Family: Núñez {each("(5th Jan.", "(1/5)", "[8am]")}"]) == "1 note_in_name"
  expect outcome(["1/4 8am-noon", "Family: Okafor, Tue 1/5", "1pm-5pm"]) == "2 note_in_name"
}

test "a name may have a number, or a word that dates and times have" {
  name = each("2", "Apt 4B", "Levy (2nd floor)", "Noon", "Sun", "May & June", "Omar 2", "4 Amherst")
  expect outcome(["Family: {name}"]) == "{name} []"
}

test "an evening isn't paid from the morning, nor a night until the afternoon" {
  expect outcome(["Family: A", "Clock: 24-hour", "1/8 7:00 - 1/9 1am overnight"])
    == "3 mixed_clocks(07:00:00)"
  expect outcome(["Family: A", "Clock: 24-hour", "1/8 7pm - 1/9 12:30 overnight"])
    == "3 mixed_clocks(12:30:00)"
  expect outcome([
    "Family: A",
    "Clock: 24-hour",
    "1/4 9:00-5:30pm",
    "1/8 19:00 - 1/9 1am overnight",
  ]) == "A [510, 360]"
}

test "an overnight's unclear time doesn't hide what's wrong with another visit" {
  expect outcome([
    "Family: A",
    "Clock: 24-hour",
    "1/8 7:00 - 1/9 1am overnight",
    "1/8 in 1:00, out 2pm",
  ]) == "3 mixed_clocks(07:00:00), 4 shared_pm"
  expect outcome(["Family: A", "Clock: 24-hour", "1/8 7:00 - 1/9 1am overnight", "1/10 in 9:00"])
    == "3 mixed_clocks(07:00:00), 4 no_pickup"
}

test "a repeated line is queried once, as a repeat" {
  expect outcome(["Family: A", "1/8 8am-5pm", "1/8 8am-5pm"]) == "3 repeats(2)"
}

// These are complete, and some are before or after the week. Each has two spellings.
const complete_lines: [[Str; 2]; 7] = [
  ["12/30 8am-5pm", "Wed Dec 30 in 8am, out 17:00"],
  ["1/8 8am-noon", "Jan 8 out 12pm, in 8:00 AM"],
  ["1/8 in noon", "1/8 12pm drop-off"],
  ["1/8 out 5pm", "2027-01-08 17:00 pickup"],
  ["1/8 7pm - 1/9 1am overnight", "1/8 19:00 - 1/9 1am overnight"],
  ["1/10 8am-9am, 2pm-3pm", "1/10 2pm-3pm, 8am-9am"],
  ["1/12 8am-5pm", "Tue 1/12 8am to 5pm"],
]

type LineIndex = Int where 0 <= it < 7

test "each copy of a line is asked about once, and nothing else is" (
  copies: List<LineIndex>,
  seed: u64,
) {
  var rng = random.new(seed), order = List.filled_by(7, index => index)
  for index in copies { order.push(index) }
  order.push(rng.below(7))
  rng.shuffle(edit order)

  var file: Text = "Family: A", expected = List<Text>()
  for at, index in order {
    file += "\n{complete_lines[index][rng.below(2)]}"
    if order[..at].find(index) is some(first) { expected.push("{at + 2} repeats({first + 2})") }
  }

  expect outcome([file]) == expected.join(", ")

  // Nor do the copies hide a pickup that really is missing.
  expect outcome([file, "1/7 in 8am"]) == "{expected.join(", ")}, {order.size + 2} no_pickup"
}

test "a repeated note may also lack its other end" {
  expect outcome(["Family: A", "1/8 in 8am", "1/8 in 8am"]) == "3 repeats(2), 2 no_pickup"
  expect outcome(["Family: A", "1/8 8am-5pm", "1/8 8am-6pm"]) == "3 repeats(2), 3 no_drop_off"
}

test "a line may repeat itself, or several others" {
  expect outcome(["Family: A", "1/8 8am-5pm, 8am-5pm"]) == "2 repeats(2)"
  expect outcome(["Family: A", "1/8 in 8am", "out 5pm", "8am-5pm"]) == "4 repeats(2)"
}

test "a drop-off after the week may be repeated" {
  expect outcome(["Family: A", "1/11 in 8am", "1/11 in 8am"]) == "A []"
  expect outcome(["Family: A", "1/11 in 8am", "1/11 8am-5pm"]) == "A [540]"
}
