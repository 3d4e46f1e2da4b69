import random
import ./helpers { listed, week_of }

// Returns the name and each stretch's minutes, or else the queries.
fn outcome(file: [Str], week: Str = "2027-01-04") -> Text {
  family = read(file.join("\n"), week_of(week)) catch e { return listed(e.queries) }
  "{family.name} {family.spans().map(span => span.end - span.start)}"
}

test "a date is a heading for the lines below it" {
  expect outcome(["FAMILY: Núñez", "Mon 1/4", "  in 8am", "  out 5pm # late", "1/5", "9am-10am"])
    == "Núñez [540, 60]"
  expect outcome(["Family: A", "8am-5pm"]) == "2 no_date"
}

test "a family may say that it uses the 24-hour clock" {
  expect outcome(["Family: A", "Clock: 24-hour", "1/4 08:30-12:00"]) == "A [210]"
  expect outcome(["Family: A", "1/4 08:30-12:00"]) == "2 no_am_or_pm"
  expect outcome(["Family: A", "Clock: army"]) == "2 unknown_clock"
}

test "a PM that could go with both ends of a range is queried" {
  range = each("5:30-6:30pm", "05:30 to 06:30 P.M.", "1:00-2 pm", "11:58-11:59pm")
  expect outcome(["Family: A", "Clock: 24-hour", "1/4 {range}"]) == "3 shared_pm"
}

test "such a range gets that question even if it would overlap a morning's visit" {
  expect outcome(["Family: A", "Clock: 24-hour", "1/4 8:00-12:00", "5:30-6:30pm"]) == "4 shared_pm"
}

test "a range that can only be read one way may mix the clocks" {
  (range, minutes) = each(
    ("9:00-5:30pm", 510),
    ("5:30-5:30pm", 720),
    ("5:30am-6:30pm", 780),
    ("5:30-18:30", 780),
    ("0:30-1pm", 750),
    ("12:30-1pm", 30),
    ("17:30-6:30pm", 60),
  )
  expect outcome(["Family: A", "Clock: 24-hour", "1/4 {range}"]) == "A [{minutes}]"
}

test "the notes name exactly one family" {
  expect outcome([each("", "Family:", "1/4 8am-5pm")]) == "1 no_family"
  expect outcome(["Family: A", "Family: B"]) == "2 second_family"
  expect outcome(["Family: A"]) == "A []"
}

test "every unclear line is queried, and not the notes that it leaves unpaired" {
  expect outcome(["Family: A", "1/4 in 8am", "out 5:30", "1/5 in 8am", "out 17:30 PM"])
    == "3 no_am_or_pm, 5 unread_am_or_pm"
}

test "a missing pickup can be answered at the end of the file" {
  expect outcome(["Family: A", "1/4 in 8am", "1/5 8am-9am"]) == "2 no_pickup"
  expect outcome(["Family: A", "1/4 in 8am", "1/5 8am-9am", "1/4 out 10am"]) == "A [120, 60]"
}

test "a night when the clocks change has its real length" {
  expect outcome(["Family: A", "3/13 8pm - 3/14 8am overnight"], "2027-03-14") == "A [660]"
  expect outcome(["Family: A", "11/6 8pm - 11/7 8am overnight"], "2027-11-07") == "A [780]"
  expect outcome(["Family: A", "11/7 1:30am EDT - 1:30am EST"], "2027-11-07") == "A [60]"
  expect outcome(["Family: A", "11/7 1:30 a.m. EDT - 1:30 a.m. EST"], "2027-11-07") == "A [60]"
}

const every_style = """
  Family: Núñez
  Mon 1/4 drop-off 8:30am, pickup 5:30 PM # late
  Tues. Jan 5th, 2027: 8 a.m.–noon
  Clock: 24-hour
  2027-01-08 19:00 EST to 9 Jan 01:00 overnight
  """

test "damaged notes are read or queried, and never panic" (position: u16, inserted: Text, cut: u8) {
  characters = every_style.char_list().map(c => "{c}")
  start = Int(position) % characters.size
  end = min(start + cut % 4, characters.size)
  _ = outcome([characters[..start].join("") + inserted + characters[end..].join("")])
}

test "dates at the ends of the calendar don't panic" {
  expect outcome([every_style]) == "Núñez [540, 240, 360]"
  expect outcome(["Family: A", "9999-12-31 10pm-11pm", "1000-01-01 1am-2am"]) == "A [60, 60]"
}

test "the end of an absence isn't taken for its pickup" {
  expect outcome(["Family: A", "1/4 in 8am", "out until 1pm # dentist", "in 1pm", "out 5pm"])
    == "3 unmatched_time"
  expect outcome(["Family: A", "1/4 in until 1pm", "out 5pm"]) == "2 unmatched_time"
}

test "a PM that could go with both ends of a visit is queried, as it is in a range" {
  visit = each("in 5:30, out 6:30pm", "5:30 drop-off - 6:30pm pickup", "in 5:30\nout 6:30pm")
  expect outcome(["Family: A", "Clock: 24-hour", "1/4 {visit}"]) == "3 shared_pm"
}

test "a note on the family's line isn't taken for part of its name" {
  expect outcome(["Family: Okafor 1/4 8am-5pm", "1/5 8am-5pm"]) == "1 note_in_name"
  expect outcome(["Family: Núñez {each("(5th Jan.", "(1/5)", "[8am]")}"]) == "1 note_in_name"
  expect outcome(["1/4 8am-noon", "Family: Okafor, Tue 1/5", "1pm-5pm"]) == "2 note_in_name"
}

test "a name may have a number, or a word that dates and times have" {
  name = each("2", "Apt 4B", "Levy (2nd floor)", "Noon", "Sun", "May & June", "Omar 2", "4 Amherst")
  expect outcome(["Family: {name}"]) == "{name} []"
}

// Returns the date of each drop-off, or else the queries. The first of `dates` is on line 2.
fn days_of_care(dates: [Str], week: Str = "2027-01-04") -> Text {
  visits = dates.map(date => "{date} 8am-5pm").join("\n")
  family = read("Family: A\n{visits}", week_of(week)) catch e { return listed(e.queries) }
  family.stretches.map(stretch => "{stretch.drop_off.date}").join(" ")
}

test "last year's care isn't taken for this week's" {
  expect days_of_care(["Jan 5, 2026", "Jan 6", "Jan 4, 2027"]) == "2026-01-05 2026-01-06 2027-01-04"
}

test "an old note's weekday doesn't stop this week's pay" {
  expect days_of_care(["Mon 6/22/2026", "Mon 6/29"]) == "2026-06-22 2026-06-29"
}

test "a year is carried from date to date, and not from a remark" {
  file: [Str; 6] = [
    "Family: A",
    "Mon 6/22/2026 8am-5pm",
    "Mon 6/29 8am-5pm",
    "Mon 9/28 8am-5pm   # born 3/2/2025",
    "Thu 12/31 7pm - Fri 1/1 1am overnight",
    "Mon 1/4 8am-5pm",
  ]
  expect outcome(file, each("2027-01-04", "2031-07-07")) == "A [540, 540, 540, 360, 540]"
}

test "the date before may be a heading, or on the same line" {
  expect days_of_care(["1/4/2027", "3/1/24{each("\n8am-5pm\n", " 8am-5pm, ")}3/2"])
    .ends_with("2024-03-02 2027-01-04")
}

test "a date takes the closer year, and the earlier at a tie" {
  expect days_of_care(["9/1/2027", "3/1"]) == "2027-09-01 2028-03-01"
  expect days_of_care(["9/1/2027", "3/2"]) == "2027-03-02 2027-09-01"
}

test "a leap day has to be within 183 days of the date before" {
  expect days_of_care(["2/26/2027", "2/29", "3/2"], "2027-03-01") == "3 no_such_date"
  expect days_of_care(["2/26", "2/29", "3/2"], "2027-03-01") == "3 no_such_date"
  expect days_of_care([each("8/29/2027", "8/31/2028", "2/28/2026"), "2/29"]) == "3 no_such_date"
  expect days_of_care(["8/30/2027", "2/29"]) == "2027-08-30 2028-02-29"
  expect days_of_care(["8/30/2028", "2/29"]) == "2028-02-29 2028-08-30"
}

test "until a year is given, a date has to fit both the week and the date before" {
  expect days_of_care(["Tue 1/5", "Wed 12/30", "Mon 1/4"]) == "2026-12-30 2027-01-04 2027-01-05"
  expect days_of_care(["1/6", "4/6", each("8/6", "Fri 8/6"), "8/7"]) == "4 unclear_year"
  expect days_of_care(["8/6", "4/6"]) == "3 unclear_year"
  expect days_of_care(["1/6", "4/6/2027", "8/6"]) == "2027-01-06 2027-04-06 2027-08-06"
}

test "a wrong weekday doesn't put the dates below it in doubt" {
  expect days_of_care(["Tue 6/22/2026", "Mon 6/29"]) == "2 wrong_weekday(2026-06-22)"
  expect days_of_care(["6/22/2026", "Tue 9/28", "Mon 1/4"]) == "3 wrong_weekday_or_year(2026-09-28)"
}

test "an evening isn't paid from the morning, nor a night until the afternoon" {
  expect outcome(["Family: A", "Clock: 24-hour", "1/8 7:00 - 1/9 1am overnight"])
    == "3 mixed_clocks(07:00:00)"
  expect outcome(["Family: A", "Clock: 24-hour", "1/8 7pm - 1/9 12:30 overnight"])
    == "3 mixed_clocks(12:30:00)"
  expect outcome([
    "Family: A",
    "Clock: 24-hour",
    "1/4 9:00-5:30pm",
    "1/8 19:00 - 1/9 1am overnight",
  ]) == "A [510, 360]"
}

test "an overnight's unclear time doesn't hide what's wrong with another visit" {
  expect outcome([
    "Family: A",
    "Clock: 24-hour",
    "1/8 7:00 - 1/9 1am overnight",
    "1/8 in 1:00, out 2pm",
  ]) == "3 mixed_clocks(07:00:00), 4 shared_pm"
  expect outcome(["Family: A", "Clock: 24-hour", "1/8 7:00 - 1/9 1am overnight", "1/10 in 9:00"])
    == "3 mixed_clocks(07:00:00), 4 no_pickup"
}

test "a repeated line is queried once, as a repeat" {
  expect outcome(["Family: A", "1/8 8am-5pm", "1/8 8am-5pm"]) == "3 repeats(2)"
}

// These are complete, and some are before or after the week. Each has two spellings.
const complete_lines: [[Str; 2]; 7] = [
  ["12/30 8am-5pm", "Wed Dec 30 in 8am, out 17:00"],
  ["1/8 8am-noon", "Jan 8 out 12pm, in 8:00 AM"],
  ["1/8 in noon", "1/8 12pm drop-off"],
  ["1/8 out 5pm", "2027-01-08 17:00 pickup"],
  ["1/8 7pm - 1/9 1am overnight", "1/8 19:00 - 1/9 1am overnight"],
  ["1/10 8am-9am, 2pm-3pm", "1/10 2pm-3pm, 8am-9am"],
  ["1/12 8am-5pm", "Tue 1/12 8am to 5pm"],
]

type LineIndex = Int where 0 <= it < 7

test "each copy of a line is asked about once, and nothing else is" (
  copies: List<LineIndex>,
  seed: u64,
) {
  var rng = random.new(seed), order = List.filled_by(7, index => index)
  for index in copies { order.push(index) }
  order.push(rng.below(7))
  rng.shuffle(edit order)

  var file: Text = "Family: A", expected = List<Text>()
  for at, index in order {
    file += "\n{complete_lines[index][rng.below(2)]}"
    if order[..at].find(index) is some(first) { expected.push("{at + 2} repeats({first + 2})") }
  }

  expect outcome([file]) == expected.join(", ")

  // Nor do the copies hide a pickup that really is missing.
  expect outcome([file, "1/7 in 8am"]) == "{expected.join(", ")}, {order.size + 2} no_pickup"
}

test "a repeated note may also lack its other end" {
  expect outcome(["Family: A", "1/8 in 8am", "1/8 in 8am"]) == "3 repeats(2), 2 no_pickup"
  expect outcome(["Family: A", "1/8 8am-5pm", "1/8 8am-6pm"]) == "3 repeats(2), 3 no_drop_off"
}

test "a line may repeat itself, or several others" {
  expect outcome(["Family: A", "1/8 8am-5pm, 8am-5pm"]) == "2 repeats(2)"
  expect outcome(["Family: A", "1/8 in 8am", "out 5pm", "8am-5pm"]) == "4 repeats(2)"
}

test "a drop-off after the week may be repeated" {
  expect outcome(["Family: A", "1/11 in 8am", "1/11 in 8am"]) == "A []"
  expect outcome(["Family: A", "1/11 in 8am", "1/11 8am-5pm"]) == "A [540]"
}

// Returns the queries, if the agreement has bookings.
fn booked_queries(file: [Str]) -> Text {
  _ = read(file.join("\n"), week_of("2027-01-04"), has_bookings: true) catch e {
    return listed(e.queries)
  }

  ""
}

test "the last date of a day off is the date before, for the lines below it" {
  file = "Family: A\n12/21/2025 - 1/1 holiday\n9am-10am\n1/2 9am-10am\nMon 1/5\nnanny sick"
  expect booked_queries([file]) == "4 moved_year"

  family = read(file.replace("1/2 ", "1/2/26 "), week_of("2027-01-04"), has_bookings: true)
  expect family.stretches.map(stretch => "{stretch.drop_off.date}") == ["2026-01-01", "2026-01-02"]
  expect family.days_off.last_items(2).map(day => "{day.line} {day.date} {day.reason}")
    == ["2 2026-01-01 holiday", "6 2026-01-05 sick"]
}

// These lines begin on line 3, below care on January 4, 2027.
fn queries_below_care(lines: [Str]) -> Text {
  booked_queries(["Family: A", "1/4/2027 9am-5pm", lines.join("\n")])
}

test "a heading is a line of days off only if that's all that it has under it" {
  expect queries_below_care(["8/2/2027", "holiday", "nanny sick", "1/5 9am-9pm"]) == "6 moved_year"
  expect queries_below_care(["Mon 5/31", "holiday", "Mon 9/6", "holiday"]) == "5 moved_year"

  (under, asked) = each(
    ("", "3 unused_date"),
    ("8/3/2027 holiday", "3 unused_date"),
    ("holiday\n9am-5pm", ""),
    ("9am-5pm\nholiday", ""),
  )
  expect queries_below_care(["8/2/2027", under, "8/4 9am-9pm"]) == asked
}

test "care under a day off doesn't vouch for its year" {
  expect queries_below_care(["8/2/2027 holiday", "9am-5pm", "1/5 9am-9pm"]) == "5 moved_year"
}

test "each date of a line goes by the one before it, with or without the days off" {
  expect queries_below_care(["Mon 2/1 holiday", "Thu 7/1 - 8/9 nanny vacation"]) == ""
  expect queries_below_care(["8/2/2027 holiday", "12/28/2027 - 1/2 holiday"]) == ""
  expect queries_below_care(["8/2/2027 holiday", "1/5 - 1/8/2027 holiday"]) == "4 moved_year"
}

test "the year is asked for in place of its line's other question, and the rest are still asked" {
  expect queries_below_care(["1/5 in 9:00", "8/2/2027 holiday", "Wed 1/6 9am-5pm", "1/7 in 9:00"])
    == "3 no_am_or_pm, 5 moved_year, 6 no_am_or_pm"
  expect queries_below_care(["Tue 8/2/2027 holiday", "1/5 9am-9pm"])
    == "3 wrong_weekday(2027-08-02), 4 moved_year"
}

test "a leap day that's real only with the days off, or only without, is asked for its year" {
  expect queries_below_care(["12/24/2027 holiday", "2/29 9am-5pm"]) == "4 moved_year"
  expect queries_below_care(["1/4/2028 9am-5pm", "9/4/2028 holiday", "2/29 9am-5pm"])
    == "5 moved_year"
  expect queries_below_care(["Mon 2/15 holiday", "2/{each(29, 30)} 9am-5pm"]) == "4 no_such_date"
}

test "a day off needs a year or a weekday, and is asked for one at its date's line" {
  off = each("holiday", "nanny sick", "nanny vacation")
  note = each(
    "<date> {off}",
    "{off} on <date>",
    "<date> - 1/8 {off}",
    "{off} 1/4 to <date>",
    "<date>\n# she texted\n----\n{off}\n{off}",
    "<date> 9am-5pm\n{off}",
    "<date> - 1/8 holiday\n{off}",
    "Mon 1/4/2027 7pm - <date> 1am overnight\n{off}",
  )
  expect queries_below_care([note.replace("<date>", "1/5")]) == "3 no_year_or_weekday"
  expect queries_below_care([note.replace("<date>", each("Tue 1/5", "1/5/27"))]) == ""
  expect queries_below_care([note.replace("<date>", "Wed 1/5")])
    == "3 wrong_weekday_or_year(2027-01-05)"
}

test "each such day off is asked about, in order with the other questions" {
  expect queries_below_care(["1/5 holiday", "1/6 in 9:00", "1/7", "holiday", "1/8 in 9:00"])
    == "3 no_year_or_weekday, 4 no_am_or_pm, 5 no_year_or_weekday, 7 no_am_or_pm"
  expect queries_below_care(["7/1 - 7/9 nanny vacation", "1/5 9am-9pm"])
    == "3 no_year_or_weekday, 4 moved_year"
}

test "a date of care needs neither, even above what may not be a day off" {
  expect queries_below_care(["1/5 9am-5pm", "Wed 1/6 holiday", "1/7 9am-5pm"]) == ""
  expect queries_below_care(["1/5 9am-5pm", "sick"]) == `4 whose_day_off("sick", hash)`
}

test "a line that begins with \"to\" or \"until\" and a date is queried, whatever follows" {
  start = each("to ", "Until ", "- until: ", "• TO–")
  rest = each("", " 9am-7pm", " out 1am overnight", " nanny sick", " - 1/12 holiday", " or so")
  expect queries_below_care(["{start}{each("Fri 1/8", "Jan 8th")}{rest}"]) == "3 split_range"
}

test "the date of such a line ends the heading above it, and guides the next" {
  expect queries_below_care(["Tue 1/5", "until Fri 1/8 nanny sick"])
    == "3 unused_date, 4 split_range"
  expect queries_below_care(["to 1/7/2028", "Mon 1/10 9am-5pm"]) == "3 split_range"
}

test "a line may still begin with \"to\" or \"until\" and a time" {
  expect outcome(["Family: A", "1/4 in 8am", "{each("to", "until")} 5pm out"]) == "A [540]"
}

test "a heading isn't asked what happened while a line under it can't be read" {
  expect outcome(["Family: A", "1/4", "8am-5:30", "1/5", "1/6 8am-5:30"])
    == "3 no_am_or_pm, 4 unused_date, 5 no_am_or_pm"
}

test "a damaged day off is read or queried, and never panics" (at: u8, inserted: Text, cut: u8) {
  line = each("Fri 12/31/9999 to 1/2 nanny vacation", "Holiday from Jan. 4th - 2027-01-08")
  start = Int(at) % line.size
  end = min(start + cut % 4, line.size)
  file = "Family: A\n{line[..start]}{inserted}{line[end..]}"
  _ = read(file, week_of("2027-01-04"), has_bookings: true) catch _ { return }
}
