// Puts a stray word in each gap of a line, and does what the question about it suggests.
import ./helpers { week_of }
import ./notes

// Returns the care and the days off that were read, or else the first question.
type Reading = noted(Text) | asked(Text)

fn read(line: Str) -> Reading {
  file = "Family: A\nMon 1/4/2027 1am-2am\n{line}"
  family = notes.read(file, week_of("2027-01-04"), has_bookings: true) catch e {
    return :asked(e.queries[0].doubt.question())
  }

  :noted("{family.spans()} {family.days_off}")
}

// A bar marks each gap.
const lines: [Str; 10] = [
  "1/5/2027|9am-noon|1pm-5pm",
  "Jan 5th|8 a.m.|to|9 a.m.|in|10:30 AM|out|noon",
  "9:15am|drop-off|17:00|pickup",
  "1/5|9am-5pm|Wed 1/6|9am-5pm",
  "Fri 1/8|7pm -|9 Jan|1am EST|overnight",
  "in|9am|out|at|noon.",
  "Tue 1/5|nanny sick",
  "holiday|on|2027-01-05",
  "Tue 1/5|nanny vacation",
  "nanny vacation|from|Tue 1/5|to|Fri 1/8",
]

fn has_date_or_time(text: Str) -> Bool {
  text.contains("noon") or text.bytes.any(byte => byte.is_digit())
}

test "a # is suggested just where it would hide no date or time" {
  parts = each(lines).split('|').list()
  word = each("and", "then back", "(lunch)", "&", "très", "sick")
  meant = read(parts.join(" "))
  expect meant is :noted(_)
  for gap in 0..=parts.size {
    (before, after) = (parts[..gap].join(" "), parts[gap..].join(" "))
    line = "{before} {word} {after}"
    :asked(question) = read(line) else panic("a stray word is queried")
    expect (line, question.has('#')) == (line, not has_date_or_time(after))
    expect (line, question.contains("Take it out")) == (line, has_date_or_time(after))
  }
}

test "a date or a time counts even with a mark beside it, or with no AM or PM" {
  rest = each("and 1pm!", "(1pm-5pm)", "&noon?", "then “1/6”", "and 1:00", "lunch:1pm", "or 2/30")
  :asked(question) = read("1/5 9am-11am {rest}") else panic("a stray word is queried")
  expect question.contains("Take it out") and not question.has('#')
}

test "a number, a weekday or \"afternoon\" isn't a date or a time" {
  rest = each("ate 2 eggs", "late again Tue", "slept all afternoon")
  :asked(question) = read("1/5 9am-11am {rest}") else panic("a stray word is queried")
  expect question.ends_with("put # before it.")
}
