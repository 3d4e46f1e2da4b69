// Reads times as people write them. Each reader takes text that has been through `tidy`, reads the
// start of it, and says how much it read.
import time { TimeOfDay }
import unicode
import ./queries { Doubt }
import ./strptime { Parsed, Strptime }

// Returns the line in lower case, with single spaces, and with spellings that strptime knows.
// Phones put a narrow space before PM, and turn a hyphen into a dash.
pub fn tidy(line: Str) -> Text {
  var spaced = ""
  for c in unicode.lower(line).chars {
    spaced.push_char(match c {
      ',' | ';' => ' '
      '–' | '—' => '-'
      _ if c.is_space() => ' '
      else => c
    })
  }

  spaced.words().list().join(" ").replace("a.m", "am").replace("p.m", "pm")
}

// Whether a word, a date or a time can end just before `rest`. It can't end in the middle of
// "8:75" or "1/4/27", though strptime is content to stop there.
pub fn is_boundary(rest: Str) -> Bool {
  match rest.bytes {
    [] | [' ', ..] | ['-', ..] => true
    [':', next, ..] | ['.', next, ..] => not next.is_digit()
    [':'] | ['.'] => true
    else => false
  }
}

// No pattern reads this many bytes of tidy text, so the rest of a long line isn't copied to C.
const longest_match = 40

fn parse_whole(text: Str, pattern: Str) -> Parsed? {
  parsed = try Strptime.parse(text.first_bytes(longest_match), pattern)
  if is_boundary(text[parsed.bytes_read..]) { parsed } else { none }
}

// How a family's times are read when they have no AM or PM.
pub type ClockStyle = twelve_hour | twenty_four_hour

pub data Time { time: TimeOfDay, size: Size }

// glibc applies %p to %I only, so "%H:%M %p" would read the PM and then ignore it.
table TimeFormat | pattern: Str | has_am_or_pm: Bool {
  with_minutes   | "%I:%M %p"   | true
  on_the_hour    | "%I %p"      | true
  bare           | "%H:%M"      | false
}

pub fn read_time(text: Str, style: ClockStyle) -> Time? {
  // A time is never accepted with an AM or a PM left unread after it.
  claim if succeeds and result is some(found) { not starts_with_am_or_pm(text[found.size..]) }

  found = try read_clock(text)
  if starts_with_am_or_pm(text[found.size..]) { fail Doubt.unread_am_or_pm }

  could_be_either = not found.has_am_or_pm and 1 <= found.time.hour <= 12
  if could_be_either and style is :twelve_hour { fail Doubt.no_am_or_pm }

  Time { time: found.time, size: found.size }
}

data Reading { time: TimeOfDay, size: Size, has_am_or_pm: Bool }

fn read_clock(text: Str) -> Reading? {
  if text.strip_prefix("noon") is some(rest) and is_boundary(rest) {
    return Reading { time: time_of_day(12, 0), size: "noon".size, has_am_or_pm: true }
  }

  for format in TimeFormat.all {
    parsed = parse_whole(text, format.pattern) else continue
    if has_short_minutes(text[..parsed.bytes_read]) { continue }

    hour = parsed.hour else panic("every time format has an hour")
    return Reading {
      time: time_of_day(hour, parsed.minute else 0),
      size: parsed.bytes_read,
      has_am_or_pm: format.has_am_or_pm,
    }
  }

  none
}

fn time_of_day(hour: Int, minute: Int) -> TimeOfDay {
  TimeOfDay.of(hour, minute, 0) else panic("strptime checks the range of an hour and a minute")
}

// strptime takes "5:3" for 5:03, but it's as likely to be a slip for 5:30.
fn has_short_minutes(clock: Str) -> Bool {
  (_, some(minutes)) = clock.cut(':') else return false
  not (minutes.bytes is [tens, ones, ..] and tens.is_digit() and ones.is_digit())
}

fn starts_with_am_or_pm(rest: Str) -> Bool {
  rest.trim_start().starts_with("am") or rest.trim_start().starts_with("pm")
}
