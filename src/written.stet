// Reads dates and times as people write them. Each reader takes text that has been through `tidy`,
// reads the start of it, and says how much it read.
import time { TimeOfDay }
import unicode
import ./calendar { Weekday }
import ./queries { Doubt }
import ./strptime { Parsed, Strptime }

// Returns the line in lower case, with single spaces, and with spellings that strptime knows.
// Phones put a narrow space before PM, and turn a hyphen into a dash.
pub fn tidy(line: Str) -> Text {
  var spaced = ""
  for c in unicode.lower(line).chars {
    spaced.push_char(match c {
      ',' | ';' => ' '
      '–' | '—' => '-'
      '•' => '*'
      _ if c.is_space() => ' '
      else => c
    })
  }

  respell_words(spaced.words().list().join(" ")).replace("a.m", "am").replace("p.m", "pm")
}

// A word needn't have a space before it, as in "7pm-tues" or "jan.5th".
const before_word = ascii_set(" -*.:@")

fn respell_words(text: Str) -> Text {
  var respelled = "", at = 0
  while text[at..].bytes.find_in(before_word) is some(size) {
    respelled.add(respell(text[at..at + size + 1]))
    at += size + 1
  }

  respelled + respell(text[at..])
}

const digits = ascii_set("0123456789")

// Turns "tues" into "tue", and "4th" into "4".
fn respell(word: Str) -> Text {
  for long in ["tues", "weds", "thur", "thurs", "sept"] {
    if starts_with_word(word, long) { return "{long[..3]}{word[long.size..]}" }
  }

  number = word[..word.skip(0, digits)]
  for suffix in ["st", "nd", "rd", "th"] {
    if not number.is_empty() and starts_with_word(word[number.size..], suffix) {
      return "{number}{word[number.size + suffix.size..]}"
    }
  }

  word
}

// Whether a word, a date or a time can end just before `rest`. It can't end in the middle of
// "8:75" or "1/4/27", though strptime is content to stop there.
fn is_boundary(rest: Str) -> Bool {
  match rest.bytes {
    [] | [' ', ..] | ['-', ..] => true
    [':', next, ..] | ['.', next, ..] => not next.is_digit()
    [':'] | ['.'] => true
    else => false
  }
}

pub fn starts_with_word(text: Str, word: Str) -> Bool {
  text.strip_prefix(word) is some(rest) and is_boundary(rest)
}

// No pattern reads this many bytes of tidy text, so the rest of a long line isn't copied to C.
const longest_match = 40

fn parse_whole(text: Str, pattern: Str) -> Parsed? {
  parsed = try Strptime.parse(text.first_bytes(longest_match), pattern)
  if is_boundary(text[parsed.bytes_read..]) { parsed } else { none }
}

// How a family's times are read when they have no AM or PM.
pub type ClockStyle = twelve_hour | twenty_four_hour

pub type Half = am | pm

// `half` is the half of the day that was written, if any.
pub data Time { time: TimeOfDay, half: Half?, size: Size }

// glibc applies %p to %I only, so "%H:%M %p" would read the PM and then ignore it.
const time_patterns: [Str; 3] = ["%I:%M %p", "%I %p", "%H:%M"]

pub fn read_time(text: Str, style: ClockStyle) -> Time? {
  // A time is never accepted with an AM or a PM left unread after it.
  claim if succeeds and result is some(found) {
    not text[found.size..].trim_start().starts_with("am")
      and not text[found.size..].trim_start().starts_with("pm")
  }

  // Nor with one that was read and then ignored, whatever strptime answers.
  claim if succeeds and result is some(found) {
    if text[..found.size].ends_with("pm") { found.time.hour >= 12 }
  }

  claim if succeeds and result is some(found) {
    if text[..found.size].ends_with("am") { found.time.hour < 12 }
  }

  // On the 12-hour clock, an hour that could be either is never guessed.
  claim if succeeds and result is some(found) and style is :twelve_hour {
    if 1 <= found.time.hour <= 12 {
      text[..found.size].ends_with("am")
        or text[..found.size].ends_with("pm")
        or text[..found.size] == "noon"
    }
  }

  (time, size) = try read_clock(text)
  if starts_with_am_or_pm(text[size..]) { fail Doubt.unread_am_or_pm }

  half = half_written(text[..size])
  if half is some(said) and (said is :pm) != (time.hour >= 12) { fail Doubt.unread_am_or_pm }
  if half is none and 1 <= time.hour <= 12 and style is :twelve_hour { fail Doubt.no_am_or_pm }

  Time { time, half, size }
}

fn half_written(clock: Str) -> Half? {
  if clock.ends_with("am") { return :am }
  if clock.ends_with("pm") or clock == "noon" { :pm } else { none }
}

fn read_clock(text: Str) -> (TimeOfDay, Size)? {
  if starts_with_word(text, "noon") { return (time_of_day(12, 0), "noon".size) }

  for pattern in time_patterns {
    parsed = parse_whole(text, pattern) else continue
    if has_short_minutes(text[..parsed.bytes_read]) { continue }

    hour = parsed.hour else panic("every time format has an hour")
    return (time_of_day(hour, parsed.minute else 0), parsed.bytes_read)
  }

  none
}

fn time_of_day(hour: Int, minute: Int) -> TimeOfDay {
  TimeOfDay.of(hour, minute, 0) else panic("strptime checks the range of an hour and a minute")
}

// strptime takes "5:3" for 5:03, but it's as likely to be a slip for 5:30.
fn has_short_minutes(clock: Str) -> Bool {
  (_, some(minutes)) = clock.cut(':') else return false
  not (minutes.bytes is [tens, ones, ..] and tens.is_digit() and ones.is_digit())
}

fn starts_with_am_or_pm(rest: Str) -> Bool {
  rest.trim_start().starts_with("am") or rest.trim_start().starts_with("pm")
}

// The parts of a date as they were written, which needn't be a real day.
pub data WrittenDate { weekday: Weekday? = none, year: Int?, month: Int, day: Int, size: Size }

// The month comes first, as it does in Brooklyn. Those with a year are tried before those without.
const date_patterns: [Str; 11] = [
  "%Y-%m-%d", "%m/%d/%Y", "%m/%d/%y", "%b %d %Y", "%b. %d %Y", "%d %b %Y", "%d %b. %Y",
  "%m/%d", "%b %d", "%b. %d", "%d %b",
]

const after_weekday = ascii_set(" .:-")

// Returns the weekday and its size.
pub fn read_weekday(text: Str) -> (Weekday, Size)? {
  named = try parse_whole(text, "%a")
  number = named.weekday else panic("the pattern has a weekday")
  (Weekday.numbered(number), named.bytes_read)
}

// Reads a date, which may follow its weekday.
pub fn read_date(text: Str) -> WrittenDate? {
  (weekday, size) = read_weekday(text) else return read_bare_date(text)

  // A weekday alone won't do, or last week's notes would be paid again this week.
  start = text.skip(size, after_weekday)
  date = read_bare_date(text[start..]) else fail Doubt.no_date
  WrittenDate { ..date, weekday, size: start + date.size }
}

fn read_bare_date(text: Str) -> WrittenDate? {
  for pattern in date_patterns {
    parsed = parse_whole(text, pattern) else continue

    // %Y takes any number, such as the 8 in "Jan 4 8 am".
    if parsed.year is some(year) and year < 1000 { continue }

    (some(month), some(day)) = (parsed.month, parsed.day) else panic("each pattern has both")
    return WrittenDate { year: parsed.year, month, day, size: parsed.bytes_read }
  }

  none
}

const brackets = ascii_set("()[]")

// Whether a date or a time in figures is anywhere in the text, which needn't be tidy. "Noon" and
// "May" don't count.
pub fn has_date_or_time(text: Str) -> Bool {
  tidied = tidy(text.split_in(brackets).list().join(" "))
  var is_in_word = false
  for at, byte in tidied.bytes {
    is_word_byte = byte.is_letter() or byte.is_digit()
    if is_word_byte and not is_in_word and starts_with_date_or_time(tidied[at..]) { return true }
    is_in_word = is_word_byte
  }

  false
}

fn starts_with_date_or_time(text: Str) -> Bool {
  date_patterns.any(pattern => parse_whole(text, pattern) is not none)
    or time_patterns.any(pattern => parse_whole(text, pattern) is not none)
}
