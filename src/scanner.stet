// Takes a line of notes apart into words, dates and times. What they mean together is up to
// note_line.stet for care, and to off_line.stet for days off.
import time { Date }
import ./calendar { Season }
import ./care { Action }
import ./dates { Dates }
import ./days_off { Reason }
import ./queries { Doubt }
import ./written { ClockStyle, Time, WrittenDate }

pub type Token =
  | action(Action)
  | off(Reason)
  | overnight
  | dash
  | to
  | until
  | from
  | on
  | at
  | time(Time, Season?)
  | date(WrittenDate)
  | unknown

// A phrase comes before any shorter one that it starts with.
const phrases: [(Str, Token); 23] = [
  ("drop-off", :action(:drop_off)),
  ("drop off", :action(:drop_off)),
  ("dropoff", :action(:drop_off)),
  ("dropped off", :action(:drop_off)),
  ("dropped", :action(:drop_off)),
  ("drop", :action(:drop_off)),
  ("d/o", :action(:drop_off)),
  ("in", :action(:drop_off)),
  ("pick-up", :action(:pickup)),
  ("pick up", :action(:pickup)),
  ("pickup", :action(:pickup)),
  ("picked up", :action(:pickup)),
  ("p/u", :action(:pickup)),
  ("out", :action(:pickup)),
  ("holiday", :off(:holiday)),
  ("nanny sick", :off(:sick)),
  ("nanny vacation", :off(:vacation)),
  ("overnight", :overnight),
  ("to", :to),
  ("until", :until),
  ("from", :from),
  ("on", :on),
  ("at", :at),
]

const punctuation = ascii_set(" .:@*")

pub type Scanner {
  text: Text,
  range_end: WrittenDate?,
  monday: Date,

  // The two ends of the last token.
  start: Size = 0,
  end: Size = 0,

  // These two take in each of the line's dates as it's scanned.
  pub readonly dates: Dates,
  pub readonly written_dates: List<WrittenDate> = [],
}

// `dates` is what the lines above have said, and `monday` begins the week that's being paid.
pub fn Scanner.new(line: Str, dates: Dates, monday: Date) -> Scanner {
  text = written.tidy(line)
  range_end = read_range_end(text)
  Scanner { text, range_end, monday, dates }
}

// Returns none at the end of the line. With no clock, a time is `:unknown`.
pub fn Scanner.next(edit self, clock: ClockStyle? = none) -> Token? fails Doubt {
  if @range_end is some(date) {
    @take_in(date)
    fail Doubt.split_range
  }

  @start = @text.skip(@end, punctuation)
  if @start == @text.size { return none }

  (token, size) = read_token(@rest(), clock) else return :unknown
  @end = @start + size
  if token is :date(date) { @take_in(date) }
  token
}

fn Scanner.take_in(edit self, date: WrittenDate) fails Doubt {
  @written_dates.push(date)
  @dates.advance(date, @monday)
}

// The last date so far, on this line or above it.
pub fn Scanner.date(self) -> Date fails Doubt { @dates.last else fail Doubt.no_date }

// The tidy line, from the start of the last token.
pub fn Scanner.rest(self) -> Str { @text[@start..] }

// Passes over every token that's understood, to an unknown word or the line's end. The dates on the
// way aren't taken in.
pub fn Scanner.skip_to_unknown(edit self) {
  while (read_token(@rest(), :twenty_four_hour) catch _ { none }) is some((_, size)) {
    @start = @text.skip(@start + size, punctuation)
  }

  @end = @start
}

// Returns the date of a line that begins like "until Fri 1/8", whatever follows it.
fn read_range_end(text: Str) -> WrittenDate? {
  start = skip_dashes(text, 0)
  some((:to | :until, size)) = read_phrase(text[start..]) else return none
  written.read_date(text[skip_dashes(text, start + size)..]) catch _ { none }
}

fn skip_dashes(text: Str, from: Size) -> Size {
  var at = text.skip(from, punctuation)
  while text[at..].starts_with("-") { at = text.skip(at + 1, punctuation) }
  at
}

fn read_token(text: Str, clock: ClockStyle?) -> (Token, Size)? fails Doubt {
  if read_phrase(text) is some(phrase) { return phrase }

  if clock is some(style) and written.read_time(text, style) is some(found) {
    (season, season_size) = read_season(text[found.size..])
    return (:time(found, season), found.size + season_size)
  }

  date = try written.read_date(text)
  (:date(date), date.size)
}

fn read_phrase(text: Str) -> (Token, Size)? {
  if text.starts_with("-") { return (:dash, 1) }
  for (phrase, token) in phrases {
    if written.starts_with_word(text, phrase) { return (token, phrase.size) }
  }

  none
}

// The last dot of "a.m." is still unread.
fn read_season(text: Str) -> (Season?, Size) {
  gap = if text.starts_with(".") { ". " } else { " " }
  for season in Season.all {
    word = "{gap}{season.name}"
    if written.starts_with_word(text, word) { return (season, word.size) }
  }

  (none, 0)
}
