// Reads a line that notes days off, such as "12/21 - 1/5 nanny vacation".
import time { Date }
import ./dates { Dates }
import ./days_off { DayOff, Reason }
import ./note_line
import ./queries { Doubt, Remedy }
import ./written { Day }

const longest_range = 60

// Whether the line is for this module to read. No note of care has one of these words.
pub fn mentions_one(line: Str) -> Bool {
  lower = line.lower_ascii()
  Reason.all.any(reason => lower.contains(reason.name))
}

type Item = off(Reason) | date(Date) | starting | link

const phrases: [(Str, Item?); 6] = [
  ("holiday", :off(:holiday)),
  ("nanny sick", :off(:sick)),
  ("nanny vacation", :off(:vacation)),
  ("from", :starting),
  ("to", :link),
  ("on", none),
]

// `monday` begins the week that's being paid. The line's dates are added to `days`, as written.
pub fn read(
  line: Str,
  number: Int,
  monday: Date,
  edit dates: Dates,
  edit days: List<Day>,
) -> List<DayOff> fails Doubt {
  (reason, first, last) = match read_items(written.tidy(line), monday, edit dates, edit days) {
    [:off(reason)] => {
      heading = dates.last else fail Doubt.no_date
      (reason, heading, heading)
    }
    [:date(date), :off(reason)] | [:off(reason), :date(date)] => (reason, date, date)
    [:date(first), :link, :date(last), :off(reason)]
      | [:starting, :date(first), :link, :date(last), :off(reason)]
      | [:off(reason), :date(first), :link, :date(last)]
      | [:off(reason), :starting, :date(first), :link, :date(last)] => (reason, first, last)
    else => fail Doubt.unclear_day_off(:hash)
  }

  if last < first { fail Doubt.backward_days_off(first, last) }
  if time.days_between(first, last) + 1 > longest_range { fail Doubt.long_days_off(first, last) }

  first.through(last).map(date => DayOff { date, reason, line: number })
}

// A dash is only punctuation, unless it's between two dates.
const punctuation = ascii_set(" .:@*-")

fn read_items(text: Str, monday: Date, edit dates: Dates, edit days: List<Day>) -> List<Item>
    fails Doubt {
  var items = List<Item>(), end = 0, at = text.skip(0, punctuation)
  while at < text.size {
    rest = text[at..]
    if read_phrase(rest) is some((item, size)) {
      if item is some(meant) { items.push(meant) }
      end = at + size
    } else if written.read_date(rest) is some(day) {
      days.push(day)
      dates.advance(day, monday)
      if items.last() is some(:date(_)) and text[end..at].has('-') { items.push(:link) }
      items.push(:date(dates.last else panic("a date was just read")))
      end = at + day.size
    } else {
      for word in ["sick", "vacation"] {
        if written.starts_with_word(rest, word) { fail Doubt.whose_day_off(word, remedy(rest)) }
      }

      fail Doubt.unclear_day_off(remedy(rest))
    }

    at = text.skip(end, punctuation)
  }

  items
}

fn read_phrase(text: Str) -> (Item?, Size)? {
  for (phrase, item) in phrases {
    if written.starts_with_word(text, phrase) { return (item, phrase.size) }
  }

  none
}

// The line may be a note of care, as in "in 9am, out 1pm, sick", so this passes over those words to
// find the one that isn't understood. But "until" isn't understood straight after a day off's date.
fn remedy(rest: Str) -> Remedy {
  if written.starts_with_word(rest, "until") { return written.remedy(rest) }

  var at = 0
  while (read_phrase(rest[at..])?.1 else note_line.understood_size(rest[at..])) is some(size) {
    at = rest.skip(at + size, punctuation)
  }

  written.remedy(rest[at..])
}
