// Finds a date whose year depends on a day off. Each date guides the next, but days off are noted
// as soon as they're known, so the notes can't say whether the next date follows on from one.
import time { Date }
import ./dates { Dates }
import ./written { Day }

pub type Topic = care | days_off

// A line of notes, with its dates as they were written. A heading has no topic.
pub data Entry { line: Int, days: List<Day>, topic: Topic? }

// Returns the first entry with a date that would be read differently, were the other lines of days
// off left out. `monday` begins the week that's being paid.
pub fn find_first(entries: [Entry], monday: Date) -> Size? {
  var whole_file = Dates {}, without_days_off = Dates {}
  for at, entry in entries {
    var alone = without_days_off
    for day in entry.days {
      if next_date(edit whole_file, day, monday) != next_date(edit alone, day, monday) { return at }
    }

    if not is_for_days_off(entries, at) { without_days_off = alone }
  }

  none
}

// A date that's queried still has a year, unless there's no such day.
fn next_date(edit dates: Dates, day: Day, monday: Date) -> Date? {
  dates.advance(day, monday) catch doubt {
    if doubt is :no_such_date { return none }
  }

  dates.last
}

// A heading counts if there are only days off under it. It holds until the next date.
fn is_for_days_off(entries: [Entry], at: Size) -> Bool {
  if entries[at].topic is some(topic) { return topic is :days_off }
  if entries[at].days.is_empty() { return false }

  below = entries[at + 1..]
  under = below[..below.find_where(entry => not entry.days.is_empty()) else below.size]
  under.any(entry => entry.topic is some(:days_off))
    and not under.any(entry => entry.topic is some(:care))
}
