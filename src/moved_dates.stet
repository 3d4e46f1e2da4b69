// Finds a date whose year depends on a day off. Each date guides the next, but days off are noted
// as soon as they're known, so the notes can't say whether the next date follows on from one.
import time { Date }
import ./dates { Dates }
import ./outline { Entry, has_topic, has_under }
import ./written { WrittenDate }

// Returns the first entry with a date that would be read differently, were the other lines of days
// off left out. `monday` begins the week that's being paid.
pub fn find_first(entries: [Entry], monday: Date) -> Size? {
  // No date is moved without a question, and only the first line that has one is asked.
  claim every at in 0..(result else entries.size) { not is_moved(entries, at, monday) }
  claim if result is some(at) { at < entries.size and is_moved(entries, at, monday) }

  // Nobody is asked for a year that they wrote, or about a day off that they didn't note.
  claim if result is some(at) { entries[at].dates.any(written => written.year is none) }
  claim if result is not none { entries.any(entry => has_topic(entry, :days_off)) }

  var whole_file = Dates {}, without_days_off = Dates {}
  for at, entry in entries {
    invariant whole_file == after(dates_above(entries, at, true), monday)
    invariant without_days_off == after(dates_above(entries, at, false), monday)
    invariant whole_file == without_days_off or entries.any(other => has_topic(other, :days_off))

    var alone = without_days_off
    for index, written in entry.dates {
      invariant whole_file == after(dates_above(entries, at, true) + entry.dates[..index], monday)
      invariant alone == after(dates_above(entries, at, false) + entry.dates[..index], monday)
      invariant every before in 0..index {
        date_at(entries, at, before, true, monday) == date_at(entries, at, before, false, monday)
      }

      invariant whole_file == alone or entries.any(other => has_topic(other, :days_off))

      if next_date(edit whole_file, written, monday) != next_date(edit alone, written, monday) {
        return at
      }
    }

    if not is_for_days_off(entries, at) { without_days_off = alone }
  }

  none
}

// A date that's queried still has a year, unless there's no such day.
fn next_date(edit dates: Dates, written: WrittenDate, monday: Date) -> Date? {
  dates.advance(written, monday) catch doubt {
    if doubt is :no_such_date { return none }
  }

  dates.last
}

// A heading counts if there are only days off under it.
fn is_for_days_off(entries: [Entry], at: Size) -> Bool {
  claim if entries[at].content is not :nothing { result == has_topic(entries[at], :days_off) }
  claim if entries[at].content is :nothing and not entries[at].dates.is_empty() {
    result == (has_under(entries, at, :days_off) and not has_under(entries, at, :care))
  }

  if entries[at].content is not :nothing { return entries[at].is_about(:days_off) }
  if entries[at].dates.is_empty() { return false }

  under = outline.under(entries, at)
  under.any(entry => entry.is_about(:days_off)) and not under.any(entry => entry.is_about(:care))
}

spec fn is_moved(entries: [Entry], at: Int, monday: Date) -> Bool {
  0 <= at < entries.size and any index in 0..entries[at].dates.size {
    date_at(entries, at, index, true, monday) != date_at(entries, at, index, false, monday)
  }
}

// What one of an entry's dates is read as, with or without the other lines of days off.
spec fn date_at(entries: [Entry], at: Int, index: Int, with_days_off: Bool, monday: Date) -> Date? {
  own = (try entries.get(at)).dates
  written = try own.get(index)
  var dates = after(dates_above(entries, at, with_days_off) + own[..index], monday)
  next_date(edit dates, written, monday)
}

spec fn dates_above(entries: [Entry], at: Int, with_days_off: Bool) -> [WrittenDate] {
  if at <= 0 or at > entries.size { return [] }
  above = dates_above(entries, at - 1, with_days_off)
  if with_days_off or not is_for_days_off(entries, at - 1) {
    above + entries[at - 1].dates
  } else {
    above
  }
}

spec fn after(written: [WrittenDate], monday: Date) -> Dates {
  last = written.last() else return Dates {}
  var dates = after(written[..written.size - 1], monday)
  _ = next_date(edit dates, last, monday)
  dates
}
