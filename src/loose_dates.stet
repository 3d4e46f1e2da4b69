// Finds the dates that can be read, but that the notes don't tie down: one with nothing noted for
// it, and a day off's whose year would be a guess.
import ./outline { Entry, has_topic, has_under }
import ./queries { Doubt, Query }
import ./written { WrittenDate }

// Asks once about each line that has such a date, unless the line is queried already. A line that
// couldn't be read may be the care or the day off of the date above it.
pub fn find(entries: [Entry]) -> List<Query> {
  // Every such date is asked about at its line, and no other line is.
  claim every at in 0..entries.size {
    if entries[at].content is not :unreadable(_)
        and (is_unused(entries, at) or dates_a_vague_day_off(entries, at)) {
      any query in result { query.line == entries[at].line }
    }
  }

  claim every query in result {
    any at in 0..entries.size {
      entries[at].line == query.line
        and if query.doubt is :unused_date {
          is_unused(entries, at)
        } else {
          dates_a_vague_day_off(entries, at)
        }
    }
  }

  var queries = List<Query>()
  for at, entry in entries {
    if entry.content is :unreadable(_) or entry.dates.is_empty() { continue }

    under = outline.under(entries, at)
    if entry.content is :nothing and under.all(line => line.content is :nothing) {
      queries.push(Query { line: entry.line, doubt: :unused_date })
    } else if is_vague_day_off(entry, under) {
      queries.push(Query { line: entry.line, doubt: :no_year_or_weekday })
    }
  }

  queries
}

// Days off are noted far ahead, so the date before says nothing of their year. A range is too short
// for one end to be right and the other wrong.
fn is_vague_day_off(entry: Entry, under: [Entry]) -> Bool {
  if entry.notes_days_off() {
    return not entry.dates.any(written => settles_its_year(written))
  }

  under.any(line => line.notes_days_off())
    and entry.dates.last() is some(written)
    and not settles_its_year(written)
}

// A weekday doesn't give the year, but it's queried if the guess is a year out.
fn settles_its_year(written: WrittenDate) -> Bool {
  written.year is not none or written.weekday is not none
}

pub spec fn is_unused(entries: [Entry], at: Size) -> Bool {
  at < entries.size
    and not entries[at].dates.is_empty()
    and entries[at].content is :nothing
    and not has_under(entries, at, :care)
    and not has_under(entries, at, :days_off)
}

// Whether a day off, on this line or under it, takes a date from here with no year and no weekday.
pub spec fn dates_a_vague_day_off(entries: [Entry], at: Size) -> Bool {
  any off in at..entries.size {
    entries[off].content is :noted(:days_off)
      and (every between in at + 1..=off { entries[between].dates.is_empty() })
      and is_vague(entries[at])
  }
}

// Either end of a range of days off will do, but only the last date of care holds for a day off.
spec fn is_vague(entry: Entry) -> Bool {
  if entry.dates.is_empty() { return false }

  first = if has_topic(entry, :days_off) { 0 } else { entry.dates.size - 1 }
  every written in entry.dates[first..] { written.year is none and written.weekday is none }
}
