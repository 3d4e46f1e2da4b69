// Finds the dates that can be read, but that the notes don't tie down: one with nothing noted for
// it, and a day off's whose year would be a guess.
import ./outline { Entry }
import ./queries { Doubt, Query }
import ./written { Day }

// Asks once about each line that has such a date, unless the line is queried already. A line that
// couldn't be read may be the care or the day off of the date above it.
pub fn find(entries: [Entry]) -> List<Query> {
  var queries = List<Query>()
  for at, entry in entries {
    if not entry.is_read or entry.days.is_empty() { continue }

    under = outline.under(entries, at)
    if entry.topic is none and under.all(line => line.topic is none) {
      queries.push(Query { line: entry.line, doubt: :unused_date })
    } else if is_vague_day_off(entry, under) {
      queries.push(Query { line: entry.line, doubt: :no_year_or_weekday })
    }
  }

  queries
}

// Days off are noted far ahead, so the date before says nothing of their year. A range is too short
// for one end to be right and the other wrong.
fn is_vague_day_off(entry: Entry, under: [Entry]) -> Bool {
  if entry.notes_days_off() { return not entry.days.any(day => settles_its_year(day)) }

  under.any(line => line.notes_days_off())
    and entry.days.last() is some(day)
    and not settles_its_year(day)
}

// A weekday doesn't give the year, but it's queried if the guess is a year out.
fn settles_its_year(day: Day) -> Bool { day.year is not none or day.weekday is not none }
