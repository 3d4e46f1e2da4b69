// Finds the sick and vacation days that either family's notes contradict, whatever the week.
import ./days_off
import ./notes { Family }
import ./queries { Doubt, Query }

// Asks about the lines of `own`, once each.
pub fn find(own: Family, other: Family) -> List<Query> {
  noted = days_off.noted(own.days_off, other.days_off)
  drop_offs = Set.of(own.drop_off_dates + other.drop_off_dates)
  var queries = List<Query>()
  for day in own.days_off {
    if noted.has(day.date, :holiday) or queries.last()?.line == day.line { continue }

    if noted.has(day.date, :sick) and noted.has(day.date, :vacation) {
      queries.push(Query { line: day.line, doubt: :sick_and_vacation(day.date) })
    } else if drop_offs.has(day.date) {
      queries.push(Query { line: day.line, doubt: :care_on_day_off(day.date) })
    }
  }

  queries
}
