// Finds the sick and vacation days that either family's notes contradict, whatever the week.
import time { Date }
import ./days_off { Reason }
import ./notes { Family }
import ./queries { Doubt, Query }

// Asks about the lines of `own`, once each.
pub fn find(own: Family, other: Family) -> List<Query> {
  // Every such day is asked about at its line, and no other line is.
  claim every day in own.days_off {
    if is_contradicted(day.date, own, other) {
      any query in result { query.line == day.line }
    }
  }

  claim every query in result {
    any day in own.days_off {
      day.line == query.line and is_contradicted(day.date, own, other)
    }
  }

  noted = days_off.noted(own.days_off, other.days_off)
  drop_offs = Set.of(own.drop_off_dates + other.drop_off_dates)
  var queries = List<Query>()
  for day in own.days_off {
    if noted.has(day.date, :holiday) or queries.last()?.line == day.line { continue }

    if noted.has(day.date, :sick) and noted.has(day.date, :vacation) {
      queries.push(Query { line: day.line, doubt: :sick_and_vacation(day.date) })
    } else if drop_offs.has(day.date) {
      queries.push(Query { line: day.line, doubt: :care_on_day_off(day.date) })
    }
  }

  queries
}

pub spec fn is_contradicted(date: Date, one: Family, other: Family) -> Bool {
  is_sick = days_off.is_noted(one.days_off, other.days_off, date, :sick)
  is_vacation = days_off.is_noted(one.days_off, other.days_off, date, :vacation)
  has_drop_off = one.drop_off_dates.has(date) or other.drop_off_dates.has(date)
  not days_off.is_noted(one.days_off, other.days_off, date, :holiday)
    and ((is_sick and is_vacation) or ((is_sick or is_vacation) and has_drop_off))
}
