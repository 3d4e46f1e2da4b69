// Small helpers that several files of tests share.
import time { Date }
import ./calendar { Week }
import ./hours { Span }
import ./queries { Query }

// No five months have more days than July to November.
pub const five_months = 153

pub fn date(text: Str) -> Date { Date.parse(text) else panic("that's a date") }

pub fn after(day: Date, days: Int) -> Date {
  day.plus_days(days) else panic("it's in the calendar")
}

pub fn week_of(text: Str) -> Week {
  Week.containing(date(text)) else panic("that's a whole week")
}

pub fn span(start: Int, end: Int) -> Span { Span { start, end } }

// Returns each query's line and doubt, as in "3 repeats(2), 2 no_pickup".
pub fn listed(queries: [Query]) -> Text {
  queries.map(query => "{query.line} {query.doubt}").join(", ")
}
