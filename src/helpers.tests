import time { Date }
import ./calendar { Week }

pub fn date(text: Str) -> Date { Date.parse(text) else panic("that's a date") }

pub fn week_of(text: Str) -> Week {
  Week.containing(date(text)) else panic("that's a whole week")
}
