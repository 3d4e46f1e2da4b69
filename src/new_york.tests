// New York's clocks by the law of 2007, for tests. It uses neither the program nor its time zones.
// Times are minutes since 1970 began in UTC.
import time { Date }

const day = 24 * 60

// What the clocks showed. `is_repeated` is true in the hour that they show twice.
pub data Shown { date: Date, hour: Int, minute: Int, is_daylight: Bool, is_repeated: Bool = false }

fn date_at(minute: Int) -> Date { Date.from_day_number(minute / day) }

fn sunday_from(year: Int, month: Int, day_of_month: Int) -> Int {
  date = Date.of(year, month, day_of_month) else panic("that's a date")
  (date.day_number() + 7 - date.weekday()) * day
}

// At 2am on the second Sunday in March, and on the first Sunday in November.
fn clocks_go_forward(year: Int) -> Int { sunday_from(year, 3, 8) + 7 * 60 }
fn clocks_go_back(year: Int) -> Int { sunday_from(year, 11, 1) + 6 * 60 }

pub fn shown_at(minute: Int) -> Shown {
  year = date_at(minute).year
  back = clocks_go_back(year)
  is_daylight = clocks_go_forward(year) <= minute < back
  local = minute - 60 * if is_daylight { 4 } else { 5 }
  Shown {
    date: date_at(local),
    hour: local % day / 60,
    minute: local % 60,
    is_daylight,
    is_repeated: back - 60 <= minute < back + 60,
  }
}

pub fn midnight(date: Date) -> Int {
  in_winter = date.day_number() * day + 5 * 60
  if shown_at(in_winter).is_daylight { in_winter - 60 } else { in_winter }
}
