// Works out which dates a file means, since most are written with no year.
import time { Date }
import ./calendar { weekday_of }
import ./queries { Doubt }
import ./written { WrittenDate }

// What a file's dates have said so far. `has_year` is true once any of them has had one.
pub data Dates { last: Date? = none, has_year: Bool = false }

// Moves on to the file's next date. `monday` begins the week that's being paid.
pub fn Dates.advance(edit self, written: WrittenDate, monday: Date) fails Doubt {
  // Nothing that was written is changed, and a year that was given isn't forgotten.
  claim if succeeds { @last is some(date) and could_mean(written, date) }
  claim if succeeds { @has_year == (old @has_year or written.year is not none) }

  // From then on, a date within 182 days of the last is read as it was meant, whatever the week.
  claim if old @has_year and (old @last) is some(last) {
    every meant: Date {
      if could_mean(written, meant) and is_within(182, last, meant) { succeeds and @last == meant }
    }
  }

  // No date is put over half a year from the last, unless its own year says so.
  claim if succeeds and written.year is none and (old @last) is some(last) {
    @last is some(date) and is_within(183, last, date)
  }

  // A date that has its year is never asked for one.
  claim if written.year is not none and fails Doubt(doubt) {
    doubt is :no_such_date | :wrong_weekday(_)
  }

  by_file = @by_file(written)
  date = if by_file is some(known) and (@has_year or written.year is not none) {
    known
  } else {
    closest(written, monday) else fail Doubt.no_such_date
  }

  // A date that's queried still guides the next, so that one slip gets one question.
  @last = date
  if written.year is not none { @has_year = true }

  if by_file is some(other) and other != date { fail Doubt.unclear_year }
  if written.weekday is some(weekday) and weekday != weekday_of(date) {
    fail if written.year is none {
      Doubt.wrong_weekday_or_year(date)
    } else {
      Doubt.wrong_weekday(date)
    }
  }
}

const half_year = 183

// Goes by the date's own year, or else by the last date. Returns none if there's neither.
fn Dates.by_file(self, written: WrittenDate) -> Date? fails Doubt {
  if written.year is some(year) {
    return Date.of(year, written.month, written.day) else fail Doubt.no_such_date
  }

  last = try @last
  date = closest(written, last) else fail Doubt.no_such_date

  // A "2/29" that's this far off is a slip, and not the next leap day.
  if time.days_between(last, date).abs() > half_year { fail Doubt.no_such_date }

  date
}

// At a tie, this is the earlier.
fn closest(written: WrittenDate, near: Date) -> Date? {
  claim every date: Date {
    if date.month == written.month and date.day == written.day and is_within(182, near, date) {
      result == date
    }
  } by {
    years_apart(near, date)
    if result is some(found) { years_apart(found, date) }
  }

  dates = [-1, 0, 1].filter_map(step => Date.of(near.year + step, written.month, written.day))
  dates.min_by(date => time.days_between(near, date).abs())
}

spec fn could_mean(written: WrittenDate, date: Date) -> Bool {
  written.month == date.month
    and written.day == date.day
    and (written.year is none or written.year == date.year)
    and (written.weekday is none or written.weekday == weekday_of(date))
}

spec fn is_within(days: Int, one: Date, other: Date) -> Bool {
  -days <= other.day_number() - one.day_number() <= days
}

proof fn years_apart(one: Date, other: Date) {
  claim if is_within(364, one, other) { -1 <= one.year - other.year <= 1 }
  claim if is_within(364, one, other) and one.month == other.month and one.day == other.day {
    one.year == other.year
  }
}
