// Pay weeks and clock changes, in Brooklyn.
import time { Date, TimeOfDay }
import tzdata
import zone
import ./hours { Minute, Period, Span }
import ./queries { Doubt }

// A list with an item for each day of a week is in this order.
pub type Weekday = monday | tuesday | wednesday | thursday | friday | saturday | sunday

pub fn Weekday.is_before(self, other: Weekday) -> Bool { Int(self) < Int(other) }

// `Date.weekday` and strptime both number the days from 1 for Monday.
pub fn Weekday.numbered(number: Int) -> Weekday {
  require 1 <= number <= 7
  claim Int(result) == number - 1

  Weekday.all[number - 1]
}

pub fn weekday_of(date: Date) -> Weekday {
  claim Int(result) == date.weekday() - 1

  Weekday.numbered(date.weekday())
}

// A pay week runs from Monday to Sunday, so no two weeks overlap.
pub type Week { pub readonly monday: Date, zone: zone.Zone }

// Returns none at the very ends of the calendar, where there's no whole week.
pub fn Week.containing(date: Date) -> Week? {
  claim if result is some(week) {
    week.monday.weekday() == 1 and 0 <= time.days_between(week.monday, date) <= 6
  }

  claim if 0 < date.year < 9999 { result is not none }

  monday = try date.plus_days(1 - date.weekday())
  _ = try monday.plus_days(7)
  Week { monday, zone: tzdata.load("America/New_York") else panic("New York has a time zone") }
}

// Returns none for the calendar's first week.
pub fn Week.previous(self) -> Week? { Week { ..self, monday: try @monday.plus_days(-7) } }

pub fn Week.date(self, day: Weekday) -> Date {
  claim time.days_between(@monday, result) == Int(day)

  @date_after(Int(day))
}

fn Week.date_after(self, days: Int) -> Date {
  require 0 <= days <= 7
  claim time.days_between(@monday, result) == days

  @monday.plus_days(days) else panic("the whole week is in the calendar")
}

pub fn Week.period(self) -> Period { Span { start: @midnight_after(0), end: @midnight_after(7) } }

pub fn Week.day_period(self, day: Weekday) -> Period {
  Span { start: @midnight_after(Int(day)), end: @midnight_after(Int(day) + 1) }
}

// The minute at which this many of the week's days have gone by.
pub fn Week.midnight_after(self, days: Int) -> Minute {
  minute_of(@zone.start_of_day(@date_after(days)))
}

// What the clocks showed at that minute.
pub fn Week.clock_at(self, minute: Minute) -> TimeOfDay {
  @zone.to_local(Moment.from_seconds(60 * minute)).time
}

fn minute_of(moment: Moment) -> Minute { moment.seconds().floor_div(60) }

// Tells apart the two times that the clocks show 1:30 on the night that they go back.
pub type Season = edt | est

// Returns the minute at which the clocks showed this date and time.
pub fn Week.minute_at(self, date: Date, time: TimeOfDay, season: Season?) -> Minute {
  minute_of(match @zone.to_moment(zone.LocalTime { date, time }) {
    :unique(moment) => moment
    :skipped(_, _) => fail Doubt.skipped_time
    :ambiguous(earlier, later) => match season else fail Doubt.repeated_time {
      :edt => earlier
      :est => later
    }
  })
}
