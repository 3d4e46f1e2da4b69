// Pay weeks and clock changes, in Brooklyn.
import time { Date, TimeOfDay }
import tzdata
import zone
import ./hours { Minute, Period, Span }
import ./queries { Doubt }

// A pay week runs from Monday to Sunday, so no two weeks overlap.
pub type Week { pub readonly monday: Date, zone: zone.Zone }

// Returns none at the very ends of the calendar, where there's no whole week.
pub fn Week.containing(date: Date) -> Week? {
  claim if result is some(week) {
    week.monday.weekday() == 1 and 0 <= time.days_between(week.monday, date) <= 6
  }

  claim if 0 < date.year < 9999 { result is not none }

  monday = try date.plus_days(1 - date.weekday())
  _ = try monday.plus_days(7)
  Week { monday, zone: tzdata.load("America/New_York") else panic("New York has a time zone") }
}

// Returns none for the calendar's first week.
pub fn Week.previous(self) -> Week? { Week { ..self, monday: try @monday.plus_days(-7) } }

// Day 0 is the Monday, and day 7 is the Monday after.
pub fn Week.day(self, index: Int) -> Date {
  require 0 <= index <= 7
  claim time.days_between(@monday, result) == index

  @monday.plus_days(index) else panic("the whole week is in the calendar")
}

pub fn Week.period(self) -> Period { Span { start: @midnight(0), end: @midnight(7) } }

pub fn Week.day_period(self, index: Int) -> Period {
  Span { start: @midnight(index), end: @midnight(index + 1) }
}

pub fn Week.midnight(self, index: Int) -> Minute { minute_of(@zone.start_of_day(@day(index))) }

// What the clocks showed at that minute.
pub fn Week.clock_at(self, minute: Minute) -> TimeOfDay {
  @zone.to_local(Moment.from_seconds(60 * minute)).time
}

fn minute_of(moment: Moment) -> Minute { moment.seconds().floor_div(60) }

// Tells apart the two times that the clocks show 1:30 on the night that they go back.
pub type Season = edt | est

// Returns the minute at which the clocks showed this date and time.
pub fn Week.minute_at(self, date: Date, time: TimeOfDay, season: Season?) -> Minute {
  minute_of(match @zone.to_moment(zone.LocalTime { date, time }) {
    :unique(moment) => moment
    :skipped(_, _) => fail Doubt.skipped_time
    :ambiguous(earlier, later) => match season else fail Doubt.repeated_time {
      :edt => earlier
      :est => later
    }
  })
}
