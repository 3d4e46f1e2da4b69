// The nanny's holidays, sick days and vacation.
import time { Date }
import ./bookings { Schedule }
import ./calendar { weekday_of }

pub type Reason = holiday | sick | vacation

// One date of a note. A range has one for each of its dates.
pub data DayOff { date: Date, reason: Reason, line: Int }

// What either family has said of each date, however often.
pub data Noted { days: Set<(Date, Reason)> }

pub fn noted(one: [DayOff], other: [DayOff]) -> Noted {
  claim every date: Date {
    every reason: Reason {
      result.has(date, reason) == is_noted(one, other, date, reason)
    }
  }

  var days = Set<(Date, Reason)>()
  for day in one { days.add((day.date, day.reason)) }
  for day in other { days.add((day.date, day.reason)) }
  Noted { days }
}

pub fn Noted.has(self, date: Date, reason: Reason) -> Bool { @days.has((date, reason)) }

// A holiday outranks the others. Any other date with two reasons has been queried.
fn Noted.reason_on(self, date: Date) -> Reason? {
  if @has(date, :holiday) { return :holiday }
  if @has(date, :sick) { return :sick }
  if @has(date, :vacation) { :vacation } else { none }
}

// How the statement marks a day off.
pub data Mark { reason: Reason, is_unpaid: Bool }

pub fn Noted.mark(self, date: Date, schedule: Schedule) -> Mark? {
  // A date is marked as it was noted, and a holiday is only a holiday.
  claim (result is none) == every reason: Reason { not @has(date, reason) }
  claim if result is some(mark) { @has(date, mark.reason) }
  claim if @has(date, :holiday) { result == Mark { reason: :holiday, is_unpaid: false } }

  // Only a booked day can be unpaid.
  claim if result is some(mark) and mark.is_unpaid { is_booked_day(schedule, date) }

  reason = try @reason_on(date)
  allowed = match reason {
    :holiday => return Mark { reason, is_unpaid: false }
    :sick => schedule.sick_days
    :vacation => schedule.vacation_days
  }

  Mark {
    reason,
    is_unpaid: schedule.has_booking(date) and @taken(reason, date, schedule) > allowed,
  }
}

// Counts the booked days that were taken for this reason in the year of `last`, up to and including
// it. Later days play no part, so noting one can't change an earlier week.
pub fn Noted.taken(self, reason: Reason, last: Date, schedule: Schedule) -> Size {
  new_year = Date.of(last.year, 1, 1) else panic("every year has a first day")
  new_year.through(last).count(date => @reason_on(date) == reason and schedule.has_booking(date))
}

pub spec fn is_noted(one: [DayOff], other: [DayOff], date: Date, reason: Reason) -> Bool {
  (any day in one { day.date == date and day.reason == reason })
    or any day in other { day.date == date and day.reason == reason }
}

spec fn is_booked_day(schedule: Schedule, date: Date) -> Bool {
  any booking in schedule.bookings {
    Int(booking.first_day) <= Int(weekday_of(date)) <= Int(booking.last_day)
  }
}

// Of a year's booked days off, just as many are paid as were agreed, or all if there are fewer.
// That holds at any date `last`, so it's the earliest that are paid.
pub proof fn the_allowance_is_paid(
  noted: Noted,
  schedule: Schedule,
  reason: Reason,
  first: Date,
  last: Date,
) {
  require reason is :sick | :vacation
  require first.year == last.year, first.month == 1, first.day == 1
  decreases last.day_number() - first.day_number()

  spec allowed = if reason is :sick { schedule.sick_days } else { schedule.vacation_days }
  claim first.through(last).count(
    date => is_booked_day(schedule, date)
      and noted.mark(date, schedule) == Mark { reason, is_unpaid: false }
  ) == min(allowed, noted.taken(reason, last, schedule))

  if first != last {
    spec before = Date.from_day_number(last.day_number() - 1)
    prove before.year == last.year
    prove first.through(last) == first.through(before) + [last]
    the_allowance_is_paid(noted, schedule, reason, first, before)
  }
}

// What's noted for later dates never changes whether this one is a day off, or is paid.
pub proof fn later_days_change_nothing(one: Noted, other: Noted, schedule: Schedule, last: Date) {
  require every date: Date {
    every reason: Reason {
      if time.days_between(date, last) >= 0 { one.has(date, reason) == other.has(date, reason) }
    }
  }

  claim one.mark(last, schedule) == other.mark(last, schedule)
}
