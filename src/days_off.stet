// The nanny's holidays, sick days and vacation.
import time { Date }
import ./bookings { Schedule }

pub type Reason = holiday | sick | vacation

// One date of a note. A range has one for each of its dates.
pub data DayOff { date: Date, reason: Reason, line: Int }

// What either family has said of each date, however often.
pub data Noted { days: Set<(Date, Reason)> }

pub fn noted(one: [DayOff], other: [DayOff]) -> Noted {
  var days = Set<(Date, Reason)>()
  for day in one { days.add((day.date, day.reason)) }
  for day in other { days.add((day.date, day.reason)) }
  Noted { days }
}

pub fn Noted.has(self, date: Date, reason: Reason) -> Bool { @days.has((date, reason)) }

// A holiday outranks the others. Any other date with two reasons has been queried.
fn Noted.reason_on(self, date: Date) -> Reason? {
  if @has(date, :holiday) { return :holiday }
  if @has(date, :sick) { return :sick }
  if @has(date, :vacation) { :vacation } else { none }
}

// How the statement marks a day off.
pub data Mark { reason: Reason, is_unpaid: Bool }

pub fn Noted.mark(self, date: Date, schedule: Schedule) -> Mark? {
  reason = try @reason_on(date)
  allowed = match reason {
    :holiday => return Mark { reason, is_unpaid: false }
    :sick => schedule.sick_days
    :vacation => schedule.vacation_days
  }

  Mark {
    reason,
    is_unpaid: schedule.has_booking(date) and @taken(reason, date, schedule) > allowed,
  }
}

// Counts the booked days that were taken for this reason in the year of `last`, up to and including
// it. Later days play no part, so noting one can't change an earlier week.
pub fn Noted.taken(self, reason: Reason, last: Date, schedule: Schedule) -> Size {
  new_year = Date.of(last.year, 1, 1) else panic("every year has a first day")
  new_year.through(last).count(date => @reason_on(date) == reason and schedule.has_booking(date))
}
