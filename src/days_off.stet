// The nanny's holidays, sick days and vacation.
import time { Date }

pub type Reason = holiday | sick | vacation

// One date of a note. A range has one for each of its dates.
pub data DayOff { date: Date, reason: Reason, line: Int }

// What either family has said of each date, however often.
pub data Noted { days: Set<(Date, Reason)> }

pub fn noted(one: [DayOff], other: [DayOff]) -> Noted {
  var days = Set<(Date, Reason)>()
  for day in one { days.add((day.date, day.reason)) }
  for day in other { days.add((day.date, day.reason)) }
  Noted { days }
}

pub fn Noted.has(self, date: Date, reason: Reason) -> Bool { @days.has((date, reason)) }
