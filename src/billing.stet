// Works out what the bookings and the days off mean for one week.
import ./bookings { Booking, Schedule, is_booked }
import ./calendar { Week, Weekday }
import ./days_off { Mark }
import ./hours { Span }
import ./notes { Family }

// The time that each family has booked, whether or not its child came. It leaves out the unpaid
// days, and `lapsed` is how many minutes either family had booked on those of this week.
pub data Booked { first: List<Span> = [], second: List<Span> = [], lapsed: Size = 0 }

// `marks` has an item for each day. The paid days are those left at the week's end. The booked time
// includes the Sunday before, since it decides whether a visit that night runs on into this week.
pub data Plan { booked: Booked, marks: List<Mark?>, sick_left: Int, vacation_left: Int }

pub fn plan(week: Week, schedule: Schedule, first: Family, second: Family) -> Plan {
  noted = days_off.noted(first.days_off, second.days_off)
  marks = Weekday.all.map(day => noted.mark(week.date(day), schedule))
  first_bookings = schedule.bookings.filter(booking => booking.is_for(first.name))
  second_bookings = schedule.bookings.filter(booking => booking.is_for(second.name))
  days =
    Weekday.all.map(day => booked_on(week, day, marks[Int(day)], first_bookings, second_bookings))
  eve = match week.previous() {
    some(before) => booked_on(
      before,
      :sunday,
      noted.mark(before.date(:sunday), schedule),
      first_bookings,
      second_bookings,
    )
    none => Booked {}
  }

  sunday = week.date(:sunday)
  Plan {
    booked: Booked {
      first: eve.first + days.flat_map(day => day.first),
      second: eve.second + days.flat_map(day => day.second),
      lapsed: days.sum(day => day.lapsed),
    },
    marks,
    sick_left: max(schedule.sick_days - noted.taken(:sick, sunday, schedule), 0),
    vacation_left: max(schedule.vacation_days - noted.taken(:vacation, sunday, schedule), 0),
  }
}

fn booked_on(week: Week, day: Weekday, mark: Mark?, first: [Booking], second: [Booking]) -> Booked {
  // Each family has just the minutes of its own bookings, unless the day is unpaid.
  spec whole = week.day_period(day)
  spec lapses = mark is some(marked) and marked.is_unpaid
  claim every m in whole.start..whole.end {
    hours.is_covered(result.first, m) == (not lapses and is_booked(first, day, week.clock_at(m)))
  }

  claim every m in whole.start..whole.end {
    hours.is_covered(result.second, m) == (not lapses and is_booked(second, day, week.clock_at(m)))
  }

  // Then the time that either had booked lapses, and each minute counts once.
  claim if not lapses { result.lapsed == 0 }
  spec either = bookings.spans(first, week, day) + bookings.spans(second, week, day)
  claim if lapses {
    result.lapsed == hours.minutes_when(whole, m => hours.is_covered(either, m))
  }

  first_time = bookings.spans(first, week, day)
  second_time = bookings.spans(second, week, day)
  if mark is some(off) and off.is_unpaid {
    Booked { lapsed: hours.count(first_time, second_time, week.day_period(day)).total() }
  } else {
    Booked { first: first_time, second: second_time }
  }
}
