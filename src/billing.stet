// Works out what the bookings and the days off mean for one week.
import ./bookings { Schedule }
import ./calendar { Week }
import ./days_off { Mark }
import ./hours { Span }
import ./notes { Family }

// The time that each family is billed for, whether or not its child came. `lapsed` is how many
// minutes either of them had booked on unpaid days.
pub data Booked { first: List<Span> = [], second: List<Span> = [], lapsed: Size = 0 }

// `marks` has an item for each day. The paid days are those left at the week's end.
pub data Plan { booked: Booked, marks: List<Mark?>, sick_left: Int, vacation_left: Int }

pub fn plan(week: Week, schedule: Schedule, first: Family, second: Family) -> Plan {
  noted = days_off.noted(first.days_off, second.days_off)
  marks = List.filled_by(7, day => noted.mark(week.day(day), schedule))
  first_bookings = schedule.bookings.filter(booking => booking.is_for(first.name))
  second_bookings = schedule.bookings.filter(booking => booking.is_for(second.name))
  var booked = Booked {}
  for day, mark in marks {
    first_time = bookings.spans(first_bookings, week, day)
    second_time = bookings.spans(second_bookings, week, day)
    if mark is some(off) and off.is_unpaid {
      booked.lapsed += hours.count(first_time, second_time, week.day_period(day)).worked()
    } else {
      booked.first += first_time
      booked.second += second_time
    }
  }

  sunday = week.day(6)
  Plan {
    booked,
    marks,
    sick_left: max(schedule.sick_days - noted.taken(:sick, sunday, schedule), 0),
    vacation_left: max(schedule.vacation_days - noted.taken(:vacation, sunday, schedule), 0),
  }
}
