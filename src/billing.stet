// Works out what the bookings add to one week's care.
import ./bookings { Schedule }
import ./calendar { Week }
import ./hours { Span }
import ./notes { Family }

// The time that each family is billed for, whether or not its child came.
pub data Booked { first: List<Span> = [], second: List<Span> = [] }

pub data Plan { booked: Booked, sick_left: Int, vacation_left: Int }

pub fn plan(week: Week, schedule: Schedule, first: Family, second: Family) -> Plan {
  first_bookings = schedule.bookings.filter(booking => booking.is_for(first.name))
  second_bookings = schedule.bookings.filter(booking => booking.is_for(second.name))
  var booked = Booked {}
  for day in 0..7 {
    booked.first += bookings.spans(first_bookings, week, day)
    booked.second += bookings.spans(second_bookings, week, day)
  }

  Plan { booked, sick_left: schedule.sick_days, vacation_left: schedule.vacation_days }
}
