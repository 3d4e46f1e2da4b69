// The hours that a family books every week, such as "Mon-Thu 8:30am-5:30pm for Okafor".
import time { Date, TimeOfDay }
import unicode
import ./calendar { Week, Weekday, weekday_of }
import ./hours { Span }
import ./written

// The last day is included, and the time `end` isn't.
pub data Booking {
  first_day: Weekday,
  last_day: Weekday,
  start: TimeOfDay,
  end: TimeOfDay,
  family: Text,  // as it was written
  line: Int,
}

pub fn Booking.is_for(self, name: Str) -> Bool {
  unicode.name_key(@family) == unicode.name_key(name)
}

pub fn Booking.is_on(self, day: Weekday) -> Bool {
  not day.is_before(@first_day) and not @last_day.is_before(day)
}

// Returns the time that's booked in one day of the week. It goes minute by minute, since on the
// night that the clocks go back, one booking may cover two spans.
pub fn spans(bookings: [Booking], week: Week, day: Weekday) -> List<Span> {
  spec whole = week.day_period(day)
  claim every span in result { whole.start <= span.start and span.end <= whole.end }
  claim every minute in whole.start..whole.end {
    hours.is_covered(result, minute) == is_booked(bookings, day, week.clock_at(minute))
  }

  period = week.day_period(day)
  var booked = List<Span>()
  for minute in period.start..period.end {
    invariant every span in booked { period.start <= span.start < span.end <= minute }
    invariant every done in period.start..minute {
      hours.is_covered(booked, done) == is_booked(bookings, day, week.clock_at(done))
    }

    shown = week.clock_at(minute)
    if not bookings.any(booking => booking.is_on(day) and booking.start <= shown < booking.end) {
      continue
    }

    if booked.last()?.end == minute {
      booked[booked.size - 1].end = minute + 1
    } else {
      booked.push(Span { start: minute, end: minute + 1 })
    }
  }

  booked
}

pub spec fn is_booked(bookings: [Booking], day: Weekday, shown: TimeOfDay) -> Bool {
  any booking in bookings {
    Int(booking.first_day) <= Int(day) <= Int(booking.last_day)
      and booking.start <= shown < booking.end
  }
}

pub type DayCount = Int where 0 <= it <= 366

// The bookings, and the paid days off in each calendar year that come with them.
pub data Schedule { bookings: List<Booking>, sick_days: DayCount, vacation_days: DayCount }

pub fn Schedule.has_booking(self, date: Date) -> Bool {
  @bookings.any(booking => booking.is_on(weekday_of(date)))
}

// Returns none if the text isn't a booking. Its ranges may still be backward.
pub fn read(text: Str, line: Int) -> Booking? {
  // The name is cut off first, since tidying would respell it.
  at = try text.lower_ascii().replace("\t", " ").find_bytes(" for ")
  family = unicode.trim(text[at + " for ".size..])
  when = written.tidy(text[..at])

  (first_day, after_day) = try weekday(when)
  (last_day, times) = match after_link(after_day) {
    some(rest) => try weekday(rest)
    none => (first_day, after_day)
  }

  (start, after_start) = try clock(times)
  (end, unread) = try clock(try after_link(after_start))
  if unread.is_empty() { Booking { first_day, last_day, start, end, family, line } } else { none }
}

const punctuation = ascii_set(" .:")

// These three read the start of the text, and return the rest.
fn weekday(text: Str) -> (Weekday, Str)? {
  (day, size) = try written.read_weekday(text)
  (day, text[text.skip(size, punctuation)..])
}

fn clock(text: Str) -> (TimeOfDay, Str)? {
  found = try (written.read_time(text, :twelve_hour) catch _ { none })
  (found.time, text[text.skip(found.size, punctuation)..])
}

fn after_link(text: Str) -> Str? {
  rest = try (text.strip_prefix("-") else text.strip_prefix("to "))
  rest.trim_start()
}
