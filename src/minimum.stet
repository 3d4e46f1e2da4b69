// Works out the time that's added to one family's short visits.
import ./hours { Minute, Period, Span, covers }

// How many minutes a visit is billed for, at the least.
pub type Length = Int where 0 < it <= 12 * 60

// Returns the minutes of the period that the family is billed for only because of the minimum.
//
// Whether a child comes during its booked hours mustn't change the pay. So a visit takes in the
// booked time that it meets, and one that's wholly booked has no minimum.
pub fn added(care: [Span], booked: [Span], length: Length, period: Period) -> List<Minute> {
  // A visit that began any earlier has had its minimum by the time that the period starts.
  reach = Span { start: period.start - length, end: period.end }
  near_care = care.filter(span => span.overlaps(reach))
  near_booked = booked.filter(span => span.overlaps(reach))

  var minutes = List<Minute>(), visit_start = reach.start, billed_until = reach.start
  for minute in reach.start..reach.end {
    if covers(near_booked, minute) { continue }

    if covers(near_care, minute) {
      billed_until = visit_start + length
    } else {
      visit_start = minute + 1
      if period.start <= minute < billed_until { minutes.push(minute) }
    }
  }

  minutes
}
