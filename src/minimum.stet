// Works out the time that's added to one family's short visits.
import ./hours { Minute, Period, Span, covers, is_covered }

// How many minutes a visit is billed for, at the least.
pub type Length = Int where 0 < it <= 12 * 60

// Returns the minutes of the period that the family is billed for only because of the minimum.
//
// Whether a child comes during its booked hours mustn't change the pay. So a visit takes in the
// booked time that it meets, and one that's wholly booked has no minimum.
pub fn added(care: [Span], booked: [Span], length: Length, period: Period) -> List<Minute> {
  claim result
    == range_list(period.start, period.end).filter(m => is_added(care, booked, length, m))

  // A family pays no more after a long visit, or for care that it had booked.
  claim every m in result {
    any earlier in m - length..m { not is_taken(care, booked, earlier) }
  }

  claim every m in result {
    any earlier in m - length + 1..m {
      is_covered(care, earlier) and not is_covered(booked, earlier)
    }
  }

  // With nothing booked, the added time is within the minimum of a visit's drop-off.
  claim if booked.is_empty() {
    every m in result {
      any start in m - length + 1..m { is_covered(care, start) and not is_covered(care, start - 1) }
    }
  }

  // A visit that began any earlier has had its minimum by the time that the period starts.
  reach = Span { start: period.start - length, end: period.end }
  near_care = care.filter(span => span.overlaps(reach))
  near_booked = booked.filter(span => span.overlaps(reach))

  var minutes = List<Minute>(), visit_start = reach.start, billed_until = reach.start
  for minute in reach.start..reach.end {
    invariant reach.start <= visit_start <= minute
    invariant every m in visit_start..minute { is_taken(care, booked, m) }
    invariant visit_start == reach.start or not is_taken(care, booked, visit_start - 1)
    invariant billed_until <= visit_start + length
    invariant every m in max(minute, period.start)..period.end {
      (m < billed_until)
        == any start in m - length + 1..minute { is_call_out(care, booked, start, minute) }
    }

    invariant minutes == range_list(period.start, max(minute, period.start))
      .filter(m => is_added(care, booked, length, m))

    if covers(near_booked, minute) { continue }

    if covers(near_care, minute) {
      billed_until = visit_start + length
    } else {
      visit_start = minute + 1
      if period.start <= minute < billed_until { minutes.push(minute) }
    }
  }

  minutes
}

// Whether the family would be billed for the minute if there were no minimum.
pub spec fn is_taken(care: [Span], booked: [Span], minute: Minute) -> Bool {
  is_covered(care, minute) or is_covered(booked, minute)
}

// Whether a visit begins at `start`, and has a minute before `end` that wasn't booked.
spec fn is_call_out(care: [Span], booked: [Span], start: Minute, end: Minute) -> Bool {
  not is_taken(care, booked, start - 1) and any unbooked in start..end {
    not is_covered(booked, unbooked) and every m in start..=unbooked { is_taken(care, booked, m) }
  }
}

pub spec fn is_added(care: [Span], booked: [Span], length: Int, minute: Minute) -> Bool {
  not is_taken(care, booked, minute)
    and any start in minute - length + 1..minute { is_call_out(care, booked, start, minute) }
}

// The nanny gets the whole minimum from an unbooked drop-off, whatever follows it.
pub proof fn a_call_out_has_its_minimum(
  care: [Span],
  booked: [Span],
  length: Length,
  drop_off: Minute,
  minute: Minute,
) {
  require is_covered(care, drop_off), not is_covered(booked, drop_off)
  require not is_taken(care, booked, drop_off - 1), drop_off <= minute < drop_off + length
  claim is_taken(care, booked, minute) or is_added(care, booked, length, minute)
}

// Whether a child comes during its booked hours doesn't change what's added.
pub proof fn booked_care_is_ignored(
  one: [Span],
  other: [Span],
  booked: [Span],
  length: Int,
  minute: Minute,
) {
  require every m: Minute { is_taken(one, booked, m) == is_taken(other, booked, m) }
  claim is_added(one, booked, length, minute) == is_added(other, booked, length, minute)
}
