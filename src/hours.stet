// Sorts two families' time into shared and solo minutes. It may be care, booked or billed time.

// The whole minutes since 1970 began in UTC, so a clock change can't stretch or repeat one.
pub type Minute = Int

// A week is an hour longer when the clocks go back.
pub const longest_week = (7 * 24 + 1) * 60

pub type Minutes = Int where 0 <= it <= longest_week

// It includes `start` but not `end`, so spans that meet have no minute in common.
pub data Span { start: Minute, end: Minute }

pub fn Span.overlaps(self, other: Span) -> Bool { @start < other.end and other.start < @end }

// A day or a week that's being counted.
pub type Period = Span where it.start <= it.end and it.end - it.start <= longest_week

pub data Hours { shared: Minutes, first_solo: Minutes, second_solo: Minutes }

pub fn Hours.total(self) -> Int { @shared + @first_solo + @second_solo }

pub spec fn is_covered(spans: [Span], minute: Minute) -> Bool {
  any span in spans { span.start <= minute < span.end }
}

// How many minutes of the period pass the test.
pub spec fn minutes_when(period: Span, test: fn(Minute) -> Bool) -> Int {
  range_list(period.start, period.end).count(test)
}

// Each family's spans may be in any order, overlap, or reach outside the period.
pub fn count(first: [Span], second: [Span], period: Period) -> Hours {
  claim result.shared == minutes_when(period, m => is_covered(first, m) and is_covered(second, m))
  claim result.first_solo
    == minutes_when(period, m => is_covered(first, m) and not is_covered(second, m))
  claim result.second_solo
    == minutes_when(period, m => is_covered(second, m) and not is_covered(first, m))

  // No minute is counted twice, and none is left out.
  claim result.total() == minutes_when(period, m => is_covered(first, m) or is_covered(second, m))

  first_near = first.filter(span => span.overlaps(period))
  second_near = second.filter(span => span.overlaps(period))
  var shared = 0, first_solo = 0, second_solo = 0
  for minute in period.start..period.end {
    match (covers(first_near, minute), covers(second_near, minute)) {
      (true, true) => shared += 1
      (true, false) => first_solo += 1
      (false, true) => second_solo += 1
      (false, false) => {}
    }
  }

  Hours { shared, first_solo, second_solo }
}

pub fn covers(spans: [Span], minute: Minute) -> Bool {
  spans.any(span => span.start <= minute < span.end)
}
