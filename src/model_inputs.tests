// Generates weeks and families for the plain model.
import random { Rng }
import time { Date }
import ./helpers { after, date, five_months }
import ./model { Family, Leave, Slot, is_booked, is_noted }
import ./new_york { midnight, shown_at }

type Gap = Int where 0 <= it <= 1500
type Length = Int where 1 <= it <= 900

// A visit begins `gap` minutes after the one before it ended.
pub data Visit { gap: Gap, length: Length }

// The clocks change in the first two, and the others have a new year and a leap day.
pub const awkward_mondays: [Str; 4] = ["2027-03-08", "2027-11-01", "2026-12-28", "2028-02-28"]

// Half of the weeks are awkward, and the rest are from sixty years.
pub fn any_monday(edit rng: Rng) -> Date {
  if rng.below(2) == 0 { return date(awkward_mondays[rng.below(4)]) }
  after(date("2008-01-07"), 7 * rng.below(60 * 52))
}

// The visits start on the evening before the week, and may go on into the next.
pub fn schedule(visits: [Visit], monday: Date) -> List<(Int, Int)> {
  var placed = List<(Int, Int)>(), now = midnight(monday) - 300
  for visit in visits {
    if now > midnight(after(monday, 8)) { break }
    placed.push((now + visit.gap, now + visit.gap + visit.length))
    now += visit.gap + visit.length
  }

  placed
}

// The visits run on for about five years, with gaps of any length up to five months.
pub fn years_of_care(edit rng: Rng) -> List<(Int, Int)> {
  var care = List<(Int, Int)>(), day = after(date("2009-01-01"), rng.below(50 * 365))
  for _ in 0..20 {
    start = midnight(day) + rng.below(23 * 60)
    end = start + 1 + rng.below(900)
    care.push((start, end))
    gap = if rng.below(4) == 0 { five_months } else { 1 + rng.below(five_months) }
    day = after(shown_at(end).date, gap)
  }

  care
}

// Some bookings begin in the small hours, when the clocks change.
fn any_slot(edit rng: Rng) -> Slot {
  first_day = 1 + rng.below(7)
  start = rng.below(if rng.below(3) == 0 { 180 } else { 1439 })
  Slot {
    first_day,
    last_day: first_day + rng.below(8 - first_day),
    start,
    end: start + 1 + rng.below(1439 - start),
  }
}

// Most days off are near the week, and the rest are up to a year either side of it.
pub fn any_leave(monday: Date, edit rng: Rng) -> Leave {
  first = after(monday, if rng.below(4) == 0 { rng.below(730) - 365 } else { rng.below(21) - 10 })
  last = after(first, rng.below([1, 5, 60][rng.below(3)]))
  Leave { kind: ["holiday", "sick", "vacation"][rng.below(3)], first, last }
}

pub fn any_family(name: Str, monday: Date, least_slots: Int, edit rng: Rng) -> Family {
  visits =
    List.filled_by(rng.below(12), _ => Visit { gap: rng.below(1500), length: 1 + rng.below(900) })
  Family {
    name,
    care: schedule(visits, monday),
    slots: List.filled_by(least_slots + rng.below(4), _ => any_slot(edit rng)),
    leave: List.filled_by(rng.below(5), _ => any_leave(monday, edit rng)),
  }
}

// The times are on the hour or the half hour, so visits often meet each other and the bookings.
// They run from the Sunday morning before the week to the Monday after it.
pub fn family_with_short_visits(name: Str, monday: Date, slot_count: Int, edit rng: Rng) -> Family {
  var care = List<(Int, Int)>(), now = midnight(monday) - 900
  while now < midnight(after(monday, 7)) {
    start = now + 30 * rng.below([1, 4, 60][rng.below(3)])
    now = start + 30 * (1 + rng.below([3, 20][rng.below(2)]))
    care.push((start, now))
  }

  slots = List.filled_by(slot_count, _ => {
    half_hour = rng.below(47)
    Slot {
      first_day: 1 + rng.below(7),
      last_day: 7,
      start: 30 * half_hour,
      end: 30 * min(half_hour + 1 + rng.below(10), 47),
    }
  })

  Family { name, care, slots }
}

// Leaves out the family's drop-offs on sick or vacation days, and its sick days in a vacation.
pub fn without_clashes(family: Family, a: Family, b: Family) -> Family {
  care = family.care.filter(((start, _)) => {
    day = shown_at(start).date
    is_noted(a, b, "holiday", day)
      or not (is_noted(a, b, "sick", day) or is_noted(a, b, "vacation", day))
  })

  leave = family.leave.filter(
    leave => leave.kind != "sick"
      or leave.first.through(leave.last)
        .all(day => is_noted(a, b, "holiday", day) or not is_noted(a, b, "vacation", day))
  )
  Family { ..family, care, leave }
}

// Leaves out all of the care that's in the family's booked hours.
pub fn home_when_booked(family: Family) -> Family {
  var care = List<(Int, Int)>()
  for (start, end) in family.care {
    for minute in start..end {
      if is_booked(family, minute) { continue }

      if minute > start and care.last()?.1 == minute {
        care[care.size - 1].1 = minute + 1
      } else {
        care.push((minute, minute + 1))
      }
    }
  }

  Family { ..family, care }
}
