// Pairs one family's drop-offs and pickups into stretches of care.
import time { Date, TimeOfDay }
import ./hours { Minute, Span }
import ./queries { Doubt, Queried, Query }

pub type Action = drop_off | pickup

// `date` and `time` are what the clocks showed at the minute `at`.
pub data Note {
  action: Action,
  at: Minute,
  date: Date,
  time: TimeOfDay,
  is_overnight: Bool,
  line: Int,
}

pub data Stretch { drop_off: Note, pickup: Note }

pub fn Stretch.span(self) -> Span { Span { start: @drop_off.at, end: @pickup.at } }

// Monday's drop-off and Tuesday's pickup are more likely two missing notes than one long night, so
// they only pair if one of them says "overnight".
fn can_pair(first: Note, second: Note) -> Bool {
  nights = if first.is_overnight or second.is_overnight { 1 } else { 0 }
  first.action is :drop_off
    and second.action is :pickup
    and first.at < second.at
    and time.days_between(first.date, second.date) == nights
}

// The notes may be in any order. Every one has to pair up, apart from a drop-off at or after
// `week_end`, since that child may still be with the nanny.
pub fn stretches(notes: [Note], week_end: Minute) -> List<Stretch> {
  // Nothing is guessed: a stretch runs from a noted drop-off to a later noted pickup.
  claim if succeeds {
    every stretch in result {
      notes.has(stretch.drop_off)
        and stretch.drop_off.action is :drop_off
        and notes.has(stretch.pickup)
        and stretch.pickup.action is :pickup
        and stretch.drop_off.at < stretch.pickup.at
    }
  }

  // A drop-off never borrows a later visit's pickup.
  claim if succeeds {
    every stretch in result {
      every note in notes { not (stretch.drop_off.at < note.at < stretch.pickup.at) }
    }
  }

  claim if succeeds {
    every stretch in result {
      stretch.drop_off.date.day_number() == stretch.pickup.date.day_number()
        or stretch.drop_off.is_overnight
        or stretch.pickup.is_overnight
    }
  }

  // Nothing is skipped.
  claim if succeeds {
    every note in notes {
      if note.at < week_end { is_paired(note, result) }
    }
  }

  // At a tie the pickup goes first, so one stretch can begin as another ends.
  in_order = notes.sorted_by(note => (note.at, note.action is :drop_off))
  var paired = List<Stretch>(), queries = List<Query>(), next = 0
  while next < in_order.size {
    note = in_order[next]
    if next + 1 < in_order.size and can_pair(note, in_order[next + 1]) {
      paired.push(Stretch { drop_off: note, pickup: in_order[next + 1] })
      next += 2
    } else {
      may_be_in_care = note.action is :drop_off and note.at >= week_end
      if not may_be_in_care {
        queries.push(Query { line: note.line, doubt: what_is_missing(note) })
      }

      next += 1
    }
  }

  if not queries.is_empty() { fail Queried { queries } }

  paired
}

spec fn is_paired(note: Note, paired: [Stretch]) -> Bool {
  any stretch in paired { stretch.drop_off == note or stretch.pickup == note }
}

fn what_is_missing(note: Note) -> Doubt {
  if note.is_overnight { return :not_overnight }
  match note.action {
    :drop_off => :no_pickup
    :pickup => :no_drop_off
  }
}
