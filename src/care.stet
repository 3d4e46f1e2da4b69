// Pairs one family's drop-offs and pickups into stretches of care.
import time { Date, TimeOfDay }
import ./hours { Minute, Span }
import ./queries { Doubt, Queried, Query }
import ./written { Half }

pub type Action = drop_off | pickup

// `date` and `time` are what the clocks showed at the minute `at`.
pub data Note {
  action: Action,
  at: Minute,
  date: Date,
  time: TimeOfDay,
  half: Half?,  // This is none if no AM or PM was written.
  is_overnight: Bool,
  line: Int,
}

pub data Stretch { drop_off: Note, pickup: Note }

pub fn Stretch.span(self) -> Span { Span { start: @drop_off.at, end: @pickup.at } }

// Asks about an end that may have been read in the wrong half of the day.
pub fn Stretch.unclear_time(self) -> Query? {
  if could_share_pm(@drop_off, @pickup) { return Query { line: @drop_off.line, doubt: :shared_pm } }
  if @drop_off.date == @pickup.date { return none }
  mixed_clocks(@drop_off, @pickup) else mixed_clocks(@pickup, @drop_off)
}

// Whoever wrote "1am" at one end of an overnight may have meant 7pm by "7:00" at the other.
fn mixed_clocks(end: Note, other_end: Note) -> Query? {
  is_unclear = end.half is none and 1 <= end.time.hour <= 12 and other_end.half is not none
  if is_unclear { Query { line: end.line, doubt: :mixed_clocks(end.time) } } else { none }
}

// People write "5:30-6:30pm" for one hour in the evening, even below "Clock: 24-hour".
pub fn could_share_pm(drop_off: Note, pickup: Note) -> Bool {
  (start, end) = (drop_off.time, pickup.time)
  drop_off.half is none
    and pickup.half is some(:pm)
    and drop_off.date == pickup.date
    and start.hour >= 1
    and (start.hour + 12, start.minute) < (Int(end.hour), end.minute)
}

// Monday's drop-off and Tuesday's pickup are more likely two missing notes than one long night, so
// they only pair if one of them says "overnight".
fn can_pair(first: Note, second: Note) -> Bool {
  nights = if first.is_overnight or second.is_overnight { 1 } else { 0 }
  first.action is :drop_off
    and second.action is :pickup
    and first.at < second.at
    and time.days_between(first.date, second.date) == nights
}

// At a tie the pickup goes first, so one stretch can begin as another ends.
fn by_time(notes: [Note]) -> List<Note> {
  notes.sorted_by(note => (note.at, note.action is :drop_off))
}

// Returns the overnights that would pair if no day's visit were in their way. This is only for
// choosing a question. The notes are in the order that they were written.
pub fn likely_overnights(notes: [Note]) -> List<Stretch> {
  var rest = List<Note>()
  for note in notes {
    if rest.last() is some(last) and last.date == note.date and can_pair(last, note) {
      _ = rest.pop()
    } else {
      rest.push(note)
    }
  }

  in_order = by_time(rest)
  var nights = List<Stretch>()
  for at in 1..in_order.size {
    (drop_off, pickup) = (in_order[at - 1], in_order[at])
    if drop_off.date != pickup.date and can_pair(drop_off, pickup) {
      nights.push(Stretch { drop_off, pickup })
    }
  }

  nights
}

// The notes may be in any order. Every one has to pair up, apart from a drop-off at or after
// `week_end`, since that child may still be with the nanny.
pub fn stretches(notes: [Note], week_end: Minute) -> List<Stretch> {
  // Nothing is guessed: a stretch runs from a noted drop-off to a later noted pickup.
  claim if succeeds {
    every stretch in result {
      notes.has(stretch.drop_off)
        and stretch.drop_off.action is :drop_off
        and notes.has(stretch.pickup)
        and stretch.pickup.action is :pickup
        and stretch.drop_off.at < stretch.pickup.at
    }
  }

  // A drop-off never borrows a later visit's pickup.
  claim if succeeds {
    every stretch in result {
      every note in notes { not (stretch.drop_off.at < note.at < stretch.pickup.at) }
    }
  }

  // A pickup is on the drop-off's date, or on the very next one if a note says "overnight".
  claim if succeeds {
    every stretch in result { has_right_dates(stretch.drop_off, stretch.pickup) }
  }

  // The stretches are in order and don't overlap, so none is returned twice.
  claim if succeeds {
    every later in 0..result.size {
      every earlier in 0..later { result[earlier].pickup.at <= result[later].drop_off.at }
    }
  }

  // No note is in two stretches.
  claim if succeeds {
    every later in 0..result.size {
      every earlier in 0..later {
        not is_in(result[earlier].drop_off, result[later])
          and not is_in(result[earlier].pickup, result[later])
      }
    }
  }

  // Nothing is skipped.
  claim if succeeds {
    every note in notes {
      may_stay_open(note, week_end) or any stretch in result { is_in(note, stretch) }
    }
  }

  // A note that's written twice isn't taken for one.
  claim if succeeds { repeats_may_stay_open(notes, week_end) }

  // Complete notes are accepted, whatever their order.
  claim if is_complete(notes, week_end) { succeeds }

  // A note with no other end is always asked about, and nothing is refused without a question.
  claim if fails Queried { queries: asked } {
    not asked.is_empty() and every note in notes {
      if not may_stay_open(note, week_end) and not has_other_end(note, notes) {
        any query in asked { query.line == note.line }
      }
    }
  }

  // Nobody is asked for a pickup or a drop-off that's there.
  claim if fails Queried { queries: asked } and repeats_agree(notes) {
    every query in asked {
      if query.doubt is :no_pickup | :no_drop_off | :not_overnight {
        lacks_an_end(query.line, notes, week_end)
      }
    }
  }

  (distinct, repeats) = without_repeats(notes, week_end)
  in_order = by_time(distinct)

  // Sorting brings the two ends of a visit together, so it's enough to look at neighbors.
  spec agree = repeats_agree(notes)
  prove every at in 0..in_order.size {
    if agree and not may_stay_open(in_order[at], week_end) and has_other_end(in_order[at], notes) {
      is_beside_other_end(in_order, at, notes)
    }
  } by {
    ends_are_neighbors(in_order, at, notes, week_end)
  }

  var paired = List<Stretch>(), queries = List<Query>(), next = 0
  while next < in_order.size {
    invariant every stretch in paired { next > 0 and stretch.pickup.at <= in_order[next - 1].at }

    invariant if queries.is_empty() {
      every done in 0..next {
        may_stay_open(in_order[done], week_end)
          or any stretch in paired { is_in(in_order[done], stretch) }
      }
    }

    invariant if 0 < next < in_order.size { not can_pair(in_order[next - 1], in_order[next]) }

    invariant if agree {
      every query in queries { lacks_an_end(query.line, notes, week_end) }
    }

    invariant every done in 0..next {
      may_stay_open(in_order[done], week_end)
        or has_other_end(in_order[done], notes)
        or any query in queries { query.line == in_order[done].line }
    }

    note = in_order[next]
    if next + 1 < in_order.size and can_pair(note, in_order[next + 1]) {
      paired.push(Stretch { drop_off: note, pickup: in_order[next + 1] })
      next += 2
    } else {
      if not may_be_in_care(note, week_end) {
        queries.push(Query { line: note.line, doubt: what_is_missing(note) })
      }

      next += 1
    }
  }

  queries = repeats + queries
  if not queries.is_empty() { fail Queried { queries } }

  paired
}

fn may_be_in_care(note: Note, week_end: Minute) -> Bool {
  note.action is :drop_off and note.at >= week_end
}

// Keeps the first of each note, and asks once about each line that repeats one.
fn without_repeats(notes: [Note], week_end: Minute) -> (List<Note>, List<Query>) {
  claim every kept in result.0 { notes.has(kept) }
  claim every note in notes {
    any kept in result.0 { is_repeat(kept, note) }
  }

  claim every note in notes {
    result.0.has(note) or any query in result.1 { query.line == note.line }
  }

  claim repeats_may_stay_open(result.0, week_end)
  claim if result.1.is_empty() { result.0 == notes }
  claim if has_no_repeats(notes) { result.1.is_empty() }
  claim every query in result.1 { query.doubt is :repeats(_) }

  var distinct = List<Note>(), queries = List<Query>(), first_lines = Map<(Action, Minute), Int>()
  for at, note in notes {
    invariant every kept in distinct { first_lines.has((kept.action, kept.at)) }
    invariant every key, _ in first_lines {
      any kept in distinct { key == (kept.action, kept.at) }
    }

    invariant if queries.is_empty() { distinct == notes[..at] }

    key = (note.action, note.at)
    if first_lines.get(key) is some(first) and not may_be_in_care(note, week_end) {
      if queries.last()?.line != note.line {
        queries.push(Query { line: note.line, doubt: :repeats(first) })
      }
    } else {
      distinct.push(note)
      first_lines[key] = note.line
    }
  }

  (distinct, queries)
}

spec fn repeats_may_stay_open(notes: [Note], week_end: Minute) -> Bool {
  every later in 0..notes.size {
    every earlier in 0..later {
      if is_repeat(notes[earlier], notes[later]) { may_stay_open(notes[later], week_end) }
    }
  }
}

spec fn has_right_dates(drop_off: Note, pickup: Note) -> Bool {
  if drop_off.is_overnight or pickup.is_overnight {
    pickup.date.day_number() == drop_off.date.day_number() + 1
  } else {
    pickup.date.day_number() == drop_off.date.day_number()
  }
}

spec fn may_stay_open(note: Note, week_end: Minute) -> Bool {
  note.action is :drop_off and note.at >= week_end
}

spec fn is_in(note: Note, stretch: Stretch) -> Bool {
  stretch.drop_off == note or stretch.pickup == note
}

spec fn is_repeat(note: Note, other: Note) -> Bool {
  note.action == other.action and note.at == other.at
}

spec fn repeats_agree(notes: [Note]) -> Bool {
  every note in notes {
    every other in notes {
      if is_repeat(note, other) {
        note.date == other.date and note.is_overnight == other.is_overnight
      }
    }
  }
}

// Whether these are the two ends of one visit.
spec fn is_visit(drop_off: Note, pickup: Note, notes: [Note]) -> Bool {
  drop_off.action is :drop_off
    and pickup.action is :pickup
    and drop_off.at < pickup.at
    and has_right_dates(drop_off, pickup)
    and every note in notes { not (drop_off.at < note.at < pickup.at) }
}

spec fn has_other_end(note: Note, notes: [Note]) -> Bool {
  any other in notes { is_visit(note, other, notes) or is_visit(other, note, notes) }
}

spec fn lacks_an_end(line: Int, notes: [Note], week_end: Minute) -> Bool {
  any note in notes {
    note.line == line and not may_stay_open(note, week_end) and not has_other_end(note, notes)
  }
}

spec fn has_no_repeats(notes: [Note]) -> Bool {
  every later in 0..notes.size {
    every earlier in 0..later { not is_repeat(notes[earlier], notes[later]) }
  }
}

spec fn is_complete(notes: [Note], week_end: Minute) -> Bool {
  has_no_repeats(notes)
    and every note in notes { may_stay_open(note, week_end) or has_other_end(note, notes) }
}

spec fn is_beside_other_end(in_order: [Note], at: Int, notes: [Note]) -> Bool {
  (0 <= at < in_order.size - 1 and is_visit(in_order[at], in_order[at + 1], notes))
    or (0 < at < in_order.size and is_visit(in_order[at - 1], in_order[at], notes))
}

proof fn ends_are_neighbors(in_order: [Note], at: Int, notes: [Note], week_end: Minute) {
  require is_by_time(in_order), repeats_may_stay_open(in_order, week_end), repeats_agree(notes)
  require every kept in in_order { notes.has(kept) }
  require every note in notes {
    any kept in in_order { is_repeat(kept, note) }
  }

  require 0 <= at < in_order.size, not may_stay_open(in_order[at], week_end)
  require has_other_end(in_order[at], notes)
  claim is_beside_other_end(in_order, at, notes)
}

spec fn is_by_time(notes: [Note]) -> Bool {
  every later in 0..notes.size {
    every earlier in 0..later { not comes_before(notes[later], notes[earlier]) }
  }
}

spec fn comes_before(note: Note, other: Note) -> Bool {
  note.at < other.at
    or (note.at == other.at and note.action is :pickup and other.action is :drop_off)
}

fn what_is_missing(note: Note) -> Doubt {
  if note.is_overnight { return :not_overnight }
  match note.action {
    :drop_off => :no_pickup
    :pickup => :no_drop_off
  }
}
