// Reads one line of a family's notes, such as "Mon 1/4 drop-off 8:30am, pickup 5:30 PM".
import time { Date, TimeOfDay }
import ./advice
import ./calendar { Week }
import ./care { Action, Note }
import ./hours { Minute }
import ./queries { Doubt }
import ./scanner { Scanner }
import ./written { ClockStyle, Half }

// A dash may be only punctuation, but "to" and "until" always lead to an end.
type Link = dash | until

// `link` joins it to the time or the action just before, as for the 5pm of "8am-5pm".
data Stamp { at: Minute, date: Date, time: TimeOfDay, half: Half?, link: Link? }

type Item = action(Action) | stamp(Stamp)

// Every word has to be understood, since one that isn't might be "no" or "canceled".
pub fn read(edit line: Scanner, number: Int, week: Week, clock: ClockStyle) -> List<Note> {
  (items, is_overnight) = read_items(edit line, week, clock)
  if splits_a_range(items) { fail Doubt.unmatched_time }

  var notes = List<Note>()
  for pair in items.chunks(2) {
    found = events(pair).map(((action, stamp)) => Note {
      action,
      at: stamp.at,
      date: stamp.date,
      time: stamp.time,
      half: stamp.half,
      is_overnight,
      line: number,
    })

    // A range is asked about now, since read as a morning it may overlap another visit.
    if found is [drop_off, pickup] and care.could_share_pm(drop_off, pickup) {
      fail Doubt.shared_pm
    }

    notes.append(found)
  }

  notes
}

// In "drop-off 8am-8:15am, pickup 5pm-5:15pm", the pickup would take 8:15 for its time.
fn splits_a_range(items: [Item]) -> Bool {
  for at in 0..items.size by 2 {
    if items[at..] is [:action(_), :stamp(_), :stamp(end), :action(_), ..]
        and end.link is not none {
      return true
    }
  }

  false
}

fn events(pair: [Item]) -> List<(Action, Stamp)> {
  match pair {
    // "out until 1pm" says when the child came back, and not when the pickup was.
    [:action(_), :stamp(stamp)] if stamp.link is some(:until) => fail Doubt.unmatched_time
    [:action(action), :stamp(stamp)] | [:stamp(stamp), :action(action)] => [(action, stamp)]
    [:stamp(start), :stamp(end)] if end.link is not none => {
      if end.at <= start.at { fail Doubt.backward_range }
      [(:drop_off, start), (:pickup, end)]
    }
    else => fail Doubt.unmatched_time
  }
}

// Also returns whether the line says "overnight".
fn read_items(edit line: Scanner, week: Week, clock: ClockStyle) -> (List<Item>, Bool) {
  var items = List<Item>(), is_overnight = false, link: Link? = none
  var has_date = false, has_time = false, is_date_unused = false
  while line.next(clock) is some(token) {
    match token {
      :action(action) => {
        items.push(:action(action))
        link = none
      }
      :time(found, season) => {
        date = line.date()
        at = week.minute_at(date, found.time, season)
        items.push(:stamp(Stamp { at, date, time: found.time, half: found.half, link }))

        link = none
        has_time = true
        is_date_unused = false
      }
      :date(_) => {
        // In "8am drop-off 1/5", the time would have taken the date of the line before.
        if is_date_unused or (has_time and not has_date) { fail Doubt.misplaced_date }
        has_date = true
        is_date_unused = true
      }
      :dash => if link is none { link = :dash }
      :to | :until => link = :until
      :overnight => is_overnight = true
      :from | :on | :at => {}
      :off(_) | :unknown =>
        fail Doubt.unknown_word(line.rest().cut(' ').0, advice.remedy(line.rest()))
    }
  }

  if has_time and is_date_unused { fail Doubt.misplaced_date }
  if is_overnight and not has_time { fail Doubt.unmatched_time }

  (items, is_overnight)
}
