// Reads one line of a family's notes, such as "Mon 1/4 drop-off 8:30am, pickup 5:30 PM".
import time { Date, TimeOfDay }
import ./calendar { Season, Week }
import ./care { Action, Note }
import ./dates { Dates }
import ./hours { Minute }
import ./queries { Doubt }
import ./written { ClockStyle, Day, Half }

// What earlier lines have said that this one relies on.
pub data Context { dates: Dates = Dates {}, clock: ClockStyle = :twelve_hour }

// A dash may be only punctuation, but "to" and "until" always lead to an end.
type Link = dash | until

type Meaning = action(Action) | link(Link) | overnight | filler

// A phrase comes before any shorter one that it starts with.
const phrases: [(Str, Meaning); 20] = [
  ("drop-off", :action(:drop_off)),
  ("drop off", :action(:drop_off)),
  ("dropoff", :action(:drop_off)),
  ("dropped off", :action(:drop_off)),
  ("dropped", :action(:drop_off)),
  ("drop", :action(:drop_off)),
  ("d/o", :action(:drop_off)),
  ("in", :action(:drop_off)),
  ("pick-up", :action(:pickup)),
  ("pick up", :action(:pickup)),
  ("pickup", :action(:pickup)),
  ("picked up", :action(:pickup)),
  ("p/u", :action(:pickup)),
  ("out", :action(:pickup)),
  ("to", :link(:until)),
  ("until", :link(:until)),
  ("overnight", :overnight),
  ("at", :filler),
  ("on", :filler),
  ("from", :filler),
]

// `link` joins it to the time or the action just before, as for the 5pm of "8am-5pm".
data Stamp { at: Minute, date: Date, time: TimeOfDay, half: Half?, link: Link? }

type Item = action(Action) | stamp(Stamp)

// Every word has to be understood, since one that isn't might be "no" or "canceled". The line's
// dates are added to `days`, as written.
pub fn read(
  line: Str,
  number: Int,
  week: Week,
  edit context: Context,
  edit days: List<Day>,
) -> List<Note> {
  (items, is_overnight) = read_items(written.tidy(line), week, edit context, edit days)
  if splits_a_range(items) { fail Doubt.unmatched_time }

  var notes = List<Note>()
  for pair in items.chunks(2) {
    found = events(pair).map(((action, stamp)) => Note {
      action,
      at: stamp.at,
      date: stamp.date,
      time: stamp.time,
      half: stamp.half,
      is_overnight,
      line: number,
    })

    // A range is asked about now, since read as a morning it may overlap another visit.
    if found is [drop_off, pickup] and care.could_share_pm(drop_off, pickup) {
      fail Doubt.shared_pm
    }

    notes.append(found)
  }

  notes
}

// In "drop-off 8am-8:15am, pickup 5pm-5:15pm", the pickup would take 8:15 for its time.
fn splits_a_range(items: [Item]) -> Bool {
  for at in 0..items.size by 2 {
    if items[at..] is [:action(_), :stamp(_), :stamp(end), :action(_), ..]
        and end.link is not none {
      return true
    }
  }

  false
}

fn events(pair: [Item]) -> List<(Action, Stamp)> {
  match pair {
    // "out until 1pm" says when the child came back, and not when the pickup was.
    [:action(_), :stamp(stamp)] if stamp.link is some(:until) => fail Doubt.unmatched_time
    [:action(action), :stamp(stamp)] | [:stamp(stamp), :action(action)] => [(action, stamp)]
    [:stamp(start), :stamp(end)] if end.link is not none => {
      if end.at <= start.at { fail Doubt.backward_range }
      [(:drop_off, start), (:pickup, end)]
    }
    else => fail Doubt.unmatched_time
  }
}

const punctuation = ascii_set(" .:@*")

// Also returns whether the line says "overnight".
fn read_items(
  text: Str,
  week: Week,
  edit context: Context,
  edit days: List<Day>,
) -> (List<Item>, Bool) {
  var items = List<Item>(), is_overnight = false, link: Link? = none
  var has_date = false, has_time = false, is_date_unused = false
  var at = text.skip(0, punctuation)
  while at < text.size {
    rest = text[at..]
    if read_phrase(rest) is some((meaning, size)) {
      match meaning {
        :action(action) => {
          items.push(:action(action))
          link = none
        }
        :link(next) => if link is not some(:until) { link = next }
        :overnight => is_overnight = true
        :filler => {}
      }

      at += size
    } else if written.read_time(rest, context.clock) is some(found) {
      date = context.dates.last else fail Doubt.no_date
      (season, season_size) = read_season(rest[found.size..])
      minute = week.minute_at(date, found.time, season)
      items.push(:stamp(Stamp { at: minute, date, time: found.time, half: found.half, link }))

      link = none
      has_time = true
      is_date_unused = false
      at += found.size + season_size
    } else if written.read_date(rest) is some(day) {
      days.push(day)
      context.dates.advance(day, week.monday)

      // In "8am drop-off 1/5", the time would have taken the date of the line before.
      if is_date_unused or (has_time and not has_date) { fail Doubt.misplaced_date }
      has_date = true
      is_date_unused = true
      at += day.size
    } else {
      fail Doubt.unknown_word(rest.cut(' ').0, written.remedy(rest))
    }

    at = text.skip(at, punctuation)
  }

  if has_time and is_date_unused { fail Doubt.misplaced_date }
  if is_overnight and not has_time { fail Doubt.unmatched_time }

  (items, is_overnight)
}

const punctuation_or_dash = ascii_set(" .:@*-")

// Returns the date of a line that begins like "until Fri 1/8", whatever follows it.
pub fn range_end(line: Str) -> Day? {
  text = written.tidy(line)
  start = text.skip(0, punctuation_or_dash)
  some((:link(:until), size)) = read_phrase(text[start..]) else return none
  written.read_date(text[text.skip(start + size, punctuation_or_dash)..]) catch _ { none }
}

// Returns the size of the phrase, the time or the date that tidy text starts with.
pub fn understood_size(text: Str) -> Size? {
  if read_phrase(text) is some((_, size)) { return size }

  time = written.read_time(text, :twenty_four_hour) catch _ { none }
  if time is some(found) { return found.size + read_season(text[found.size..]).1 }

  (written.read_date(text) catch _ { none })?.size
}

fn read_phrase(text: Str) -> (Meaning, Size)? {
  if text.starts_with("-") { return (:link(:dash), 1) }
  for (phrase, meaning) in phrases {
    if written.starts_with_word(text, phrase) { return (meaning, phrase.size) }
  }

  none
}

// The last dot of "a.m." is still unread.
fn read_season(text: Str) -> (Season?, Size) {
  gap = if text.starts_with(".") { ". " } else { " " }
  for season in Season.all {
    word = "{gap}{season.name}"
    if written.starts_with_word(text, word) { return (season, word.size) }
  }

  (none, 0)
}
