// Reads one family's file of notes.
import time { Date }
import ./calendar { Week }
import ./care { Note, Stretch }
import ./dates { Dates }
import ./days_off { DayOff }
import ./hours { Minute, Span }
import ./lines { Line }
import ./loose_dates
import ./moved_dates
import ./note_line
import ./off_line
import ./outline { Content, Entry, Topic }
import ./queries { Doubt, Queried, Query }
import ./scanner { Scanner }
import ./written { ClockStyle }

// `stretches` is in order of time, and has those of other weeks too.
pub data Family {
  name: Text,
  stretches: List<Stretch>,
  drop_off_dates: List<Date>,  // This includes those that are still open.
  days_off: List<DayOff>,
}

pub fn Family.spans(self) -> List<Span> { @stretches.map(stretch => stretch.span()) }

// What the lines of a file have said so far.
type Reader {
  has_bookings: Bool,
  name: Text? = none,
  clock: ClockStyle = :twelve_hour,
  dates: Dates = Dates {},
  notes: List<Note> = [],
  days_off: List<DayOff> = [],
  entries: List<Entry> = [],
  unclear_lines: List<Query> = [],
}

// Nothing is paired until every line can be read, since a pickup that looks missing may be on a
// line that can't. The words for a day off are understood only if the agreement has bookings.
pub fn read(file: Str, week: Week, has_bookings: Bool = false) -> Family fails Queried {
  // No unclear line is passed over, and the stretches are just those that were paired.
  claim if succeeds { note_line.read never failed and off_line.read never failed }
  claim if succeeds {
    any care.stretches(_, _) returned paired { result.stretches == paired }
  }

  // Nor is a date whose year depends on a day off.
  claim if succeeds { moved_dates.find_first returned none }

  // Nor a date with nothing noted for it, or a day off with neither a year nor a weekday.
  claim if succeeds {
    any loose_dates.find(entries) returned _ {
      every at in 0..entries.size {
        entries[at].content is not :unreadable(_)
          and not loose_dates.is_unused(entries, at)
          and not loose_dates.dates_a_vague_day_off(entries, at)
      }
    }
  }

  // Nothing is refused without a question.
  claim if fails Queried { queries: asked } { not asked.is_empty() }

  // Leaving the PM off a drop-off never adds twelve hours to a visit that ends with one.
  claim if succeeds {
    every stretch in result.stretches {
      if has_only_a_last_pm(stretch) { minutes_on_clock(stretch) <= 12 * 60 }
    }
  }

  // If a paid overnight has an AM or a PM at one end, neither end could be twelve hours out.
  claim if succeeds {
    every stretch in result.stretches {
      if is_overnight_with_a_half(stretch) {
        has_one_reading(stretch.drop_off) and has_one_reading(stretch.pickup)
      }
    }
  }

  reader = read_lines(file, week, has_bookings)
  queries = reader.queries(week.monday)
  name = reader.name else fail Queried { queries: [Query { line: 1, doubt: :no_family }] + queries }
  if not queries.is_empty() { fail Queried { queries } }

  Family {
    name,
    stretches: pair(reader.notes, week.period().end),
    drop_off_dates: reader.notes.filter(note => note.action is :drop_off).map(note => note.date),
    days_off: reader.days_off,
  }
}

fn read_lines(file: Str, week: Week, has_bookings: Bool) -> Reader {
  var reader = Reader { has_bookings }
  for line in lines.of(file) {
    invariant if reader.unclear_lines.is_empty() {
      note_line.read never failed and off_line.read never failed
    }

    invariant if reader.unclear_lines.is_empty() {
      every entry in reader.entries { entry.content is not :unreadable(_) }
    }

    reader.add(line, week)
  }

  reader
}

fn Reader.add(edit self, line: Line, week: Week) {
  match line.labeled() {
    some(("family", name)) => @set_name(name) catch doubt { @ask(line, doubt) }
    some(("clock", style)) => @set_clock(style) catch doubt { @ask(line, doubt) }
    else => @add_entry(line, week)
  }
}

fn Reader.ask(edit self, line: Line, take doubt: Doubt) {
  @unclear_lines.push(Query { line: line.number, doubt })
}

fn Reader.set_name(edit self, name: Str) fails Doubt {
  if @name is not none { fail Doubt.second_family }
  if not name.is_empty() { @name = name }
  if written.has_date_or_time(name) { fail Doubt.note_in_name }
}

fn Reader.set_clock(edit self, style: Str) fails Doubt {
  @clock = match style.lower_ascii() {
    "12-hour" => :twelve_hour
    "24-hour" => :twenty_four_hour
    else => fail Doubt.unknown_clock
  }
}

// A line that's queried has an entry too, since its dates still guide the next.
fn Reader.add_entry(edit self, line: Line, week: Week) {
  topic: Topic = if @has_bookings and off_line.mentions_one(line.text) { :days_off } else { :care }
  var scanner = Scanner(line.text, @dates, week.monday)
  content = @add_noted(edit scanner, topic, line.number, week) catch doubt {
    @ask(line, doubt)
    :unreadable(topic)
  }

  @dates = scanner.dates
  @entries.push(Entry { line: line.number, dates: scanner.written_dates, content })
}

fn Reader.add_noted(edit self, edit line: Scanner, topic: Topic, number: Int, week: Week) -> Content
    fails Doubt {
  claim if succeeds { note_line.read never failed and off_line.read never failed }

  match topic {
    :days_off => @days_off.append(off_line.read(edit line, number))
    :care => {
      found = note_line.read(edit line, number, week, @clock)
      if found.is_empty() { return :nothing }
      @notes.append(found)
    }
  }

  :noted(topic)
}

// Returns the questions in order of line. A line gets only the first of those that it raises, and a
// moved year comes first, since the line's other question may come from the wrong year.
fn Reader.queries(self, monday: Date) -> List<Query> {
  moved_year: List<Query> = match moved_dates.find_first(@entries, monday) {
    some(at) => [Query { line: @entries[at].line, doubt: :moved_year }]
    none => []
  }

  var queries = moved_year + @unclear_lines + loose_dates.find(@entries)
  queries.sort_by(query => query.line)
  queries.dedup_by(query => query.line)
  queries
}

// Pairs the notes, and asks about any end that may be in the wrong half of the day.
fn pair(notes: [Note], week_end: Minute) -> List<Stretch> fails Queried {
  stretches = care.stretches(notes, week_end) catch e {
    fail Queried { queries: ask_clocks_first(e.queries, notes, week_end) }
  }

  unclear_times = stretches.filter_map(stretch => stretch.unclear_time())
  if not unclear_times.is_empty() { fail Queried { queries: unclear_times } }

  stretches
}

// Read in the wrong half of the day, an overnight may overlap another visit, so that neither pairs.
// So this asks about its time, and then only about what's still wrong without it.
fn ask_clocks_first(take unpaired: List<Query>, notes: [Note], week_end: Minute) -> List<Query> {
  var unclear = List<Query>(), set_aside = Set<Note>()
  for night in care.likely_overnights(notes) {
    query = night.unclear_time() else continue
    unclear.push(query)
    set_aside.extend([night.drop_off, night.pickup])
  }

  if unclear.is_empty() { return unpaired }

  others = notes.filter(note => not set_aside.has(note))
  stretches = care.stretches(others, week_end) catch e { return unclear + e.queries }
  unclear + stretches.filter_map(stretch => stretch.unclear_time())
}

// Nobody writes "0:30" for an afternoon.
spec fn has_only_a_last_pm(stretch: Stretch) -> Bool {
  stretch.drop_off.half is none
    and stretch.drop_off.time.hour != 0
    and stretch.pickup.half is some(:pm)
    and stretch.drop_off.date == stretch.pickup.date
}

spec fn minutes_on_clock(stretch: Stretch) -> Int {
  (start, end) = (stretch.drop_off.time, stretch.pickup.time)
  60 * (Int(end.hour) - Int(start.hour)) + Int(end.minute) - Int(start.minute)
}

spec fn is_overnight_with_a_half(stretch: Stretch) -> Bool {
  stretch.drop_off.date != stretch.pickup.date
    and (stretch.drop_off.half is not none or stretch.pickup.half is not none)
}

spec fn has_one_reading(note: Note) -> Bool {
  note.half is not none or note.time.hour == 0 or note.time.hour >= 13
}
