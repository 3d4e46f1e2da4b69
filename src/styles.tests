// Combines the ways of writing a note, and reads each one back from a whole file.
import random
import ./helpers { date, listed, week_of }
import ./calendar { Week }
import ./new_york { Shown }
import ./notes
import ./writing { Part, Style }

fn shown(day: Str, hour: Int, minute: Int, is_daylight: Bool = false) -> Shown {
  Shown { date: date(day), hour, minute, is_daylight }
}

// New York is four hours behind UTC in the summer, and five in the winter.
fn utc_minute(at: Shown) -> Int {
  behind = if at.is_daylight { 4 } else { 5 }
  at.date.start_of_day().seconds() / 60 + (at.hour + behind) * 60 + at.minute
}

// Returns the note and what became of it, unless it was read as just this visit.
fn misreading(style: Style, start: Shown, end: Shown, is_24_hour: Bool, week: Week) -> Text? {
  note = style.visit(start, end, is_24_hour)
  clock = if is_24_hour { "Clock: 24-hour\n" } else { "" }
  family = notes.read("Family: A\n{clock}{note}", week) catch e { return "{note}: {e}" }
  spans = family.spans().map(span => (span.start, span.end))
  if spans == [(utc_minute(start), utc_minute(end))] { none } else { "{note}: {spans}" }
}

// Between them they have a whole hour, noon, a longer weekday and month, and both kinds of 1:30.
fn awkward_visits() -> List<(Shown, Shown)> {
  [
    (shown("2027-01-05", 8, 0), shown("2027-01-05", 17, 30)),
    (shown("2027-09-01", 12, 0, true), shown("2027-09-02", 0, 5, true)),
    (
      Shown { ..shown("2027-11-07", 1, 30, true), is_repeated: true },
      Shown { ..shown("2027-11-07", 1, 30), is_repeated: true },
    ),
  ]
}

test "each form of each part is read beside each form of every other" {
  set_time_limit(120s)
  part = each(Part.all)
  var rng = random.new(1)
  for (start, end) in awkward_visits() {
    week = week_of("{start.date}")
    for other in Part.all.filter(other => Int(other) > Int(part)) {
      for form in part.forms() {
        for other_form in other.forms() {
          var style = Style.random(edit rng)
          style.forms[part] = form
          style.forms[other] = other_form
          expect misreading(style, start, end, rng.below(2) == 0, week) == none
        }
      }
    }
  }
}

test "every minute of the day is read from a whole line, however its AM or PM is written" {
  set_time_limit(120s)
  half = each(Part.half.forms())
  week = week_of("2027-01-04")
  var rng = random.new(2)
  for minute in 0..24 * 60 {
    // Each minute is the end of one visit, and the start of the next.
    start = shown("2027-01-05", minute / 60, minute % 60)
    next = minute + 1
    end = shown(if next < 24 * 60 { "2027-01-05" } else { "2027-01-06" }, next / 60 % 24, next % 60)
    var style = Style.random(edit rng)
    style.forms[:half] = half
    style.forms[:dial] = ["<h>:<mm>", "<hh>:<mm>", "<brief>"][rng.below(3)]
    expect misreading(style, start, end, false, week) == none
    expect misreading(style, start, end, true, week) == none
  }
}

test "every date of a leap year is read in each form" {
  set_time_limit(120s)
  form = each(Part.date.forms())
  var rng = random.new(3)
  for day in date("2028-01-01").through(date("2028-12-31")) {
    is_daylight = date("2028-03-12") <= day < date("2028-11-05")
    start = shown("{day}", 9, 0, is_daylight)
    var style = Style.random(edit rng)
    style.forms[:date] = form
    expect misreading(style, start, Shown { ..start, hour: 17 }, false, week_of("{day}")) == none
  }
}

test "in every layout, a drop-off with no PM is queried just when it could be in the afternoon" {
  layout = each(Part.layout.forms())
  week = week_of("2027-01-04")
  var rng = random.new(4)
  for hour in 1..12 {
    for minute in [29, 30, 31] {
      var style = Style.random(edit rng)
      style.forms[:layout] = layout.replace("<start>", "{hour}:30")
      style.forms[:dial] = "<h>:<mm>"
      (start, end) = (shown("2027-01-05", hour, 30), shown("2027-01-05", hour + 12, minute))
      problem = misreading(style, start, end, true, week)
      if minute > 30 {
        expect (problem else "paid from the morning").contains("shared_pm")
      } else {
        expect problem == none
      }
    }
  }
}

test "a note that runs on from a labeled line is queried, in any style" {
  label = each("Family: Núñez", "Family:", "Family: A\nClock: 24-hour")
  week = week_of("2027-01-04")
  var rng = random.new(5)
  for (start, end) in awkward_visits() {
    for gap in [" ", ", ", ": ", " - ", "–", "\t", " ("] {
      for _ in 0..20 {
        style = Style.random(edit rng)
        for note in [style.date(start.date), style.time(end, true), style.visit(start, end, true)] {
          expect notes.read("{label}{gap}{note}", week) fails _
        }
      }
    }
  }
}

// Returns the queries about these lines, of which the first is line 3.
fn queries_on_24_hours(lines: Str, week: Week) -> Text {
  _ = notes.read("Family: A\nClock: 24-hour\n{lines}", week) catch e { return listed(e.queries) }
  ""
}

const with_half: [Str; 4] = ["1am", "7:15 P.M.", "noon", "12:30am"]
const either_half: [Str; 3] = ["1:00", "07:00", "12:59"]
const one_half: [Str; 2] = ["0:59", "13:00"]

fn clock_query(line: Int, time: Str) -> Text { "{line} mixed_clocks({time.pad_start(5, '0')}:00)" }

test "in every layout, an overnight is queried just when it mixes the clocks" {
  layout = each(Part.layout.forms()).replace("<in>", "in").replace("<out>", "out")
  week = week_of("2027-01-04")
  times = with_half[..] + either_half[..] + one_half[..]
  for start in times {
    for end in times {
      expected = if either_half.has(start) and with_half.has(end) {
        clock_query(3, start)
      } else if with_half.has(start) and either_half.has(end) {
        clock_query(3 + layout.count("\n"), end)
      } else {
        ""
      }

      visit = "1/8 " + layout.replace("<start>", start).replace("<end>", "1/9 {end}")
      for note in ["overnight {visit}", "{visit} overnight"] {
        expect (note, queries_on_24_hours(note, week)) == (note, expected)
      }
    }
  }
}

test "an overnight's unclear time is asked about, even if it would overlap a day's visit" {
  (unclear, time, other_end, day) = each(
    ("1/8 in 9:00", "9:00", "1/9 out 1am overnight", "1/8"),
    ("1/9 out 12:30 overnight", "12:30", "1/8 in 7pm", "1/9"),
  )
  visit = "{day} {each("8:00-12:30", "9:00-17:00", "in 10am\nout noon", "13:00-14:00")}"
  week = week_of("2027-01-04")
  for ends in [[unclear, other_end], [other_end, unclear]] {
    for place in 0..=2 {
      var parts = ends.map(end => "{end}")
      parts.insert(place, visit)
      file = parts.join("\n")
      line = 3 + file.cut_text(unclear).0.count("\n")
      expect (file, queries_on_24_hours(file, week)) == (file, clock_query(line, time))
    }
  }
}
