// Generates files that mix care with days off, and checks the year that each of their dates gets.
import random { Rng }
import time { Date }
import ./helpers { after, date, five_months, week_of }
import ./notes
import ./writing { weekdays }

// A "headed" note has its date on a line above it, and a `heading` has nothing under it.
type Shape = care | headed_care | headed_both | heading | day_off | range | headed_day_off

// The date that a family meant, and whether it wrote the year and the weekday.
data Written { meant: Date, has_year: Bool, has_weekday: Bool = false }

fn Written.text(self) -> Text {
  weekday = if @has_weekday { weekdays[@meant.weekday() - 1] } else { "" }
  if @has_year { "{weekday} {@meant}" } else { "{weekday} {@meant.month}/{@meant.day}" }
}

// A range has two dates, and the other shapes have one.
data Jotting { shape: Shape, dates: List<Written> }

fn Jotting.is_off(self) -> Bool { @shape is :day_off | :range | :headed_day_off }

fn Jotting.has_day_off(self) -> Bool { @is_off() or @shape is :headed_both }

// Whether it has a day off with neither a year nor a weekday.
fn Jotting.is_vague(self) -> Bool {
  @has_day_off() and not @dates.any(written => written.has_year or written.has_weekday)
}

// Each jotting takes three lines, so that leaving one out doesn't renumber the others.
fn line_of(index: Int) -> Int { 2 + 3 * index }

fn Jotting.text(self, index: Int) -> Text {
  dates = @dates.map(written => written.text()).join(" - ")
  visit = "1:{index.zero_pad(2)}pm-1:{(index + 1).zero_pad(2)}pm"
  match @shape {
    :care => "{dates} {visit}\n\n"
    :headed_care => "{dates}\n{visit}\n"
    :headed_both => if index % 2 == 0 {
      "{dates}\nholiday\n{visit}"
    } else {
      "{dates}\n{visit}\nholiday"
    }
    :heading => "{dates}\n\n"
    :day_off | :range => "{dates} nanny vacation\n\n"
    :headed_day_off => "{dates}\nClock: 12-hour\nnanny sick"
  }
}

// The queries, or else the date of each day off and each visit, with the index of its jotting.
data Reading { queries: List<(Int, Text)> = [], dates: Set<(Int, Date)> = Set() }

fn read(file: [Jotting], monday: Date, left_out: Int? = none) -> Reading {
  var text: Text = "Family: A"
  for index, jotting in file {
    text += "\n{if index == left_out { "\n\n" } else { jotting.text(index) }}"
  }

  family = notes.read(text, week_of("{monday}"), has_bookings: true) catch e {
    return Reading { queries: e.queries.map(query => (query.line, "{query.doubt}")) }
  }

  visits = family.stretches.map(stretch => ((stretch.drop_off.line - 2) / 3, stretch.drop_off.date))
  Reading { dates: Set.of(visits + family.days_off.map(day => ((day.line - 2) / 3, day.date))) }
}

// The reading in which the file's dates are these, in the order that they're written.
fn reading_with(file: [Jotting], dates: [Date]) -> Reading {
  var noted = Set<(Int, Date)>(), at = 0
  for index, jotting in file {
    days = dates[at].through(dates[at + jotting.dates.size - 1])
    noted.extend(days.map(day => (index, day)))
    at += jotting.dates.size
  }

  Reading { dates: noted }
}

fn all_dates(file: [Jotting]) -> List<Written> { file.flat_map(jotting => jotting.dates) }

fn as_meant(file: [Jotting]) -> Reading {
  reading_with(file, all_dates(file).map(written => written.meant))
}

// No leap day is within a year of these files, which `nearest` relies on. Leap days have examples.
fn any_monday(edit rng: Rng) -> Date { after(date("2100-01-04"), 7 * rng.below(52)) }

fn any_jotting(first: Date, percent_with_year: Int, edit rng: Rng) -> Jotting {
  shape = Shape.all[rng.below(Shape.all.size)]
  var dates: List<Written> = [
    Written { meant: first, has_year: rng.below(100) < percent_with_year },
  ]
  if shape is :range {
    dates.push(Written {
      meant: after(first, rng.below(20)),
      has_year: rng.below(100) < percent_with_year,
    })
  }

  var jotting = Jotting { shape, dates }
  if jotting.is_vague() { jotting.dates[rng.below(dates.size)].has_weekday = true }
  jotting
}

// Takes the weekdays off about one jotting in four.
fn with_lapses(take jottings: List<Jotting>, edit rng: Rng) -> List<Jotting> {
  var file = jottings
  for edit jotting in file {
    if rng.below(4) > 0 { continue }
    for edit written in jotting.dates { written.has_weekday = false }
  }

  file
}

// These are in no order, and up to a year either side of the week.
fn any_file(monday: Date, percent_with_year: Int, edit rng: Rng) -> List<Jotting> {
  reach = [100, 200, 365][rng.below(3)]
  List.filled_by(2 + rng.below(6), _ => {
    any_jotting(after(monday, rng.below(2 * reach) - reach), percent_with_year, edit rng)
  })
}

// Few files raise no question at all, so this leaves out each jotting that raises one.
fn without_questions(take jottings: List<Jotting>, monday: Date) -> List<Jotting> {
  var file = jottings
  while read(file, monday).queries.first() is some((line, _)) { _ = file.remove((line - 2) / 3) }
  file
}

// Expects the question to be about a heading with nothing under it, and puts care there.
fn answer_heading(edit file: List<Jotting>, line: Int, doubt: Str) {
  edit jotting = file[(line - 2) / 3]
  expect doubt == "unused_date" and jotting.shape is :heading
  jotting.shape = :headed_care
}

const files_for_a_seed = 10

test "noting a day off never moves another date without a question" (seed: u64) {
  var rng = random.new(seed)
  for _ in 0..files_for_a_seed {
    monday = any_monday(edit rng)
    file = without_questions(any_file(monday, 40, edit rng), monday)
    noted = read(file, monday)
    for index, jotting in file {
      if not jotting.is_off() { continue }

      unnoted = read(file, monday, left_out: index)
      if unnoted.queries.is_empty() {
        expect unnoted.dates == noted.dates.filter(((at, _)) => at != index)
      }
    }
  }
}

test "a day off that's accepted is on the date that was meant" (seed: u64) {
  var rng = random.new(seed)
  for _ in 0..files_for_a_seed {
    monday = any_monday(edit rng)
    var file = any_file(monday, 40, edit rng)
    for edit jotting in file {
      for edit written in jotting.dates { written.has_weekday = rng.below(2) == 0 }
    }

    file = without_questions(file, monday)
    expect read(file, monday).dates.filter(((at, _)) => file[at].has_day_off())
      == as_meant(file).dates.filter(((at, _)) => file[at].has_day_off())
  }
}

test "a file with the year in every date is read as it was meant" (seed: u64) {
  var rng = random.new(seed)
  for _ in 0..files_for_a_seed {
    var file = any_file(any_monday(edit rng), 100, edit rng)
    monday = any_monday(edit rng)
    for (line, doubt) in read(file, monday).queries { answer_heading(edit file, line, doubt) }
    expect read(file, monday) == as_meant(file)
  }
}

// These are in order, with a year in the first date and few after it, and no gap over five months.
fn long_file(edit rng: Rng) -> List<Jotting> {
  var file = List<Jotting>(), day = after(date("2009-01-01"), rng.below(50 * 365))
  longest = [30, 60, five_months][rng.below(3)]
  for _ in 0..25 {
    file.push(any_jotting(day, if file.is_empty() { 100 } else { 10 }, edit rng))
    dates = file[file.size - 1].dates
    day = after(
      dates[dates.size - 1].meant,
      if rng.below(4) == 0 { longest } else { rng.below(longest) },
    )
  }

  file
}

// Whether a date with no year has only days off to give it one, or to bridge a gap above it.
fn relies_on_a_day_off(file: [Jotting], index: Int) -> Bool {
  first = file[index].dates[0]
  others = all_dates(file[..index].filter(jotting => not jotting.is_off()))
  if first.has_year { return false }
  if not others.any(written => written.has_year) { return true }
  time.days_between(others[others.size - 1].meant, first.meant) > five_months
}

test "a long file is read as meant, once its questions about dates are answered" (seed: u64) {
  var rng = random.new(seed), file = with_lapses(long_file(edit rng), edit rng)
  monday = after(file[0].dates[0].meant, rng.below(2000)).monday()
  while read(file, monday).queries is [(line, doubt), ..] {
    index = (line - 2) / 3
    if doubt == "moved_year" {
      expect relies_on_a_day_off(file, index)
      file[index].dates[0].has_year = true
    } else if doubt == "no_year_or_weekday" {
      expect file[index].is_vague()
      file[index].dates[0].has_weekday = true
    } else {
      answer_heading(edit file, line, doubt)
    }
  }

  expect read(file, monday) == as_meant(file)
}

// The rest of this file is a plain model, which calls none of the program's code.
fn nearest(written: Written, near: Date) -> Date {
  if written.has_year { return written.meant }
  choices =
    [-1, 0, 1].filter_map(step => Date.of(near.year + step, written.meant.month, written.meant.day))
  choices.min_by(day => (time.days_between(near, day).abs(), day)) else panic("it's no leap day")
}

fn modeled_dates(file: [Jotting], monday: Date) -> List<Date> {
  var dates = List<Date>(), has_year = false
  for written in all_dates(file) {
    dates.push(nearest(written, if has_year { dates[dates.size - 1] } else { monday }))
    if written.has_year { has_year = true }
  }

  dates
}

// What the last jotting is asked, if none above it is asked anything.
fn modeled_doubt(file: [Jotting], monday: Date) -> Text? {
  last = file[file.size - 1]
  dates = modeled_dates(file, monday)
  own = dates.last_items(last.dates.size)
  alone = file[..file.size - 1].filter(jotting => not jotting.is_off()) + [last]
  own_alone = modeled_dates(alone, monday).last_items(own.size)
  for index, written in last.dates {
    at = dates.size - own.size + index
    if at > 0 and dates[at] != nearest(written, dates[at - 1]) { return "unclear_year" }
    if own[index] != own_alone[index] { return "moved_year" }
    if written.has_weekday and own[index].weekday() != written.meant.weekday() {
      return "wrong_weekday_or_year"
    }
  }

  (first, end) = (own[0], own[own.size - 1])
  if end < first { return "backward_days_off" }
  if time.days_between(first, end) >= 60 { return "long_days_off" }
  if last.shape is :heading { return "unused_date" }
  if last.is_vague() { "no_year_or_weekday" } else { none }
}

test "just the first line that a day off would move is asked for its year" (seed: u64) {
  var rng = random.new(seed)
  for _ in 0..files_for_a_seed {
    monday = any_monday(edit rng)
    file = with_lapses(any_file(monday, 40, edit rng), edit rng)
    doubts = List.filled_by(file.size, index => modeled_doubt(file[..index + 1], monday))
    reading = read(file, monday)
    if doubts.find_where(doubt => doubt is not none) is some(index) {
      asked = reading.queries.map(((line, doubt)) => (line, doubt.cut('(').0))
      expect asked.first()?.0 == line_of(index) and asked.first()?.1 == doubts[index]
      expect asked.count(((_, doubt)) => doubt == "moved_year") <= 1
    } else {
      expect reading == reading_with(file, modeled_dates(file, monday))
    }
  }
}
