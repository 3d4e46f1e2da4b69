// Which year each date gets, and when a family is asked for one.
import random
import time { Date }
import ./helpers { after, five_months, week_of }
import ./jottings { Jotting, all_dates, any_file, any_monday, line_of, long_file, with_lapses }
import ./notes
import ./years_model { modeled_dates, modeled_doubt }

// The queries, or else the date of each day off and each visit, with the index of its jotting.
data Reading { queries: List<(Int, Text)> = [], dates: Set<(Int, Date)> = Set() }

fn read(file: [Jotting], monday: Date, left_out: Int? = none) -> Reading {
  var text: Text = "Family: A"
  for index, jotting in file {
    text += "\n{if index == left_out { "\n\n" } else { jotting.text(index) }}"
  }

  family = notes.read(text, week_of("{monday}"), has_bookings: true) catch e {
    return Reading { queries: e.queries.map(query => (query.line, "{query.doubt}")) }
  }

  visits = family.stretches.map(stretch => ((stretch.drop_off.line - 2) / 3, stretch.drop_off.date))
  Reading { dates: Set.of(visits + family.days_off.map(day => ((day.line - 2) / 3, day.date))) }
}

// The reading in which the file's dates are these, in the order that they're written.
fn reading_with(file: [Jotting], dates: [Date]) -> Reading {
  var noted = Set<(Int, Date)>(), at = 0
  for index, jotting in file {
    days = dates[at].through(dates[at + jotting.dates.size - 1])
    noted.extend(days.map(day => (index, day)))
    at += jotting.dates.size
  }

  Reading { dates: noted }
}

fn as_meant(file: [Jotting]) -> Reading {
  reading_with(file, all_dates(file).map(written => written.meant))
}

// Few files raise no question at all, so this leaves out each jotting that raises one.
fn without_questions(take jottings: List<Jotting>, monday: Date) -> List<Jotting> {
  var file = jottings
  while read(file, monday).queries.first() is some((line, _)) { _ = file.remove((line - 2) / 3) }
  file
}

// Expects the question to be about a heading with nothing under it, and puts care there.
fn answer_heading(edit file: List<Jotting>, line: Int, doubt: Str) {
  edit jotting = file[(line - 2) / 3]
  expect doubt == "unused_date" and jotting.shape is :heading
  jotting.shape = :headed_care
}

const files_for_a_seed = 10

test "noting a day off never moves another date without a question" (seed: u64) {
  var rng = random.new(seed)
  for _ in 0..files_for_a_seed {
    monday = any_monday(edit rng)
    file = without_questions(any_file(monday, 40, edit rng), monday)
    noted = read(file, monday)
    for index, jotting in file {
      if not jotting.is_off() { continue }

      unnoted = read(file, monday, left_out: index)
      if unnoted.queries.is_empty() {
        expect unnoted.dates == noted.dates.filter(((at, _)) => at != index)
      }
    }
  }
}

test "a day off that's accepted is on the date that was meant" (seed: u64) {
  var rng = random.new(seed)
  for _ in 0..files_for_a_seed {
    monday = any_monday(edit rng)
    var file = any_file(monday, 40, edit rng)
    for edit jotting in file {
      for edit written in jotting.dates { written.has_weekday = rng.below(2) == 0 }
    }

    file = without_questions(file, monday)
    expect read(file, monday).dates.filter(((at, _)) => file[at].has_day_off())
      == as_meant(file).dates.filter(((at, _)) => file[at].has_day_off())
  }
}

test "a file with the year in every date is read as it was meant" (seed: u64) {
  var rng = random.new(seed)
  for _ in 0..files_for_a_seed {
    var file = any_file(any_monday(edit rng), 100, edit rng)
    monday = any_monday(edit rng)
    for (line, doubt) in read(file, monday).queries { answer_heading(edit file, line, doubt) }
    expect read(file, monday) == as_meant(file)
  }
}

// Whether a date with no year has only days off to give it one, or to bridge a gap above it.
fn relies_on_a_day_off(file: [Jotting], index: Int) -> Bool {
  first = file[index].dates[0]
  others = all_dates(file[..index].filter(jotting => not jotting.is_off()))
  if first.has_year { return false }
  if not others.any(written => written.has_year) { return true }
  time.days_between(others[others.size - 1].meant, first.meant) > five_months
}

test "a long file is read as meant, once its questions about dates are answered" (seed: u64) {
  var rng = random.new(seed), file = with_lapses(long_file(edit rng), edit rng)
  monday = after(file[0].dates[0].meant, rng.below(2000)).monday()
  while read(file, monday).queries is [(line, doubt), ..] {
    index = (line - 2) / 3
    if doubt == "moved_year" {
      expect relies_on_a_day_off(file, index)
      file[index].dates[0].has_year = true
    } else if doubt == "no_year_or_weekday" {
      expect file[index].is_vague()
      file[index].dates[0].has_weekday = true
    } else {
      answer_heading(edit file, line, doubt)
    }
  }

  expect read(file, monday) == as_meant(file)
}

test "just the first line that a day off would move is asked for its year" (seed: u64) {
  var rng = random.new(seed)
  for _ in 0..files_for_a_seed {
    monday = any_monday(edit rng)
    file = with_lapses(any_file(monday, 40, edit rng), edit rng)
    doubts = List.filled_by(file.size, index => modeled_doubt(file[..index + 1], monday))
    reading = read(file, monday)
    if doubts.find_where(doubt => doubt is not none) is some(index) {
      asked = reading.queries.map(((line, doubt)) => (line, doubt.cut('(').0))
      expect asked.first()?.0 == line_of(index) and asked.first()?.1 == doubts[index]
      expect asked.count(((_, doubt)) => doubt == "moved_year") <= 1
    } else {
      expect reading == reading_with(file, modeled_dates(file, monday))
    }
  }
}
