// Generates files that mix care with days off, for the tests of which year each date gets.
import random { Rng }
import time { Date }
import ./helpers { after, date, five_months }
import ./writing { weekdays }

// A "headed" note has its date on a line above it, and a `heading` has nothing under it.
pub type Shape = care | headed_care | headed_both | heading | day_off | range | headed_day_off

// The date that a family meant, and whether it wrote the year and the weekday.
pub data Written { meant: Date, has_year: Bool, has_weekday: Bool = false }

fn Written.text(self) -> Text {
  weekday = if @has_weekday { weekdays[@meant.weekday() - 1] } else { "" }
  if @has_year { "{weekday} {@meant}" } else { "{weekday} {@meant.month}/{@meant.day}" }
}

// A range has two dates, and the other shapes have one.
pub data Jotting { shape: Shape, dates: List<Written> }

pub fn Jotting.is_off(self) -> Bool { @shape is :day_off | :range | :headed_day_off }

pub fn Jotting.has_day_off(self) -> Bool { @is_off() or @shape is :headed_both }

// Whether it has a day off with neither a year nor a weekday.
pub fn Jotting.is_vague(self) -> Bool {
  @has_day_off() and not @dates.any(written => written.has_year or written.has_weekday)
}

// Each jotting takes three lines, so that leaving one out doesn't renumber the others.
pub fn line_of(index: Int) -> Int { 2 + 3 * index }

pub fn Jotting.text(self, index: Int) -> Text {
  dates = @dates.map(written => written.text()).join(" - ")
  visit = "1:{index.zero_pad(2)}pm-1:{(index + 1).zero_pad(2)}pm"
  match @shape {
    :care => "{dates} {visit}\n\n"
    :headed_care => "{dates}\n{visit}\n"
    :headed_both => if index % 2 == 0 {
      "{dates}\nholiday\n{visit}"
    } else {
      "{dates}\n{visit}\nholiday"
    }
    :heading => "{dates}\n\n"
    :day_off | :range => "{dates} nanny vacation\n\n"
    :headed_day_off => "{dates}\nClock: 12-hour\nnanny sick"
  }
}

pub fn all_dates(file: [Jotting]) -> List<Written> { file.flat_map(jotting => jotting.dates) }

// No leap day is within a year of these files, which the model relies on. Leap days have examples.
pub fn any_monday(edit rng: Rng) -> Date { after(date("2100-01-04"), 7 * rng.below(52)) }

fn any_jotting(first: Date, percent_with_year: Int, edit rng: Rng) -> Jotting {
  shape = Shape.all[rng.below(Shape.all.size)]
  var dates: List<Written> = [
    Written { meant: first, has_year: rng.below(100) < percent_with_year },
  ]
  if shape is :range {
    dates.push(Written {
      meant: after(first, rng.below(20)),
      has_year: rng.below(100) < percent_with_year,
    })
  }

  var jotting = Jotting { shape, dates }
  if jotting.is_vague() { jotting.dates[rng.below(dates.size)].has_weekday = true }
  jotting
}

// Takes the weekdays off about one jotting in four.
pub fn with_lapses(take jottings: List<Jotting>, edit rng: Rng) -> List<Jotting> {
  var file = jottings
  for edit jotting in file {
    if rng.below(4) > 0 { continue }
    for edit written in jotting.dates { written.has_weekday = false }
  }

  file
}

// These are in no order, and up to a year either side of the week.
pub fn any_file(monday: Date, percent_with_year: Int, edit rng: Rng) -> List<Jotting> {
  reach = [100, 200, 365][rng.below(3)]
  List.filled_by(2 + rng.below(6), _ => {
    any_jotting(after(monday, rng.below(2 * reach) - reach), percent_with_year, edit rng)
  })
}

// These are in order, with a year in the first date and few after it, and no gap over five months.
pub fn long_file(edit rng: Rng) -> List<Jotting> {
  var file = List<Jotting>(), day = after(date("2009-01-01"), rng.below(50 * 365))
  longest = [30, 60, five_months][rng.below(3)]
  for _ in 0..25 {
    file.push(any_jotting(day, if file.is_empty() { 100 } else { 10 }, edit rng))
    dates = file[file.size - 1].dates
    day = after(
      dates[dates.size - 1].meant,
      if rng.below(4) == 0 { longest } else { rng.below(longest) },
    )
  }

  file
}
