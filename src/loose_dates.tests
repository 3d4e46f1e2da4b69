// Dates with nothing noted for them, and ranges that run onto a second line. years.tests has the
// days off with neither a year nor a weekday.
import time { Date }
import server/scenarios
import ./cases { Case, full_time }
import ./helpers { date, week_of }
import ./notes
import ./reading { outcome, queries_below_care }

// Returns the dates that have care or a day off.
fn noted_dates(lines: Str) -> Set<Date> {
  family = notes.read("Family: A\n{lines}", week_of("2027-01-04"), has_bookings: true)
  Set.of(family.drop_off_dates + family.days_off.map(day => day.date))
}

// The ways that a line can have a date, a note, both or neither.
table Kind  | form: Str          | is_note: Bool {
  heading   | "<date>"           | false
  remarked  | "<date> # holiday" | false
  care      | "<times>"          | true
  day_off   | "nanny sick"       | true
  dated     | "<date> <times>"   | true
  dated_off | "<date> holiday"   | true
  remark    | "# <times>"        | false
  rule      | "----"             | false
}

fn Kind.has_date(self) -> Bool { @form.contains("<date>") }

// Each line has a date and times of its own.
fn date_on(index: Int) -> Date { date("2027-02-1{index}") }

fn file_of(kinds: [Kind]) -> Text {
  List
    .filled_by(kinds.size, index => {
      kinds[index].form
        .replace("<date>", "{date_on(index)}")
        .replace("<times>", "{13 + index}:00-{13 + index}:30")
    })
    .join("\n")
}

// Every file of up to four lines that begins with a date.
fn short_files() -> List<List<Kind>> {
  var files = Kind.all.filter(kind => kind.has_date()).map(kind => List.filled(1, kind))
  var longest = files
  for _ in 0..3 {
    longest = longest.flat_map(file => Kind.all.map(kind => file + [kind]))
    files += longest
  }

  files
}

test "every date in a file that's accepted has care or a day off" {
  for kinds in short_files() {
    file = file_of(kinds)
    noted = noted_dates(file) catch _ { continue }
    for index, kind in kinds {
      if kind.has_date() { expect (file, noted.has(date_on(index))) == (file, true) }
    }
  }
}

test "just the dates with nothing noted before the next are asked about" {
  for kinds in short_files() {
    var unused = List<Query>(), is_noted = false
    for index, kind in reverse kinds {
      if kind.is_note { is_noted = true }
      if not kind.has_date() { continue }

      if not is_noted {
        unused.insert(0, Query { line: index + 2, doubt: :unused_date })
      }

      is_noted = false
    }

    var asked = List<Query>()
    _ = noted_dates(file_of(kinds)) catch e { asked = e.queries }
    expect (kinds, asked) == (kinds, unused)
  }
}

test "a range that's broken across two lines keeps all of its days, or is queried" {
  range = each("Mon 1/4/2027 <to> Fri 1/8", "from Jan 4, 2027 <to> Jan 8")
  line = each(
    "{range} nanny sick",
    "nanny vacation {range}",
    range.replace("<to>", "holiday <to>"),
    range.replace("<to>", "9am-7pm <to>"),
  )
  words = line.replace("<to>", each("-", "to", "until")).words().list()
  for at in 1..words.size {
    file = "{words[..at].join(" ")}\n{words[at..].join(" ")}"
    noted = noted_dates(file) catch _ { continue }
    expect (file, noted.size) == (file, 5)
  }
}

test "a line that begins with \"to\" or \"until\" and a date is queried, whatever follows" {
  start = each("to ", "Until ", "- until: ", "• TO–")
  rest = each("", " 9am-7pm", " out 1am overnight", " nanny sick", " - 1/12 holiday", " or so")
  expect queries_below_care(["{start}{each("Fri 1/8", "Jan 8th")}{rest}"]) == "3 split_range"
}

test "the date of such a line ends the heading above it, and guides the next" {
  expect queries_below_care(["Tue 1/5", "until Fri 1/8 nanny sick"])
    == "3 unused_date, 4 split_range"
  expect queries_below_care(["to 1/7/2028", "Mon 1/10 9am-5pm"]) == "3 split_range"
}

test "a line may still begin with \"to\" or \"until\" and a time" {
  expect outcome(["Family: A", "1/4 in 8am", "{each("to", "until")} 5pm out"]) == "A [540]"
}

test "a heading isn't asked what happened while a line under it can't be read" {
  expect outcome(["Family: A", "1/4", "8am-5:30", "1/5", "1/6 8am-5:30"])
    == "3 no_am_or_pm, 4 unused_date, 5 no_am_or_pm"
}

const split_range =
  "Does this go on from the line above? Write a range of days off on one line, and each day of care"
    + " with its own times."

const unused_date = "What happened on this date? Note its care or its day off. If nothing happened, put # at the start"
  + " of the line."

test "a range that runs onto a second line is queried there" with scenarios {
  (first, second) = each(
    ("Mon 1/4/2027 nanny sick", "  until Fri 1/8"),
    ("Mon 1/4/2027 9am-7pm", "until Fri 1/8"),
    ("Mon 1/4/2027 9am-7pm", "to Fri 1/8 9am-7pm"),
  )
  week = Case { booked: full_time, okafor: "{first}\n{second}" }
  week.asks(["okafor:3: {split_range}", "    {second.trim()}"])
}

test "dates that are listed above a day off are queried, whatever the week" with scenarios {
  week = Case {
    booked: full_time,
    okafor: "Mon 2/15/2027\nTue 2/16\nWed 2/17\nnanny vacation",
    week: each("2027-02-15", "2027-01-04"),
  }

  week.asks([
    "okafor:2: {unused_date}",
    "    Mon 2/15/2027",
    "okafor:3: {unused_date}",
    "    Tue 2/16",
  ])
}

test "a date with only a remark is queried, even with no booking" with scenarios {
  week = Case { okafor: "1/4/2027 9am-5pm\n7/12/2027 # we're away\n1/5 9am-9pm" }
  week.asks(["okafor:3: {unused_date}", "    7/12/2027"])
}
