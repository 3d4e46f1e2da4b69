import time { Date }
import ./helpers { date, week_of }
import ./notes

// Returns the dates that have care or a day off.
fn noted_dates(lines: Str) -> Set<Date> {
  family = notes.read("Family: A\n{lines}", week_of("2027-01-04"), has_bookings: true)
  Set.of(family.drop_off_dates + family.days_off.map(day => day.date))
}

// The ways that a line can have a date, a note, both or neither.
table Kind  | form: Str          | is_note: Bool {
  heading   | "<date>"           | false
  remarked  | "<date> # holiday" | false
  care      | "<times>"          | true
  day_off   | "nanny sick"       | true
  dated     | "<date> <times>"   | true
  dated_off | "<date> holiday"   | true
  remark    | "# <times>"        | false
  rule      | "----"             | false
}

fn Kind.has_date(self) -> Bool { @form.contains("<date>") }

// Each line has a date and times of its own.
fn date_on(index: Int) -> Date { date("2027-02-1{index}") }

fn file_of(kinds: [Kind]) -> Text {
  List
    .filled_by(kinds.size, index => {
      kinds[index].form
        .replace("<date>", "{date_on(index)}")
        .replace("<times>", "{13 + index}:00-{13 + index}:30")
    })
    .join("\n")
}

// Every file of up to four lines that begins with a date.
fn short_files() -> List<List<Kind>> {
  var files = Kind.all.filter(kind => kind.has_date()).map(kind => List.filled(1, kind))
  var longest = files
  for _ in 0..3 {
    longest = longest.flat_map(file => Kind.all.map(kind => file + [kind]))
    files += longest
  }

  files
}

test "every date in a file that's accepted has care or a day off" {
  for kinds in short_files() {
    file = file_of(kinds)
    noted = noted_dates(file) catch _ { continue }
    for index, kind in kinds {
      if kind.has_date() { expect (file, noted.has(date_on(index))) == (file, true) }
    }
  }
}

test "just the dates with nothing noted before the next are asked about" {
  for kinds in short_files() {
    var unused = List<Query>(), is_noted = false
    for index, kind in reverse kinds {
      if kind.is_note { is_noted = true }
      if not kind.has_date() { continue }

      if not is_noted {
        unused.insert(0, Query { line: index + 2, doubt: :unused_date })
      }

      is_noted = false
    }

    var asked = List<Query>()
    _ = noted_dates(file_of(kinds)) catch e { asked = e.queries }
    expect (kinds, asked) == (kinds, unused)
  }
}

test "a range that's broken across two lines keeps all of its days, or is queried" {
  range = each("Mon 1/4/2027 <to> Fri 1/8", "from Jan 4, 2027 <to> Jan 8")
  line = each(
    "{range} nanny sick",
    "nanny vacation {range}",
    range.replace("<to>", "holiday <to>"),
    range.replace("<to>", "9am-7pm <to>"),
  )
  words = line.replace("<to>", each("-", "to", "until")).words().list()
  for at in 1..words.size {
    file = "{words[..at].join(" ")}\n{words[at..].join(" ")}"
    noted = noted_dates(file) catch _ { continue }
    expect (file, noted.size) == (file, 5)
  }
}
