// Which year each date gets, and when a family is asked for one.
import random
import time { Date }
import server/scenarios
import ./cases { Case, full_time }
import ./helpers { after, five_months, listed, week_of }
import ./jottings { Jotting, all_dates, any_file, any_monday, line_of, long_file, with_lapses }
import ./notes
import ./reading { booked_queries, outcome, queries_below_care }
import ./years_model { modeled_dates, modeled_doubt }

// Files of care alone.

// Returns the date of each drop-off, or else the queries. The first of `dates` is on line 2.
fn days_of_care(dates: [Str], week: Str = "2027-01-04") -> Text {
  visits = dates.map(date => "{date} 8am-5pm").join("\n")
  family = notes.read("Family: A\n{visits}", week_of(week)) catch e { return listed(e.queries) }
  family.stretches.map(stretch => "{stretch.drop_off.date}").join(" ")
}

test "a missing year is the closest one" {
  expect days_of_care(["12/31"]) == "2026-12-31"
  expect days_of_care(["1/1"], "2026-12-28") == "2027-01-01"
  expect days_of_care(["2/29"], "2028-02-28") == "2028-02-29"
}

test "last year's care isn't taken for this week's" {
  expect days_of_care(["Jan 5, 2026", "Jan 6", "Jan 4, 2027"]) == "2026-01-05 2026-01-06 2027-01-04"
}

test "an old note's weekday doesn't stop this week's pay" {
  expect days_of_care(["Mon 6/22/2026", "Mon 6/29"]) == "2026-06-22 2026-06-29"
}

test "a year is carried from date to date, and not from a remark" {
  file: [Str; 6] = [
    "Family: A",
    "Mon 6/22/2026 8am-5pm",
    "Mon 6/29 8am-5pm",
    "Mon 9/28 8am-5pm   # born 3/2/2025",
    "Thu 12/31 7pm - Fri 1/1 1am overnight",
    "Mon 1/4 8am-5pm",
  ]
  expect outcome(file, each("2027-01-04", "2031-07-07")) == "A [540, 540, 540, 360, 540]"
}

test "the date before may be a heading, or on the same line" {
  expect days_of_care(["1/4/2027", "3/1/24{each("\n8am-5pm\n", " 8am-5pm, ")}3/2"])
    .ends_with("2024-03-02 2027-01-04")
}

test "a date takes the closer year, and the earlier at a tie" {
  expect days_of_care(["9/1/2027", "3/1"]) == "2027-09-01 2028-03-01"
  expect days_of_care(["9/1/2027", "3/2"]) == "2027-03-02 2027-09-01"
}

test "a leap day has to be within 183 days of the date before" {
  expect days_of_care(["2/26/2027", "2/29", "3/2"], "2027-03-01") == "3 no_such_date"
  expect days_of_care(["2/26", "2/29", "3/2"], "2027-03-01") == "3 no_such_date"
  expect days_of_care([each("8/29/2027", "8/31/2028", "2/28/2026"), "2/29"]) == "3 no_such_date"
  expect days_of_care(["8/30/2027", "2/29"]) == "2027-08-30 2028-02-29"
  expect days_of_care(["8/30/2028", "2/29"]) == "2028-02-29 2028-08-30"
}

test "until a year is given, a date has to fit both the week and the date before" {
  expect days_of_care(["Tue 1/5", "Wed 12/30", "Mon 1/4"]) == "2026-12-30 2027-01-04 2027-01-05"
  expect days_of_care(["1/6", "4/6", each("8/6", "Fri 8/6"), "8/7"]) == "4 unclear_year"
  expect days_of_care(["8/6", "4/6"]) == "3 unclear_year"
  expect days_of_care(["1/6", "4/6/2027", "8/6"]) == "2027-01-06 2027-04-06 2027-08-06"
}

test "a wrong weekday doesn't put the dates below it in doubt" {
  expect days_of_care(["Tue 6/22/2026", "Mon 6/29"]) == "2 wrong_weekday(2026-06-22)"
  expect days_of_care(["6/22/2026", "Tue 9/28", "Mon 1/4"]) == "3 wrong_weekday_or_year(2026-09-28)"
}

test "a long file with no year is asked for one" with scenarios {
  week = Case { okafor: "1/6 8am-5pm\n4/6 8am-5pm\n8/6 8am-5pm\n11/6 8am-5pm\n1/4 8am-5pm" }
  week.asks([
    "okafor:4: Which year is this in? Write the year in the file's first date.",
    "    8/6 8am-5pm",
  ])
}

// Files with days off.

test "the last date of a day off is the date before, for the lines below it" {
  file = "Family: A\n12/21/2025 - 1/1 holiday\n9am-10am\n1/2 9am-10am\nMon 1/5\nnanny sick"
  expect booked_queries([file]) == "4 moved_year"

  family = notes.read(file.replace("1/2 ", "1/2/26 "), week_of("2027-01-04"), has_bookings: true)
  expect family.stretches.map(stretch => "{stretch.drop_off.date}") == ["2026-01-01", "2026-01-02"]
  expect family.days_off.last_items(2).map(day => "{day.line} {day.date} {day.reason}")
    == ["2 2026-01-01 holiday", "6 2026-01-05 sick"]
}

test "a heading is a line of days off only if that's all that it has under it" {
  expect queries_below_care(["8/2/2027", "holiday", "nanny sick", "1/5 9am-9pm"]) == "6 moved_year"
  expect queries_below_care(["Mon 5/31", "holiday", "Mon 9/6", "holiday"]) == "5 moved_year"

  (under, asked) = each(
    ("", "3 unused_date"),
    ("8/3/2027 holiday", "3 unused_date"),
    ("holiday\n9am-5pm", ""),
    ("9am-5pm\nholiday", ""),
  )
  expect queries_below_care(["8/2/2027", under, "8/4 9am-9pm"]) == asked
}

test "care under a day off doesn't vouch for its year" {
  expect queries_below_care(["8/2/2027 holiday", "9am-5pm", "1/5 9am-9pm"]) == "5 moved_year"
}

test "each date of a line goes by the one before it, with or without the days off" {
  expect queries_below_care(["Mon 2/1 holiday", "Thu 7/1 - 8/9 nanny vacation"]) == ""
  expect queries_below_care(["8/2/2027 holiday", "12/28/2027 - 1/2 holiday"]) == ""
  expect queries_below_care(["8/2/2027 holiday", "1/5 - 1/8/2027 holiday"]) == "4 moved_year"
}

test "the year is asked for in place of its line's other question, and the rest are still asked" {
  expect queries_below_care(["1/5 in 9:00", "8/2/2027 holiday", "Wed 1/6 9am-5pm", "1/7 in 9:00"])
    == "3 no_am_or_pm, 5 moved_year, 6 no_am_or_pm"
  expect queries_below_care(["Tue 8/2/2027 holiday", "1/5 9am-9pm"])
    == "3 wrong_weekday(2027-08-02), 4 moved_year"
}

test "a leap day that's real only with the days off, or only without, is asked for its year" {
  expect queries_below_care(["12/24/2027 holiday", "2/29 9am-5pm"]) == "4 moved_year"
  expect queries_below_care(["1/4/2028 9am-5pm", "9/4/2028 holiday", "2/29 9am-5pm"])
    == "5 moved_year"
  expect queries_below_care(["Mon 2/15 holiday", "2/{each(29, 30)} 9am-5pm"]) == "4 no_such_date"
}

test "a day off needs a year or a weekday, and is asked for one at its date's line" {
  off = each("holiday", "nanny sick", "nanny vacation")
  note = each(
    "<date> {off}",
    "{off} on <date>",
    "<date> - 1/8 {off}",
    "{off} 1/4 to <date>",
    "<date>\n# she texted\n----\n{off}\n{off}",
    "<date> 9am-5pm\n{off}",
    "<date> - 1/8 holiday\n{off}",
    "Mon 1/4/2027 7pm - <date> 1am overnight\n{off}",
  )
  expect queries_below_care([note.replace("<date>", "1/5")]) == "3 no_year_or_weekday"
  expect queries_below_care([note.replace("<date>", each("Tue 1/5", "1/5/27"))]) == ""
  expect queries_below_care([note.replace("<date>", "Wed 1/5")])
    == "3 wrong_weekday_or_year(2027-01-05)"
}

test "each such day off is asked about, in order with the other questions" {
  expect queries_below_care(["1/5 holiday", "1/6 in 9:00", "1/7", "holiday", "1/8 in 9:00"])
    == "3 no_year_or_weekday, 4 no_am_or_pm, 5 no_year_or_weekday, 7 no_am_or_pm"
  expect queries_below_care(["7/1 - 7/9 nanny vacation", "1/5 9am-9pm"])
    == "3 no_year_or_weekday, 4 moved_year"
}

test "a date of care needs neither, even above what may not be a day off" {
  expect queries_below_care(["1/5 9am-5pm", "Wed 1/6 holiday", "1/7 9am-5pm"]) == ""
  expect queries_below_care(["1/5 9am-5pm", "sick"]) == `4 whose_day_off("sick", hash)`
}

// Whole weeks with days off, run through the real main.

const holidays = """
  1/1/2027 holiday
  1/18/2027 holiday
  5/31/2027 holiday
  7/5/2027 holiday
  9/6/2027 holiday
  11/25/2027 holiday
  12/24/2027 holiday
  """

fn full_time_week(okafor: Str, week: Str = "2027-01-04") -> Case {
  Case { booked: full_time, okafor, levy: "1/4/2027 9am-5pm", week }
}

const which_year = "Which year is this in? Write the year, since a day off above leaves it unclear."

test "a date that a day off would move to another year is asked for its year" with scenarios {
  (notes, line) = each(
    ("1/4/2027 9am-5pm\n7/1/2027 - 7/9 nanny vacation\n1/5 9am-9pm", 4),
    ("{holidays}\n1/4 9am-5pm\n1/5 9am-9pm", 9),
    ("1/4/2027 9am-5pm\n8/2/2027 - 8/13 nanny vacation\nWed 1/6 nanny sick", 4),
    ("1/4/2027 9am-5pm\n8/2/2027\n  nanny vacation\n1/5 9am-9pm", 5),
    ("1/4/2027 9am-5pm\nMon 5/31 holiday\n9/7 9am-9pm", 4),
  )
  week = full_time_week(notes, each("2027-01-04", "2026-11-02"))
  week.asks(["okafor:{line}: {which_year}", "    {notes.lines()[line - 2]}"])
}

test "each family is asked for a year, even in a week that's far from the line" with scenarios {
  notes = "1/4/2027 9am-5pm\nMon 5/31 holiday\n9/7 9am-9pm\n9/8 9am-9pm"
  week = Case { ..full_time_week(notes, each("2027-09-06", "2031-07-07")), levy: notes }
  week.asks([
    "okafor:4: {which_year}",
    "    9/7 9am-9pm",
    "levy:4: {which_year}",
    "    9/7 9am-9pm",
  ])
}

test "a vacation that's under six months ahead leaves this week's overtime alone" with scenarios {
  week = full_time_week("1/4/2027 9am-5pm\nMon 3/15 - 3/19 nanny vacation\n1/5 9am-9pm")
  statement = """
    Nanny's statement, Mon Jan 4 to Sun Jan 10, 2027

    Day        Levy           Okafor         Shared  Levy solo  Okafor solo
    Mon Jan 4  9:00am-5:00pm  9:00am-5:00pm  8h 00m     0h 00m       0h 00m
    Tue Jan 5                 9:00am-9:00pm  0h 00m     0h 00m      12h 00m
    Total                                    8h 00m     0h 00m      12h 00m
    Worked 20h 00m, with 36h 00m guaranteed and overtime after 40h 00m.

    Billed     Day off   Shared  Levy solo  Okafor solo
    Mon Jan 4            8h 00m     0h 00m       0h 00m
    Tue Jan 5            8h 00m     0h 00m       4h 00m
    Wed Jan 6            8h 00m     0h 00m       0h 00m
    Thu Jan 7            8h 00m     0h 00m       0h 00m
    Fri Jan 8            8h 00m     0h 00m       0h 00m
    Total               40h 00m     0h 00m       4h 00m
    Paid days left in 2027: 2 sick, 10 vacation.

    Pay          Paid by     Time    Rate     Amount
    Shared       both     40h 00m  $32.50  $1,300.00
    Overtime     Okafor    4h 00m  $48.75    $195.00
    Nanny's pay                            $1,495.00

    4h 00m of overtime came from Okafor's solo hours.

    Shares                Levy   Okafor
    Half of $1,300.00  $650.00  $650.00
    Own hours            $0.00  $195.00
    Owes               $650.00  $845.00
    """
  week.prints(statement)
}

test "a summer vacation leaves the overtime alone once the next date has its year" with scenarios {
  week = full_time_week(
    "1/4/2027 9am-5pm\n7/1/2027 - 7/9 nanny vacation\n1/5/2027 9am-9pm\nWed 1/6 nanny sick"
  )
  statement = """
    Nanny's statement, Mon Jan 4 to Sun Jan 10, 2027

    Day        Levy           Okafor         Shared  Levy solo  Okafor solo
    Mon Jan 4  9:00am-5:00pm  9:00am-5:00pm  8h 00m     0h 00m       0h 00m
    Tue Jan 5                 9:00am-9:00pm  0h 00m     0h 00m      12h 00m
    Total                                    8h 00m     0h 00m      12h 00m
    Worked 20h 00m, with 36h 00m guaranteed and overtime after 40h 00m.

    Billed     Day off   Shared  Levy solo  Okafor solo
    Mon Jan 4            8h 00m     0h 00m       0h 00m
    Tue Jan 5            8h 00m     0h 00m       4h 00m
    Wed Jan 6  sick      8h 00m     0h 00m       0h 00m
    Thu Jan 7            8h 00m     0h 00m       0h 00m
    Fri Jan 8            8h 00m     0h 00m       0h 00m
    Total               40h 00m     0h 00m       4h 00m
    Paid days left in 2027: 1 sick, 10 vacation.

    Pay          Paid by     Time    Rate     Amount
    Shared       both     40h 00m  $32.50  $1,300.00
    Overtime     Okafor    4h 00m  $48.75    $195.00
    Nanny's pay                            $1,495.00

    4h 00m of overtime came from Okafor's solo hours.

    Shares                Levy   Okafor
    Half of $1,300.00  $650.00  $650.00
    Own hours            $0.00  $195.00
    Owes               $650.00  $845.00
    """
  week.prints(statement)
}

test "holidays may be listed first, if the first date of care has its year" with scenarios {
  week = full_time_week("{holidays}\n1/4/2027 9am-5pm\n1/19 9am-9pm", "2027-01-18")
  statement = """
    Nanny's statement, Mon Jan 18 to Sun Jan 24, 2027

    Day         Levy  Okafor         Shared  Levy solo  Okafor solo
    Tue Jan 19        9:00am-9:00pm  0h 00m     0h 00m      12h 00m
    Total                            0h 00m     0h 00m      12h 00m
    Worked 12h 00m, with 36h 00m guaranteed and overtime after 40h 00m.

    Billed      Day off   Shared  Levy solo  Okafor solo
    Mon Jan 18  holiday   8h 00m     0h 00m       0h 00m
    Tue Jan 19            8h 00m     0h 00m       4h 00m
    Wed Jan 20            8h 00m     0h 00m       0h 00m
    Thu Jan 21            8h 00m     0h 00m       0h 00m
    Fri Jan 22            8h 00m     0h 00m       0h 00m
    Total                40h 00m     0h 00m       4h 00m
    Paid days left in 2027: 2 sick, 10 vacation.

    Pay          Paid by     Time    Rate     Amount
    Shared       both     40h 00m  $32.50  $1,300.00
    Overtime     Okafor    4h 00m  $48.75    $195.00
    Nanny's pay                            $1,495.00

    4h 00m of overtime came from Okafor's solo hours.

    Shares                Levy   Okafor
    Half of $1,300.00  $650.00  $650.00
    Own hours            $0.00  $195.00
    Owes               $650.00  $845.00

    Levy's notes have no care in this week.
    Not paid here: Levy's 1 stretch outside this week.
    Not paid here: Okafor's 1 stretch outside this week.
    """
  week.prints(statement)
}

const year_or_weekday = "Which year is this day off in? Write the year or the weekday in this date."

const christmas = """
  9/8/2026 9am-5pm
  12/14 9am-5pm
  Mon 12/21 - 12/25 nanny vacation
  1/4 9am-5pm
  7/12 - 7/23 nanny vacation
  1/5 9am-5pm
  """

test "next summer's vacation is asked for its year, whatever the week" with scenarios {
  week = Case { booked: full_time, okafor: christmas, week: each("2026-12-21", "2027-07-12") }
  week.asks(["okafor:6: {year_or_weekday}", "    7/12 - 7/23 nanny vacation"])
}

test "a second vacation isn't paid because the first was put in another year" with scenarios {
  notes = """
    1/4/2027 9am-5pm
    7/12 - 7/23 nanny vacation
    1/5 9am-5pm
    6/1 9am-5pm
    10/4 - 10/15 nanny vacation
    """
  full_time_week(notes, "2027-10-04").asks([
    "okafor:3: {year_or_weekday}",
    "    7/12 - 7/23 nanny vacation",
    "okafor:6: {year_or_weekday}",
    "    10/4 - 10/15 nanny vacation",
  ])
}

test "with its year, next summer's vacation leaves the Christmas pay alone" with scenarios {
  week = Case {
    booked: full_time,
    okafor: christmas.replace("7/12", "7/12/2027").replace("1/5 ", "1/5/2027 "),
    week: "2026-12-21",
  }

  statement = """
    Nanny's statement, Mon Dec 21 to Sun Dec 27, 2026

    Day    Levy  Okafor  Shared  Levy solo  Okafor solo
    Total                0h 00m     0h 00m       0h 00m
    Worked 0h 00m, with 36h 00m guaranteed and overtime after 40h 00m.

    Billed      Day off    Shared  Levy solo  Okafor solo
    Mon Dec 21  vacation   8h 00m     0h 00m       0h 00m
    Tue Dec 22  vacation   8h 00m     0h 00m       0h 00m
    Wed Dec 23  vacation   8h 00m     0h 00m       0h 00m
    Thu Dec 24  vacation   8h 00m     0h 00m       0h 00m
    Fri Dec 25  vacation   8h 00m     0h 00m       0h 00m
    Total                 40h 00m     0h 00m       0h 00m
    Paid days left in 2026: 2 sick, 5 vacation.

    Pay          Paid by     Time    Rate     Amount
    Shared       both     40h 00m  $32.50  $1,300.00
    Nanny's pay                            $1,300.00

    Shares                Levy   Okafor
    Half of $1,300.00  $650.00  $650.00
    Own hours            $0.00    $0.00
    Owes               $650.00  $650.00

    Levy's notes have no care in this week.
    Okafor's notes have no care in this week.
    Not paid here: Okafor's 4 stretches outside this week.
    """
  week.prints(statement)
}

// Generated files.

// The queries, or else the date of each day off and each visit, with the index of its jotting.
data Reading { queries: List<(Int, Text)> = [], dates: Set<(Int, Date)> = Set() }

fn read(file: [Jotting], monday: Date, left_out: Int? = none) -> Reading {
  var text: Text = "Family: A"
  for index, jotting in file {
    text += "\n{if index == left_out { "\n\n" } else { jotting.text(index) }}"
  }

  family = notes.read(text, week_of("{monday}"), has_bookings: true) catch e {
    return Reading { queries: e.queries.map(query => (query.line, "{query.doubt}")) }
  }

  visits = family.stretches.map(stretch => ((stretch.drop_off.line - 2) / 3, stretch.drop_off.date))
  Reading { dates: Set.of(visits + family.days_off.map(day => ((day.line - 2) / 3, day.date))) }
}

// The reading in which the file's dates are these, in the order that they're written.
fn reading_with(file: [Jotting], dates: [Date]) -> Reading {
  var noted = Set<(Int, Date)>(), at = 0
  for index, jotting in file {
    days = dates[at].through(dates[at + jotting.dates.size - 1])
    noted.extend(days.map(day => (index, day)))
    at += jotting.dates.size
  }

  Reading { dates: noted }
}

fn as_meant(file: [Jotting]) -> Reading {
  reading_with(file, all_dates(file).map(written => written.meant))
}

// Few files raise no question at all, so this leaves out each jotting that raises one.
fn without_questions(take jottings: List<Jotting>, monday: Date) -> List<Jotting> {
  var file = jottings
  while read(file, monday).queries.first() is some((line, _)) { _ = file.remove((line - 2) / 3) }
  file
}

// Expects the question to be about a heading with nothing under it, and puts care there.
fn answer_heading(edit file: List<Jotting>, line: Int, doubt: Str) {
  edit jotting = file[(line - 2) / 3]
  expect doubt == "unused_date" and jotting.shape is :heading
  jotting.shape = :headed_care
}

const files_for_a_seed = 10

test "noting a day off never moves another date without a question" (seed: u64) {
  var rng = random.new(seed)
  for _ in 0..files_for_a_seed {
    monday = any_monday(edit rng)
    file = without_questions(any_file(monday, 40, edit rng), monday)
    noted = read(file, monday)
    for index, jotting in file {
      if not jotting.is_off() { continue }

      unnoted = read(file, monday, left_out: index)
      if unnoted.queries.is_empty() {
        expect unnoted.dates == noted.dates.filter(((at, _)) => at != index)
      }
    }
  }
}

test "a day off that's accepted is on the date that was meant" (seed: u64) {
  var rng = random.new(seed)
  for _ in 0..files_for_a_seed {
    monday = any_monday(edit rng)
    var file = any_file(monday, 40, edit rng)
    for edit jotting in file {
      for edit written in jotting.dates { written.has_weekday = rng.below(2) == 0 }
    }

    file = without_questions(file, monday)
    expect read(file, monday).dates.filter(((at, _)) => file[at].has_day_off())
      == as_meant(file).dates.filter(((at, _)) => file[at].has_day_off())
  }
}

test "a file with the year in every date is read as it was meant" (seed: u64) {
  var rng = random.new(seed)
  for _ in 0..files_for_a_seed {
    var file = any_file(any_monday(edit rng), 100, edit rng)
    monday = any_monday(edit rng)
    for (line, doubt) in read(file, monday).queries { answer_heading(edit file, line, doubt) }
    expect read(file, monday) == as_meant(file)
  }
}

// Whether a date with no year has only days off to give it one, or to bridge a gap above it.
fn relies_on_a_day_off(file: [Jotting], index: Int) -> Bool {
  first = file[index].dates[0]
  others = all_dates(file[..index].filter(jotting => not jotting.is_off()))
  if first.has_year { return false }
  if not others.any(written => written.has_year) { return true }
  time.days_between(others[others.size - 1].meant, first.meant) > five_months
}

test "a long file is read as meant, once its questions about dates are answered" (seed: u64) {
  var rng = random.new(seed), file = with_lapses(long_file(edit rng), edit rng)
  monday = after(file[0].dates[0].meant, rng.below(2000)).monday()
  while read(file, monday).queries is [(line, doubt), ..] {
    index = (line - 2) / 3
    if doubt == "moved_year" {
      expect relies_on_a_day_off(file, index)
      file[index].dates[0].has_year = true
    } else if doubt == "no_year_or_weekday" {
      expect file[index].is_vague()
      file[index].dates[0].has_weekday = true
    } else {
      answer_heading(edit file, line, doubt)
    }
  }

  expect read(file, monday) == as_meant(file)
}

test "just the first line that a day off would move is asked for its year" (seed: u64) {
  var rng = random.new(seed)
  for _ in 0..files_for_a_seed {
    monday = any_monday(edit rng)
    file = with_lapses(any_file(monday, 40, edit rng), edit rng)
    doubts = List.filled_by(file.size, index => modeled_doubt(file[..index + 1], monday))
    reading = read(file, monday)
    if doubts.find_where(doubt => doubt is not none) is some(index) {
      asked = reading.queries.map(((line, doubt)) => (line, doubt.cut('(').0))
      expect asked.first()?.0 == line_of(index) and asked.first()?.1 == doubts[index]
      expect asked.count(((_, doubt)) => doubt == "moved_year") <= 1
    } else {
      expect reading == reading_with(file, modeled_dates(file, monday))
    }
  }
}
