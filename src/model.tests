// Writes generated weeks as notes, runs the real command on them, and compares all that it prints
// with a plain model's statement. The model calls none of the program's code.
import random { Rng }
import time { Date }
import server/scenarios { CommandResult, run_command, write_file }
import ./helpers { date }
import ./main
import ./new_york { midnight, shown_at }
import ./writing { Part, Style, months, weekdays }

type Gap = Int where 0 <= it <= 1500
type Length = Int where 1 <= it <= 900
type Cents = Int where 0 <= it <= 6000
type HourCount = Int where 0 <= it <= 50

// A visit begins `gap` minutes after the one before it ended.
data Visit { gap: Gap, length: Length }

data Deal {
  solo: Cents,
  shared: Cents,
  premium: Cents,
  guaranteed: Cents,
  overtime_after: HourCount,
  guaranteed_hours: HourCount,
}

fn Deal.overtime(self) -> Int { max(@solo, @shared) + @premium }

fn money(cents: Int) -> Text { "${(cents / 100).with_commas()}.{(cents % 100).zero_pad(2)}" }

fn Deal.file(self) -> Text {
  """
    Solo rate: {money(@solo)}
    Shared rate: {money(@shared)}
    Overtime rate: {money(@overtime())}
    Guaranteed rate: {money(@guaranteed)}
    Overtime after: {@overtime_after}
    Guaranteed hours: {@guaranteed_hours}
    """
}

// The clocks change in the first two, and the others have a new year and a leap day.
const awkward_mondays: [Str; 4] = ["2027-03-08", "2027-11-01", "2026-12-28", "2028-02-28"]

// Half of the weeks are awkward, and the rest are from sixty years.
fn any_monday(edit rng: Rng) -> Date {
  if rng.below(2) == 0 { return date(awkward_mondays[rng.below(4)]) }
  after(date("2008-01-07"), 7 * rng.below(60 * 52))
}

fn after(day: Date, days: Int) -> Date { day.plus_days(days) else panic("it's in the calendar") }

// These are in the order that they sort, which ignores capitals.
const names: [Str; 5] = ["abara", "de Souza", "Levy", "Núñez", "Okafor-Wojciechowski"]

// `care` has the start and the end of each visit, in minutes since 1970.
data Family { name: Text, care: List<(Int, Int)> }

// The visits start on the evening before the week, and may go on into the next.
fn schedule(visits: [Visit], monday: Date) -> List<(Int, Int)> {
  var placed = List<(Int, Int)>(), now = midnight(monday) - 300
  for visit in visits {
    if now > midnight(after(monday, 8)) { break }
    placed.push((now + visit.gap, now + visit.gap + visit.length))
    now += visit.gap + visit.length
  }

  placed
}

// Each visit has a style of its own, and the file may change clocks between visits.
fn styled_notes(family: Family, edit rng: Rng) -> List<Text> {
  var lines = List<Text>(), is_24_hour = false
  for (start, end) in family.care {
    if rng.below(4) == 0 {
      is_24_hour = not is_24_hour
      lines.push(if is_24_hour { "Clock: 24-hour" } else { "Clock: 12-hour" })
    }

    lines.push(Style.random(edit rng).visit(shown_at(start), shown_at(end), is_24_hour))
  }

  lines
}

// Each drop-off and each pickup has a line that stands by itself. Either may say "overnight".
fn single_notes(family: Family, edit rng: Rng) -> List<Text> {
  var lines = List<Text>()
  for (start, end) in family.care {
    style = Style.random(edit rng)
    for (action, shown) in [("in", shown_at(start)), ("out", shown_at(end))] {
      lines.push("{action} {style.date(shown.date)} {style.time(shown, false)}")
    }

    if shown_at(start).date != shown_at(end).date {
      lines[lines.size - 1 - rng.below(2)] += " overnight"
    }
  }

  lines
}

fn write_notes(file: Str, name: Str, lines: [Text]) {
  write_file(file, "Family: {name}\n{lines.join("\n")}")
}

// How many minutes had the first family, the second, both of them and either of them.
data Counts { a: Int, b: Int, both: Int, either: Int }

fn minutes_of(family: Family, from: Int, to: Int) -> Set<Int> {
  var minutes = Set<Int>()
  for (start, end) in family.care {
    for minute in max(start, from)..min(end, to) { minutes.add(minute) }
  }

  minutes
}

fn counts(first: Family, second: Family, from: Int, to: Int) -> Counts {
  a = minutes_of(first, from, to)
  b = minutes_of(second, from, to)
  Counts { a: a.size, b: b.size, both: a.intersection(b).size, either: a.union(b).size }
}

fn Counts.cells(self) -> List<Text> {
  [@both, @a - @both, @b - @both].map(minutes => length(60 * minutes))
}

fn length(seconds: Int) -> Text {
  half = if seconds % 60 == 30 { ".5" } else { "" }
  "{seconds / 3600}h {(seconds / 60 % 60).zero_pad(2)}{half}m"
}

fn day_name(day: Date) -> Text {
  "{weekdays[day.weekday() - 1][..3]} {months[day.month - 1][..3]} {day.day}"
}

// The first `text_columns` are aligned left, and the rest right.
fn columns(rows: [List<Text>], text_columns: Int) -> Text {
  var printed = ""
  for row in rows {
    var cells = List<Text>()
    for at, cell in row {
      width = rows.map(other => other.get(at)?.char_count() else 0).max() else 0
      gap = " ".repeat(width - cell.char_count())
      cells.push(if at < text_columns { cell + gap } else { gap + cell })
    }

    printed += "{cells.join("  ").trim_end()}\n"
  }

  printed
}

fn clock(minute: Int, from: Int, to: Int) -> Text {
  if minute <= from or minute >= to { return "midnight" }
  shown = shown_at(minute)
  half = if shown.hour < 12 { "am" } else { "pm" }
  "{(shown.hour + 11) % 12 + 1}:{shown.minute.zero_pad(2)}{half}"
}

fn visits_between(family: Family, from: Int, to: Int) -> List<Text> {
  family.care
    .filter(((start, end)) => start < to and end > from)
    .map(((start, end)) => "{clock(start, from, to)}-{clock(end, from, to)}")
}

fn day_rows(day: Date, a: Family, b: Family) -> List<List<Text>> {
  from = midnight(day)
  to = midnight(after(day, 1))
  left = visits_between(a, from, to)
  right = visits_between(b, from, to)
  var rows = List<List<Text>>()
  for at in 0..max(left.size, right.size) {
    rows.push([
      if at == 0 { day_name(day) } else { "" },
      left.get(at) else "",
      right.get(at) else "",
    ])
  }

  if not rows.is_empty() { rows[0] += counts(a, b, from, to).cells() }
  rows
}

fn modeled_days(deal: Deal, monday: Date, a: Family, b: Family, week: Counts) -> Text {
  var rows: List<List<Text>> = [["Day", a.name, b.name, "Shared", "{a.name} solo", "{b.name} solo"]]
  for day in monday.through(after(monday, 6)) { rows += day_rows(day, a, b) }
  total: List<Text> = ["Total", "", ""]
  rows.push(total + week.cells())
  columns(rows, 3)
    + "Worked {length(60 * week.either)}, with {deal.guaranteed_hours}h 00m guaranteed"
    + " and overtime after {deal.overtime_after}h 00m.\n"
}

fn price(seconds: Int, cents_an_hour: Int) -> Int {
  exact = seconds * cents_an_hour
  exact / 3600 + if exact % 3600 >= 1800 { 1 } else { 0 }
}

// The seconds of overtime in a week of this many minutes.
fn over(minutes: Int, deal: Deal) -> Int { 60 * max(minutes - deal.overtime_after * 60, 0) }

// A family's overtime is the average of what its solo hours add when they're counted before the
// other family's, and what they add when they're counted after.
fn own_overtime(deal: Deal, week: Counts, mine: Int, theirs: Int) -> Int {
  counted_first = over(mine, deal) - over(week.both, deal)
  counted_last = over(week.either, deal) - over(theirs, deal)
  (counted_first + counted_last) / 2
}

data Item { label: Text, payer: Text, seconds: Int, rate: Int }

fn item(label: Str, payer: Str, seconds: Int, rate: Int) -> Item {
  Item { label, payer, seconds, rate }
}

fn Item.cents(self) -> Int { price(@seconds, @rate) }

fn pay_items(deal: Deal, a: Str, b: Str, week: Counts) -> List<Item> {
  a_over = own_overtime(deal, week, week.a, week.b)
  b_over = own_overtime(deal, week, week.b, week.a)
  unworked = 60 * max(deal.guaranteed_hours * 60 - week.either, 0)
  [
    item("Shared", "both", 60 * week.both - over(week.both, deal), deal.shared),
    item("Solo", a, 60 * (week.a - week.both) - a_over, deal.solo),
    item("Solo", b, 60 * (week.b - week.both) - b_over, deal.solo),
    item("Overtime", "both", over(week.both, deal), deal.overtime()),
    item("Overtime", a, a_over, deal.overtime()),
    item("Overtime", b, b_over, deal.overtime()),
    item("Guaranteed, not worked", "both", unworked, deal.guaranteed),
  ]
}

fn modeled_pay(items: [Item]) -> Text {
  var rows: List<List<Text>> = [["Pay", "Paid by", "Time", "Rate", "Amount"]]
  for paid in items.filter(paid => paid.seconds > 0) {
    rows.push([paid.label, paid.payer, length(paid.seconds), money(paid.rate), money(paid.cents())])
  }

  rows.push(["Nanny's pay", "", "", "", money(items.sum(paid => paid.cents()))])
  columns(rows, 2)
}

fn cause(seconds: Int, reason: Str) -> Text {
  if seconds == 0 { "" } else { "{length(seconds)} of overtime came from {reason}.\n" }
}

fn modeled_causes(deal: Deal, a: Str, b: Str, week: Counts) -> Text {
  shared = over(week.both, deal)
  together = over(week.either, deal) - over(week.a, deal) - over(week.b, deal) + shared
  cause(shared, "the shared hours, so each pays half")
    + cause(over(week.a, deal) - shared, "{a}'s solo hours")
    + cause(over(week.b, deal) - shared, "{b}'s solo hours")
    + cause(together, "both families' solo hours together, so each takes half")
}

fn cents_from(items: [Item], payer: Str) -> Int {
  items.filter(paid => paid.payer == payer).sum(paid => paid.cents())
}

fn modeled_shares(items: [Item], a: Str, b: Str) -> Text {
  common = cents_from(items, "both")
  (a_half, b_half) = ((common + 1) / 2, common / 2)
  rows: List<List<Text>> = [
    ["Shares", a, b],
    ["Half of {money(common)}", money(a_half), money(b_half)],
    ["Own hours", money(cents_from(items, a)), money(cents_from(items, b))],
    ["Owes", money(a_half + cents_from(items, a)), money(b_half + cents_from(items, b))],
  ]
  columns(rows, 1)
}

fn modeled_remarks(family: Family, from: Int, to: Int) -> Text {
  inside = visits_between(family, from, to).size
  outside = family.care.size - inside
  stretches = if outside == 1 { "1 stretch" } else { "{outside} stretches" }
  var said = ""
  if inside == 0 { said += "{family.name}'s notes have no care in this week.\n" }
  if outside > 0 {
    said += "Not paid here: {family.name}'s {stretches} outside this week.\n"
  }

  said
}

// a is the family whose name sorts first.
fn modeled_statement(deal: Deal, monday: Date, a: Family, b: Family) -> Text {
  sunday = after(monday, 6)
  from = midnight(monday)
  to = midnight(after(monday, 7))
  week = counts(a, b, from, to)
  items = pay_items(deal, a.name, b.name, week)
  sections = [
    "Nanny's statement, {day_name(monday)} to {day_name(sunday)}, {sunday.year}\n",
    modeled_days(deal, monday, a, b, week),
    modeled_pay(items),
    modeled_causes(deal, a.name, b.name, week),
    modeled_shares(items, a.name, b.name),
    modeled_remarks(a, from, to) + modeled_remarks(b, from, to),
  ]
  sections.filter(section => section != "").join("\n")
}

fn run_week(deal: Deal, monday: Date, edit rng: Rng) -> CommandResult {
  write_file("terms", deal.file())
  files = if rng.below(2) == 0 { "a b" } else { "b a" }
  run_command("terms {files} --week {after(monday, rng.below(7))}")
}

fn check_week(deal: Deal, monday: Date, a_visits: [Visit], b_visits: [Visit], edit rng: Rng) {
  first_name = rng.below(names.size - 1)
  second_name = first_name + 1 + rng.below(names.size - 1 - first_name)
  a = Family { name: names[first_name], care: schedule(a_visits, monday) }
  b = Family { name: names[second_name], care: schedule(b_visits, monday) }
  write_notes("a", a.name, styled_notes(a, edit rng))
  write_notes("b", b.name, styled_notes(b, edit rng))
  expect run_week(deal, monday, edit rng)
    == CommandResult { stdout: modeled_statement(deal, monday, a, b) }

  // With the names swapped, and the newest notes first.
  write_notes("a", b.name, single_notes(a, edit rng).reversed())
  write_notes("b", a.name, single_notes(b, edit rng).reversed())
  swapped =
    modeled_statement(deal, monday, Family { ..a, care: b.care }, Family { ..b, care: a.care })
  expect run_week(deal, monday, edit rng) == CommandResult { stdout: swapped }
}

test "the statement matches a plain model's" (deal: Deal, a: List<Visit>, b: List<Visit>, seed: u64)
    with scenarios {
  set_time_limit(120s)
  scenarios.run(main.main, autostart: false, () => {
    var rng = random.new(seed)
    monday = any_monday(edit rng)
    check_week(deal, monday, a, b, edit rng)
  })
}

// Generated lists are seldom long enough to reach Sunday, which is when the clocks change.
test "a full week's statement matches the model's" with scenarios {
  set_time_limit(120s)
  monday = date(each(awkward_mondays))
  overtime_after = each(10, 30, 50)
  longest = each(300, 900)
  deal = Deal {
    solo: 2401,
    shared: 3253,
    premium: 1627,
    guaranteed: 3007,
    overtime_after,
    guaranteed_hours: 50,
  }

  scenarios.run(main.main, autostart: false, () => {
    var rng = random.new(u64(monday.day_number() + overtime_after + longest))
    a = List.filled_by(40, _ => Visit {
      gap: rng.below(2) * rng.below(1500),
      length: 1 + rng.below(longest),
    })

    b = List.filled_by(40, _ => Visit { gap: rng.below(1500), length: 1 + rng.below(longest) })
    check_week(deal, monday, a, b, edit rng)
  })
}

test "leaving out any one note stops the pay" (deal: Deal, visits: List<Visit>, seed: u64)
    with scenarios {
  var rng = random.new(seed)
  monday = any_monday(edit rng)
  family = Family { name: "A", care: schedule(visits, monday) }
  begun = family.care.count(((start, _)) => start < midnight(after(monday, 7)))
  if begun == 0 { return }

  // The drop-off of a visit is left out, and then its pickup.
  lines = single_notes(family, edit rng)
  visit = rng.below(begun)
  scenarios.run(main.main, autostart: false, () => {
    write_notes("b", "B", [])
    for left_out in [2 * visit, 2 * visit + 1] {
      write_notes("a", "A", lines[..left_out] + lines[left_out + 1..])
      run = run_week(deal, monday, edit rng)
      expect run.exit_code == 1 and run.stdout == ""

      // The other end of the visit has moved up to this line, or was there already.
      expect run.stderr.starts_with("a:{2 * visit + 2}: When was the")
    }
  })
}

// No five months have more days than July to November.
const five_months = 153

// The visits run on for about five years, with gaps of any length up to five months.
fn years_of_care(edit rng: Rng) -> List<(Int, Int)> {
  var care = List<(Int, Int)>(), day = after(date("2009-01-01"), rng.below(50 * 365))
  for _ in 0..20 {
    start = midnight(day) + rng.below(23 * 60)
    end = start + 1 + rng.below(900)
    care.push((start, end))
    gap = if rng.below(4) == 0 { five_months } else { 1 + rng.below(five_months) }
    day = after(shown_at(end).date, gap)
  }

  care
}

// The first visit has its year, and few of the others do.
fn notes_with_few_years(family: Family, edit rng: Rng) -> List<Text> {
  var lines = List<Text>()
  for (start, end) in family.care {
    has_year = lines.is_empty() or rng.below(10) == 0
    forms = Part.date.forms().filter(form => form.contains("<yy") == has_year)
    var style = Style.random(edit rng)
    style.forms[:date] = forms[rng.below(forms.size)]
    lines.push(style.visit(shown_at(start), shown_at(end), false))
  }

  lines
}

test "a file that's kept for years pays each week its own care" (deal: Deal, seed: u64)
    with scenarios {
  set_time_limit(120s)
  var rng = random.new(seed)
  a = Family { name: "A", care: years_of_care(edit rng) }
  b = Family { name: "B", care: [] }
  scenarios.run(main.main, autostart: false, () => {
    write_notes("a", a.name, notes_with_few_years(a, edit rng))
    write_notes("b", b.name, [])

    // A visit belongs to its own week, and not to the same week of another year.
    for (start, _) in [a.care[rng.below(a.care.size)], a.care[a.care.size - 1]] {
      for days in [-365, 0, 365] {
        monday = after(shown_at(start).date, days).monday()
        expect run_week(deal, monday, edit rng)
          == CommandResult { stdout: modeled_statement(deal, monday, a, b) }
      }
    }
  })
}
