// Writes generated weeks as notes, runs the real command on them, and compares all that it prints
// with a plain model's statement. The model calls none of the program's code.
import random { Rng }
import time { Date }
import server/scenarios { CommandResult, run_command, write_file }
import ./helpers { after, date, five_months }
import ./main
import ./new_york { midnight, shown_at }
import ./writing { Part, Style, months, weekdays }

type Gap = Int where 0 <= it <= 1500
type Length = Int where 1 <= it <= 900
type Cents = Int where 0 <= it <= 6000
type HourCount = Int where 0 <= it <= 50
type Allowance = Int where 0 <= it <= 12

// A visit begins `gap` minutes after the one before it ended.
data Visit { gap: Gap, length: Length }

data Deal {
  solo: Cents,
  second_child: Cents,  // This is what the shared rate adds to the solo rate.
  premium: Cents,
  guaranteed: Cents,
  overtime_after: HourCount,
  guaranteed_hours: HourCount,
  sick_days: Allowance = 0,  // These two are written only with a booking.
  vacation_days: Allowance = 0,
}

fn Deal.shared(self) -> Int { @solo + @second_child }

fn Deal.overtime(self) -> Int { @shared() + @premium }

fn money(cents: Int) -> Text { "${(cents / 100).with_commas()}.{(cents % 100).zero_pad(2)}" }

fn Deal.file(self) -> Text {
  """
    Solo rate: {money(@solo)}
    Shared rate: {money(@shared())}
    Overtime rate: {money(@overtime())}
    Guaranteed rate: {money(@guaranteed)}
    Overtime after: {@overtime_after}
    Guaranteed hours: {@guaranteed_hours}
    """
}

// The clocks change in the first two, and the others have a new year and a leap day.
const awkward_mondays: [Str; 4] = ["2027-03-08", "2027-11-01", "2026-12-28", "2028-02-28"]

// Half of the weeks are awkward, and the rest are from sixty years.
fn any_monday(edit rng: Rng) -> Date {
  if rng.below(2) == 0 { return date(awkward_mondays[rng.below(4)]) }
  after(date("2008-01-07"), 7 * rng.below(60 * 52))
}

// These are in the order that they sort, which ignores capitals.
const names: [Str; 5] = ["abara", "de Souza", "Levy", "Núñez", "Okafor-Wojciechowski"]

// A booking. Monday is day 1, and the times are minutes on the clock.
data Slot { first_day: Int, last_day: Int, start: Int, end: Int }

// A note of days off. `kind` is "holiday", "sick" or "vacation".
data Leave { kind: Text, first: Date, last: Date }

// `care` has the start and the end of each visit, in minutes since 1970.
data Family { name: Text, care: List<(Int, Int)>, slots: List<Slot> = [], leave: List<Leave> = [] }

// The visits start on the evening before the week, and may go on into the next.
fn schedule(visits: [Visit], monday: Date) -> List<(Int, Int)> {
  var placed = List<(Int, Int)>(), now = midnight(monday) - 300
  for visit in visits {
    if now > midnight(after(monday, 8)) { break }
    placed.push((now + visit.gap, now + visit.gap + visit.length))
    now += visit.gap + visit.length
  }

  placed
}

// Each visit has a style of its own, and the file may change clocks between visits.
fn styled_notes(family: Family, edit rng: Rng) -> List<Text> {
  var lines = List<Text>(), is_24_hour = false
  for (start, end) in family.care {
    if rng.below(4) == 0 {
      is_24_hour = not is_24_hour
      lines.push(if is_24_hour { "Clock: 24-hour" } else { "Clock: 12-hour" })
    }

    lines.push(Style.random(edit rng).visit(shown_at(start), shown_at(end), is_24_hour))
  }

  lines
}

// Each drop-off and each pickup has a line that stands by itself. Either may say "overnight".
fn single_notes(family: Family, edit rng: Rng) -> List<Text> {
  var lines = List<Text>()
  for (start, end) in family.care {
    style = Style.random(edit rng)
    for (action, shown) in [("in", shown_at(start)), ("out", shown_at(end))] {
      lines.push("{action} {style.date(shown.date)} {style.time(shown, false)}")
    }

    if shown_at(start).date != shown_at(end).date {
      lines[lines.size - 1 - rng.below(2)] += " overnight"
    }
  }

  lines
}

fn write_notes(file: Str, name: Str, lines: [Text]) {
  write_file(file, "Family: {name}\n{lines.join("\n")}")
}

// How many minutes had the first family, the second, both of them and either of them.
data Counts { a: Int, b: Int, both: Int, either: Int }

fn minutes_of(family: Family, from: Int, to: Int) -> Set<Int> {
  var minutes = Set<Int>()
  for (start, end) in family.care {
    for minute in max(start, from)..min(end, to) { minutes.add(minute) }
  }

  minutes
}

fn counts(first: Family, second: Family, from: Int, to: Int) -> Counts {
  a = minutes_of(first, from, to)
  b = minutes_of(second, from, to)
  Counts { a: a.size, b: b.size, both: a.intersection(b).size, either: a.union(b).size }
}

fn Counts.cells(self) -> List<Text> {
  [@both, @a - @both, @b - @both].map(minutes => length(60 * minutes))
}

fn length(seconds: Int) -> Text {
  half = if seconds % 60 == 30 { ".5" } else { "" }
  "{seconds / 3600}h {(seconds / 60 % 60).zero_pad(2)}{half}m"
}

fn day_name(day: Date) -> Text {
  "{weekdays[day.weekday() - 1][..3]} {months[day.month - 1][..3]} {day.day}"
}

// The first `text_columns` are aligned left, and the rest right.
fn columns(rows: [List<Text>], text_columns: Int) -> Text {
  var printed = ""
  for row in rows {
    var cells = List<Text>()
    for at, cell in row {
      width = rows.map(other => other.get(at)?.char_count() else 0).max() else 0
      gap = " ".repeat(width - cell.char_count())
      cells.push(if at < text_columns { cell + gap } else { gap + cell })
    }

    printed += "{cells.join("  ").trim_end()}\n"
  }

  printed
}

fn clock(minute: Int, from: Int, to: Int) -> Text {
  if minute <= from or minute >= to { return "midnight" }
  shown = shown_at(minute)
  half = if shown.hour < 12 { "am" } else { "pm" }
  "{(shown.hour + 11) % 12 + 1}:{shown.minute.zero_pad(2)}{half}"
}

fn visits_between(family: Family, from: Int, to: Int) -> List<Text> {
  family.care
    .filter(((start, end)) => start < to and end > from)
    .map(((start, end)) => "{clock(start, from, to)}-{clock(end, from, to)}")
}

fn day_rows(day: Date, a: Family, b: Family) -> List<List<Text>> {
  from = midnight(day)
  to = midnight(after(day, 1))
  left = visits_between(a, from, to)
  right = visits_between(b, from, to)
  var rows = List<List<Text>>()
  for at in 0..max(left.size, right.size) {
    rows.push([
      if at == 0 { day_name(day) } else { "" },
      left.get(at) else "",
      right.get(at) else "",
    ])
  }

  if not rows.is_empty() { rows[0] += counts(a, b, from, to).cells() }
  rows
}

fn modeled_days(
  deal: Deal,
  monday: Date,
  a: Family,
  b: Family,
  week: Counts,
  guaranteed: Int,
) -> Text {
  var rows: List<List<Text>> = [["Day", a.name, b.name, "Shared", "{a.name} solo", "{b.name} solo"]]
  for day in monday.through(after(monday, 6)) { rows += day_rows(day, a, b) }
  total: List<Text> = ["Total", "", ""]
  rows.push(total + week.cells())
  columns(rows, 3)
    + "Worked {length(60 * week.either)}, with {length(60 * guaranteed)} guaranteed"
    + " and overtime after {deal.overtime_after}h 00m.\n"
}

fn price(seconds: Int, cents_an_hour: Int) -> Int {
  exact = seconds * cents_an_hour
  exact / 3600 + if exact % 3600 >= 1800 { 1 } else { 0 }
}

// The seconds of overtime in a week of this many minutes.
fn over(minutes: Int, deal: Deal) -> Int { 60 * max(minutes - deal.overtime_after * 60, 0) }

// A family's overtime is the average of what its solo hours add when they're counted before the
// other family's, and what they add when they're counted after.
fn own_overtime(deal: Deal, week: Counts, mine: Int, theirs: Int) -> Int {
  counted_first = over(mine, deal) - over(week.both, deal)
  counted_last = over(week.either, deal) - over(theirs, deal)
  (counted_first + counted_last) / 2
}

data Item { label: Text, payer: Text, seconds: Int, rate: Int }

fn item(label: Str, payer: Str, seconds: Int, rate: Int) -> Item {
  Item { label, payer, seconds, rate }
}

fn Item.cents(self) -> Int { price(@seconds, @rate) }

fn pay_items(deal: Deal, a: Str, b: Str, week: Counts, guaranteed: Int) -> List<Item> {
  a_over = own_overtime(deal, week, week.a, week.b)
  b_over = own_overtime(deal, week, week.b, week.a)
  unworked = 60 * max(guaranteed - week.either, 0)
  [
    item("Shared", "both", 60 * week.both - over(week.both, deal), deal.shared()),
    item("Solo", a, 60 * (week.a - week.both) - a_over, deal.solo),
    item("Solo", b, 60 * (week.b - week.both) - b_over, deal.solo),
    item("Overtime", "both", over(week.both, deal), deal.overtime()),
    item("Overtime", a, a_over, deal.overtime()),
    item("Overtime", b, b_over, deal.overtime()),
    item("Guaranteed, not worked", "both", unworked, deal.guaranteed),
  ]
}

fn modeled_pay(items: [Item]) -> Text {
  var rows: List<List<Text>> = [["Pay", "Paid by", "Time", "Rate", "Amount"]]
  for paid in items.filter(paid => paid.seconds > 0) {
    rows.push([paid.label, paid.payer, length(paid.seconds), money(paid.rate), money(paid.cents())])
  }

  rows.push(["Nanny's pay", "", "", "", money(items.sum(paid => paid.cents()))])
  columns(rows, 2)
}

fn cause(seconds: Int, reason: Str) -> Text {
  if seconds == 0 { "" } else { "{length(seconds)} of overtime came from {reason}.\n" }
}

fn modeled_causes(deal: Deal, a: Str, b: Str, week: Counts) -> Text {
  shared = over(week.both, deal)
  together = over(week.either, deal) - over(week.a, deal) - over(week.b, deal) + shared
  cause(shared, "the shared hours, so each pays half")
    + cause(over(week.a, deal) - shared, "{a}'s solo hours")
    + cause(over(week.b, deal) - shared, "{b}'s solo hours")
    + cause(together, "both families' solo hours together, so each takes half")
}

fn cents_from(items: [Item], payer: Str) -> Int {
  items.filter(paid => paid.payer == payer).sum(paid => paid.cents())
}

fn modeled_shares(items: [Item], a: Str, b: Str) -> Text {
  common = cents_from(items, "both")
  (a_half, b_half) = ((common + 1) / 2, common / 2)
  rows: List<List<Text>> = [
    ["Shares", a, b],
    ["Half of {money(common)}", money(a_half), money(b_half)],
    ["Own hours", money(cents_from(items, a)), money(cents_from(items, b))],
    ["Owes", money(a_half + cents_from(items, a)), money(b_half + cents_from(items, b))],
  ]
  columns(rows, 1)
}

fn modeled_remarks(family: Family, from: Int, to: Int) -> Text {
  inside = visits_between(family, from, to).size
  outside = family.care.size - inside
  stretches = if outside == 1 { "1 stretch" } else { "{outside} stretches" }
  var said = ""
  if inside == 0 { said += "{family.name}'s notes have no care in this week.\n" }
  if outside > 0 {
    said += "Not paid here: {family.name}'s {stretches} outside this week.\n"
  }

  said
}

fn is_noted(a: Family, b: Family, kind: Str, day: Date) -> Bool {
  (a.leave + b.leave).any(leave => leave.kind == kind and leave.first <= day <= leave.last)
}

// Each day off has the words that mark it, and `left` has the allowances that are unused.
data Ledger { marks: Map<Date, Text>, left: Map<Text, Int> }

// Goes through the days in order, from the start of the Monday's year to the Sunday.
fn ledger(deal: Deal, monday: Date, a: Family, b: Family) -> Ledger {
  var marks = Map<Date, Text>(), left = Map<Text, Int>()
  for day in date("{monday.year}-01-01").through(after(monday, 6)) {
    if day.month == 1 and day.day == 1 {
      left["sick"] = deal.sick_days
      left["vacation"] = deal.vacation_days
    }

    kind =
      ["holiday", "sick", "vacation"].first_where(kind => is_noted(a, b, kind, day)) else continue
    marks[day] = kind
    if (a.slots + b.slots).any(slot => slot.first_day <= day.weekday() <= slot.last_day) {
      edit days = left.get(kind) else continue
      if days > 0 { days -= 1 } else { marks[day] = "{kind}, unpaid" }
    }
  }

  Ledger { marks, left }
}

fn is_booked(family: Family, minute: Int) -> Bool {
  shown = shown_at(minute)
  family.slots.any(
    slot => slot.first_day <= shown.date.weekday() <= slot.last_day
      and slot.start <= 60 * shown.hour + shown.minute < slot.end
  )
}

// Returns the minutes that the family booked on the week's unpaid days, or else on its others.
fn booked(family: Family, monday: Date, days: Ledger, on_unpaid: Bool) -> List<(Int, Int)> {
  var minutes = List<(Int, Int)>()
  if family.slots.is_empty() { return minutes }

  for minute in midnight(monday)..midnight(after(monday, 7)) {
    is_unpaid = days.marks.get(shown_at(minute).date) is some(mark) and mark.ends_with("unpaid")
    if is_booked(family, minute) and is_unpaid == on_unpaid { minutes.push((minute, minute + 1)) }
  }

  minutes
}

// Returns the time that the family booked in this week and the one before, unless it lapsed.
fn two_weeks_booked(
  family: Family,
  deal: Deal,
  monday: Date,
  a: Family,
  b: Family,
) -> List<(Int, Int)> {
  [after(monday, -7), monday].flat_map(
    first => booked(family, first, ledger(deal, first, a, b), on_unpaid: false)
  )
}

// Returns each short visit as if it had lasted the minimum. Care and booked time that meet are one
// visit, which is a call-out only if some of it wasn't booked.
fn lengthened(care: [(Int, Int)], booked_time: [(Int, Int)], minimum: Int) -> List<(Int, Int)> {
  var visits = List<(Int, Int)>()
  for (start, end) in (care + booked_time).sorted() {
    if visits.last() is some(last) and start <= last.1 {
      visits[visits.size - 1] = (last.0, max(last.1, end))
    } else {
      visits.push((start, end))
    }
  }

  visits
    .filter(((start, end)) => end - start < minimum)
    .filter(
      ((start, end)) => booked_time.count(((minute, _)) => start <= minute < end) < end - start
    )
    .map(((start, _)) => (start, start + minimum))
}

// Returns the family with its billed time in place of its care, and the line on what was added.
fn as_billed(
  family: Family,
  booked_time: [(Int, Int)],
  minimum: Int?,
  monday: Date,
) -> (Family, Text) {
  (from, to) = (midnight(monday), midnight(after(monday, 7)))
  plain = Family { ..family, care: family.care + booked_time }
  least = minimum else return (plain, "")
  billed = Family { ..family, care: plain.care + lengthened(family.care, booked_time, least) }
  added = minutes_of(billed, from, to).size - minutes_of(plain, from, to).size
  (billed, if added == 0 { "" } else { "{family.name}'s short visits add {length(60 * added)}.\n" })
}

// These families have their billed time in place of their care.
fn modeled_billing(
  monday: Date,
  a: Family,
  b: Family,
  week: Counts,
  days: Ledger,
  minimum: Int?,
) -> Text {
  has_bookings = not (a.slots + b.slots).is_empty()
  if not has_bookings and minimum is none { return "" }

  var rows: List<List<Text>> = [["Billed", "Day off", "Shared", "{a.name} solo", "{b.name} solo"]]
  for day in monday.through(after(monday, 6)) {
    counted = counts(a, b, midnight(day), midnight(after(day, 1)))
    row: List<Text> = [day_name(day), days.marks.get(day) else ""]
    if counted.either > 0 or days.marks.has(day) { rows.push(row + counted.cells()) }
  }

  total: List<Text> = ["Total", ""]
  rows.push(total + week.cells())
  if not has_bookings { return columns(rows, 2) }

  left = days.left.map((kind, count) => "{count} {kind}").join(", ")
  columns(rows, 2) + "Paid days left in {after(monday, 6).year}: {left}.\n"
}

// a is the family whose name sorts first. `minimum` is in minutes.
fn modeled_statement(deal: Deal, monday: Date, a: Family, b: Family, minimum: Int? = none) -> Text {
  sunday = after(monday, 6)
  from = midnight(monday)
  to = midnight(after(monday, 7))
  days = ledger(deal, monday, a, b)
  (a_billed, a_added) = as_billed(a, two_weeks_booked(a, deal, monday, a, b), minimum, monday)
  (b_billed, b_added) = as_billed(b, two_weeks_booked(b, deal, monday, a, b), minimum, monday)
  lapsed =
    Set.of(booked(a, monday, days, on_unpaid: true) + booked(b, monday, days, on_unpaid: true))
  guaranteed = max(60 * deal.guaranteed_hours - lapsed.size, 0)
  week = counts(a_billed, b_billed, from, to)
  items = pay_items(deal, a.name, b.name, week, guaranteed)
  sections = [
    "Nanny's statement, {day_name(monday)} to {day_name(sunday)}, {sunday.year}\n",
    modeled_days(deal, monday, a, b, counts(a, b, from, to), guaranteed),
    modeled_billing(monday, a_billed, b_billed, week, days, minimum) + a_added + b_added,
    modeled_pay(items),
    modeled_causes(deal, a.name, b.name, week),
    modeled_shares(items, a.name, b.name),
    modeled_remarks(a, from, to) + modeled_remarks(b, from, to),
  ]
  sections.filter(section => section != "").join("\n")
}

fn run_week(deal: Deal, monday: Date, edit rng: Rng, bookings: Str = "") -> CommandResult {
  write_file("terms", deal.file() + bookings)
  files = if rng.below(2) == 0 { "a b" } else { "b a" }
  run_command("terms {files} --week {after(monday, rng.below(7))}")
}

fn check_week(deal: Deal, monday: Date, a_visits: [Visit], b_visits: [Visit], edit rng: Rng) {
  first_name = rng.below(names.size - 1)
  second_name = first_name + 1 + rng.below(names.size - 1 - first_name)
  a = Family { name: names[first_name], care: schedule(a_visits, monday) }
  b = Family { name: names[second_name], care: schedule(b_visits, monday) }
  write_notes("a", a.name, styled_notes(a, edit rng))
  write_notes("b", b.name, styled_notes(b, edit rng))
  expect run_week(deal, monday, edit rng)
    == CommandResult { stdout: modeled_statement(deal, monday, a, b) }

  // With the names swapped, and the newest notes first.
  write_notes("a", b.name, single_notes(a, edit rng).reversed())
  write_notes("b", a.name, single_notes(b, edit rng).reversed())
  swapped =
    modeled_statement(deal, monday, Family { ..a, care: b.care }, Family { ..b, care: a.care })
  expect run_week(deal, monday, edit rng) == CommandResult { stdout: swapped }
}

test "the statement matches a plain model's" (deal: Deal, a: List<Visit>, b: List<Visit>, seed: u64)
    with scenarios {
  set_time_limit(120s)
  scenarios.run(main.main, autostart: false, () => {
    var rng = random.new(seed)
    monday = any_monday(edit rng)
    check_week(deal, monday, a, b, edit rng)
  })
}

// Generated lists are seldom long enough to reach Sunday, which is when the clocks change.
test "a full week's statement matches the model's" with scenarios {
  set_time_limit(120s)
  monday = date(each(awkward_mondays))
  overtime_after = each(10, 30, 50)
  longest = each(300, 900)
  deal = Deal {
    solo: 2401,
    second_child: 852,
    premium: 1627,
    guaranteed: 3007,
    overtime_after,
    guaranteed_hours: 50,
  }

  scenarios.run(main.main, autostart: false, () => {
    var rng = random.new(u64(monday.day_number() + overtime_after + longest))
    a = List.filled_by(40, _ => Visit {
      gap: rng.below(2) * rng.below(1500),
      length: 1 + rng.below(longest),
    })

    b = List.filled_by(40, _ => Visit { gap: rng.below(1500), length: 1 + rng.below(longest) })
    check_week(deal, monday, a, b, edit rng)
  })
}

test "leaving out any one note stops the pay" (deal: Deal, visits: List<Visit>, seed: u64)
    with scenarios {
  var rng = random.new(seed)
  monday = any_monday(edit rng)
  family = Family { name: "A", care: schedule(visits, monday) }
  begun = family.care.count(((start, _)) => start < midnight(after(monday, 7)))
  if begun == 0 { return }

  // The drop-off of a visit is left out, and then its pickup.
  lines = single_notes(family, edit rng)
  visit = rng.below(begun)
  scenarios.run(main.main, autostart: false, () => {
    write_notes("b", "B", [])
    for left_out in [2 * visit, 2 * visit + 1] {
      write_notes("a", "A", lines[..left_out] + lines[left_out + 1..])
      run = run_week(deal, monday, edit rng)
      expect run.exit_code == 1 and run.stdout == ""

      // The other end of the visit has moved up to this line, or was there already.
      expect run.stderr.starts_with("a:{2 * visit + 2}: When was the")
    }
  })
}

// The visits run on for about five years, with gaps of any length up to five months.
fn years_of_care(edit rng: Rng) -> List<(Int, Int)> {
  var care = List<(Int, Int)>(), day = after(date("2009-01-01"), rng.below(50 * 365))
  for _ in 0..20 {
    start = midnight(day) + rng.below(23 * 60)
    end = start + 1 + rng.below(900)
    care.push((start, end))
    gap = if rng.below(4) == 0 { five_months } else { 1 + rng.below(five_months) }
    day = after(shown_at(end).date, gap)
  }

  care
}

// The first visit has its year, and few of the others do.
fn notes_with_few_years(family: Family, edit rng: Rng) -> List<Text> {
  var lines = List<Text>()
  for (start, end) in family.care {
    has_year = lines.is_empty() or rng.below(10) == 0
    forms = Part.date.forms().filter(form => form.contains("<yy") == has_year)
    var style = Style.random(edit rng)
    style.forms[:date] = forms[rng.below(forms.size)]
    lines.push(style.visit(shown_at(start), shown_at(end), false))
  }

  lines
}

test "a file that's kept for years pays each week its own care" (deal: Deal, seed: u64)
    with scenarios {
  set_time_limit(120s)
  var rng = random.new(seed)
  a = Family { name: "A", care: years_of_care(edit rng) }
  b = Family { name: "B", care: [] }
  scenarios.run(main.main, autostart: false, () => {
    write_notes("a", a.name, notes_with_few_years(a, edit rng))
    write_notes("b", b.name, [])

    // A visit belongs to its own week, and not to the same week of another year.
    for (start, _) in [a.care[rng.below(a.care.size)], a.care[a.care.size - 1]] {
      for days in [-365, 0, 365] {
        monday = after(shown_at(start).date, days).monday()
        expect run_week(deal, monday, edit rng)
          == CommandResult { stdout: modeled_statement(deal, monday, a, b) }
      }
    }
  })
}

// Some bookings begin in the small hours, when the clocks change.
fn any_slot(edit rng: Rng) -> Slot {
  first_day = 1 + rng.below(7)
  start = rng.below(if rng.below(3) == 0 { 180 } else { 1439 })
  Slot {
    first_day,
    last_day: first_day + rng.below(8 - first_day),
    start,
    end: start + 1 + rng.below(1439 - start),
  }
}

// Most days off are near the week, and the rest are up to a year either side of it.
fn any_leave(monday: Date, edit rng: Rng) -> Leave {
  first = after(monday, if rng.below(4) == 0 { rng.below(730) - 365 } else { rng.below(21) - 10 })
  last = after(first, rng.below([1, 5, 60][rng.below(3)]))
  Leave { kind: ["holiday", "sick", "vacation"][rng.below(3)], first, last }
}

fn booking_lines(family: Family) -> Text {
  var lines = ""
  for slot in family.slots {
    days = [slot.first_day, slot.last_day].map(day => weekdays[day - 1][..3]).join("-")
    times =
      [slot.start, slot.end].map(at => clock(midnight(date("2027-01-04")) + at, 0, Int.max_value()))
    lines += "\nBooked: {days} {times.join("-")} for {family.name.upper_ascii()}"
  }

  lines
}

// These come last in a file, and a range's first date has its year, since they're in no order.
fn leave_lines(family: Family, edit rng: Rng) -> List<Text> {
  var lines = List<Text>()
  for leave in family.leave {
    last = Style.random(edit rng).date(leave.last)
    rest = if leave.last == leave.first { "" } else { "{[" - ", "–", " to "][rng.below(3)]}{last}" }
    lines.push(
      "{leave.first}{rest} {if leave.kind == "holiday" { "" } else { "nanny " }}{leave.kind}"
    )
  }

  lines
}

fn run_booked(
  deal: Deal,
  monday: Date,
  a: Family,
  b: Family,
  edit rng: Rng,
  more_terms: Str = "",
) -> CommandResult {
  write_notes("a", a.name, styled_notes(a, edit rng) + leave_lines(a, edit rng))
  write_notes("b", b.name, styled_notes(b, edit rng) + leave_lines(b, edit rng))
  allowances = "\nSick days: {deal.sick_days}\nVacation days: {deal.vacation_days}"
  bookings = booking_lines(a) + booking_lines(b)
  run_week(
    deal,
    monday,
    edit rng,
    (if bookings == "" { "" } else { bookings + allowances }) + more_terms,
  )
}

// Leaves out the family's drop-offs on sick or vacation days, and its sick days in a vacation.
fn without_clashes(family: Family, a: Family, b: Family) -> Family {
  care = family.care.filter(((start, _)) => {
    day = shown_at(start).date
    is_noted(a, b, "holiday", day)
      or not (is_noted(a, b, "sick", day) or is_noted(a, b, "vacation", day))
  })

  leave = family.leave.filter(
    leave => leave.kind != "sick"
      or leave.first.through(leave.last)
        .all(day => is_noted(a, b, "holiday", day) or not is_noted(a, b, "vacation", day))
  )
  Family { ..family, care, leave }
}

fn any_family(name: Str, monday: Date, least_slots: Int, edit rng: Rng) -> Family {
  visits =
    List.filled_by(rng.below(12), _ => Visit { gap: rng.below(1500), length: 1 + rng.below(900) })
  Family {
    name,
    care: schedule(visits, monday),
    slots: List.filled_by(least_slots + rng.below(4), _ => any_slot(edit rng)),
    leave: List.filled_by(rng.below(5), _ => any_leave(monday, edit rng)),
  }
}

test "a week with bookings and days off matches the model's" (deal: Deal, seed: u64)
    with scenarios {
  set_time_limit(120s)
  var rng = random.new(seed)
  monday = any_monday(edit rng)
  a_noted = any_family("de Souza", monday, 1, edit rng)
  b_noted = any_family("Núñez", monday, 0, edit rng)
  a = without_clashes(a_noted, a_noted, b_noted)
  b = without_clashes(b_noted, a_noted, b_noted)
  scenarios.run(main.main, autostart: false, () => {
    if (a, b) != (a_noted, b_noted) {
      asked = run_booked(deal, monday, a_noted, b_noted, edit rng)
      expect asked.exit_code == 1 and asked.stdout == "" and asked.stderr.contains("day off")
    }

    // The second pair has the names swapped, in the notes and the bookings.
    for (first, second) in [(a, b), (Family { ..b, name: a.name }, Family { ..a, name: b.name })] {
      expect run_booked(deal, monday, first, second, edit rng)
        == CommandResult { stdout: modeled_statement(deal, monday, first, second) }
    }
  })
}

// The times are on the hour or the half hour, so visits often meet each other and the bookings.
// They run from the Sunday morning before the week to the Monday after it.
fn family_with_short_visits(name: Str, monday: Date, slot_count: Int, edit rng: Rng) -> Family {
  var care = List<(Int, Int)>(), now = midnight(monday) - 900
  while now < midnight(after(monday, 7)) {
    start = now + 30 * rng.below([1, 4, 60][rng.below(3)])
    now = start + 30 * (1 + rng.below([3, 20][rng.below(2)]))
    care.push((start, now))
  }

  slots = List.filled_by(slot_count, _ => {
    half_hour = rng.below(47)
    Slot {
      first_day: 1 + rng.below(7),
      last_day: 7,
      start: 30 * half_hour,
      end: 30 * min(half_hour + 1 + rng.below(10), 47),
    }
  })

  Family { name, care, slots }
}

type Minimum = Int where 1 <= it <= 12 * 20  // in twentieths of an hour, so three minutes each

fn minimum_line(twentieths: Minimum) -> Text {
  "\nMinimum visit: {twentieths / 20}.{(twentieths % 20 * 5).zero_pad(2)} hours"
}

test "a week with a minimum visit matches the model's" (deal: Deal, minimum: Minimum, seed: u64)
    with scenarios {
  set_time_limit(120s)
  var rng = random.new(seed)
  monday = any_monday(edit rng)
  slot_count = rng.below(4)
  var a_noted = family_with_short_visits("de Souza", monday, slot_count, edit rng)
  b_noted = family_with_short_visits("Núñez", monday, rng.below(slot_count + 1), edit rng)
  if slot_count > 0 {
    a_noted.leave = List.filled_by(rng.below(3), _ => any_leave(monday, edit rng))
  }

  a = without_clashes(a_noted, a_noted, b_noted)
  b = without_clashes(b_noted, a_noted, b_noted)
  scenarios.run(main.main, autostart: false, () => {
    for (first, second) in [(a, b), (Family { ..b, name: a.name }, Family { ..a, name: b.name })] {
      expect run_booked(deal, monday, first, second, edit rng, minimum_line(minimum))
        == CommandResult { stdout: modeled_statement(deal, monday, first, second, 3 * minimum) }
    }
  })
}

// Leaves out all of the care that's in the family's booked hours.
fn home_when_booked(family: Family) -> Family {
  var care = List<(Int, Int)>()
  for (start, end) in family.care {
    for minute in start..end {
      if is_booked(family, minute) { continue }

      if minute > start and care.last()?.1 == minute {
        care[care.size - 1].1 = minute + 1
      } else {
        care.push((minute, minute + 1))
      }
    }
  }

  Family { ..family, care }
}

// Returns the statement's paragraphs from the "Billed" table to the shares.
fn bills(run: CommandResult) -> List<Text> {
  expect run.exit_code == 0
  var parts: List<Text> = run.stdout.split_text("\n\n").map(part => part.trim())
  while not parts[parts.size - 1].starts_with("Shares") { _ = parts.pop() }
  parts[2..]
}

test "with a minimum too, coming in booked hours changes no bill" (
  deal: Deal,
  minimum: Minimum,
  seed: u64,
) with scenarios {
  set_time_limit(120s)
  var rng = random.new(seed)
  monday = any_monday(edit rng)
  a = family_with_short_visits("A", monday, 3, edit rng)
  b = family_with_short_visits("B", monday, 2, edit rng)
  line = minimum_line(minimum)
  scenarios.run(main.main, autostart: false, () => {
    came = run_booked(deal, monday, a, b, edit rng, line)
    stayed_home = run_booked(deal, monday, home_when_booked(a), home_when_booked(b), edit rng, line)
    expect bills(came) == bills(stayed_home)
  })
}
