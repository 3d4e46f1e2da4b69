// A plain model of the statement, which generated_weeks.tests compares with the real one. It calls
// none of the program's code.
import time { Date }
import ./helpers { after, date }
import ./new_york { midnight, shown_at }
import ./writing { months, weekdays }

type Cents = Int where 0 <= it <= 6000
type HourCount = Int where 0 <= it <= 50
type Allowance = Int where 0 <= it <= 12

pub data Deal {
  solo: Cents,
  second_child: Cents,  // This is what the shared rate adds to the solo rate.
  premium: Cents,
  guaranteed: Cents,
  overtime_after: HourCount,
  guaranteed_hours: HourCount,
  sick_days: Allowance = 0,  // These two are written only with a booking.
  vacation_days: Allowance = 0,
}

pub fn Deal.shared(self) -> Int { @solo + @second_child }

pub fn Deal.overtime(self) -> Int { @shared() + @premium }

// A booking. Monday is day 1, and the times are minutes on the clock.
pub data Slot { first_day: Int, last_day: Int, start: Int, end: Int }

// A note of days off. `kind` is "holiday", "sick" or "vacation".
pub data Leave { kind: Text, first: Date, last: Date }

// `care` has the start and the end of each visit, in minutes since 1970.
pub data Family {
  name: Text,
  care: List<(Int, Int)>,
  slots: List<Slot> = [],
  leave: List<Leave> = [],
}

// a is the family whose name sorts first. `minimum` is in minutes.
pub fn modeled_statement(
  deal: Deal,
  monday: Date,
  a: Family,
  b: Family,
  minimum: Int? = none,
) -> Text {
  sunday = after(monday, 6)
  from = midnight(monday)
  to = midnight(after(monday, 7))
  days = ledger(deal, monday, a, b)
  (a_billed, a_added) = as_billed(a, two_weeks_booked(a, deal, monday, a, b), minimum, monday)
  (b_billed, b_added) = as_billed(b, two_weeks_booked(b, deal, monday, a, b), minimum, monday)
  lapsed =
    Set.of(booked(a, monday, days, on_unpaid: true) + booked(b, monday, days, on_unpaid: true))
  guaranteed = max(60 * deal.guaranteed_hours - lapsed.size, 0)
  week = counts(a_billed, b_billed, from, to)
  items = pay_items(deal, a.name, b.name, week, guaranteed)
  sections = [
    "Nanny's statement, {day_name(monday)} to {day_name(sunday)}, {sunday.year}\n",
    modeled_days(deal, monday, a, b, counts(a, b, from, to), guaranteed),
    modeled_billing(monday, a_billed, b_billed, week, days, minimum) + a_added + b_added,
    modeled_pay(items),
    modeled_causes(deal, a.name, b.name, week),
    modeled_shares(items, a.name, b.name),
    modeled_remarks(a, from, to) + modeled_remarks(b, from, to),
  ]
  sections.filter(section => section != "").join("\n")
}

// How many minutes had the first family, the second, both of them and either of them.
data Counts { a: Int, b: Int, both: Int, either: Int }

fn minutes_of(family: Family, from: Int, to: Int) -> Set<Int> {
  var minutes = Set<Int>()
  for (start, end) in family.care {
    for minute in max(start, from)..min(end, to) { minutes.add(minute) }
  }

  minutes
}

fn counts(first: Family, second: Family, from: Int, to: Int) -> Counts {
  a = minutes_of(first, from, to)
  b = minutes_of(second, from, to)
  Counts { a: a.size, b: b.size, both: a.intersection(b).size, either: a.union(b).size }
}

fn Counts.cells(self) -> List<Text> {
  [@both, @a - @both, @b - @both].map(minutes => length(60 * minutes))
}

pub fn money(cents: Int) -> Text { "${(cents / 100).with_commas()}.{(cents % 100).zero_pad(2)}" }

fn length(seconds: Int) -> Text {
  half = if seconds % 60 == 30 { ".5" } else { "" }
  "{seconds / 3600}h {(seconds / 60 % 60).zero_pad(2)}{half}m"
}

fn day_name(day: Date) -> Text {
  "{weekdays[day.weekday() - 1][..3]} {months[day.month - 1][..3]} {day.day}"
}

// The first `text_columns` are aligned left, and the rest right.
fn columns(rows: [List<Text>], text_columns: Int) -> Text {
  var printed = ""
  for row in rows {
    var cells = List<Text>()
    for at, cell in row {
      width = rows.map(other => other.get(at)?.char_count() else 0).max() else 0
      gap = " ".repeat(width - cell.char_count())
      cells.push(if at < text_columns { cell + gap } else { gap + cell })
    }

    printed += "{cells.join("  ").trim_end()}\n"
  }

  printed
}

pub fn clock(minute: Int, from: Int, to: Int) -> Text {
  if minute <= from or minute >= to { return "midnight" }
  shown = shown_at(minute)
  half = if shown.hour < 12 { "am" } else { "pm" }
  "{(shown.hour + 11) % 12 + 1}:{shown.minute.zero_pad(2)}{half}"
}

fn visits_between(family: Family, from: Int, to: Int) -> List<Text> {
  family.care
    .filter(((start, end)) => start < to and end > from)
    .map(((start, end)) => "{clock(start, from, to)}-{clock(end, from, to)}")
}

fn day_rows(day: Date, a: Family, b: Family) -> List<List<Text>> {
  from = midnight(day)
  to = midnight(after(day, 1))
  left = visits_between(a, from, to)
  right = visits_between(b, from, to)
  var rows = List<List<Text>>()
  for at in 0..max(left.size, right.size) {
    rows.push([
      if at == 0 { day_name(day) } else { "" },
      left.get(at) else "",
      right.get(at) else "",
    ])
  }

  if not rows.is_empty() { rows[0] += counts(a, b, from, to).cells() }
  rows
}

fn modeled_days(
  deal: Deal,
  monday: Date,
  a: Family,
  b: Family,
  week: Counts,
  guaranteed: Int,
) -> Text {
  var rows: List<List<Text>> = [["Day", a.name, b.name, "Shared", "{a.name} solo", "{b.name} solo"]]
  for day in monday.through(after(monday, 6)) { rows += day_rows(day, a, b) }
  total: List<Text> = ["Total", "", ""]
  rows.push(total + week.cells())
  columns(rows, 3)
    + "Worked {length(60 * week.either)}, with {length(60 * guaranteed)} guaranteed"
    + " and overtime after {deal.overtime_after}h 00m.\n"
}

fn price(seconds: Int, cents_an_hour: Int) -> Int {
  exact = seconds * cents_an_hour
  exact / 3600 + if exact % 3600 >= 1800 { 1 } else { 0 }
}

// The seconds of overtime in a week of this many minutes.
fn over(minutes: Int, deal: Deal) -> Int { 60 * max(minutes - deal.overtime_after * 60, 0) }

// A family's overtime is the average of what its solo hours add when they're counted before the
// other family's, and what they add when they're counted after.
fn own_overtime(deal: Deal, week: Counts, mine: Int, theirs: Int) -> Int {
  counted_first = over(mine, deal) - over(week.both, deal)
  counted_last = over(week.either, deal) - over(theirs, deal)
  (counted_first + counted_last) / 2
}

data Item { label: Text, payer: Text, seconds: Int, rate: Int }

fn item(label: Str, payer: Str, seconds: Int, rate: Int) -> Item {
  Item { label, payer, seconds, rate }
}

fn Item.cents(self) -> Int { price(@seconds, @rate) }

fn pay_items(deal: Deal, a: Str, b: Str, week: Counts, guaranteed: Int) -> List<Item> {
  a_over = own_overtime(deal, week, week.a, week.b)
  b_over = own_overtime(deal, week, week.b, week.a)
  unworked = 60 * max(guaranteed - week.either, 0)
  [
    item("Shared", "both", 60 * week.both - over(week.both, deal), deal.shared()),
    item("Solo", a, 60 * (week.a - week.both) - a_over, deal.solo),
    item("Solo", b, 60 * (week.b - week.both) - b_over, deal.solo),
    item("Overtime", "both", over(week.both, deal), deal.overtime()),
    item("Overtime", a, a_over, deal.overtime()),
    item("Overtime", b, b_over, deal.overtime()),
    item("Guaranteed, not worked", "both", unworked, deal.guaranteed),
  ]
}

fn modeled_pay(items: [Item]) -> Text {
  var rows: List<List<Text>> = [["Pay", "Paid by", "Time", "Rate", "Amount"]]
  for paid in items.filter(paid => paid.seconds > 0) {
    rows.push([paid.label, paid.payer, length(paid.seconds), money(paid.rate), money(paid.cents())])
  }

  rows.push(["Nanny's pay", "", "", "", money(items.sum(paid => paid.cents()))])
  columns(rows, 2)
}

fn cause(seconds: Int, reason: Str) -> Text {
  if seconds == 0 { "" } else { "{length(seconds)} of overtime came from {reason}.\n" }
}

fn modeled_causes(deal: Deal, a: Str, b: Str, week: Counts) -> Text {
  shared = over(week.both, deal)
  together = over(week.either, deal) - over(week.a, deal) - over(week.b, deal) + shared
  cause(shared, "the shared hours, so each pays half")
    + cause(over(week.a, deal) - shared, "{a}'s solo hours")
    + cause(over(week.b, deal) - shared, "{b}'s solo hours")
    + cause(together, "both families' solo hours together, so each takes half")
}

fn cents_from(items: [Item], payer: Str) -> Int {
  items.filter(paid => paid.payer == payer).sum(paid => paid.cents())
}

fn modeled_shares(items: [Item], a: Str, b: Str) -> Text {
  common = cents_from(items, "both")
  (a_half, b_half) = ((common + 1) / 2, common / 2)
  rows: List<List<Text>> = [
    ["Shares", a, b],
    ["Half of {money(common)}", money(a_half), money(b_half)],
    ["Own hours", money(cents_from(items, a)), money(cents_from(items, b))],
    ["Owes", money(a_half + cents_from(items, a)), money(b_half + cents_from(items, b))],
  ]
  columns(rows, 1)
}

fn modeled_remarks(family: Family, from: Int, to: Int) -> Text {
  inside = visits_between(family, from, to).size
  outside = family.care.size - inside
  stretches = if outside == 1 { "1 stretch" } else { "{outside} stretches" }
  var said = ""
  if inside == 0 { said += "{family.name}'s notes have no care in this week.\n" }
  if outside > 0 {
    said += "Not paid here: {family.name}'s {stretches} outside this week.\n"
  }

  said
}

pub fn is_noted(a: Family, b: Family, kind: Str, day: Date) -> Bool {
  (a.leave + b.leave).any(leave => leave.kind == kind and leave.first <= day <= leave.last)
}

// Each day off has the words that mark it, and `left` has the allowances that are unused.
data Ledger { marks: Map<Date, Text>, left: Map<Text, Int> }

// Goes through the days in order, from the start of the Monday's year to the Sunday.
fn ledger(deal: Deal, monday: Date, a: Family, b: Family) -> Ledger {
  var marks = Map<Date, Text>(), left = Map<Text, Int>()
  for day in date("{monday.year}-01-01").through(after(monday, 6)) {
    if day.month == 1 and day.day == 1 {
      left["sick"] = deal.sick_days
      left["vacation"] = deal.vacation_days
    }

    kind =
      ["holiday", "sick", "vacation"].first_where(kind => is_noted(a, b, kind, day)) else continue
    marks[day] = kind
    if (a.slots + b.slots).any(slot => slot.first_day <= day.weekday() <= slot.last_day) {
      edit days = left.get(kind) else continue
      if days > 0 { days -= 1 } else { marks[day] = "{kind}, unpaid" }
    }
  }

  Ledger { marks, left }
}

pub fn is_booked(family: Family, minute: Int) -> Bool {
  shown = shown_at(minute)
  family.slots.any(
    slot => slot.first_day <= shown.date.weekday() <= slot.last_day
      and slot.start <= 60 * shown.hour + shown.minute < slot.end
  )
}

// Returns the minutes that the family booked on the week's unpaid days, or else on its others.
fn booked(family: Family, monday: Date, days: Ledger, on_unpaid: Bool) -> List<(Int, Int)> {
  var minutes = List<(Int, Int)>()
  if family.slots.is_empty() { return minutes }

  for minute in midnight(monday)..midnight(after(monday, 7)) {
    is_unpaid = days.marks.get(shown_at(minute).date) is some(mark) and mark.ends_with("unpaid")
    if is_booked(family, minute) and is_unpaid == on_unpaid { minutes.push((minute, minute + 1)) }
  }

  minutes
}

// Returns the time that the family booked in this week and the one before, unless it lapsed.
fn two_weeks_booked(
  family: Family,
  deal: Deal,
  monday: Date,
  a: Family,
  b: Family,
) -> List<(Int, Int)> {
  [after(monday, -7), monday].flat_map(
    first => booked(family, first, ledger(deal, first, a, b), on_unpaid: false)
  )
}

// Returns each short visit as if it had lasted the minimum. Care and booked time that meet are one
// visit, which is a call-out only if some of it wasn't booked.
fn lengthened(care: [(Int, Int)], booked_time: [(Int, Int)], minimum: Int) -> List<(Int, Int)> {
  var visits = List<(Int, Int)>()
  for (start, end) in (care + booked_time).sorted() {
    if visits.last() is some(last) and start <= last.1 {
      visits[visits.size - 1] = (last.0, max(last.1, end))
    } else {
      visits.push((start, end))
    }
  }

  visits
    .filter(((start, end)) => end - start < minimum)
    .filter(
      ((start, end)) => booked_time.count(((minute, _)) => start <= minute < end) < end - start
    )
    .map(((start, _)) => (start, start + minimum))
}

// Returns the family with its billed time in place of its care, and the line on what was added.
fn as_billed(
  family: Family,
  booked_time: [(Int, Int)],
  minimum: Int?,
  monday: Date,
) -> (Family, Text) {
  (from, to) = (midnight(monday), midnight(after(monday, 7)))
  plain = Family { ..family, care: family.care + booked_time }
  least = minimum else return (plain, "")
  billed = Family { ..family, care: plain.care + lengthened(family.care, booked_time, least) }
  added = minutes_of(billed, from, to).size - minutes_of(plain, from, to).size
  (billed, if added == 0 { "" } else { "{family.name}'s short visits add {length(60 * added)}.\n" })
}

// These families have their billed time in place of their care.
fn modeled_billing(
  monday: Date,
  a: Family,
  b: Family,
  week: Counts,
  days: Ledger,
  minimum: Int?,
) -> Text {
  has_bookings = not (a.slots + b.slots).is_empty()
  if not has_bookings and minimum is none { return "" }

  var rows: List<List<Text>> = [["Billed", "Day off", "Shared", "{a.name} solo", "{b.name} solo"]]
  for day in monday.through(after(monday, 6)) {
    counted = counts(a, b, midnight(day), midnight(after(day, 1)))
    row: List<Text> = [day_name(day), days.marks.get(day) else ""]
    if counted.either > 0 or days.marks.has(day) { rows.push(row + counted.cells()) }
  }

  total: List<Text> = ["Total", ""]
  rows.push(total + week.cells())
  if not has_bookings { return columns(rows, 2) }

  left = days.left.map((kind, count) => "{count} {kind}").join(", ")
  columns(rows, 2) + "Paid days left in {after(monday, 6).year}: {left}.\n"
}
