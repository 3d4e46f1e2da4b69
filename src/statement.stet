// Lays out the nanny's weekly statement and each family's share.
import printf
import time { Date, TimeOfDay }
import unicode
import zone
import ./agreement { Agreement }
import ./billing { Booked, Plan }
import ./calendar { Week, Weekday }
import ./care { Stretch }
import ./days_off { Mark }
import ./figures { Figures, Kind, Payer }
import ./hours { Hours, Period }
import ./notes { Family }
import ./overtime { Causes }
import ./pay { Terms, Usd }

// The first family pays any odd cent.
pub fn text(week: Week, agreed: Agreement, first: Family, second: Family) -> Text {
  plan = agreed.schedule.map(schedule => billing.plan(week, schedule, first, second))
  shown = figures.of(week, agreed.terms, first, second, plan?.booked else Booked {})
  names = Names {
    first: printf.replace_control_chars(first.name),
    second: printf.replace_control_chars(second.name),
  }

  sunday = week.date(:sunday)
  has_billed_table = plan is not none or agreed.terms.minimum_visit is not none
  sections = [
    "Nanny's statement, {day_name(week.monday)} to {day_name(sunday)}, {sunday.year}\n",
    days(shown, week, first, second, names) + hours_worked(shown, agreed.terms),
    if has_billed_table { billed(shown, plan, week, names) } else { "" },
    earnings(shown, names),
    causes(shown.causes, names),
    shares(shown, names),
    remarks(first, names.first, week) + remarks(second, names.second, week),
  ]
  sections.filter(section => not section.is_empty()).join("\n")
}

// The families' names, made safe for a terminal.
data Names { first: Text, second: Text }

fn Names.of(self, payer: Payer) -> Text {
  match payer {
    :both => "both"
    :first => @first
    :second => @second
  }
}

fn days(shown: Figures, week: Week, first: Family, second: Family, names: Names) -> Text {
  var rows: List<List<Text>> = [
    ["Day", names.first, names.second, "Shared", "{names.first} solo", "{names.second} solo"],
  ]
  for day in Weekday.all {
    period = week.day_period(day)
    left = visits(first, period)
    right = visits(second, period)
    for at in 0..max(left.size, right.size) {
      var row: List<Text> = ["", left.get(at) else "", right.get(at) else ""]
      if at == 0 {
        row[0] = day_name(week.date(day))
        row += hour_cells(shown.care.days[Int(day)])
      }

      rows.push(row)
    }
  }

  total: List<Text> = ["Total", "", ""]
  rows.push(total + hour_cells(shown.care.week))
  unicode.format_table(rows, [:left, :left, :left, :right, :right, :right])
}

fn visits(family: Family, day: Period) -> List<Text> {
  family.stretches
    .filter(stretch => stretch.span().overlaps(day))
    .map(stretch => visit(stretch, day))
}

// Shows just the part of an overnight that's in this day.
fn visit(stretch: Stretch, day: Period) -> Text {
  start = if stretch.drop_off.at <= day.start { "midnight" } else { clock(stretch.drop_off.time) }
  end = if stretch.pickup.at >= day.end { "midnight" } else { clock(stretch.pickup.time) }
  "{start}-{end}"
}

fn hour_cells(counted: Hours) -> List<Text> {
  [duration(counted.shared), duration(counted.first_solo), duration(counted.second_solo)]
}

fn hours_worked(shown: Figures, terms: Terms) -> Text {
  "Worked {duration(shown.care.week.total())}, with {duration(shown.guaranteed)} guaranteed"
    + " and overtime after {duration(terms.overtime_after)}.\n"
}

fn billed(shown: Figures, plan: Plan?, week: Week, names: Names) -> Text {
  var rows: List<List<Text>> = [
    ["Billed", "Day off", "Shared", "{names.first} solo", "{names.second} solo"],
  ]
  for day in Weekday.all {
    counted = shown.billed.days[Int(day)]
    mark = if plan is some(planned) { planned.marks[Int(day)] } else { none }
    if counted.total() > 0 or mark is not none {
      rows.push([day_name(week.date(day)), mark_cell(mark)] + hour_cells(counted))
    }
  }

  total: List<Text> = ["Total", ""]
  rows.push(total + hour_cells(shown.billed.week))
  unicode.format_table(rows, [:left, :left, :right, :right, :right])
    + (plan.map(planned => days_left(planned, week)) else "")
    + short_visits(names.first, shown.added.first.size)
    + short_visits(names.second, shown.added.second.size)
}

fn days_left(plan: Plan, week: Week) -> Text {
  year = week.date(:sunday).year
  "Paid days left in {year}: {plan.sick_left} sick, {plan.vacation_left} vacation.\n"
}

fn short_visits(name: Str, minutes: Int) -> Text {
  if minutes > 0 { "{name}'s short visits add {duration(minutes)}.\n" } else { "" }
}

fn mark_cell(mark: Mark?) -> Text {
  off = mark else return ""
  "{off.reason.name}{if off.is_unpaid { ", unpaid" } else { "" }}"
}

table label(kind: Kind) -> Str {
  :shared   => "Shared"
  :solo     => "Solo"
  :overtime => "Overtime"
  :unbilled => "Guaranteed, not worked"
}

fn earnings(shown: Figures, names: Names) -> Text {
  var rows: List<List<Text>> = [["Pay", "Paid by", "Time", "Rate", "Amount"]]
  for charge in shown.charges {
    rows.push([
      label(charge.kind),
      names.of(charge.payer),
      half_duration(charge.line.time),
      dollars(charge.line.rate),
      dollars(charge.line.amount()),
    ])
  }

  rows.push(["Nanny's pay", "", "", "", dollars(shown.total)])
  unicode.format_table(rows, [:left, :left, :right, :right, :right])
}

fn causes(caused: Causes, names: Names) -> Text {
  reasons: List<(Int, Text)> = [
    (caused.shared, "the shared hours, so each pays half"),
    (caused.first, "{names.first}'s solo hours"),
    (caused.second, "{names.second}'s solo hours"),
    (caused.together, "both families' solo hours together, so each takes half"),
  ]
  reasons
    .filter(((minutes, _)) => minutes > 0)
    .map(((minutes, reason)) => "{duration(minutes)} of overtime came from {reason}.\n")
    .join("")
}

fn shares(shown: Figures, names: Names) -> Text {
  bills = shown.shares
  rows: List<List<Text>> = [
    ["Shares", names.first, names.second],
    ["Half of {dollars(shown.common)}", dollars(bills.first.half), dollars(bills.second.half)],
    ["Own hours", dollars(bills.first.own), dollars(bills.second.own)],
    ["Owes", dollars(bills.first.total()), dollars(bills.second.total())],
  ]
  unicode.format_table(rows, [:left, :right, :right])
}

// These help someone to notice a mistyped date, an old file or the wrong --week.
fn remarks(family: Family, name: Str, week: Week) -> Text {
  period = week.period()
  elsewhere = family.stretches.count(stretch => not stretch.span().overlaps(period))
  var said = ""
  if elsewhere == family.stretches.size { said.add("{name}'s notes have no care in this week.\n") }
  if elsewhere > 0 {
    said.add(
      "Not paid here: {name}'s {elsewhere.with_noun("stretch", "stretches")} outside this week.\n"
    )
  }

  said
}

fn day_name(date: Date) -> Text { zone.format("%a %b %-d", date.start_of_day()) }

fn clock(time: TimeOfDay) -> Text {
  dial = if time.hour % 12 == 0 { 12 } else { time.hour % 12 }
  "{dial}:{time.minute.zero_pad(2)}{if time.hour < 12 { "am" } else { "pm" }}"
}

fn duration(minutes: Int) -> Text { half_duration(2 * minutes) }

fn half_duration(halves: Int) -> Text {
  minutes = halves / 2
  "{minutes / 60}h {(minutes % 60).zero_pad(2)}{if halves % 2 == 1 { ".5" } else { "" }}m"
}

fn dollars(amount: Usd) -> Text { "${amount.text().with_commas()}" }
