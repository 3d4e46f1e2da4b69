// Writes the plain model's deals and families as the lines of the program's files.
import random { Rng }
import ./helpers { date }
import ./model { Deal, Family, clock, money }
import ./new_york { midnight, shown_at }
import ./writing { Part, Style, weekdays }

pub type Minimum = Int where 1 <= it <= 12 * 20  // in twentieths of an hour, so three minutes each

// It has the bookings of these families, and the allowances if there are any bookings.
pub fn agreement(deal: Deal, families: [Family] = [], minimum: Minimum? = none) -> Text {
  var file = required_lines(deal)
  bookings = families.map(family => booking_lines(family)).join("")
  if bookings != "" {
    file += "{bookings}\nSick days: {deal.sick_days}\nVacation days: {deal.vacation_days}"
  }

  if minimum is some(twentieths) {
    file += "\nMinimum visit: {twentieths / 20}.{(twentieths % 20 * 5).zero_pad(2)} hours"
  }

  file
}

fn required_lines(deal: Deal) -> Text {
  """
    Solo rate: {money(deal.solo)}
    Shared rate: {money(deal.shared())}
    Overtime rate: {money(deal.overtime())}
    Guaranteed rate: {money(deal.guaranteed)}
    Overtime after: {deal.overtime_after}
    Guaranteed hours: {deal.guaranteed_hours}
    """
}

fn booking_lines(family: Family) -> Text {
  var lines = ""
  for slot in family.slots {
    days = [slot.first_day, slot.last_day].map(day => weekdays[day - 1][..3]).join("-")
    times =
      [slot.start, slot.end].map(at => clock(midnight(date("2027-01-04")) + at, 0, Int.max_value()))
    lines += "\nBooked: {days} {times.join("-")} for {family.name.upper_ascii()}"
  }

  lines
}

// Each visit has a style of its own, and the file may change clocks between visits.
pub fn styled_notes(family: Family, edit rng: Rng) -> List<Text> {
  var lines = List<Text>(), is_24_hour = false
  for (start, end) in family.care {
    if rng.below(4) == 0 {
      is_24_hour = not is_24_hour
      lines.push(if is_24_hour { "Clock: 24-hour" } else { "Clock: 12-hour" })
    }

    lines.push(Style.random(edit rng).visit(shown_at(start), shown_at(end), is_24_hour))
  }

  lines
}

// Each drop-off and each pickup has a line that stands by itself. Either may say "overnight".
pub fn single_notes(family: Family, edit rng: Rng) -> List<Text> {
  var lines = List<Text>()
  for (start, end) in family.care {
    style = Style.random(edit rng)
    for (action, shown) in [("in", shown_at(start)), ("out", shown_at(end))] {
      lines.push("{action} {style.date(shown.date)} {style.time(shown, false)}")
    }

    if shown_at(start).date != shown_at(end).date {
      lines[lines.size - 1 - rng.below(2)] += " overnight"
    }
  }

  lines
}

// The first visit has its year, and few of the others do.
pub fn notes_with_few_years(family: Family, edit rng: Rng) -> List<Text> {
  var lines = List<Text>()
  for (start, end) in family.care {
    has_year = lines.is_empty() or rng.below(10) == 0
    forms = Part.date.forms().filter(form => form.contains("<yy") == has_year)
    var style = Style.random(edit rng)
    style.forms[:date] = forms[rng.below(forms.size)]
    lines.push(style.visit(shown_at(start), shown_at(end), false))
  }

  lines
}

// These come last in a file, and a range's first date has its year, since they're in no order.
pub fn leave_lines(family: Family, edit rng: Rng) -> List<Text> {
  var lines = List<Text>()
  for leave in family.leave {
    last = Style.random(edit rng).date(leave.last)
    rest = if leave.last == leave.first { "" } else { "{[" - ", "–", " to "][rng.below(3)]}{last}" }
    lines.push(
      "{leave.first}{rest} {if leave.kind == "holiday" { "" } else { "nanny " }}{leave.kind}"
    )
  }

  lines
}
