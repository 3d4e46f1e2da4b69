// Reads the agreement, which has a line such as "Solo rate: $24" for each term.
import ./bookings { Booking, DayCount, Schedule }
import ./hours { Minutes }
import ./lines
import ./minimum
import ./pay { Rate, Terms, Usd }

pub table Term    | label: Str {
  solo_rate       | "solo rate"
  shared_rate     | "shared rate"
  overtime_rate   | "overtime rate"
  guaranteed_rate | "guaranteed rate"
  overtime_after  | "overtime after"
  guaranteed      | "guaranteed hours"
  booked          | "booked"
  sick_days       | "sick days"
  vacation_days   | "vacation days"
  minimum_visit   | "minimum visit"
}

// `schedule` is none if nothing is booked.
pub data Agreement { terms: Terms, schedule: Schedule? }

pub type Problem =
  | unknown_term(line: Int)
  | repeated(line: Int, Term)
  | missing(Term)
  | bad_rate(line: Int)
  | bad_hours(line: Int)
  | bad_minimum(line: Int)
  | cheap_overtime
  | cheap_sharing
  | bad_booking(line: Int)
  | backward_booking(line: Int)
  | bad_days(line: Int)
  | needs_booking(line: Int, Term)
  | unknown_family(line: Int, name: Text)

pub fn Problem.message(self) -> Text {
  match self {
    :unknown_term(line) => "line {line}: expected one of these and a colon: {Term.all.map(term => term.label).join(", ")}"
    :repeated(line, term) => "line {line}: \"{term.label}\" is given twice"
    :missing(term) => "there's no line for \"{term.label}\""
    :bad_rate(line) => "line {line}: expected dollars an hour, such as $24.50, from 0 to a million"
    :bad_hours(line) => "line {line}: expected hours, such as 37.5, from 0 to 168 in whole minutes"
    :bad_minimum(line) =>
      "line {line}: expected hours, such as 2.5, above 0 and up to 12 in whole minutes"
    :cheap_overtime =>
      "the overtime rate is in dollars an hour, and can't be below the solo or the shared rate"
    :cheap_sharing =>
      "the shared rate is for both families together, and can't be below the solo rate"
    :bad_booking(line) =>
      "line {line}: expected a booking, such as \"Mon-Thu 8:30am-5:30pm for Okafor\""
    :backward_booking(line) =>
      "line {line}: a booking runs forward, within Monday to Sunday and within one day"
    :bad_days(line) => "line {line}: expected whole days, from 0 to 366"
    :needs_booking(line, term) => "line {line}: \"{term.label}\" needs a \"Booked:\" line"
    :unknown_family(line, name) => "line {line}: neither file of notes is for {name}"
  }
}

// No term has a default, since that would be a term that nobody agreed to.
pub fn read(file: Str) -> Agreement fails Problem {
  // An hour with both children never has a lower rate than an hour with one.
  claim if succeeds { result.terms.solo_rate <= result.terms.shared_rate }

  var given = Map<Term, Entry>(), booked = List<Booking>()
  for line in lines.of(file) {
    (label, value) = line.labeled() else fail Problem.unknown_term(line.number)
    term =
      Term.all.first_where(term => term.label == label) else fail Problem.unknown_term(line.number)
    if given.has(term) { fail Problem.repeated(line.number, term) }
    found = Entry { line: line.number, value }
    if term is :booked { booked.push(found.booking()) } else { given[term] = found }
  }

  terms = Terms {
    solo_rate: entry(given, :solo_rate).rate(),
    shared_rate: entry(given, :shared_rate).rate(),
    overtime_rate: entry(given, :overtime_rate).rate(),
    guaranteed_rate: entry(given, :guaranteed_rate).rate(),
    overtime_after: entry(given, :overtime_after).minutes(),
    guaranteed: entry(given, :guaranteed).minutes(),
    minimum_visit: given.get(:minimum_visit).map(found => found.visit_length()),
  }

  // Someone who writes 1.5 means time and a half, and not $1.50.
  if terms.overtime_rate < max(terms.solo_rate, terms.shared_rate) { fail Problem.cheap_overtime }

  // Shares often quote a rate for each family, which is half of this one.
  if terms.shared_rate < terms.solo_rate { fail Problem.cheap_sharing }

  Agreement { terms, schedule: schedule(booked, given) }
}

fn schedule(take booked: List<Booking>, given: Map<Term, Entry>) -> Schedule? {
  if booked.is_empty() {
    for term in [Term.sick_days, Term.vacation_days] {
      if given.get(term) is some(found) { fail Problem.needs_booking(found.line, term) }
    }

    return none
  }

  Schedule {
    bookings: booked,
    sick_days: entry(given, :sick_days).days(),
    vacation_days: entry(given, :vacation_days).days(),
  }
}

// A booking under a misspelled name would be billed to nobody.
pub fn Agreement.check_names(self, one: Str, other: Str) fails Problem {
  claim succeeds
    == if @schedule is some(given) {
      every booking in given.bookings { booking.is_for(one) or booking.is_for(other) }
    }

  agreed = @schedule else return
  for booking in agreed.bookings {
    if not booking.is_for(one) and not booking.is_for(other) {
      fail Problem.unknown_family(booking.line, booking.family)
    }
  }
}

data Entry { line: Int, value: Text }

fn entry(given: Map<Term, Entry>, term: Term) -> Entry {
  given.get(term) else fail Problem.missing(term)
}

fn Entry.rate(self) -> Rate {
  dollars = Usd.read(@value.trim_prefix("$")) else fail Problem.bad_rate(@line)
  Rate.of(dollars) else fail Problem.bad_rate(@line)
}

type HourCount = Decimal(2)

fn Entry.minutes(self) -> Minutes {
  count = HourCount.read(@value.trim_suffix(" hours")) else fail Problem.bad_hours(@line)
  if not (0 <= count <= 168) or count.units * 60 % 100 != 0 { fail Problem.bad_hours(@line) }
  count.units * 60 / 100
}

fn Entry.visit_length(self) -> minimum.Length {
  if @value == "1 hour" { return 60 }
  minutes = @minutes() catch _ { fail Problem.bad_minimum(@line) }
  minimum.Length.of(minutes) else fail Problem.bad_minimum(@line)
}

fn Entry.days(self) -> DayCount {
  count = @value.parse_digits(10) else fail Problem.bad_days(@line)
  DayCount.of(count) else fail Problem.bad_days(@line)
}

fn Entry.booking(self) -> Booking {
  booking = bookings.read(@value, @line) else fail Problem.bad_booking(@line)
  if booking.last_day.is_before(booking.first_day) or booking.end <= booking.start {
    fail Problem.backward_booking(@line)
  }

  booking
}
