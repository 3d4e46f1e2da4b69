// Reads the agreement, which has a line such as "Solo rate: $24" for each term.
import ./hours { Minutes }
import ./lines
import ./pay { Rate, Terms, Usd }

pub table Term    | label: Str {
  solo_rate       | "solo rate"
  shared_rate     | "shared rate"
  overtime_rate   | "overtime rate"
  guaranteed_rate | "guaranteed rate"
  overtime_after  | "overtime after"
  guaranteed      | "guaranteed hours"
}

pub type Problem =
  | unknown_term(line: Int)
  | repeated(line: Int, Term)
  | missing(Term)
  | bad_rate(line: Int)
  | bad_hours(line: Int)
  | cheap_overtime

pub fn Problem.message(self) -> Text {
  match self {
    :unknown_term(line) => "line {line}: expected one of these and a colon: {Term.all.map(term => term.label).join(", ")}"
    :repeated(line, term) => "line {line}: \"{term.label}\" is given twice"
    :missing(term) => "there's no line for \"{term.label}\""
    :bad_rate(line) => "line {line}: expected dollars an hour, such as $24.50, from 0 to a million"
    :bad_hours(line) => "line {line}: expected hours, such as 37.5, from 0 to 168 in whole minutes"
    :cheap_overtime =>
      "the overtime rate is in dollars an hour, and can't be below the solo or the shared rate"
  }
}

// Every term is required, since a default would be a term that nobody agreed to.
pub fn read(file: Str) -> Terms fails Problem {
  var given = Map<Term, Entry>()
  for line in lines.of(file) {
    (label, value) = line.labeled() else fail Problem.unknown_term(line.number)
    term =
      Term.all.first_where(term => term.label == label) else fail Problem.unknown_term(line.number)
    if given.has(term) { fail Problem.repeated(line.number, term) }
    given[term] = Entry { line: line.number, value }
  }

  terms = Terms {
    solo_rate: entry(given, :solo_rate).rate(),
    shared_rate: entry(given, :shared_rate).rate(),
    overtime_rate: entry(given, :overtime_rate).rate(),
    guaranteed_rate: entry(given, :guaranteed_rate).rate(),
    overtime_after: entry(given, :overtime_after).minutes(),
    guaranteed: entry(given, :guaranteed).minutes(),
  }

  // Someone who writes 1.5 means time and a half, and not $1.50.
  if terms.overtime_rate < max(terms.solo_rate, terms.shared_rate) { fail Problem.cheap_overtime }

  terms
}

data Entry { line: Int, value: Text }

fn entry(given: Map<Term, Entry>, term: Term) -> Entry {
  given.get(term) else fail Problem.missing(term)
}

fn Entry.rate(self) -> Rate {
  dollars = Usd.read(@value.trim_prefix("$")) else fail Problem.bad_rate(@line)
  Rate.of(dollars) else fail Problem.bad_rate(@line)
}

type HourCount = Decimal(2)

fn Entry.minutes(self) -> Minutes {
  count = HourCount.read(@value.trim_suffix(" hours")) else fail Problem.bad_hours(@line)
  if not (0 <= count <= 168) or count.units * 60 % 100 != 0 { fail Problem.bad_hours(@line) }
  count.units * 60 / 100
}
