// nanny-pay AGREEMENT NOTES NOTES --week DATE
//
// Prints the nanny's statement for one week, or else the questions that have to be answered first.
import cli
import io
import printf
import system
import time { Date }
import unicode
import ./agreement { Agreement }
import ./calendar { Week }
import ./clashes
import ./lines
import ./notes { Family }
import ./queries { Query }
import ./statement

// Works out a shared nanny's weekly pay, and each family's share of it.
data Options {
  agreement: cli.File,    // the agreed rates and hours
  notes: cli.File,        // one family's drop-offs and pickups
  other_notes: cli.File,  // the other family's
  week: Date,             // any day of the week to pay, which runs from Monday to Sunday
}

Options is cli.Cli {
  agreement as "AGREEMENT", notes as "NOTES", other_notes as "OTHER_NOTES", week as "--week DATE"
}

// Each one holds the message for the user.
type Failure = queried(Text) | bad_input(Text) | write_failed(Text)

fn read_file(file: cli.File) -> Text {
  io.read_text(file.path()) catch e { fail Failure.bad_input("{e}") }
}

// Returns none if the notes raise queries, and adds those to `questions`.
fn read_family(
  file: cli.File,
  text: Str,
  week: Week,
  agreed: Agreement,
  edit questions: Text,
) -> Family? {
  notes.read(text, week, has_bookings: agreed.schedule is not none) catch e {
    questions.add(ask(e.queries, "{file}", text))
    return none
  }
}

// Writes each query, with the line that it's about.
fn ask(queries: [Query], file_name: Str, file: Str) -> Text {
  quotes = Map.of(lines.of(file), line => (line.number, line.text))
  var asked = ""
  for query in queries {
    asked.add(
      printf.replace_control_chars("{file_name}:{query.line}: {query.doubt.question()}") + "\n"
    )
    if quotes.get(query.line) is some(quote) {
      asked.add("    {printf.replace_control_chars(quote.replace("\t", " "))}\n")
    }
  }

  asked
}

fn run(options: Options) {
  // Nothing is paid while either family has a query.
  claim before io.write_stdout(_) { notes.read never failed }

  // Nor while a day off is in doubt, or a booking would be billed to nobody.
  claim before statement.text(_, _, first, second) {
    every day in first.days_off + second.days_off {
      not clashes.is_contradicted(day.date, first, second)
    }
  }

  claim before statement.text(_, given, first, second) {
    if given.schedule is some(schedule) {
      every booking in schedule.bookings {
        booking.is_for(first.name) != booking.is_for(second.name)
      }
    }
  }

  // Nor on terms where a second child would be a pay cut.
  claim before statement.text(_, given, _, _) { given.terms.solo_rate <= given.terms.shared_rate }

  // What's printed is the statement, and the family whose name sorts first is its first.
  claim before io.write_stdout(printed) {
    last statement.text returned text and printed == text.bytes
  }

  claim before statement.text(_, _, first, second) {
    unicode.name_key(first.name) < unicode.name_key(second.name)
  }

  week = Week.containing(options.week) else fail Failure.bad_input("--week is out of range")
  agreement_text = read_file(options.agreement)
  agreed = agreement.read(agreement_text) catch e {
    fail Failure.bad_input("{options.agreement}: {e.message()}")
  }

  one_text = read_file(options.notes)
  other_text = read_file(options.other_notes)
  var questions = ""
  read_one = read_family(options.notes, one_text, week, agreed, edit questions)
  read_other = read_family(options.other_notes, other_text, week, agreed, edit questions)
  (some(one), some(other)) = (read_one, read_other) else fail Failure.queried(questions)

  one_key = unicode.name_key(one.name)
  other_key = unicode.name_key(other.name)
  if one_key == other_key {
    fail Failure.bad_input("both files of notes are for {one.name}")
  }

  agreed.check_names(one.name, other.name) catch e {
    fail Failure.bad_input("{options.agreement}: {e.message()}")
  }

  one_clashes = clashes.find(one, other)
  other_clashes = clashes.find(other, one)
  if not one_clashes.is_empty() or not other_clashes.is_empty() {
    fail Failure.queried(
      ask(one_clashes, "{options.notes}", one_text)
        + ask(other_clashes, "{options.other_notes}", other_text)
    )
  }

  // The names decide who's first, and so who pays an odd cent. The files' order doesn't.
  output = if one_key < other_key {
    statement.text(week, agreed, one, other)
  } else {
    statement.text(week, agreed, other, one)
  }

  io.write_stdout(output) catch e { fail Failure.write_failed("the output is incomplete: {e}") }
}

// Prints the message on standard error, with any control characters escaped, and returns the code.
fn report_error(exit_code: u8, message: Str) -> u8 {
  io.report(exit_code, "nanny-pay: {system.unquoted_line(message)}")
}

fn main() -> u8 {
  options = cli.read<Options>("nanny-pay") catch e { return cli.report(e) }
  run(options) catch failure {
    return match failure {
      :queried(questions) => {
        io.print_error("{questions}There's no statement until these are answered in the notes.")
        1
      }
      :bad_input(message) => report_error(2, message)
      :write_failed(message) => report_error(3, message)
    }
  }

  0
}
