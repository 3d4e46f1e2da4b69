// Runs the real main, and the real strptime, on one week's files on a simulated machine.
import server/scenarios { CommandResult, run_command, write_file }
import ./main

pub const sample_terms: Str = embed "../sample/agreement.txt"

pub const no_guarantee: Text = sample_terms.replace("Guaranteed hours: 36", "Guaranteed hours: 0")

pub const full_time = """
  Booked: Mon-Fri 9am-5pm for Okafor
  Booked: Mon-Fri 9am-5pm for Levy
  Sick days: 2
  Vacation days: 10
  """

// The files are named terms, okafor and levy. The bookings begin on line 7 of the agreement, and
// each family's notes on line 2 of its file, below its name.
pub data Case {
  terms: Text = sample_terms,  // the six required lines
  booked: Text = "",           // the bookings and the allowances
  minimum: Text? = none,       // as in "3 hours"
  names: (Text, Text) = ("Okafor", "Levy"),
  okafor: Text = "",
  levy: Text = "",
  week: Text = "2027-01-04",
}

pub fn Case.run_with(self, arguments: Str) -> CommandResult {
  minimum_line = if @minimum is some(length) { "\nMinimum visit: {length}" } else { "" }
  var ended = CommandResult {}
  scenarios.run(main.main, autostart: false, () => {
    write_file("terms", "{@terms}{@booked}{minimum_line}")
    write_file("okafor", "Family: {@names.0}\n{@okafor}")
    write_file("levy", "Family: {@names.1}\n{@levy}")
    ended = run_command(arguments)
  })

  ended
}

pub fn Case.run(self) -> CommandResult { @run_with("terms okafor levy --week {@week}") }

// Expects the order of the files to make no difference.
pub fn Case.run_both_ways(self) -> CommandResult {
  ended = @run()
  expect @run_with("terms levy okafor --week {@week}") == ended
  ended
}

pub fn Case.statement(self) -> Text {
  ended = @run_both_ways()
  expect ended == CommandResult { stdout: ended.stdout }
  ended.stdout
}

pub fn Case.prints(self, statement: Str) { expect @statement() == "{statement}\n" }

// Questions come in the order of the files, so this tries just one order.
pub fn Case.asks(self, lines: [Str]) {
  asked = "{lines.join("\n")}\nThere's no statement until these are answered in the notes.\n"
  expect @run() == CommandResult { exit_code: 1, stderr: asked }
}

pub fn refusal(message: Str) -> CommandResult {
  CommandResult { exit_code: 2, stderr: "nanny-pay: {message}\n" }
}
