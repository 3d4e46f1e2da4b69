// The sample week, and what the command says of bad files and unclear notes.
import server/scenarios { CommandResult }
import ./cases { Case, refusal, sample_terms }

const okafor_file: Str = embed "../sample/okafor.txt"
const levy_file: Str = embed "../sample/levy.txt"
const expected: Str = embed "../sample/statement.txt"

const okafor: Str = okafor_file.trim_prefix("Family: Okafor\n")
const levy: Str = levy_file.trim_prefix("Family: Levy\n")
const sample = Case { okafor, levy }

test "the sample week, with the notes in either order" with scenarios {
  expect Case { ..sample, week: each("2027-01-04", "2027-01-10") }.statement() == expected
}

test "both families' queries are asked, and nothing is paid" with scenarios {
  week = Case {
    okafor: okafor.replace("pickup 7:15 PM", "pickup 7:15"),
    levy: levy.replace("2027-01-04 17:00 out", ""),
  }

  week.asks([
    "okafor:2: Is that AM or PM? Say which, or add the line \"Clock: 24-hour\".",
    "    Mon 1/4 drop-off 8:30am, pickup 7:15",
    "levy:3: When was the pickup? If it was the next day, add the word \"overnight\".",
    "    2027-01-04 09:00 in",
  ])
}

test "one family's notes can't be given twice" with scenarios {
  expect Case { names: ("Levy", "LEVY"), okafor: levy }.run()
    == refusal("both files of notes are for Levy")
}

test "a bad agreement, file or week is refused" with scenarios {
  expect Case { ..sample, terms: "" }.run() == refusal("terms: there's no line for \"solo rate\"")
  expect sample.run_with("terms okafor x --week 2027-01-04")
    == refusal("\"x\": no such file or folder")
  expect Case { ..sample, week: "9999-12-31" }.run() == refusal("--week is out of range")
  expect sample.run_with("terms okafor levy").exit_code == 2
}

test "notes can't send control characters to the terminal" with scenarios {
  paid = Case { names: ("A\u{1b}[2J", "Levy"), levy }.run()
  expect paid.exit_code == 0 and not paid.stdout.has(0x1b)
  asked = Case { okafor: "\u{1b}[31m", levy }.run()
  expect asked.exit_code == 1 and not asked.stderr.has(0x1b)
}

test "each kind of unclear note gets its own question, at its own line" with scenarios {
  (note, question) = each(
    ("1/9 8am-17:30 PM", "Which time is meant? That AM or PM doesn't fit the hour before it."),
    ("1/9 5:30-6:30pm", "Does the PM go with both times?"),
    ("1/8 7:00 - 1/9 1am overnight", "Is 7:00 AM or PM? Say which at both ends of this overnight."),
    ("3/14 2:30am-4am", "Which time is meant? The clocks jumped over this one."),
    ("2027-11-07 1:30am-4am", "The clocks showed this time twice."),
    ("Sat 8am-5pm", "Which date was this?"),
    ("2/30 8am-5pm", "Which date is meant? There's no such day."),
    ("Sun 1/9/27 8am-5pm", "Which day is meant? 2027-01-09 is a Saturday.\n"),
    (
      "Sun 1/9 8am-5pm",
      "Which day is meant? 2027-01-09 is a Saturday. If it's in another year, write the year.",
    ),
    ("1/9 in 8am", "When was the pickup?"),
    ("1/9 out 5pm", "When was the drop-off?"),
    ("1/9 in 7pm overnight", "When was the other end of this overnight?"),
    ("1/9 8am-5pm canceled", "What does \"canceled\" mean?"),
    ("1/9 8am", "Which time goes with what?"),
    ("1/9 7pm-1am", "When did this end?"),
    ("8am-5pm 1/9", "Which time does that date go with?"),
    ("Family: Cohen", "Whose notes are these? The family has already been named."),
    ("Clock: army", "Which clock is meant?"),
  )
  run = Case { okafor, levy: "{levy}{note}" }.run_both_ways()
  expect run.exit_code == 1 and run.stdout == ""
  expect run.stderr.starts_with("levy:9: {question}")
  expect run.stderr.lines()[1..]
    == ["    {note}", "There's no statement until these are answered in the notes."]
}

test "a note in a family's name is asked about" with scenarios {
  week = Case { names: ("Okafor", "Levy 1/4 9am-5pm"), okafor }
  week.asks([
    "levy:1: Is that date or time part of the name? Put it on a line of its own.",
    "    Family: Levy 1/4 9am-5pm",
  ])
}

test "a long file with no year is asked for one" with scenarios {
  week = Case { okafor: "1/6 8am-5pm\n4/6 8am-5pm\n8/6 8am-5pm\n11/6 8am-5pm\n1/4 8am-5pm", levy }
  week.asks([
    "okafor:4: Which year is this in? Write the year in the file's first date.",
    "    8/6 8am-5pm",
  ])
}

test "a repeated line is told which line it repeats" with scenarios {
  week = Case { okafor: "1/8 8am-5pm\n1/8 8am-5pm", levy }
  week.asks(["okafor:3: Was this noted twice? It repeats line 2.", "    1/8 8am-5pm"])
}

test "each mistake in the agreement is explained" with scenarios {
  (right, wrong, message) = each(
    ("Solo rate", "Tip", "line 1: expected one of these and a colon: solo rate, shared rate, "),
    ("Shared rate", "Solo rate", "line 2: \"solo rate\" is given twice"),
    ("$48.75", "lots", "line 3: expected dollars an hour"),
    ("40 hours", "169", "line 4: expected hours"),
    ("$48.75", "1.5", "the overtime rate is in dollars an hour, and can't be below"),
    ("Solo rate", "Booked", "line 1: expected a booking, such as \"Mon-Thu 8:30am-5:30pm for "),
    ("Solo", "Booked: Mon 5pm-9am for Levy\nSolo", "line 1: a booking runs forward"),
    ("Solo", "Booked: Mon 9am-5pm for Levy\nSick days: 1.5\nSolo", "line 2: expected whole days"),
    ("Solo", "Minimum visit: 12.5 hours\nSolo", "line 1: expected hours, such as 2.5, above 0 and"),
    ("Solo", "Sick days: 2\nSolo", "line 1: \"sick days\" needs a \"Booked:\" line"),
  )
  run = Case { ..sample, terms: sample_terms.replace(right, wrong) }.run()
  expect run.exit_code == 2 and run.stdout == ""
  expect run.stderr.starts_with("nanny-pay: terms: {message}")
}

test "one family's half isn't taken for the shared rate" with scenarios {
  terms = sample_terms.replace("Shared rate: $32.50", "Shared rate: $16.25")
  expect Case { ..sample, terms }.run() == refusal(
    "terms: the shared rate is for both families together, and can't be below the solo rate"
  )
}

test "a word with care after it is to be taken out, and not put behind a #" with scenarios {
  week = Case { okafor: "1/5/2027 9am-noon and 1pm-5pm", levy }
  week.asks([
    "okafor:2: What does \"and\" mean? Take it out, and write just the dates and times that count.",
    "    1/5/2027 9am-noon and 1pm-5pm",
  ])
}
