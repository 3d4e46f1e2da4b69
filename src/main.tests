// Weeks with no booking or minimum, and what the command says of bad files and unclear notes.
import server/scenarios { CommandResult }
import ./cases { Case, no_guarantee, refusal, sample_terms }

const okafor_file: Str = embed "../sample/okafor.txt"
const levy_file: Str = embed "../sample/levy.txt"
const expected: Str = embed "../sample/statement.txt"

const okafor: Str = okafor_file.trim_prefix("Family: Okafor\n")
const levy: Str = levy_file.trim_prefix("Family: Levy\n")
const sample = Case { okafor, levy }

test "the sample week, with the notes in either order" with scenarios {
  expect Case { ..sample, week: each("2027-01-04", "2027-01-10") }.statement() == expected
}

test "the rates may be equal, and the overtime that both caused is halved" with scenarios {
  week = Case {
    terms: sample_terms
      .replace("$24.00", "$27.25")
      .replace("Shared rate: $32.50", "Shared rate: $27.25"),
    okafor: """
      Mon 1/4/2027 drop-off 8:15am, pickup 5 PM
      1/5 9am-5pm
      1/6 9am-5pm
      1/7 9am-5pm
      1/8 9am-3:01pm
      1/9 7pm-8:02pm
      """,
    levy: """
      Clock: 24-hour
      2027-01-04 09:00-17:00
      2027-01-05 09:00-17:00
      2027-01-06 09:00-17:00
      2027-01-07 09:00-17:00
      2027-01-08 09:00-16:10
      """,
    week: "2027-01-10",
  }

  statement = """
    Nanny's statement, Mon Jan 4 to Sun Jan 10, 2027

    Day        Levy           Okafor          Shared  Levy solo  Okafor solo
    Mon Jan 4  9:00am-5:00pm  8:15am-5:00pm   8h 00m     0h 00m       0h 45m
    Tue Jan 5  9:00am-5:00pm  9:00am-5:00pm   8h 00m     0h 00m       0h 00m
    Wed Jan 6  9:00am-5:00pm  9:00am-5:00pm   8h 00m     0h 00m       0h 00m
    Thu Jan 7  9:00am-5:00pm  9:00am-5:00pm   8h 00m     0h 00m       0h 00m
    Fri Jan 8  9:00am-4:10pm  9:00am-3:01pm   6h 01m     1h 09m       0h 00m
    Sat Jan 9                 7:00pm-8:02pm   0h 00m     0h 00m       1h 02m
    Total                                    38h 01m     1h 09m       1h 47m
    Worked 40h 57m, with 36h 00m guaranteed and overtime after 40h 00m.

    Pay          Paid by      Time    Rate     Amount
    Shared       both      38h 01m  $27.25  $1,035.95
    Solo         Levy     0h 40.5m  $27.25     $18.39
    Solo         Okafor   1h 18.5m  $27.25     $35.65
    Overtime     Levy     0h 28.5m  $48.75     $23.16
    Overtime     Okafor   0h 28.5m  $48.75     $23.16
    Nanny's pay                             $1,136.31

    0h 57m of overtime came from both families' solo hours together, so each takes half.

    Shares                Levy   Okafor
    Half of $1,035.95  $517.98  $517.97
    Own hours           $41.55   $58.81
    Owes               $559.53  $576.78
    """
  week.prints(statement)
}

test "a pickup at 1:30am EST is an hour later than one at 1:30am EDT" with scenarios {
  week = Case {
    terms: no_guarantee,
    okafor: """
      Sat 11/6/2027 in 8pm overnight
      Sun 11/7
        out 1:30am EST
      """,
    levy: "Sat 11/6/2027 9pm - Sun 11/7 1:30am EDT overnight",
    week: "2027-11-01",
  }

  statement = """
    Nanny's statement, Mon Nov 1 to Sun Nov 7, 2027

    Day        Levy             Okafor           Shared  Levy solo  Okafor solo
    Sat Nov 6  9:00pm-midnight  8:00pm-midnight  3h 00m     0h 00m       1h 00m
    Sun Nov 7  midnight-1:30am  midnight-1:30am  1h 30m     0h 00m       1h 00m
    Total                                        4h 30m     0h 00m       2h 00m
    Worked 6h 30m, with 0h 00m guaranteed and overtime after 40h 00m.

    Pay          Paid by    Time    Rate   Amount
    Shared       both     4h 30m  $32.50  $146.25
    Solo         Okafor   2h 00m  $24.00   $48.00
    Nanny's pay                           $194.25

    Shares             Levy   Okafor
    Half of $146.25  $73.13   $73.12
    Own hours         $0.00   $48.00
    Owes             $73.13  $121.12
    """
  week.prints(statement)
}

test "the next day's visit doesn't supply a missing pickup" with scenarios {
  week = Case {
    okafor: "Mon 1/4/2027 drop-off 8:30am\nTue 1/5 8:30am-5:30pm",
    levy: "1/4/2027 9am-5pm",
  }

  week.asks([
    "okafor:2: When was the pickup? If it was the next day, add the word \"overnight\".",
    "    Mon 1/4/2027 drop-off 8:30am",
  ])
}

test "a PM after a time on the 24-hour clock isn't left unread" with scenarios {
  week = Case { okafor: "1/4/2027 9am-5pm", levy: "Clock: 24-hour\n2027-01-04 09:00-17:30 PM" }
  week.asks([
    "levy:3: Which time is meant? That AM or PM doesn't fit the hour before it.",
    "    2027-01-04 09:00-17:30 PM",
  ])
}

test "both families' queries are asked, and nothing is paid" with scenarios {
  week = Case {
    okafor: okafor.replace("pickup 7:15 PM", "pickup 7:15"),
    levy: levy.replace("2027-01-04 17:00 out", ""),
  }

  week.asks([
    "okafor:2: Is that AM or PM? Say which, or add the line \"Clock: 24-hour\".",
    "    Mon 1/4 drop-off 8:30am, pickup 7:15",
    "levy:3: When was the pickup? If it was the next day, add the word \"overnight\".",
    "    2027-01-04 09:00 in",
  ])
}

test "one family's notes can't be given twice" with scenarios {
  expect Case { names: ("Levy", "LEVY"), okafor: levy }.run()
    == refusal("both files of notes are for Levy")
}

test "a bad agreement, file or week is refused" with scenarios {
  expect Case { ..sample, terms: "" }.run() == refusal("terms: there's no line for \"solo rate\"")
  expect sample.run_with("terms okafor x --week 2027-01-04")
    == refusal("\"x\": no such file or folder")
  expect Case { ..sample, week: "9999-12-31" }.run() == refusal("--week is out of range")
  expect sample.run_with("terms okafor levy").exit_code == 2
}

test "notes can't send control characters to the terminal" with scenarios {
  paid = Case { names: ("A\u{1b}[2J", "Levy"), levy }.run()
  expect paid.exit_code == 0 and not paid.stdout.has(0x1b)
  asked = Case { okafor: "\u{1b}[31m", levy }.run()
  expect asked.exit_code == 1 and not asked.stderr.has(0x1b)
}

test "each kind of unclear note gets its own question, at its own line" with scenarios {
  (note, question) = each(
    ("1/9 8am-17:30 PM", "Which time is meant? That AM or PM doesn't fit the hour before it."),
    ("1/9 5:30-6:30pm", "Does the PM go with both times?"),
    ("1/8 7:00 - 1/9 1am overnight", "Is 7:00 AM or PM? Say which at both ends of this overnight."),
    ("3/14 2:30am-4am", "Which time is meant? The clocks jumped over this one."),
    ("2027-11-07 1:30am-4am", "The clocks showed this time twice."),
    ("Sat 8am-5pm", "Which date was this?"),
    ("2/30 8am-5pm", "Which date is meant? There's no such day."),
    ("Sun 1/9/27 8am-5pm", "Which day is meant? 2027-01-09 is a Saturday.\n"),
    (
      "Sun 1/9 8am-5pm",
      "Which day is meant? 2027-01-09 is a Saturday. If it's in another year, write the year.",
    ),
    ("1/9 in 8am", "When was the pickup?"),
    ("1/9 out 5pm", "When was the drop-off?"),
    ("1/9 in 7pm overnight", "When was the other end of this overnight?"),
    ("1/9 8am-5pm canceled", "What does \"canceled\" mean?"),
    ("1/9 8am", "Which time goes with what?"),
    ("1/9 7pm-1am", "When did this end?"),
    ("8am-5pm 1/9", "Which time does that date go with?"),
    ("Family: Cohen", "Whose notes are these? The family has already been named."),
    ("Clock: army", "Which clock is meant?"),
  )
  run = Case { okafor, levy: "{levy}{note}" }.run_both_ways()
  expect run.exit_code == 1 and run.stdout == ""
  expect run.stderr.starts_with("levy:9: {question}")
  expect run.stderr.lines()[1..]
    == ["    {note}", "There's no statement until these are answered in the notes."]
}

test "a note in a family's name is asked about" with scenarios {
  week = Case { names: ("Okafor", "Levy 1/4 9am-5pm"), okafor }
  week.asks([
    "levy:1: Is that date or time part of the name? Put it on a line of its own.",
    "    Family: Levy 1/4 9am-5pm",
  ])
}

test "a repeated line is told which line it repeats" with scenarios {
  week = Case { okafor: "1/8 8am-5pm\n1/8 8am-5pm", levy }
  week.asks(["okafor:3: Was this noted twice? It repeats line 2.", "    1/8 8am-5pm"])
}

test "each mistake in the agreement is explained" with scenarios {
  (right, wrong, message) = each(
    ("Solo rate", "Tip", "line 1: expected one of these and a colon: solo rate, shared rate, "),
    ("Shared rate", "Solo rate", "line 2: \"solo rate\" is given twice"),
    ("$48.75", "lots", "line 3: expected dollars an hour"),
    ("40 hours", "169", "line 4: expected hours"),
    ("$48.75", "1.5", "the overtime rate is in dollars an hour, and can't be below"),
    ("Solo rate", "Booked", "line 1: expected a booking, such as \"Mon-Thu 8:30am-5:30pm for "),
    ("Solo", "Booked: Mon 5pm-9am for Levy\nSolo", "line 1: a booking runs forward"),
    ("Solo", "Booked: Mon 9am-5pm for Levy\nSick days: 1.5\nSolo", "line 2: expected whole days"),
    ("Solo", "Minimum visit: 12.5 hours\nSolo", "line 1: expected hours, such as 2.5, above 0 and"),
    ("Solo", "Sick days: 2\nSolo", "line 1: \"sick days\" needs a \"Booked:\" line"),
  )
  run = Case { ..sample, terms: sample_terms.replace(right, wrong) }.run()
  expect run.exit_code == 2 and run.stdout == ""
  expect run.stderr.starts_with("nanny-pay: terms: {message}")
}

test "one family's half isn't taken for the shared rate" with scenarios {
  terms = sample_terms.replace("Shared rate: $32.50", "Shared rate: $16.25")
  expect Case { ..sample, terms }.run() == refusal(
    "terms: the shared rate is for both families together, and can't be below the solo rate"
  )
}

test "a word with care after it is to be taken out, and not put behind a #" with scenarios {
  week = Case { okafor: "1/5/2027 9am-noon and 1pm-5pm", levy }
  week.asks([
    "okafor:2: What does \"and\" mean? Take it out, and write just the dates and times that count.",
    "    1/5/2027 9am-noon and 1pm-5pm",
  ])
}
