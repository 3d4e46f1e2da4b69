// Whole weeks with bookings, run through the real main.
import server/scenarios { CommandResult, run_command, write_file }
import ./main

const rates: Str = embed "../sample/agreement.txt"

const same_hours = """
  Booked: Mon-Thu 8am-5pm for Okafor
  Booked: Mon-Thu 8am-5pm for Levy
  Sick days: 2
  Vacation days: 10
  """

const own_hours = """
  Booked: Mon-Thu 8:30am-5:30pm for Okafor
  Booked: Fri 9am-noon for Okafor
  Booked: Mon-Fri 9am-5pm for Levy
  Sick days: 2
  Vacation days: 10
  """

// The bookings begin on line 7 of the agreement, and each family's notes on line 2 of its file.
data Case { booked: Text, okafor: Text = "", levy: Text = "", week: Text = "2027-01-04" }

fn Case.gives(self, expected: CommandResult, orders: [Str] = ["okafor levy", "levy okafor"]) {
  scenarios.run(main.main, autostart: false, () => {
    write_file("terms", "{rates}{@booked}")
    write_file("okafor", "Family: Okafor\n{@okafor}")
    write_file("levy", "Family: Levy\n{@levy}")
    for files in orders {
      expect run_command("terms {files} --week {@week}") == expected
    }
  })
}

fn Case.prints(self, statement: Str) { @gives(CommandResult { stdout: "{statement}\n" }) }

// Questions come in the order of the files, so this tries just one order.
fn Case.asks(self, questions: [Str]) {
  asked = "{questions.join("\n")}\nThere's no statement until these are answered in the notes.\n"
  @gives(CommandResult { exit_code: 1, stderr: asked }, ["okafor levy"])
}

test "a family that's away pays for the hours that it booked" with scenarios {
  week = Case {
    booked: same_hours,
    okafor: "1/4/2027 8am-5pm\n1/5 8am-5pm\n1/6 8am-5pm\n1/7 8am-5pm",
    levy: "# away all week",
    week: "2027-01-04",
  }

  statement = """
    Nanny's statement, Mon Jan 4 to Sun Jan 10, 2027

    Day        Levy  Okafor         Shared  Levy solo  Okafor solo
    Mon Jan 4        8:00am-5:00pm  0h 00m     0h 00m       9h 00m
    Tue Jan 5        8:00am-5:00pm  0h 00m     0h 00m       9h 00m
    Wed Jan 6        8:00am-5:00pm  0h 00m     0h 00m       9h 00m
    Thu Jan 7        8:00am-5:00pm  0h 00m     0h 00m       9h 00m
    Total                           0h 00m     0h 00m      36h 00m
    Worked 36h 00m, with 36h 00m guaranteed and overtime after 40h 00m.

    Billed     Day off   Shared  Levy solo  Okafor solo
    Mon Jan 4            9h 00m     0h 00m       0h 00m
    Tue Jan 5            9h 00m     0h 00m       0h 00m
    Wed Jan 6            9h 00m     0h 00m       0h 00m
    Thu Jan 7            9h 00m     0h 00m       0h 00m
    Total               36h 00m     0h 00m       0h 00m
    Paid days left in 2027: 2 sick, 10 vacation.

    Pay          Paid by     Time    Rate     Amount
    Shared       both     36h 00m  $32.50  $1,170.00
    Nanny's pay                            $1,170.00

    Shares                Levy   Okafor
    Half of $1,170.00  $585.00  $585.00
    Own hours            $0.00    $0.00
    Owes               $585.00  $585.00

    Levy's notes have no care in this week.
    """
  week.prints(statement)
}

test "bookings may overlap or span a clock change, and a family may have none" with scenarios {
  week = Case {
    booked: """
      Booked: Mon-Tue 9am-1pm for OKAFOR
      Booked: Tue noon-3pm for okafor
      Booked: Sun 1am-4am for Okafor
      Sick days: 0
      Vacation days: 366
      """,
    okafor: "3/8/2027 9am-1pm",
    levy: "3/9/2027 2pm-4:07pm",
    week: "2027-03-08",
  }

  statement = """
    Nanny's statement, Mon Mar 8 to Sun Mar 14, 2027

    Day        Levy           Okafor         Shared  Levy solo  Okafor solo
    Mon Mar 8                 9:00am-1:00pm  0h 00m     0h 00m       4h 00m
    Tue Mar 9  2:00pm-4:07pm                 0h 00m     2h 07m       0h 00m
    Total                                    0h 00m     2h 07m       4h 00m
    Worked 6h 07m, with 36h 00m guaranteed and overtime after 40h 00m.

    Billed      Day off  Shared  Levy solo  Okafor solo
    Mon Mar 8            0h 00m     0h 00m       4h 00m
    Tue Mar 9            1h 00m     1h 07m       5h 00m
    Sun Mar 14           0h 00m     0h 00m       2h 00m
    Total                1h 00m     1h 07m      11h 00m
    Paid days left in 2027: 0 sick, 366 vacation.

    Pay                     Paid by     Time    Rate     Amount
    Shared                  both      1h 00m  $32.50     $32.50
    Solo                    Levy      1h 07m  $24.00     $26.80
    Solo                    Okafor   11h 00m  $24.00    $264.00
    Guaranteed, not worked  both     22h 53m  $32.50    $743.71
    Nanny's pay                                       $1,067.01

    Shares              Levy   Okafor
    Half of $776.21  $388.11  $388.10
    Own hours         $26.80  $264.00
    Owes             $414.91  $652.10
    """
  week.prints(statement)
}

test "a booking for an unknown family is refused" with scenarios {
  week = Case {
    booked: own_hours.replace("Levy", "Levi"),
    okafor: "1/4/2027 8:30am-5:30pm",
    levy: "1/4/2027 9am-5pm",
  }

  message = "nanny-pay: terms: line 9: neither file of notes is for Levi\n"
  week.gives(CommandResult { exit_code: 2, stderr: message })
}

test "an unclear day off is queried" with scenarios {
  (note, question) = each(
    (
      "1/5 sick",
      "Does \"sick\" mean the nanny? Write \"nanny sick\", or for the child put # before it.",
    ),
    ("1/8 - 1/5 holiday", "Which days are meant? 2027-01-08 to 2027-01-05 runs backward."),
    (
      "1/5 to 3/6 nanny vacation",
      "Which days are meant? 2027-01-05 to 2027-03-06 is over 60 days.",
    ),
    (
      "1/5 nanny sick 8am-noon",
      "Is this a day off? Write only a date or a range, and \"holiday\", \"nanny sick\" or \"nanny vacation\". If it's a remark, put # before it.",
    ),
  )
  week = Case {
    booked: own_hours,
    okafor: "1/4/2027 8:30am-5:30pm\n{note}",
    levy: "1/4/2027 9am-5pm",
  }

  week.asks(["okafor:3: {question}", "    {note}"])
}

test "with no booking, a day off is queried" with scenarios {
  (note, word) = each(("1/5 holiday", "holiday"), ("1/5 nanny sick", "nanny"))
  week = Case { booked: "", levy: note }
  week.asks(["levy:2: What does \"{word}\" mean? If it's a remark, put # before it.", "    {note}"])
}

test "a sick day with a drop-off is queried" with scenarios {
  week = Case {
    booked: own_hours,
    okafor: "1/4/2027 8:30am-5:30pm\n1/5 nanny sick",
    levy: "1/4/2027 9am-5pm\n1/5 9am-5pm",
  }

  week.asks([
    "okafor:3: Was 2027-01-05 a day off? A drop-off is noted on that date.",
    "    1/5 nanny sick",
  ])
}

test "families that disagree about a day off are both asked" with scenarios {
  week = Case { booked: own_hours, okafor: "3/5 nanny sick", levy: "3/5\nnanny vacation" }
  question = "Which day off was 2027-03-05? It's noted as both sick and vacation."
  week.asks([
    "okafor:2: {question}",
    "    3/5 nanny sick",
    "levy:3: {question}",
    "    nanny vacation",
  ])
}
