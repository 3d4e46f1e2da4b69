// Whole weeks with bookings, run through the real main.
import server/scenarios
import ./cases { Case, full_time, refusal }

const same_hours = """
  Booked: Mon-Thu 8am-5pm for Okafor
  Booked: Mon-Thu 8am-5pm for Levy
  Sick days: 2
  Vacation days: 10
  """

const own_hours = """
  Booked: Mon-Thu 8:30am-5:30pm for Okafor
  Booked: Fri 9am-noon for Okafor
  Booked: Mon-Fri 9am-5pm for Levy
  Sick days: 2
  Vacation days: 10
  """

test "a family that's away pays for the hours that it booked" with scenarios {
  week = Case {
    booked: same_hours,
    okafor: """
      1/4/2027 8am-5pm
      1/5 8am-5pm
      1/6 8am-5pm
      1/7 8am-5pm
      """,
    levy: "# away all week",
    week: "2027-01-04",
  }

  statement = """
    Nanny's statement, Mon Jan 4 to Sun Jan 10, 2027

    Day        Levy  Okafor         Shared  Levy solo  Okafor solo
    Mon Jan 4        8:00am-5:00pm  0h 00m     0h 00m       9h 00m
    Tue Jan 5        8:00am-5:00pm  0h 00m     0h 00m       9h 00m
    Wed Jan 6        8:00am-5:00pm  0h 00m     0h 00m       9h 00m
    Thu Jan 7        8:00am-5:00pm  0h 00m     0h 00m       9h 00m
    Total                           0h 00m     0h 00m      36h 00m
    Worked 36h 00m, with 36h 00m guaranteed and overtime after 40h 00m.

    Billed     Day off   Shared  Levy solo  Okafor solo
    Mon Jan 4            9h 00m     0h 00m       0h 00m
    Tue Jan 5            9h 00m     0h 00m       0h 00m
    Wed Jan 6            9h 00m     0h 00m       0h 00m
    Thu Jan 7            9h 00m     0h 00m       0h 00m
    Total               36h 00m     0h 00m       0h 00m
    Paid days left in 2027: 2 sick, 10 vacation.

    Pay          Paid by     Time    Rate     Amount
    Shared       both     36h 00m  $32.50  $1,170.00
    Nanny's pay                            $1,170.00

    Shares                Levy   Okafor
    Half of $1,170.00  $585.00  $585.00
    Own hours            $0.00    $0.00
    Owes               $585.00  $585.00

    Levy's notes have no care in this week.
    """
  week.prints(statement)
}

test "bookings may overlap or span a clock change, and a family may have none" with scenarios {
  week = Case {
    booked: """
      Booked: Mon-Tue 9am-1pm for OKAFOR
      Booked: Tue noon-3pm for okafor
      Booked: Sun 1am-4am for Okafor
      Sick days: 0
      Vacation days: 366
      """,
    okafor: "3/8/2027 9am-1pm",
    levy: "3/9/2027 2pm-4:07pm",
    week: "2027-03-08",
  }

  statement = """
    Nanny's statement, Mon Mar 8 to Sun Mar 14, 2027

    Day        Levy           Okafor         Shared  Levy solo  Okafor solo
    Mon Mar 8                 9:00am-1:00pm  0h 00m     0h 00m       4h 00m
    Tue Mar 9  2:00pm-4:07pm                 0h 00m     2h 07m       0h 00m
    Total                                    0h 00m     2h 07m       4h 00m
    Worked 6h 07m, with 36h 00m guaranteed and overtime after 40h 00m.

    Billed      Day off  Shared  Levy solo  Okafor solo
    Mon Mar 8            0h 00m     0h 00m       4h 00m
    Tue Mar 9            1h 00m     1h 07m       5h 00m
    Sun Mar 14           0h 00m     0h 00m       2h 00m
    Total                1h 00m     1h 07m      11h 00m
    Paid days left in 2027: 0 sick, 366 vacation.

    Pay                     Paid by     Time    Rate     Amount
    Shared                  both      1h 00m  $32.50     $32.50
    Solo                    Levy      1h 07m  $24.00     $26.80
    Solo                    Okafor   11h 00m  $24.00    $264.00
    Guaranteed, not worked  both     22h 53m  $32.50    $743.71
    Nanny's pay                                       $1,067.01

    Shares              Levy   Okafor
    Half of $776.21  $388.11  $388.10
    Own hours         $26.80  $264.00
    Owes             $414.91  $652.10
    """
  week.prints(statement)
}

test "a booking for an unknown family is refused" with scenarios {
  week = Case {
    booked: own_hours.replace("Levy", "Levi"),
    okafor: "1/4/2027 8:30am-5:30pm",
    levy: "1/4/2027 9am-5pm",
  }

  expect week.run_both_ways() == refusal("terms: line 9: neither file of notes is for Levi")
}

test "an unclear day off is queried" with scenarios {
  (note, question) = each(
    (
      "1/5 sick",
      "Does \"sick\" mean the nanny? Write \"nanny sick\", or for the child put # before it.",
    ),
    (
      "sick Tue 1/5",
      "Does \"sick\" mean the nanny? Write \"nanny sick\". Is it the child? Take it out, and write just the dates and times that count.",
    ),
    (
      "Tue 1/5 nanny sick until Fri 1/8",
      "Is this a day off? Write only a date or a range, and \"holiday\", \"nanny sick\" or \"nanny vacation\". Is a word only a remark? Take it out, and write just the dates and times that count.",
    ),
    ("1/8 - 1/5 holiday", "Which days are meant? 2027-01-08 to 2027-01-05 runs backward."),
    (
      "1/5 to 3/6 nanny vacation",
      "Which days are meant? 2027-01-05 to 2027-03-06 is over 60 days.",
    ),
    (
      "1/5 nanny sick 8am-noon",
      "Is this a day off? Write only a date or a range, and \"holiday\", \"nanny sick\" or \"nanny vacation\". If it's a remark, put # before it.",
    ),
  )
  week = Case {
    booked: own_hours,
    okafor: "1/4/2027 8:30am-5:30pm\n{note}",
    levy: "1/4/2027 9am-5pm",
  }

  week.asks(["okafor:3: {question}", "    {note}"])
}

test "with no booking, a day off is queried" with scenarios {
  (note, word) = each(("1/5 holiday", "holiday"), ("1/5 nanny sick", "nanny"))
  week = Case { levy: note }
  week.asks(["levy:2: What does \"{word}\" mean? If it's a remark, put # before it.", "    {note}"])
}

test "a sick day with a drop-off is queried" with scenarios {
  week = Case {
    booked: own_hours.replace("days: 10", each("days: 10", "days: 7")),
    okafor: "1/4/2027 8:30am-5:30pm\nTue 1/5 nanny sick",
    levy: "1/4/2027 9am-5pm\n1/5 9am-5pm",
  }

  week.asks([
    "okafor:3: Was 2027-01-05 a day off? A drop-off is noted on that date.",
    "    Tue 1/5 nanny sick",
  ])
}

test "families that disagree about a day off are both asked" with scenarios {
  week = Case { booked: own_hours, okafor: "Fri 3/5 nanny sick", levy: "Fri 3/5\nnanny vacation" }
  question = "Which day off was 2027-03-05? It's noted as both sick and vacation."
  week.asks([
    "okafor:2: {question}",
    "    Fri 3/5 nanny sick",
    "levy:3: {question}",
    "    nanny vacation",
  ])
}

test "a sick day in the other family's range of vacation is queried in both" with scenarios {
  week = Case {
    booked: own_hours.replace("days: 10", "days: 7"),
    okafor: "1/4/2027 8:30am-5:30pm\nFri 3/5 nanny sick",
    levy: "1/4/2027 9am-5pm\nMon 3/1 - 3/5 nanny vacation",
  }

  question = "Which day off was 2027-03-05? It's noted as both sick and vacation."
  week.asks([
    "okafor:3: {question}",
    "    Fri 3/5 nanny sick",
    "levy:3: {question}",
    "    Mon 3/1 - 3/5 nanny vacation",
  ])
}

test "a holiday and a sick day are billed as booked, and count toward overtime" with scenarios {
  week = Case {
    booked: own_hours,
    okafor: """
      Mon 1/18/2027 holiday
      Tue 1/19 8:30am-7pm
      Wed 1/20
        Nanny sick
      Thu 1/21 10am-5:30pm
      Fri 1/22 9am-2pm
      """,
    levy: """
      2027-01-18 10am-noon
      2027-01-19 9am-5pm
      2027-01-20 nanny sick
      2027-01-21 9am-5pm
      """,
    week: "2027-01-18",
  }

  statement = """
    Nanny's statement, Mon Jan 18 to Sun Jan 24, 2027

    Day         Levy             Okafor           Shared  Levy solo  Okafor solo
    Mon Jan 18  10:00am-12:00pm                   0h 00m     2h 00m       0h 00m
    Tue Jan 19  9:00am-5:00pm    8:30am-7:00pm    8h 00m     0h 00m       2h 30m
    Thu Jan 21  9:00am-5:00pm    10:00am-5:30pm   7h 00m     1h 00m       0h 30m
    Fri Jan 22                   9:00am-2:00pm    0h 00m     0h 00m       5h 00m
    Total                                        15h 00m     3h 00m       8h 00m
    Worked 26h 00m, with 36h 00m guaranteed and overtime after 40h 00m.

    Billed      Day off   Shared  Levy solo  Okafor solo
    Mon Jan 18  holiday   8h 00m     0h 00m       1h 00m
    Tue Jan 19            8h 00m     0h 00m       2h 30m
    Wed Jan 20  sick      8h 00m     0h 00m       1h 00m
    Thu Jan 21            8h 00m     0h 00m       1h 00m
    Fri Jan 22            5h 00m     3h 00m       0h 00m
    Total                37h 00m     3h 00m       5h 30m
    Paid days left in 2027: 1 sick, 10 vacation.

    Pay          Paid by     Time    Rate     Amount
    Shared       both     37h 00m  $32.50  $1,202.50
    Solo         Levy      1h 30m  $24.00     $36.00
    Solo         Okafor    1h 30m  $24.00     $36.00
    Overtime     Levy      1h 30m  $48.75     $73.13
    Overtime     Okafor    4h 00m  $48.75    $195.00
    Nanny's pay                            $1,542.63

    2h 30m of overtime came from Okafor's solo hours.
    3h 00m of overtime came from both families' solo hours together, so each takes half.

    Shares                Levy   Okafor
    Half of $1,202.50  $601.25  $601.25
    Own hours          $109.13  $231.00
    Owes               $710.38  $832.25
    """
  week.prints(statement)
}

test "a sick day past the allowance is unpaid, apart from care that runs on into it"
    with scenarios {
  week = Case {
    booked: same_hours,
    okafor: """
      12/29/2026 nanny sick
      Tue 1/5 nanny sick
      Fri 1/8
        # she texted at 7
        nanny sick
      # Sat 1/9
      1/12 8am-5pm
      1/12 7pm - 1/13 1am overnight
      1/14 8am-5pm
      1/19 - Wed 1/20 nanny vacation
      """,
    levy: """
      1/13/2027 nanny sick
      Mon 1/11 nanny sick
      1/12 8am-5pm
      1/14 8am-5pm
      """,
    week: "2027-01-11",
  }

  statement = """
    Nanny's statement, Mon Jan 11 to Sun Jan 17, 2027

    Day         Levy           Okafor            Shared  Levy solo  Okafor solo
    Tue Jan 12  8:00am-5:00pm  8:00am-5:00pm     9h 00m     0h 00m       5h 00m
                               7:00pm-midnight
    Wed Jan 13                 midnight-1:00am   0h 00m     0h 00m       1h 00m
    Thu Jan 14  8:00am-5:00pm  8:00am-5:00pm     9h 00m     0h 00m       0h 00m
    Total                                       18h 00m     0h 00m       6h 00m
    Worked 24h 00m, with 27h 00m guaranteed and overtime after 40h 00m.

    Billed      Day off        Shared  Levy solo  Okafor solo
    Mon Jan 11  sick           9h 00m     0h 00m       0h 00m
    Tue Jan 12                 9h 00m     0h 00m       5h 00m
    Wed Jan 13  sick, unpaid   0h 00m     0h 00m       1h 00m
    Thu Jan 14                 9h 00m     0h 00m       0h 00m
    Total                     27h 00m     0h 00m       6h 00m
    Paid days left in 2027: 0 sick, 10 vacation.

    Pay          Paid by     Time    Rate     Amount
    Shared       both     27h 00m  $32.50    $877.50
    Solo         Okafor    6h 00m  $24.00    $144.00
    Nanny's pay                            $1,021.50

    Shares              Levy   Okafor
    Half of $877.50  $438.75  $438.75
    Own hours          $0.00  $144.00
    Owes             $438.75  $582.75
    """
  week.prints(statement)
}

test "vacation runs out, and each year has its own allowance" with scenarios {
  week = Case {
    booked: own_hours.replace("days: 10", "days: 6"),
    okafor: "12/21/2026 - 1/5 nanny vacation",
    levy: """
      12/25/2026 holiday
      Mon 12/28 to 12/29 nanny vacation
      Fri 1/1 holiday
      """,
    week: "2026-12-28",
  }

  statement = """
    Nanny's statement, Mon Dec 28 to Sun Jan 3, 2027

    Day    Levy  Okafor  Shared  Levy solo  Okafor solo
    Total                0h 00m     0h 00m       0h 00m
    Worked 0h 00m, with 18h 00m guaranteed and overtime after 40h 00m.

    Billed      Day off            Shared  Levy solo  Okafor solo
    Mon Dec 28  vacation           8h 00m     0h 00m       1h 00m
    Tue Dec 29  vacation           8h 00m     0h 00m       1h 00m
    Wed Dec 30  vacation, unpaid   0h 00m     0h 00m       0h 00m
    Thu Dec 31  vacation, unpaid   0h 00m     0h 00m       0h 00m
    Fri Jan 1   holiday            3h 00m     5h 00m       0h 00m
    Sat Jan 2   vacation           0h 00m     0h 00m       0h 00m
    Sun Jan 3   vacation           0h 00m     0h 00m       0h 00m
    Total                         19h 00m     5h 00m       2h 00m
    Paid days left in 2027: 2 sick, 6 vacation.

    Pay          Paid by     Time    Rate   Amount
    Shared       both     19h 00m  $32.50  $617.50
    Solo         Levy      5h 00m  $24.00  $120.00
    Solo         Okafor    2h 00m  $24.00   $48.00
    Nanny's pay                            $785.50

    Shares              Levy   Okafor
    Half of $617.50  $308.75  $308.75
    Own hours        $120.00   $48.00
    Owes             $428.75  $356.75

    Levy's notes have no care in this week.
    Okafor's notes have no care in this week.
    """
  week.prints(statement)
}

test "a vacation is paid up to the last day of its allowance" with scenarios {
  week = Case {
    booked: own_hours.replace("days: 10", "days: 7"),
    okafor: "Mon 12/21/2026 - Tue 1/5 nanny vacation",
    levy: """
      Fri 12/25/2026 holiday
      Mon 12/28 to 12/29 nanny vacation
      Fri 1/1 holiday
      """,
    week: "2026-12-28",
  }

  statement = """
    Nanny's statement, Mon Dec 28 to Sun Jan 3, 2027

    Day    Levy  Okafor  Shared  Levy solo  Okafor solo
    Total                0h 00m     0h 00m       0h 00m
    Worked 0h 00m, with 27h 00m guaranteed and overtime after 40h 00m.

    Billed      Day off            Shared  Levy solo  Okafor solo
    Mon Dec 28  vacation           8h 00m     0h 00m       1h 00m
    Tue Dec 29  vacation           8h 00m     0h 00m       1h 00m
    Wed Dec 30  vacation           8h 00m     0h 00m       1h 00m
    Thu Dec 31  vacation, unpaid   0h 00m     0h 00m       0h 00m
    Fri Jan 1   holiday            3h 00m     5h 00m       0h 00m
    Sat Jan 2   vacation           0h 00m     0h 00m       0h 00m
    Sun Jan 3   vacation           0h 00m     0h 00m       0h 00m
    Total                         27h 00m     5h 00m       3h 00m
    Paid days left in 2027: 2 sick, 7 vacation.

    Pay          Paid by     Time    Rate     Amount
    Shared       both     27h 00m  $32.50    $877.50
    Solo         Levy      5h 00m  $24.00    $120.00
    Solo         Okafor    3h 00m  $24.00     $72.00
    Nanny's pay                            $1,069.50

    Shares              Levy   Okafor
    Half of $877.50  $438.75  $438.75
    Own hours        $120.00   $72.00
    Owes             $558.75  $510.75

    Levy's notes have no care in this week.
    Okafor's notes have no care in this week.
    """
  week.prints(statement)
}

const holidays = """
  1/1/2027 holiday
  1/18/2027 holiday
  5/31/2027 holiday
  7/5/2027 holiday
  9/6/2027 holiday
  11/25/2027 holiday
  12/24/2027 holiday
  """

fn full_time_week(okafor: Str, week: Str = "2027-01-04") -> Case {
  Case { booked: full_time, okafor, levy: "1/4/2027 9am-5pm", week }
}

const which_year = "Which year is this in? Write the year, since a day off above leaves it unclear."

test "a date that a day off would move to another year is asked for its year" with scenarios {
  (notes, line) = each(
    ("1/4/2027 9am-5pm\n7/1/2027 - 7/9 nanny vacation\n1/5 9am-9pm", 4),
    ("{holidays}\n1/4 9am-5pm\n1/5 9am-9pm", 9),
    ("1/4/2027 9am-5pm\n8/2/2027 - 8/13 nanny vacation\nWed 1/6 nanny sick", 4),
    ("1/4/2027 9am-5pm\n8/2/2027\n  nanny vacation\n1/5 9am-9pm", 5),
    ("1/4/2027 9am-5pm\nMon 5/31 holiday\n9/7 9am-9pm", 4),
  )
  week = full_time_week(notes, each("2027-01-04", "2026-11-02"))
  week.asks(["okafor:{line}: {which_year}", "    {notes.lines()[line - 2]}"])
}

test "each family is asked for a year, even in a week that's far from the line" with scenarios {
  notes = "1/4/2027 9am-5pm\nMon 5/31 holiday\n9/7 9am-9pm\n9/8 9am-9pm"
  week = Case { ..full_time_week(notes, each("2027-09-06", "2031-07-07")), levy: notes }
  week.asks([
    "okafor:4: {which_year}",
    "    9/7 9am-9pm",
    "levy:4: {which_year}",
    "    9/7 9am-9pm",
  ])
}

test "a vacation that's under six months ahead leaves this week's overtime alone" with scenarios {
  week = full_time_week("1/4/2027 9am-5pm\nMon 3/15 - 3/19 nanny vacation\n1/5 9am-9pm")
  statement = """
    Nanny's statement, Mon Jan 4 to Sun Jan 10, 2027

    Day        Levy           Okafor         Shared  Levy solo  Okafor solo
    Mon Jan 4  9:00am-5:00pm  9:00am-5:00pm  8h 00m     0h 00m       0h 00m
    Tue Jan 5                 9:00am-9:00pm  0h 00m     0h 00m      12h 00m
    Total                                    8h 00m     0h 00m      12h 00m
    Worked 20h 00m, with 36h 00m guaranteed and overtime after 40h 00m.

    Billed     Day off   Shared  Levy solo  Okafor solo
    Mon Jan 4            8h 00m     0h 00m       0h 00m
    Tue Jan 5            8h 00m     0h 00m       4h 00m
    Wed Jan 6            8h 00m     0h 00m       0h 00m
    Thu Jan 7            8h 00m     0h 00m       0h 00m
    Fri Jan 8            8h 00m     0h 00m       0h 00m
    Total               40h 00m     0h 00m       4h 00m
    Paid days left in 2027: 2 sick, 10 vacation.

    Pay          Paid by     Time    Rate     Amount
    Shared       both     40h 00m  $32.50  $1,300.00
    Overtime     Okafor    4h 00m  $48.75    $195.00
    Nanny's pay                            $1,495.00

    4h 00m of overtime came from Okafor's solo hours.

    Shares                Levy   Okafor
    Half of $1,300.00  $650.00  $650.00
    Own hours            $0.00  $195.00
    Owes               $650.00  $845.00
    """
  week.prints(statement)
}

test "a summer vacation leaves the overtime alone once the next date has its year" with scenarios {
  week = full_time_week(
    "1/4/2027 9am-5pm\n7/1/2027 - 7/9 nanny vacation\n1/5/2027 9am-9pm\nWed 1/6 nanny sick"
  )
  statement = """
    Nanny's statement, Mon Jan 4 to Sun Jan 10, 2027

    Day        Levy           Okafor         Shared  Levy solo  Okafor solo
    Mon Jan 4  9:00am-5:00pm  9:00am-5:00pm  8h 00m     0h 00m       0h 00m
    Tue Jan 5                 9:00am-9:00pm  0h 00m     0h 00m      12h 00m
    Total                                    8h 00m     0h 00m      12h 00m
    Worked 20h 00m, with 36h 00m guaranteed and overtime after 40h 00m.

    Billed     Day off   Shared  Levy solo  Okafor solo
    Mon Jan 4            8h 00m     0h 00m       0h 00m
    Tue Jan 5            8h 00m     0h 00m       4h 00m
    Wed Jan 6  sick      8h 00m     0h 00m       0h 00m
    Thu Jan 7            8h 00m     0h 00m       0h 00m
    Fri Jan 8            8h 00m     0h 00m       0h 00m
    Total               40h 00m     0h 00m       4h 00m
    Paid days left in 2027: 1 sick, 10 vacation.

    Pay          Paid by     Time    Rate     Amount
    Shared       both     40h 00m  $32.50  $1,300.00
    Overtime     Okafor    4h 00m  $48.75    $195.00
    Nanny's pay                            $1,495.00

    4h 00m of overtime came from Okafor's solo hours.

    Shares                Levy   Okafor
    Half of $1,300.00  $650.00  $650.00
    Own hours            $0.00  $195.00
    Owes               $650.00  $845.00
    """
  week.prints(statement)
}

test "holidays may be listed first, if the first date of care has its year" with scenarios {
  week = full_time_week("{holidays}\n1/4/2027 9am-5pm\n1/19 9am-9pm", "2027-01-18")
  statement = """
    Nanny's statement, Mon Jan 18 to Sun Jan 24, 2027

    Day         Levy  Okafor         Shared  Levy solo  Okafor solo
    Tue Jan 19        9:00am-9:00pm  0h 00m     0h 00m      12h 00m
    Total                            0h 00m     0h 00m      12h 00m
    Worked 12h 00m, with 36h 00m guaranteed and overtime after 40h 00m.

    Billed      Day off   Shared  Levy solo  Okafor solo
    Mon Jan 18  holiday   8h 00m     0h 00m       0h 00m
    Tue Jan 19            8h 00m     0h 00m       4h 00m
    Wed Jan 20            8h 00m     0h 00m       0h 00m
    Thu Jan 21            8h 00m     0h 00m       0h 00m
    Fri Jan 22            8h 00m     0h 00m       0h 00m
    Total                40h 00m     0h 00m       4h 00m
    Paid days left in 2027: 2 sick, 10 vacation.

    Pay          Paid by     Time    Rate     Amount
    Shared       both     40h 00m  $32.50  $1,300.00
    Overtime     Okafor    4h 00m  $48.75    $195.00
    Nanny's pay                            $1,495.00

    4h 00m of overtime came from Okafor's solo hours.

    Shares                Levy   Okafor
    Half of $1,300.00  $650.00  $650.00
    Own hours            $0.00  $195.00
    Owes               $650.00  $845.00

    Levy's notes have no care in this week.
    Not paid here: Levy's 1 stretch outside this week.
    Not paid here: Okafor's 1 stretch outside this week.
    """
  week.prints(statement)
}

const year_or_weekday = "Which year is this day off in? Write the year or the weekday in this date."

const christmas = """
  9/8/2026 9am-5pm
  12/14 9am-5pm
  Mon 12/21 - 12/25 nanny vacation
  1/4 9am-5pm
  7/12 - 7/23 nanny vacation
  1/5 9am-5pm
  """

test "next summer's vacation is asked for its year, whatever the week" with scenarios {
  week = Case { booked: full_time, okafor: christmas, week: each("2026-12-21", "2027-07-12") }
  week.asks(["okafor:6: {year_or_weekday}", "    7/12 - 7/23 nanny vacation"])
}

test "a second vacation isn't paid because the first was put in another year" with scenarios {
  notes = """
    1/4/2027 9am-5pm
    7/12 - 7/23 nanny vacation
    1/5 9am-5pm
    6/1 9am-5pm
    10/4 - 10/15 nanny vacation
    """
  full_time_week(notes, "2027-10-04").asks([
    "okafor:3: {year_or_weekday}",
    "    7/12 - 7/23 nanny vacation",
    "okafor:6: {year_or_weekday}",
    "    10/4 - 10/15 nanny vacation",
  ])
}

test "with its year, next summer's vacation leaves the Christmas pay alone" with scenarios {
  week = Case {
    booked: full_time,
    okafor: christmas.replace("7/12", "7/12/2027").replace("1/5 ", "1/5/2027 "),
    week: "2026-12-21",
  }

  statement = """
    Nanny's statement, Mon Dec 21 to Sun Dec 27, 2026

    Day    Levy  Okafor  Shared  Levy solo  Okafor solo
    Total                0h 00m     0h 00m       0h 00m
    Worked 0h 00m, with 36h 00m guaranteed and overtime after 40h 00m.

    Billed      Day off    Shared  Levy solo  Okafor solo
    Mon Dec 21  vacation   8h 00m     0h 00m       0h 00m
    Tue Dec 22  vacation   8h 00m     0h 00m       0h 00m
    Wed Dec 23  vacation   8h 00m     0h 00m       0h 00m
    Thu Dec 24  vacation   8h 00m     0h 00m       0h 00m
    Fri Dec 25  vacation   8h 00m     0h 00m       0h 00m
    Total                 40h 00m     0h 00m       0h 00m
    Paid days left in 2026: 2 sick, 5 vacation.

    Pay          Paid by     Time    Rate     Amount
    Shared       both     40h 00m  $32.50  $1,300.00
    Nanny's pay                            $1,300.00

    Shares                Levy   Okafor
    Half of $1,300.00  $650.00  $650.00
    Own hours            $0.00    $0.00
    Owes               $650.00  $650.00

    Levy's notes have no care in this week.
    Okafor's notes have no care in this week.
    Not paid here: Okafor's 4 stretches outside this week.
    """
  week.prints(statement)
}

const split_range =
  "Does this go on from the line above? Write a range of days off on one line, and each day of care"
    + " with its own times."

const unused_date = "What happened on this date? Note its care or its day off. If nothing happened, put # at the start"
  + " of the line."

test "a range that runs onto a second line is queried there" with scenarios {
  (first, second) = each(
    ("Mon 1/4/2027 nanny sick", "  until Fri 1/8"),
    ("Mon 1/4/2027 9am-7pm", "until Fri 1/8"),
    ("Mon 1/4/2027 9am-7pm", "to Fri 1/8 9am-7pm"),
  )
  week = Case { booked: full_time, okafor: "{first}\n{second}" }
  week.asks(["okafor:3: {split_range}", "    {second.trim()}"])
}

test "dates that are listed above a day off are queried, whatever the week" with scenarios {
  week = Case {
    booked: full_time,
    okafor: "Mon 2/15/2027\nTue 2/16\nWed 2/17\nnanny vacation",
    week: each("2027-02-15", "2027-01-04"),
  }

  week.asks([
    "okafor:2: {unused_date}",
    "    Mon 2/15/2027",
    "okafor:3: {unused_date}",
    "    Tue 2/16",
  ])
}

test "a date with only a remark is queried, even with no booking" with scenarios {
  week = Case { okafor: "1/4/2027 9am-5pm\n7/12/2027 # we're away\n1/5 9am-9pm" }
  week.asks(["okafor:3: {unused_date}", "    7/12/2027"])
}
