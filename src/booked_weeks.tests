// Whole weeks with bookings, run through the real main.
import server/scenarios
import ./cases { Case, refusal }

const same_hours = """
  Booked: Mon-Thu 8am-5pm for Okafor
  Booked: Mon-Thu 8am-5pm for Levy
  Sick days: 2
  Vacation days: 10
  """

const own_hours = """
  Booked: Mon-Thu 8:30am-5:30pm for Okafor
  Booked: Fri 9am-noon for Okafor
  Booked: Mon-Fri 9am-5pm for Levy
  Sick days: 2
  Vacation days: 10
  """

test "a family that's away pays for the hours that it booked" with scenarios {
  week = Case {
    booked: same_hours,
    okafor: """
      1/4/2027 8am-5pm
      1/5 8am-5pm
      1/6 8am-5pm
      1/7 8am-5pm
      """,
    levy: "# away all week",
    week: "2027-01-04",
  }

  statement = """
    Nanny's statement, Mon Jan 4 to Sun Jan 10, 2027

    Day        Levy  Okafor         Shared  Levy solo  Okafor solo
    Mon Jan 4        8:00am-5:00pm  0h 00m     0h 00m       9h 00m
    Tue Jan 5        8:00am-5:00pm  0h 00m     0h 00m       9h 00m
    Wed Jan 6        8:00am-5:00pm  0h 00m     0h 00m       9h 00m
    Thu Jan 7        8:00am-5:00pm  0h 00m     0h 00m       9h 00m
    Total                           0h 00m     0h 00m      36h 00m
    Worked 36h 00m, with 36h 00m guaranteed and overtime after 40h 00m.

    Billed     Day off   Shared  Levy solo  Okafor solo
    Mon Jan 4            9h 00m     0h 00m       0h 00m
    Tue Jan 5            9h 00m     0h 00m       0h 00m
    Wed Jan 6            9h 00m     0h 00m       0h 00m
    Thu Jan 7            9h 00m     0h 00m       0h 00m
    Total               36h 00m     0h 00m       0h 00m
    Paid days left in 2027: 2 sick, 10 vacation.

    Pay          Paid by     Time    Rate     Amount
    Shared       both     36h 00m  $32.50  $1,170.00
    Nanny's pay                            $1,170.00

    Shares                Levy   Okafor
    Half of $1,170.00  $585.00  $585.00
    Own hours            $0.00    $0.00
    Owes               $585.00  $585.00

    Levy's notes have no care in this week.
    """
  week.prints(statement)
}

test "bookings may overlap or span a clock change, and a family may have none" with scenarios {
  week = Case {
    booked: """
      Booked: Mon-Tue 9am-1pm for OKAFOR
      Booked: Tue noon-3pm for okafor
      Booked: Sun 1am-4am for Okafor
      Sick days: 0
      Vacation days: 366
      """,
    okafor: "3/8/2027 9am-1pm",
    levy: "3/9/2027 2pm-4:07pm",
    week: "2027-03-08",
  }

  statement = """
    Nanny's statement, Mon Mar 8 to Sun Mar 14, 2027

    Day        Levy           Okafor         Shared  Levy solo  Okafor solo
    Mon Mar 8                 9:00am-1:00pm  0h 00m     0h 00m       4h 00m
    Tue Mar 9  2:00pm-4:07pm                 0h 00m     2h 07m       0h 00m
    Total                                    0h 00m     2h 07m       4h 00m
    Worked 6h 07m, with 36h 00m guaranteed and overtime after 40h 00m.

    Billed      Day off  Shared  Levy solo  Okafor solo
    Mon Mar 8            0h 00m     0h 00m       4h 00m
    Tue Mar 9            1h 00m     1h 07m       5h 00m
    Sun Mar 14           0h 00m     0h 00m       2h 00m
    Total                1h 00m     1h 07m      11h 00m
    Paid days left in 2027: 0 sick, 366 vacation.

    Pay                     Paid by     Time    Rate     Amount
    Shared                  both      1h 00m  $32.50     $32.50
    Solo                    Levy      1h 07m  $24.00     $26.80
    Solo                    Okafor   11h 00m  $24.00    $264.00
    Guaranteed, not worked  both     22h 53m  $32.50    $743.71
    Nanny's pay                                       $1,067.01

    Shares              Levy   Okafor
    Half of $776.21  $388.11  $388.10
    Own hours         $26.80  $264.00
    Owes             $414.91  $652.10
    """
  week.prints(statement)
}

test "a booking for an unknown family is refused" with scenarios {
  week = Case {
    booked: own_hours.replace("Levy", "Levi"),
    okafor: "1/4/2027 8:30am-5:30pm",
    levy: "1/4/2027 9am-5pm",
  }

  expect week.run_both_ways() == refusal("terms: line 9: neither file of notes is for Levi")
}

test "an unclear day off is queried" with scenarios {
  (note, question) = each(
    (
      "1/5 sick",
      "Does \"sick\" mean the nanny? Write \"nanny sick\", or for the child put # before it.",
    ),
    (
      "sick Tue 1/5",
      "Does \"sick\" mean the nanny? Write \"nanny sick\". Is it the child? Take it out, and write just the dates and times that count.",
    ),
    (
      "Tue 1/5 nanny sick until Fri 1/8",
      "Is this a day off? Write only a date or a range, and \"holiday\", \"nanny sick\" or \"nanny vacation\". Is a word only a remark? Take it out, and write just the dates and times that count.",
    ),
    ("1/8 - 1/5 holiday", "Which days are meant? 2027-01-08 to 2027-01-05 runs backward."),
    (
      "1/5 to 3/6 nanny vacation",
      "Which days are meant? 2027-01-05 to 2027-03-06 is over 60 days.",
    ),
    (
      "1/5 nanny sick 8am-noon",
      "Is this a day off? Write only a date or a range, and \"holiday\", \"nanny sick\" or \"nanny vacation\". If it's a remark, put # before it.",
    ),
  )
  week = Case {
    booked: own_hours,
    okafor: "1/4/2027 8:30am-5:30pm\n{note}",
    levy: "1/4/2027 9am-5pm",
  }

  week.asks(["okafor:3: {question}", "    {note}"])
}

test "with no booking, a day off is queried" with scenarios {
  (note, word) = each(("1/5 holiday", "holiday"), ("1/5 nanny sick", "nanny"))
  week = Case { levy: note }
  week.asks(["levy:2: What does \"{word}\" mean? If it's a remark, put # before it.", "    {note}"])
}

test "a sick day with a drop-off is queried" with scenarios {
  week = Case {
    booked: own_hours.replace("days: 10", each("days: 10", "days: 7")),
    okafor: "1/4/2027 8:30am-5:30pm\nTue 1/5 nanny sick",
    levy: "1/4/2027 9am-5pm\n1/5 9am-5pm",
  }

  week.asks([
    "okafor:3: Was 2027-01-05 a day off? A drop-off is noted on that date.",
    "    Tue 1/5 nanny sick",
  ])
}

test "families that disagree about a day off are both asked" with scenarios {
  week = Case { booked: own_hours, okafor: "Fri 3/5 nanny sick", levy: "Fri 3/5\nnanny vacation" }
  question = "Which day off was 2027-03-05? It's noted as both sick and vacation."
  week.asks([
    "okafor:2: {question}",
    "    Fri 3/5 nanny sick",
    "levy:3: {question}",
    "    nanny vacation",
  ])
}

test "a sick day in the other family's range of vacation is queried in both" with scenarios {
  week = Case {
    booked: own_hours.replace("days: 10", "days: 7"),
    okafor: "1/4/2027 8:30am-5:30pm\nFri 3/5 nanny sick",
    levy: "1/4/2027 9am-5pm\nMon 3/1 - 3/5 nanny vacation",
  }

  question = "Which day off was 2027-03-05? It's noted as both sick and vacation."
  week.asks([
    "okafor:3: {question}",
    "    Fri 3/5 nanny sick",
    "levy:3: {question}",
    "    Mon 3/1 - 3/5 nanny vacation",
  ])
}

test "a holiday and a sick day are billed as booked, and count toward overtime" with scenarios {
  week = Case {
    booked: own_hours,
    okafor: """
      Mon 1/18/2027 holiday
      Tue 1/19 8:30am-7pm
      Wed 1/20
        Nanny sick
      Thu 1/21 10am-5:30pm
      Fri 1/22 9am-2pm
      """,
    levy: """
      2027-01-18 10am-noon
      2027-01-19 9am-5pm
      2027-01-20 nanny sick
      2027-01-21 9am-5pm
      """,
    week: "2027-01-18",
  }

  statement = """
    Nanny's statement, Mon Jan 18 to Sun Jan 24, 2027

    Day         Levy             Okafor           Shared  Levy solo  Okafor solo
    Mon Jan 18  10:00am-12:00pm                   0h 00m     2h 00m       0h 00m
    Tue Jan 19  9:00am-5:00pm    8:30am-7:00pm    8h 00m     0h 00m       2h 30m
    Thu Jan 21  9:00am-5:00pm    10:00am-5:30pm   7h 00m     1h 00m       0h 30m
    Fri Jan 22                   9:00am-2:00pm    0h 00m     0h 00m       5h 00m
    Total                                        15h 00m     3h 00m       8h 00m
    Worked 26h 00m, with 36h 00m guaranteed and overtime after 40h 00m.

    Billed      Day off   Shared  Levy solo  Okafor solo
    Mon Jan 18  holiday   8h 00m     0h 00m       1h 00m
    Tue Jan 19            8h 00m     0h 00m       2h 30m
    Wed Jan 20  sick      8h 00m     0h 00m       1h 00m
    Thu Jan 21            8h 00m     0h 00m       1h 00m
    Fri Jan 22            5h 00m     3h 00m       0h 00m
    Total                37h 00m     3h 00m       5h 30m
    Paid days left in 2027: 1 sick, 10 vacation.

    Pay          Paid by     Time    Rate     Amount
    Shared       both     37h 00m  $32.50  $1,202.50
    Solo         Levy      1h 30m  $24.00     $36.00
    Solo         Okafor    1h 30m  $24.00     $36.00
    Overtime     Levy      1h 30m  $48.75     $73.13
    Overtime     Okafor    4h 00m  $48.75    $195.00
    Nanny's pay                            $1,542.63

    2h 30m of overtime came from Okafor's solo hours.
    3h 00m of overtime came from both families' solo hours together, so each takes half.

    Shares                Levy   Okafor
    Half of $1,202.50  $601.25  $601.25
    Own hours          $109.13  $231.00
    Owes               $710.38  $832.25
    """
  week.prints(statement)
}

test "a sick day past the allowance is unpaid, apart from care that runs on into it"
    with scenarios {
  week = Case {
    booked: same_hours,
    okafor: """
      12/29/2026 nanny sick
      Tue 1/5 nanny sick
      Fri 1/8
        # she texted at 7
        nanny sick
      # Sat 1/9
      1/12 8am-5pm
      1/12 7pm - 1/13 1am overnight
      1/14 8am-5pm
      1/19 - Wed 1/20 nanny vacation
      """,
    levy: """
      1/13/2027 nanny sick
      Mon 1/11 nanny sick
      1/12 8am-5pm
      1/14 8am-5pm
      """,
    week: "2027-01-11",
  }

  statement = """
    Nanny's statement, Mon Jan 11 to Sun Jan 17, 2027

    Day         Levy           Okafor            Shared  Levy solo  Okafor solo
    Tue Jan 12  8:00am-5:00pm  8:00am-5:00pm     9h 00m     0h 00m       5h 00m
                               7:00pm-midnight
    Wed Jan 13                 midnight-1:00am   0h 00m     0h 00m       1h 00m
    Thu Jan 14  8:00am-5:00pm  8:00am-5:00pm     9h 00m     0h 00m       0h 00m
    Total                                       18h 00m     0h 00m       6h 00m
    Worked 24h 00m, with 27h 00m guaranteed and overtime after 40h 00m.

    Billed      Day off        Shared  Levy solo  Okafor solo
    Mon Jan 11  sick           9h 00m     0h 00m       0h 00m
    Tue Jan 12                 9h 00m     0h 00m       5h 00m
    Wed Jan 13  sick, unpaid   0h 00m     0h 00m       1h 00m
    Thu Jan 14                 9h 00m     0h 00m       0h 00m
    Total                     27h 00m     0h 00m       6h 00m
    Paid days left in 2027: 0 sick, 10 vacation.

    Pay          Paid by     Time    Rate     Amount
    Shared       both     27h 00m  $32.50    $877.50
    Solo         Okafor    6h 00m  $24.00    $144.00
    Nanny's pay                            $1,021.50

    Shares              Levy   Okafor
    Half of $877.50  $438.75  $438.75
    Own hours          $0.00  $144.00
    Owes             $438.75  $582.75
    """
  week.prints(statement)
}

test "vacation runs out, and each year has its own allowance" with scenarios {
  week = Case {
    booked: own_hours.replace("days: 10", "days: 6"),
    okafor: "12/21/2026 - 1/5 nanny vacation",
    levy: """
      12/25/2026 holiday
      Mon 12/28 to 12/29 nanny vacation
      Fri 1/1 holiday
      """,
    week: "2026-12-28",
  }

  statement = """
    Nanny's statement, Mon Dec 28 to Sun Jan 3, 2027

    Day    Levy  Okafor  Shared  Levy solo  Okafor solo
    Total                0h 00m     0h 00m       0h 00m
    Worked 0h 00m, with 18h 00m guaranteed and overtime after 40h 00m.

    Billed      Day off            Shared  Levy solo  Okafor solo
    Mon Dec 28  vacation           8h 00m     0h 00m       1h 00m
    Tue Dec 29  vacation           8h 00m     0h 00m       1h 00m
    Wed Dec 30  vacation, unpaid   0h 00m     0h 00m       0h 00m
    Thu Dec 31  vacation, unpaid   0h 00m     0h 00m       0h 00m
    Fri Jan 1   holiday            3h 00m     5h 00m       0h 00m
    Sat Jan 2   vacation           0h 00m     0h 00m       0h 00m
    Sun Jan 3   vacation           0h 00m     0h 00m       0h 00m
    Total                         19h 00m     5h 00m       2h 00m
    Paid days left in 2027: 2 sick, 6 vacation.

    Pay          Paid by     Time    Rate   Amount
    Shared       both     19h 00m  $32.50  $617.50
    Solo         Levy      5h 00m  $24.00  $120.00
    Solo         Okafor    2h 00m  $24.00   $48.00
    Nanny's pay                            $785.50

    Shares              Levy   Okafor
    Half of $617.50  $308.75  $308.75
    Own hours        $120.00   $48.00
    Owes             $428.75  $356.75

    Levy's notes have no care in this week.
    Okafor's notes have no care in this week.
    """
  week.prints(statement)
}

test "a vacation is paid up to the last day of its allowance" with scenarios {
  week = Case {
    booked: own_hours.replace("days: 10", "days: 7"),
    okafor: "Mon 12/21/2026 - Tue 1/5 nanny vacation",
    levy: """
      Fri 12/25/2026 holiday
      Mon 12/28 to 12/29 nanny vacation
      Fri 1/1 holiday
      """,
    week: "2026-12-28",
  }

  statement = """
    Nanny's statement, Mon Dec 28 to Sun Jan 3, 2027

    Day    Levy  Okafor  Shared  Levy solo  Okafor solo
    Total                0h 00m     0h 00m       0h 00m
    Worked 0h 00m, with 27h 00m guaranteed and overtime after 40h 00m.

    Billed      Day off            Shared  Levy solo  Okafor solo
    Mon Dec 28  vacation           8h 00m     0h 00m       1h 00m
    Tue Dec 29  vacation           8h 00m     0h 00m       1h 00m
    Wed Dec 30  vacation           8h 00m     0h 00m       1h 00m
    Thu Dec 31  vacation, unpaid   0h 00m     0h 00m       0h 00m
    Fri Jan 1   holiday            3h 00m     5h 00m       0h 00m
    Sat Jan 2   vacation           0h 00m     0h 00m       0h 00m
    Sun Jan 3   vacation           0h 00m     0h 00m       0h 00m
    Total                         27h 00m     5h 00m       3h 00m
    Paid days left in 2027: 2 sick, 7 vacation.

    Pay          Paid by     Time    Rate     Amount
    Shared       both     27h 00m  $32.50    $877.50
    Solo         Levy      5h 00m  $24.00    $120.00
    Solo         Okafor    3h 00m  $24.00     $72.00
    Nanny's pay                            $1,069.50

    Shares              Levy   Okafor
    Half of $877.50  $438.75  $438.75
    Own hours        $120.00   $72.00
    Owes             $558.75  $510.75

    Levy's notes have no care in this week.
    Okafor's notes have no care in this week.
    """
  week.prints(statement)
}
