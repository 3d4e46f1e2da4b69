// Whole weeks with a minimum visit, run through the real main.
import server/scenarios
import ./cases { Case, full_time, no_guarantee }

// Most of these weeks have no guarantee, so that the pay is just for the billed time.
const three_hours = Case { terms: no_guarantee, minimum: "3 hours" }

test "a short Saturday visit is billed for the minimum, as overtime" with scenarios {
  week = Case {
    booked: full_time,
    minimum: "3 hours",
    okafor: """
      Mon 1/4/2027 9am-5pm
      Tue 1/5 9am-5pm
      Wed 1/6 9am-5pm
      Thu 1/7 9am-5pm
      Fri 1/8 9am-5pm
      Sat 1/9 7pm-8:30pm
      """,
    levy: """
      Mon 1/4/2027 9am-5pm
      Tue 1/5 9am-5pm
      Wed 1/6 9am-5pm
      Thu 1/7 9am-5pm
      Fri 1/8 9am-5pm
      """,
  }

  statement = """
    Nanny's statement, Mon Jan 4 to Sun Jan 10, 2027

    Day        Levy           Okafor          Shared  Levy solo  Okafor solo
    Mon Jan 4  9:00am-5:00pm  9:00am-5:00pm   8h 00m     0h 00m       0h 00m
    Tue Jan 5  9:00am-5:00pm  9:00am-5:00pm   8h 00m     0h 00m       0h 00m
    Wed Jan 6  9:00am-5:00pm  9:00am-5:00pm   8h 00m     0h 00m       0h 00m
    Thu Jan 7  9:00am-5:00pm  9:00am-5:00pm   8h 00m     0h 00m       0h 00m
    Fri Jan 8  9:00am-5:00pm  9:00am-5:00pm   8h 00m     0h 00m       0h 00m
    Sat Jan 9                 7:00pm-8:30pm   0h 00m     0h 00m       1h 30m
    Total                                    40h 00m     0h 00m       1h 30m
    Worked 41h 30m, with 36h 00m guaranteed and overtime after 40h 00m.

    Billed     Day off   Shared  Levy solo  Okafor solo
    Mon Jan 4            8h 00m     0h 00m       0h 00m
    Tue Jan 5            8h 00m     0h 00m       0h 00m
    Wed Jan 6            8h 00m     0h 00m       0h 00m
    Thu Jan 7            8h 00m     0h 00m       0h 00m
    Fri Jan 8            8h 00m     0h 00m       0h 00m
    Sat Jan 9            0h 00m     0h 00m       3h 00m
    Total               40h 00m     0h 00m       3h 00m
    Paid days left in 2027: 2 sick, 10 vacation.
    Okafor's short visits add 1h 30m.

    Pay          Paid by     Time    Rate     Amount
    Shared       both     40h 00m  $32.50  $1,300.00
    Overtime     Okafor    3h 00m  $48.75    $146.25
    Nanny's pay                            $1,446.25

    3h 00m of overtime came from Okafor's solo hours.

    Shares                Levy   Okafor
    Half of $1,300.00  $650.00  $650.00
    Own hours            $0.00  $146.25
    Owes               $650.00  $796.25
    """
  week.prints(statement)
}

test "added time is shared where the other family is billed" with scenarios {
  week = Case { ..three_hours, okafor: "Sat 1/9/2027 8pm-9pm", levy: "Sat 1/9/2027 6pm-10pm" }

  statement = """
    Nanny's statement, Mon Jan 4 to Sun Jan 10, 2027

    Day        Levy            Okafor         Shared  Levy solo  Okafor solo
    Sat Jan 9  6:00pm-10:00pm  8:00pm-9:00pm  1h 00m     3h 00m       0h 00m
    Total                                     1h 00m     3h 00m       0h 00m
    Worked 4h 00m, with 0h 00m guaranteed and overtime after 40h 00m.

    Billed     Day off  Shared  Levy solo  Okafor solo
    Sat Jan 9           2h 00m     2h 00m       1h 00m
    Total               2h 00m     2h 00m       1h 00m
    Okafor's short visits add 2h 00m.

    Pay          Paid by    Time    Rate   Amount
    Shared       both     2h 00m  $32.50   $65.00
    Solo         Levy     2h 00m  $24.00   $48.00
    Solo         Okafor   1h 00m  $24.00   $24.00
    Nanny's pay                           $137.00

    Shares            Levy  Okafor
    Half of $65.00  $32.50  $32.50
    Own hours       $48.00  $24.00
    Owes            $80.50  $56.50
    """
  week.prints(statement)
}

test "stretches that meet are one visit" with scenarios {
  week = Case {
    ..three_hours,
    okafor: "Tue 1/5/2027 1pm-2:30pm\nTue 1/5 2:30pm-4pm",
    levy: "Wed 1/6/2027 9am-12pm",
  }

  statement = """
    Nanny's statement, Mon Jan 4 to Sun Jan 10, 2027

    Day        Levy            Okafor         Shared  Levy solo  Okafor solo
    Tue Jan 5                  1:00pm-2:30pm  0h 00m     0h 00m       3h 00m
                               2:30pm-4:00pm
    Wed Jan 6  9:00am-12:00pm                 0h 00m     3h 00m       0h 00m
    Total                                     0h 00m     3h 00m       3h 00m
    Worked 6h 00m, with 0h 00m guaranteed and overtime after 40h 00m.

    Billed     Day off  Shared  Levy solo  Okafor solo
    Tue Jan 5           0h 00m     0h 00m       3h 00m
    Wed Jan 6           0h 00m     3h 00m       0h 00m
    Total               0h 00m     3h 00m       3h 00m

    Pay          Paid by    Time    Rate   Amount
    Solo         Levy     3h 00m  $24.00   $72.00
    Solo         Okafor   3h 00m  $24.00   $72.00
    Nanny's pay                           $144.00

    Shares           Levy  Okafor
    Half of $0.00   $0.00   $0.00
    Own hours      $72.00  $72.00
    Owes           $72.00  $72.00
    """
  week.prints(statement)
}

test "each family's added time has a line, and stops at the week's end" with scenarios {
  week = Case {
    terms: no_guarantee,
    minimum: "2.5",
    okafor: "Sun 1/10/2027 10:30pm-11:15pm",
    levy: "Tue 1/5/2027 9am-10am\nThu 1/7 9am-11am",
  }

  statement = """
    Nanny's statement, Mon Jan 4 to Sun Jan 10, 2027

    Day         Levy            Okafor           Shared  Levy solo  Okafor solo
    Tue Jan 5   9:00am-10:00am                   0h 00m     1h 00m       0h 00m
    Thu Jan 7   9:00am-11:00am                   0h 00m     2h 00m       0h 00m
    Sun Jan 10                  10:30pm-11:15pm  0h 00m     0h 00m       0h 45m
    Total                                        0h 00m     3h 00m       0h 45m
    Worked 3h 45m, with 0h 00m guaranteed and overtime after 40h 00m.

    Billed      Day off  Shared  Levy solo  Okafor solo
    Tue Jan 5            0h 00m     2h 30m       0h 00m
    Thu Jan 7            0h 00m     2h 30m       0h 00m
    Sun Jan 10           0h 00m     0h 00m       1h 30m
    Total                0h 00m     5h 00m       1h 30m
    Levy's short visits add 2h 00m.
    Okafor's short visits add 0h 45m.

    Pay          Paid by    Time    Rate   Amount
    Solo         Levy     5h 00m  $24.00  $120.00
    Solo         Okafor   1h 30m  $24.00   $36.00
    Nanny's pay                           $156.00

    Shares            Levy  Okafor
    Half of $0.00    $0.00   $0.00
    Own hours      $120.00  $36.00
    Owes           $120.00  $36.00
    """
  week.prints(statement)
}

test "added time runs on into the next week" with scenarios {
  week = Case {
    terms: no_guarantee,
    minimum: "2.5",
    okafor: "Sun 1/10/2027 10:30pm-11:15pm\nTue 1/12 9am-5pm",
    levy: "Tue 1/12/2027 9am-5pm",
    week: "2027-01-11",
  }

  statement = """
    Nanny's statement, Mon Jan 11 to Sun Jan 17, 2027

    Day         Levy           Okafor         Shared  Levy solo  Okafor solo
    Tue Jan 12  9:00am-5:00pm  9:00am-5:00pm  8h 00m     0h 00m       0h 00m
    Total                                     8h 00m     0h 00m       0h 00m
    Worked 8h 00m, with 0h 00m guaranteed and overtime after 40h 00m.

    Billed      Day off  Shared  Levy solo  Okafor solo
    Mon Jan 11           0h 00m     0h 00m       1h 00m
    Tue Jan 12           8h 00m     0h 00m       0h 00m
    Total                8h 00m     0h 00m       1h 00m
    Okafor's short visits add 1h 00m.

    Pay          Paid by    Time    Rate   Amount
    Shared       both     8h 00m  $32.50  $260.00
    Solo         Okafor   1h 00m  $24.00   $24.00
    Nanny's pay                           $284.00

    Shares              Levy   Okafor
    Half of $260.00  $130.00  $130.00
    Own hours          $0.00   $24.00
    Owes             $130.00  $154.00

    Not paid here: Okafor's 1 stretch outside this week.
    """
  week.prints(statement)
}

test "added time counts toward the guarantee" with scenarios {
  week = Case {
    minimum: "1 hour",
    okafor: """
      Mon 1/4/2027 9am-5pm
      Tue 1/5 9am-5pm
      Wed 1/6 9am-5pm
      Thu 1/7 9am-5pm
      """,
    levy: """
      Mon 1/4/2027 9am-5pm
      Tue 1/5 9am-5pm
      Wed 1/6 9am-5pm
      Thu 1/7 9am-5pm
      Fri 1/8 9am-9:20am
      """,
  }

  statement = """
    Nanny's statement, Mon Jan 4 to Sun Jan 10, 2027

    Day        Levy           Okafor          Shared  Levy solo  Okafor solo
    Mon Jan 4  9:00am-5:00pm  9:00am-5:00pm   8h 00m     0h 00m       0h 00m
    Tue Jan 5  9:00am-5:00pm  9:00am-5:00pm   8h 00m     0h 00m       0h 00m
    Wed Jan 6  9:00am-5:00pm  9:00am-5:00pm   8h 00m     0h 00m       0h 00m
    Thu Jan 7  9:00am-5:00pm  9:00am-5:00pm   8h 00m     0h 00m       0h 00m
    Fri Jan 8  9:00am-9:20am                  0h 00m     0h 20m       0h 00m
    Total                                    32h 00m     0h 20m       0h 00m
    Worked 32h 20m, with 36h 00m guaranteed and overtime after 40h 00m.

    Billed     Day off   Shared  Levy solo  Okafor solo
    Mon Jan 4            8h 00m     0h 00m       0h 00m
    Tue Jan 5            8h 00m     0h 00m       0h 00m
    Wed Jan 6            8h 00m     0h 00m       0h 00m
    Thu Jan 7            8h 00m     0h 00m       0h 00m
    Fri Jan 8            0h 00m     1h 00m       0h 00m
    Total               32h 00m     1h 00m       0h 00m
    Levy's short visits add 0h 40m.

    Pay                     Paid by     Time    Rate     Amount
    Shared                  both     32h 00m  $32.50  $1,040.00
    Solo                    Levy      1h 00m  $24.00     $24.00
    Guaranteed, not worked  both      3h 00m  $32.50     $97.50
    Nanny's pay                                       $1,161.50

    Shares                Levy   Okafor
    Half of $1,137.50  $568.75  $568.75
    Own hours           $24.00    $0.00
    Owes               $592.75  $568.75
    """
  week.prints(statement)
}

test "with no minimum, a short visit is billed as it was" with scenarios {
  week = Case { terms: no_guarantee, okafor: "Sat 1/9/2027 7pm-8pm", levy: "Tue 1/5/2027 9am-5pm" }

  statement = """
    Nanny's statement, Mon Jan 4 to Sun Jan 10, 2027

    Day        Levy           Okafor         Shared  Levy solo  Okafor solo
    Tue Jan 5  9:00am-5:00pm                 0h 00m     8h 00m       0h 00m
    Sat Jan 9                 7:00pm-8:00pm  0h 00m     0h 00m       1h 00m
    Total                                    0h 00m     8h 00m       1h 00m
    Worked 9h 00m, with 0h 00m guaranteed and overtime after 40h 00m.

    Pay          Paid by    Time    Rate   Amount
    Solo         Levy     8h 00m  $24.00  $192.00
    Solo         Okafor   1h 00m  $24.00   $24.00
    Nanny's pay                           $216.00

    Shares            Levy  Okafor
    Half of $0.00    $0.00   $0.00
    Own hours      $192.00  $24.00
    Owes           $192.00  $24.00
    """
  week.prints(statement)
}

// Returns the paragraph that begins with "Billed", less its heading, with single spaces between
// words.
fn Case.billed(self) -> List<Text> {
  printed = @statement()
  paragraph = printed.split_text("\n\n").first_where(part => part.starts_with("Billed"))
    else panic("there's a table")
  paragraph.lines()[1..].map(line => line.words().list().join(" "))
}

test "a week with no care has the table too" with scenarios {
  expect three_hours.billed() == ["Total 0h 00m 0h 00m 0h 00m"]
}

test "the minimum is in real minutes when the clocks change" with scenarios {
  (sunday, name) = each(("2027-03-14", "Sun Mar 14"), ("2027-11-07", "Sun Nov 7"))
  week = Case { ..three_hours, okafor: "{sunday} 12:15am-12:45am", week: sunday }
  expect week.billed() == [
    "{name} 0h 00m 0h 00m 3h 00m",
    "Total 0h 00m 0h 00m 3h 00m",
    "Okafor's short visits add 2h 30m.",
  ]
}

test "one family's visit doesn't lengthen the other's that it meets" with scenarios {
  week = Case { ..three_hours, okafor: "1/9/2027 1pm-3pm", levy: "1/9/2027 3pm-5pm" }
  expect week.billed() == [
    "Sat Jan 9 1h 00m 2h 00m 2h 00m",
    "Total 1h 00m 2h 00m 2h 00m",
    "Levy's short visits add 1h 00m.",
    "Okafor's short visits add 1h 00m.",
  ]
}

test "added solo time can lower the pay of a week that's under the guarantee" with scenarios {
  week = Case { minimum: "3 hours", okafor: "1/9/2027 7pm-8pm" }
  expect week.statement().contains("$1,144.50")
  expect Case { ..week, minimum: none }.statement().contains("$1,161.50")
}

test "coming for the last of the booked hours costs no more than staying home" with scenarios {
  home = Case { ..three_hours, booked: full_time }
  expect Case { ..home, okafor: "1/4/2027 4pm-5pm" }.billed() == home.billed()
}

test "an hour after the booked hours costs the same, however early the child came" with scenarios {
  all_day = Case { ..three_hours, booked: full_time, okafor: "1/4/2027 9am-6pm" }
  expect all_day.billed()[0] == "Mon Jan 4 8h 00m 0h 00m 1h 00m"
  expect Case { ..all_day, okafor: "1/4/2027 {each("4pm", "5pm")}-6pm" }.billed()
    == all_day.billed()
}

fn booked_for_okafor(when: Str) -> Text {
  "Booked: {when} for Okafor\nSick days: 0\nVacation days: 0"
}

test "a short visit takes in a booking that it meets, and not one that's a minute off"
    with scenarios {
  week = Case {
    ..three_hours,
    booked: booked_for_okafor("Mon-Wed 9am-10am"),
    okafor: """
      Mon 1/4/2027 9:15am-9:45am
      Tue 1/5 10am-10:30am
      Wed 1/6 10:01am-10:30am
      """,
  }

  statement = """
    Nanny's statement, Mon Jan 4 to Sun Jan 10, 2027

    Day        Levy  Okafor           Shared  Levy solo  Okafor solo
    Mon Jan 4        9:15am-9:45am    0h 00m     0h 00m       0h 30m
    Tue Jan 5        10:00am-10:30am  0h 00m     0h 00m       0h 30m
    Wed Jan 6        10:01am-10:30am  0h 00m     0h 00m       0h 29m
    Total                             0h 00m     0h 00m       1h 29m
    Worked 1h 29m, with 0h 00m guaranteed and overtime after 40h 00m.

    Billed     Day off  Shared  Levy solo  Okafor solo
    Mon Jan 4           0h 00m     0h 00m       1h 00m
    Tue Jan 5           0h 00m     0h 00m       3h 00m
    Wed Jan 6           0h 00m     0h 00m       4h 00m
    Total               0h 00m     0h 00m       8h 00m
    Paid days left in 2027: 0 sick, 0 vacation.
    Okafor's short visits add 4h 01m.

    Pay          Paid by    Time    Rate   Amount
    Solo         Okafor   8h 00m  $24.00  $192.00
    Nanny's pay                           $192.00

    Shares          Levy   Okafor
    Half of $0.00  $0.00    $0.00
    Own hours      $0.00  $192.00
    Owes           $0.00  $192.00

    Levy's notes have no care in this week.
    """
  week.prints(statement)
}

test "a visit in last Sunday's booked hours adds nothing to this week" with scenarios {
  home = Case { ..three_hours, booked: booked_for_okafor("Sun 8pm-11pm") }
  late = Case { ..home, okafor: "1/3/2027 10pm-{each("11pm", "11:30pm")}" }
  expect late.billed() == home.billed()
}

test "added time is billed on an unpaid day, whose bookings have lapsed" with scenarios {
  week = Case {
    ..three_hours,
    booked: booked_for_okafor("Tue 12am-5pm"),
    okafor: "1/4/2027 11pm - 1/5 12am overnight\nTue 1/5 nanny sick",
  }

  expect week.billed() == [
    "Mon Jan 4 0h 00m 0h 00m 1h 00m",
    "Tue Jan 5 sick, unpaid 0h 00m 0h 00m 2h 00m",
    "Total 0h 00m 0h 00m 3h 00m",
    "Paid days left in 2027: 0 sick, 0 vacation.",
    "Okafor's short visits add 2h 00m.",
  ]
}
