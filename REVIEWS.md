# Reviews

## 2027-01-07, of fbf2e93

Two bugs, both with days off that have no year. None was found in the pay or the minimum visit.

**Tried, on the built program:**
- 3,000 random weeks against a separate model of the pay, both bills and the added time. They had
  minimums, bookings, days off, overnights, clock changes and new years. All agreed to the cent.
- Odd notes, rates and minimums, weeks at the ends of the calendar, and test/large.sh.
- The sample notes cut short at every byte, given twice, joined, linked, piped and in UTF-16, a
  statement given as notes, and a full disk.

Unless it says otherwise, each case has sample/agreement.txt with the lines below added. The notes
shown follow `Family: Okafor`, and the other file is just `Family: Levy`.

    Booked: Mon-Fri 9am-5pm for Okafor
    Booked: Mon-Fri 9am-5pm for Levy
    Sick days: 2
    Vacation days: 10

### Bugs

In both, the family hasn't written a year where README.md says to. They're still listed as bugs,
since rules 11 and 12 in NOTES.md make no such exception, and the ticket in bf138ee says of rule 11
that "a warning in README.md isn't enough". That ticket also says "every other date keeps today's
year", so the owner may want a say in the cure.

**1. Noting next summer's vacation takes away the nanny's Christmas pay.** With `--week 2026-12-21`:

    9/8/2026 9am-5pm
    12/14 9am-5pm
    12/21 - 12/25 nanny vacation
    1/4 9am-5pm
    7/12 - 7/23 nanny vacation
    1/5 9am-5pm

- Right: $1,300.00, as it is without the July line, or else a question. Rule 11 says that noting a
  later day off never changes an earlier week's pay.
- Seen: $260.00 and exit 0, with Dec 22 to 25 marked "vacation, unpaid". The week of 2027-07-12
  shows no vacation, and has all 10 days left.
- There was a question if the July dates had weekdays, or if July 2026 had a drop-off on one of
  them. So it's a share's first year that's most at risk.

**2. A year pays more vacation or sick days than were agreed.** With `--week 2027-10-04`, and again
with `--week 2027-10-11`:

    1/4/2027 9am-5pm
    7/12 - 7/23 nanny vacation
    1/5 9am-5pm
    6/1 9am-5pm
    10/4 - 10/15 nanny vacation

- Right: $0.00 for each week, since July used all 10 days, or else a question (rule 12).
- Seen: $1,300.00 for each, and exit 0. Both July weeks pay $1,300.00 too, so 20 days are paid.
- Likewise for a family that relies on its bookings, and notes only `1/20 nanny sick`,
  `1/21 nanny sick` and `9/8 nanny sick`. The week of 2027-01-18 says "0 sick" left. The week of
  2027-09-06 then pays the third day and says "1 sick" left: $1,300.00, where $1,040.00 is right.

### For the owner to decide

Each of these follows the written rules, and prints a statement with no question. The week is that
of 2027-01-04 unless another is named.

- **A list of days off is mostly ignored.** `2/15/2027`, `2/16` and `2/17` on three lines, and then
  `nanny vacation`, use one day of vacation in that week. A title goes to the date above it:
  `1/18/2027 holiday`, `Nanny vacation:`, `2/15`, `2/16` uses none.
- **A day off between a date and its times moves the care.** `Tue 1/5/2027`, `1/18 holiday`,
  `9am-9pm` pays $1,300.00, and not $1,495.00. That's settled, but it also moves an undated
  `nanny sick`, which rule 11's exception doesn't cover. With no sick days, `Wed 1/6/2027`,
  `1/18 holiday`, `nanny sick` pays $1,300.00, and without the holiday $1,040.00.
- **Half a day is read as a date.** `nanny sick 1/2` under `Wed 1/6/2027` is taken for January 2.
- **Last year's number, written once in January, carries on.** `12/31/2026 9am-5pm`,
  `1/4/2026 9am-5pm`, `1/5 9am-9pm` pays $1,300.00, and not $1,495.00. Only the closing remarks
  show it.
- **A file with no year is paid again a year later.** `1/5 8am-5pm` is paid in the weeks of both
  2027-01-04 and 2028-01-03 (no bookings).
- **Below `Clock: 24-hour`, a forgotten PM is paid as the morning** (no bookings). `1:00-5:30` is
  paid from 1am, `8am-9:30` as 1h 30m, and `1/5 7:00 - 1/6 1:00 overnight` as 18 hours.
- **A call-out that meets a booking has no minimum, even on a holiday.** With a minimum of 3 hours,
  5pm-6pm on a holiday earns the nanny $48.75 more, and 5:01pm-6pm earns her $146.25. This is the
  open question in NOTES.md.
- **One family's "holiday" overrules the other's "nanny sick",** and holidays have no limit. With
  no sick days, that takes the week from $1,040.00 to $1,300.00, and both families pay.
- **Work can lower the pay** (no bookings, and settled). A week off pays $1,170.00, one solo hour
  $1,161.50, and that hour with a minimum of 3 hours $1,144.50.
- **Overtime isn't checked against wage law.** An overtime rate of $32.50, the same as the shared
  rate, is accepted.

## 2027-01-07, second review, of d77ab69

One new bug, with ranges of dates. The code hasn't changed since the review above, so its findings
still stand. The agreement, the files and the week are as they are there, unless a case says
otherwise.

**Tried, on the built program:**
- Notes that run over two lines, lines with only a date, and doing what each of several questions
  suggests.
- 20,000 files of damaged notes and random words, with control characters, and in weeks from the
  years 1 to 9999. None panicked or printed a raw escape, and none got both a question and a
  statement.
- Starting a new file of notes, and changing the bookings, partway through a year.
- Slips in bookings, rates and `--week`, other time zones and locales, running through a link, and
  five years of notes on one line.

### Bug

**1. A range of dates that runs onto a second line is taken for one day, with no question.**

    Mon 1/4/2027 nanny sick
      until Fri 1/8

- Right: a question, as there is when those words are on one line, or else $520.00, as for
  `Mon 1/4/2027 to Fri 1/8 nanny sick`. The note plainly says five days, and three are unpaid. A
  range needn't be accepted in this form, but NOTES.md says that "until" in a range, and any word
  that isn't understood, is queried.
- Seen: $1,300.00 and exit 0, with only Monday marked sick, and "1 sick" left.
- It's the same with `to Fri 1/8`, and with `Mon 1/4/2027 to` above `Fri 1/8 nanny sick`, which
  marks only Friday.
- Care is lost too. `Mon 1/4/2027 9am-7pm` above `until Fri 1/8` pays $1,397.50, where the five
  days earn $1,787.50. On one line, it's queried.
- It can also bring back the fault of the ticket in bf138ee, against rules 11 and 13. These notes
  pay $1,300.00 with no question, and $1,495.00 without the vacation. With the range on one line,
  the family is asked for the year of 1/5.

      1/4/2027 9am-5pm
      7/12/2027 nanny vacation
      to 7/23/2027
      1/5 9am-9pm

### For the owner to decide

Each of these follows the written rules, and prints a statement with no question.

- **A new file of notes refills the allowances.** `1/20/2027 nanny sick`, `1/21 nanny sick`,
  `3/1 9am-5pm`, `3/3 nanny sick` pays $1,040.00 in the week of 2027-03-01. A file begun on
  3/1/2027 pays $1,300.00, with "1 sick" left. README.md says that a file "may" run on, and never
  that it has to keep the whole year's days off.
- **Changing a booking recounts the days already paid.** Fridays 1/8/2027 and 1/15 use both sick
  days. If both bookings then become Mon-Thu, `3/3 nanny sick` is paid as well, with "1 sick" left.
- **A far-off date with nothing under it still moves the care below.** Between `1/4/2027 9am-5pm`
  and `1/5 9am-9pm`, the line `7/12/2027 # we're away` takes the pay from $1,495.00 to $1,300.00.
  So does a list, `7/12/2027`, `7/13`, `nanny vacation`. Only the closing remarks show it. With no
  bookings, the question about `7/12/2027 nanny vacation` suggests that very #.
- **Putting # where a question suggests can drop care** (no bookings). `1/5/2027 9am-noon and
  1pm-5pm` is asked about "and", and with # before that word, it's 3 hours. A Markdown heading,
  `## Tue 1/5`, is a remark too, so its times go to the date above it.
- **A first date with no year is paid again, even if the next has one** (no bookings).
  `1/5 9am-5pm` above `2026-01-06 9am-5pm` is paid in the week of 2027-01-04.
- **12am and 12pm are taken at their word** (no bookings). `1/5/2027 12am-5pm` and
  `1/8/2027 7pm - 1/9 12pm overnight` are each paid as 17 hours, where 5 were likely meant.
- **A shared rate below the solo rate is accepted** (no bookings). With `Shared rate: $16.25`, one
  family's half, 40 hours pay $650.00 for two children and $960.00 for one.
- **A week of unpaid days can still pay.** With both families booked Mon-Wed and no vacation days,
  `1/4/2027 - 1/8 nanny vacation` pays $390.00, for the 12 guaranteed hours that weren't booked.
