# Nanny Share Pay Splitter

This command is for two families who share a nanny. Each family jots down its drop-offs and pickups
in a text file, in its own style. The command reads both files and the agreed rates, and prints the
nanny's pay for one week and what each family owes. If a note is missing or unclear, it asks about
it, and doesn't guess.

## Paying a week

You need three files, and the folder sample/ has an example of each. This is the agreement, in
sample/agreement.txt:

    Solo rate: $24.00
    Shared rate: $32.50      # for both families together
    Overtime rate: $48.75
    Overtime after: 40 hours
    Guaranteed rate: $32.50
    Guaranteed hours: 36

These are one family's notes, in sample/okafor.txt:

    Family: Okafor
    Mon 1/4 drop-off 8:30am, pickup 7:15 PM   # stuck on the F train
    Tue 1/5 8:30am-5:30pm
    Wednesday, January 6th
      dropped off at 8:30 a.m.
      picked up at 5:30 p.m.
    Jan 7 8:30am to 5:30pm
    Fri 1/8 9am-noon

These are the other's, in sample/levy.txt:

    Family: Levy
    Clock: 24-hour
    2027-01-04 09:00 in
    2027-01-04 17:00 out
    2027-01-05 09:00-17:00
    2027-01-06 09:00-17:00
    2027-01-07 09:00-17:00
    2027-01-08 09:00-13:07

Build the program once, and then run it from this folder. It reads dates and times with glibc's
`strptime`, so it needs Linux and a C compiler as well as Stet.

    stet build
    tmp/main sample/agreement.txt sample/okafor.txt sample/levy.txt --week 2027-01-04

`--week` is any day of the week to pay, which runs from Monday to Sunday in New York time. In this
week the nanny earns $1,348.50, of which Levy owes $609.37 and Okafor owes $739.13:

    Nanny's statement, Mon Jan 4 to Sun Jan 10, 2027

    Day        Levy           Okafor           Shared  Levy solo  Okafor solo
    Mon Jan 4  9:00am-5:00pm  8:30am-7:15pm    8h 00m     0h 00m       2h 45m
    Tue Jan 5  9:00am-5:00pm  8:30am-5:30pm    8h 00m     0h 00m       1h 00m
    Wed Jan 6  9:00am-5:00pm  8:30am-5:30pm    8h 00m     0h 00m       1h 00m
    Thu Jan 7  9:00am-5:00pm  8:30am-5:30pm    8h 00m     0h 00m       1h 00m
    Fri Jan 8  9:00am-1:07pm  9:00am-12:00pm   3h 00m     1h 07m       0h 00m
    Total                                     35h 00m     1h 07m       5h 45m
    Worked 41h 52m, with 36h 00m guaranteed and overtime after 40h 00m.

    Pay          Paid by      Time    Rate     Amount
    Shared       both      35h 00m  $32.50  $1,137.50
    Solo         Levy     0h 33.5m  $24.00     $13.40
    Solo         Okafor   4h 26.5m  $24.00    $106.60
    Overtime     Levy     0h 33.5m  $48.75     $27.22
    Overtime     Okafor   1h 18.5m  $48.75     $63.78
    Nanny's pay                             $1,348.50

    0h 45m of overtime came from Okafor's solo hours.
    1h 07m of overtime came from both families' solo hours together, so each takes half.

    Shares                Levy   Okafor
    Half of $1,137.50  $568.75  $568.75
    Own hours           $40.62  $170.38
    Owes               $609.37  $739.13

If a note is missing or unclear, the command prints questions in place of a statement, and exits
with 1. This page calls such a note "queried". Answer the questions by changing the notes, and run
the command again. It exits with 2 for a bad agreement, file or option, and with 3 if its output was
lost.

## The agreement

The six lines in the example are required. Rates are in dollars an hour. A shared hour has both
children, and a solo hour has one. **The shared rate is for both families together,** so one that's
below the solo rate is refused.

A family pays for its solo hours. Each pays half of the shared hours, and half of any guaranteed
hours that weren't billed. Overtime goes to whoever caused it, wherever it fell in the week: a
family takes what its hours would have made alone, and the rest is halved. The family whose name
sorts first pays any odd cent.

**The guarantee is of hours, and not of dollars,** so a week of solo hours can pay less than a week
off. On the example's terms, 36 solo hours pay $864, and a week off pays $1,170. Booked hours keep
the pay steady.

### Booked hours

The agreement may add these lines. The sick days and the vacation days are the nanny's allowances of
paid days off. Both are required with a booking, and refused without one. Each is for a calendar
year, and may be from 0 to 366 days.

    Booked: Mon-Thu 8:30am-5:30pm for Okafor
    Booked: Fri 9am-noon for Okafor
    Booked: Mon-Fri 9am-5pm for Levy
    Sick days: 2
    Vacation days: 10

A booking has a weekday or a range within Monday to Sunday, two times of one day, and the name on a
family's notes, in any capitals. Bookings may overlap, and a family may have none.

**A family is billed for each minute that it booked or used,** and those minutes take the place of
care in every rule above. So a minute that one family used and the other booked is shared. The
statement still shows the real care, and then a "Billed" table with the paid days that are left.

### A minimum for short visits

The agreement may add this line, with or without bookings. It's written like the other hours, or as
"1 hour", and has to be above zero and no more than 12 hours.

    Minimum visit: 3 hours

With that line, **a shorter visit is billed as if it had lasted the minimum,** in real minutes from
the drop-off. If a family drops its child off again at the minute of a pickup, that's still one
visit. The other family's visits play no part.

- The added time is billed like the family's other time. It's shared where the other family is
  billed too, counts toward overtime and the guarantee, and may run past midnight or into next week.
- **Like real solo hours, it can lower the pay of a week that's under the guarantee.** On the
  example's terms, a week with one solo hour pays $1,161.50, and with this minimum it pays
  $1,144.50.
- **Coming during booked hours never costs more.** So a visit that's wholly booked has no minimum,
  and any other takes in the family's booked time that it meets. With 9am-5pm booked, 5pm-6pm adds
  nothing. With 9am-10am booked, 10am-10:30am is billed until noon.
- The first table, the "Worked" line and the closing remarks show real care alone. With a minimum,
  the statement always has the "Billed" table, which includes the added time. A line such as
  `Okafor's short visits add 1h 30m.` counts the week's minutes that the family wouldn't otherwise
  be billed for. "Paid days left" still needs a booking.

## The notes

Each family keeps one file, which may run on for many weeks. The notes in it may be out of order,
and may be written in any of these ways.

    Family: Okafor
    Mon 1/4/2027 drop-off 8:30am, pickup 7:15 PM   # remarks go after a hash
    2027-01-05 8:30am-17:30
    Wednesday, January 6th
      in at 8:30 a.m.
      out at noon
    Fri 1/8 7pm - Sat 1/9 1am overnight

- A date comes before its times, and holds until the next date, so it can be a heading for the lines
  under it. In 1/4, the month is first. If a date has a weekday, the two have to agree.
- **Every date needs care or a day off,** on its line or under it before the next date. Any other is
  queried, whatever the week, even if it has a remark. If nothing happened that day, put # at the
  start of the line.
- A range of dates can't run onto a second line. A line that begins with "to" or "until" and then a
  date is queried, whatever follows.
- A word that isn't understood is queried. A # hides the rest of its line, so if a date or a time
  follows the word, take the word out.
- A time from 1:00 to 12:59 needs AM or PM, unless it's below a line `Clock: 24-hour`.
- Care past midnight needs the pickup's date, and the word `overnight`. If one end has AM, PM or
  `noon`, a time from 1:00 to 12:59 at the other needs AM or PM too, on either clock.

### Days off

If the agreement has a booking, either family may note the nanny's days off, on a line with no time.
With no booking, these words aren't understood. **Days off are whole days.** There's no way to note
half of one.

    Mon 1/18 holiday
    1/20/2027 nanny sick
    Mon 2/15 - 2/19 nanny vacation

- A range has a dash or "to", includes both dates, and covers 60 days at most. A date counts once,
  however often it's noted. "sick" or "vacation" alone is queried, since it may mean the child.
- **Don't note a day off between a date and its times.** Times with no date belong to the last date
  above them, even a holiday's.
- A date that either family calls a holiday is only a holiday. It's billed like any day, care
  included, and uses no allowance.
- Any other date that's both sick and vacation, or is either and has a drop-off, is queried,
  whatever the week. Care that runs on from the night before is paid as usual.
- Sick and vacation days use their own allowances, in order of date, on days that have a booking.
  Only such a day can be unpaid, and it is once its allowance is used up. Its bookings then lapse,
  and the week's guaranteed hours fall by the time that either family had booked in it, but not
  below zero.
- **The notes must keep all of the year's days off.** The program knows only the files that it's
  given, so a new file refills the allowances unless the year's days off are copied into it,
  holidays included.
- **Those days are counted against today's bookings.** So changing a booking recounts past days too.
  If Friday is no longer booked, a Friday sick day that was already paid returns to the allowance.

### When to write the year

You can write the year in every date, and then you'll never be asked for one. If you'd rather not,
**write it in these:**

1. Write it in the file's first date of care, and in any day off above that.
2. Write it after a jump of about six months or more, forward or back. Measure from the date just
   above, and also from the last care above, as if the days off between them weren't there. So a
   summer vacation that's noted in January needs its year, and so does the date after it.
3. Write it in any day off that has no weekday, whether its date is on its own line or above it. In
   a range, a year or a weekday at one end is enough.

If you put # before a date that had a year, move that year to the next date.

Once a file has given a year, a date with none takes the year that puts it closest to the date just
before it. **So a date that's meant to be over six months from that one gets the wrong year, and if
it has no weekday there may be no question.** Below care on 1/4/2027, "7/13 9am-5pm" is taken for
July 2026. Until a file gives a year, as sample/okafor.txt never does, each date is the one closest
to the week being paid.

The program asks which year you meant in three cases. Each stops the statement, whatever week the
date is in.

- The file hasn't given a year yet, and going by the date before would give a different year from
  going by the week.
- A day off has neither a year nor a weekday. The question is at the line of its date.
- A date would get another year if the file's other lines of days off were left out. A heading with
  only days off under it counts as such a line. Only a file's first line with such a date is asked.

## What's proved

Stet proves the rules in this section for every input. But each proof covers one step of the work,
and trusts what that step is given. **Reading the files, handing each step's answer to the next, and
printing are only tested,** except as said under "When a statement is printed" and "What's checked
on every run". So no proof says that every note in a file reaches the pay. Nor does a proof cover a
run that crashes.

### The pay

These proofs trust that the care, the booked time, the time that lapsed on unpaid days and the
agreed terms were worked out rightly, and that each day begins when the program thinks it does.
- The two shares add up to the nanny's pay to the cent, and neither is negative.
- A family is billed for just the minutes that it booked or used, and those that a minimum adds.
- Each billed minute of the week is paid once, at its agreed rate. Each line of pay is rounded to
  the nearest cent.
- Swapping the families' billed time leaves the pay alone, and swaps their bills to within a cent.
- Whether a child comes during its booked time changes neither the pay nor either bill, with or
  without a minimum.
- The nanny is paid for the billed hours or the guaranteed hours, whichever is more. Bookings that
  lapse on an unpaid day come off the guarantee, but not below zero. In dollars, the guarantee is
  worth at least its hours at the lowest of the four rates, less 3.5 cents of rounding.
- If the other child comes too for some solo hours, the pay doesn't fall, apart from 6 cents of
  rounding. That needs a shared rate of at least the solo rate.
- A family pays alone for no more overtime than would vanish without its solo hours. A family with
  no solo hours is never billed more because the other had more of them.
- The minimum fills out each short visit from its start, and adds nothing else. Here a visit is an
  unbroken run of one family's booked or used time. One that's wholly booked has no minimum.
- The minimum never shortens a family's billed time, and lengthens it by just the time that's
  counted as added. With no minimum, nothing is added.
- The numbers for the statement agree with each other. Each day has its own shared and solo minutes,
  and the days add up to the week. The lines of pay put the billed hours under the right payer, and
  add up to the pay and to the bills. The reasons for the overtime account for all of it.

### Drop-offs and pickups

These proofs trust that a family's drop-offs and pickups were read rightly, and that the week ends
when the program thinks it does. A drop-off after the week is an exception throughout, since it
needs no pickup yet, and may be noted twice.
- A pickup is never guessed. Every stretch of care runs from a noted drop-off to a later noted
  pickup, with no note in between. It ends on the same date, or on the next if either note says
  "overnight".
- Each drop-off and each pickup is in exactly one stretch, and a family's stretches don't overlap.
- If every drop-off has its pickup, every pickup has its drop-off and none is noted twice, they're
  paired, whatever their order. Otherwise the pay is stopped.
- A drop-off or a pickup that lacks the other is queried at its line. Nobody is asked for one that's
  there, unless two copies of a note disagree about "overnight". Which line a repeat is said to
  repeat is only tested, and so are the questions when an overnight also has an unclear time.
- A visit is never paid from the morning if its pickup's PM could go with both times, as in
  "in 5:30, out 6:30pm".
- An overnight is never paid with AM or PM at one end, and a time from 1:00 to 12:59 with neither at
  the other.

For those last two, it's only tested that clearer visits are accepted, that "noon" counts as PM, and
that the right line is asked about.

### Bookings and days off

These proofs trust the bookings as they were read, and what the program thinks the clock shows at
each minute. **They also trust the dates of the days off, which may be in the wrong year** (see
"When to write the year").
- A family's bookings cover just the minutes of each day when the clock shows their times. On an
  unpaid day they cover none, and each minute that either family had booked lapses once. Matching
  bookings to families by name, and putting the days together into a week, are only tested.
- No year has more booked sick or vacation days marked as paid than were agreed. A holiday, or a day
  with no booking, is never marked unpaid. That the whole allowance gets paid, and the count of days
  left, are only tested.
- Days off on later dates never change whether a day is off, or is paid.
- A date that's both sick and vacation, or is either and has a drop-off, is queried at its line
  unless it's a holiday. No other line gets that question.

### Dates

These proofs trust that the month, the day and any year or weekday were read as they were written,
and that each line was rightly taken for care or for days off.
- A date that's accepted has the month, the day and any year or weekday that were written.
- A date that has its year is never asked for one.
- Once a file has given a year, a date within 182 days of the one before gets the year that was
  meant, whatever week is being paid. A day off above it may still have it queried.
- A date with no year is never put over 183 days from the one before, even if it was meant to be.
- If leaving out the file's other lines of days off would change a date, there's no statement, and
  the first line with such a date is chosen for the question. That is never a line whose dates all
  have years, or a line in a file with no day off. The program finds this out by going through the
  dates again. That it reads them then just as it does for the pay, and the line number in the
  question, are only tested.
- There's no statement while a date has no care or day off, on its line or under it before the next
  date. Nor is there one while a day off has neither a year nor a weekday, at either end if it's a
  range. The date's line is chosen for the question, unless it couldn't be read, and no other line
  is. That each date on a line of care has a time is only tested, and so is the question that's
  printed.

### When a statement is printed

- No statement is printed if either family's notes were queried, or if a line of care or of days off
  couldn't be read.
- None is printed while a sick or vacation day is contradicted by another note, or unless each
  booking is for just one of the families.
- None is printed if the shared rate, as it was read, is below the solo rate. That an equal or a
  higher one is accepted is only tested.
- The family whose name sorts first is taken as the statement's first family, which pays any odd
  cent.
- The week of a date starts on the Monday on or before it.

## What's checked on every run

Dates and times are read by `strptime`, which is written in C, and nothing is proved about the C
code. So the program checks each time of day that `strptime` gives it. It's proved that whatever
`strptime` answers, these checks hold:
- A time is never accepted with an AM or a PM left unread after it.
- A time with PM is never taken for one before noon, and a time with AM always is.
- An hour from 1 to 12 with neither is never accepted, unless it's "noon" or is below
  `Clock: 24-hour`.

The checks see the line once it's in lower case, with "p.m." spelled "pm". That step is only tested,
and so is telling which lines are below `Clock: 24-hour`.

## What's only tested

Some of these tests compare the program with a model, which is a slow, plain version of the rules
that shares no code with it.

- **Reading the notes** is only tested: which words, dates and times a line has, and which go
  together. The tests write each form of weekday, date, time, AM/PM, EDT/EST and punctuation in
  src/writing.tests beside each form of every other part, and read it back. They read every minute
  of the day from a whole line with each spelling of AM and PM, and every date of a leap year in
  each form. Every line of up to four phrases, such as "in 8am" or "8am-5pm", is read as they say or
  is queried. Notes on a "Family:" line are queried.
- **The years in a whole file** are tested on generated files of about five years. These are in
  order, with a year in the first date and gaps of up to five months, and each week that's tried is
  paid just its own care. There are examples of ties, and of going by the week until a year is
  given.
- **The years in a file with days off** are tested on generated files in any order. Leaving out a
  day off moves no other date unless there's a question, and the dates and the first question match
  a model's. A day off that's accepted is on the date that was meant. Long files in order are read
  as meant, and are asked only about a date that relies on a day off, a day off with neither a year
  nor a weekday, or a date with nothing noted.
- **A range on two lines** is tested by breaking it at each space. It keeps its days, or is queried.
  There are examples of lines that begin with "to" or "until" and a date.
- **The advice about an unknown word** is tested with a stray word in each gap of ten lines.
- **Reading the agreement** is tested with generated terms in any order. Bookings, days off and the
  minimum visit have examples of each form, and of what's refused or queried.
- **Midnights and clock changes** are tested against New York's rule for 2008 to 2067.
- **The printed statement** is compared in full with a model's, for generated weeks in mixed styles,
  on both clocks, with the names and the files swapped. They include weeks with a clock change, a
  new year and a leap day, and weeks with generated bookings, days off and minimums. The wording of
  questions and the exit codes have examples.

To check all of this yourself, run `stet prove --thorough`, and then
`stet test --thorough --scripts`.
