# Nanny Share Pay Splitter

Turns two families' drop-off and pickup notes into a nanny's weekly statement and each family's
share. It reads dates and times with glibc's `strptime`, so it needs Linux and a C compiler.

    stet build
    tmp/main sample/agreement.txt sample/okafor.txt sample/levy.txt --week 2027-01-04

That prints [sample/statement.txt](sample/statement.txt). `--week` is any day of the week to pay,
which runs from Monday to Sunday in New York time. If a note is missing or unclear, it prints
questions in place of a statement, and exits with 1. A bad agreement, file or option exits with 2,
and lost output with 3.

## The agreement

These six lines are required. Rates are in dollars an hour. **The shared rate is for both families
together,** so one that's below the solo rate is refused.

    Solo rate: $24.00
    Shared rate: $32.50      # for both families together
    Overtime rate: $48.75
    Overtime after: 40 hours
    Guaranteed rate: $32.50
    Guaranteed hours: 36

A family pays for its solo hours. Each pays half of the shared hours, and half of any guaranteed
hours that weren't worked. Overtime goes to whoever caused it, wherever it fell in the week: a
family takes what its hours would have made alone, and the rest is halved.

**The guarantee is of hours, and not of dollars,** so a week of solo hours can pay less than a week
off. On the terms above, 36 solo hours pay $864, and a week off pays $1,170. Booked
hours keep the pay steady.

### Booked hours

The agreement may add these lines. Both allowances are required with a booking, and refused without
one. Each is for a calendar year, and may be from 0 to 366 days.

    Booked: Mon-Thu 8:30am-5:30pm for Okafor
    Booked: Fri 9am-noon for Okafor
    Booked: Mon-Fri 9am-5pm for Levy
    Sick days: 2
    Vacation days: 10

A booking has a weekday or a range within Monday to Sunday, two times of one day, and the name on a
family's notes, in any capitals. Bookings may overlap, and a family may have none.

**A family is billed for each minute that it booked or used,** and those minutes take the place of
care in every rule above. So a minute that one family used and the other booked is shared. The
statement still shows the real care, and then a "Billed" table with the paid days that are left.

### A minimum for short visits

The agreement may add this line, with or without bookings. It's written like the other hours, or as
"1 hour", and has to be above zero and no more than 12 hours.

    Minimum visit: 3 hours

**A shorter visit is billed as if it had lasted the minimum,** in real minutes from the drop-off.
Stretches of one family that meet are one visit, and the other family's visits play no part.

- The added time is billed like the family's other time. It's shared where the other family is
  billed too, counts toward overtime and the guarantee, and may run past midnight or into next week.
- **Like real solo hours, it can lower the pay of a week that's under the guarantee.** On the terms
  above, a week with one solo hour pays $1,161.50, and with this minimum it pays $1,144.50.
- **Coming during booked hours never costs more.** So a visit that's wholly booked has no minimum,
  and any other takes in the family's booked time that it meets. With 9am-5pm booked, 5pm-6pm adds
  nothing. With 9am-10am booked, 10am-10:30am is billed until noon.
- The first table, the "Worked" line and the closing remarks show real care alone. The statement
  always has the "Billed" table, which includes the added time. A line such as
  `Okafor's short visits add 1h 30m.` counts the week's minutes that the family wouldn't otherwise
  be billed for. "Paid days left" still needs a booking.

## The notes

Each family keeps a file, which may run on for many weeks. With bookings, it has to keep all of the
year's days off (see "Days off").

    Family: Okafor
    Mon 1/4 drop-off 8:30am, pickup 7:15 PM   # remarks go after a hash
    2027-01-05 8:30am-17:30
    Wednesday, January 6th
      in at 8:30 a.m.
      out at noon
    Fri 1/8 7pm - Sat 1/9 1am overnight

- A date comes before its times, and holds until the next date. In 1/4, the month is first.
- **Every date needs care or a day off,** on its line or under it before the next date. Any other is
  queried, whatever the week, even if it has a remark. If nothing happened that day, put # at the
  start of the line, and write any year that it had in the next date.
- A range of dates can't run onto a second line. A line that begins with "to" or "until" and then a
  date is queried, whatever follows.
- A word that isn't understood is queried. A # hides the rest of its line, so if a date or a time
  follows the word, take the word out.
- Notes may be out of order, but **write the year in a file's first date, and after any jump of six
  months or more, either way.** Once a file has given a year, a date with none takes the year that
  puts it closest to the date written just before it.
- Until then, a date is the one closest to the week being paid. It's queried if going by the date
  before it would give another year.
- A time from 1:00 to 12:59 needs AM or PM, unless it's below a line `Clock: 24-hour`.
- Care past midnight needs the pickup's date, and the word `overnight`. If one end has AM, PM or
  `noon`, a time from 1:00 to 12:59 at the other needs AM or PM too, on either clock.

### Days off

If the agreement has a booking, either family may note the nanny's days off, on a line with no time.
**Days off are whole days.** There's no way to note half of one.

    Mon 1/18 holiday
    1/20/2027 nanny sick
    Mon 2/15 - 2/19 nanny vacation

- **Every day off needs a year or a weekday in its date,** whether that's on its own line or above
  it. In a range, one end is enough. One that has neither is queried at its date's line, whatever
  the week. A weekday has to agree with its date.
- A range has a dash or "to", includes both dates, and covers 60 days at most. A date counts once,
  however often it's noted. "sick" or "vacation" alone is queried, since it may mean the child.
- **Don't note a day off between a date and its times.** Times with no date belong to the last date
  above them, even a holiday's.
- **Write the year in the first date of care, in any day off that's about six months or more from
  the care above it, and in the date after that.** A day off with no care above it needs its year
  too, and so does care after a gap of six months, even with days off in between.
- That's because a date with no year is queried if it would get another were the file's other lines
  of days off left out. A heading with only days off under it is such a line. Only a file's first
  line with such a date gets that question, which stops the statement, whatever the week.
- A date that either family calls a holiday is only a holiday. It's billed like any day, care
  included, and uses no allowance.
- Any other date that's both sick and vacation, or is either and has a drop-off, is queried,
  whatever the week. Care that runs on from the night before is paid as usual.
- Sick and vacation days use their own allowances, in order of date, on days that have a booking.
  Such a day with no allowance left is unpaid. Its bookings lapse, and the week's guaranteed hours
  fall by the time that either family had booked in it, but not below zero.
- **The notes must keep all of the year's days off.** The program knows only the files that it's
  given, so a new file refills the allowances unless the year's days off are copied into it,
  holidays included.
- **Those days are counted against today's bookings.** So changing a booking recounts past days too.
  If Friday is no longer booked, a Friday sick day that was already paid returns to the allowance.

## What's proved

Each proof covers one step, and takes what that step is given as right. **Reading the files, handing
each step's answer to the next, and printing are only tested,** except as said under "The command"
and "What's checked on every run". So no proof says that every note in a file reaches the pay. Nor
does a proof cover a run that crashes.

### The pay

These take as given the stretches of care, the booked and the lapsed time, the agreed terms, and
the minute at which each day begins.
- The two shares add up to the nanny's pay to the cent, and neither is negative.
- A family is billed for just the minutes that it booked or used, and those that a minimum adds.
- Each billed minute of the week is paid once, at its agreed rate. Each line of pay is rounded to
  the nearest cent.
- Swapping the families' billed time leaves the pay alone, and swaps their bills to within a cent.
- Whether a child comes during its booked time changes neither the pay nor either bill, with or
  without a minimum.
- The nanny is paid for the billed hours or the guaranteed hours, whichever is more. Bookings that
  lapse on an unpaid day come off the guarantee, but not below zero. In dollars, the guarantee is
  worth at least its hours at the lowest of the four rates, less 3.5 cents of rounding.
- If the other child comes too for some solo hours, the pay doesn't fall, apart from 6 cents of
  rounding. That needs a shared rate of at least the solo rate (see "The command").
- A family pays alone for no more overtime than would vanish without its solo hours. A family with
  no solo hours is never billed more because the other had more of them.
- The minimum fills out each short visit from its start, and adds nothing else. Here a visit is an
  unbroken run of one family's booked or used time. One that's wholly booked has no minimum.
- The minimum never shortens a family's billed time, and lengthens it by just the time that's
  counted as added. With no minimum, nothing is added.
- The statement's numbers agree. Each day has its own shared and solo minutes, and the days add up
  to the week. The lines of pay have the billed hours under the right payer, and add up to the pay
  and to the bills. The causes of overtime account for all of it.

### Drop-offs and pickups

These take as given one family's notes as they were read, and the minute at which the week ends. A
drop-off after the week is an exception throughout: it needs no pickup yet, and may be repeated.
- A pickup is never guessed. Every stretch of care runs from a noted drop-off to a later noted
  pickup, with no note in between. It ends on the same date, or on the next if either note says
  "overnight".
- Each note is in exactly one stretch, and a family's stretches don't overlap.
- The notes are paired, in any order, if each has its other end and none is repeated. Otherwise the
  pay is stopped.
- A note with no other end is queried at its line. Nobody is asked for a pickup or a drop-off that's
  there, unless two copies of a note disagree about "overnight". Which line a repeat names is only
  tested, and so are the questions when an overnight also has an unclear time.
- A visit is never paid from the morning if its pickup's PM could go with both times, as in
  "in 5:30, out 6:30pm".
- An overnight is never paid with AM or PM at one end, and a time from 1:00 to 12:59 with neither at
  the other.

For those last two, it's only tested that clearer visits are accepted, that "noon" counts as PM, and
that the right line is asked about.

### Bookings and days off

These take as given the bookings, what the clock shows at each minute, and **the dates as they were
read, which may be in the wrong year** (see "Dates" below).
- A family's bookings cover just the minutes of each day when the clock shows their times. On an
  unpaid day they cover none, and each minute that either family had booked lapses once. Matching
  bookings to families by name, and putting the days together into a week, are only tested.
- No year has more booked sick or vacation days marked as paid than were agreed. A holiday, or a day
  with no booking, is never marked unpaid. That the whole allowance gets paid, and the count of days
  left, are only tested.
- Days off on later dates never change whether a day is off, or is paid.
- A date that's both sick and vacation, or is either and has a drop-off, is queried at its line
  unless it's a holiday. No line is queried for a clash that it doesn't have.

### Dates

These take as given each date as it was written, and whether its line notes care or days off.
- A date that's accepted has the month, the day and any year or weekday that were written.
- A date that has its year is never asked for one.
- Once a file has given a year, a date within 182 days of the one before gets the year that was
  meant, whatever week is being paid. A day off above it may still have it queried.
- A date with no year is never put over 183 days from the one before. **So one that's meant to be
  further off gets the wrong year, and if it has no weekday there may be no question.** Below care
  on 1/4/2027, "7/13 9am-5pm" is taken for July 2026. Write the year.
- Each date is read twice, with and without the file's other lines of days off. If the two readings
  ever differ, there's no statement, and the first such line is the one picked for a question. A
  heading with only days off under it counts as a line of days off. That this check reads dates just
  as the pay does, and the line number in the question, are only tested.
- That check never picks a line whose dates all have years, or any line of a file with no day off.
- A date with no care or day off, on its line or under it before the next date, stops the statement.
  So does a day off whose date has neither a year nor a weekday, at either end if it's a range. The
  date's line is picked for a question, unless it couldn't be read, and no other line is picked.
  That each date on a line of care has a time is only tested, and so is the question that's printed.

### The command

- No statement is printed if either family's notes were queried, or if a line of care or of days off
  couldn't be read.
- Nor is there one while a day off clashes, or unless each booking is for just one of the families.
- Nor if the shared rate, as it was read, is below the solo rate. That an equal or a higher one is
  accepted is only tested.
- The family whose name sorts first is the statement's first family, which pays any odd cent.
- A date's week starts on the Monday on or before it.

## What's checked on every run

Nothing is proved about the C code. So each time of day that `strptime` reads is checked, and it's
proved that whatever `strptime` answers, none of these is accepted as a time:
- a time with an AM or a PM left unread after it
- a PM that gave an hour before noon, or an AM that didn't
- an hour from 1 to 12 with neither, unless it's "noon" or is below `Clock: 24-hour`

These checks see the line once it's in lower case, with "p.m." spelled "pm". That step is only
tested, and so is telling which lines are below `Clock: 24-hour`.

## What's only tested

- **Reading the notes:** which words, dates and times a line has, and which go together. Each form
  of weekday, date, time, AM/PM, EDT/EST and punctuation in src/writing.tests is read beside each
  form of every other part. Every minute of the day is read from a whole line with each spelling of
  AM and PM, and every date of a leap year in each form. Every line of up to four phrases, such as
  "in 8am" or "8am-5pm", is read as they say or is queried. Notes on a "Family:" line are queried.
- **Years over a whole file.** Generated files of about five years, in order, with a year in the
  first date and gaps of up to five months, pay each week that's tried just its own care. Ties, and
  going by the week until a year is given, have examples.
- **Years in a file with days off.** In generated files in any order, leaving out a day off moves no
  other date unless there's a question, and the dates and the first question match a plain model's.
  A day off that's accepted is on the date that was meant. Long files in order are read as meant,
  and are asked only about a date that relies on a day off, a day off with neither a year nor a
  weekday, or a date with nothing noted.
- **Ranges on two lines.** A range that's broken at any space keeps its days, or is queried. Lines
  that begin with "to" or "until" and a date have examples.
- **The advice about an unknown word,** with a stray word in each gap of ten lines.
- **Reading the agreement,** with generated terms in any order.
- **Reading bookings and days off,** with examples of each form, and of what's refused or queried.
- **Reading the minimum visit,** with examples of each form, and of what's refused.
- **Midnights and clock changes,** against New York's rule for 2008 to 2067.
- **Printing.** The whole statement is compared with a plain model's, for generated weeks in mixed
  styles, on both clocks, with the names and the files swapped. They include weeks with a clock
  change, a new year and a leap day, and weeks with generated bookings, days off and minimums. The
  wording of questions and the exit codes have examples.
