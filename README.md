# Nanny Share Pay Splitter

Turns two families' drop-off and pickup notes into a nanny's weekly statement and each family's
share. It reads dates and times with glibc's `strptime`, so it needs Linux and a C compiler.

    stet build
    tmp/main sample/agreement.txt sample/okafor.txt sample/levy.txt --week 2027-01-04

That prints [sample/statement.txt](sample/statement.txt). `--week` is any day of the week to pay,
which runs from Monday to Sunday in New York time. If a note is missing or unclear, it prints
questions in place of a statement, and exits with 1. A bad agreement, file or option exits with 2,
and lost output with 3.

## The agreement

All six lines are required. Rates are in dollars an hour.

    Solo rate: $24.00
    Shared rate: $32.50      # for both families together
    Overtime rate: $48.75
    Overtime after: 40 hours
    Guaranteed rate: $32.50
    Guaranteed hours: 36

A family pays for its solo hours. Each pays half of the shared hours, and half of any guaranteed
hours that weren't worked. Overtime goes to whoever caused it, wherever it fell in the week: a
family takes what its hours would have made alone, and the rest is halved.

## The notes

Each family keeps a file, which may run on for many weeks.

    Family: Okafor
    Mon 1/4 drop-off 8:30am, pickup 7:15 PM   # remarks go after a hash
    2027-01-05 8:30am-17:30
    Wednesday, January 6th
      in at 8:30 a.m.
      out at noon
    Fri 1/8 7pm - Sat 1/9 1am overnight

- A date comes before its times, and holds until the next date. In 1/4, the month is first.
- A time from 1:00 to 12:59 needs AM or PM, unless it's below a line `Clock: 24-hour`.
- Care past midnight needs the pickup's date, and the word `overnight`.

## What's proved

Given the stretches of care and the agreed terms:
- The two shares add up to the nanny's pay to the cent, and neither is negative.
- Each minute of care in the week is on exactly one line of the pay, at that line's agreed rate.
  Each line is rounded to the nearest cent.
- Swapping the families leaves the pay alone, and swaps their bills to within a cent.
- The time paid is the time worked or the guaranteed hours, whichever is more.
- A family is charged for no more overtime of its own than would vanish without its solo hours.

Given the drop-offs and pickups that were read:
- Every stretch runs from a noted drop-off to a later noted pickup, with no note in between. It
  ends on another date only if a note says "overnight".
- No stretches are returned while any note before the week's end is unpaired.

## What's checked on every run, or only tested

Each time of day that `strptime` reads is checked for an AM or PM left unread after it.

Nothing is proved about the C code. Reading the notes and the agreement, accepting notes that are
complete, finding where a week begins and ends, clock changes and printing are only tested. One
test writes generated weeks in several styles, and compares the printed bills with a plain model's.
