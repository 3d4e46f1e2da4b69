# Notes

## Open questions about the spec
- **Does "an hour with both children never has a lower rate than an hour with one" cover overtime?**
  Rule 19 takes it to compare like hours. A solo hour of overtime still pays more than an ordinary
  shared hour, since the overtime rate can't be below the shared rate.

## Rules that must always hold
1. The two shares add up to the nanny's pay, to the cent.
2. No minute is paid twice, and no minute of care goes unpaid.
3. Swapping the families' names, in notes and bookings, only swaps their bills, apart from an odd
   cent.
4. A missing pickup is queried, and never guessed.
5. 5:30 PM is never read as 5:30 in the morning.
6. A family doesn't pay for overtime that only the other family's billed hours caused.
7. The nanny is paid for at least the guaranteed hours, less the time booked on unpaid days off.
8. In a file that's kept in order, with a year in its first date and no gap over five months, each
   minute of care is paid in exactly one week, however long the file runs. If the file relies on a
   day off for that first year, or to bridge a gap in care, it may be asked for a year first. So
   may a day off that has neither a year nor a weekday.
9. An overnight with AM, PM or "noon" at one end, and a time from 1:00 to 12:59 with none at the
   other, is never paid without a question.
10. Whether a child comes during its booked hours changes neither the nanny's pay nor either bill.
11. Noting a later day off never changes an earlier week's pay, unless it's written between a date
    and its times.
12. No year pays more sick or vacation days than agreed, counting the days off in the notes that are
    given against today's bookings.
13. Noting a day off never moves another date to a different year without a question.
14. A file with the year in every date is never asked for a year.
15. The minimum visit never makes a family's billed time shorter.
16. An agreement with no "Minimum visit" line has no added time, and no mention of it.
17. A day off with neither a year nor a weekday never reaches a statement.
18. Every date in the notes has care or a day off, or is queried.
19. An hour with both children never has a lower rate than an hour with one, unless only the hour
    with one is overtime.

## Other rules
- Each family answers for the overtime that its hours would have made alone, and the rest is halved.
  There is one overtime rate, which isn't checked against wage law.
- "Guaranteed hours" guarantees hours, and not dollars. Each family pays half of those that weren't
  billed, even if it was away all week.
- There's no statement while a query is open, even for the days that are settled.
- Each line of pay is rounded by itself, with a half cent going to the nanny.
- The family whose name sorts first pays the odd cent, whatever the order of the files. Capitals
  don't count, and a letter with an accent comes after z.
- Shared hours count toward the overtime threshold first, so overtime replaces solo pay before it
  replaces shared pay. Overtime that both families caused can leave each with half a minute.
- Guaranteed hours that weren't billed never count toward overtime. Booked hours do, even on a paid
  day off.
- An overtime rate below the solo or the shared rate is refused. So is a rate over $1,000,000, or
  hours that are over 168 or aren't whole minutes.
- Only the minimum visit may be written "1 hour". "2 hour" is refused.
- Each short visit runs on from its own drop-off, so the added time of two may overlap, and then
  counts once. Added time doesn't join two visits into one.
- A short visit takes in the booked time that it meets, even on a paid day off.
- Added time that runs into a day off is billed, even if the day is unpaid, and isn't queried. A
  booking that has lapsed is no part of a visit.
- An unclear line or an unpaired note is queried whatever its week, apart from a drop-off after the
  week being paid. A family's unpaired notes are queried once all of its lines can be read.
- Notes are paired in order of time, so an answer can go anywhere in the file. Any word that isn't
  understood is queried.
- A word that isn't understood is to be taken out if a date or a time is after it or joined to it,
  as in "(1pm-5pm)". That goes for the questions about days off too, where "until" between dates
  isn't understood. "noon" counts as a time, but a weekday alone isn't a date. Any other question
  about a word suggests a #, and so does a day off with times and no unknown word.
- A note repeats an earlier one if it has the same action and minute, however it's spelled. A line
  with repeats is queried once, naming the line that its first repeat came from. Only the first copy
  is paired, so that's the one that needs any "overnight". A drop-off after the week may be repeated.
- A range is a whole visit, so its two times can't go to two actions. "drop-off 8am-8:15am, pickup"
  is queried, and so is "drop-off 8am - 5pm pickup", which differs only by a comma.
- "to" or "until" between an action and its time is queried, as in "out until 1pm".
- Even below "Clock: 24-hour", a visit is queried if its pickup's PM could go with both times, as in
  "5:30-6:30pm" or "in 5:30, out 6:30pm". "9:00-5:30pm" can't, and starts in the morning.
- An overnight that mixes the clocks is asked about at the line of its unclear time, even "07:00".
  Until that's answered, the other notes are queried as if it weren't there.
- "overnight" applies to every note on its line, and means that the pickup is on the next date.
  Longer care is written as several stretches that meet.
- A date or a time on the "Family:" line is queried. Anything else there is part of the name.
- A remark ends with its line, and any of Unicode's line breaks ends a line.
- A line that has a date has to give one before its first time, even below a heading.
- A date isn't asked what happened while it has another question, or while a line under it can't be
  read. A drop-off counts as care, even if it's still open.
- A line begins with "to" or "until" even after a bullet or a dash. Its date still ends the heading
  above it, and is the date before for the next.
- Care past Sunday midnight is divided between the two weeks. The statement counts the stretches
  that are wholly in other weeks, and says if a family has none in this one.
- A weekday needs a date, and has to agree with it. If that date has no year, the question suggests
  writing it.
- Of two years that put a date equally close, the earlier is taken. Closeness to the week is measured
  from its Monday. A date in a remark doesn't count as the date before, but a heading does, and so
  does a date whose weekday or year is queried.
- A "2/29" with no year is queried as no such day if it would be over 183 days from the date before,
  whether or not the file has given a year.
- Pay is for real minutes when the clocks change. A skipped time is queried, and so is a repeated
  one unless EDT or EST follows it. At other times those two words change nothing.
- A booking goes by the clock, so it misses a skipped time and covers a repeated one twice. Its
  weekday has a booking even if all of its time is skipped.
- A booking's days and times are each joined by a dash or "to". It can't end at midnight, which
  begins a day. The name is all that follows the first "for".
- A booking for an unknown family is refused once both files of notes can be read and paired.
- A line notes one day off, or one range of them, before or after its dates. Any other date, time or
  action there is queried. The last date of a range is the one that holds for the lines below.
- A day off with no date of its own needs the year or the weekday in the last date above it, even
  if that's an overnight's pickup. Below a range of days off, either end will do. The date's line is
  asked once, however many days off are under it, and not while that line has another question.
- A year or a weekday at the end of a range doesn't choose the year of its start. If the start's is
  guessed wrongly, the range is queried.
- The question about a year that a day off would move takes the place of its line's other question.
  A "2/29" gets it too, if that's a real day only with the days off, or only without them.
- A dated day off is a line of days off even with care under it. A heading with nothing under it
  isn't one, and a day off with its own date isn't under the heading above it.
- A day off with "from" needs a whole range, so "nanny vacation from 1/4" is queried. So is
  "1/4 until 1/8".
- With no booking, the words for a day off are queried like any other that isn't understood.
- Days off that clash are queried once the notes have no other query. Each line that notes one is
  asked once, about its first such date. A drop-off counts even if it's still open.
- A sick or vacation day with no booking is never marked "unpaid", since nothing lapses.
