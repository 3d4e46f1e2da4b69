# Notes

## Rules that must always hold
1. The two shares add up to the nanny's pay, to the cent.
2. No minute is paid twice, and no minute of care goes unpaid. So in a file that's kept in order,
   with a year in its first date and no gap over five months, each minute of care is paid in exactly
   one week, however long the file runs. Rule 12 may have it asked for a year first.
3. Swapping the families' names, in notes and bookings, only swaps their bills, apart from an odd
   cent.
4. A family doesn't pay for overtime that only the other family's billed hours caused.
5. The nanny is paid for at least the guaranteed hours, less the time booked on unpaid days off.
6. An hour with both children never has a lower rate than a like hour with one. A solo hour of
   overtime may pay more than an ordinary shared hour.
7. Whether a child comes during its booked hours changes neither the nanny's pay nor either bill.
8. The minimum visit never makes a family's billed time shorter.
9. A missing pickup is queried, and never guessed.
10. 5:30 PM is never read as 5:30 in the morning. Nor is an overnight paid without a question if it
    has AM, PM or "noon" at one end, and a time from 1:00 to 12:59 with none at the other.
11. Every date in the notes has care or a day off, or is queried.
12. A day off with neither a year nor a weekday never reaches a statement, and noting a day off
    never moves another date to a different year without a question. So a file may be asked for a
    year if it relies on a day off for its first year, or to bridge a gap in care. A file with the
    year in every date is never asked for one.
13. Noting a later day off never changes an earlier week's pay, unless it's written between a date
    and its times.
14. No year pays more sick or vacation days than agreed, counting the days off in the notes that are
    given against today's bookings.

## Other rules

### The agreement
- There is one overtime rate, which isn't checked against wage law. It's refused if it's below the
  solo or the shared rate.
- A rate over $1,000,000 is refused. So are hours that are over 168 or aren't whole minutes.
- Only the minimum visit may be written "1 hour". "2 hour" is refused.
- A booking's days and times are each joined by a dash or "to". It can't end at midnight, which
  begins a day. The name is all that follows the first "for".
- A booking for an unknown family is refused once both files of notes can be read and paired.

### The pay
- Each line of pay is rounded by itself, with a half cent going to the nanny.
- When the names are sorted to see who pays the odd cent, the order of the files and capitals don't
  count, and a letter with an accent comes after z.
- Shared hours count toward the overtime threshold first, so overtime replaces solo pay before it
  replaces shared pay. Overtime that both families caused can leave each with half a minute.
- Guaranteed hours that weren't billed never count toward overtime, and a family pays its half of
  them even if it was away all week. Booked hours do count, even on a paid day off.
- Care past Sunday midnight is divided between the two weeks. The statement counts the stretches
  that are wholly in other weeks, and says if a family has none in this one.
- When the clocks change, care is paid for real minutes. A booking goes by the clock, so it misses a
  skipped time and covers a repeated one twice. Its weekday has a booking even if all of its time is
  skipped.
- Each short visit runs on from its own drop-off, so the added time of two may overlap, and then
  counts once. Added time doesn't join two visits into one.
- A short visit takes in the booked time that it meets on a paid day off, but not a booking that has
  lapsed. Added time that runs into a day off is billed, even if the day is unpaid, and isn't
  queried.

### Questions
- There's no statement while a query is open, even for the days that are settled.
- An unclear line or an unpaired note is queried whatever its week, apart from a drop-off after the
  week being paid, which may be open or repeated.
- A family's unpaired notes are queried once all of its lines can be read. Days off that clash are
  queried once the notes have no other query. Each line that notes one is asked once, about its
  first such date.
- A drop-off that's still open counts as its date's care, and can clash with a day off.
- A word that isn't understood is to be taken out if a date or a time is after it or joined to it,
  as in "(1pm-5pm)". That goes for the questions about days off too. "noon" counts as a time, but a
  weekday alone isn't a date. Any other question about a word suggests a #, and so does a day off
  with times and no unknown word.

### Lines and times
- A remark ends with its line, and any of Unicode's line breaks ends a line.
- A date or a time on the "Family:" line is queried. Anything else there is part of the name.
- Notes are paired in order of time, so an answer can go anywhere in the file.
- A note repeats an earlier one if it has the same action and minute, however it's spelled. A line
  with repeats is queried once, naming the line that its first repeat came from. Only the first copy
  is paired, so that's the one that needs any "overnight".
- A range is a whole visit, so its two times can't go to two actions. "drop-off 8am-8:15am, pickup"
  is queried, and so is "drop-off 8am - 5pm pickup", which differs only by a comma.
- "to" or "until" between an action and its time is queried, as in "out until 1pm".
- Even below "Clock: 24-hour", a visit is queried if its pickup's PM could go with both times, as in
  "5:30-6:30pm" or "in 5:30, out 6:30pm". "9:00-5:30pm" can't, and starts in the morning.
- "overnight" applies to every note on its line, and means that the pickup is on the next date.
  Longer care is written as several stretches that meet.
- An overnight that mixes the clocks is asked about at the line of its unclear time, even "07:00".
  Until that's answered, the other notes are queried as if it weren't there.
- A time that the clocks skipped is queried, and so is a repeated one unless EDT or EST follows it.
  At other times those two words change nothing.

### Dates and days off
- A line that has a date has to give one before its first time, even below a heading.
- A weekday needs a date. If the two disagree and the date has no year, the question suggests
  writing it.
- A date isn't asked what happened, or for a day off's year or weekday, while its line has another
  question. Nor is it asked what happened while a line under it can't be read.
- A line begins with "to" or "until" even after a bullet or a dash. Its date still ends the heading
  above it.
- A line notes one day off, or one range of them, before or after its dates. Any other date, time or
  action there is queried, and so is "until", as in "1/4 until 1/8". "from" needs a whole range, so
  "nanny vacation from 1/4" is queried. The last date of a range holds for the lines below.
- A day off with no date of its own needs the year or the weekday in the last date above it, even
  if that's an overnight's pickup. Below a range of days off, either end will do. The date's line is
  asked once, however many days off are under it.

### Years
- Of two years that put a date equally close, the earlier is taken. Closeness to the week is
  measured from its Monday.
- The date before may be a heading, the date after "to" or "until" at the start of a line, or a date
  whose weekday or year is queried. It can't be in a remark, or later on the same line. So the end
  of a range doesn't choose the year of its start, and if that's guessed wrongly, the range is
  queried.
- A "2/29" with no year is queried as no such day if it would be over 183 days from the date before,
  whether or not the file has given a year.
- The question about a year that a day off would move takes the place of its line's other question.
  A "2/29" gets it too, if that's a real day only with the days off, or only without them. For this
  question, a dated day off is a line of days off even with care under it. A heading with nothing
  under it isn't one, and a day off with its own date isn't under the heading above it.
