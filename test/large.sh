#!/bin/sh
# Runs the built program, $PROGRAM, on the busiest possible week at the highest rates, and on notes
# that are far longer than any family's. The functions print files, and the checks follow them.
set -eu

cat > terms <<END
Solo rate: 1000000
Shared rate: 1000000
Overtime rate: 1000000
Guaranteed rate: 1000000
Overtime after: 40
Guaranteed hours: 168
END
echo 'Family: B' > no_notes

# The terms, with both families booked for every other minute of the week, and $1 vacation days.
booked_terms() {
  cat terms
  printf 'Sick days: 0\nVacation days: %s\n' "$1"
  awk '
    function clock(m) {
      return sprintf("%d:%02d%s", (int(m / 60) + 11) % 12 + 1, m % 60, m < 720 ? "am" : "pm")
    }
    BEGIN {
      split("Mon Tue Wed Thu Fri Sat Sun", days)
      for (d = 1; d <= 7; d++) for (m = 0; m < 1440; m += 2)
        printf "Booked: %s %s-%s for A\nBooked: %s %s-%s for B\n",
          days[d], clock(m), clock(m + 1), days[d], clock(m), clock(m + 1)
    }'
}

with_longest_minimum() { cat; echo 'Minimum visit: 12 hours'; }

# Family $1's visits of one minute each. One starts every $2 minutes, from minute $3 of the week.
minute_visits() {
  awk -v name="$1" -v step="$2" -v first="$3" '
    function stamp(m) { return sprintf("1/%d %02d:%02d", 4 + m / 1440, m % 1440 / 60, m % 60) }
    BEGIN {
      print "Family: " name "\nClock: 24-hour"
      for (m = first; m < 7 * 1440; m += step)
        print stamp(m) " - " stamp(m + 1) (m % 1440 == 1439 ? " overnight" : "")
    }'
}

# A century of family $1's dates, each followed by $2, with a year in only the first.
century() {
  awk -v name="$1" -v note="$2" 'BEGIN {
    print "Family: " name
    for (y = 2000; y < 2100; y++) for (m = 1; m <= 12; m++) for (d = 1; d <= 28; d++)
      printf "%d/%d%s %s\n", m, d, (count++ ? "" : "/2000"), note
  }'
}

# A century of care from the year $1, with every day under a heading, and a holiday after each. $2
# follows the first date.
headed_century() {
  awk -v first="$1" -v year="$2" 'BEGIN {
    split("Sun Mon Tue Wed Thu Fri Sat", days)
    split("0 3 2 5 0 3 5 1 4 6 2 4", shifts)
    for (y = first; y < first + 100; y++) for (m = 1; m <= 12; m++) for (d = 1; d <= 28; d++) {
      n = y - (m < 3)
      weekday = days[(n + int(n / 4) - int(n / 100) + int(n / 400) + shifts[m] + d) % 7 + 1]
      printf "%d/%d%s\n8am-5pm\n%s %d/%d\nholiday\n", m, d, (count++ ? "" : year), weekday, m, d
    }
  }'
}

# A century of vacations that overlap, each of up to sixty days.
century_of_vacations() {
  awk 'BEGIN {
    print "Family: A"
    for (y = 2000; y < 2100; y++) for (m = 1; m <= 12; m++) for (d = 4; d <= 28; d++)
      printf "%d/%d/%d - %d/%d nanny vacation\n", m, d, y, (m + 1) % 12 + 1, d - 3
  }'
}

# Runs the program, which has to end with questions, and saves them in the file err.
expect_questions() {
  code=0
  "$PROGRAM" "$@" 2> err || code=$?
  test "$code" = 1
}

# A separate visit for every minute of the week.
minute_visits A 1 0 > busy
minute_visits B 1 0 > also_busy
"$PROGRAM" terms busy also_busy --week 2027-01-04 > out
grep -q "^Nanny's pay  *[$]168,000,000.00$" out
grep -q '^Owes  *[$]84,000,000.00  *[$]84,000,000.00$' out

# A century of notes all on one line, and the same century with a year in only its first date.
awk 'BEGIN {
  print "Family: A"
  for (y = 2000; y < 2100; y++) for (m = 1; m <= 12; m++) for (d = 1; d <= 28; d++)
    printf "%d/%d/%d 8am-5pm, ", m, d, y
}' > one_line
century A 8am-5pm > one_year_given
"$PROGRAM" terms one_line no_notes --week 2027-01-04 > out
grep -q '^Worked 63h 00m' out
grep -q "A's 33,593 stretches outside this week" out
"$PROGRAM" terms one_year_given no_notes --week 2027-01-04 > same
cmp out same

# A century that's noted twice.
{ century A 8am-5pm; century A 8am-5pm | tail -n +2; } > twice
expect_questions terms twice no_notes --week 2027-01-04
test "$(grep -c '^twice:' err)" = 33600
test "$(grep -c '^twice:.* repeats line' err)" = 33600

# A leap year has 366 days off, so only the smaller allowance runs out.
booked_terms 366 > generous
booked_terms 362 > strict
century_of_vacations > away
"$PROGRAM" generous away no_notes --week 2028-12-31 > out
grep -q '^Total  *84h 00m  *0h 00m  *0h 00m$' out
grep -q '^Paid days left in 2028: 0 sick, 0 vacation' out
"$PROGRAM" strict away no_notes --week 2028-12-31 > out
test "$(grep -c 'vacation, unpaid' out)" = 4
grep -q '^Worked 0h 00m, with 120h 00m guaranteed' out

# Every one of those vacations clashes with the other family's care.
century B 8am-5pm > present
expect_questions generous away present --week 2028-12-31
test "$(grep -c '^away:.* day off' err)" = 30000

# A century under headings. Then a summer vacation would move every date of a second century, and
# just the first of them is asked about.
booked_terms 366 > booked
{ echo 'Family: A'; headed_century 2000 /2000; } > headed
"$PROGRAM" booked headed no_notes --week 2027-01-04 > out
grep -q '^Worked 63h 00m' out
{ cat headed; echo '8/2/2100 nanny vacation'; headed_century 2101 ''; } > moved
expect_questions booked moved no_notes --week 2027-01-04
test "$(grep -c '^moved:' err)" = 1
grep -q '^moved:134403: Which year' err

# A century of dates with nothing under them, and one of holidays with no year or weekday.
century A '' > bare
century A holiday > vague
expect_questions booked bare vague --week 2027-01-04
test "$(grep -c '^bare:.* What happened' err)" = 33600
test "$(grep -c '^vague:.* Which year' err)" = 33599

# An unknown word, with a long way to go to the next time.
awk 'BEGIN { print "Family: A"; for (n = 0; n < 20000; n++) printf "and "; print "5pm" }' > wordy
expect_questions terms wordy no_notes --week 2027-01-04
grep -q '^wordy:2: .* Take it out' err

# With the longest minimum, visits in every other minute have all the gaps added.
with_longest_minimum < terms > minimum
minute_visits A 2 0 > gappy
minute_visits B 2 0 > also_gappy
"$PROGRAM" minimum gappy also_gappy --week 2027-01-04 > out
test "$(grep -c "^[AB]'s short visits add 84h 00m" out)" = 2
grep -q "^Nanny's pay  *[$]168,000,000.00$" out

# So do those in every fourth minute, each of which joins two bookings.
booked_terms 366 | with_longest_minimum > booked_minimum
minute_visits A 4 1 > between_bookings
"$PROGRAM" booked_minimum between_bookings no_notes --week 2027-01-04 > out
grep -q '^Total  *84h 00m  *84h 00m  *0h 00m$' out
grep -q "^A's short visits add 42h 00m" out

# In a century of care, the nine-hour days each gain three.
century A 8am-5pm > nine_hour_days
"$PROGRAM" minimum nine_hour_days no_notes --week 2027-01-04 > out
grep -q "^A's short visits add 21h 00m" out
