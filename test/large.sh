#!/bin/sh
# Runs the built program, $PROGRAM, on the busiest possible week at the highest rates, and on notes
# that are far longer than any family's.
set -eu

cat > agreement <<END
Solo rate: 1000000
Shared rate: 1000000
Overtime rate: 1000000
Guaranteed rate: 1000000
Overtime after: 40
Guaranteed hours: 168
END

# A separate visit for every minute of the week.
every_minute() {
  awk -v name="$1" '
    function stamp(m) { return sprintf("1/%d %02d:%02d", 4 + m / 1440, m % 1440 / 60, m % 60) }
    BEGIN {
      print "Family: " name "\nClock: 24-hour"
      for (m = 0; m < 7 * 1440; m++) print stamp(m) " - " stamp(m + 1) (m % 1440 == 1439 ? " overnight" : "")
    }'
}
every_minute A > a
every_minute B > b
"$PROGRAM" agreement a b --week 2027-01-04 > out
grep -q "^Nanny's pay  *[$]168,000,000.00$" out
grep -q '^Owes  *[$]84,000,000.00  *[$]84,000,000.00$' out

# A century of notes, all on one line.
awk 'BEGIN {
  print "Family: C"
  for (y = 2000; y < 2100; y++) for (m = 1; m <= 12; m++) for (d = 1; d <= 28; d++)
    printf "%d/%d/%d 8am-5pm, ", m, d, y
}' > c
echo 'Family: D' > d
"$PROGRAM" agreement c d --week 2027-01-04 > out
grep -q '^Worked 63h 00m' out
grep -q "C's 33,593 stretches outside this week" out

# The same century, with a year in only its first date.
awk 'BEGIN {
  print "Family: C"
  for (y = 2000; y < 2100; y++) for (m = 1; m <= 12; m++) for (d = 1; d <= 28; d++)
    printf "%d/%d%s 8am-5pm\n", m, d, (count++ ? "" : "/2000")
}' > e
"$PROGRAM" agreement e d --week 2027-01-04 > same
cmp out same

# All of that twice.
{ cat e; tail -n +2 e; } > f
code=0
"$PROGRAM" agreement f d --week 2027-01-04 2> err || code=$?
test "$code" = 1
test "$(grep -c '^f:' err)" = 33600
test "$(grep -c '^f:.* repeats line' err)" = 33600

# A booking for every other minute of the week, and a century of vacations that overlap, each of up
# to sixty days. A leap year has 366 days off, so only the smaller allowance runs out.
booked() {
  cat agreement
  printf 'Sick days: 0\nVacation days: %s\n' "$1"
  awk '
    function clock(m) {
      return sprintf("%d:%02d%s", (int(m / 60) + 11) % 12 + 1, m % 60, m < 720 ? "am" : "pm")
    }
    BEGIN {
      split("Mon Tue Wed Thu Fri Sat Sun", days)
      for (d = 1; d <= 7; d++) for (m = 0; m < 1440; m += 2)
        printf "Booked: %s %s-%s for C\nBooked: %s %s-%s for D\n",
          days[d], clock(m), clock(m + 1), days[d], clock(m), clock(m + 1)
    }'
}
booked 366 > generous
booked 362 > strict
awk 'BEGIN {
  print "Family: C"
  for (y = 2000; y < 2100; y++) for (m = 1; m <= 12; m++) for (d = 4; d <= 28; d++)
    printf "%d/%d/%d - %d/%d nanny vacation\n", m, d, y, (m + 1) % 12 + 1, d - 3
}' > away
"$PROGRAM" generous away d --week 2028-12-31 > out
grep -q '^Total  *84h 00m  *0h 00m  *0h 00m$' out
grep -q '^Paid days left in 2028: 0 sick, 0 vacation' out
"$PROGRAM" strict away d --week 2028-12-31 > out
test "$(grep -c 'vacation, unpaid' out)" = 4
grep -q '^Worked 0h 00m, with 120h 00m guaranteed' out

# The century of care again, with every day under a heading, and a holiday after each. Then a summer
# vacation would move every date of a second century, and just the first of them is asked about.
headed_century() {
  awk -v first="$1" -v year="$2" 'BEGIN {
    split("Sun Mon Tue Wed Thu Fri Sat", days)
    split("0 3 2 5 0 3 5 1 4 6 2 4", shifts)
    for (y = first; y < first + 100; y++) for (m = 1; m <= 12; m++) for (d = 1; d <= 28; d++) {
      n = y - (m < 3)
      weekday = days[(n + int(n / 4) - int(n / 100) + int(n / 400) + shifts[m] + d) % 7 + 1]
      printf "%d/%d%s\n8am-5pm\n%s %d/%d\nholiday\n", m, d, (count++ ? "" : year), weekday, m, d
    }
  }'
}
{ echo 'Family: C'; headed_century 2000 /2000; } > headed
"$PROGRAM" generous headed d --week 2027-01-04 > out
grep -q '^Worked 63h 00m' out
{ cat headed; echo '8/2/2100 nanny vacation'; headed_century 2101 ''; } > moved
code=0
"$PROGRAM" generous moved d --week 2027-01-04 2> err || code=$?
test "$code" = 1
test "$(grep -c '^moved:' err)" = 1
grep -q '^moved:134403: Which year' err

# A century of dates with nothing under them, and one of holidays with no year or weekday.
awk 'NR == 1 { print; next } { print $1 }' e > bare
sed 's/8am-5pm/holiday/' e > vague
code=0
"$PROGRAM" generous bare vague --week 2027-01-04 2> err || code=$?
test "$code" = 1
test "$(grep -c '^bare:.* What happened' err)" = 33600
test "$(grep -c '^vague:.* Which year' err)" = 33599

# An unknown word, with a long way to go to the next time.
awk 'BEGIN { print "Family: C"; for (n = 0; n < 20000; n++) printf "and "; print "5pm" }' > wordy
code=0
"$PROGRAM" agreement wordy d --week 2027-01-04 2> err || code=$?
test "$code" = 1
grep -q '^wordy:2: .* Take it out' err

# Every one of those vacations clashes with the other family's care.
sed 's/Family: C/Family: D/' e > present
code=0
"$PROGRAM" generous away present --week 2028-12-31 2> err || code=$?
test "$code" = 1
test "$(grep -c '^away:.* day off' err)" = 30000

# The longest minimum. Visits in every other minute have all the gaps added, and so do those in
# every fourth minute, each of which joins two bookings.
with_minimum() { cat "$1"; echo 'Minimum visit: 12 hours'; }
with_minimum agreement > least
with_minimum generous > least_booked
awk 'NR <= 2 || NR % 2 == 1' a > gaps_a
awk 'NR <= 2 || NR % 2 == 1' b > gaps_b
"$PROGRAM" least gaps_a gaps_b --week 2027-01-04 > out
test "$(grep -c "^[AB]'s short visits add 84h 00m" out)" = 2
grep -q "^Nanny's pay  *[$]168,000,000.00$" out
awk 'NR == 1 { print "Family: C" } NR == 2 || NR % 4 == 0' a > gaps_c
"$PROGRAM" least_booked gaps_c d --week 2027-01-04 > out
grep -q '^Total  *84h 00m  *84h 00m  *0h 00m$' out
grep -q "^C's short visits add 42h 00m" out

# The century of care, whose nine-hour days each gain three.
"$PROGRAM" least e d --week 2027-01-04 > out
grep -q "^C's short visits add 21h 00m" out
