import ./helpers { date }

fn weekdays(sick_days: Int, vacation_days: Int) -> Schedule {
  booking = bookings.read("Mon-Fri 9am-5pm for A", 1) else panic("that's a booking")
  Schedule { bookings: [booking], sick_days, vacation_days }
}

fn off(reason: Reason, first: Str, last: Str) -> List<DayOff> {
  date(first).through(date(last)).map(day => DayOff { date: day, reason, line: 1 })
}

fn unpaid(days: [DayOff], schedule: Schedule) -> List<Text> {
  all = noted(days, days.reversed())
  date("2027-01-01")
    .through(date("2028-12-31"))
    .filter(day => all.mark(day, schedule) is some(mark) and mark.is_unpaid)
    .map(day => "{day}")
}

test "days are paid in order of date, and each kind from its own allowance" {
  days = off(:sick, "2027-06-01", "2027-06-02")
    + off(:vacation, "2027-04-05", "2027-04-06")
    + off(:sick, "2027-02-01", "2027-02-01")
  expect unpaid(days, weekdays(2, 1)) == ["2027-04-06", "2027-06-02"]
}

test "a holiday, or a day with no booking, uses no allowance and is never unpaid" {
  days = off(:sick, "2027-01-08", "2027-01-12") + off(:holiday, "2027-01-08", "2027-01-08")
  expect unpaid(days, weekdays(1, 0)) == ["2027-01-12"]
  expect unpaid(days, weekdays(0, 0)) == ["2027-01-11", "2027-01-12"]
}

test "nothing is carried into the next year" {
  expect unpaid(off(:vacation, "2027-12-30", "2028-01-04"), weekdays(0, 1))
    == ["2027-12-31", "2028-01-04"]
  expect unpaid(off(:vacation, "2028-01-03", "2028-01-04"), weekdays(0, 1)) == ["2028-01-04"]
}
