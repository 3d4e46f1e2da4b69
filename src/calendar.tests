import ./helpers { after, date, week_of }
import ./new_york

fn hours_in(period: Period) -> Int { (period.end - period.start) / 60 }

fn at(hour: Int, minute: Int) -> TimeOfDay { TimeOfDay.of(hour, minute, 0) else panic("a time") }

test "any day names its week" {
  expect week_of(each("2027-01-04", "2027-01-06", "2027-01-10")).monday == date("2027-01-04")
  expect Week.containing(date(each("0000-01-01", "9999-12-31"))) is none
}

test "a week's dates fall on their weekdays" {
  week = week_of("2027-01-04")
  day = each(Weekday.all)
  expect weekday_of(week.date(day)) == day
  expect zone.format("%A", week.date(day).start_of_day()).lower_ascii() == day.name
}

test "each week ends where the next begins, and each day too" {
  var week = week_of("2027-01-04")
  for _ in 0..53 {
    next = Week.containing(after(week.monday, 7)) else panic("there's another week")
    expect week.period().end == next.period().start
    expect next.previous()?.monday == week.monday
    periods = Weekday.all.map(day => week.day_period(day))
    for at in 1..periods.size { expect periods[at - 1].end == periods[at].start }

    week = next
  }
}

test "a clock change makes a week shorter or longer" {
  expect hours_in(week_of("2027-01-04").period()) == 168
  expect hours_in(week_of("2027-03-14").period()) == 167
  expect hours_in(week_of("2027-11-07").period()) == 169
}

test "a time that the clocks skipped or repeated is queried" {
  week = week_of("2027-11-07")
  expect week.minute_at(date("2027-03-14"), at(2, 30), none) fails :skipped_time
  expect week.minute_at(date("2027-11-07"), at(1, 30), none) fails :repeated_time

  midnight = week.day_period(:sunday).start
  expect week.minute_at(date("2027-11-07"), at(1, 30), :edt) == midnight + 90
  expect week.minute_at(date("2027-11-07"), at(1, 30), :est) == midnight + 150
}

test "every day for sixty years begins at New York's midnight" {
  var week = week_of("2008-01-07")
  while week.monday.year < 2068 {
    for day in Weekday.all {
      expect week.day_period(day).start == new_york.midnight(week.date(day))
    }

    expect week.period() == Span {
      start: new_york.midnight(week.monday),
      end: new_york.midnight(after(week.monday, 7)),
    }

    week = Week { ..week, monday: after(week.monday, 7) }
  }
}

test "each minute around a clock change is found from what the clocks showed" {
  sunday = each("2027-03-14", "2027-11-07", "2045-03-12", "2045-11-05")
  week = week_of(sunday)
  midnight = new_york.midnight(date(sunday))
  for minute in midnight - 60..midnight + 5 * 60 {
    shown = new_york.shown_at(minute)
    clock = at(shown.hour, shown.minute)
    expect week.minute_at(shown.date, clock, if shown.is_daylight { :edt } else { :est }) == minute
    if shown.is_repeated {
      expect week.minute_at(shown.date, clock, none) fails :repeated_time
    } else {
      expect week.minute_at(shown.date, clock, none) == minute
      expect week.minute_at(shown.date, clock, if shown.is_daylight { :est } else { :edt })
        == minute
    }
  }
}
