import ./dates { Dates }
import ./helpers { date }

const january_third = Dates { last: date("2027-01-03"), has_year: true }

// By default, this reads the line as if it came under the heading "Jan 3, 2027".
fn days(line: Str, above: Dates = january_third) -> List<DayOff> {
  expect mentions_one(line)
  var scanner = Scanner(line, above, date("2027-01-04"))
  read(edit scanner, 1)
}

fn shown(line: Str) -> Text { days(line).map(day => "{day.reason} {day.date}").join(", ") }

test "a day off is dated before or after its words, or by a heading" {
  (words, reason) =
    each(("Holiday", "holiday"), ("nanny  SICK", "sick"), ("Nanny vacation", "vacation"))
  line = each("Tue 1/5 {words}", "- Jan 5th - {words}.", "{words}: 2027-01-05", "{words} on 1/5")
  expect shown(line) == "{reason} 2027-01-05"
  expect shown("• {words}") == "{reason} 2027-01-03"
}

test "a range covers every day from the first through the last" {
  range = each(
    "12/31-1/2",
    "Thu 12/31 – Sat 1/2",
    "Dec. 31 -- Jan. 2",
    "2026-12-31-2027-01-02",
    "from 31 Dec to 2 Jan",
  )
  expect shown(each("{range} holiday", "holiday {range}"))
    == "holiday 2026-12-31, holiday 2027-01-01, holiday 2027-01-02"
}

test "a range covers from one to sixty days" {
  expect days("1/1 - 1/1 holiday").size == 1
  expect days("1/1 - 3/1 holiday").size == 60
  expect days("1/1 - 3/2 holiday") fails :long_days_off(_, _)
  expect days("1/2 - 1/1 holiday") fails :backward_days_off(_, _)
}

test "sick and vacation alone may mean the child" {
  expect days(each("1/5 sick", "Sick", "1/5 nanny vacation, sick")) fails :whose_day_off(
    "sick",
    :hash,
  )
  expect days("1/5 - 1/8 on vacation") fails :whose_day_off("vacation", :hash)
}

test "nothing else may be on the line" {
  line = each(
    "1/5 holiday 8am-noon",
    "1/5 8am-noon nanny sick",
    "1/5 nanny sick, pickup",
    "1/5 no holiday",
    "1/5 holidays",
    "1/5 holiday, nanny sick",
    "1/5, 1/8 holiday",
    "1/5 - holiday - 1/8",
    "1/5 - 1/6 - 1/8 holiday",
    "1/5 until 1/8 nanny vacation",
    "nanny vacation to 1/8",
    "nanny vacation from 1/5",
    "1/5 to nanny vacation",
  )
  expect days(line) fails :unclear_day_off(_)
}

test "its dates are checked as any note's are" {
  expect days("Mon 1/5 holiday") fails :wrong_weekday_or_year(_)
  expect days("2/27 - 2/29 holiday") fails :no_such_date
  expect days("Mon-Fri nanny vacation") fails :no_date
  expect days("holiday", above: Dates {}) fails :no_date
}
