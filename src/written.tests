import ./dates { Dates }
import ./helpers { date }

fn clock(text: Str, style: ClockStyle = :twelve_hour) -> Text {
  found = read_time(tidy(text), style) else return "none"
  "{found.time.hour.zero_pad(2)}:{found.time.minute.zero_pad(2)}"
}

test "PM is read however it's written, on either clock" {
  text =
    each("5:30 PM", "5:30pm", "05:30 p.m.", "5:30 P.M", "5:30\u{202f}PM", "5:30 \t pm", "17:30")
  expect clock(text, each(ClockStyle.all)) == "17:30"
}

test "every minute of the day reads back from both clocks" {
  for hour in 0..24 {
    dial = if hour % 12 == 0 { 12 } else { hour % 12 }
    half = if hour < 12 { "AM" } else { "PM" }
    expect clock("{dial} {half}") == "{hour.zero_pad(2)}:00"
    for minute in 0..60 {
      expected = "{hour.zero_pad(2)}:{minute.zero_pad(2)}"
      expect clock("{dial}:{minute.zero_pad(2)} {half}") == expected
      expect clock(expected, :twenty_four_hour) == expected
    }
  }
}

test "noon is a time" { expect clock("Noon") == "12:00" }

test "a PM that strptime leaves unread is queried" {
  text = each("17:30 PM", "0:30 pm", "13:00 am", "5:30 pmish", "5:30 am pm")
  expect clock(text, each(ClockStyle.all)) fails :unread_am_or_pm
}

test "an AM or a PM that strptime reads and then ignores is queried" {
  (text, hour) = each(("5:30 pm", 5), ("11:30 PM", 11), ("12:30 am", 12))
  Strptime.parse.answer_next(Parsed {
    bytes_read: text.size,
    year: none,
    month: none,
    day: none,
    weekday: none,
    hour,
    minute: 30,
  })

  expect clock(text, each(ClockStyle.all)) fails :unread_am_or_pm
}

test "a time that could be morning or evening is queried" {
  expect clock(each("1:00", "5:30", "08:30", "12:59")) fails :no_am_or_pm
  expect clock("0:30") == "00:30" and clock("13:00") == "13:00"
}

test "part of a time isn't a time" {
  text =
    each("8:75", "5:3 pm", "5: 30pm", "24:00", "17:30:15", "5:30p", "5", "830am", "5:30\0pm", "")
  expect clock(text, each(ClockStyle.all)) == "none"
}

// Returns the date, as the first in a file, and then whatever wasn't read.
fn day(text: Str) -> Text {
  tidied = tidy(text)
  found = read_date(tidied) else return "none"
  var dates = Dates {}
  dates.advance(found, date("2027-01-04"))
  "{dates.last else panic("a date was read")}{tidied[found.size..]}"
}

test "a date is read in each style" {
  text = each(
    "2027-01-05",
    "1/5",
    "01/05/27",
    "1/5/2027",
    "Jan 5",
    "Jan. 5th, 2027",
    "5 January",
    "5th Jan 2027",
    "Tue 1/5",
    "Tues. Jan 5",
    "TUESDAY, January 5, 2027",
    "Tue - 1/5",
  )
  expect day(text) == "2027-01-05"
}

test "an hour isn't taken for a year or a day" {
  expect day("Jan 5 8 am") == "2027-01-05 8 am"
  expect day("Jan 5, 8:15 AM") == "2027-01-05 8:15 am"
  expect day(each("Jan 8:10am", "8-5", "1/45", "13/1", "sunny")) == "none"
}

test "a date that can't be right is queried" {
  expect day(each("2/30", "2027-02-29", "April 31")) fails :no_such_date
  expect day("Mon 1/5/2027") fails :wrong_weekday(_)
  expect day("Mon 1/5") fails :wrong_weekday_or_year(_)
  expect day(each("Monday", "Mon 8:30am")) fails :no_date
}
