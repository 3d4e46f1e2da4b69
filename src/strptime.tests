// These tests call the real C code.

fn parsed(text: Str, pattern: Str) -> Parsed {
  Strptime.parse(text, pattern) else panic("the text matches")
}

test "a date's fields are numbered as people number them" {
  date = parsed("2027-01-04", "%Y-%m-%d")
  expect date.year == 2027 and date.month == 1 and date.day == 4 and date.bytes_read == 10
  expect parsed("Monday", "%a").weekday == 1
  expect parsed("sun", "%a").weekday == 7
}

test "a field that wasn't read is none" {
  date = parsed("1/4", "%m/%d")
  expect date.year is none and date.weekday is none and date.hour is none and date.minute is none
}

test "strptime succeeds with PM unread, and says where it stopped" {
  clock = parsed("5:30 PM", "%H:%M")
  expect clock.hour == 5 and clock.minute == 30 and clock.bytes_read == 4
}

test "text that doesn't match is none" {
  expect Strptime.parse(each("", "soon", "5\0:30"), "%H:%M") is none
}
