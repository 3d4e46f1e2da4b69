import ./helpers { listed, week_of }

// Returns the queries of the first file, and then of the second. Notes begin on line 2.
fn asked(first: [Str], second: [Str]) -> (Text, Text) {
  week = week_of("2027-01-04")
  one = notes.read("Family: A\n{first.join("\n")}", week, has_bookings: true)
  other = notes.read("Family: B\n{second.join("\n")}", week, has_bookings: true)
  (listed(find(one, other)), listed(find(other, one)))
}

test "a drop-off on a sick or vacation day is queried, in either file and in any week" {
  off = each("nanny sick", "nanny vacation")
  date = each("2026-03-07", "2027-01-05", "2027-06-01")
  expect asked(["{date} 8am-5pm", off], []) == ("3 care_on_day_off({date})", "")
  expect asked(["{date} 8am-5pm"], ["{date} {off}"]) == ("", "2 care_on_day_off({date})")
}

test "a drop-off that's still open counts too" {
  expect asked(["1/12 in 8am"], ["Tue 1/12 nanny sick"]) == ("", "2 care_on_day_off(2027-01-12)")
}

test "care may run on into a day off, but not begin in one" {
  night = "1/4 7pm - 1/5 9am overnight"
  expect asked([night], ["Tue 1/5 nanny sick"]) == ("", "")
  expect asked([night], ["Mon 1/4 nanny sick"]) == ("", "2 care_on_day_off(2027-01-04)")
}

test "a date that's both sick and vacation is queried once at each line" {
  expect asked(
    ["Mon 1/4 - 1/8 nanny vacation", "Mon 1/11 nanny sick"],
    ["Wed 1/6 - 1/11 nanny sick"],
  ) == ("2 sick_and_vacation(2027-01-06)", "2 sick_and_vacation(2027-01-06)")
}

test "a holiday clashes with nothing" {
  expect asked(["Tue 1/5 nanny sick", "nanny vacation", "8am-5pm"], ["Tue 1/5 holiday"]) == ("", "")
}
