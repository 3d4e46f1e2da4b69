fn shown(text: Str) -> Text? {
  booking = try read(text, 1)
  "{booking.first_day}-{booking.last_day} {booking.start}-{booking.end} {booking.family}"
}

test "a booking is read in each style" {
  days = each("Tue-Thu", "TUESDAY – THURSDAY,", "Tues.-Thurs.", "tue to thu:")
  times = each("8:30am-5pm", "8:30 a.m. - 5 p.m.", "8:30\u{202f}AM to 17:00")
  expect shown("{days} {times}{each(" for ", "\tFOR  ")}Levy") == "2-4 08:30:00-17:00:00 Levy"
}

test "a booking may be for one day" {
  expect shown("Fri 9am-noon for Levy") == "5-5 09:00:00-12:00:00 Levy"
  expect shown("Sun 12am-11:59pm for Levy") == "7-7 00:00:00-23:59:00 Levy"
}

test "the name is kept as it was written" {
  name = each("Núñez", "Ford", "Levy, 2nd floor", "Two for Tea", "İnce")
  expect read("Mon 9am-5pm for {name}", 1)?.family == name
}

test "anything else isn't a booking" {
  text = each(
    "",
    "Mon 9am-5pm",
    "Mon 9am-5pm for",
    "9am-5pm for A",
    "Mon for A",
    "Mon 9am for A",
    "Mon 9am 5pm for A",
    "Mon 9-5 for A",
    "Mon 9:00-17:00 for A",
    "Mon 5:30-6:30pm for A",
    "Mon 9am-17:00 PM for A",
    "Mon, Wed 9am-5pm for A",
    "Mon- 9am-5pm for A",
    "Mon-Wed-Fri 9am-5pm for A",
    "Mon 1/4 9am-5pm for A",
    "Mon 9am-noon, 1pm-5pm for A",
    "Mon 7pm-11pm overnight for A",
  )
  expect read(text, 1) is none
}
