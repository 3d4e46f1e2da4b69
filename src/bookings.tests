import ./helpers { week_of }

fn shown(text: Str) -> Text? {
  booking = try read(text, 1)
  "{booking.first_day}-{booking.last_day} {booking.start}-{booking.end} {booking.family}"
}

test "a booking is read in each style" {
  days = each("Tue-Thu", "TUESDAY – THURSDAY,", "Tues.-Thurs.", "tue to thu:")
  times = each("8:30am-5pm", "8:30 a.m. - 5 p.m.", "8:30\u{202f}AM to 17:00")
  expect shown("{days} {times}{each(" for ", "\tFOR  ")}Levy")
    == "tuesday-thursday 08:30:00-17:00:00 Levy"
}

test "a booking may be for one day" {
  expect shown("Fri 9am-noon for Levy") == "friday-friday 09:00:00-12:00:00 Levy"
  expect shown("Sun 12am-11:59pm for Levy") == "sunday-sunday 00:00:00-23:59:00 Levy"
}

test "the name is kept as it was written" {
  name = each("Núñez", "Ford", "Levy, 2nd floor", "Two for Tea", "İnce")
  expect read("Mon 9am-5pm for {name}", 1)?.family == name
}

test "anything else isn't a booking" {
  text = each(
    "",
    "Mon 9am-5pm",
    "Mon 9am-5pm for",
    "9am-5pm for A",
    "Mon for A",
    "Mon 9am for A",
    "Mon 9am 5pm for A",
    "Mon 9-5 for A",
    "Mon 9:00-17:00 for A",
    "Mon 5:30-6:30pm for A",
    "Mon 9am-17:00 PM for A",
    "Mon, Wed 9am-5pm for A",
    "Mon- 9am-5pm for A",
    "Mon-Wed-Fri 9am-5pm for A",
    "Mon 1/4 9am-5pm for A",
    "Mon 9am-noon, 1pm-5pm for A",
    "Mon 7pm-11pm overnight for A",
  )
  expect read(text, 1) is none
}

// Returns each span that's booked on this Sunday, in minutes since its midnight.
fn on_sunday(sunday: Str, times: [Str]) -> List<(Int, Int)> {
  week = week_of(sunday)
  booked = times.map(time => read("{time} for A", 1) else panic("that's a booking"))
  midnight = week.day_period(:sunday).start
  spans(booked, week, :sunday).map(span => (span.start - midnight, span.end - midnight))
}

test "bookings that overlap or meet cover each minute once" {
  times: [Str; 4] = ["Sun 2am-4am", "Mon-Sun 1am-3am", "Sat-Sun 4am-5am", "Mon-Sat 9am-5pm"]
  expect on_sunday("2027-01-10", times) == [(60, 300)]
}

test "a booking follows the clock when it changes" {
  expect on_sunday("2027-03-14", ["Sun 2:30am-4am"]) == [(120, 180)]
  expect on_sunday("2027-03-14", ["Sun 2am-3am"]) == []
  expect on_sunday("2027-11-07", ["Sun 1:30am-3am"]) == [(90, 120), (150, 240)]
  expect on_sunday("2027-11-07", ["Sun 12am-1:30am"]) == [(0, 90), (120, 150)]
}

test "a damaged booking is read or refused, and never panics" (at: u8, inserted: Text, cut: u8) {
  line = "Mon-Thurs. 8:30 a.m. to noon for Okafor"
  start = Int(at) % line.size
  end = min(start + cut % 4, line.size)
  _ = read("{line[..start]}{inserted}{line[end..]}", 1)
}
