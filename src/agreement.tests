import random

const sample = """
  Solo rate: $24.50
  Shared rate: 32  # for both
  Overtime rate: $48
  Overtime after: 40 hours
  Guaranteed rate: $30
  guaranteed hours: 37.5
  """

test "each term is read" {
  expect read(sample).terms == Terms {
    solo_rate: 24.50,
    shared_rate: 32,
    overtime_rate: 48,
    guaranteed_rate: 30,
    overtime_after: 2400,
    guaranteed: 2250,
  }
}

test "each term is given exactly once" {
  expect read("") fails :missing(:solo_rate)
  expect read(sample.replace("Overtime after", "# ")) fails :missing(:overtime_after)
  expect read("{sample}\nsolo rate: 20") fails :repeated(7, :solo_rate)
  expect read("{sample}\n{each("tip: 5", "thanks")}") fails :unknown_term(7)
}

test "a rate is whole cents, in range" {
  rate = each("", "-1", "24.505", "24,50", "1000000.01", "99999999999999999999")
  expect read(sample.replace("24.50", rate)) fails :bad_rate(1)
}

test "hours are whole minutes, within a week" {
  count = each("", "-1", "37.33", "37:30", "168.05")
  expect read(sample.replace("37.5", count)) fails :bad_hours(6)
}

test "overtime can't be a pay cut" {
  expect read(sample.replace("$48", each("1.5", "31.99"))) fails :cheap_overtime
  expect read(sample.replace("24.50", "49")) fails :cheap_overtime
  expect read(sample.replace("$48", "32")).terms.overtime_rate == 32
}

test "the shared rate may equal the solo rate, but not be below it" {
  expect read(sample.replace("32", each("0", "16", "24.49"))) fails :cheap_sharing
  expect read(sample.replace("32", "24.50")).terms.shared_rate == 24.50
}

type Cents = Int where 0 <= it <= 100_000_000
type Twentieths = Int where 0 <= it <= 168 * 20  // of an hour, so three minutes each

fn hundredths(count: Int) -> Text { "{count / 100}.{(count % 100).zero_pad(2)}" }

test "any terms are read back, in any order" (
  rates: [Cents; 4],
  times: [Twentieths; 2],
  seed: u64,
) {
  [solo, shared, overtime, guaranteed] = rates
  var written: List<Text> = [
    "Solo rate: ${hundredths(solo)}",
    "SHARED RATE:{hundredths(shared)}",
    "Overtime rate : ${hundredths(overtime)}",
    "guaranteed rate: ${hundredths(guaranteed)} # if we're away",
    "Overtime after: {hundredths(5 * times[0])} hours",
    "Guaranteed hours: {hundredths(5 * times[1])}",
  ]
  var rng = random.new(seed)
  rng.shuffle(edit written)
  if overtime < solo or overtime < shared {
    expect read(written.join("\n")) fails :cheap_overtime
  } else if shared < solo {
    expect read(written.join("\n")) fails :cheap_sharing
  } else {
    expect read(written.join("\n")).terms == Terms {
      solo_rate: Usd.units(solo),
      shared_rate: Usd.units(shared),
      overtime_rate: Usd.units(overtime),
      guaranteed_rate: Usd.units(guaranteed),
      overtime_after: 3 * times[0],
      guaranteed: 3 * times[1],
    }
  }
}

const booked = """
  Booked: Mon-Thu 8:30am-5:30pm for Okafor
  BOOKED: Fri 9am-noon for Levy  # from March
  Sick days: 2
  Vacation days: 10
  """

fn read_booked(right: Str, wrong: Str) -> Agreement {
  read("{sample}\n{booked.replace(right, wrong)}")
}

test "bookings and allowances are read, and are optional" {
  expect read(sample).schedule is none
  agreed = read("{sample}\n{booked}")
  expect agreed.terms == read(sample).terms
  found = agreed.schedule else panic("there are bookings")
  expect found.bookings.map(booking => "{booking.line} {booking.family}") == ["7 Okafor", "8 Levy"]
  expect (found.sick_days, found.vacation_days) == (2, 10)
}

test "both allowances go with a booking, and only with one" {
  expect read_booked("Sick", "#") fails :missing(:sick_days)
  expect read_booked("Vacation", "#") fails :missing(:vacation_days)
  expect read_booked("Vacation", "Sick") fails :repeated(10, :sick_days)
  expect read("{sample}\nSick days: 0") fails :needs_booking(7, :sick_days)
  expect read("{sample}\nVacation days: 5") fails :needs_booking(7, :vacation_days)
}

test "an allowance is whole days, within a year" {
  expect read_booked(
    "10",
    each("", "-1", "2.5", "367", "ten", "99999999999999999999"),
  ) fails :bad_days(10)
  days = each(0, 366)
  expect read_booked("10", "{days}").schedule?.vacation_days == days
}

test "a booking's days and times run forward" {
  expect read_booked("Mon-Thu", each("Thu-Mon", "Sun-Mon")) fails :backward_booking(7)
  expect read_booked("noon", each("9am", "8am", "12am")) fails :backward_booking(8)
  expect read_booked("noon", "12") fails :bad_booking(8)
  expect read_booked("Mon-Thu", each("Mon-Mon", "Mon-Sun")).schedule is not none
}

test "a minimum visit is optional, with or without bookings, and is given once" {
  others = each(sample, "{sample}\n{booked}")
  expect read(others).terms.minimum_visit is none
  (written, minutes) =
    each(("3 hours", 180), ("2.5", 150), ("1 hour", 60), ("0.05", 3), ("12", 720))
  agreed = read("{others}\nMinimum visit: {written}")
  expect agreed.terms == Terms { ..read(others).terms, minimum_visit: minutes }
  expect agreed.schedule == read(others).schedule
  expect read("Minimum visit: 3\nminimum visit: 3\n{others}") fails :repeated(2, :minimum_visit)
}

test "a minimum visit is whole minutes, above zero and up to 12 hours" {
  written = each("", "0", "0 hours", "-1", "12.05", "12.5 hours", "169", "1.33", "2:30", "2 hour")
  expect read("{sample}\nMinimum visit: {written}") fails :bad_minimum(7)
}

test "only the minimum may be written as \"1 hour\"" {
  expect read(sample.replace("40 hours", "1 hour")) fails :bad_hours(4)
}
