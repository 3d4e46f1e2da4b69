import ./helpers { date, listed }

const week_end = 7 * 24 * 60

// A note at this many hours into the week, which also serves as its line number.
fn note(action: Action, hour: Int, is_overnight: Bool = false) -> Note {
  Note {
    action,
    at: hour * 60,
    date: date("2027-01-04").plus_days(hour.floor_div(24)) else panic("it's in 2027"),
    time: TimeOfDay.of(hour.floor_mod(24), 0, 0) else panic("it's an hour"),
    half: none,
    is_overnight,
    line: hour,
  }
}

fn outcome(notes: [Note]) -> Text {
  paired = stretches(notes, week_end) catch e { return listed(e.queries) }
  paired.map(stretch => "{stretch.drop_off.line}-{stretch.pickup.line}").join(", ")
}

test "notes are paired by time, whatever their order" {
  expect outcome([note(:pickup, 17), note(:drop_off, 12), note(:drop_off, 8), note(:pickup, 12)])
    == "8-12, 12-17"
  expect outcome([]) == ""
}

test "a missing pickup or drop-off is queried" {
  expect outcome([note(:drop_off, 8)]) == "8 no_pickup"
  expect outcome([note(:drop_off, 8), note(:drop_off, 32), note(:pickup, 41)]) == "8 no_pickup"
  expect outcome([note(:pickup, 17)]) == "17 no_drop_off"
}

test "Tuesday's pickup doesn't stand in for Monday's" {
  expect outcome([note(:drop_off, 8), note(:pickup, 41)]) == "8 no_pickup, 41 no_drop_off"
}

test "an overnight ends on the next date" {
  expect outcome([note(:drop_off, 19, true), note(:pickup, 32)]) == "19-32"
  expect outcome([note(:drop_off, 19), note(:pickup, 32, true)]) == "19-32"
  expect outcome([note(:drop_off, 19, true), note(:pickup, 20)])
    == "19 not_overnight, 20 no_drop_off"
  expect outcome([note(:drop_off, 19, true), note(:pickup, 56)])
    == "19 not_overnight, 56 no_drop_off"
}

test "a repeated note or an empty stretch is queried" {
  expect outcome([note(:drop_off, 8), note(:drop_off, 8), note(:pickup, 17)]) == "8 repeats(8)"
  expect outcome([note(:drop_off, 8), note(:pickup, 8)]) == "8 no_drop_off, 8 no_pickup"
}

test "only a drop-off after the week may be left open" {
  expect outcome([note(:drop_off, 168)]) == ""
  expect outcome([note(:drop_off, 167)]) == "167 no_pickup"
  expect outcome([note(:drop_off, -3)]) == "-3 no_pickup"
  expect outcome([note(:pickup, 169)]) == "169 no_drop_off"
}
