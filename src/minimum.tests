import ./helpers { span }

const day = Span { start: 0, end: 1440 }

fn minutes(start: Int, end: Int) -> List<Minute> { List.filled_by(end - start, at => start + at) }

test "a short visit runs on to the minimum, and a longer one doesn't" {
  expect added([span(600, 660)], [], 180, day) == minutes(660, 780)
  expect added([span(600, 779)], [], 180, day) == [779]
  expect added([span(600, each(780, 781, 2000))], [], 180, day).is_empty()
  expect added([], [], 180, day).is_empty()
}

test "stretches that meet are one visit, and those a minute apart are two" {
  expect added([span(600, 630), span(630, 660)], [], 180, day) == minutes(660, 780)
  expect added([span(600, 630), span(631, 660)], [], 180, day) == [630] + minutes(660, 811)
}

test "a visit's added time stops at a later visit" {
  expect added([span(600, 630), span(700, 900)], [], 180, day) == minutes(630, 700)
}

test "added time past midnight is divided between the two periods" {
  night = [span(1380, 1410)]
  expect added(night, [], 180, day) == minutes(1410, 1440)
  expect added(night, [], 180, span(1440, 2880)) == minutes(1440, 1560)
}

test "a visit is measured from its drop-off, however long before the period that was" {
  expect added([span(-719, -718)], [], 720, day) == [0]
  expect added([span(-720, -719)], [], 720, day).is_empty()
  expect added([span(-900, -60), span(-60, 30)], [], 180, day).is_empty()
}

test "booked minutes aren't added" {
  expect added([span(420, 450)], [span(480, 540)], 180, day)
    == minutes(450, 480) + minutes(540, 600)
}

test "booked time has no minimum, whether or not the child comes" {
  care: List<Span> = each([], [span(540, 600)], [span(570, 580)])
  expect added(care, [span(540, 600)], 180, day).is_empty()
}

test "a visit takes in the booked time that it meets" {
  late = [span(each(540, 570, 600), 630)]
  expect added(late, [span(540, 600)], 180, day) == minutes(630, 720)
  expect added(late, [span(300, 600)], 180, day).is_empty()
  expect added([span(510, 540)] + late, [span(540, 600)], 180, day) == minutes(630, 690)
}
