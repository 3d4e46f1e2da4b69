import ./helpers { span }

const day = Span { start: 0, end: 1440 }

test "time together is shared, and the rest is solo" {
  expect count([span(480, 1020)], [span(540, 1110)], day)
    == Hours { shared: 480, first_solo: 60, second_solo: 90 }
}

test "a handover at the same minute shares nothing" {
  expect count([span(480, 720)], [span(720, 1020)], day)
    == Hours { shared: 0, first_solo: 240, second_solo: 300 }
}

test "care that's listed twice or out of order counts once" {
  expect count([span(500, 600), span(480, 540), span(500, 600)], [], day)
    == Hours { shared: 0, first_solo: 120, second_solo: 0 }
}

test "care past midnight is divided between the two periods" {
  night = [span(1380, 1530)]
  expect count(night, [], day).total() == 60
  expect count(night, [], span(1440, 2880)).total() == 90
}

test "no care is no hours" { expect count([], [], day).total() == 0 }
