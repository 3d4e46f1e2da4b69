const terms = Terms {
  solo_rate: 24,
  shared_rate: 32,
  overtime_rate: 48,
  guaranteed_rate: 30,
  overtime_after: 40 * 60,
  guaranteed: 36 * 60,
}

// Returns the pay and the two bills, for these minutes.
fn bills(shared: Int, first_solo: Int, second_solo: Int) -> Text {
  slip = payslip(Hours { shared, first_solo, second_solo }, terms)
  "{slip.total()} = {slip.shares().first.total()} + {slip.shares().second.total()}"
}

test "shared hours are halved, and solo hours aren't" {
  expect bills(30 * 60, 6 * 60, 2 * 60) == "1152.00 = 624.00 + 528.00"
}

test "one family's overtime leaves the other's bill alone" {
  expect bills(36 * 60, 0, 0) == "1152.00 = 576.00 + 576.00"
  expect bills(36 * 60, 10 * 60, 0) == "1536.00 = 960.00 + 576.00"
}

test "shared overtime is halved" { expect bills(42 * 60, 0, 0) == "1376.00 = 688.00 + 688.00" }

test "a minute of overtime that both caused is halved" {
  expect bills(38 * 60, 61, 60) == "1264.80 = 632.60 + 632.20"
}

test "guaranteed hours are paid even if nobody came" {
  expect bills(0, 0, 0) == "1080.00 = 540.00 + 540.00"
  expect bills(0, 30 * 60, 0) == "900.00 = 810.00 + 90.00"
}

test "the first family pays the odd cent" {
  expect bills(36 * 60 + 1, 0, 0) == "1152.53 = 576.27 + 576.26"
}

test "a half cent is rounded up" {
  expect Line { time: 60, rate: 20.01 }.amount() == 10.01
  expect Line { time: 30, rate: 20.01 }.amount() == 5.00
}
