// The arguments and the results are in hours, with overtime after 40.
fn blame(shared: Int, first: Int, second: Int) -> [Int; 4] {
  week = Hours { shared: shared * 60, first_solo: first * 60, second_solo: second * 60 }
  found = causes(week, 40 * 60)
  [found.shared / 60, found.first / 60, found.second / 60, found.together / 60]
}

test "exactly 40 hours has no overtime" { expect blame(30, 6, 4) == [0, 0, 0, 0] }

test "one family's extra hours are its own overtime" {
  expect blame(35, 10, 0) == [0, 5, 0, 0]
  expect blame(35, 0, 10) == [0, 0, 5, 0]
}

test "overtime that neither would have had alone belongs to both" {
  expect blame(30, 8, 6) == [0, 0, 0, 4]
  expect blame(30, 12, 4) == [0, 2, 0, 4]
}

test "once the shared hours are over, every solo hour is overtime" {
  expect blame(43, 2, 1) == [3, 2, 1, 0]
}
