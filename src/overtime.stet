// Works out whose billed hours caused the overtime. Their order in the week plays no part, since
// the family that happens to come last on Friday didn't cause another's late Monday.
import ./hours { Hours, Minutes }

pub data Causes {
  shared: Minutes,  // The shared hours alone are over by this much.
  // The first family's hours would have added this much, even with no other family.
  first: Minutes,
  second: Minutes,
  together: Minutes,  // This much needed both families' solo hours.
}

pub fn causes(billed: Hours, threshold: Minutes) -> Causes {
  // Every minute of overtime has exactly one cause.
  claim result.shared + result.first + result.second + result.together
    == max(billed.shared + billed.first_solo + billed.second_solo - threshold, 0)

  // A family answers for what its hours would have made alone.
  claim result.shared == max(billed.shared - threshold, 0)
  claim result.shared + result.first == max(billed.shared + billed.first_solo - threshold, 0)
  claim result.shared + result.second == max(billed.shared + billed.second_solo - threshold, 0)

  // It's never blamed for more minutes than it had.
  claim result.first + result.together <= billed.first_solo
  claim result.second + result.together <= billed.second_solo

  shared = excess(billed.shared, threshold)
  first = excess(billed.shared + billed.first_solo, threshold) - shared
  second = excess(billed.shared + billed.second_solo, threshold) - shared
  together = excess(billed.total(), threshold) - shared - first - second
  Causes { shared, first, second, together }
}

fn excess(minutes: Int, threshold: Minutes) -> Int { max(minutes - threshold, 0) }
