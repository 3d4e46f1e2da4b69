// Works out whose hours caused the overtime. The order of the week's hours plays no part, since
// the family that happens to come last on Friday didn't cause another's late Monday.
import ./hours { Hours, Minutes }

pub data Causes {
  shared: Minutes,  // The shared hours alone are over by this much.
  // The first family's hours would have added this much, even with no other family.
  first: Minutes,
  second: Minutes,
  together: Minutes,  // This much needed both families' solo hours.
}

pub fn causes(hours: Hours, threshold: Minutes) -> Causes {
  // Every minute of overtime has exactly one cause.
  claim result.shared + result.first + result.second + result.together
    == max(hours.shared + hours.first_solo + hours.second_solo - threshold, 0)

  // A family answers for what its hours would have made alone.
  claim result.shared == max(hours.shared - threshold, 0)
  claim result.shared + result.first == max(hours.shared + hours.first_solo - threshold, 0)
  claim result.shared + result.second == max(hours.shared + hours.second_solo - threshold, 0)

  // It's never blamed for more minutes than it had.
  claim result.first + result.together <= hours.first_solo
  claim result.second + result.together <= hours.second_solo

  shared = excess(hours.shared, threshold)
  first = excess(hours.shared + hours.first_solo, threshold) - shared
  second = excess(hours.shared + hours.second_solo, threshold) - shared
  together = excess(hours.worked(), threshold) - shared - first - second
  Causes { shared, first, second, together }
}

fn excess(minutes: Int, threshold: Minutes) -> Int { max(minutes - threshold, 0) }
