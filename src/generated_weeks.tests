// Writes generated weeks as notes, runs the real command on them, and compares all that it prints
// with the plain model's statement.
import random { Rng }
import time { Date }
import server/scenarios { CommandResult, run_command, write_file }
import ./helpers { after, date }
import ./main
import ./model { Deal, Family, modeled_statement }
import ./model_files {
  Minimum, agreement, leave_lines, notes_with_few_years, single_notes, styled_notes,
}
import ./model_inputs {
  Visit, any_family, any_leave, any_monday, awkward_mondays, family_with_short_visits,
  home_when_booked, schedule, without_clashes, years_of_care,
}
import ./new_york { midnight, shown_at }

// These are in the order that they sort, which ignores capitals.
const names: [Str; 5] = ["abara", "de Souza", "Levy", "Núñez", "Okafor-Wojciechowski"]

fn write_notes(file: Str, name: Str, lines: [Text]) {
  write_file(file, "Family: {name}\n{lines.join("\n")}")
}

// Runs the command on this agreement, and on the notes that were last written.
fn run_week(terms: Str, monday: Date, edit rng: Rng) -> CommandResult {
  write_file("terms", terms)
  files = if rng.below(2) == 0 { "a b" } else { "b a" }
  run_command("terms {files} --week {after(monday, rng.below(7))}")
}

// Writes all that the families have, with their bookings and days off, and runs the command.
fn run_families(
  deal: Deal,
  monday: Date,
  a: Family,
  b: Family,
  edit rng: Rng,
  minimum: Minimum? = none,
) -> CommandResult {
  write_notes("a", a.name, styled_notes(a, edit rng) + leave_lines(a, edit rng))
  write_notes("b", b.name, styled_notes(b, edit rng) + leave_lines(b, edit rng))
  run_week(agreement(deal, [a, b], minimum), monday, edit rng)
}

fn check_week(deal: Deal, monday: Date, a_visits: [Visit], b_visits: [Visit], edit rng: Rng) {
  first_name = rng.below(names.size - 1)
  second_name = first_name + 1 + rng.below(names.size - 1 - first_name)
  a = Family { name: names[first_name], care: schedule(a_visits, monday) }
  b = Family { name: names[second_name], care: schedule(b_visits, monday) }
  write_notes("a", a.name, styled_notes(a, edit rng))
  write_notes("b", b.name, styled_notes(b, edit rng))
  expect run_week(agreement(deal), monday, edit rng)
    == CommandResult { stdout: modeled_statement(deal, monday, a, b) }

  // With the names swapped, and the newest notes first.
  write_notes("a", b.name, single_notes(a, edit rng).reversed())
  write_notes("b", a.name, single_notes(b, edit rng).reversed())
  swapped =
    modeled_statement(deal, monday, Family { ..a, care: b.care }, Family { ..b, care: a.care })
  expect run_week(agreement(deal), monday, edit rng) == CommandResult { stdout: swapped }
}

// Returns the statement's paragraphs from the "Billed" table to the shares.
fn bills(run: CommandResult) -> List<Text> {
  expect run.exit_code == 0
  var parts: List<Text> = run.stdout.split_text("\n\n").map(part => part.trim())
  while not parts[parts.size - 1].starts_with("Shares") { _ = parts.pop() }
  parts[2..]
}

test "the statement matches a plain model's" (deal: Deal, a: List<Visit>, b: List<Visit>, seed: u64)
    with scenarios {
  set_time_limit(120s)
  scenarios.run(main.main, autostart: false, () => {
    var rng = random.new(seed)
    monday = any_monday(edit rng)
    check_week(deal, monday, a, b, edit rng)
  })
}

// Generated lists are seldom long enough to reach Sunday, which is when the clocks change.
test "a full week's statement matches the model's" with scenarios {
  set_time_limit(120s)
  monday = date(each(awkward_mondays))
  overtime_after = each(10, 30, 50)
  longest = each(300, 900)
  deal = Deal {
    solo: 2401,
    second_child: 852,
    premium: 1627,
    guaranteed: 3007,
    overtime_after,
    guaranteed_hours: 50,
  }

  scenarios.run(main.main, autostart: false, () => {
    var rng = random.new(u64(monday.day_number() + overtime_after + longest))
    a = List.filled_by(40, _ => Visit {
      gap: rng.below(2) * rng.below(1500),
      length: 1 + rng.below(longest),
    })

    b = List.filled_by(40, _ => Visit { gap: rng.below(1500), length: 1 + rng.below(longest) })
    check_week(deal, monday, a, b, edit rng)
  })
}

test "leaving out any one note stops the pay" (deal: Deal, visits: List<Visit>, seed: u64)
    with scenarios {
  var rng = random.new(seed)
  monday = any_monday(edit rng)
  family = Family { name: "A", care: schedule(visits, monday) }
  begun = family.care.count(((start, _)) => start < midnight(after(monday, 7)))
  if begun == 0 { return }

  // The drop-off of a visit is left out, and then its pickup.
  lines = single_notes(family, edit rng)
  visit = rng.below(begun)
  scenarios.run(main.main, autostart: false, () => {
    write_notes("b", "B", [])
    for left_out in [2 * visit, 2 * visit + 1] {
      write_notes("a", "A", lines[..left_out] + lines[left_out + 1..])
      run = run_week(agreement(deal), monday, edit rng)
      expect run.exit_code == 1 and run.stdout == ""

      // The other end of the visit has moved up to this line, or was there already.
      expect run.stderr.starts_with("a:{2 * visit + 2}: When was the")
    }
  })
}

test "a file that's kept for years pays each week its own care" (deal: Deal, seed: u64)
    with scenarios {
  set_time_limit(120s)
  var rng = random.new(seed)
  a = Family { name: "A", care: years_of_care(edit rng) }
  b = Family { name: "B", care: [] }
  scenarios.run(main.main, autostart: false, () => {
    write_notes("a", a.name, notes_with_few_years(a, edit rng))
    write_notes("b", b.name, [])

    // A visit belongs to its own week, and not to the same week of another year.
    for (start, _) in [a.care[rng.below(a.care.size)], a.care[a.care.size - 1]] {
      for days in [-365, 0, 365] {
        monday = after(shown_at(start).date, days).monday()
        expect run_week(agreement(deal), monday, edit rng)
          == CommandResult { stdout: modeled_statement(deal, monday, a, b) }
      }
    }
  })
}

test "a week with bookings and days off matches the model's" (deal: Deal, seed: u64)
    with scenarios {
  set_time_limit(120s)
  var rng = random.new(seed)
  monday = any_monday(edit rng)
  a_noted = any_family("de Souza", monday, 1, edit rng)
  b_noted = any_family("Núñez", monday, 0, edit rng)
  a = without_clashes(a_noted, a_noted, b_noted)
  b = without_clashes(b_noted, a_noted, b_noted)
  scenarios.run(main.main, autostart: false, () => {
    if (a, b) != (a_noted, b_noted) {
      asked = run_families(deal, monday, a_noted, b_noted, edit rng)
      expect asked.exit_code == 1 and asked.stdout == "" and asked.stderr.contains("day off")
    }

    // The second pair has the names swapped, in the notes and the bookings.
    for (first, second) in [(a, b), (Family { ..b, name: a.name }, Family { ..a, name: b.name })] {
      expect run_families(deal, monday, first, second, edit rng)
        == CommandResult { stdout: modeled_statement(deal, monday, first, second) }
    }
  })
}

test "a week with a minimum visit matches the model's" (deal: Deal, minimum: Minimum, seed: u64)
    with scenarios {
  set_time_limit(120s)
  var rng = random.new(seed)
  monday = any_monday(edit rng)
  slot_count = rng.below(4)
  var a_noted = family_with_short_visits("de Souza", monday, slot_count, edit rng)
  b_noted = family_with_short_visits("Núñez", monday, rng.below(slot_count + 1), edit rng)
  if slot_count > 0 {
    a_noted.leave = List.filled_by(rng.below(3), _ => any_leave(monday, edit rng))
  }

  a = without_clashes(a_noted, a_noted, b_noted)
  b = without_clashes(b_noted, a_noted, b_noted)
  scenarios.run(main.main, autostart: false, () => {
    for (first, second) in [(a, b), (Family { ..b, name: a.name }, Family { ..a, name: b.name })] {
      expect run_families(deal, monday, first, second, edit rng, minimum)
        == CommandResult { stdout: modeled_statement(deal, monday, first, second, 3 * minimum) }
    }
  })
}

test "with a minimum too, coming in booked hours changes no bill" (
  deal: Deal,
  minimum: Minimum,
  seed: u64,
) with scenarios {
  set_time_limit(120s)
  var rng = random.new(seed)
  monday = any_monday(edit rng)
  a = family_with_short_visits("A", monday, 3, edit rng)
  b = family_with_short_visits("B", monday, 2, edit rng)
  scenarios.run(main.main, autostart: false, () => {
    came = run_families(deal, monday, a, b, edit rng, minimum)
    stayed_home =
      run_families(deal, monday, home_when_booked(a), home_when_booked(b), edit rng, minimum)
    expect bills(came) == bills(stayed_home)
  })
}
