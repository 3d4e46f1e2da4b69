// Writes generated weeks as notes, runs the real command on them, and compares its bills with a
// plain model's. The model calls none of the program's code.
import server/scenarios { CommandResult, run_command, write_file }
import ./main

type Gap = Int where 0 <= it <= 1500
type Length = Int where 1 <= it <= 900
type Cents = Int where 0 <= it <= 6000
type HourCount = Int where 0 <= it <= 50
type Style = slashes | words | range

// A visit begins `gap` minutes after the one before it ended.
data Visit { gap: Gap, length: Length, style: Style }

data Deal {
  solo: Cents,
  shared: Cents,
  premium: Cents,
  guaranteed: Cents,
  overtime_after: HourCount,
  guaranteed_hours: HourCount,
}

fn Deal.overtime(self) -> Int { max(@solo, @shared) + @premium }

fn money(cents: Int) -> Text { "${(cents / 100).with_commas()}.{(cents % 100).zero_pad(2)}" }

fn Deal.file(self) -> Text {
  """
    Solo rate: {money(@solo)}
    Shared rate: {money(@shared)}
    Overtime rate: {money(@overtime())}
    Guaranteed rate: {money(@guaranteed)}
    Overtime after: {@overtime_after}
    Guaranteed hours: {@guaranteed_hours}
    """
}

// Times are minutes since January 2027 began. The week that's paid is the 4th to the 10th.
const day = 24 * 60
const monday = 3 * day

// The visits start on the evening before the week, and may go on into the next.
fn schedule(visits: [Visit]) -> List<(Int, Int, Style)> {
  var placed = List<(Int, Int, Style)>(), now = monday - 300
  for visit in visits {
    if now > monday + 8 * day { break }
    placed.push((now + visit.gap, now + visit.gap + visit.length, visit.style))
    now += visit.gap + visit.length
  }

  placed
}

fn stamp(at: Int, style: Style) -> Text {
  date = at / day + 1
  hour = at % day / 60
  minute = (at % 60).zero_pad(2)
  dial = (hour + 11) % 12 + 1
  match style {
    :slashes => "1/{date} {dial}:{minute}{if hour < 12 { "am" } else { "pm" }}"
    :words => "January {date}, {dial}:{minute} {if hour < 12 { "A.M." } else { "P.M." }}"
    :range => "2027-01-{date.zero_pad(2)} {hour.zero_pad(2)}:{minute}"
  }
}

fn note_lines(visits: [Visit]) -> List<Text> {
  schedule(visits).flat_map(((start, end, style)) => {
    night = if start / day == end / day { "" } else { " overnight" }
    lines: List<Text> = match style {
      :slashes => ["in {stamp(start, style)}{night}", "out {stamp(end, style)}"]
      :words => ["{stamp(start, style)} dropped off", "{stamp(end, style)} picked up{night}"]
      :range => ["{stamp(start, style)} - {stamp(end, style)}{night}"]
    }

    lines
  })
}

fn run_week(deal: Deal, a: [Text], b: [Text]) -> CommandResult {
  write_file("terms", deal.file())
  write_file("a", "Family: A\nClock: 24-hour\n{a.join("\n")}")
  write_file("b", "Family: B\nClock: 24-hour\n{b.join("\n")}")
  run_command("terms a b --week 2027-01-04")
}

// The nanny's pay, and then what A and B owe.
fn printed_amounts(run: CommandResult) -> List<Text> {
  run.stdout.lines()
    .filter(line => line.starts_with("Nanny's pay") or line.starts_with("Owes"))
    .flat_map(line => line.words().filter(word => word.starts_with("$")).map(word => "{word}"))
}

fn minutes_in_week(visits: [Visit]) -> Set<Int> {
  var minutes = Set<Int>()
  for (start, end, _) in schedule(visits) {
    for minute in max(start, monday)..min(end, monday + 7 * day) { minutes.add(minute) }
  }

  minutes
}

fn price(seconds: Int, cents_an_hour: Int) -> Int {
  exact = seconds * cents_an_hour
  exact / 3600 + if exact % 3600 >= 1800 { 1 } else { 0 }
}

fn modeled_amounts(deal: Deal, a_visits: [Visit], b_visits: [Visit]) -> List<Text> {
  a = minutes_in_week(a_visits)
  b = minutes_in_week(b_visits)
  both = a.intersection(b).size
  either = a.union(b).size
  common = price(60 * both - over(both, deal), deal.shared)
    + price(over(both, deal), deal.overtime())
    + price(60 * max(deal.guaranteed_hours * 60 - either, 0), deal.guaranteed)
  a_own = own_cents(deal, both, a.size, b.size, either)
  b_own = own_cents(deal, both, b.size, a.size, either)
  [money(common + a_own + b_own), money((common + 1) / 2 + a_own), money(common / 2 + b_own)]
}

// The seconds of overtime in a week of this many minutes.
fn over(minutes: Int, deal: Deal) -> Int { 60 * max(minutes - deal.overtime_after * 60, 0) }

// A family's overtime is the average of what its solo hours add when they're counted before the
// other family's, and what they add when they're counted after.
fn own_cents(deal: Deal, both: Int, mine: Int, theirs: Int, either: Int) -> Int {
  before = over(mine, deal) - over(both, deal)
  after = over(either, deal) - over(theirs, deal)
  overtime = (before + after) / 2
  price(60 * (mine - both) - overtime, deal.solo) + price(overtime, deal.overtime())
}

test "the bills match a plain model's" (deal: Deal, a: List<Visit>, b: List<Visit>) with scenarios {
  set_time_limit(120s)
  scenarios.run(main.main, autostart: false, () => {
    expect printed_amounts(run_week(deal, note_lines(a), note_lines(b)))
      == modeled_amounts(deal, a, b)

    // With the names swapped, and the newest notes first.
    expect printed_amounts(run_week(deal, note_lines(b).reversed(), note_lines(a).reversed()))
      == modeled_amounts(deal, b, a)
  })
}

test "leaving out any one pickup stops the pay" (deal: Deal, visits: List<Visit>, pick: u8)
    with scenarios {
  plain = visits.map(visit => Visit { ..visit, style: :slashes })
  begun = schedule(plain).count(((start, _, _)) => start < monday + 7 * day)
  if begun == 0 { return }

  var lines = note_lines(plain)
  _ = lines.remove(2 * (Int(pick) % begun) + 1)
  scenarios.run(main.main, autostart: false, () => {
    run = run_week(deal, lines, [])
    expect run.exit_code == 1 and run.stdout == "" and run.stderr.contains("When was the")
  })
}
