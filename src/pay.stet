// Prices a week's billed hours, and divides the pay between the two families.
import ./hours { Hours, Minutes }
import ./minimum
import ./overtime

pub type Usd = Decimal(2)

// Dollars an hour. The limit is far above any wage, and keeps a week's arithmetic in range.
pub type Rate = Usd where 0 <= it <= 1_000_000

// No term names a family, so neither can be favored.
pub data Terms {
  solo_rate: Rate,
  shared_rate: Rate,  // This is for both families together.
  overtime_rate: Rate,
  guaranteed_rate: Rate,
  overtime_after: Minutes,
  guaranteed: Minutes,
  minimum_visit: minimum.Length? = none,
}

// Overtime that both families caused is halved, which can leave half a minute.
pub type HalfMinutes = Int where 0 <= it <= 2 * hours.longest_week

pub const half_minutes_per_hour = 120

// One line of the statement.
pub data Line { time: HalfMinutes, rate: Rate }

// Rounds to the nearest cent, and a half cent goes to the nanny.
pub fn Line.amount(self) -> Usd {
  claim -60 < result.units * 120 - @time * @rate.units <= 60

  Usd.units((@time * @rate.units + half_minutes_per_hour / 2) / half_minutes_per_hour)
}

// The lines that one family pays by itself.
pub data Own { solo: Line, overtime: Line }

pub fn Own.amount(self) -> Usd { @solo.amount() + @overtime.amount() }

// `unbilled` is the rest of the guarantee.
pub data Payslip { shared: Line, shared_overtime: Line, unbilled: Line, first: Own, second: Own }

pub fn payslip(billed: Hours, terms: Terms) -> Payslip {
  // Each billed minute is on exactly one line.
  claim result.shared.time + result.shared_overtime.time == 2 * billed.shared
  claim result.first.solo.time + result.first.overtime.time == 2 * billed.first_solo
  claim result.second.solo.time + result.second.overtime.time == 2 * billed.second_solo

  // The time past the threshold is overtime, and the guarantee makes up only what's missing.
  spec all_billed = billed.shared + billed.first_solo + billed.second_solo
  claim result.shared_overtime.time + result.first.overtime.time + result.second.overtime.time
    == 2 * max(all_billed - terms.overtime_after, 0)
  claim 2 * all_billed + result.unbilled.time == 2 * max(all_billed, terms.guaranteed)

  // A family's overtime is at least what its hours would have made alone, and at most what would
  // have been saved without its solo billed.
  spec all_over = 2 * max(all_billed - terms.overtime_after, 0)
  spec first_over = 2 * max(billed.shared + billed.first_solo - terms.overtime_after, 0)
  spec second_over = 2 * max(billed.shared + billed.second_solo - terms.overtime_after, 0)
  claim first_over <= result.shared_overtime.time + result.first.overtime.time
  claim second_over <= result.shared_overtime.time + result.second.overtime.time
  claim result.first.overtime.time <= all_over - second_over
  claim result.second.overtime.time <= all_over - first_over

  // Each line has its agreed rate.
  claim result.shared.rate == terms.shared_rate and result.unbilled.rate == terms.guaranteed_rate
  claim result.first.solo.rate == result.second.solo.rate == terms.solo_rate
  claim result.first.overtime.rate == result.second.overtime.rate == terms.overtime_rate
  claim result.shared_overtime.rate == terms.overtime_rate

  caused = overtime.causes(billed, terms.overtime_after)
  unbilled = max(terms.guaranteed - billed.total(), 0)
  Payslip {
    shared: Line { time: 2 * (billed.shared - caused.shared), rate: terms.shared_rate },
    shared_overtime: Line { time: 2 * caused.shared, rate: terms.overtime_rate },
    unbilled: Line { time: 2 * unbilled, rate: terms.guaranteed_rate },
    first: own_lines(2 * billed.first_solo, 2 * caused.first + caused.together, terms),
    second: own_lines(2 * billed.second_solo, 2 * caused.second + caused.together, terms),
  }
}

fn own_lines(solo: HalfMinutes, over: HalfMinutes, terms: Terms) -> Own {
  require over <= solo

  Own {
    solo: Line { time: solo - over, rate: terms.solo_rate },
    overtime: Line { time: over, rate: terms.overtime_rate },
  }
}

// What the families pay half each. It's halved once, so there's at most one odd cent.
pub fn Payslip.common(self) -> Usd {
  @shared.amount() + @shared_overtime.amount() + @unbilled.amount()
}

// The nanny's pay.
pub fn Payslip.total(self) -> Usd {
  claim result
    == @shared.amount()
      + @shared_overtime.amount()
      + @unbilled.amount()
      + @first.solo.amount()
      + @first.overtime.amount()
      + @second.solo.amount()
      + @second.overtime.amount()

  @common() + @first.amount() + @second.amount()
}

// One family's bill: its half of the common lines, and its own lines.
pub data Share { half: Usd, own: Usd }

pub fn Share.total(self) -> Usd { @half + @own }

pub data Shares { first: Share, second: Share }

pub fn Payslip.shares(self) -> Shares {
  claim result.first.total() + result.second.total() == @total()
  claim result.first.total() >= 0 and result.second.total() >= 0

  // A family pays its own lines and half of the rest. The first pays any odd cent.
  claim result.first.own == @first.solo.amount() + @first.overtime.amount()
  claim result.second.own == @second.solo.amount() + @second.overtime.amount()
  claim 0 <= result.first.half.units - result.second.half.units <= 1

  half = @common().div(2, :down)
  Shares {
    first: Share { half: @common() - half, own: @first.amount() },
    second: Share { half, own: @second.amount() },
  }
}

// Swapping the families leaves the pay alone, and swaps their bills to within a cent.
pub proof fn swapping_swaps_the_bills(
  one: [hours.Span],
  other: [hours.Span],
  week: hours.Period,
  terms: Terms,
) {
  spec slip = payslip(hours.count(one, other, week), terms)
  spec swapped = payslip(hours.count(other, one, week), terms)
  claim slip.total() == swapped.total()
  claim 0 <= slip.shares().first.total().units - swapped.shares().second.total().units <= 1
  claim 0 <= swapped.shares().first.total().units - slip.shares().second.total().units <= 1
}

// A family with no solo hours is never billed more because the other was billed for longer.
pub proof fn one_family_pays_for_its_own_overtime(week: Hours, longer: Hours, terms: Terms) {
  require longer.shared == week.shared

  spec slip = payslip(week, terms)
  spec later = payslip(longer, terms)
  claim if week.first_solo == longer.first_solo == 0 and week.second_solo <= longer.second_solo {
    later.shares().first.total() <= slip.shares().first.total()
  }

  claim if week.second_solo == longer.second_solo == 0 and week.first_solo <= longer.first_solo {
    later.shares().second.total() <= slip.shares().second.total()
  }
}

// If the other child comes too, for some of the solo hours, the nanny isn't paid less. Each of the
// seven lines may be rounded the other way.
pub proof fn a_second_child_is_no_pay_cut(week: Hours, fuller: Hours, terms: Terms) {
  require terms.solo_rate <= terms.shared_rate
  require fuller.total() == week.total(), fuller.shared >= week.shared

  spec slip = payslip(week, terms)
  spec with_both = payslip(fuller, terms)
  claim with_both.total().units > slip.total().units - 7

  // The overtime is the same, so some time has only moved from the solo rate to the shared one.
  spec moved = with_both.shared.time - slip.shared.time
  prove moved * terms.shared_rate.units >= moved * terms.solo_rate.units
  prove with_both.unbilled.time == slip.unbilled.time
  prove with_both.first.solo.time + with_both.second.solo.time
    == slip.first.solo.time + slip.second.solo.time - moved
  prove with_both.shared_overtime.time
      + with_both.first.overtime.time
      + with_both.second.overtime.time
    == slip.shared_overtime.time + slip.first.overtime.time + slip.second.overtime.time
}

// The guarantee is in hours, so in dollars it's worth at least the lowest rate. Each of the seven
// lines may be rounded down by less than half a cent.
pub proof fn the_guarantee_is_paid(week: Hours, terms: Terms, lowest: Rate) {
  require lowest <= terms.solo_rate, lowest <= terms.shared_rate
  require lowest <= terms.overtime_rate, lowest <= terms.guaranteed_rate
  claim 60 * payslip(week, terms).total().units > terms.guaranteed * lowest.units - 7 * 30
}
