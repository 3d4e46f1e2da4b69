// Every number on the statement, with the day or the family that it belongs to.
part proofs/figures

import ./billing { Booked }
import ./calendar { Week }
import ./hours { Hours, Minute, Minutes, Period, Span, minutes_when }
import ./minimum
import ./notes { Family }
import ./overtime { Causes }
import ./pay { Line, Payslip, Shares, Terms, Usd }

pub type Payer = both | first | second
pub type Kind = shared | solo | overtime | unworked

// One line of the pay, and who pays it.
pub data Charge { kind: Kind, payer: Payer, line: Line }

// The minutes of the week that each family is billed for only because of the minimum visit.
pub data Added { first: List<Minute> = [], second: List<Minute> = [] }

pub data Figures {
  days: List<Hours>,
  worked: Hours,
  added: Added,
  billed_days: List<Hours>,  // These two have the time that was booked, used or added.
  billed: Hours,
  guaranteed: Minutes,    // This is less than was agreed if bookings have lapsed.
  charges: List<Charge>,  // Those with no time are left out.
  causes: Causes,
  total: Usd,
  common: Usd,
  shares: Shares,
}

pub fn of(week: Week, terms: Terms, first: Family, second: Family, booked: Booked) -> Figures {
  // The hours are those of each family's own notes, for the week and for each day.
  claim is_counted(result.worked, first, second, Booked {}, week.period())
  claim result.days.size == 7
  claim every day in 0..7 {
    is_counted(result.days[day], first, second, Booked {}, week.day_period(day))
  }

  // The added minutes are those of each family's own short visits.
  claim result.added.first == added_minutes(first, booked.first, terms, week.period())
  claim result.added.second == added_minutes(second, booked.second, terms, week.period())

  // The billed hours are the minutes that each family booked or used, and those that were added.
  spec also_billed = with_added(booked, result.added)
  claim is_counted(result.billed, first, second, also_billed, week.period())
  claim result.billed_days.size == 7
  claim every day in 0..7 {
    is_counted(result.billed_days[day], first, second, also_billed, week.day_period(day))
  }

  // So the minimum never shortens a family's billed time, and lengthens it by just what's shown.
  spec plain = noted(first, second, booked, week.period().start, week.period().end)
  claim result.billed.shared + result.billed.first_solo
    == plain.shared + plain.first_solo + result.added.first.size
  claim result.billed.shared + result.billed.second_solo
    == plain.shared + plain.second_solo + result.added.second.size

  // With no minimum, a family is billed for just what it booked or used.
  claim if terms.minimum_visit is none {
    result.added == Added {} and is_counted(result.billed, first, second, booked, week.period())
  }

  // The days add up to the week.
  claim result.days.sum(day => day.shared) == result.worked.shared
  claim result.days.sum(day => day.first_solo) == result.worked.first_solo
  claim result.days.sum(day => day.second_solo) == result.worked.second_solo
  claim result.billed_days.sum(day => day.shared) == result.billed.shared
  claim result.billed_days.sum(day => day.first_solo) == result.billed.first_solo
  claim result.billed_days.sum(day => day.second_solo) == result.billed.second_solo

  // The guarantee falls by the time that lapsed, but not below zero.
  claim result.guaranteed == max(terms.guaranteed - booked.lapsed, 0)

  // The lines of pay have the billed hours under the right payer, and the rest of the guarantee.
  spec charges = result.charges
  spec unworked = max(result.guaranteed - result.billed.worked(), 0)
  claim time_on(charges, :shared, :both) + time_on(charges, :overtime, :both)
    == 2 * result.billed.shared
  claim time_on(charges, :solo, :first) + time_on(charges, :overtime, :first)
    == 2 * result.billed.first_solo
  claim time_on(charges, :solo, :second) + time_on(charges, :overtime, :second)
    == 2 * result.billed.second_solo
  claim time_on(charges, :unworked, :both) == 2 * unworked
  claim charges.sum(charge => charge.line.time)
    == 2 * max(result.billed.worked(), result.guaranteed)
  claim every charge in charges { charge.line.rate == agreed_rate(charge.kind, terms) }

  // The causes of overtime are those of this week, and they account for each line of it.
  claim result.causes == overtime.causes(result.billed, terms.overtime_after)
  claim time_on(charges, :overtime, :both) == 2 * result.causes.shared
  claim time_on(charges, :overtime, :first) == 2 * result.causes.first + result.causes.together
  claim time_on(charges, :overtime, :second) == 2 * result.causes.second + result.causes.together

  // The lines add up to the pay, and each payer's lines to its part of the bills.
  claim charges.sum(charge => charge.line.amount().units) == result.total.units
  claim cents_from(charges, :both) == result.common.units
  claim cents_from(charges, :first) == result.shares.first.own.units
  claim cents_from(charges, :second) == result.shares.second.own.units
  claim result.shares.first.half + result.shares.second.half == result.common
  claim 0 <= result.shares.first.half.units - result.shares.second.half.units <= 1
  claim result.shares.first.total() + result.shares.second.total() == result.total

  // What's proved of a payslip holds for these totals.
  spec priced = pay.payslip(result.billed, Terms { ..terms, guaranteed: result.guaranteed })
  claim result.total == priced.total() and result.shares == priced.shares()

  worked = count(first, second, Booked {}, week.period())
  days = count_days(first, second, Booked {}, week)

  added = match terms.minimum_visit {
    some(length) => Added {
      first: minimum.added(first.spans(), booked.first, length, week.period()),
      second: minimum.added(second.spans(), booked.second, length, week.period()),
    }
    none => Added {}
  }

  // With nothing booked or added, the week needn't be counted again.
  extra = with_added(booked, added)
  is_just_care = extra == Booked {}
  billed = if is_just_care { worked } else { count(first, second, extra, week.period()) }
  billed_days = if is_just_care { days } else { count_days(first, second, extra, week) }
  proof added_time_is_extra(first, second, booked, extra, added, terms, week.period())

  guaranteed = max(terms.guaranteed - booked.lapsed, 0)
  slip = pay.payslip(billed, Terms { ..terms, guaranteed })
  Figures {
    days,
    worked,
    added,
    billed_days,
    billed,
    guaranteed,
    charges: without_empty(charges_on(slip)),
    causes: overtime.causes(billed, terms.overtime_after),
    total: slip.total(),
    common: slip.common(),
    shares: slip.shares(),
  }
}

// Whether a child comes during its booked hours changes neither the pay nor either bill.
pub proof fn coming_when_booked_changes_nothing(
  week: Week,
  terms: Terms,
  booked: Booked,
  one: (Family, Family),
  other: (Family, Family),
) {
  require every m: Minute {
    hours.is_in_care(booked.first, m) or has_child_in(one.0, m) == has_child_in(other.0, m)
  }

  require every m: Minute {
    hours.is_in_care(booked.second, m) or has_child_in(one.1, m) == has_child_in(other.1, m)
  }

  claim if of(week, terms, one.0, one.1, booked) returns these
      and of(week, terms, other.0, other.1, booked) returns those {
    these.total == those.total and these.shares == those.shares
  } by {
    added_alike(one.0, other.0, booked.first, terms, week.period())
    added_alike(one.1, other.1, booked.second, terms, week.period())
    spec these = of(week, terms, one.0, one.1, booked)
    spec those = of(week, terms, other.0, other.1, booked)
    prove these.added == those.added
    billed_alike(one, other, with_added(booked, these.added), week.period())
  }
}

// Added time is billed just as if it had been booked.
fn with_added(booked: Booked, added: Added) -> Booked {
  claim every m: Minute {
    hours.is_in_care(result.first, m) == (hours.is_in_care(booked.first, m) or added.first.has(m))
  }

  claim every m: Minute {
    hours.is_in_care(result.second, m)
      == (hours.is_in_care(booked.second, m) or added.second.has(m))
  }

  Booked {
    ..booked,
    first: booked.first + added.first.map(minute => Span { start: minute, end: minute + 1 }),
    second: booked.second + added.second.map(minute => Span { start: minute, end: minute + 1 }),
  }
}

fn count(first: Family, second: Family, booked: Booked, period: Period) -> Hours {
  claim is_counted(result, first, second, booked, period)

  first_time = first.spans() + booked.first
  second_time = second.spans() + booked.second
  prove every m in period.start..period.end {
    hours.is_in_care(first_time, m) == is_billed(first, booked.first, m)
  }

  prove every m in period.start..period.end {
    hours.is_in_care(second_time, m) == is_billed(second, booked.second, m)
  }

  hours.count(first_time, second_time, period)
}

fn count_days(first: Family, second: Family, booked: Booked, week: Week) -> List<Hours> {
  claim result.size == 7
  claim every day in 0..7 {
    is_counted(result[day], first, second, booked, week.day_period(day))
  }

  claim sum_of(result) == noted(first, second, booked, week.midnight(0), week.midnight(7))

  var days = List<Hours>()
  for day in 0..7 {
    invariant days.size == day
    invariant every done in 0..day {
      is_counted(days[done], first, second, booked, week.day_period(done))
    }

    invariant sum_of(days) == noted(first, second, booked, week.midnight(0), week.midnight(day))

    period = week.day_period(day)
    counted = count(first, second, booked, period)
    proof periods_join(first, second, booked, week.midnight(0), period.start, period.end)
    days.push(counted)
  }

  days
}

fn charges_on(slip: Payslip) -> List<Charge> {
  claim time_on(result, :shared, :both) == slip.shared.time
  claim time_on(result, :solo, :first) == slip.first.solo.time
  claim time_on(result, :solo, :second) == slip.second.solo.time
  claim time_on(result, :overtime, :both) == slip.shared_overtime.time
  claim time_on(result, :overtime, :first) == slip.first.overtime.time
  claim time_on(result, :overtime, :second) == slip.second.overtime.time
  claim time_on(result, :unworked, :both) == slip.unworked.time
  claim result.sum(charge => charge.line.time)
    == slip.shared.time
      + slip.first.solo.time
      + slip.second.solo.time
      + slip.shared_overtime.time
      + slip.first.overtime.time
      + slip.second.overtime.time
      + slip.unworked.time
  claim result.sum(charge => charge.line.amount().units) == slip.total().units
  claim cents_from(result, :both) == slip.common().units
  claim cents_from(result, :first) == slip.first.amount().units
  claim cents_from(result, :second) == slip.second.amount().units

  [
    Charge { kind: :shared, payer: :both, line: slip.shared },
    Charge { kind: :solo, payer: :first, line: slip.first.solo },
    Charge { kind: :solo, payer: :second, line: slip.second.solo },
    Charge { kind: :overtime, payer: :both, line: slip.shared_overtime },
    Charge { kind: :overtime, payer: :first, line: slip.first.overtime },
    Charge { kind: :overtime, payer: :second, line: slip.second.overtime },
    Charge { kind: :unworked, payer: :both, line: slip.unworked },
  ]
}

fn without_empty(charges: [Charge]) -> List<Charge> {
  claim every charge in result { charges.has(charge) and charge.line.time > 0 }
  claim every kind: Kind {
    every payer: Payer {
      time_on(result, kind, payer) == time_on(charges, kind, payer)
    }
  }

  claim every payer: Payer { cents_from(result, payer) == cents_from(charges, payer) }
  claim result.sum(charge => charge.line.time) == charges.sum(charge => charge.line.time)
  claim result.sum(charge => charge.line.amount().units)
    == charges.sum(charge => charge.line.amount().units)

  charges.filter(charge => charge.line.time > 0)
}

spec fn has_child_in(family: Family, minute: Minute) -> Bool {
  any stretch in family.stretches { stretch.drop_off.at <= minute < stretch.pickup.at }
}

spec fn is_billed(family: Family, booked: [Span], minute: Minute) -> Bool {
  has_child_in(family, minute) or hours.is_in_care(booked, minute)
}

spec fn added_minutes(family: Family, booked: [Span], terms: Terms, period: Span) -> [Minute] {
  length = terms.minimum_visit else return []
  range_list(period.start, period.end)
    .filter(m => minimum.is_added(family.spans(), booked, length, m))
}

spec data Tally { shared: Int, first_solo: Int, second_solo: Int }

// The minutes from `start` to `end` in which both families, or just one, had a child in care or
// a booking.
spec fn noted(first: Family, second: Family, booked: Booked, start: Minute, end: Minute) -> Tally {
  minutes = range_list(start, end)
  Tally {
    shared: minutes.count(
      m => is_billed(first, booked.first, m) and is_billed(second, booked.second, m)
    ),
    first_solo: minutes.count(
      m => is_billed(first, booked.first, m) and not is_billed(second, booked.second, m)
    ),
    second_solo: minutes.count(
      m => is_billed(second, booked.second, m) and not is_billed(first, booked.first, m)
    ),
  }
}

spec fn is_counted(
  counted: Hours,
  first: Family,
  second: Family,
  booked: Booked,
  period: Span,
) -> Bool {
  noted(first, second, booked, period.start, period.end) == Tally {
    shared: counted.shared,
    first_solo: counted.first_solo,
    second_solo: counted.second_solo,
  }
}

spec fn sum_of(days: [Hours]) -> Tally {
  Tally {
    shared: days.sum(day => day.shared),
    first_solo: days.sum(day => day.first_solo),
    second_solo: days.sum(day => day.second_solo),
  }
}

// In half minutes.
spec fn time_on(charges: [Charge], kind: Kind, payer: Payer) -> Int {
  charges.sum(charge => if charge.kind == kind and charge.payer == payer {
    charge.line.time
  } else {
    0
  })
}

spec fn cents_from(charges: [Charge], payer: Payer) -> Int {
  charges.sum(charge => if charge.payer == payer { charge.line.amount().units } else { 0 })
}

spec fn agreed_rate(kind: Kind, terms: Terms) -> Usd {
  match kind {
    :shared => terms.shared_rate
    :solo => terms.solo_rate
    :overtime => terms.overtime_rate
    :unworked => terms.guaranteed_rate
  }
}
