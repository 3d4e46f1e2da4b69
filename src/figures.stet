// Every number on the statement, with the day or the family that it belongs to.
//
// A family has three kinds of time. Its care is when its child was with the nanny. Its booked time
// is what the agreement reserves for it. Its billed time is both of those, and what the minimum
// visit adds.
part proofs/figures

import ./billing { Booked }
import ./calendar { Week, Weekday }
import ./hours { Hours, Minute, Minutes, Period, Span, minutes_when }
import ./minimum
import ./notes { Family }
import ./overtime { Causes }
import ./pay { Line, Payslip, Shares, Terms, Usd }

pub type Payer = both | first | second
pub type Kind = shared | solo | overtime | unbilled

// One line of the pay, and who pays it.
pub data Charge { kind: Kind, payer: Payer, line: Line }

// The minutes of the week that each family is billed for only because of the minimum visit.
pub data Added { first: List<Minute> = [], second: List<Minute> = [] }

pub data WeekHours { week: Hours, days: List<Hours> }

pub data Figures {
  care: WeekHours,
  added: Added,
  billed: WeekHours,
  guaranteed: Minutes,    // This is less than was agreed if bookings have lapsed.
  charges: List<Charge>,  // Those with no time are left out.
  causes: Causes,
  total: Usd,
  common: Usd,
  shares: Shares,
}

pub fn of(week: Week, terms: Terms, first: Family, second: Family, booked: Booked) -> Figures {
  // The care is that of each family's own notes, for the week and for each day.
  claim tally_of(result.care.week) == care_tally(first, second, week.period())
  claim result.care.days.size == 7
  claim every day: Weekday {
    tally_of(result.care.days[Int(day)]) == care_tally(first, second, week.day_period(day))
  }

  // The added minutes are those of each family's own short visits.
  claim result.added.first == added_minutes(first, booked.first, terms, week.period())
  claim result.added.second == added_minutes(second, booked.second, terms, week.period())

  // The billed hours are the minutes that each family booked or used, and those that were added.
  claim tally_of(result.billed.week)
    == billed_tally(first, second, booked, result.added, week.period())
  claim result.billed.days.size == 7
  claim every day: Weekday {
    tally_of(result.billed.days[Int(day)])
      == billed_tally(first, second, booked, result.added, week.day_period(day))
  }

  // So the minimum never shortens a family's billed time, and lengthens it by just what's shown.
  spec plain = booked_or_used_tally(first, second, booked, week.period())
  claim result.billed.week.shared + result.billed.week.first_solo
    == plain.shared + plain.first_solo + result.added.first.size
  claim result.billed.week.shared + result.billed.week.second_solo
    == plain.shared + plain.second_solo + result.added.second.size

  // With no minimum, a family is billed for just what it booked or used.
  claim if terms.minimum_visit is none {
    result.added == Added {} and tally_of(result.billed.week) == plain
  }

  // The days add up to the week.
  claim sum_of(result.care.days) == tally_of(result.care.week)
  claim sum_of(result.billed.days) == tally_of(result.billed.week)

  // The guarantee falls by the time that lapsed, but not below zero.
  claim result.guaranteed == max(terms.guaranteed - booked.lapsed, 0)

  // The lines of pay have the billed hours under the right payer, and the rest of the guarantee.
  spec charges = result.charges
  spec unbilled = max(result.guaranteed - result.billed.week.total(), 0)
  claim time_on(charges, :shared, :both) + time_on(charges, :overtime, :both)
    == 2 * result.billed.week.shared
  claim time_on(charges, :solo, :first) + time_on(charges, :overtime, :first)
    == 2 * result.billed.week.first_solo
  claim time_on(charges, :solo, :second) + time_on(charges, :overtime, :second)
    == 2 * result.billed.week.second_solo
  claim time_on(charges, :unbilled, :both) == 2 * unbilled
  claim charges.sum(charge => charge.line.time)
    == 2 * max(result.billed.week.total(), result.guaranteed)
  claim every charge in charges { charge.line.rate == agreed_rate(charge.kind, terms) }

  // The causes of overtime are those of this week, and they account for each line of it.
  claim result.causes == overtime.causes(result.billed.week, terms.overtime_after)
  claim time_on(charges, :overtime, :both) == 2 * result.causes.shared
  claim time_on(charges, :overtime, :first) == 2 * result.causes.first + result.causes.together
  claim time_on(charges, :overtime, :second) == 2 * result.causes.second + result.causes.together

  // The lines add up to the pay, and each payer's lines to its part of the bills.
  claim charges.sum(charge => charge.line.amount().units) == result.total.units
  claim cents_from(charges, :both) == result.common.units
  claim cents_from(charges, :first) == result.shares.first.own.units
  claim cents_from(charges, :second) == result.shares.second.own.units
  claim result.shares.first.half + result.shares.second.half == result.common
  claim 0 <= result.shares.first.half.units - result.shares.second.half.units <= 1
  claim result.shares.first.total() + result.shares.second.total() == result.total

  // What's proved of a payslip holds for these totals.
  spec priced = pay.payslip(result.billed.week, Terms { ..terms, guaranteed: result.guaranteed })
  claim result.total == priced.total() and result.shares == priced.shares()

  care = count_care(first, second, week)
  added = match terms.minimum_visit {
    some(length) => Added {
      first: minimum.added(first.spans(), booked.first, length, week.period()),
      second: minimum.added(second.spans(), booked.second, length, week.period()),
    }
    none => Added {}
  }

  // With nothing booked or added, the week needn't be counted again.
  is_just_care = booked.first.is_empty() and booked.second.is_empty() and added == Added {}
  billed = if is_just_care { care } else { count_billed(first, second, booked, added, week) }
  proof care_alone_is_billed(first, second, booked, added, week.period())
  proof added_time_is_extra(first, second, booked, added, terms, week.period())

  guaranteed = max(terms.guaranteed - booked.lapsed, 0)
  slip = pay.payslip(billed.week, Terms { ..terms, guaranteed })
  Figures {
    care,
    added,
    billed,
    guaranteed,
    charges: without_empty(charges_on(slip)),
    causes: overtime.causes(billed.week, terms.overtime_after),
    total: slip.total(),
    common: slip.common(),
    shares: slip.shares(),
  }
}

// Whether a child comes during its booked hours changes neither the pay nor either bill.
pub proof fn coming_when_booked_changes_nothing(
  week: Week,
  terms: Terms,
  booked: Booked,
  one: (Family, Family),
  other: (Family, Family),
) {
  require every m: Minute {
    hours.is_covered(booked.first, m) or has_child_in(one.0, m) == has_child_in(other.0, m)
  }

  require every m: Minute {
    hours.is_covered(booked.second, m) or has_child_in(one.1, m) == has_child_in(other.1, m)
  }

  claim if of(week, terms, one.0, one.1, booked) returns these
      and of(week, terms, other.0, other.1, booked) returns those {
    these.total == those.total and these.shares == those.shares
  } by {
    added_alike(one.0, other.0, booked.first, terms, week.period())
    added_alike(one.1, other.1, booked.second, terms, week.period())
    spec these = of(week, terms, one.0, one.1, booked)
    spec those = of(week, terms, other.0, other.1, booked)
    prove these.added == those.added
    billed_alike(one, other, booked, these.added, week.period())
  }
}

fn count_care(first: Family, second: Family, week: Week) -> WeekHours {
  claim tally_of(result.week) == care_tally(first, second, week.period())
  claim result.days.size == 7 and sum_of(result.days) == tally_of(result.week)
  claim every day: Weekday {
    tally_of(result.days[Int(day)]) == care_tally(first, second, week.day_period(day))
  }

  count(care_time(first), care_time(second), week)
}

fn care_time(family: Family) -> List<Span> {
  claim every m: Minute { hours.is_covered(result, m) == has_child_in(family, m) }

  family.spans()
}

fn count_billed(
  first: Family,
  second: Family,
  booked: Booked,
  added: Added,
  week: Week,
) -> WeekHours {
  claim tally_of(result.week) == billed_tally(first, second, booked, added, week.period())
  claim result.days.size == 7 and sum_of(result.days) == tally_of(result.week)
  claim every day: Weekday {
    tally_of(result.days[Int(day)])
      == billed_tally(first, second, booked, added, week.day_period(day))
  }

  first_time = billed_time(first, booked.first, added.first)
  second_time = billed_time(second, booked.second, added.second)
  count(first_time, second_time, week)
}

fn billed_time(family: Family, booked: [Span], added: [Minute]) -> List<Span> {
  claim every m: Minute {
    hours.is_covered(result, m) == is_billed(family, booked, added, m)
  }

  care_time(family) + booked + added.map(minute => Span { start: minute, end: minute + 1 })
}

fn count(first: [Span], second: [Span], week: Week) -> WeekHours {
  claim tally_of(result.week) == covered_tally(first, second, week.period())
  claim result.days.size == 7 and sum_of(result.days) == tally_of(result.week)
  claim every day: Weekday {
    tally_of(result.days[Int(day)]) == covered_tally(first, second, week.day_period(day))
  }

  var days = List<Hours>()
  for done, day in Weekday.all {
    invariant days.size == done
    invariant every earlier in 0..done {
      tally_of(days[earlier]) == covered_tally(first, second, week.day_period(Weekday.all[earlier]))
    }

    invariant sum_of(days) == covered_tally(first, second, Span {
      start: week.midnight_after(0),
      end: week.midnight_after(done),
    })

    prove Int(day) == done
    period = week.day_period(day)
    counted = hours.count(first, second, period)
    proof periods_join(first, second, week.midnight_after(0), period.start, period.end)
    days.push(counted)
  }

  WeekHours { week: hours.count(first, second, week.period()), days }
}

fn charges_on(slip: Payslip) -> List<Charge> {
  claim time_on(result, :shared, :both) == slip.shared.time
  claim time_on(result, :solo, :first) == slip.first.solo.time
  claim time_on(result, :solo, :second) == slip.second.solo.time
  claim time_on(result, :overtime, :both) == slip.shared_overtime.time
  claim time_on(result, :overtime, :first) == slip.first.overtime.time
  claim time_on(result, :overtime, :second) == slip.second.overtime.time
  claim time_on(result, :unbilled, :both) == slip.unbilled.time
  claim result.sum(charge => charge.line.time)
    == slip.shared.time
      + slip.first.solo.time
      + slip.second.solo.time
      + slip.shared_overtime.time
      + slip.first.overtime.time
      + slip.second.overtime.time
      + slip.unbilled.time
  claim result.sum(charge => charge.line.amount().units) == slip.total().units
  claim cents_from(result, :both) == slip.common().units
  claim cents_from(result, :first) == slip.first.amount().units
  claim cents_from(result, :second) == slip.second.amount().units

  [
    Charge { kind: :shared, payer: :both, line: slip.shared },
    Charge { kind: :solo, payer: :first, line: slip.first.solo },
    Charge { kind: :solo, payer: :second, line: slip.second.solo },
    Charge { kind: :overtime, payer: :both, line: slip.shared_overtime },
    Charge { kind: :overtime, payer: :first, line: slip.first.overtime },
    Charge { kind: :overtime, payer: :second, line: slip.second.overtime },
    Charge { kind: :unbilled, payer: :both, line: slip.unbilled },
  ]
}

fn without_empty(charges: [Charge]) -> List<Charge> {
  claim every charge in result { charges.has(charge) and charge.line.time > 0 }
  claim every kind: Kind {
    every payer: Payer {
      time_on(result, kind, payer) == time_on(charges, kind, payer)
    }
  }

  claim every payer: Payer { cents_from(result, payer) == cents_from(charges, payer) }
  claim result.sum(charge => charge.line.time) == charges.sum(charge => charge.line.time)
  claim result.sum(charge => charge.line.amount().units)
    == charges.sum(charge => charge.line.amount().units)

  charges.filter(charge => charge.line.time > 0)
}

spec fn has_child_in(family: Family, minute: Minute) -> Bool {
  any stretch in family.stretches { stretch.drop_off.at <= minute < stretch.pickup.at }
}

spec fn is_booked_or_used(family: Family, booked: [Span], minute: Minute) -> Bool {
  has_child_in(family, minute) or hours.is_covered(booked, minute)
}

spec fn is_billed(family: Family, booked: [Span], added: [Minute], minute: Minute) -> Bool {
  is_booked_or_used(family, booked, minute) or added.has(minute)
}

spec fn added_minutes(family: Family, booked: [Span], terms: Terms, period: Span) -> [Minute] {
  length = terms.minimum_visit else return []
  range_list(period.start, period.end)
    .filter(m => minimum.is_added(family.spans(), booked, length, m))
}

spec data Tally { shared: Int, first_solo: Int, second_solo: Int }

// The minutes of the period that pass both families' tests, or just one's.
spec fn tally(period: Span, first: fn(Minute) -> Bool, second: fn(Minute) -> Bool) -> Tally {
  Tally {
    shared: minutes_when(period, m => first(m) and second(m)),
    first_solo: minutes_when(period, m => first(m) and not second(m)),
    second_solo: minutes_when(period, m => second(m) and not first(m)),
  }
}

spec fn care_tally(first: Family, second: Family, period: Span) -> Tally {
  tally(period, m => has_child_in(first, m), m => has_child_in(second, m))
}

spec fn booked_or_used_tally(first: Family, second: Family, booked: Booked, period: Span) -> Tally {
  tally(
    period,
    m => is_booked_or_used(first, booked.first, m),
    m => is_booked_or_used(second, booked.second, m),
  )
}

spec fn billed_tally(
  first: Family,
  second: Family,
  booked: Booked,
  added: Added,
  period: Span,
) -> Tally {
  tally(
    period,
    m => is_billed(first, booked.first, added.first, m),
    m => is_billed(second, booked.second, added.second, m),
  )
}

spec fn covered_tally(first: [Span], second: [Span], period: Span) -> Tally {
  tally(period, m => hours.is_covered(first, m), m => hours.is_covered(second, m))
}

spec fn tally_of(counted: Hours) -> Tally {
  Tally { shared: counted.shared, first_solo: counted.first_solo, second_solo: counted.second_solo }
}

spec fn sum_of(days: [Hours]) -> Tally {
  Tally {
    shared: days.sum(day => day.shared),
    first_solo: days.sum(day => day.first_solo),
    second_solo: days.sum(day => day.second_solo),
  }
}

// In half minutes.
spec fn time_on(charges: [Charge], kind: Kind, payer: Payer) -> Int {
  charges.sum(charge => if charge.kind == kind and charge.payer == payer {
    charge.line.time
  } else {
    0
  })
}

spec fn cents_from(charges: [Charge], payer: Payer) -> Int {
  charges.sum(charge => if charge.payer == payer { charge.line.amount().units } else { 0 })
}

spec fn agreed_rate(kind: Kind, terms: Terms) -> Usd {
  match kind {
    :shared => terms.shared_rate
    :solo => terms.solo_rate
    :overtime => terms.overtime_rate
    :unbilled => terms.guaranteed_rate
  }
}
