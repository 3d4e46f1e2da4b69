// Why the days add up to the week, and why only the billed minutes matter.
part of figures

proof fn periods_join(first: [Span], second: [Span], start: Minute, middle: Minute, end: Minute) {
  require start <= middle <= end

  spec early = covered_tally(first, second, Span { start, end: middle })
  spec late = covered_tally(first, second, Span { start: middle, end })
  spec whole = covered_tally(first, second, Span { start, end })
  claim whole.shared == early.shared + late.shared
  claim whole.first_solo == early.first_solo + late.first_solo
  claim whole.second_solo == early.second_solo + late.second_solo
}

proof fn care_alone_is_billed(
  first: Family,
  second: Family,
  booked: Booked,
  added: Added,
  period: Span,
) {
  claim if booked.first.is_empty() and booked.second.is_empty() and added == Added {} {
    billed_tally(first, second, booked, added, period) == care_tally(first, second, period)
  }
}

proof fn billed_alike(
  one: (Family, Family),
  other: (Family, Family),
  booked: Booked,
  added: Added,
  period: Span,
) {
  require every m in period.start..period.end {
    is_booked_or_used(one.0, booked.first, m) == is_booked_or_used(other.0, booked.first, m)
      and is_booked_or_used(one.1, booked.second, m) == is_booked_or_used(other.1, booked.second, m)
  }

  claim billed_tally(one.0, one.1, booked, added, period)
    == billed_tally(other.0, other.1, booked, added, period)
}

proof fn added_alike(one: Family, other: Family, booked: [Span], terms: Terms, period: Span) {
  require every m: Minute {
    is_booked_or_used(one, booked, m) == is_booked_or_used(other, booked, m)
  }

  claim added_minutes(one, booked, terms, period) == added_minutes(other, booked, terms, period)

  if terms.minimum_visit is some(length) {
    prove every m: Minute {
      minimum.is_taken(one.spans(), booked, m) == is_booked_or_used(one, booked, m)
    }

    prove every m: Minute {
      minimum.is_taken(other.spans(), booked, m) == is_booked_or_used(other, booked, m)
    }

    prove every m in period.start..period.end {
      minimum.is_added(one.spans(), booked, length, m)
        == minimum.is_added(other.spans(), booked, length, m)
    } by {
      minimum.booked_care_is_ignored(one.spans(), other.spans(), booked, length, m)
    }
  }
}

proof fn added_time_is_extra(
  first: Family,
  second: Family,
  booked: Booked,
  added: Added,
  terms: Terms,
  period: Span,
) {
  require added.first == added_minutes(first, booked.first, terms, period)
  require added.second == added_minutes(second, booked.second, terms, period)

  spec plain = booked_or_used_tally(first, second, booked, period)
  spec billed = billed_tally(first, second, booked, added, period)
  claim billed.shared + billed.first_solo == plain.shared + plain.first_solo + added.first.size
  claim billed.shared + billed.second_solo == plain.shared + plain.second_solo + added.second.size
  claim if terms.minimum_visit is none { billed == plain }

  shared_and_solo_add_up(
    period,
    m => is_booked_or_used(first, booked.first, m),
    m => is_booked_or_used(second, booked.second, m),
  )
  shared_and_solo_add_up(
    period,
    m => is_billed(first, booked.first, added.first, m),
    m => is_billed(second, booked.second, added.second, m),
  )
  one_family_has_more(first, booked.first, added.first, terms, period)
  one_family_has_more(second, booked.second, added.second, terms, period)
}

proof fn one_family_has_more(
  family: Family,
  booked: [Span],
  added: [Minute],
  terms: Terms,
  period: Span,
) {
  require added == added_minutes(family, booked, terms, period)
  claim minutes_when(period, m => is_billed(family, booked, added, m))
    == minutes_when(period, m => is_booked_or_used(family, booked, m)) + added.size

  if terms.minimum_visit is some(length) {
    new_minutes_add_up(
      period,
      m => is_booked_or_used(family, booked, m),
      m => minimum.is_added(family.spans(), booked, length, m),
      m => is_billed(family, booked, added, m),
    )
  }
}

proof fn new_minutes_add_up(
  period: Span,
  before: fn(Minute) -> Bool,
  is_new: fn(Minute) -> Bool,
  after: fn(Minute) -> Bool,
) {
  spec new = range_list(period.start, period.end).filter(is_new)

  require every m in period.start..period.end { not (before(m) and is_new(m)) }
  require every m in period.start..period.end { after(m) == (before(m) or new.has(m)) }

  claim minutes_when(period, after) == minutes_when(period, before) + new.size

  prove every m in period.start..period.end { new.has(m) == is_new(m) } by {
    prove range_list(period.start, period.end)[m - period.start] == m
  }
}

proof fn shared_and_solo_add_up(
  period: Span,
  first: fn(Minute) -> Bool,
  second: fn(Minute) -> Bool,
) {
  spec counted = tally(period, first, second)
  claim counted.shared + counted.first_solo == minutes_when(period, first)
  claim counted.shared + counted.second_solo == minutes_when(period, second)
}
