// Why the days add up to the week, and why only the billed minutes matter.
part of figures

proof fn periods_join(
  first: Family,
  second: Family,
  booked: Booked,
  start: Minute,
  middle: Minute,
  end: Minute,
) {
  require start <= middle <= end

  spec early = noted(first, second, booked, start, middle)
  spec late = noted(first, second, booked, middle, end)
  spec whole = noted(first, second, booked, start, end)
  claim whole.shared == early.shared + late.shared
  claim whole.first_solo == early.first_solo + late.first_solo
  claim whole.second_solo == early.second_solo + late.second_solo
}

proof fn billed_alike(
  one: (Family, Family),
  other: (Family, Family),
  booked: Booked,
  period: Span,
) {
  require every m in period.start..period.end {
    is_billed(one.0, booked.first, m) == is_billed(other.0, booked.first, m)
      and is_billed(one.1, booked.second, m) == is_billed(other.1, booked.second, m)
  }

  claim noted(one.0, one.1, booked, period.start, period.end)
    == noted(other.0, other.1, booked, period.start, period.end)
}

proof fn added_alike(one: Family, other: Family, booked: [Span], terms: Terms, period: Span) {
  require every m: Minute { is_billed(one, booked, m) == is_billed(other, booked, m) }
  claim added_minutes(one, booked, terms, period) == added_minutes(other, booked, terms, period)

  if terms.minimum_visit is some(length) {
    prove every m: Minute {
      minimum.is_taken(one.spans(), booked, m) == is_billed(one, booked, m)
    }

    prove every m: Minute {
      minimum.is_taken(other.spans(), booked, m) == is_billed(other, booked, m)
    }

    prove every m in period.start..period.end {
      minimum.is_added(one.spans(), booked, length, m)
        == minimum.is_added(other.spans(), booked, length, m)
    } by {
      minimum.booked_care_is_ignored(one.spans(), other.spans(), booked, length, m)
    }
  }
}

proof fn added_time_is_extra(
  first: Family,
  second: Family,
  booked: Booked,
  extra: Booked,
  added: Added,
  terms: Terms,
  period: Span,
) {
  require added.first == added_minutes(first, booked.first, terms, period)
  require added.second == added_minutes(second, booked.second, terms, period)
  require every m: Minute {
    hours.is_in_care(extra.first, m) == (hours.is_in_care(booked.first, m) or added.first.has(m))
  }

  require every m: Minute {
    hours.is_in_care(extra.second, m) == (hours.is_in_care(booked.second, m) or added.second.has(m))
  }

  spec plain = noted(first, second, booked, period.start, period.end)
  spec billed = noted(first, second, extra, period.start, period.end)
  claim billed.shared + billed.first_solo == plain.shared + plain.first_solo + added.first.size
  claim billed.shared + billed.second_solo == plain.shared + plain.second_solo + added.second.size
  claim if terms.minimum_visit is none { billed == plain }

  shared_and_solo_add_up(first, second, booked, period)
  shared_and_solo_add_up(first, second, extra, period)
  one_family_has_more(first, booked.first, extra.first, terms, period)
  one_family_has_more(second, booked.second, extra.second, terms, period)
}

proof fn one_family_has_more(
  family: Family,
  booked: [Span],
  extra: [Span],
  terms: Terms,
  period: Span,
) {
  spec added = added_minutes(family, booked, terms, period)

  require every m: Minute {
    hours.is_in_care(extra, m) == (hours.is_in_care(booked, m) or added.has(m))
  }

  claim minutes_when(period, m => is_billed(family, extra, m))
    == minutes_when(period, m => is_billed(family, booked, m)) + added.size

  if terms.minimum_visit is some(length) {
    prove every m in period.start..period.end {
      minimum.is_taken(family.spans(), booked, m) == is_billed(family, booked, m)
    }

    new_minutes_add_up(
      period,
      m => is_billed(family, booked, m),
      m => minimum.is_added(family.spans(), booked, length, m),
      m => is_billed(family, extra, m),
    )
  }
}

proof fn new_minutes_add_up(
  period: Span,
  before: fn(Minute) -> Bool,
  is_new: fn(Minute) -> Bool,
  after: fn(Minute) -> Bool,
) {
  spec new = range_list(period.start, period.end).filter(is_new)

  require every m in period.start..period.end { not (before(m) and is_new(m)) }
  require every m in period.start..period.end { after(m) == (before(m) or new.has(m)) }

  claim minutes_when(period, after) == minutes_when(period, before) + new.size

  prove every m in period.start..period.end { new.has(m) == is_new(m) } by {
    prove range_list(period.start, period.end)[m - period.start] == m
  }
}

proof fn shared_and_solo_add_up(first: Family, second: Family, booked: Booked, period: Span) {
  spec billed = noted(first, second, booked, period.start, period.end)
  claim billed.shared + billed.first_solo
    == minutes_when(period, m => is_billed(first, booked.first, m))
  claim billed.shared + billed.second_solo
    == minutes_when(period, m => is_billed(second, booked.second, m))
}
