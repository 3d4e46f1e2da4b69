// Why the days add up to the week, and why only the billed minutes matter.
part of figures

proof fn periods_join(
  first: Family,
  second: Family,
  booked: Booked,
  start: Minute,
  middle: Minute,
  end: Minute,
) {
  require start <= middle <= end

  spec early = noted(first, second, booked, start, middle)
  spec late = noted(first, second, booked, middle, end)
  spec whole = noted(first, second, booked, start, end)
  claim whole.shared == early.shared + late.shared
  claim whole.first_solo == early.first_solo + late.first_solo
  claim whole.second_solo == early.second_solo + late.second_solo
}

proof fn billed_alike(
  one: (Family, Family),
  other: (Family, Family),
  booked: Booked,
  period: Span,
) {
  require every m in period.start..period.end {
    is_billed(one.0, booked.first, m) == is_billed(other.0, booked.first, m)
      and is_billed(one.1, booked.second, m) == is_billed(other.1, booked.second, m)
  }

  claim noted(one.0, one.1, booked, period.start, period.end)
    == noted(other.0, other.1, booked, period.start, period.end)
}
