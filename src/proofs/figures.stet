// Why the days add up to the week.
part of figures

proof fn periods_join(
  first: Family,
  second: Family,
  booked: Booked,
  start: Minute,
  middle: Minute,
  end: Minute,
) {
  require start <= middle <= end

  spec early = noted(first, second, booked, start, middle)
  spec late = noted(first, second, booked, middle, end)
  spec whole = noted(first, second, booked, start, end)
  claim whole.shared == early.shared + late.shared
  claim whole.first_solo == early.first_solo + late.first_solo
  claim whole.second_solo == early.second_solo + late.second_solo
}
