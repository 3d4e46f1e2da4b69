// A plain model of which year each date gets. It calls none of the program's code.
import time { Date }
import ./jottings { Jotting, Written, all_dates }

fn nearest(written: Written, near: Date) -> Date {
  if written.has_year { return written.meant }
  choices =
    [-1, 0, 1].filter_map(step => Date.of(near.year + step, written.meant.month, written.meant.day))
  choices.min_by(day => (time.days_between(near, day).abs(), day)) else panic("it's no leap day")
}

pub fn modeled_dates(file: [Jotting], monday: Date) -> List<Date> {
  var dates = List<Date>(), has_year = false
  for written in all_dates(file) {
    dates.push(nearest(written, if has_year { dates[dates.size - 1] } else { monday }))
    if written.has_year { has_year = true }
  }

  dates
}

// What the last jotting is asked, if none above it is asked anything.
pub fn modeled_doubt(file: [Jotting], monday: Date) -> Text? {
  last = file[file.size - 1]
  dates = modeled_dates(file, monday)
  own = dates.last_items(last.dates.size)
  alone = file[..file.size - 1].filter(jotting => not jotting.is_off()) + [last]
  own_alone = modeled_dates(alone, monday).last_items(own.size)
  for index, written in last.dates {
    at = dates.size - own.size + index
    if at > 0 and dates[at] != nearest(written, dates[at - 1]) { return "unclear_year" }
    if own[index] != own_alone[index] { return "moved_year" }
    if written.has_weekday and own[index].weekday() != written.meant.weekday() {
      return "wrong_weekday_or_year"
    }
  }

  (first, end) = (own[0], own[own.size - 1])
  if end < first { return "backward_days_off" }
  if time.days_between(first, end) >= 60 { return "long_days_off" }
  if last.shape is :heading { return "unused_date" }
  if last.is_vague() { "no_year_or_weekday" } else { none }
}
