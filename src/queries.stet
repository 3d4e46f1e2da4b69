// The questions that go back to a family, in place of a guess.
import time { Date }
import zone

pub type Doubt =
  | unread_am_or_pm
  | no_am_or_pm
  | skipped_time
  | repeated_time
  | no_date
  | no_such_date
  | wrong_weekday(Date)

pub fn Doubt.question(self) -> Text {
  match self {
    :unread_am_or_pm => "Which time is meant? That AM or PM doesn't fit the hour before it."
    :no_am_or_pm => "Is that AM or PM? Say which, or add the line \"Clock: 24-hour\"."
    :skipped_time => "Which time is meant? The clocks jumped over this one."
    :repeated_time => "The clocks showed this time twice. Add EDT for the first, or EST."
    :no_date => "Which date was this? Write it first, as in \"Mon 1/4\"."
    :no_such_date => "Which date is meant? There's no such day."
    :wrong_weekday(date) =>
      "Which day is meant? {date} is a {zone.format("%A", date.start_of_day())}."
  }
}
