// The questions that go back to a family, in place of a guess.

pub type Doubt = unread_am_or_pm | no_am_or_pm | skipped_time | repeated_time

pub fn Doubt.question(self) -> Text {
  match self {
    :unread_am_or_pm => "Which time is meant? That AM or PM doesn't fit the hour before it."
    :no_am_or_pm => "Is that AM or PM? Say which, or add the line \"Clock: 24-hour\"."
    :skipped_time => "Which time is meant? The clocks jumped over this one."
    :repeated_time => "The clocks showed this time twice. Add EDT for the first, or EST."
  }
}
