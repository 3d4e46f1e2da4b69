// The questions that go back to a family, in place of a guess.
import time { Date, TimeOfDay }
import zone

// How to be rid of a word that isn't understood.
pub type Remedy = hash | take_out

pub type Doubt =
  | unread_am_or_pm
  | no_am_or_pm
  | shared_pm
  | mixed_clocks(TimeOfDay)
  | skipped_time
  | repeated_time
  | no_date
  | no_such_date
  | unclear_year
  | moved_year
  | no_year_or_weekday
  | wrong_weekday(Date)
  | wrong_weekday_or_year(Date)
  | no_pickup
  | no_drop_off
  | not_overnight
  | repeats(line: Int)
  | unknown_word(Text, Remedy)
  | unmatched_time
  | backward_range
  | misplaced_date
  | unused_date
  | split_range
  | no_family
  | second_family
  | note_in_name
  | unknown_clock
  | unclear_day_off(Remedy)
  | whose_day_off(word: Text, Remedy)
  | backward_days_off(first: Date, last: Date)
  | long_days_off(first: Date, last: Date)
  | sick_and_vacation(Date)
  | care_on_day_off(Date)

pub fn Doubt.question(self) -> Text {
  match self {
    :unread_am_or_pm => "Which time is meant? That AM or PM doesn't fit the hour before it."
    :no_am_or_pm => "Is that AM or PM? Say which, or add the line \"Clock: 24-hour\"."
    :shared_pm => "Does the PM go with both times? Write AM or PM after each."
    :mixed_clocks(time) =>
      "Is {time.hour}:{time.minute.zero_pad(2)} AM or PM? Say which at both ends of this overnight."
    :skipped_time => "Which time is meant? The clocks jumped over this one."
    :repeated_time => "The clocks showed this time twice. Add EDT for the first, or EST."
    :no_date => "Which date was this? Write it first, as in \"Mon 1/4\"."
    :no_such_date => "Which date is meant? There's no such day."
    :unclear_year => "Which year is this in? Write the year in the file's first date."
    :moved_year => "Which year is this in? Write the year, since a day off above leaves it unclear."
    :no_year_or_weekday =>
      "Which year is this day off in? Write the year or the weekday in this date."
    :wrong_weekday(date) => which_day(date)
    :wrong_weekday_or_year(date) => "{which_day(date)} If it's in another year, write the year."
    :no_pickup => "When was the pickup? If it was the next day, add the word \"overnight\"."
    :no_drop_off => "When was the drop-off? This pickup has none."
    :not_overnight =>
      "When was the other end of this overnight? The pickup has to be on the next date."
    :repeats(line) => "Was this noted twice? It repeats line {line}."
    :unknown_word(word, :hash) => "What does \"{word}\" mean? If it's a remark, put # before it."
    :unknown_word(word, :take_out) => "What does \"{word}\" mean? {take_it_out}"
    :unmatched_time =>
      "Which time goes with what? Write \"drop-off 8am\", \"5pm pickup\" or \"8am-5pm\"."
    :backward_range =>
      "When did this end? If it was the next day, write that date and \"overnight\"."
    :misplaced_date => "Which time does that date go with? Write each date before its time."
    :unused_date =>
      "What happened on this date? Note its care or its day off. If nothing happened, put # at the"
        + " start of the line."
    :split_range =>
      "Does this go on from the line above? Write a range of days off on one line, and each day of"
        + " care with its own times."
    :no_family => "Whose notes are these? Begin with a line such as \"Family: Okafor\"."
    :second_family => "Whose notes are these? The family has already been named."
    :note_in_name => "Is that date or time part of the name? Put it on a line of its own."
    :unknown_clock => "Which clock is meant? Write \"12-hour\" or \"24-hour\"."
    :unclear_day_off(:hash) => "{which_day_off} If it's a remark, put # before it."
    :unclear_day_off(:take_out) => "{which_day_off} Is a word only a remark? {take_it_out}"
    :whose_day_off(word, :hash) =>
      "Does \"{word}\" mean the nanny? Write \"nanny {word}\", or for the child put # before it."
    :whose_day_off(word, :take_out) =>
      "Does \"{word}\" mean the nanny? Write \"nanny {word}\". Is it the child? {take_it_out}"
    :backward_days_off(first, last) => "Which days are meant? {first} to {last} runs backward."
    :long_days_off(first, last) => "Which days are meant? {first} to {last} is over 60 days."
    :sick_and_vacation(date) => "Which day off was {date}? It's noted as both sick and vacation."
    :care_on_day_off(date) => "Was {date} a day off? A drop-off is noted on that date."
  }
}

const take_it_out = "Take it out, and write just the dates and times that count."

const which_day_off =
  "Is this a day off? Write only a date or a range, and \"holiday\", \"nanny sick\" or"
    + " \"nanny vacation\"."

fn which_day(date: Date) -> Text {
  "Which day is meant? {date} is a {zone.format("%A", date.start_of_day())}."
}

// A doubt about a line of a family's notes. The first line is number 1.
pub data Query { line: Int, doubt: Doubt }

pub data Queried { queries: List<Query> }
