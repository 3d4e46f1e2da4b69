// Writes visits as families do, for other tests to read back. It calls none of the program's code.
import random { Rng }
import time { Date }
import ./new_york { Shown }

// The parts of a note that can be written in more than one way.
pub type Part =
  | bullet
  | weekday
  | date
  | after_date
  | dial
  | half
  | season
  | layout
  | drop_off
  | pickup
  | ending
  | letters

// A name in angle brackets is filled in. A half is written here as it would be for PM.
pub fn Part.forms(self) -> List<Text> {
  match self {
    :bullet => ["", "  ", "- ", "-", "• ", "•", "* "]
    :weekday => ["", "<Tue> ", "<Tues>. ", "<Tuesday>, ", "<Tues> - ", "<Tue>-", "<Tuesday>: "]
    :date => [
      "<yyyy>-<mm>-<dd>",
      "<m>/<d>",
      "<mm>/<dd>/<yy>",
      "<m>/<d>/<yyyy>",
      "<Sep> <d>",
      "<Sept>. <dth>",
      "<Sept>.<dth>",
      "<September> <d>, <yyyy>",
      "<Sept>. <dth>, <yyyy>",
      "<d> <September>",
      "<dth> <Sep>.",
      "<d> <Sept> <yyyy>",
      "<dth> <Sept>. <yyyy>",
    ]
    :after_date => [" ", ": ", ", ", ". ", " - ", "–", " @ ", "\n"]
    :dial => ["<h>:<mm>", "<hh>:<mm>", "<brief>", "<24>"]
    :half => ["pm", " PM", " p.m.", "P.M.", " P.M", "\u{202f}PM", "\u{a0}p.m.", " \t pm", ", Pm"]
    :season => ["", " <EST>", ", <EST>"]
    :layout => [
      "<start>-<end>",
      "<start>–<end>",
      "<start> — <end>",
      "from <start> to <end>",
      "<start> until <end>",
      "<in> <start>, <out> <end>",
      "<start> <in>; <end> <out>",
      "<in> at <start> - <out> @<end>",
      "<in>: <start>\n<out>: <end>",
      "<start> <in>.\n<out> <end>",
    ]
    :drop_off => ["drop-off", "drop off", "Dropoff", "dropped off", "dropped", "drop", "d/o", "in"]
    :pickup => ["pick-up", "pick up", "Pickup", "picked up", "p/u", "out"]
    :ending => ["", ".", ";", "  # till 9 PM", "\r"]
    :letters => ["as written", "upper", "lower"]
  }
}

// One form of each part.
pub data Style { forms: Map<Part, Text> }

pub fn Style.random(edit rng: Rng) -> Style {
  var forms = Map<Part, Text>()
  for part in Part.all { forms[part] = part.forms()[rng.below(part.forms().size)] }
  Style { forms }
}

// Returns one line or several. `is_24_hour` says whether they're below "Clock: 24-hour".
pub fn Style.visit(self, start: Shown, end: Shown, is_24_hour: Bool) -> Text {
  is_overnight = start.date != end.date
  end_date = if is_overnight { "{@date(end.date)} " } else { "" }
  times = @forms[:layout]
    .replace("<in>", @forms[:drop_off])
    .replace("<out>", @forms[:pickup])
    .replace("<start>", @time(start, is_24_hour))
    .replace("<end>", end_date + @time(end, is_24_hour))
  night = if is_overnight { " overnight" } else { "" }

  // A line that has the pickup's date can't leave the drop-off's to a heading.
  needs_own_date = is_overnight and @forms[:after_date] == "\n" and not times.contains("\n")
  after_date = if needs_own_date { " " } else { @forms[:after_date] }
  note = "{@forms[:bullet]}{@date(start.date)}{after_date}{times}{night}{@forms[:ending]}"
  match @forms[:letters] {
    "upper" => note.upper_ascii()
    "lower" => note.lower_ascii()
    else => note
  }
}

pub const weekdays: [Str; 7] = [
  "Monday", "Tuesday", "Wednesday", "Thursday", "Friday", "Saturday", "Sunday",
]

const longer_weekdays: [Str; 7] = ["Mon", "Tues", "Weds", "Thurs", "Fri", "Sat", "Sun"]

pub const months: [Str; 12] = [
  "January", "February", "March", "April", "May", "June", "July", "August", "September", "October",
  "November", "December",
]

pub fn Style.date(self, date: Date) -> Text {
  weekday = weekdays[date.weekday() - 1]
  month = months[date.month - 1]
  suffix = match date.day {
    1 | 21 | 31 => "st"
    2 | 22 => "nd"
    3 | 23 => "rd"
    else => "th"
  }

  "{@forms[:weekday]}{@forms[:date]}"
    .replace("<Tue>", weekday[..3])
    .replace("<Tues>", longer_weekdays[date.weekday() - 1])
    .replace("<Tuesday>", weekday)
    .replace("<yyyy>", "{date.year}")
    .replace("<yy>", (date.year % 100).zero_pad(2))
    .replace("<m>", "{date.month}")
    .replace("<mm>", date.month.zero_pad(2))
    .replace("<Sep>", month[..3])
    .replace("<Sept>", if date.month == 9 { "Sept" } else { month[..3] })
    .replace("<September>", month)
    .replace("<d>", "{date.day}")
    .replace("<dd>", date.day.zero_pad(2))
    .replace("<dth>", "{date.day}{suffix}")
}

pub fn Style.time(self, shown: Shown, is_24_hour: Bool) -> Text {
  hour = (shown.hour + 11) % 12 + 1
  minute = shown.minute.zero_pad(2)
  pm = @forms[:half]
  half = if shown.hour < 12 { pm.replace("p", "a").replace("P", "A") } else { pm }
  clock = match @forms[:dial] {
    "<24>" if is_24_hour or shown.hour == 0 or shown.hour > 12 =>
      "{shown.hour.zero_pad(2)}:{minute}"
    "<brief>" if shown.hour == 12 and shown.minute == 0 => "noon"
    "<brief>" if shown.minute == 0 => "{hour}{half}"
    "<hh>:<mm>" => "{hour.zero_pad(2)}:{minute}{half}"
    else => "{hour}:{minute}{half}"
  }

  season = if shown.is_repeated and @forms[:season].is_empty() { " <EST>" } else { @forms[:season] }
  clock + season.replace("<EST>", if shown.is_daylight { "EDT" } else { "EST" })
}
