// Reads a line that notes days off, such as "12/21 - 1/5 nanny vacation".
import time { Date }
import ./advice
import ./days_off { DayOff, Reason }
import ./queries { Doubt }
import ./scanner { Scanner }
import ./written

const longest_range = 60

// Whether the line is for this module to read. No note of care has one of these words.
pub fn mentions_one(line: Str) -> Bool {
  lower = line.lower_ascii()
  Reason.all.any(reason => lower.contains(reason.name))
}

type Part = off(Reason) | date(Date) | starting | link

pub fn read(edit line: Scanner, number: Int) -> List<DayOff> fails Doubt {
  (reason, first, last) = match read_parts(edit line) {
    [:off(reason)] => (reason, line.date(), line.date())
    [:date(date), :off(reason)] | [:off(reason), :date(date)] => (reason, date, date)
    [:date(first), :link, :date(last), :off(reason)]
      | [:starting, :date(first), :link, :date(last), :off(reason)]
      | [:off(reason), :date(first), :link, :date(last)]
      | [:off(reason), :starting, :date(first), :link, :date(last)] => (reason, first, last)
    else => fail Doubt.unclear_day_off(:hash)
  }

  if last < first { fail Doubt.backward_days_off(first, last) }
  if time.days_between(first, last) + 1 > longest_range { fail Doubt.long_days_off(first, last) }

  first.through(last).map(date => DayOff { date, reason, line: number })
}

fn read_parts(edit line: Scanner) -> List<Part> fails Doubt {
  var parts = List<Part>(), is_after_dash = false
  while line.next() is some(token) {
    match token {
      :off(reason) => parts.push(:off(reason))
      :date(_) => {
        // A dash is only punctuation, unless it's between two dates.
        if is_after_dash and parts.last() is some(:date(_)) { parts.push(:link) }
        parts.push(:date(line.date()))
      }
      :from => parts.push(:starting)
      :to => parts.push(:link)
      :dash | :on => {}
      :until => fail Doubt.unclear_day_off(advice.remedy(line.rest()))
      :action(_) | :time(_, _) | :overnight | :at | :unknown => fail ask_about_stray(edit line)
    }

    is_after_dash = token is :dash
  }

  parts
}

fn ask_about_stray(edit line: Scanner) -> Doubt {
  for word in ["sick", "vacation"] {
    if written.starts_with_word(line.rest(), word) {
      return :whose_day_off(word, advice.remedy(line.rest()))
    }
  }

  // The line may be a note of care, as in "in 9am, out 1pm, sick", whose stray word is further on.
  line.skip_to_unknown()
  :unclear_day_off(advice.remedy(line.rest()))
}
