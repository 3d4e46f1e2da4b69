// The outline of a file of notes: each line's dates, and what's noted on it and under it.
import ./written { Day }

pub type Topic = care | days_off

// A line of notes, with its dates as they were written. A heading has no topic. A line that
// couldn't be read has the topic that it seems to have, and the dates before its fault.
pub data Entry { line: Int, days: List<Day>, topic: Topic?, is_read: Bool = false }

pub fn Entry.notes_days_off(self) -> Bool { @is_read and @topic is some(:days_off) }

// The entries that take their date from this one, which holds until the next date.
pub fn under(entries: [Entry], at: Size) -> [Entry] {
  below = entries[at + 1..]
  below[..below.find_where(entry => not entry.days.is_empty()) else below.size]
}

pub spec fn has_under(entries: [Entry], heading: Size, topic: Topic) -> Bool {
  any at in heading + 1..entries.size {
    entries[at].topic == topic
      and every between in heading + 1..=at { entries[between].days.is_empty() }
  }
}
