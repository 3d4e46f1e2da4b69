// The outline of a file of notes: each line's dates, and what's noted on it and under it.
import ./written { WrittenDate }

pub type Topic = care | days_off

// A heading has nothing. A line that couldn't be read has the topic that its words suggest.
pub type Content = nothing | noted(Topic) | unreadable(seems: Topic)

// A line of notes, with its dates as they were written, up to any fault.
pub data Entry { line: Int, dates: List<WrittenDate>, content: Content }

pub fn Entry.notes_days_off(self) -> Bool { @content is :noted(:days_off) }

// Whether the line has this topic, or seems to if it couldn't be read.
pub fn Entry.is_about(self, topic: Topic) -> Bool {
  @content is :noted(own) | :unreadable(own) and own == topic
}

// The entries that take their date from this one, which holds until the next date.
pub fn under(entries: [Entry], at: Size) -> [Entry] {
  below = entries[at + 1..]
  below[..below.find_where(entry => not entry.dates.is_empty()) else below.size]
}

pub spec fn has_topic(entry: Entry, topic: Topic) -> Bool {
  entry.content == :noted(topic) or entry.content == :unreadable(topic)
}

pub spec fn has_under(entries: [Entry], heading: Size, topic: Topic) -> Bool {
  any at in heading + 1..entries.size {
    has_topic(entries[at], topic)
      and every between in heading + 1..=at { entries[between].dates.is_empty() }
  }
}
