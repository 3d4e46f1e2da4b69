// Calls glibc's strptime. strptime.c answers the port.

// A field that the pattern doesn't set is none.
pub data Parsed {
  bytes_read: Size,  // strptime succeeds as soon as the pattern ends, whatever text is left.
  year: Int?,
  month: Int?,  // 1 is January.
  day: Int?,
  weekday: Int?,  // 1 is Monday. Read it by itself, since a pattern with a day leaves it none.
  hour: Int?,
  minute: Int?,
}

pub port Strptime {
  // Reads the start of `text`, and returns none if that doesn't match.
  parse(text: Str, pattern: Str) readonly -> Parsed?
}
