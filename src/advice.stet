// Chooses what a question advises about a word that isn't understood.
import ./queries { Remedy }
import ./written

// `rest` is the tidy line from that word on. A # would hide all of it, so it mustn't have a date or
// a time, even with a mark beside it, as in "&1pm!".
pub fn remedy(rest: Str) -> Remedy {
  var plain = ""
  for c in rest.chars {
    plain.push_char(if c is 'a'..='z' | '0'..='9' | ':' | '/' | '.' | '-' { c } else { ' ' })
  }

  has_noon = plain.split_in(ascii_set(" :/.-")).has("noon")
  if has_noon or written.has_date_or_time(plain) { :take_out } else { :hash }
}
