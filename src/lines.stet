// What the notes and the agreement have in common: lines, # remarks and "label: value".
import unicode

pub data Line { number: Int, text: Text }

// These are all of Unicode's, with the longest first. Word ends a line in a list with U+000B.
const other_endings: [Str; 7] = ["\r\n", "\r", "\u{b}", "\u{c}", "\u{85}", "\u{2028}", "\u{2029}"]

// Returns the lines that have something on them, without their remarks. Notes apps end lines in
// several ways, and missing one would let a remark swallow the notes after it.
pub fn of(file: Str) -> List<Line> {
  var plain: Text = file.trim_prefix("\u{feff}")
  for ending in other_endings { plain = plain.replace(ending, "\n") }

  var lines = List<Line>()
  for index, line in plain.lines() {
    text = unicode.trim(line.cut('#').0)
    if not text.is_empty() { lines.push(Line { number: index + 1, text }) }
  }

  lines
}

// Splits the line at its first colon. The label is returned in lower case.
pub fn Line.labeled(self) -> (Text, Text)? {
  (label, value) = @text.cut(':')
  (unicode.name_key(label), unicode.trim(try value))
}

test "remarks and blank lines are left out, and the rest keep their numbers" {
  ending = each("\n", "\r\n", "\r", "\u{b}", "\u{c}", "\u{85}", "\u{2028}", "\u{2029}")
  expect of(["\u{feff}a # b", "", "# c", " d "].join(ending))
    == [Line { number: 1, text: "a" }, Line { number: 4, text: "d" }]
}
