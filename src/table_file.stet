// Reads the lines of a table of lookalikes, such as "m rn" or "a U+0430  # Cyrillic".
import unicode
import ./folding

pub table Problem | message: Str {
  one_entry       | "a line needs at least two entries that look alike"
  bad_code_point  | "U+ needs a code like 04cf or 1D41A, and a hex digit after it needs its own U+"
  bare_code       | "a code needs U+ in front, and the digits 1111 are written 111U+0031"
  invisible_entry | "an entry has nothing visible in it"
}

// Pairs the line's first entry with each of the others.
pub fn parse_line(line: Str) -> List<(Text, Text)> {
  (content, _comment) = line.cut('#')
  entries = unicode.words(content).map(parse_entry)
  first = entries.first() else return []
  if entries.size == 1 { fail Problem.one_entry }
  entries[1..].map(entry => (first, entry))
}

fn parse_entry(word: Str) -> Text {
  if is_bare_code(word) { fail Problem.bare_code }

  parts = word.replace("u+", "U+").split_text("U+")
  var entry: Text = parts[0]
  for part in parts[1..] {
    digit_count = part.bytes.find_where(byte => byte.to_digit(16) is none) else part.size
    entry.push_char(parse_code_point(part[..digit_count]) else fail Problem.bad_code_point)
    entry.add(part[digit_count..])
  }

  if folding.fold(entry).is_empty() { fail Problem.invisible_entry }
  entry
}

// Unicode's list of confusables writes codes without "U+". A word such as "abba" isn't one.
fn is_bare_code(word: Str) -> Bool {
  word.size is 4..=6
    and word.bytes.all(byte => byte.to_digit(16) is not none)
    and word.bytes.any(byte => byte.is_digit())
}

// A long code has to be written as Unicode writes it. "0430e" is more likely a code and a letter.
fn parse_code_point(digits: Str) -> Char? {
  if digits.size is not 4..=6 { return none }
  code = try digits.parse_digits(16)
  if digits.size > 4 and digits != code.hex(4).upper_ascii() { return none }
  Char.of(u32(code))
}
