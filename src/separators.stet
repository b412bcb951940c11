// The characters that a reader skips over in a name, as in "a.d.m.i.n".
import unicode
import ./lookalikes { Lookalikes }
import ./names { Name }
import ./readings { Reading, Readings }
import ./unicode_data { Character, UnicodeData }

// `ascii` has the ASCII punctuation and symbols that clash with no ASCII letter or digit.
pub type Separators { ascii: Map<Char, Name>, alphanumerics: List<Name> }

pub fn Separators.of(lookalikes: Lookalikes) -> Separators {
  var ascii = Map<Char, Name>(), alphanumerics = List<Name>()
  for code in 0x21..=0x7e {
    byte = u8(code)
    name = Name("{Char(byte)}", lookalikes)
    if byte.is_letter() or byte.is_digit() {
      alphanumerics.push(name)
    } else {
      ascii[Char(byte)] = name
    }
  }

  ascii.retain((_, symbol) => not alphanumerics.any(other => symbol.is_like(other)))
  Separators { ascii, alphanumerics }
}

// Any other character is a separator if it clashes with one of the ASCII ones.
pub fn Separators.has(self, char: Char, lookalikes: Lookalikes) -> Bool {
  if char.utf8_size() == 1 { return @ascii.has(char) }
  name = Name("{char}", lookalikes)
  @ascii.any((_, separator) => separator.is_like(name))
}

pub fn Separators.trim(self, text: Str, lookalikes: Lookalikes) -> Text {
  unicode.trim_where(text, char => @has(char, lookalikes))
}

// Returns what each reading leaves of each of the text's characters.
pub fn Separators.strip(self, text: Str, lookalikes: Lookalikes) -> Readings<List<Text>> {
  if text.bytes.is_ascii() {
    chars = text.char_list()
    left = chars.map(char => if @ascii.has(char) { "" } else { "{char}" })
    as_written = chars.map(char => "{char}")
    return Readings { as_written, without_marks: left, without_marks_in_any_style: left }
  }

  // A long name has the same letters many times.
  var known = Map<Char, Readings<Text>>()
  var pieces = Readings.of(_ => List<Text>())
  for character in UnicodeData.describe(text) {
    left = known.get_or_insert_by(character.char, () => @readings_of(character, lookalikes))
    for reading in Reading.all { pieces.get(reading).push(left.get(reading)) }
  }

  pieces
}

fn Separators.readings_of(self, character: Character, lookalikes: Lookalikes) -> Readings<Text> {
  left = @strip_marks(character, lookalikes)
  Readings {
    as_written: "{character.char}",
    without_marks: left,
    without_marks_in_any_style: @strip_styled_marks(character.char, left, lookalikes),
  }
}

fn Separators.strip_marks(self, character: Character, lookalikes: Lookalikes) -> Text {
  if @has(character.char, lookalikes) { return "" }
  if character.marks.is_empty() { return "{character.char}" }

  var base = UnicodeData.decompose("{character.char}")
  for mark in character.marks { base = base.replace("{mark.char}", "") }

  // The mark may have been on a separator, as it is in "≠".
  if base.char_list() is [char] and @has(char, lookalikes) { "" } else { base }
}

// Takes the marks out of the normal form KD of what's `left` of `char`.
fn Separators.strip_styled_marks(self, char: Char, left: Str, lookalikes: Lookalikes) -> Text {
  if left.bytes.is_ascii() { return left }

  // A style's first step leads to that form. A change of case adds no mark.
  parts = UnicodeData.describe(UnicodeData.simplify(left).join(""))
  if parts.all(part => part.marks.is_empty()) { return left }

  name = Name("{char}", lookalikes)
  if @alphanumerics.any(other => other.is_like(name)) { return left }

  // A free-standing accent is a mark on a space.
  parts.map(part => @strip_marks(part, lookalikes)).join("").trim()
}
