// The characters that a reader skips over in a name, as in "a.d.m.i.n".
import unicode
import ./lookalikes { Lookalikes }
import ./names { Name }
import ./unicode_data { Character, UnicodeData }

// The ASCII punctuation and symbols that clash with no ASCII letter or digit.
pub type Separators { ascii: Map<Char, Name> }

pub fn Separators.of(lookalikes: Lookalikes) -> Separators {
  var ascii = Map<Char, Name>(), alphanumerics = List<Name>()
  for code in 0x21..=0x7e {
    byte = u8(code)
    name = Name("{Char(byte)}", lookalikes)
    if byte.is_letter() or byte.is_digit() {
      alphanumerics.push(name)
    } else {
      ascii[Char(byte)] = name
    }
  }

  ascii.retain((_, symbol) => not alphanumerics.any(other => symbol.is_like(other)))
  Separators { ascii }
}

// Any other character is a separator if it clashes with one of the ASCII ones.
pub fn Separators.has(self, char: Char, lookalikes: Lookalikes) -> Bool {
  if char.utf8_size() == 1 { return @ascii.has(char) }
  name = Name("{char}", lookalikes)
  @ascii.any((_, separator) => separator.is_like(name))
}

pub fn Separators.trim(self, text: Str, lookalikes: Lookalikes) -> Text {
  unicode.trim_where(text, char => @has(char, lookalikes))
}

// Returns what's left of each of the text's characters, once the separators and marks are gone.
pub fn Separators.strip(self, text: Str, lookalikes: Lookalikes) -> List<Text> {
  if text.bytes.is_ascii() {
    return text.char_list().map(char => if @ascii.has(char) { "" } else { "{char}" })
  }

  UnicodeData.describe(text).map(character => @strip_one(character, lookalikes))
}

fn Separators.strip_one(self, character: Character, lookalikes: Lookalikes) -> Text {
  if @has(character.char, lookalikes) { return "" }
  if character.marks.is_empty() { return "{character.char}" }

  var base = UnicodeData.decompose("{character.char}")
  for mark in character.marks { base = base.replace("{mark.char}", "") }

  // The mark may have been on a separator, as it is in "≠".
  if base.char_list() is [char] and @has(char, lookalikes) { "" } else { base }
}
