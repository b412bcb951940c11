// The characters that a reader skips over in a name, as in "a.d.m.i.n".
import unicode
import ./lookalikes { Lookalikes }
import ./names { Name }
import ./unicode_data { Character, UnicodeData }

// `ascii` has the ASCII punctuation and symbols that clash with no ASCII letter or digit.
pub type Separators { ascii: Map<Char, Name>, alphanumerics: List<Name> }

// What's left of each of a text's characters, once the separators and marks are gone. `barest` has
// also lost the marks that only show in normal form KD, such as "´". `bare` keeps those, since they
// may stand for a letter, or be part of a lookalike.
pub data Stripped { bare: List<Text>, barest: List<Text> }

// Says whether that character is only a mark in another style.
pub fn Stripped.is_styled_mark(self, index: Size) -> Bool {
  @barest[index].is_empty() and not @bare[index].is_empty()
}

pub fn Separators.of(lookalikes: Lookalikes) -> Separators {
  var ascii = Map<Char, Name>(), alphanumerics = List<Name>()
  for code in 0x21..=0x7e {
    byte = u8(code)
    name = Name("{Char(byte)}", lookalikes)
    if byte.is_letter() or byte.is_digit() {
      alphanumerics.push(name)
    } else {
      ascii[Char(byte)] = name
    }
  }

  ascii.retain((_, symbol) => not alphanumerics.any(other => symbol.is_like(other)))
  Separators { ascii, alphanumerics }
}

// Any other character is a separator if it clashes with one of the ASCII ones.
pub fn Separators.has(self, char: Char, lookalikes: Lookalikes) -> Bool {
  if char.utf8_size() == 1 { return @ascii.has(char) }
  name = Name("{char}", lookalikes)
  @ascii.any((_, separator) => separator.is_like(name))
}

pub fn Separators.trim(self, text: Str, lookalikes: Lookalikes) -> Text {
  unicode.trim_where(text, char => @has(char, lookalikes))
}

pub fn Separators.strip(self, text: Str, lookalikes: Lookalikes) -> Stripped {
  if text.bytes.is_ascii() {
    bare = text.char_list().map(char => if @ascii.has(char) { "" } else { "{char}" })
    return Stripped { bare, barest: bare }
  }

  // A long name has the same letters many times.
  var known = Map<Char, (Text, Text)>()
  left = UnicodeData.describe(text).map(character => known.get_or_insert_by(character.char, () => {
    bare = @strip_one(character, lookalikes)
    (bare, @strip_style(character.char, bare, lookalikes))
  }))

  Stripped { bare: left.map(((bare, _)) => bare), barest: left.map(((_, barest)) => barest) }
}

fn Separators.strip_one(self, character: Character, lookalikes: Lookalikes) -> Text {
  if @has(character.char, lookalikes) { return "" }
  if character.marks.is_empty() { return "{character.char}" }

  var base = UnicodeData.decompose("{character.char}")
  for mark in character.marks { base = base.replace("{mark.char}", "") }

  // The mark may have been on a separator, as it is in "≠".
  if base.char_list() is [char] and @has(char, lookalikes) { "" } else { base }
}

// Takes the marks out of the normal form KD of `bare`, which is what's left of `char`.
fn Separators.strip_style(self, char: Char, bare: Str, lookalikes: Lookalikes) -> Text {
  if bare.bytes.is_ascii() { return bare }

  // A style's first step leads to that form. A change of case adds no mark.
  parts = UnicodeData.describe(UnicodeData.simplify(bare).join(""))
  if parts.all(part => part.marks.is_empty()) { return bare }

  name = Name("{char}", lookalikes)
  if @alphanumerics.any(other => other.is_like(name)) { return bare }

  // A free-standing accent is a mark on a space.
  parts.map(part => @strip_one(part, lookalikes)).join("").trim()
}
