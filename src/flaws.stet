// Finds the characters that make a name unacceptable, whatever other names there are.
import unicode
import ./unicode_data { Character, UnicodeData }

pub table Kind | reason: Str {
  invisible    | "invisible character"
  unknown      | "character with no known appearance"
}

// `index` counts the name's characters from 0.
pub data Flaw { index: Size, kind: Kind }

// Many invisible characters are filed as letters, marks or symbols, and unicodedata lacks the
// property that lists them. Those named here lack that property too, but are drawn blank: the empty
// Braille cell, the object placeholder, the Khitan filler and the null notehead.
pub fn is_invisible(character: Character) -> Bool {
  character.category is "Cc" | "Cf" | "Zs" | "Zl" | "Zp"
    or unicode.is_default_ignorable(character.char)
    or character.char is '\u{2800}' | '\u{fffc}' | '\u{16fe4}' | '\u{1d159}'
}

// Unassigned and private characters could be drawn as anything. U+FFFD stands for damaged text.
fn is_unknown(character: Character) -> Bool {
  character.category is "Cn" | "Co" or character.char == '\u{fffd}'
}

// Returns at most one flaw for each character, in order.
pub fn find(name: Str) -> List<Flaw> {
  var flaws = List<Flaw>()
  for index, character in UnicodeData.describe(name) {
    if is_invisible(character) {
      flaws.push(Flaw { index, kind: :invisible })
    } else if is_unknown(character) {
      flaws.push(Flaw { index, kind: :unknown })
    }
  }

  flaws
}
