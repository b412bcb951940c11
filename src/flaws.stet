// Finds the characters that make a name unacceptable, whatever other names there are.
import unicode
import ./unicode_data { Character, Mark, UnicodeData }

const max_accents = 2  // Vietnamese needs two on a letter.
const max_marks = 4    // Unicode's security guidelines (UTS #39, section 5.4) suggest this limit.

pub table Kind    | reason: Str {
  invisible       | "invisible character"
  unknown         | "character with no known appearance"
  stray_accent    | "accent with nothing to sit on"
  repeated_accent | "repeated accent"
  stacked_accent  | "too many accents on one letter"
}

// `index` counts the name's characters from 0.
pub data Flaw { index: Size, kind: Kind }

// Many invisible characters are filed as letters, marks or symbols, and unicodedata lacks the
// property that lists them. Those named here lack that property too, but are drawn blank: the empty
// Braille cell, the object placeholder, the Khitan filler and the null notehead.
pub fn is_invisible(char: Char, category: Str) -> Bool {
  category is "Cc" | "Cf" | "Zs" | "Zl" | "Zp"
    or unicode.is_default_ignorable(char)
    or char is '\u{2800}' | '\u{fffc}' | '\u{16fe4}' | '\u{1d159}'
}

// Most names are, and Python needn't be asked about their characters.
pub fn is_visible_ascii(text: Str) -> Bool { text.bytes.all(byte => byte is '!'..='~') }

// Unassigned and private characters could be drawn as anything. U+FFFD stands for damaged text.
fn is_unknown(character: Character) -> Bool {
  character.category is "Cn" | "Co" or character.char == '\u{fffd}'
}

// Says what's wrong with adding marks to a letter that already carries `stack`.
fn stacking_flaw(stack: [Mark], added: [Mark]) -> Kind? {
  accents = stack.count(mark => mark.is_accent) + added.count(mark => mark.is_accent)
  if added.any(mark => stack.has(mark)) { return :repeated_accent }
  if accents > max_accents or stack.size + added.size > max_marks { return :stacked_accent }
  none
}

// Returns at most one flaw for each character, in order. The name should be in normal form C, so
// that a letter that Unicode has ready-made, such as Greek's "ᾅ", is let through with its accents.
pub fn find(name: Str) -> List<Flaw> {
  if is_visible_ascii(name) { return [] }

  // A flawed character leaves these alone, so an invisible one can't split a stack in two.
  var has_base = false, stack = List<Mark>()
  var flaws = List<Flaw>()
  for index, character in UnicodeData.describe(name) {
    if is_invisible(character.char, character.category) {
      flaws.push(Flaw { index, kind: :invisible })
    } else if is_unknown(character) {
      flaws.push(Flaw { index, kind: :unknown })
    } else if not character.is_mark() {
      has_base = true
      stack = copy character.marks
    } else if not has_base {
      flaws.push(Flaw { index, kind: :stray_accent })
    } else if stacking_flaw(stack, character.marks) is some(kind) {
      flaws.push(Flaw { index, kind })
    } else {
      stack.extend(character.marks)
    }
  }

  flaws
}
