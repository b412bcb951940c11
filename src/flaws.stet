// Finds the characters that make a name unacceptable, whatever other names there are.
import unicode
import ./unicode_data { Character, Mark, UnicodeData }

const max_accents = 2  // Vietnamese needs two on a letter.
const max_marks = 4    // Unicode's security guidelines (UTS #39, section 5.4) suggest this limit.

pub table Kind    | reason: Str {
  invisible       | "invisible character"
  unknown         | "character with no known appearance"
  stray_accent    | "accent with nothing to sit on"
  repeated_accent | "repeated accent"
  stacked_accent  | "too many accents on one letter"
  out_of_order    | "may be drawn out of order"
}

// `index` counts the name's characters from 0.
pub data Flaw { index: Size, kind: Kind }

// The spec functions state the rules of NOTES.md again, and share no helper or limit with the code,
// so that a slip in one doesn't change the other.
pub spec fn has_only_visible_ascii(text: Str) -> Bool {
  every byte in text.bytes { 0x21 <= byte <= 0x7e }
}

// Drawn as nothing, whatever Python says of it.
pub spec fn is_blank(char: Char) -> Bool {
  unicode.is_default_ignorable(char)
    or Int(char) is 0x2800 | 0xfffc | 0x13441 | 0x13442 | 0x16fe4 | 0x1d159
}

spec fn is_legible(character: Character) -> Bool {
  not is_blank(character.char)
    and Int(character.char) != 0xfffd
    and character.category is not "Cc" | "Cf" | "Cn" | "Co" | "Zs" | "Zl" | "Zp"
}

// The marks on the last letter of the first `count` characters.
spec fn last_stack(characters: [Character], count: Int) -> [Mark] {
  if count <= 0 or count > characters.size { return [] }
  last = characters[count - 1]
  if last.category.starts_with("M") {
    last_stack(characters, count - 1) + last.marks
  } else {
    last.marks
  }
}

// A mark has to follow a letter, be new to it, and leave it with at most two accents and four
// marks.
spec fn sits_well(characters: [Character], at: Int) -> Bool {
  (below, stack) = (last_stack(characters, at), last_stack(characters, at + 1))
  0 < at < characters.size
    and stack.size <= 4
    and stack.count(mark => mark.is_accent) <= 2
    and every mark in characters[at].marks { not below.has(mark) }
}

spec fn is_sound_at(characters: [Character], at: Int) -> Bool {
  0 <= at < characters.size
    and is_legible(characters[at])
    and (not characters[at].category.starts_with("M") or sits_well(characters, at))
}

pub spec fn is_sound(characters: [Character]) -> Bool {
  every at in 0..characters.size { is_sound_at(characters, at) }
}

spec fn runs_leftward(character: Character) -> Bool { character.bidi_class is "R" | "AL" }

// If anything in the name runs from right to left, the name begins with such a character, and has
// none that runs from left to right.
pub spec fn runs_one_way(characters: [Character]) -> Bool {
  if any character in characters { runs_leftward(character) } {
    runs_leftward(characters[0]) and every character in characters { character.bidi_class != "L" }
  }
}

spec fn is_accent(character: Character) -> Bool {
  character.category.starts_with("M") and character.marks.count(mark => mark.is_accent) > 0
}

// Many invisible characters are filed as letters, marks or symbols, and unicodedata lacks the
// property that lists them. Those named here lack that property too, but are drawn blank: the empty
// Braille cell, the object placeholder, two blank hieroglyphs, the Khitan filler and the null
// notehead.
pub fn is_invisible(char: Char, category: Str) -> Bool {
  category is "Cc" | "Cf" | "Zs" | "Zl" | "Zp"
    or unicode.is_default_ignorable(char)
    or char is '\u{2800}' | '\u{fffc}' | '\u{13441}' | '\u{13442}' | '\u{16fe4}' | '\u{1d159}'
}

// Most names are, and Python needn't be asked about their characters.
pub fn is_visible_ascii(text: Str) -> Bool {
  claim result == has_only_visible_ascii(text)

  text.bytes.all(byte => byte is '!'..='~')
}

// Unassigned and private characters could be drawn as anything. U+FFFD stands for damaged text.
fn is_unknown(character: Character) -> Bool {
  character.category is "Cn" | "Co" or character.char == '\u{fffd}'
}

// Says what's wrong with adding marks to a letter that already carries `stack`.
fn stacking_flaw(stack: [Mark], added: [Mark]) -> Kind? {
  accents = stack.count(mark => mark.is_accent) + added.count(mark => mark.is_accent)
  if added.any(mark => stack.has(mark)) { return :repeated_accent }
  if accents > max_accents or stack.size + added.size > max_marks { return :stacked_accent }
  none
}

// Returns at most one flaw for each character, in order. The name should be in normal form C, so
// that a letter that Unicode has ready-made, such as Greek's "ᾅ", is let through with its accents.
pub fn find(name: Str) -> List<Flaw> {
  // A name has no flaws just if it's visible ASCII, or Python's description of it is sound and
  // runs one way.
  claim if has_only_visible_ascii(name) {
    result.size == 0
  } else {
    any UnicodeData.describe(text) returned characters {
      text == name and (result.size == 0) == (is_sound(characters) and runs_one_way(characters))
    }
  }

  // Even a wrong answer from Python can't let in a character that Unicode says isn't drawn.
  claim if result.size == 0 and not has_only_visible_ascii(name) {
    every char in name.char_list() { not is_blank(char) }
  }

  if is_visible_ascii(name) { return [] }
  characters = UnicodeData.describe(name)
  others = find_among(characters)
  (others + find_out_of_order(characters, others)).sorted_by(flaw => flaw.index)
}

type Direction = left_to_right | right_to_left

table direction_of(bidi_class: Str) -> Direction? {
  "L"         => :left_to_right
  "R" or "AL" => :right_to_left
  else        => none
}

// The first character that runs either way sets the name's direction. Characters that have one of
// the `others` are left aside.
fn find_out_of_order(characters: [Character], others: [Flaw]) -> List<Flaw> {
  claim if others.size == 0 { (result.size == 0) == runs_one_way(characters) }

  flawed = Set.of(others.map(flaw => flaw.index))
  indexes = List.filled_by(characters.size, index => index).filter(index => not flawed.has(index))
  directions = characters.map(character => direction_of(character.bidi_class))
  first = indexes.first_where(index => directions[index] is not none) else return []
  misplaced = if directions[first] == :left_to_right {
    indexes.filter(index => directions[index] == :right_to_left)
  } else {
    indexes.filter(index => directions[index] == :left_to_right or index < first)
  }

  misplaced.map(index => Flaw { index, kind: :out_of_order })
}

fn find_among(characters: [Character]) -> List<Flaw> {
  claim (result.size == 0) == is_sound(characters)

  // Every character that can't be read is pointed out, and no other is called invisible or unknown.
  claim every at, character in characters {
    is_legible(character) or any flaw in result { flaw.index == at }
  }

  claim every flaw in result {
    flaw.index < characters.size
      and (flaw.kind is :invisible | :unknown) == not is_legible(characters[flaw.index])
  }

  // Three accents are never piled up in a row.
  claim if result.size == 0 {
    every at in 2..characters.size {
      not (is_accent(characters[at - 2])
        and is_accent(characters[at - 1])
        and is_accent(characters[at]))
    }
  }

  // A flawed character leaves these alone, so an invisible one can't split a stack in two.
  var has_base = false, stack = List<Mark>()
  var flaws = List<Flaw>()
  for index, character in characters {
    invariant (flaws.size == 0) == every at in 0..index { is_sound_at(characters, at) }
    invariant if flaws.size == 0 {
      stack == last_stack(characters, index) and has_base == (index > 0)
    }

    if is_invisible(character.char, character.category) {
      flaws.push(Flaw { index, kind: :invisible })
    } else if is_unknown(character) {
      flaws.push(Flaw { index, kind: :unknown })
    } else if not character.is_mark() {
      has_base = true
      stack = copy character.marks
    } else if not has_base {
      flaws.push(Flaw { index, kind: :stray_accent })
    } else if stacking_flaw(stack, character.marks) is some(kind) {
      flaws.push(Flaw { index, kind })
    } else {
      stack.extend(character.marks)
    }
  }

  flaws
}
