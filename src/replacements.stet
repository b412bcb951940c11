// Makes lookalikes equal by replacing one character at a time, where that's enough.
import ./folding
import ./unicode_data { UnicodeData }

pub type Replacements {
  // These are looked up before they're folded, since folding can change their look: "ſ" is drawn
  // like "f", but folds to "s".
  kept: Set<Char>,

  // What each character is replaced by, which may be replaced in turn. There are no cycles.
  by_char: Map<Char, Text> = Map(),
}

pub fn Replacements.new(take kept: Set<Char>) -> Replacements { Replacements { kept } }

pub fn Replacements.replaced_chars(self) -> List<Char> { @by_char.keys() }

pub fn Replacements.fold(self, text: Str) -> Text { folding.fold_except(text, @kept) }

pub fn Replacements.fold_and_replace(self, text: Str) -> Text { @replace(@fold(text)) }

pub fn Replacements.replace(self, folded: Str) -> Text {
  var done = "", pending = folded.char_list().reversed()
  while pending.pop() is some(char) {
    match @by_char.get(char) {
      some(replacement) => pending.append(replacement.char_list().reversed())
      none => done.push_char(char)
    }
  }

  // A replacement may have put accents out of order.
  if done.bytes.is_ascii() { done } else { UnicodeData.decompose(done) }
}

// If one side is a single character, has it stand for the other. Replacing "w" by "vv" gives "vw"
// and "wv" one skeleton, which replacing "vv" by "w" wouldn't. Returns whether the two are joined.
pub fn Replacements.join(edit self, one: Str, other: Str) -> Bool {
  (a, b) = (@fold_and_replace(one), @fold_and_replace(other))
  (low, high) = if a < b { (a, b) } else { (b, a) }
  if replaceable_char(high, low) is some(char) {
    @by_char[char] = low
  } else if replaceable_char(low, high) is some(char) {
    @by_char[char] = high
  } else {
    return a == b
  }

  true
}

// Returns the text's only character, if it can stand for the replacement. ASCII stays ASCII, so
// that a skeleton shows whether it looks like any ASCII text.
fn replaceable_char(text: Str, replacement: Str) -> Char? {
  [char] = text.char_list() else return none
  leaves_ascii = text.bytes.is_ascii() and not replacement.bytes.is_ascii()
  if leaves_ascii or replacement.contains(text) { none } else { char }
}
