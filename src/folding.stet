// Removes the differences that never tell two names apart: case, invisible characters, and styles
// such as full width, bold and ligatures.
import ./flaws
import ./unicode_data { UnicodeData }

pub fn fold(text: Str) -> Text {
  claim if flaws.has_only_visible_ascii(text) { result == text.lower_ascii() }

  fold_except(text, Set())
}

// Like `fold`, but stops at the characters in `kept`, none of which may be ASCII. The result is in
// normal form D.
pub fn fold_except(text: Str, kept: Set<Char>) -> Text {
  if flaws.is_visible_ascii(text) { return text.lower_ascii() }

  var simplest = ""
  add_simplest(edit simplest, UnicodeData.decompose(text), kept)

  categories = UnicodeData.categories(simplest)
  var visible = ""
  for index, char in simplest.char_list() {
    if not flaws.is_invisible(char, categories[index]) { visible.push_char(char) }
  }

  UnicodeData.decompose(visible)
}

// Unicode's data limits the recursion to a few levels.
fn add_simplest(edit output: Text, text: Str, kept: Set<Char>) {
  simpler = UnicodeData.simplify(text)
  for index, char in text.char_list() {
    if kept.has(char) or simpler[index] == "{char}" {
      output.push_char(char)
    } else {
      add_simplest(edit output, simpler[index], kept)
    }
  }
}

// Leaves only the characters that normalization never moves.
pub fn without_sorted_marks(decomposed: Str) -> Text {
  if decomposed.bytes.is_ascii() { return decomposed }

  classes = UnicodeData.combining_classes(decomposed)
  var unmoved = ""
  for index, char in decomposed.char_list() {
    if classes[index] == 0 { unmoved.push_char(char) }
  }

  unmoved
}
