// Removes the differences that never tell two names apart: case, invisible characters, and styles
// such as full width, bold and ligatures.
import ./flaws
import ./unicode_data { UnicodeData }

pub fn fold(text: Str) -> Text { fold_except(text, Set()) }

// Like `fold`, but stops at the characters in `kept`. The result is in normal form D.
pub fn fold_except(text: Str, kept: Set<Char>) -> Text {
  var simplest = ""
  add_simplest(edit simplest, UnicodeData.decompose(text), kept)

  var visible = ""
  for character in UnicodeData.describe(simplest) {
    if not flaws.is_invisible(character) { visible.push_char(character.char) }
  }

  UnicodeData.decompose(visible)
}

// Unicode's data limits the recursion to a few levels.
fn add_simplest(edit output: Text, text: Str, kept: Set<Char>) {
  for char in text.chars {
    simpler = if kept.has(char) { "{char}" } else { UnicodeData.simplify(char) }
    if simpler == "{char}" { output.add(simpler) } else { add_simplest(edit output, simpler, kept) }
  }
}
