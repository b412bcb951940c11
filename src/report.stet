// Words each verdict for a moderator.
import ./names { Name }
import ./flaws
import ./registry { Verdict }
import ./unicode_data { Character, UnicodeData }

pub fn describe(line_number: Int, request: Name, verdict: Verdict) -> Text {
  :refused(clash) = verdict else return "{line_number}: accepted {request.text}\n"
  if request.text.is_empty() { return "{line_number}: refused\n  the name is empty\n" }

  var text = "{line_number}: refused {printable(request.text)}\n"
  if clash is some(holder) {
    text.add("  looks like the {holder.source.label} {printable(holder.text)}\n")
  }

  characters = UnicodeData.describe(request.text)
  for flaw in request.flaws {
    text.add("  at {flaw.index + 1}, {flaw.kind.reason}: {identify(characters[flaw.index])}\n")
  }

  text
}

// Flawed characters are shown by their codes, so that they can't hide, or disturb the terminal.
fn printable(name: Str) -> Text {
  var pieces = name.char_list().map(char => "{char}")
  chars = name.char_list()
  for flaw in flaws.find(name) { pieces[flaw.index] = "<{code_point(chars[flaw.index])}>" }
  pieces.join("")
}

fn identify(character: Character) -> Text {
  code = code_point(character.char)
  if character.name is some(name) { "{code} {name}" } else { code }
}

fn code_point(char: Char) -> Text { "U+{Int(char).hex(4).upper_ascii()}" }
