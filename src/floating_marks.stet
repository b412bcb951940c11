// A character *floats* if it replaces a mark that normalization would sort to another place.
// Swapping the two can move it past a letter's other marks, so its place among those can't tell
// names apart.
import ./iota_below
import ./replacements { Replacements }
import ./unicode_data { UnicodeData }

pub type FloatingMarks { chars: Set<Char> }

pub fn FloatingMarks.of(replacements: Replacements) -> FloatingMarks {
  var chars = Set<Char>()
  replaced = replacements.replaced_chars().map(char => "{char}")
  for at, class in UnicodeData.combining_classes(replaced.join("")) {
    if class == 0 { continue }
    replacement = replacements.fold_and_replace(replaced[at])
    classes = UnicodeData.combining_classes(replacement)
    for index, char in replacement.char_list() {
      if classes[index] != class { chars.add(char) }
    }
  }

  FloatingMarks { chars }
}

pub fn FloatingMarks.has(self, char: Char) -> Bool { @chars.has(char) }

// Moves the floating characters behind their letter's other marks, in one order. The iota below
// stays last.
pub fn FloatingMarks.sort(self, take text: Text) -> Text {
  if @chars.is_empty() or not text.char_list().any(char => @has(char)) { return text }

  classes = UnicodeData.combining_classes(text)
  var placed = List<((Int, Int, Int), Char)>(), letter = 0
  for index, char in text.char_list() {
    floats = @has(char)
    if classes[index] == 0 and not floats { letter += 1 }
    place = if char == iota_below.mark {
      (letter, 2, 0)
    } else if floats {
      (letter, 1, Int(char))
    } else {
      (letter, 0, Int(classes[index]))
    }

    placed.push((place, char))
  }

  placed.sorted_by(((place, _)) => place).map(((_, char)) => "{char}").join("")
}
