// What Python's unicodedata knows about text. unicode_data.py answers the port.

pub data Character {
  char: Char,
  category: Text,     // The general category, such as "Lu".
  bidi_class: Text,   // The bidirectional class, such as "AL".
  name: Text?,        // Controls and unassigned characters have none.
  marks: List<Mark>,  // The marks that it decomposes to, such as the acute in "é".
}

pub fn Character.is_mark(self) -> Bool { @category.starts_with("M") }

// A mark that's drawn over, under or around a letter, and takes no room of its own. An accent can
// go on any letter, while other marks belong to one script, as Thai vowels do.
pub data Mark { char: Char, is_accent: Bool }

pub port UnicodeData {
  // Returns normal form C.
  compose(text: Str) -> Text

  // Returns normal form D.
  decompose(text: Str) -> Text

  // Returns each character's normal form KC.
  compatibility_forms(text: Str) readonly -> List<Text>

  // Takes each character one step toward its folded spelling, in normal form D: "𝐀" becomes "A",
  // and "A" becomes "a". A character that's already folded is returned as it is.
  simplify(text: Str) -> List<Text>

  // Says whether a character in normal form D is a style of another, as "𝐀" and the micro sign are.
  is_styled(char: Char) readonly -> Bool

  // Returns a character's other cases, without its style: its capital, and what it folds to.
  other_cases(char: Char) readonly -> List<Text>

  // Returns each character's general category. It's several times quicker than `describe`.
  categories(text: Str) -> List<Text>

  // Returns each character's combining class. Normalization sorts a run of marks by it, and moves
  // nothing whose class is 0.
  combining_classes(text: Str) -> List<u8>

  // Describes each character of the text, in order.
  describe(text: Str) -> List<Character>
    guarded claim result.map(character => character.char) == text.char_list()
}
