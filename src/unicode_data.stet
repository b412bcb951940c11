// What Python's unicodedata knows about text. unicode_data.py answers the port.

pub data Character {
  char: Char,
  category: Text,  // The general category, such as "Lu".
  name: Text?,     // Controls and unassigned characters have none.
}

pub port UnicodeData {
  // Returns normal form C.
  compose(text: Str) readonly -> Text

  // Returns normal form D.
  decompose(text: Str) readonly -> Text

  // Describes each character of the text, in order.
  describe(text: Str) readonly -> List<Character>
}
