// How a site spells the names that it gives out.
import ./unicode_data { UnicodeData }

pub type Naming = as_typed | plain

// Keeps a text in normal form C. Other forms of it may be spelled differently.
pub fn Naming.spell(self, text: Str) -> Text {
  claim if self is :as_typed { result == text }

  if self is :as_typed or text.bytes.is_ascii() { return text }

  forms = UnicodeData.compatibility_forms(text)
  var plain = ""
  for index, char in text.char_list() {
    if forms[index].bytes.is_ascii() { plain.add(forms[index]) } else { plain.push_char(char) }
  }

  UnicodeData.compose(plain)
}
