// Remembers Python's answers about characters, and about short texts. A queue has the same few
// letters over and over, and each is also normalized by itself.
import ./unicode_data { Character, UnicodeData }

const max_bytes = 9  // Enough for a letter with two marks.

// Short names get in too, and would pile up. This leaves room for the Chinese characters in use.
const max_answers = 50_000

pub type UnicodeCache {
  composed: Map<Text, Text> = Map(),
  decomposed: Map<Text, Text> = Map(),
  simplified: Map<Char, Text> = Map(),
  categorized: Map<Char, Text> = Map(),
  classified: Map<Char, u8> = Map(),
  described: Map<Char, Character> = Map(),
}

pub fn UnicodeCache.new() -> UnicodeCache { UnicodeCache {} }

pub UnicodeCache is UnicodeData {
  forward compatibility_forms, is_styled, other_cases

  fn compose(edit self, text: Str) -> Text {
    recall(edit @composed, text, () => UnicodeData.compose(text))
  }

  fn decompose(edit self, text: Str) -> Text {
    recall(edit @decomposed, text, () => UnicodeData.decompose(text))
  }

  fn simplify(edit self, text: Str) -> List<Text> {
    recall_each(edit @simplified, text, unknown => UnicodeData.simplify(unknown))
  }

  fn categories(edit self, text: Str) -> List<Text> {
    recall_each(edit @categorized, text, unknown => UnicodeData.categories(unknown))
  }

  fn combining_classes(edit self, text: Str) -> List<u8> {
    recall_each(edit @classified, text, unknown => UnicodeData.combining_classes(unknown))
  }

  fn describe(edit self, text: Str) -> List<Character> {
    recall_each(edit @described, text, unknown => UnicodeData.describe(unknown))
  }
}

fn recall(edit answers: Map<Text, Text>, text: Str, ask: fn() -> Text) -> Text {
  if text.size > max_bytes { return ask() }
  if answers.size >= max_answers { answers.clear() }
  answers.get_or_insert_by(text, ask)
}

// Asks about all of the text's new characters at once.
fn recall_each<T: Copy + Owned>(
  edit answers: Map<Char, T>,
  text: Str,
  ask: fn(Str) -> List<T>,
) -> List<T> {
  if answers.size >= max_answers { answers.clear() }
  chars = text.char_list()
  if not chars.all(char => answers.has(char)) {
    unknown = Set.of(chars.filter(char => not answers.has(char))).keys()
    found = ask(unknown.map(char => "{char}").join(""))
    for index, char in unknown { answers[char] = found[index] }
  }

  chars.map(char => answers.get(char) else panic("it was just asked about"))
}
