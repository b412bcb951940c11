// Remembers Python's answers about short texts. The search for guarded names asks about each of a
// name's letters by itself, and a queue has the same few over and over.
import ./unicode_data { Character, UnicodeData }

const max_bytes = 9         // Enough for a letter with two marks.
const max_answers = 10_000  // Short names get in too, and would pile up.

pub type UnicodeCache {
  composed: Map<Text, Text> = Map(),
  decomposed: Map<Text, Text> = Map(),
  simplified: Map<Text, List<Text>> = Map(),
  categorized: Map<Text, List<Text>> = Map(),
  classified: Map<Text, List<u8>> = Map(),
  described: Map<Text, List<Character>> = Map(),
}

pub fn UnicodeCache.new() -> UnicodeCache { UnicodeCache {} }

pub UnicodeCache is UnicodeData {
  forward compatibility_forms, is_styled, other_cases

  fn compose(edit self, text: Str) -> Text {
    recall(edit @composed, text, () => UnicodeData.compose(text))
  }

  fn decompose(edit self, text: Str) -> Text {
    recall(edit @decomposed, text, () => UnicodeData.decompose(text))
  }

  fn simplify(edit self, text: Str) -> List<Text> {
    recall(edit @simplified, text, () => UnicodeData.simplify(text))
  }

  fn categories(edit self, text: Str) -> List<Text> {
    recall(edit @categorized, text, () => UnicodeData.categories(text))
  }

  fn combining_classes(edit self, text: Str) -> List<u8> {
    recall(edit @classified, text, () => UnicodeData.combining_classes(text))
  }

  fn describe(edit self, text: Str) -> List<Character> {
    recall(edit @described, text, () => UnicodeData.describe(text))
  }
}

fn recall<T: Copy + Owned>(edit answers: Map<Text, T>, text: Str, ask: fn() -> T) -> T {
  if text.size > max_bytes { return ask() }
  if answers.size >= max_answers { answers.clear() }
  answers.get_or_insert_by(text, ask)
}
