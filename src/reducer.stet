// Reduces a text to its skeleton, in five steps:
//
// 1. Case, style and invisible characters are folded away (`fold`).
// 2. Single characters are replaced (`draft`, and replacements.stet).
// 3. Any iota below is folded (`fold_iota`, and iota_below.stet).
// 4. Sequences are rewritten (`finish`, and sequences.stet).
// 5. Floating marks are sorted (`finish`, and floating_marks.stet).
import ./floating_marks { FloatingMarks }
import ./folding
import ./forms { Draft, Skeleton }
import ./iota_below
import ./replacements { Replacements }
import ./sequences { Rewriter }
import ./unicode_data { UnicodeData }

// joiner.stet builds one from a table.
pub data Reducer { replacements: Replacements, sequences: Rewriter, floating: FloatingMarks }

// Takes all five steps.
pub fn Reducer.skeleton(self, text: Str) -> Skeleton { @finish(@draft(@fold(text))) }

// A text that's folded as a whole, and a letter at a time. A letter is a character of normal form D
// with the marks that follow it, and none are listed if their order can't matter.
pub data Folded { whole: Text, letters: List<Text> = [] }

pub fn Reducer.fold(self, text: Str) -> Folded {
  whole = @replacements.fold(text)
  if text.bytes.is_ascii() { return Folded { whole } }

  decomposed = UnicodeData.decompose(text)
  classes = UnicodeData.combining_classes(decomposed)
  var letters = List<Text>()
  for index, char in decomposed.char_list() {
    if letters.is_empty() or classes[index] == 0 { letters.push("") }
    letters[letters.size - 1].push_char(char)
  }

  Folded { whole, letters: letters.map(letter => @replacements.fold(letter)) }
}

pub fn Reducer.draft(self, folded: Folded) -> Draft {
  sorted = @replacements.replace(folded.whole)
  if folded.letters.is_empty() { return Draft { sorted, in_place: sorted } }

  // This order takes step 3 now, a letter at a time, since later it would sort the whole text.
  letters = folded.letters.map(letter => @fold_iota(@replacements.replace(letter)))
  Draft { sorted, in_place: letters.join("") }
}

// The letter that it folds to may have a replacement of its own.
pub fn Reducer.fold_iota(self, take replaced: Text) -> Text {
  if not iota_below.is_in(replaced) { return replaced }
  @replacements.fold_and_replace(iota_below.to_letter(@floating.sort(replaced)))
}

// Takes the steps that a draft still lacks.
pub fn Reducer.finish(self, draft: Draft) -> Skeleton {
  sorted = @rewrite_and_sort(@fold_iota(draft.sorted))
  if draft.in_place == draft.sorted { return Skeleton { sorted, in_place: sorted } }
  Skeleton { sorted, in_place: @rewrite_and_sort(draft.in_place) }
}

// Takes steps 4 and 5.
fn Reducer.rewrite_and_sort(self, text: Str) -> Text { @floating.sort(@sequences.rewrite(text)) }

// Takes steps 1 to 3, in the sorted order.
pub fn Reducer.before_rewriting(self, text: Str) -> Text {
  @fold_iota(@replacements.fold_and_replace(text))
}

// The same as `skeleton(text).sorted`, without the work on the other order.
pub fn Reducer.sorted_skeleton(self, text: Str) -> Text {
  @rewrite_and_sort(@before_rewriting(text))
}

// Takes steps 2 and 3, and leaves out all that steps 4 and 5 could change (see outlines.stet).
pub fn Reducer.outline(self, folded: Str) -> Text {
  var outline = ""
  for char in folding.without_sorted_marks(@fold_iota(@replacements.replace(folded))).chars {
    if not @floating.has(char) and not @sequences.alphabet.has(char) { outline.push_char(char) }
  }

  outline
}

pub fn Reducer.is_complete(self) -> Bool { @sequences.is_complete }
