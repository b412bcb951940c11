// Reduces text to its skeleton, which is the same for all texts that a table says look alike.
import ./floating_marks { FloatingMarks }
import ./folding
import ./forms { Draft, Forms, Skeleton }
import ./iota_below
import ./outlines
import ./replacements { Replacements }
import ./sequences { Rewriter }
import ./unicode_data { UnicodeData }

// A table may *split* a letter, by giving its cases different skeletons. Greek's nu looks like "N"
// or "v" by its case, but "n" isn't "v". So names that have such a letter get a coarser comparison
// too, in which each letter's cases count as one, and so does all that they look like.
pub type Lookalikes {
  pub readonly fine: Reducer,
  pub readonly coarse: Reducer,
  split_letters: Set<Text>,  // In each case and folded, but never in ASCII.
}

pub fn Lookalikes.of(pairs: [(Text, Text)]) -> Lookalikes {
  var fine = Reducer.of(pairs)
  split = listed_chars(sides(pairs))
    .flat_map(case_pairs)
    .filter(((one, other)) => fine.sorted_skeleton(one) != fine.sorted_skeleton(other))
  var coarse = copy fine
  coarse.join(split)
  fine.join_orders(sides(pairs))
  coarse.join_orders(sides(pairs))
  forms = sides(split).flat_map(form => [form, folding.fold(form)])
  Lookalikes {
    fine,
    coarse,
    split_letters: Set.of(forms.filter(form => not form.bytes.is_ascii())),
  }
}

pub fn Lookalikes.forms(self, text: Str) -> Forms<Skeleton> { @finish(@drafts(text)) }

// The two reducers keep the same characters, so they share the folding, which takes the most time.
pub fn Lookalikes.drafts(self, text: Str) -> Forms<Draft> {
  folded = Folded(text, @fine.replacements.kept)
  Forms { folded: folding.fold(text), fine: @fine.draft(folded), coarse: @coarse.draft(folded) }
}

pub fn Lookalikes.finish(self, drafts: Forms<Draft>) -> Forms<Skeleton> {
  Forms {
    folded: drafts.folded,
    fine: @fine.finish(drafts.fine),
    coarse: @coarse.finish(drafts.coarse),
  }
}

// A skeleton's outline is the same in both orders.
pub fn Lookalikes.outlines(self, text: Str) -> Forms<Text> {
  folded = folding.fold_except(text, @fine.replacements.kept)
  Forms {
    folded: outlines.of_folded(folding.fold(text)),
    fine: @fine.outline(folded),
    coarse: @coarse.outline(folded),
  }
}

// A text that's folded as a whole, and a letter at a time. A letter is a character of normal form D
// with the marks that follow it, and none are listed if their order can't matter.
type Folded { whole: Text, letters: List<Text> = [] }

fn Folded.new(text: Str, kept: Set<Char>) -> Folded {
  whole = folding.fold_except(text, kept)
  if text.bytes.is_ascii() { return Folded { whole } }

  decomposed = UnicodeData.decompose(text)
  classes = UnicodeData.combining_classes(decomposed)
  var letters = List<Text>()
  for index, char in decomposed.char_list() {
    if letters.is_empty() or classes[index] == 0 { letters.push("") }
    letters[letters.size - 1].push_char(char)
  }

  Folded { whole, letters: letters.map(letter => folding.fold_except(letter, kept)) }
}

// Folding finds the letter under any style or accent. The text is searched too, since "ß" folds to
// ASCII.
pub fn Lookalikes.has_split_letter(self, text: Str, folded: Str) -> Bool {
  @split_letters.any(letter => folded.contains(letter) or text.contains(letter))
}

// False if the table's sequences overlap so much that some lookalikes may be missed.
pub fn Lookalikes.is_complete(self) -> Bool { @fine.is_complete() and @coarse.is_complete() }

// Pairs a foreign letter with its other cases. A style of ASCII, such as "ſ", isn't foreign.
fn case_pairs(char: Char) -> List<(Text, Text)> {
  if UnicodeData.is_styled(char) and folding.fold("{char}").bytes.is_ascii() { return [] }
  UnicodeData.other_cases(char).map(other => ("{char}", other))
}

pub type Reducer {
  replacements: Replacements,
  floating: FloatingMarks,

  // The pairs that can't be joined by replacing one character, and what joins them.
  sequence_pairs: List<(Text, Text)> = [],
  sequences: Rewriter,
}

// Looking alike goes both ways and carries over, so neither side of a pair is special.
fn Reducer.of(pairs: [(Text, Text)]) -> Reducer {
  listed = listed_chars(sides(pairs))
  replacements = Replacements(Set.of(listed + [iota_below.mark]))
  floating = FloatingMarks.of(replacements)
  var reducer = Reducer { replacements, floating, sequences: Rewriter.of([]) }
  reducer.join(pairs)

  // A listed character still matches its plain spelling, unless that would join different ASCII
  // texts.
  plain_pairs = listed
    .map(char => ("{char}", iota_below.to_letter(UnicodeData.simplify("{char}")[0])))
    .filter(((char, plain)) => char != plain)
  ascii = reducer.ascii_skeletons(sides(pairs + plain_pairs))
  reducer.join_keeping_apart(plain_pairs, ascii)
  reducer
}

pub fn Reducer.skeleton(self, text: Str) -> Skeleton {
  @finish(@draft(Folded(text, @replacements.kept)))
}

pub fn Reducer.finish(self, draft: Draft) -> Skeleton {
  sorted = @skeleton_of_expanded(draft.sorted)
  if draft.in_place == draft.sorted { return Skeleton { sorted, in_place: sorted } }
  Skeleton { sorted, in_place: @floating.sort(@sequences.rewrite(draft.in_place)) }
}

fn Reducer.sorted_skeleton(self, text: Str) -> Text {
  @skeleton_of_expanded(@replacements.fold_and_replace(text))
}

fn Reducer.skeleton_of_expanded(self, take expanded: Text) -> Text {
  @floating.sort(@sequences.rewrite(@reduce(expanded)))
}

fn Reducer.outline(self, folded: Str) -> Text {
  var outline = ""
  for char in folding.without_sorted_marks(@reduce(@replacements.replace(folded))).chars {
    if not @floating.has(char) and not @sequences.alphabet.has(char) { outline.push_char(char) }
  }

  outline
}

fn Reducer.is_complete(self) -> Bool { @sequences.is_complete }

fn sides(pairs: [(Text, Text)]) -> List<Text> { pairs.flat_map(((one, other)) => [one, other]) }

// Returns the entries' characters outside ASCII. An iota below only counts if it's a whole entry.
// Where two fold to one letter, the first has the better claim to it. So styles come first, since
// they're drawn more like it than another case is.
fn listed_chars(entries: [Text]) -> List<Char> {
  var listed = Set.of([iota_below.spacing_form])
  for entry in entries {
    chars = UnicodeData.decompose(entry).char_list()
    listed.extend(
      chars.filter(char => char.utf8_size() > 1 and (char != iota_below.mark or chars.size == 1))
    )
  }

  ranked = listed.map(char => (not UnicodeData.is_styled(char), char))
  ranked.sorted().map(((_, char)) => char)
}

// False if the two look alike already, or if each looks like something in ASCII.
fn Reducer.is_worth_joining(self, one: Str, other: Str) -> Bool {
  (a, b) = (@sorted_skeleton(one), @sorted_skeleton(other))
  a != b and not (a.bytes.is_ascii() and b.bytes.is_ascii())
}

// Returns the ASCII skeletons of the entries, and of what they fold to.
fn Reducer.ascii_skeletons(self, entries: [Text]) -> List<Text> {
  var spellings = Set.of(entries)
  spellings.extend(spellings.map(entry => folding.fold(entry)))
  skeletons = Set.of(spellings.map(spelling => @sorted_skeleton(spelling)))
  skeletons.keys().filter(skeleton => skeleton.bytes.is_ascii())
}

fn Reducer.count_skeletons(self, texts: [Text]) -> Size {
  Set.of(texts.map(text => @sorted_skeleton(text))).size
}

// Joins the pairs in order, but for those that would make two more of the ASCII texts look alike.
// Few do, so they're found by halving.
fn Reducer.join_keeping_apart(edit self, pairs: [(Text, Text)], ascii: [Text]) {
  wanted = pairs.filter(((one, other)) => @is_worth_joining(one, other))
  if wanted.is_empty() { return }

  var joined = copy self
  joined.join(wanted)
  if joined.count_skeletons(ascii) >= @count_skeletons(ascii) {
    self = joined
  } else if wanted.size > 1 {
    @join_keeping_apart(wanted[..wanted.size / 2], ascii)
    @join_keeping_apart(wanted[wanted.size / 2..], ascii)
  }
}

fn Reducer.join(edit self, pairs: [(Text, Text)]) {
  for (one, other) in pairs {
    if not @replacements.join(one, other) { @sequence_pairs.push((one, other)) }
  }

  @floating = FloatingMarks.of(@replacements)
  @sequences = Rewriter.of(@reduced_pairs())
}

fn Reducer.reduced_pairs(self) -> List<(Text, Text)> {
  @sequence_pairs.map(
    ((one, other)) => (
      @reduce(@replacements.fold_and_replace(one)),
      @reduce(@replacements.fold_and_replace(other)),
    )
  )
}

// An entry such as "ă‗" has two orders itself, and has to be found in either. This comes after the
// last `join`, which would undo it.
fn Reducer.join_orders(edit self, entries: [Text]) {
  reordered = entries
    .map(entry => @draft(Folded(entry, @replacements.kept)))
    .map(draft => (@reduce(draft.sorted), draft.in_place))
    .filter(((sorted, in_place)) => sorted != in_place)
  if not reordered.is_empty() { @sequences = Rewriter.of(@reduced_pairs() + reordered) }
}

fn Reducer.draft(self, folded: Folded) -> Draft {
  sorted = @replacements.replace(folded.whole)
  if folded.letters.is_empty() { return Draft { sorted, in_place: sorted } }

  // Each letter's iota below is folded here, since doing that later would sort the whole text.
  Draft {
    sorted,
    in_place: folded.letters.map(letter => @reduce(@replacements.replace(letter))).join(""),
  }
}

// The iota below stays a mark until the others are in order, or it would come between them.
fn Reducer.reduce(self, take expanded: Text) -> Text {
  if not iota_below.is_in(expanded) { return expanded }
  @replacements.fold_and_replace(iota_below.to_letter(@floating.sort(expanded)))
}
