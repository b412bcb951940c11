// Reduces text to its skeleton, which is the same for all texts that a table says look alike.
import ./folding
import ./sequences { Rewriter }
import ./unicode_data { UnicodeData }

// This is the only mark that folds to a letter. Its spacing form is no mark, so that's always
// listed.
const iota_below = '\u{345}'
const spacing_iota_below = '\u{37a}'

// A text's skeleton, or the expansion that it's made from, in two orders. `sorted` has its marks in
// normal order, so that "â¸" is the same as "â" with a cedilla on it. But sorting can put such an
// accent inside one of the table's sequences, so `in_place` moves nothing from letter to letter.
// For most texts the two are the same.
pub data Look { sorted: Text = "", in_place: Text = "" }

pub fn Look.is_like(self, other: Look) -> Bool {
  @sorted == other.sorted
    or @sorted == other.in_place
    or @in_place == other.sorted
    or @in_place == other.in_place
}

// A table may *split* a letter, by giving its cases different skeletons. Greek's nu looks like "N"
// or "v" by its case, but "n" isn't "v". So names that have such a letter get a coarser comparison
// too, in which each letter's cases count as one, and so does all that they look like.
pub type Lookalikes {
  pub readonly fine: Reducer,
  pub readonly coarse: Reducer,
  split_letters: Set<Text>,  // In each case and folded, but never in ASCII.
}

pub fn Lookalikes.of(pairs: [(Text, Text)]) -> Lookalikes {
  var fine = Reducer.of(pairs)
  split = listed_chars(sides(pairs))
    .flat_map(case_pairs)
    .filter(((one, other)) => fine.skeleton(one) != fine.skeleton(other))
  var coarse = copy fine
  coarse.join(split)
  fine.join_orders(sides(pairs))
  coarse.join_orders(sides(pairs))
  forms = sides(split).flat_map(form => [form, folding.fold(form)])
  Lookalikes {
    fine,
    coarse,
    split_letters: Set.of(forms.filter(form => not form.bytes.is_ascii())),
  }
}

// Returns the fine skeleton and the coarse one.
pub fn Lookalikes.skeletons(self, text: Str) -> (Look, Look) {
  (fine, coarse) = @expansions(text)
  (@fine.finish(fine), @coarse.finish(coarse))
}

// The first half of the work on each skeleton, which replaces single characters. The two share the
// folding, which takes the most time.
pub fn Lookalikes.expansions(self, text: Str) -> (Look, Look) {
  folded = Folded(text, @fine.kept)
  (@fine.expand_in_both_orders(folded), @coarse.expand_in_both_orders(folded))
}

// Returns the outline of each skeleton, which is the same in both orders (see outlines.stet).
pub fn Lookalikes.outlines(self, text: Str) -> (Text, Text) {
  folded = folding.fold_except(text, @fine.kept)
  (@fine.outline(folded), @coarse.outline(folded))
}

// A text that's folded as a whole, and a letter at a time. A letter is a character of normal form D
// with the marks that follow it, and none are listed if their order can't matter.
type Folded { whole: Text, letters: List<Text> = [] }

fn Folded.new(text: Str, kept: Set<Char>) -> Folded {
  whole = folding.fold_except(text, kept)
  if text.bytes.is_ascii() { return Folded { whole } }

  decomposed = UnicodeData.decompose(text)
  classes = UnicodeData.combining_classes(decomposed)
  var letters = List<Text>()
  for index, char in decomposed.char_list() {
    if letters.is_empty() or classes[index] == 0 { letters.push("") }
    letters[letters.size - 1].push_char(char)
  }

  Folded { whole, letters: letters.map(letter => folding.fold_except(letter, kept)) }
}

// Folding finds the letter under any style or accent. The text is searched too, since "ß" folds to
// ASCII.
pub fn Lookalikes.has_split_letter(self, text: Str, folded: Str) -> Bool {
  @split_letters.any(letter => folded.contains(letter) or text.contains(letter))
}

// False if the table's sequences overlap so much that some lookalikes may be missed.
pub fn Lookalikes.is_complete(self) -> Bool { @fine.is_complete() and @coarse.is_complete() }

// Pairs a foreign letter with its other cases. A style of ASCII, such as "ſ", isn't foreign.
fn case_pairs(char: Char) -> List<(Text, Text)> {
  if UnicodeData.is_styled(char) and folding.fold("{char}").bytes.is_ascii() { return [] }
  UnicodeData.other_cases(char).map(other => ("{char}", other))
}

pub type Reducer {
  // The table's characters outside ASCII. They're looked up before they're folded, since folding
  // can change their look: "ſ" is drawn like "f", but folds to "s". The iota below is here too,
  // since it's folded last.
  kept: Set<Char>,

  // What each character is replaced by, which may be replaced in turn. There are no cycles.
  expansions: Map<Char, Text> = Map(),

  // The pairs that can't be settled by replacing one character, and what settles them.
  sequence_pairs: List<(Text, Text)> = [],
  sequences: Rewriter,

  // What replaces a mark that normalization would sort to another place. Swapping the two can move
  // it past a letter's other marks, so its place among those can't tell names apart.
  floating: Set<Char> = Set(),
}

// Looking alike goes both ways and carries over, so neither side of a pair is special.
fn Reducer.of(pairs: [(Text, Text)]) -> Reducer {
  listed = listed_chars(sides(pairs))
  var reducer = Reducer { kept: Set.of(listed + [iota_below]), sequences: Rewriter.of([]) }
  reducer.join(pairs)

  // A listed character still matches its plain spelling, unless that would join different ASCII
  // texts.
  plain_pairs = listed
    .map(char => ("{char}", with_iota_folded(UnicodeData.simplify("{char}")[0])))
    .filter(((char, plain)) => char != plain)
  ascii = reducer.ascii_skeletons(sides(pairs + plain_pairs))
  reducer.join_keeping_apart(plain_pairs, ascii)
  reducer
}

pub fn Reducer.look(self, text: Str) -> Look {
  @finish(@expand_in_both_orders(Folded(text, @kept)))
}

// Turns an expansion into a skeleton.
pub fn Reducer.finish(self, expanded: Look) -> Look {
  sorted = @skeleton_of_expanded(expanded.sorted)
  if expanded.in_place == expanded.sorted { return Look { sorted, in_place: sorted } }
  Look { sorted, in_place: @settle(@sequences.rewrite(expanded.in_place)) }
}

fn Reducer.skeleton(self, text: Str) -> Text { @skeleton_of_expanded(@expand(text)) }

fn Reducer.skeleton_of_expanded(self, take expanded: Text) -> Text {
  @settle(@sequences.rewrite(@reduce(expanded)))
}

fn Reducer.outline(self, folded: Str) -> Text {
  var outline = ""
  for char in folding.without_sorted_marks(@reduce(@expand_folded(folded))).chars {
    if not @floating.has(char) and not @sequences.alphabet.has(char) { outline.push_char(char) }
  }

  outline
}

fn Reducer.is_complete(self) -> Bool { @sequences.is_complete }

fn sides(pairs: [(Text, Text)]) -> List<Text> { pairs.flat_map(((one, other)) => [one, other]) }

// Returns the entries' characters outside ASCII. An iota below only counts if it's a whole entry.
// Where two fold to one letter, the first has the better claim to it. So styles come first, since
// they're drawn more like it than another case is.
fn listed_chars(entries: [Text]) -> List<Char> {
  var listed = Set.of([spacing_iota_below])
  for entry in entries {
    chars = UnicodeData.decompose(entry).char_list()
    listed.extend(
      chars.filter(char => char.utf8_size() > 1 and (char != iota_below or chars.size == 1))
    )
  }

  ranked = listed.map(char => (not UnicodeData.is_styled(char), char))
  ranked.sorted().map(((_, char)) => char)
}

// False if the two look alike already, or if each looks like something in ASCII.
fn Reducer.is_worth_joining(self, one: Str, other: Str) -> Bool {
  (a, b) = (@skeleton(one), @skeleton(other))
  a != b and not (a.bytes.is_ascii() and b.bytes.is_ascii())
}

// Returns the ASCII skeletons of the entries, and of what they fold to.
fn Reducer.ascii_skeletons(self, entries: [Text]) -> List<Text> {
  var spellings = Set.of(entries)
  spellings.extend(spellings.map(entry => folding.fold(entry)))
  looks = Set.of(spellings.map(spelling => @skeleton(spelling)))
  looks.keys().filter(look => look.bytes.is_ascii())
}

fn Reducer.count_skeletons(self, texts: [Text]) -> Size {
  Set.of(texts.map(text => @skeleton(text))).size
}

// Joins the pairs in order, but for those that would make two more of the ASCII texts look alike.
// Few do, so they're found by halving.
fn Reducer.join_keeping_apart(edit self, pairs: [(Text, Text)], ascii: [Text]) {
  wanted = pairs.filter(((one, other)) => @is_worth_joining(one, other))
  if wanted.is_empty() { return }

  var joined = copy self
  joined.join(wanted)
  if joined.count_skeletons(ascii) >= @count_skeletons(ascii) {
    self = joined
  } else if wanted.size > 1 {
    @join_keeping_apart(wanted[..wanted.size / 2], ascii)
    @join_keeping_apart(wanted[wanted.size / 2..], ascii)
  }
}

fn Reducer.join(edit self, pairs: [(Text, Text)]) {
  for (one, other) in pairs {
    if not @join_by_expansion(one, other) { @sequence_pairs.push((one, other)) }
  }

  @floating = @floating_chars()
  @sequences = Rewriter.of(@reduced_pairs())
}

fn Reducer.reduced_pairs(self) -> List<(Text, Text)> {
  @sequence_pairs.map(((one, other)) => (@reduce(@expand(one)), @reduce(@expand(other))))
}

// An entry such as "ă‗" has two orders itself, and has to be found in either. This comes after the
// last `join`, which would undo it.
fn Reducer.join_orders(edit self, entries: [Text]) {
  reordered = entries
    .map(entry => @expand_in_both_orders(Folded(entry, @kept)))
    .map(look => (@reduce(look.sorted), look.in_place))
    .filter(((sorted, in_place)) => sorted != in_place)
  if not reordered.is_empty() { @sequences = Rewriter.of(@reduced_pairs() + reordered) }
}

// If one side is a single character, has it stand for the other. Replacing "w" by "vv" gives "vw"
// and "wv" one skeleton, which replacing "vv" by "w" wouldn't. Returns whether the two are joined.
fn Reducer.join_by_expansion(edit self, one: Str, other: Str) -> Bool {
  (a, b) = (@expand(one), @expand(other))
  (low, high) = if a < b { (a, b) } else { (b, a) }
  if replaceable_char(high, low) is some(char) {
    @expansions[char] = low
  } else if replaceable_char(low, high) is some(char) {
    @expansions[char] = high
  } else {
    return a == b
  }

  true
}

// Returns the text's only character, if it can stand for the replacement. ASCII stays ASCII, so
// that a skeleton shows whether it looks like any ASCII text.
fn replaceable_char(text: Str, replacement: Str) -> Char? {
  [char] = text.char_list() else return none
  leaves_ascii = text.bytes.is_ascii() and not replacement.bytes.is_ascii()
  if leaves_ascii or replacement.contains(text) { none } else { char }
}

fn Reducer.expand(self, text: Str) -> Text { @expand_folded(folding.fold_except(text, @kept)) }

fn Reducer.expand_in_both_orders(self, folded: Folded) -> Look {
  sorted = @expand_folded(folded.whole)
  if folded.letters.is_empty() { return Look { sorted, in_place: sorted } }

  // Each letter's iota below is folded here, since doing that later would sort the whole text.
  Look { sorted, in_place: folded.letters.map(letter => @reduce(@expand_folded(letter))).join("") }
}

fn Reducer.expand_folded(self, folded: Str) -> Text {
  var done = "", pending = folded.char_list().reversed()
  while pending.pop() is some(char) {
    match @expansions.get(char) {
      some(expansion) => pending.append(expansion.char_list().reversed())
      none => done.push_char(char)
    }
  }

  // An expansion may have put accents out of order.
  if done.bytes.is_ascii() { done } else { UnicodeData.decompose(done) }
}

// The iota below stays a mark until the others are in order, or it would come between them.
fn Reducer.reduce(self, take expanded: Text) -> Text {
  if not expanded.contains("{iota_below}") { return expanded }
  @expand(with_iota_folded(@settle(expanded)))
}

fn with_iota_folded(text: Str) -> Text { text.replace("{iota_below}", "ι") }

fn Reducer.floating_chars(self) -> Set<Char> {
  var floating = Set<Char>()
  replaced = @expansions.map((char, _) => "{char}")
  for at, class in UnicodeData.combining_classes(replaced.join("")) {
    if class == 0 { continue }
    expansion = @expand(replaced[at])
    classes = UnicodeData.combining_classes(expansion)
    for index, char in expansion.char_list() {
      if classes[index] != class { floating.add(char) }
    }
  }

  floating
}

// Moves the floating characters behind their letter's other marks, in one order. The iota below
// stays last.
fn Reducer.settle(self, take text: Text) -> Text {
  if @floating.is_empty() or not text.char_list().any(char => @floating.has(char)) { return text }

  classes = UnicodeData.combining_classes(text)
  var placed = List<((Int, Int, Int), Char)>(), letter = 0
  for index, char in text.char_list() {
    floats = @floating.has(char)
    if classes[index] == 0 and not floats { letter += 1 }
    place = if char == iota_below {
      (letter, 2, 0)
    } else if floats {
      (letter, 1, Int(char))
    } else {
      (letter, 0, Int(classes[index]))
    }

    placed.push((place, char))
  }

  placed.sorted_by(((place, _)) => place).map(((_, char)) => "{char}").join("")
}
