// Reduces text to its skeleton, which is the same for all texts that a table says look alike.
import ./folding
import ./sequences { Rewriter }
import ./unicode_data { UnicodeData }

// This is the only mark that folds to a letter. Its spacing form is no mark, so that's always
// listed.
const iota_below = '\u{345}'
const spacing_iota_below = '\u{37a}'

pub type Lookalikes {
  // Characters outside ASCII that the table lists by themselves. They're looked up before they're
  // folded, since folding can change their look: "ſ" is drawn like "f", but folds to "s". The
  // iota below is here too, since it's folded last.
  kept: Set<Char>,

  // What each character is replaced by, which may be replaced in turn. There are no cycles.
  expansions: Map<Char, Text> = Map(),

  // The pairs that can't be settled by replacing one character.
  sequences: Rewriter,

  // What replaces a mark that normalization would sort to another place. Swapping the two can move
  // it past a letter's other marks, so its place among those can't tell names apart.
  floating: Set<Char> = Set(),
}

// Looking alike goes both ways and carries over, so neither side of a pair is special.
pub fn Lookalikes.of(pairs: [(Text, Text)]) -> Lookalikes {
  listed = listed_chars(pairs)
  var lookalikes = Lookalikes {
    kept: Set.of(listed.keys() + [iota_below]),
    sequences: Rewriter.of([]),
  }

  for (one, other) in pairs { lookalikes.join_by_expansion(one, other) }

  // A listed character still matches its plain spelling, unless the table has tied the two to
  // different ASCII letters. Greek's nu looks like "N" or "v" by its case, but "n" isn't "v".
  var plain_pairs =
    listed.map(char => ("{char}", with_iota_folded(UnicodeData.simplify("{char}")[0])))
  for (char, plain) in plain_pairs {
    if not lookalikes.are_both_ascii(char, plain) { lookalikes.join_by_expansion(char, plain) }
  }

  plain_pairs.retain(((char, plain)) => not lookalikes.are_both_ascii(char, plain))
  lookalikes.floating = lookalikes.floating_chars()
  reduced =
    (pairs + plain_pairs).map(((one, other)) => (lookalikes.reduce(one), lookalikes.reduce(other)))
  Lookalikes { ..lookalikes, sequences: Rewriter.of(reduced) }
}

pub fn Lookalikes.skeleton(self, text: Str) -> Text { @settle(@sequences.rewrite(@reduce(text))) }

// False if the table's sequences overlap so much that some lookalikes may be missed.
pub fn Lookalikes.is_complete(self) -> Bool { @sequences.is_complete }

fn listed_chars(pairs: [(Text, Text)]) -> Set<Char> {
  entries = pairs.map(pair => pair.0) + pairs.map(pair => pair.1)
  chars = entries.filter_map(entry => only_char(UnicodeData.decompose(entry)))
  Set.of(chars.filter(char => char.utf8_size() > 1) + [spacing_iota_below])
}

fn only_char(text: Str) -> Char? {
  [char] = text.char_list() else return none
  char
}

fn Lookalikes.are_both_ascii(self, one: Str, other: Str) -> Bool {
  @expand(one).bytes.is_ascii() and @expand(other).bytes.is_ascii()
}

// If one side is a single character, has it stand for the other. Replacing "w" by "vv" gives "vw"
// and "wv" one skeleton, which replacing "vv" by "w" wouldn't.
fn Lookalikes.join_by_expansion(edit self, one: Str, other: Str) {
  // The higher side is tried first, so that skeletons are ASCII where they can be.
  (a, b) = (@expand(one), @expand(other))
  (low, high) = if a < b { (a, b) } else { (b, a) }
  if only_char(high) is some(char) and not low.contains(high) {
    @expansions[char] = low
  } else if only_char(low) is some(char) and not high.contains(low) {
    @expansions[char] = high
  }
}

fn Lookalikes.expand(self, text: Str) -> Text {
  var done = "", pending = folding.fold_except(text, @kept).char_list().reversed()
  while pending.pop() is some(char) {
    match @expansions.get(char) {
      some(expansion) => pending.append(expansion.char_list().reversed())
      none => done.push_char(char)
    }
  }

  UnicodeData.decompose(done)  // An expansion may have put accents out of order.
}

// The iota below stays a mark until the others are in order, or it would come between them.
fn Lookalikes.reduce(self, text: Str) -> Text {
  expanded = @expand(text)
  if not expanded.contains("{iota_below}") { return expanded }
  @expand(with_iota_folded(@settle(expanded)))
}

fn with_iota_folded(text: Str) -> Text { text.replace("{iota_below}", "ι") }

fn Lookalikes.floating_chars(self) -> Set<Char> {
  var floating = Set<Char>()
  for mark, _ in @expansions {
    class = UnicodeData.combining_classes("{mark}")[0]
    if class == 0 { continue }
    expansion = @expand("{mark}")
    classes = UnicodeData.combining_classes(expansion)
    for index, char in expansion.char_list() {
      if classes[index] != class { floating.add(char) }
    }
  }

  floating
}

// Moves the floating characters behind their letter's other marks, in one order. The iota below
// stays last.
fn Lookalikes.settle(self, take text: Text) -> Text {
  if @floating.is_empty() or not text.char_list().any(char => @floating.has(char)) { return text }

  classes = UnicodeData.combining_classes(text)
  var placed = List<((Int, Int, Int), Char)>(), letter = 0
  for index, char in text.char_list() {
    floats = @floating.has(char)
    if classes[index] == 0 and not floats { letter += 1 }
    place = if char == iota_below {
      (letter, 2, 0)
    } else if floats {
      (letter, 1, Int(char))
    } else {
      (letter, 0, Int(classes[index]))
    }

    placed.push((place, char))
  }

  placed.sorted_by(((place, _)) => place).map(((_, char)) => "{char}").join("")
}
