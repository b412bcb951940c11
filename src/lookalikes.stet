// Reduces text to its skeleton, which is the same for all texts that a table says look alike.
import ./folding
import ./sequences { Rewriter }
import ./unicode_data { UnicodeData }

pub type Lookalikes {
  // Characters outside ASCII that the table lists by themselves. They're looked up before they're
  // folded, since folding can change their look: "ſ" is drawn like "f", but folds to "s".
  listed: Set<Char> = Set(),

  // What each character is replaced by, which may be replaced in turn. There are no cycles.
  expansions: Map<Char, Text> = Map(),

  // The pairs that can't be settled by replacing one character.
  sequences: Rewriter,
}

// Looking alike goes both ways and carries over, so neither side of a pair is special.
pub fn Lookalikes.of(pairs: [(Text, Text)]) -> Lookalikes {
  var lookalikes = Lookalikes { listed: listed_chars(pairs), sequences: Rewriter.of([]) }
  for (one, other) in pairs { lookalikes.join_by_expansion(one, other) }

  // A listed character still matches its plain spelling, unless the table has tied the two to
  // different ASCII letters. Greek's nu looks like "N" or "v" by its case, but "n" isn't "v".
  for char in lookalikes.listed.keys() {
    spellings = ["{char}", UnicodeData.simplify("{char}")[0]]
    if not spellings.all(spelling => lookalikes.expand(spelling).bytes.is_ascii()) {
      lookalikes.join_by_expansion(spellings[0], spellings[1])
    }
  }

  expanded = pairs.map(((one, other)) => (lookalikes.expand(one), lookalikes.expand(other)))
  Lookalikes { ..lookalikes, sequences: Rewriter.of(expanded) }
}

pub fn Lookalikes.skeleton(self, text: Str) -> Text { @sequences.rewrite(@expand(text)) }

// False if the table's sequences overlap so much that some lookalikes may be missed.
pub fn Lookalikes.is_complete(self) -> Bool { @sequences.is_complete }

fn listed_chars(pairs: [(Text, Text)]) -> Set<Char> {
  entries = pairs.map(pair => pair.0) + pairs.map(pair => pair.1)
  chars = entries.filter_map(entry => only_char(UnicodeData.decompose(entry)))
  Set.of(chars.filter(char => char.utf8_size() > 1))
}

fn only_char(text: Str) -> Char? {
  [char] = text.char_list() else return none
  char
}

// If one side is a single character, has it stand for the other. Replacing "w" by "vv" gives "vw"
// and "wv" one skeleton, which replacing "vv" by "w" wouldn't.
fn Lookalikes.join_by_expansion(edit self, one: Str, other: Str) {
  // The higher side is tried first, so that skeletons are ASCII where they can be.
  (a, b) = (@expand(one), @expand(other))
  (low, high) = if a < b { (a, b) } else { (b, a) }
  if only_char(high) is some(char) and not low.contains(high) {
    @expansions[char] = low
  } else if only_char(low) is some(char) and not high.contains(low) {
    @expansions[char] = high
  }
}

fn Lookalikes.expand(self, text: Str) -> Text {
  var done = "", pending = folding.fold_except(text, @listed).char_list().reversed()
  while pending.pop() is some(char) {
    match @expansions.get(char) {
      some(expansion) => pending.append(expansion.char_list().reversed())
      none => done.push_char(char)
    }
  }

  UnicodeData.decompose(done)  // An expansion may have put accents out of order.
}
