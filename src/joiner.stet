// Builds a Reducer, by joining pairs of texts so that each pair has one skeleton.
import ./floating_marks { FloatingMarks }
import ./folding
import ./listing { Listing, sides }
import ./reducer { Reducer }
import ./replacements { Replacements }
import ./sequences { Rewriter }

pub type Joiner {
  // This is only right for the sorted order, so `finish` is the one way to get at it.
  reducer: Reducer,

  // The pairs that can't be joined by replacing one character.
  sequence_pairs: List<(Text, Text)> = [],
}

pub fn Joiner.of(listing: Listing) -> Joiner {
  replacements = Replacements(listing.kept_chars())
  floating = FloatingMarks.of(replacements)
  var joiner = Joiner { reducer: Reducer { replacements, sequences: Rewriter.of([]), floating } }
  joiner.join(listing.pairs)

  // A listed character still matches what it folds to, unless that would join different ASCII
  // texts.
  simpler_pairs = listing.simpler_pairs()
  ascii = joiner.ascii_skeletons(listing.entries + sides(simpler_pairs))
  joiner.join_keeping_apart(simpler_pairs, ascii)
  joiner
}

// Looking alike goes both ways and carries over, so neither side of a pair is special.
pub fn Joiner.join(edit self, pairs: [(Text, Text)]) {
  for (one, other) in pairs {
    if not @reducer.replacements.join(one, other) { @sequence_pairs.push((one, other)) }
  }

  @reducer.floating = FloatingMarks.of(@reducer.replacements)
  @reducer.sequences = Rewriter.of(@pairs_to_rewrite())
}

pub fn Joiner.are_joined(self, one: Str, other: Str) -> Bool {
  @reducer.sorted_skeleton(one) == @reducer.sorted_skeleton(other)
}

// An entry such as "ă‗" has two orders itself, and has to be found in either.
pub fn Joiner.finish(take self, listing: Listing) -> Reducer {
  orders = listing.entries
    .map(entry => @reducer.draft(@reducer.fold(entry)))
    .map(draft => (@reducer.fold_iota(draft.sorted), draft.in_place))
    .filter(((sorted, in_place)) => sorted != in_place)
  if orders.is_empty() { return @reducer }

  sequences = Rewriter.of(@pairs_to_rewrite() + orders)
  Reducer { ..@reducer, sequences }
}

fn Joiner.pairs_to_rewrite(self) -> List<(Text, Text)> {
  @sequence_pairs.map(
    ((one, other)) => (@reducer.before_rewriting(one), @reducer.before_rewriting(other))
  )
}

// Joins the pairs in order, but for those that would make two more of the ASCII texts look alike.
// Few do, so they're found by halving.
fn Joiner.join_keeping_apart(edit self, pairs: [(Text, Text)], ascii: [Text]) {
  wanted = pairs.filter(((one, other)) => @is_worth_joining(one, other))
  if wanted.is_empty() { return }

  var joined = copy self
  joined.join(wanted)
  if joined.count_skeletons(ascii) >= @count_skeletons(ascii) {
    self = joined
  } else if wanted.size > 1 {
    @join_keeping_apart(wanted[..wanted.size / 2], ascii)
    @join_keeping_apart(wanted[wanted.size / 2..], ascii)
  }
}

// False if the two look alike already, or if each looks like something in ASCII.
fn Joiner.is_worth_joining(self, one: Str, other: Str) -> Bool {
  (a, b) = (@reducer.sorted_skeleton(one), @reducer.sorted_skeleton(other))
  a != b and not (a.bytes.is_ascii() and b.bytes.is_ascii())
}

// Returns the ASCII skeletons of the entries, and of what they fold to.
fn Joiner.ascii_skeletons(self, entries: [Text]) -> List<Text> {
  var spellings = Set.of(entries)
  spellings.extend(spellings.map(entry => folding.fold(entry)))
  skeletons = Set.of(spellings.map(spelling => @reducer.sorted_skeleton(spelling)))
  skeletons.keys().filter(skeleton => skeleton.bytes.is_ascii())
}

fn Joiner.count_skeletons(self, texts: [Text]) -> Size {
  Set.of(texts.map(text => @reducer.sorted_skeleton(text))).size
}
