// Finds the few stretches of a name that could hold a word, so that the rest needn't be searched.
//
// A comparison form's *outline* is the characters in it that nothing around them can replace or
// move. That leaves out the marks, and any character of the table's sequences. Equal forms have
// equal outlines, and a run's outline, unlike its form, is just those of its characters in a row.
import ./folding
import ./lookalikes { Lookalikes }
import ./matches { Span }

// Returns the outlines of a text's folded spelling, its skeleton and its coarse skeleton.
pub fn of(text: Str, lookalikes: Lookalikes) -> [Text; 3] {
  (fine, coarse) = lookalikes.outlines(text)
  [of_folded(folding.fold(text)), fine, coarse]
}

pub fn of_folded(folded: Str) -> Text { folding.without_sorted_marks(folded) }

// The words' outlines, in a trie whose nodes are numbered from the root.
pub type Trie { children: Map<(Size, Char), Size> = Map(), complete: Set<Size> = Set() }

const root = 0

pub fn Trie.new() -> Trie { Trie {} }

pub fn Trie.add(edit self, outline: Str) {
  var node: Size = root
  for char in outline.chars {
    unused = @children.size + 1
    node = @children.get_or_insert((node, char), unused)
  }

  @complete.add(node)
}

// `pieces` has the outlines of each of a name's characters. Every run that has a word's outline
// lies within one of the stretches, which are in order and don't overlap.
pub fn Trie.stretches(self, pieces: [[Text; 3]]) -> List<Span> {
  var stretches = List<Span>()
  for start in 0..pieces.size {
    var end = start
    for form in 0..3 { end = max(end, start + @longest_word(pieces[start..], form)) }
    if end == start { continue }

    if edit stretches.last() is some(last) and start < last.end {
      last.end = max(last.end, end)
    } else {
      stretches.push(Span { start, end })
    }
  }

  stretches
}

// Returns the most pieces from the first that make a word's outline in this form, or else 0.
fn Trie.longest_word(self, pieces: [[Text; 3]], form: Size) -> Size {
  var node: Size = root, longest: Size = 0
  for index, piece in pieces {
    for char in piece[form].chars { node = @children.get((node, char)) else return longest }
    if @complete.has(node) { longest = index + 1 }
  }

  longest
}
