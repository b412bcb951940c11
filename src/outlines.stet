// Finds the few stretches of a name that could hold a word, so that the rest needn't be searched.
//
// A comparison form's *outline* is the characters in it that nothing around them can replace or
// move. That leaves out the marks, and any character of the table's sequences. Equal forms have
// equal outlines, and a run's outline, unlike its form, is just those of its characters in a row.
import ./folding
import ./forms { Forms }
import ./matches { Span }

pub fn of_folded(folded: Str) -> Text { folding.without_sorted_marks(folded) }

// The words' outlines, in a trie whose nodes are numbered from the root.
pub type Trie { children: Map<(Size, Char), Size> = Map(), complete: Set<Size> = Set() }

const root = 0

pub fn Trie.new() -> Trie { Trie {} }

pub fn Trie.add(edit self, outline: Str) {
  var node: Size = root
  for char in outline.chars {
    unused = @children.size + 1
    node = @children.get_or_insert((node, char), unused)
  }

  @complete.add(node)
}

pub fn Trie.add_each(edit self, outlines: Forms<Text>) {
  @add(outlines.folded)
  @add(outlines.fine)
  @add(outlines.coarse)
}

// `pieces` has the outlines of each of a name's characters. Every run that has a word's outline
// lies within one of the stretches, which are in order and don't overlap.
pub fn Trie.stretches(self, pieces: [Forms<Str>]) -> List<Span> {
  // A run's outline is made of its pieces' outlines in one form.
  rows = [
    pieces.map(piece => piece.folded[..]),
    pieces.map(piece => piece.fine[..]),
    pieces.map(piece => piece.coarse[..]),
  ]

  var stretches = List<Span>()
  for start in 0..pieces.size {
    var end = start
    for row in rows { end = max(end, start + @longest_word(row[start..])) }
    if end == start { continue }

    if edit stretches.last() is some(last) and start < last.end {
      last.end = max(last.end, end)
    } else {
      stretches.push(Span { start, end })
    }
  }

  stretches
}

// Returns the most pieces from the first that make a word's outline, or else 0.
fn Trie.longest_word(self, pieces: [Str]) -> Size {
  var node: Size = root, longest: Size = 0
  for index, piece in pieces {
    for char in piece.chars { node = @children.get((node, char)) else return longest }
    if @complete.has(node) { longest = index + 1 }
  }

  longest
}
