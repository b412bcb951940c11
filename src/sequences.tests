test "both sides of a pair are spelled one way, whichever comes first" {
  rewriter = Rewriter.of([each(("rn", "nn"), ("nn", "rn"))])
  expect rewriter.rewrite(each("arna", "anna")) == "anna"
  expect rewriter.rewrite("rain") == "rain"
}

test "a replacement can complete another sequence" {
  expect Rewriter.of([("ab", "b")]).rewrite("xaaaby") == "xby"
}

test "pairs that go round in a circle settle" {
  rewriter = Rewriter.of([("ab", "cd"), ("cd", "ef"), ("ef", "ab")])
  expect rewriter.rewrite("abcdef") == "ababab"
}

test "a sequence isn't hidden by another that overlaps it" {
  rewriter = Rewriter.of([("xy", "ab"), ("yz", "cd")])
  expect rewriter.is_complete and rewriter.rewrite("xyz") == rewriter.rewrite("xcd")
}

test "pairs that imply endlessly many rules are reported, and still used" {
  rewriter = Rewriter.of([("aba", "bab")])
  expect not rewriter.is_complete and rewriter.rewrite("bab") == "aba"
}

type Letter = a | b | c
type Sequence = List<Letter> where 1 <= it.size <= 3
type Pairs = List<(Sequence, Sequence)> where it.size <= 3

fn spell(letters: [Letter]) -> Text { letters.map(letter => letter.name).join("") }

test "swapping one side of a pair for the other never changes the result" (
  pairs: Pairs,
  before: List<Letter>,
  after: List<Letter>,
) {
  rewriter = Rewriter.of(pairs.map(((one, other)) => (spell(one), spell(other))))
  if not rewriter.is_complete { return }
  for (one, other) in pairs {
    expect rewriter.rewrite(spell(before + one + after))
      == rewriter.rewrite(spell(before + other + after))
  }
}
