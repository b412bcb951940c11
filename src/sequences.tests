test "both sides of a pair are spelled one way, whichever comes first" {
  rewriter = Rewriter.of([each(("rn", "nn"), ("nn", "rn"))])
  expect rewriter.rewrite(each("arna", "anna")) == "anna"
  expect rewriter.rewrite("rain") == "rain"
}

test "a replacement can complete another sequence" {
  expect Rewriter.of([("ab", "b")]).rewrite("xaaaby") == "xby"
}

test "pairs that go round in a circle settle" {
  rewriter = Rewriter.of([("ab", "cd"), ("cd", "ef"), ("ef", "ab")])
  expect rewriter.rewrite("abcdef") == "ababab"
}

test "a sequence isn't hidden by another that overlaps it" {
  rewriter = Rewriter.of([("xy", "ab"), ("yz", "cd")])
  expect rewriter.is_complete and rewriter.rewrite("xyz") == rewriter.rewrite("xcd")
}

test "pairs that imply endlessly many rules are reported, and still used" {
  rewriter = Rewriter.of([("aba", "bab")])
  expect not rewriter.is_complete and rewriter.rewrite("bab") == "aba"
}

type Letter = a | b | c
type Sequence = List<Letter> where 1 <= it.size <= 3
type Pairs = List<(Sequence, Sequence)> where it.size <= 3

fn spell(letters: [Letter]) -> Text { letters.map(letter => letter.name).join("") }

test "swapping one side of a pair for the other never changes the result" (
  pairs: Pairs,
  before: List<Letter>,
  after: List<Letter>,
) {
  spelled = pairs.map(((one, other)) => (spell(one), spell(other)))
  rewriter = Rewriter.of(spelled + [("xy", "pq")])

  // A pair that overlaps no other holds even in a table that's incomplete.
  expect rewriter.rewrite("{spell(before)}xy{spell(after)}")
    == rewriter.rewrite("{spell(before)}pq{spell(after)}")

  if not rewriter.is_complete { return }
  for (one, other) in pairs {
    expect rewriter.rewrite(spell(before + one + after))
      == rewriter.rewrite(spell(before + other + after))
  }
}

fn words_of_size(size: Int) -> List<Text> {
  if size == 0 { return [""] }
  words_of_size(size - 1).flat_map(start => Letter.all.map(letter => start + letter.name))
}

// Every pair of different sequences of two letters.
fn short_pairs() -> List<(Text, Text)> {
  words = words_of_size(2)
  words.flat_map(one => words.filter(other => other < one).map(other => (one, other)))
}

// Returns all that any number of swaps can make of the word.
fn reachable(word: Str, pairs: [(Text, Text)]) -> List<Text> {
  var found: List<Text> = [word], done = 0
  while done < found.size {
    next = found[done]
    done += 1
    for (from, to) in pairs + pairs.map(((one, other)) => (other, one)) {
      for at in 0..next.size {
        rest = next[at..].strip_prefix(from) else continue
        found.push_unique("{next[..at]}{to}{rest}")
      }
    }
  }

  found
}

// Three letters overlap far more than a real table's do. No table is let off for being incomplete.
test "short words are rewritten alike just if swaps lead from one to the other" {
  set_time_limit(120s)
  pairs = short_pairs()
  first = 3 * each(0..12)
  for second in 0..=first by 2 {
    table = [pairs[first], pairs[second]]
    rewriter = Rewriter.of(table)
    for _, alike in words_of_size(4).group_by(word => rewriter.rewrite(word)) {
      expect reachable(alike[0], table).sorted() == alike
    }
  }
}

test "a single pair is only incomplete if it implies endlessly many rules" {
  // With the first, "bab" has to become "aab", "baab" has to become "aaab", and so on.
  expect short_pairs()
      .filter(pair => not Rewriter.of([pair]).is_complete)
      .map(((one, other)) => "{one} {other}")
    == ["bb ab", "bb ba", "cc ac", "cc bc", "cc ca", "cc cb"]
}
