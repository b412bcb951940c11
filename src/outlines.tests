import ./lookalikes { Lookalikes }

fn stretches_in(pieces: [Text], words: [Text]) -> Text {
  var trie = Trie()
  for word in words { trie.add(word) }
  trie.stretches(pieces.map(piece => Forms { folded: "?", fine: piece, coarse: "?" }))
    .map(span => "{span.start}..{span.end}")
    .join(" ")
}

test "only the stretches that spell a word are left, and those that overlap are joined" {
  expect stretches_in(["a", "x", "a", "b", "c", "x", "ab"], ["ab", "bc", "xy"]) == "2..5 6..7"
  expect stretches_in(["a", "bc", "d"], ["ab", "cd"]) == ""
}

test "a stretch takes in the pieces that have no outline" {
  expect stretches_in(["x", "", "a", "", "b", "", "x"], ["ab"]) == "1..6"
  expect stretches_in(["x", "", "", "x"], [""]) == "1..3"
}

test "an outline has no mark, and no character of a sequence" {
  lookalikes = Lookalikes.of([("m", "rn"), ("cl", "ci"), ("'", "\u{301}")])
  expect lookalikes.outlines("Míc'ệ") == Forms<Text> { folded: "mic'e", fine: "rne", coarse: "rne" }
}

test "an iota below is in an outline, since it folds to a letter" {
  lookalikes = Lookalikes.of([("i", "ι")])
  expect lookalikes.outlines("ᾴ") == Forms<Text> { folded: "αι", fine: "αi", coarse: "αi" }
}
