fn Lookalikes.confuses(self, one: Str, other: Str) -> Bool { @skeleton(one) == @skeleton(other) }

test "with no table, only folding applies" {
  lookalikes = Lookalikes.of([])
  expect lookalikes.confuses("Ａnn", "ann")
  expect not lookalikes.confuses("josé", "jose")
}

test "lookalikes go both ways, and carry over" {
  lookalikes = Lookalikes.of([each(("1", "l"), ("l", "1")), each(("1", "|"), ("|", "1"))])
  expect lookalikes.confuses("bi||", "bil1")
}

test "a character matches a sequence wherever the sequence starts" {
  expect Lookalikes.of([("vv", "w")]).confuses("vw", each("wv", "vvv"))
}

test "a character can match two sequences" {
  expect Lookalikes.of([("m", "rn"), ("m", "nn")]).confuses("amy", each("arny", "anny"))
}

test "a letter can match itself with an accent, however that's spelled" {
  lookalikes = Lookalikes.of([(each("é", "e\u{301}"), "e")])
  expect lookalikes.confuses("jose", each("josé", "JOSE\u{301}"))
}

test "a line about a capital holds in any case" {
  lookalikes = Lookalikes.of([("I", "l"), ("\u{412}", "B")])
  expect lookalikes.confuses("bill", each("BiII", "BILL", "\u{412}ill", "\u{432}ill"))
}

test "a character that changes its look when folded doesn't join two letters" {
  lookalikes = Lookalikes.of([("\u{39d}", "N"), ("\u{3bd}", "v"), ("ſ", "f")])
  expect lookalikes.skeleton("\u{39d}\u{3bd}ſ") == "nvf"
  expect lookalikes.skeleton("nvfs") == "nvfs"
}

test "a letter that's listed in both cases still matches across them" {
  // Greek's pi and Cyrillic's pe.
  lookalikes = Lookalikes.of([("\u{3a0}", "\u{41f}"), ("\u{3c0}", "\u{43f}")])
  expect lookalikes.confuses("\u{3a0}", "\u{43f}")
}

test "accents are put back in order after an expansion" {
  expect Lookalikes.of([("ɓ", "b\u{314}")]).confuses("ɓ\u{323}", "b\u{323}\u{314}")
}
