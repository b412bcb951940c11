import ./helpers

fn left_of(text: Str, reading: Reading, pairs: [(Text, Text)]) -> Text {
  lookalikes = Lookalikes.of(pairs)
  Separators.of(lookalikes).strip(text, lookalikes).get(reading).join("")
}

fn stripped(text: Str, pairs: [(Text, Text)]) -> Text { left_of(text, :without_marks, pairs) }

fn stripped_in_any_style(text: Str, pairs: [(Text, Text)]) -> Text {
  left_of(text, :without_marks_in_any_style, pairs)
}

test "ASCII punctuation and symbols are separators, unless they pass for a letter or a digit" {
  symbols = "!\"#$%&'()*+,-./:;<=>?@[\\]^_`\{|}~"
  expect stripped("a{symbols}Z09", []) == "aZ09"
  expect stripped(symbols, [("l", "|"), ("5", "$"), ("o", "()")]) == "$|"
}

test "so is whatever clashes with one, by the table or by its style" {
  expect stripped("a\u{2013}b\u{ff3f}c\u{2019}", helpers.sample_pairs()) == "abc"
  expect stripped("\u{2013}·…´", []) == "\u{2013}·…´"
  expect stripped("\u{ff5c}", helpers.sample_pairs()) == "\u{ff5c}"  // A wide "|".
}

test "the marks that count toward a stack go, even from a ready-made character" {
  expect stripped("Ện\u{308}й1\u{20e3}ᾳ≠", []) == "Enи1α"
  expect stripped("का\u{902}", []) == "का"
}

test "a syllable doesn't lose a part that would be a separator by itself" {
  expect stripped("그\u{1173}", [("-", "\u{1173}")]) == "그"
}

test "the marks in normal form KD go too, and other styles stay" {
  expect stripped_in_any_style("e´ﾄﾞǆ㌦ำ΅", []) == "eﾄdzトルา"
  expect stripped_in_any_style("Ａẛ가…·É", []) == "Ａſ가…·E"
}

test "a character that clashes with an ASCII letter or digit keeps those" {
  expect stripped_in_any_style("˛ͺǆ´", [("i", "˛"), ("1", "ι"), ("dz", "ǆ"), ("ж", "´")]) == "˛ͺdz"
}
