test "case, style and invisible characters are folded away" {
  expect fold(each("FINN", "ﬁnn", "Ｆｉｎｎ", "𝐅𝐢𝐧𝐧", "fi\u{200b}nn", " fi nn")) == "finn"
  expect fold("STRAẞE") == "strasse"
}

test "accents are kept, in one order" {
  expect fold(each("Ệ", "e\u{302}\u{323}", "ê\u{34f}\u{323}")) == "e\u{323}\u{302}"
}

test "folding stops at a kept character, even one that it reaches on the way" {
  // These are Greek's capital nu, and the same in bold.
  expect fold_except("A\u{39d}\u{1d6b4}", Set.of(['\u{39d}'])) == "a\u{39d}\u{39d}"
}
