test "ordinary names have no flaws" {
  expect find(each("ann_1", "José", "Дмитрий", "山田太郎", "김민수", "محمد", "🦊")) == []
}

test "invisible characters are found, whatever their category" {
  controls = "\t\0\u{1b}\u{ad}\u{200b}\u{200d}\u{202e}\u{feff}\u{e0041}"
  blanks = " \u{a0}\u{34f}\u{115f}\u{2028}\u{2800}\u{3164}\u{fe0f}"
  hidden = each((controls + blanks).char_list())
  expect find("é{hidden}b") == [Flaw { index: 1, kind: :invisible }]
}

test "unassigned, private and damaged characters are unknown" {
  expect find(each("\u{ffff}", "\u{e000}", "\u{fffd}")) == [Flaw { index: 0, kind: :unknown }]
}
