test "ordinary names have no flaws" {
  expect find(each("ann_1", "José", "Дмитрий", "山田太郎", "김민수", "محمد", "🦊")) == []
}

test "invisible characters are found, whatever their category" {
  controls = "\t\0\u{1b}\u{ad}\u{200b}\u{200d}\u{202e}\u{feff}\u{e0041}"
  blanks = " \u{a0}\u{34f}\u{115f}\u{2028}\u{2800}\u{3164}\u{fe0f}"
  hidden = each((controls + blanks).char_list())
  expect find("é{hidden}b") == [Flaw { index: 1, kind: :invisible }]
}

test "unassigned, private and damaged characters are unknown" {
  expect find(each("\u{ffff}", "\u{e000}", "\u{fffd}")) == [Flaw { index: 0, kind: :unknown }]
}

test "languages that put several marks on a letter are let through" {
  expect find(each("Nguyễn", "ᾅδης", "น้ำผึ้ง", "फ़ूँक", "སྒྲོལ", "မြို့", "שָּׁלוֹם")) == []
}

test "each accent after the second is pointed out, counting those built into the letter" {
  expect find("x\u{301}\u{302}y\u{301}\u{302}") == []
  expect find("x\u{301}\u{302}\u{303}\u{304}")
    == [Flaw { index: 3, kind: :stacked_accent }, Flaw { index: 4, kind: :stacked_accent }]
  expect find("ễ\u{301}") == [Flaw { index: 1, kind: :stacked_accent }]
}

test "a script's own marks stop at four" {
  expect find("ก\u{e34}\u{e35}\u{e48}\u{e49}\u{e4a}") == [Flaw { index: 5, kind: :stacked_accent }]
}

test "an accent can't be drawn over itself" {
  expect find("é\u{301}") == [Flaw { index: 1, kind: :repeated_accent }]
}

test "an accent needs a letter" {
  expect find("\u{301}a") == [Flaw { index: 0, kind: :stray_accent }]
}

test "an invisible character neither splits a stack nor carries an accent" {
  expect find("é\u{34f}\u{301}").map(flaw => flaw.kind) == [:invisible, :repeated_accent]
  expect find("\u{3164}\u{301}").map(flaw => flaw.kind) == [:invisible, :stray_accent]
}
