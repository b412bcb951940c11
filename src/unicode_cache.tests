fn all_answers(text: Str) -> Text {
  forms = (UnicodeData.compose(text), UnicodeData.decompose(text), UnicodeData.simplify(text))
  kinds =
    (UnicodeData.categories(text), UnicodeData.combining_classes(text).map(class => Int(class)))
  "{forms} {kinds} {UnicodeData.describe(text).map(character => character.name else "")}"
}

test "the cache gives Python's answers, the first time and the next" {
  texts: List<Text> = ["é", "e\u{301}", "Ａ", "", "é", "e\u{301}", "Ａ", "Дмитрий", "Дмитрий"]
  expected = texts.map(text => all_answers(text))
  with UnicodeData = UnicodeCache() { expect texts.map(text => all_answers(text)) == expected }
}

test "so it does for texts that share characters, and once it has had to forget some" {
  many = List
    .filled_by(max_answers, at => Char.of(u32(0x20000 + at)))
    .filter_map(char => "{try char}")
    .join("")
  texts: List<Text> = ["ệaệ", "aＡệ\u{301}a", "é{many}", "ệéａ"]
  expected = texts.map(text => all_answers(text))
  with UnicodeData = UnicodeCache() { expect texts.map(text => all_answers(text)) == expected }
}
