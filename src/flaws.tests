test "ordinary names have no flaws" {
  expect find(each("ann_1", "José", "Дмитрий", "山田太郎", "김민수", "محمد", "🦊")) == []
}

test "invisible characters are found, whatever their category" {
  controls = "\t\0\u{1b}\u{ad}\u{200b}\u{200d}\u{202e}\u{feff}\u{e0041}"
  blanks = " \u{a0}\u{34f}\u{115f}\u{2028}\u{2800}\u{3164}\u{fe0f}"
  hidden = each((controls + blanks).char_list())
  expect find("é{hidden}b") == [Flaw { index: 1, kind: :invisible }]
}

test "the blank hieroglyphs are invisible, once Python knows them as letters" {
  blank = Character {
    char: each('\u{13441}', '\u{13442}'),
    category: "Lo",
    bidi_class: "L",
    name: none,
    marks: [],
  }

  expect find_among([blank]) == [Flaw { index: 0, kind: :invisible }]
}

test "unassigned, private and damaged characters are unknown" {
  expect find(each("\u{ffff}", "\u{e000}", "\u{fffd}")) == [Flaw { index: 0, kind: :unknown }]
}

test "languages that put several marks on a letter are let through" {
  expect find(each("Nguyễn", "ᾅδης", "น้ำผึ้ง", "फ़ूँक", "སྒྲོལ", "မြို့", "שָּׁלוֹם")) == []
}

test "each accent after the second is pointed out, counting those built into the letter" {
  expect find("x\u{301}\u{302}y\u{301}\u{302}") == []
  expect find("x\u{301}\u{302}\u{303}\u{304}")
    == [Flaw { index: 3, kind: :stacked_accent }, Flaw { index: 4, kind: :stacked_accent }]
  expect find("ễ\u{301}") == [Flaw { index: 1, kind: :stacked_accent }]
}

test "a script's own marks stop at four" {
  expect find("ก\u{e34}\u{e35}\u{e48}\u{e49}\u{e4a}") == [Flaw { index: 5, kind: :stacked_accent }]
}

test "an accent can't be drawn over itself" {
  expect find("é\u{301}") == [Flaw { index: 1, kind: :repeated_accent }]
}

test "an accent needs a letter" {
  expect find("\u{301}a") == [Flaw { index: 0, kind: :stray_accent }]
}

test "an invisible character neither splits a stack nor carries an accent" {
  expect find("é\u{34f}\u{301}").map(flaw => flaw.kind) == [:invisible, :repeated_accent]
  expect find("\u{3164}\u{301}").map(flaw => flaw.kind) == [:invisible, :stray_accent]
}

fn out_of_order(name: Str) -> List<Size> {
  find(name).filter(flaw => flaw.kind is :out_of_order).map(flaw => flaw.index)
}

test "the first character that runs either way sets the direction" {
  letter = each("\u{5d3}", "\u{645}")  // Hebrew's class is R, and Arabic's is AL.
  expect out_of_order("_1x{letter}2{letter}y") == [3, 5]
  expect out_of_order("_\u{661}\u{301}{letter}x2{letter}山") == [0, 1, 2, 4, 7]
  expect find("{letter}\u{5d3}\u{645}_1\u{661}") == []
}

test "a character with another flaw has no direction, and gets no second flaw" {
  expect find("\u{200e}\u{e000}\u{93e}\u{5d3}").map(flaw => flaw.kind)
    == [:invisible, :unknown, :stray_accent]
  expect find("1\u{200b}\u{5d3}\u{200e}x").map(flaw => flaw.kind)
    == [:out_of_order, :invisible, :invisible, :out_of_order]
}

// The tests below go by Stet's own Unicode data, so that Python isn't checked against itself.
fn chars_with(property: Str) -> List<Char> {
  bounds = unicode.property_ranges(property) else panic("no such property")
  var chars = List<Char>()
  for range in bounds.chunks(2) {
    for code in range[0]..=range[1] {
      if Char.of(u32(code)) is some(char) { chars.push(char) }
    }
  }

  chars
}

fn spell(chars: [Char]) -> Text { chars.map(char => "{char}").join("") }

// Stet's data may be newer than Python's.
fn known_to_python(chars: [Char]) -> List<Char> {
  categories = UnicodeData.categories(spell(chars))
  var known = List<Char>()
  for index, char in chars {
    if categories[index] != "Cn" { known.push(char) }
  }

  known
}

test "every character that isn't drawn is a flaw, wherever it stands" {
  property = each("Default_Ignorable_Code_Point", "White_Space", "Cc", "Cf", "Z")
  for hidden in known_to_python(chars_with(property)) {
    expect find("{hidden}a{hidden}b{hidden}")
      == [0, 2, 4].map(index => Flaw { index, kind: :invisible })
  }
}

test "every private or unassigned character is a flaw" {
  set_time_limit(120s)
  for chars in chars_with(each("Co", "Cn")).chunks(4096) {
    expect find(spell(chars)).size == chars.size
  }
}

test "every other letter, number, punctuation mark and symbol is let through" {
  set_time_limit(120s)
  chars = known_to_python(["L", "N", "P", "S"].flat_map(chars_with))
  expect chars.size > 140_000
  flawed = "\u{115f}\u{1160}\u{3164}\u{ffa0}\u{13441}\u{13442}\u{2800}\u{fffc}\u{fffd}\u{1d159}"

  // They run both ways, since they're all in one name.
  found = find(spell(chars)).filter(flaw => flaw.kind is not :out_of_order)
  expect found.map(flaw => chars[flaw.index]) == known_to_python(flawed.char_list())
}

fn has_flaw(spelling: Str) -> Bool { not find(unicode.nfc(spelling)).is_empty() }

test "every mark counts toward a stack" {
  marks = known_to_python(chars_with("Mn") + chars_with("Me"))
  expect marks.size > 1_900
  for mark in marks {
    expect has_flaw("{mark}x") and has_flaw("x{mark}{mark}")
    expect has_flaw("ก\u{e34}\u{e35}\u{e48}\u{e49}{mark}")

    // These are Unicode's blocks of accents.
    if Int(mark) is 0x300..=0x36f | 0x1ab0..=0x1aff | 0x1dc0..=0x1dff | 0x20d0..=0x20ff
        | 0xfe20..=0xfe2f {
      expect has_flaw("x\u{301}\u{302}{mark}")
    }
  }
}

test "every mark that takes room of its own is let through, but needs a letter" {
  marks = known_to_python(chars_with("Mc"))
  expect marks.size > 400
  for mark in marks { expect has_flaw("{mark}x") and not has_flaw("x{mark}") }
}

table Base | text: Str {
  x        | "x"
  e        | "e"
  alpha    | "α"
  thai     | "ก"
}

table Sign   | text: Str  | is_accent: Bool {
  acute      | "\u{301}"  | true
  circumflex | "\u{302}"  | true
  breathing  | "\u{314}"  | true
  iota_below | "\u{345}"  | true
  circle     | "\u{20dd}" | true
  thai_vowel | "\u{e34}"  | false
  thai_tone  | "\u{e48}"  | false
  dagesh     | "\u{5bc}"  | false
}

test "one more mark on any allowed stack is judged by counting them" {
  set_time_limit(120s)
  base = each(Base.all)
  var stacks: List<List<Sign>> = [[]]
  for _ in 0..5 {
    var allowed = List<List<Sign>>()
    for stack in stacks.flat_map(below => Sign.all.map(sign => below + [sign])) {
      name = unicode.nfc(base.text + stack.map(sign => sign.text).join(""))
      is_modest = stack.size <= 4
        and stack.count(sign => sign.is_accent) <= 2
        and Set.of(stack).size == stack.size
      is_ready_made = name.char_count() == 1
      expect find(name).is_empty() == (is_modest or is_ready_made)
      if is_modest or is_ready_made { allowed.push(stack) }
    }

    stacks = allowed
  }
}
