import random
import ./helpers

fn Lookalikes.skeleton(self, text: Str) -> Text { @forms(text).fine.sorted }

// None of the answers here depends on the order that the marks are left in.
fn Lookalikes.confuses(self, one: Str, other: Str) -> Bool {
  (first, second) = (@forms(one).fine, @forms(other).fine)
  expect first.is_like(second) == (first.sorted == second.sorted)
  first.is_like(second)
}

test "with no table, only folding applies" {
  lookalikes = Lookalikes.of([])
  expect lookalikes.confuses("Ａnn", "ann")
  expect not lookalikes.confuses("josé", "jose")
}

test "lookalikes go both ways, and carry over" {
  lookalikes = Lookalikes.of([each(("1", "l"), ("l", "1")), each(("1", "|"), ("|", "1"))])
  expect lookalikes.confuses("bi||", "bil1")
}

test "a character matches a sequence wherever the sequence starts" {
  expect Lookalikes.of([("vv", "w")]).confuses("vw", each("wv", "vvv"))
}

test "a character can match two sequences" {
  expect Lookalikes.of([("m", "rn"), ("m", "nn")]).confuses("amy", each("arny", "anny"))
}

test "a letter can match itself with an accent, however that's spelled" {
  lookalikes = Lookalikes.of([(each("é", "e\u{301}"), "e")])
  expect lookalikes.confuses("jose", each("josé", "JOSE\u{301}"))
}

test "a line about a capital holds in any case" {
  lookalikes = Lookalikes.of([("I", "l"), ("\u{412}", "B")])
  expect lookalikes.confuses("bill", each("BiII", "BILL", "\u{412}ill", "\u{432}ill"))
}

test "a character that changes its look when folded doesn't join two letters" {
  lookalikes = Lookalikes.of([("\u{39d}", "N"), ("\u{3bd}", "v"), ("ſ", "f")])
  expect lookalikes.skeleton("\u{39d}\u{3bd}ſ") == "nvf"
  expect lookalikes.skeleton("nvfs") == "nvfs"
}

test "a Greek letter doesn't join two ASCII ones through its accented form" {
  lines = each(
    "u ύ υ\nY Υ",  // The accented letter comes before the bare one.
    "u ύ\nY Ύ",    // The bare ones aren't listed.
  )
  lookalikes = helpers.table_of(lines)
  expect lookalikes.confuses("Ruan", "Rύan")
  expect not lookalikes.confuses("Ruan", "Ryan")
}

test "a long s in a sequence doesn't make s look like f" {
  lookalikes = Lookalikes.of([("ſt", "ft")])
  expect lookalikes.confuses("liſt", "lift") and not lookalikes.confuses("list", "lift")
}

test "a line about the micro sign covers mu, wherever the line about the capital is" {
  (micro, capital) = ("u \u{b5}", "M \u{39c}")
  lookalikes = helpers.table_of(each("{micro}\n{capital}", "{capital}\n{micro}"))
  expect lookalikes.confuses("user", "\u{3bc}ser") and lookalikes.confuses("Max", "\u{39c}ax")
}

test "a letter that's listed in both cases still matches across them" {
  // Greek's pi and Cyrillic's pe.
  lookalikes = Lookalikes.of([("\u{3a0}", "\u{41f}"), ("\u{3c0}", "\u{43f}")])
  expect lookalikes.confuses("\u{3a0}", "\u{43f}")
}

test "two cases that each look like a sequence join those, unless both are ASCII" {
  expect Lookalikes.of([("Ы", "ьі"), ("ы", "ъі")]).confuses("ьі", each("ы", "ъі"))
  expect not Lookalikes.of([("Ы", "bl"), ("ы", "bi")]).confuses("bl", "bi")
}

test "accents are put back in order after an expansion" {
  expect Lookalikes.of([("ɓ", "b\u{314}")]).confuses("ɓ\u{323}", "b\u{323}\u{314}")
}

test "every pair in the sample table holds, beside letters that could run into it" {
  pairs = helpers.sample_pairs()
  lookalikes = Lookalikes.of(pairs)
  expect lookalikes.is_complete()
  for (one, other) in pairs {
    for (before, after) in [("", ""), ("r", "n"), ("v", "v"), ("c", "l"), ("i", "\u{307}")] {
      expect lookalikes.confuses("{before}{one}{after}", "{before}{other}{after}")
    }
  }
}

test "the sample table keeps the other ASCII letters and digits apart" {
  expect Lookalikes.of(helpers.sample_pairs()).skeleton("abcdefghijklmnopqrstuvwxyz0123456789")
    == "abcc1efgh1jk1rnn0pqrstuvvvxyz0123456789"
}

table Glyph  | text: Str {
  n          | "n"
  capital_n  | "N"
  v          | "v"
  f          | "f"
  nu         | "\u{3bd}"
  capital_nu | "\u{39d}"
  long_s     | "ſ"
  ligature   | "ﬀ"
  n_tilde    | "ñ"
}

type Entry = List<Glyph> where 1 <= it.size <= 2
type Pairs = List<(Entry, Entry)> where it.size <= 4

fn spell(glyphs: [Glyph]) -> Text { glyphs.map(glyph => glyph.text).join("") }

test "in any table, swapping one side of a pair for the other keeps the skeleton" (
  pairs: Pairs,
  before: Entry,
  after: Entry,
) {
  spelled = pairs.map(((one, other)) => (spell(one), spell(other)))
  lookalikes = Lookalikes.of(spelled + [("xy", "pq"), ("d", "cl")])

  // Pairs that overlap no other hold even in a table that's incomplete.
  expect lookalikes.confuses(
    "{spell(before)}xyd{spell(after)}",
    "{spell(before)}pqcl{spell(after)}",
  )

  if not lookalikes.fine.is_complete() { return }
  for (one, other) in pairs {
    expect lookalikes.confuses(spell(before + one + after), spell(before + other + after))
  }
}

// The test above asks little of an incomplete table, so these two check that few are.
test "the sample table stays complete with the usual lines added" {
  usual = [
    "m nn", "h ln", "k lc", "g cj", "a ci", "u ii", "b lo", "é e", "_ __", "ß B", "ы bl", "ю lo",
    "æ ae",
  ]
  extra = usual[..each(1..=usual.size)]
  expect helpers.sample_with(extra.join("\n")).is_complete()
}

test "four in five tables of the drawn kind are complete, though their few letters overlap so much" {
  set_time_limit(120s)
  var rng = random.new(1), complete = 0
  for _ in 0..200 {
    entries = List.filled_by(
      8,
      _ => spell(List.filled_by(1 + rng.below(2), _ => Glyph.all[rng.below(Glyph.all.size)])),
    )
    pairs = entries.chunks(2).map(pair => (pair[0], pair[1])).first_items(1 + rng.below(4))
    if Lookalikes.of(pairs).is_complete() { complete += 1 }
  }

  expect complete >= 160
}

// Normalization puts marks in order of their classes, and these are in six.
table Mark   | text: Str {
  acute      | "\u{301}"
  circumflex | "\u{302}"
  dot_below  | "\u{323}"
  fatha      | "\u{64e}"
  nukta      | "\u{93c}"
  iota_below | "\u{345}"
  apostrophe | "'"
  iota       | "ι"
}

type MarkPairs = List<(Mark, Mark)> where it.size <= 3
type Marks = List<Mark> where it.size <= 2

fn spell_marks(marks: [Mark]) -> Text { marks.map(mark => mark.text).join("") }

test "swapping one mark for another keeps the skeleton, whatever other marks the letter has" (
  pairs: MarkPairs,
  before: Marks,
  after: Marks,
) {
  lookalikes = Lookalikes.of(pairs.map(((one, other)) => ("{one.text}", "{other.text}")))
  expect lookalikes.is_complete()
  for (one, other) in pairs {
    expect lookalikes.confuses(
      "a{spell_marks(before + [one] + after)}n",
      "a{spell_marks(before + [other] + after)}n",
    )
  }
}

test "a lookalike accent doesn't escape by being sorted past another" {
  lookalikes = Lookalikes.of([("\u{301}", "\u{64e}")])
  expect lookalikes.confuses("Tuấn", "Tuâ\u{64e}n")

  // It stays on its own letter, and the order of other accents still counts.
  expect not lookalikes.confuses("Tuấn", each("Túân", "Tuâń", "Tuân"))
  expect not lookalikes.confuses("áa\u{302}\u{303}", "áa\u{303}\u{302}")
}

test "an iota below doesn't come between a letter and a lookalike of its accent" {
  quote = each("'", "\u{2019}")
  expect Lookalikes.of([("\u{313}", quote)]).confuses("ᾀ", each("ᾳ{quote}", "α{quote}ι"))
}

test "an iota below still folds to the letter" {
  expect Lookalikes.of([(each("ι", "\u{37a}"), "i")]).confuses("αi", each("ᾳ", "αι"))
}

test "accents that are sorted alike keep their order" {
  expect not Lookalikes.of([("\u{301}", "\u{300}")]).confuses("a\u{302}\u{301}", "a\u{301}\u{302}")
}

// Letters that folding changes or leads to. Each has a stand-in that has no case or style.
table Foreign     | text: Str | stand_in: Str {
  upsilon         | "υ"       | "一"
  capital_upsilon | "Υ"       | "二"
  mu              | "\u{3bc}" | "三"
  capital_mu      | "\u{39c}" | "四"
  micro           | "\u{b5}"  | "五"
  long_s          | "ſ"       | "六"
}

const ascii_letters: List<Text> = ["f", "m", "s", "u", "y"]

// Each line has an ASCII letter and some foreign entries, in any order.
fn draw_lines(edit rng: random.Rng) -> List<List<Text>> {
  List.filled_by(2 + rng.below(2), _ => {
    var line = List.filled_by(1 + rng.below(2), _ => draw_foreign(edit rng))
    line.push(ascii_letters[rng.below(ascii_letters.size)])
    rng.shuffle(edit line)
    line
  })
}

fn draw_foreign(edit rng: random.Rng) -> Text {
  (first, second) = (Foreign.all[rng.below(6)].text, Foreign.all[rng.below(6)].text)
  match rng.below(6) {
    0 => "{first}{second}"
    1 | 2 => "{first}\u{301}"
    else => "{first}"
  }
}

fn lookalikes_for(lines: [List<Text>]) -> Lookalikes {
  helpers.table_of(lines.map(line => line.join(" ")).join("\n"))
}

fn with_stand_ins(entry: Str) -> Text {
  var text: Text = entry
  for letter in Foreign.all { text = text.replace(letter.text, letter.stand_in) }
  text
}

// Gives each word the position of the first one that it looks like.
fn Lookalikes.groups(self, words: [Text]) -> List<Size?> {
  skeletons = words.map(word => @skeleton(word))
  skeletons.map(skeleton => skeletons.find(skeleton))
}

test "only the lines join ASCII letters, and never a foreign letter's case or style" {
  set_time_limit(120s)
  var rng = random.new(1), compared = 0
  for _ in 0..400 {
    lines = draw_lines(edit rng)
    lookalikes = lookalikes_for(lines)
    caseless = lookalikes_for(lines.map(line => line.map(entry => with_stand_ins(entry))))
    if not lookalikes.fine.is_complete() or not caseless.fine.is_complete() { continue }
    expect (lines, lookalikes.groups(ascii_letters)) == (lines, caseless.groups(ascii_letters))
    compared += 1
  }

  expect compared >= 360
}

test "the order of a table's lines, and of their entries, changes nothing" {
  set_time_limit(120s)
  letters = ascii_letters + Foreign.all.map(letter => "{letter.text}")
  words = letters + letters.map(letter => "{letter}\u{301}")
  var rng = random.new(2), compared = 0
  for _ in 0..200 {
    lines = draw_lines(edit rng)
    lookalikes = lookalikes_for(lines)
    reversed = lookalikes_for(lines.reversed().map(line => line.reversed()))
    if not lookalikes.fine.is_complete() or not reversed.fine.is_complete() { continue }
    expect (lines, lookalikes.groups(words)) == (lines, reversed.groups(words))
    compared += 1
  }

  expect compared >= 180
}
