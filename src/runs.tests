import random
import ./helpers
import ./names { Name }
import ./unicode_cache { UnicodeCache }

with UnicodeData = UnicodeCache()

// Each of these, added to the sample table, makes a character's form depend on its neighbors.
const extra_lines: List<Text> = [
  "m nn\n_ __\né e",
  "' ´\nU+0323 U+064E",
  "ɓ bU+0314\nU+0313 '\nι' i",
  "B ß\nU+0345 U+0323\nrU+0301 nU+0323",
]

// Marks of several classes, and characters that fold or expand to marks, or to nothing.
const pieces: List<Text> = [
  "",
  "r",
  "n",
  "m",
  "i",
  "_",
  "'",
  " ",
  "é",
  "ệ",
  "ɓ",
  "ß",
  "ſ",
  "ᾳ",
  "ᾅ",
  "´",
  "¸",
  "가",
  "\u{39d}",
  "\u{3bd}",
  "\u{200b}",
  "\u{301}",
  "\u{307}",
  "\u{323}",
  "\u{345}",
  "\u{37a}",
  "\u{64e}",
  "\u{f73}",
  "\u{11a8}",
  "\u{ff9e}",
]

test "every run gets the forms that it would have as a whole name" {
  set_time_limit(120s)
  lookalikes = helpers.sample_with(each(extra_lines))
  var rng = random.new(1)
  for _ in 0..150 {
    drawn = List.filled_by(6, _ => pieces[rng.below(pieces.size)])
    var expected = List<Run>()
    for end in 1..=drawn.size {
      for start in 0..end {
        if drawn[start] == "" or drawn[end - 1] == "" { continue }
        name = Name(drawn[start..end].join(""), lookalikes)
        expected.push(Run { span: Span { start, end }, forms: name.forms })
      }
    }

    expect (drawn, within(Span { start: 0, end: drawn.size }, drawn, lookalikes))
      == (drawn, expected)
  }
}

fn Run.shares_a_form_with(self, name: Name) -> Bool {
  @forms.folded == name.forms.folded
    or name.forms.fine.is_like(@forms.fine)
    or name.forms.coarse.is_like(@forms.coarse)
}

test "no run that shares a form with a word is passed over" {
  set_time_limit(120s)
  lookalikes = helpers.sample_with(each(extra_lines + ["rn nn\nii i\nι ᾳ\né¸ ß"]))
  var rng = random.new(2), shared = 0
  for _ in 0..100 {
    drawn = List.filled_by(6, _ => pieces[rng.below(pieces.size)])
    all = within(Span { start: 0, end: drawn.size }, drawn, lookalikes)

    // A run's form is usually another spelling of it.
    word = Name(forms.keys(all[rng.below(all.size)].forms)[rng.below(5)], lookalikes)
    var wanted = Trie()
    wanted.add_each(lookalikes.outlines(word.text))

    expected = all.filter(run => run.shares_a_form_with(word))
    found = resembling(wanted, drawn, lookalikes).filter(run => run.shares_a_form_with(word))
    expect (drawn, found) == (drawn, expected)
    shared += expected.size
  }

  expect shared >= 100
}
