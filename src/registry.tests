import random { Rng }
import unicode
import ./guards { Guards }
import ./helpers
import ./lookalikes { Lookalikes }

fn verdicts_for(requests: [Str]) -> List<Verdict> {
  lookalikes = Lookalikes.of([("m", "rn"), ("\u{39d}", "N"), ("\u{3bd}", "v")])
  guards = Guards(lookalikes)
  var registry = Registry()
  registry.hold(Name("admin", lookalikes), :reserved)
  for member in ["amy", "arny", "Νίκος", "old\u{200b} timer"] {
    registry.hold(Name(member, lookalikes), :existing)
  }

  registry.decide(requests.map(line => Request(line, :as_typed, lookalikes, guards)))
}

fn like(text: Str, source: Source) -> Verdict { :refused(Holder { text, source }) }

test "a reserved word or a member's name can't be imitated" {
  expect verdicts_for(["adrnin", "Amy", "ann"])
    == [like("admin", :reserved), like("amy", :existing), :accepted]
}

test "the first request in a batch wins" {
  expect verdicts_for(["torn", "tom", "torn"])
    == [:accepted, like("torn", :batch), like("torn", :batch)]
}

test "a refused request holds nothing" {
  expect verdicts_for(["to\u{200b}m", "", "tom"]) == [:refused(none), :refused(none), :accepted]
}

test "a request that's too long isn't taken for the empty name, which an invisible member is like" {
  lookalikes = Lookalikes.of([])
  var registry = Registry()
  registry.hold(Name("\u{ad}", lookalikes), :existing)
  lines: List<Text> = ["", "a".repeat(65), "ﬁ".repeat(33)]
  expect registry.decide(lines.map(line => Request(line, :plain, lookalikes, Guards(lookalikes))))
    == [like("\u{ad}", :existing), :refused(none), :refused(none)]
}

test "case doesn't tell names apart, even where it changes the skeleton" {
  expect verdicts_for([each("νίκος", "ΝΊΚΟΣ")]) == [like("Νίκος", :existing)]
}

test "older names are protected even if they're flawed or alike" {
  expect verdicts_for(["oldtimer", "arny"])
    == [like("old\u{200b} timer", :existing), like("arny", :existing)]
}

// Each of these, added to the sample table, gives the cases of one more letter different looks.
const splitting_lines: List<Text> = [
  "R Я\nq я",
  "lO Ю\nro ю",  // As sequences.
  "e ς\no σ",    // In two small forms.
  "u \u{b5}",    // By a style, the micro sign.
  "B ß",         // Its capitals are "SS" and "ẞ".
  "N Й\nu й",    // Only with an accent.
  "Z Дa\ns дa",  // Only before another letter.
]

fn pick(choices: [Text], edit rng: Rng) -> Text { choices[rng.below(choices.size)] }

fn in_any_case(text: Str, edit rng: Rng) -> Text {
  pick([text, unicode.upper(text), unicode.lower(text), unicode.fold_full(text)], edit rng)
}

fn lookalikes_of(text: Str, pairs: [(Text, Text)]) -> List<Text> {
  firsts = pairs.filter(((_, other)) => other == text).map(((first, _)) => first) + [text]
  firsts + pairs.filter(((first, _)) => firsts.has(first)).map(((_, other)) => other)
}

test "changing a member's case and swapping in lookalikes never gets a newcomer in" {
  set_time_limit(120s)
  extra = each(splitting_lines + ["", splitting_lines.join("\n")])
  pairs = helpers.sample_pairs(extra)
  lookalikes = Lookalikes.of(pairs)

  // The long s is left out, as a style of an ASCII letter. README.md states that limit.
  entries = pairs.flat_map(((one, other)) => [one, other]).filter(entry => entry != "ſ")
  likely = ["ν", "ύ", "\u{1d6b4}", "ẞ", "ϋ"] + extra.words().map(word => "{word}")
  var rng = random.new(1)
  for _ in 0..150 {
    var member = "", request = ""
    for _ in 0..1 + rng.below(4) {
      piece = if rng.below(3) == 0 { pick(likely, edit rng) } else { pick(entries, edit rng) }
      member.add(piece)
      request.add(pick(lookalikes_of(in_any_case(piece, edit rng), pairs), edit rng))
    }

    var registry = Registry()
    registry.hold(Name(member, lookalikes), :existing)
    expect (request, registry.judge(Name(request, lookalikes)))
      == (request, like(unicode.nfc(member), :existing))
  }
}

fn clash(member: Str, request: Str, extra: Str = "") -> Bool {
  lookalikes = helpers.sample_with(extra)
  var registry = Registry()
  registry.hold(Name(member, lookalikes), :existing)
  registry.judge(Name(request, lookalikes)) is :refused(some(_))
}

test "one split letter in either name makes every split letter's looks count as one" {
  (one, other) = each(("\u{3bd}an", "nav"), ("\u{1d6b4}ay", "vau"), ("\u{3cd}n", "ýv"))
  expect clash(one, other) and clash(other, one)
}

test "other names keep those looks apart" {
  expect not clash("nan", "van") and not clash("n\u{3b1}y", "v\u{3b1}u")
  expect not clash("Strasse", "Strabe", "B ß") and clash("Strasse", "Straß\u{435}", "B ß")
}

test "a letter is split even if one of its cases is only listed in a style" {
  expect clash("\u{1d6aa}a", "\u{3b3}\u{430}", "T \u{1d6aa}\nr \u{3b3}")  // Gamma, in bold.
}

test "neither the long s nor a character without cases is a split letter" {
  expect not clash("f\u{3c5}n", "s\u{3c5}n") and not clash("neſt", "veſt")
  expect not clash("\u{3c5}-", "\u{3c5}_", "_ U+2011")  // That's a style of the hyphen.
}

// Each is added to the sample table.
const accented_lines: List<Text> = [
  "â ă\né e\nɓ bU+0314 ƀ\nö ő ø",
  "â ă\nN Й\nu й",                                // A split letter.
  "â ă\n¸ ,\n´ '\n˙ ॱ\n˛ ៸\n‗ ⹀\nﾞ ゛ \u{3003}",  // Lookalikes of the accents themselves.
  "â ă\nă‗ ж\nx a‗ ‗z\nöﾞ ю\nľ l´",               // Sequences that hold one.
]

fn free_standing_accents() -> List<Text> {
  helpers.styles_with_marks()
    .filter(styled => unicode.nfkd(styled).trim().char_list().all(helpers.is_mark))
}

test "swapping in lookalikes never gets a newcomer in, whatever free-standing accents follow" {
  set_time_limit(120s)
  added = helpers.pairs_in(each(accented_lines))
  pairs = helpers.sample_pairs() + added
  lookalikes = Lookalikes.of(pairs)
  expect lookalikes.is_complete()

  // The iota below is there since it's folded late, and the nu since it's a split letter.
  entries = added.flat_map(((one, other)) => [one, other]) + ["i", "j", "ị", "į", "ᾳx", "\u{3bd}"]
  accents = free_standing_accents()
  var rng = random.new(1), missed = List<(Text, Text)>()
  for accent in accents.flat_map(accent => List.filled(8, accent)) {
    var member = "", request = ""
    for _ in 0..1 + rng.below(3) {
      piece = pick(entries, edit rng)
      member.add(piece)
      request.add(pick(lookalikes_of(in_any_case(piece, edit rng), pairs), edit rng))
      for following in [accent, pick(accents, edit rng)].filter(_ => rng.below(3) > 0) {
        member.add(following)
        request.add(pick(lookalikes_of(following, pairs), edit rng))
      }
    }

    var registry = Registry()
    registry.hold(Name(member, lookalikes), :existing)
    if registry.judge(Name(request, lookalikes)) != like(unicode.nfc(member), :existing) {
      missed.push((member, request))
    }
  }

  expect missed == []
}

test "a free-standing accent still counts as being on the letter before it" {
  lookalikes = helpers.sample_with("â ă")
  letter = each("i\u{307}", "ă", "ệ")
  missed = free_standing_accents().filter(accent => {
    marks = unicode.nfkd(accent).trim()
    not Name("o{letter}{accent}", lookalikes).is_like(Name("0{letter}{marks}", lookalikes))
  })

  expect missed == []
}

test "an accent that's on the letter still hides a sequence, as README.md says" {
  expect not clash("Hận", "Hặn", "â ă") and not clash("Tuâ\u{327}", "Tuă\u{327}", "â ă")
}
