fn suggestions(
  spelling: Str,
  members: [Text],
  pairs: [(Text, Text)] = [],
  guarded: [Text] = [],
  naming: Naming = :as_typed,
) -> List<Text> {
  lookalikes = Lookalikes.of(pairs)
  var registry = Registry()
  for member in members { registry.hold(Name(member, lookalikes), :existing) }
  var guards = Guards(lookalikes)
  for name in guarded { guards.guard(name, lookalikes) }
  request = Candidate(spelling, lookalikes, guards)
  :refused(clash) = registry.judge_candidate(request) else panic("the test needs a refusal")
  suggest(request, clash, registry, naming, lookalikes, guards).map(name => name.text)
}

test "the name without its flaws comes first" {
  expect suggestions("Zo\u{200b}é\u{301}", []) == ["Zoé", "Zoé2", "Zoé3"]
}

test "an accent goes too if it can't move to the letter before its own" {
  expect suggestions("é\u{5d5}\u{301}", []) == ["é", "é2", "é3"]
}

test "a name with nothing left gets the fallback stem" {
  expect suggestions(each("", "\u{200b}\u{301}"), []) == ["user", "user2", "user3"]
}

test "a number that would look like a member, or like another suggestion, is passed over" {
  expect suggestions("bo", ["bo", "boz"], [("2", "z"), ("4", "5")]) == ["bo4", "bo10", "bo11"]
}

test "suggestions that are only alike by a split letter aren't offered together" {
  pairs: List<(Text, Text)> = [("3", "З"), ("2", "з")]
  expect suggestions("з", ["з"], pairs) == ["з2", "з6", "з7"]
}

test "a foreign letter in an ASCII name isn't handed back, but a foreign name is" {
  pairs: List<(Text, Text)> = [("o", "\u{43e}"), ("x", "\u{445}")]
  expect suggestions("\u{43e}x", ["ox"], pairs)[0] == "ox2"
  expect suggestions("\u{43e}\u{445}", ["ox"], pairs)[0] == "\u{43e}\u{445}2"
}

test "a long run of taken numbers is skipped" {
  members = List.filled_by(1000, number => if number == 0 { "bo" } else { "bo{number}" })
  expect suggestions("bo", members) == ["bo1024", "bo1025", "bo1026"]
}

test "just enough characters come off the end to make room for the number" {
  stem = "я".repeat(62)
  members = ["{stem}ab", "{stem}a2", "{stem}a4"]
  expect suggestions("{stem}ab", members) == ["{stem}a8", "{stem}a9", "{stem}10"]
  expect suggestions(stem, [stem]) == ["{stem}2", "{stem}3", "{stem}4"]
}

test "room is counted once the name's flaws are gone, and its accents composed" {
  stem = "a".repeat(61)
  members = ["{stem}é", "{stem}é2", "{stem}é4"]
  expect suggestions("{stem}e\u{200b}\u{301}", members) == ["{stem}é8", "{stem}é9", "{stem}é10"]
}

test "a member's ASCII name that's too long is only suggested with a number" {
  stem = "a".repeat(62)
  expect suggestions("{stem}\u{430}m", ["{stem}arn"], [("a", "\u{430}"), ("m", "rn")])
    == ["{stem}a2", "{stem}a3", "{stem}a4"]
}

test "the search ends if no number can help" {
  expect suggestions("bo", ["bo"], List.filled_by(10, digit => ("o{digit}", "o"))) == []
}

fn stem_beside_admin(request: Str) -> Text { suggestions(request, [], guarded: ["admin"])[0] }

test stem_beside_admin {
  "_admin.jo_admin_bo-"      => "jo__bo"
  "j\u{200b}o_\u{200b}admin" => "jo"
  "admin\u{ff3f}山田"        => "山田"
  "joadmin\u{308}"           => "jö"
  "admin\u{308}_\u{308}.jo"  => "jo"
  "admin_24"                 => "user"
  "admin_דן"                 => "user"
  "adadminmin"               => "user"
  "_24\u{200b}"              => "_24"
}

test "a half-width mark that's left over from a match isn't a name to build on" {
  expect suggestions("ｶﾞｰﾄﾞ", [], guarded: ["ガード"]) == ["user", "user2", "user3"]
}

test "a member's ASCII name isn't built on if the request has a match, or if it has one itself" {
  pairs: List<(Text, Text)> = [("o", "\u{43e}"), ("m", "rn")]
  expect suggestions("j\u{43e}_team", ["jo_team"], pairs, ["team"])[0] == "j\u{43e}"
  expect suggestions("t\u{43e}m", ["torn"], pairs, ["tor"]) == ["user", "user2", "user3"]

  rest = "a".repeat(61)
  expect suggestions("t\u{43e}m{rest}", ["torn{rest}"], pairs, ["tor"])[0] == "user"
}

test "a number that would complete a match is passed over" {
  expect suggestions("bu", ["bu"], [("2", "z")], ["buz"]) == ["bu4", "bu5", "bu6"]
}

test "there are no alternatives if the fallback stem is needed, and has a match" {
  expect suggestions(each("", "user_1"), [], guarded: ["user"]) == []
  expect suggestions("user_jo", [], guarded: ["user"]) == ["jo", "jo2", "jo3"]
}

test "a stem is respelled before it's shortened" {
  stem = "fi".repeat(31)
  expect suggestions("ﬁ".repeat(40) + "\u{200b}", [], naming: :plain)
    == ["{stem}f2", "{stem}f3", "{stem}f4"]
}

test "a respelled stem loses the flaws that it gains" {
  expect suggestions("דן™\u{200b}", [], naming: :plain) == ["דן", "דן2", "דן3"]
}

test "a respelled stem isn't built on if it gains a match" {
  expect suggestions("staﬃ\u{200b}", [], guarded: ["staff"], naming: :plain)[0] == "user"
}

test "an alternative is judged in its plain spelling" {
  expect suggestions("ſam\u{200b}", ["sarn"], [("f", "ſ"), ("m", "rn")], naming: :plain)
    == ["sam2", "sam3", "sam4"]
}

test "respelling doesn't hand back a foreign letter among styled ones" {
  expect suggestions("\u{43e}𝐱", ["ox"], [("o", "\u{43e}")], naming: :plain)[0] == "ox2"
}
