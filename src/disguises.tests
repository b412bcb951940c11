import ./helpers

// Each disguise is written as its indexes, and what they pass for.
fn compare(request: Str, target: Str, pairs: [(Text, Text)]) -> List<Text> {
  lookalikes = Lookalikes.of(pairs)
  found = find(Name(request, lookalikes), Name(target, lookalikes), lookalikes)
  found.map(disguise => "{disguise.indexes} {disguise.imitated}")
}

test "only the characters that differ are pointed out" {
  pairs = helpers.sample_pairs()
  expect compare("bill", "bill", pairs) == []
  expect compare("h\u{435}1l0", "hello", pairs) == ["[1] e", "[2] l", "[4] o"]
  expect compare("rnodern", "modem", pairs) == ["[0, 1] m", "[5, 6] m"]
  expect compare("bum1", "burnl", pairs) == ["[2] rn", "[3] l"]
  expect compare("avwa", "awva", pairs) == ["[1, 2] wv"]
  expect compare("ki\u{307}m", "kim", pairs) == ["[1, 2] i"]
  expect compare("νίκος", "Νίκος", pairs) == ["[0] Ν"]
}

test "a split letter's looks are pointed out one by one, wherever the letter is" {
  expect compare("vabn\u{3c5}", "nabv\u{3c5}", helpers.sample_pairs()) == ["[0] n", "[3] v"]
}

test "flaws in either name don't put the two out of step" {
  expect compare("a\u{200b}bC", "ab c", []) == ["[3] c"]
}

test "what can't be lined up is reported whole" {
  expect compare("xabcdey", "xzy", [("abcde", "z")]) == ["[1, 2, 3, 4, 5, 6] zy"]
  expect compare("a__", "a_", [("__", "_")]) == ["[2] "]
}

test "sequences that begin alike are pointed out whole, and the letters after them aren't" {
  expect compare("ciara", "clara", [("cl", "ci")]) == ["[0, 1] cl"]
  expect compare("Ciara", "clarA", [("cl", "ci")]) == ["[0, 1] cl", "[4] A"]
  expect compare("xabcdy", "xabcey", [("abcd", "abce")]) == ["[1, 2, 3, 4] abce"]
  expect compare("a__b", "a_b", [("__", "_")]) == ["[1, 2] _"]
}

test "a character that passes for more of itself is pointed out" {
  expect compare("a_b", "a__b", [("__", "_")]) == ["[1] __"]
  expect compare("a_", "a___", [("__", "_")]) == ["[1] ___"]
}

fn compare_match(request: Str, guarded: Str, extra: [(Text, Text)] = []) -> List<Text> {
  lookalikes = Lookalikes.of(helpers.sample_pairs() + extra)
  var guards = Guards(lookalikes)
  guards.guard(guarded, lookalikes)
  :fits(name) = names.Candidate(request, lookalikes, guards) else panic("it's too long")
  [found] = name.matches else panic("the test needs one match")
  find_in_match(name, found, lookalikes, guards)
    .map(disguise => "{disguise.indexes} {disguise.imitated}")
}

test "a match's disguises have their positions in the request" {
  expect compare_match("x\u{200b}_Adrni\u{3bd}1", "admin") == ["[3] a", "[5, 6] m", "[8] n"]
}

test "a mark in either name is pointed out with its letter" {
  expect compare_match("xáq\u{308}ue", "aquë") == ["[1] a", "[2, 3] q", "[5] ë"]
}

test "so is a mark in another style, unless it's on a separator" {
  expect compare_match("xa´´q.´ue", "aqu¨e") == ["[1, 2, 3] a", "[7] u¨"]
}

test "separators in either name aren't pointed out, and don't put the two out of step" {
  expect compare_match("a.....d_\u{308}r.n≠in", "admin") == ["[9, 11] m"]
  expect compare_match("he1pdesk", "-h-e-l-p-----desk-") == ["[2] l"]
  expect compare_match("help\u{2013}desk", "help-desk") == []
  expect compare_match("क_ा", "का") == []
}

test "a run that only matches as it stands is lined up as it stands" {
  pairs: List<(Text, Text)> = [("o", "()"), ("k", "|<")]
  expect compare_match("xM()D", "mod", pairs) == ["[1] m", "[4] d"]
  expect compare_match("xmod", "m()d", pairs) == ["[2] ()"]
  expect compare_match("x|<im", "kim", pairs) == ["[1] k"]
  expect compare_match("x\u{345}da", "ida") == ["[1] i"]  // This run begins with a mark.
}
