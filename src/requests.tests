fn origins(text: Str) -> Text {
  origins_in(text).map(span => "{span.start}..{span.end}").join(" ")
}

test origins {
  "aﬁb"        => "0..1 1..2 1..2 2..3"
  "ｅ\u{301}x" => "0..2 2..3"
  "ﬁ\u{301}"   => "0..1 0..2"
  "ｑ\u{301}"  => "0..1 1..2"
}

fn matches_shown(line: Str, guarded: [Text]) -> List<Match> {
  lookalikes = Lookalikes.of([])
  var guards = Guards(lookalikes)
  for name in guarded { guards.guard(name, lookalikes) }
  request = Request(line, :plain, lookalikes, guards)
  some(:fits(shown)) = request.shown_instead(none, lookalikes, guards) else panic("no faults")
  shown.matches
}

test "matches within one typed character are listed once, with the earliest guarded name" {
  expect matches_shown("xⅧ", ["ii", "vi"]).map(found => (found.span, found.guarded))
    == [(Span { start: 1, end: 2 }, 0)]
}

test "a match of the plain spelling takes its likeness from the typed characters" {
  expect matches_shown("s.taﬃ", ["staff"]).map(found => found.likeness)
    == [Likeness { reading: :as_written, is_close: false }]
}
