fn origins(text: Str) -> Text {
  origins_in(text).map(span => "{span.start}..{span.end}").join(" ")
}

test origins {
  "aﬁb"        => "0..1 1..2 1..2 2..3"
  "ｅ\u{301}x" => "0..2 2..3"
  "ﬁ\u{301}"   => "0..1 0..2"
  "ｑ\u{301}"  => "0..1 1..2"
}

test "matches within one typed character are listed once, with the earliest guarded name" {
  lookalikes = Lookalikes.of([])
  var guards = Guards(lookalikes)
  for name in ["ii", "vi"] { guards.guard(name, lookalikes) }
  refused = Request("xⅧ", :plain, lookalikes, guards).as_refused(none, lookalikes, guards)
  expect refused.matches.map(found => (found.span, found.guarded))
    == [(Span { start: 1, end: 2 }, 0)]
}

test "a match of the plain spelling takes its likeness from the typed characters" {
  lookalikes = Lookalikes.of([])
  var guards = Guards(lookalikes)
  guards.guard("staff", lookalikes)
  refused = Request("s.taﬃ", :plain, lookalikes, guards).as_refused(none, lookalikes, guards)
  expect refused.matches.map(found => found.likeness)
    == [Likeness { reading: :as_written, is_close: false }]
}
