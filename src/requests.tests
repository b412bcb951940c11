fn origins(text: Str) -> Text {
  origins_in(text).map(span => "{span.start}..{span.end}").join(" ")
}

test origins {
  "aﬁb"        => "0..1 1..2 1..2 2..3"
  "ｅ\u{301}x" => "0..2 2..3"
  "ﬁ\u{301}"   => "0..1 0..2"
  "ｑ\u{301}"  => "0..1 1..2"
}

test "matches within one typed character are listed once, with the earliest guarded name" {
  lookalikes = Lookalikes.of([])
  var guards = Guards(lookalikes)
  for name in ["ii", "vi"] { guards.guard(name, lookalikes) }
  expect Request("xⅧ", :plain, lookalikes, guards).as_refused(none).matches
    == [Match { span: Span { start: 1, end: 2 }, guarded: 0 }]
}
