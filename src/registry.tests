import ./lookalikes { Lookalikes }

fn named(spelling: Str) -> Name {
  Name(spelling, Lookalikes.of([("m", "rn"), ("\u{39d}", "N"), ("\u{3bd}", "v")]))
}

fn verdicts_for(requests: [Str]) -> List<Verdict> {
  var registry = Registry()
  registry.hold(named("admin"), :reserved)
  for member in ["amy", "arny", "Νίκος", "old\u{200b} timer"] {
    registry.hold(named(member), :existing)
  }

  registry.decide(requests.map(named))
}

fn like(text: Str, source: Source) -> Verdict { :refused(Holder { text, source }) }

test "a reserved word or a member's name can't be imitated" {
  expect verdicts_for(["adrnin", "Amy", "ann"])
    == [like("admin", :reserved), like("amy", :existing), :accepted]
}

test "the first request in a batch wins" {
  expect verdicts_for(["torn", "tom", "torn"])
    == [:accepted, like("torn", :batch), like("torn", :batch)]
}

test "a refused request holds nothing" {
  expect verdicts_for(["to\u{200b}m", "", "tom"]) == [:refused(none), :refused(none), :accepted]
}

test "case doesn't tell names apart, even where it changes the skeleton" {
  expect verdicts_for([each("νίκος", "ΝΊΚΟΣ")]) == [like("Νίκος", :existing)]
}

test "older names are protected even if they're flawed or alike" {
  expect verdicts_for(["oldtimer", "arny"])
    == [like("old\u{200b} timer", :existing), like("arny", :existing)]
}
