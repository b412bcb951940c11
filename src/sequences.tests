test "both sides of a pair are spelled one way, whichever comes first" {
  rewriter = Rewriter.of([each(("rn", "nn"), ("nn", "rn"))])
  expect rewriter.rewrite(each("arna", "anna")) == "anna"
  expect rewriter.rewrite("rain") == "rain"
}

test "a replacement can complete another sequence" {
  expect Rewriter.of([("ab", "b")]).rewrite("xaaaby") == "xby"
}

test "pairs that go round in a circle settle" {
  rewriter = Rewriter.of([("ab", "cd"), ("cd", "ef"), ("ef", "ab")])
  expect rewriter.rewrite("abcdef") == "ababab"
}
