// Rewrites text so that sequences that look alike, such as "rn" and "nn", end up spelled one way.

// Each rule makes the text shorter, or keeps its size and moves it earlier in sorted order, so
// rewriting always ends.
type Rule { from: Text, to: Text } where (to.size, to[..]) < (from.size, from[..])

pub type Rewriter { by_last_char: Map<Char, List<Rule>> = Map() }

pub fn Rewriter.of(pairs: [(Text, Text)]) -> Rewriter {
  var rewriter = Rewriter {}
  for (one, other) in pairs {
    rule = rewriter.rule_to_join(one, other) else continue
    rewriter.add(rule)
  }

  rewriter
}

// Returns none if the two are already rewritten to the same text.
fn Rewriter.rule_to_join(self, one: Str, other: Str) -> Rule? {
  (a, b) = (@rewrite(one), @rewrite(other))
  if a == b { return none }
  if (a.size, a[..]) < (b.size, b[..]) { Rule { from: b, to: a } } else { Rule { from: a, to: b } }
}

fn Rewriter.add(edit self, take rule: Rule) {
  last = rule.from.char_list().last() else panic("nothing sorts before the empty text")
  @by_last_char.get_or_insert(last, []).push(rule)
}

// Applies the rules until none of them matches.
pub fn Rewriter.rewrite(self, text: Str) -> Text {
  var done = "", pending = text.char_list().reversed()
  while pending.pop() is some(char) {
    done.push_char(char)
    rules = @by_last_char.get(char) else continue
    rule = rules.first_where(each => done.ends_with(each.from)) else continue

    // The replacement is read again, since it may complete another sequence.
    done.truncate(done.size - rule.from.size)
    pending.append(rule.to.char_list().reversed())
  }

  done
}
