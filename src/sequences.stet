// Rewrites text so that sequences that look alike, such as "rn" and "nn", end up spelled one way.

// Some sets of pairs imply endlessly many rules, so the search for them has to stop somewhere.
const max_implied_bytes = 4096

// Each rule makes the text shorter, or keeps its size and moves it earlier in sorted order, so
// rewriting always ends.
type Rule { from: Text, to: Text } where (to.size, to[..]) < (from.size, from[..])

pub type Rewriter {
  by_last_char: Map<Char, List<Rule>> = Map(),

  // The characters on either side of any rule. Rewriting neither adds nor removes any other.
  pub readonly alphabet: Set<Char> = Set(),

  // If this is false, two texts that differ by a pair may be rewritten differently where that
  // pair overlaps another.
  pub readonly is_complete: Bool = true,
}

// Where two rules overlap, applying one can hide the other. So this also adds a rule to join the
// two outcomes of each overlap, which is Knuth-Bendix completion.
pub fn Rewriter.of(pairs: [(Text, Text)]) -> Rewriter {
  var rewriter = Rewriter {}, rules = List<Rule>()
  for (one, other) in pairs {
    rule = rewriter.rule_to_join(one, other) else continue
    rewriter.add(rule)
    rules.push(rule)
  }

  var checked = 0, implied_bytes = 0
  while checked < rules.size {
    next = rules[checked]
    checked += 1
    forks = rules[..checked].flat_map(each => outcomes(next, each) + outcomes(each, next))
    for (one, other) in forks {
      rule = rewriter.rule_to_join(one, other) else continue
      implied_bytes += rule.from.size
      if implied_bytes > max_implied_bytes { return Rewriter { ..rewriter, is_complete: false } }
      rewriter.add(rule)
      rules.push(rule)
    }
  }

  rewriter
}

// For each way that a match of `second` can begin inside a match of `first`, returns what each of
// the two rules would make of that text.
fn outcomes(first: Rule, second: Rule) -> List<(Text, Text)> {
  var found = List<(Text, Text)>()
  for at in 0..first.from.size {
    if not first.from.is_boundary(at) { continue }
    (head, tail) = (first.from[..at], first.from[at..])
    if tail.strip_prefix(second.from) is some(rest) {
      found.push((first.to, "{head}{second.to}{rest}"))
    } else if second.from.strip_prefix(tail) is some(rest) {
      found.push(("{first.to}{rest}", "{head}{second.to}"))
    }
  }

  found
}

// Returns none if the two are already rewritten to the same text.
fn Rewriter.rule_to_join(self, one: Str, other: Str) -> Rule? {
  (a, b) = (@rewrite(one), @rewrite(other))
  if a == b { return none }
  if (a.size, a[..]) < (b.size, b[..]) { Rule { from: b, to: a } } else { Rule { from: a, to: b } }
}

fn Rewriter.add(edit self, take rule: Rule) {
  last = rule.from.char_list().last() else panic("nothing sorts before the empty text")
  @alphabet.extend(rule.from.char_list() + rule.to.char_list())
  @by_last_char.get_or_insert(last, []).push(rule)
}

// Applies the rules until none of them matches.
pub fn Rewriter.rewrite(self, text: Str) -> Text {
  var done = "", pending = text.char_list().reversed()
  while pending.pop() is some(char) {
    done.push_char(char)
    rules = @by_last_char.get(char) else continue
    rule = rules.first_where(each => done.ends_with(each.from)) else continue

    // The replacement is read again, since it may complete another sequence.
    done.truncate(done.size - rule.from.size)
    pending.append(rule.to.char_list().reversed())
  }

  done
}
