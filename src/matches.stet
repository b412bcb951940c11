// Decides which matches of guarded names count.
import ./readings { Reading }

// A name's characters from `start` up to `end`, counted from 0.
pub data Span { start: Size, end: Size }

// `guarded` is a position in the list of guarded names.
pub data Match { span: Span, guarded: Size, likeness: Likeness }

// The reading in which a run is like a guarded name. It's close if it needs no coarse skeleton.
pub data Likeness { reading: Reading, is_close: Bool }

pub fn Span.has(self, index: Int) -> Bool { @start <= index < @end }

fn Span.holds_shorter(self, other: Span) -> Bool {
  @start <= other.start and other.end <= @end and self != other
}

// These two state the rule again, and share no helper with the code.
spec fn lies_inside(inner: Span, outer: Span) -> Bool {
  outer.start <= inner.start
    and inner.end <= outer.end
    and inner.end - inner.start < outer.end - outer.start
}

spec fn counts(one: Match, found: [Match], innocent: [Span]) -> Bool {
  (every other in found {
    other.guarded != one.guarded or not lies_inside(other.span, one.span)
  }) and every word in innocent { not lies_inside(one.span, word) }
}

// Returns the matches that count, by their first position and then their last. A run is only listed
// with the earliest of its guarded names. `innocent` has the runs that spell an innocent word.
pub fn that_count(found: [Match], innocent: [Span]) -> List<Match> {
  claim every listed in result { found.has(listed) and counts(listed, found, innocent) }

  // However the matches overlap or repeat, they can't all drop out while one of them counts.
  claim if any one in found { counts(one, found, innocent) } { result.size > 0 }

  counted = found.filter(one => {
    not found.any(other => other.guarded == one.guarded and one.span.holds_shorter(other.span))
      and not innocent.any(word => word.holds_shorter(one.span))
  })

  spec earliest = counted.min_by(one => one.guarded)
  prove if earliest is some(one) {
    not counted.any(other => other.span == one.span and other.guarded < one.guarded)
  }

  counted
    .filter(one => not counted.any(other => other.span == one.span and other.guarded < one.guarded))
    .sorted_by(one => (one.span.start, one.span.end))
}
