// Decides which matches of guarded names count.

// A name's characters from `start` up to `end`, counted from 0.
pub data Span { start: Size, end: Size }

// `guarded` is a position in the list of guarded names.
pub data Match { span: Span, guarded: Size }

pub fn Span.has(self, index: Int) -> Bool { @start <= index < @end }

fn Span.holds_shorter(self, other: Span) -> Bool {
  @start <= other.start and other.end <= @end and self != other
}

// Returns the matches that count, by their first position and then their last. A run is only listed
// with the earliest of its guarded names. `innocent` has the runs that spell an innocent word.
pub fn that_count(found: [Match], innocent: [Span]) -> List<Match> {
  counted = found.filter(one => {
    not found.any(other => other.guarded == one.guarded and one.span.holds_shorter(other.span))
      and not innocent.any(word => word.holds_shorter(one.span))
  })

  counted
    .filter(one => not counted.any(other => other.span == one.span and other.guarded < one.guarded))
    .sorted_by(one => (one.span.start, one.span.end))
}
