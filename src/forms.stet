// The forms by which texts are compared.

// A name, or a run inside one, has `Forms<Skeleton>`. They're `Forms<Draft>` until they're
// finished, and their outlines are `Forms<Text>` (see outlines.stet).
pub data Forms<T> {
  // The text without case, style or invisible characters. It's compared as well as the skeletons,
  // since a change of case can change those, as from "Νίκος" to "νίκος".
  folded: Text,

  // The skeleton that's always compared.
  fine: T,

  // The skeleton that's compared if either text has a split letter, as Greek's nu may be.
  coarse: T,
}

// What's the same for all texts that a table says look alike, in two orders. `sorted` has its marks
// in normal order, so that "â¸" is the same as "â" with a cedilla on it. But sorting can put such
// an accent inside one of the table's sequences, so `in_place` moves nothing from letter to letter.
// For most texts the two are the same.
pub data Skeleton { sorted: Text, in_place: Text }

pub fn Skeleton.is_like(self, other: Skeleton) -> Bool {
  @sorted == other.sorted
    or @sorted == other.in_place
    or @in_place == other.sorted
    or @in_place == other.in_place
}

// Texts can only be alike if they share one of these, whose order means nothing.
pub fn keys(forms: Forms<Skeleton>) -> [Str; 5] {
  [forms.folded, forms.fine.sorted, forms.fine.in_place, forms.coarse.sorted, forms.coarse.in_place]
}

// A skeleton that's unfinished, in the same two orders. Drafts can't be compared, but they can be
// joined, since no sequence has been rewritten in them yet.
pub data Draft { sorted: Text, in_place: Text }

pub fn joined(first: Forms<Draft>, second: Forms<Draft>) -> Forms<Draft> {
  Forms {
    folded: first.folded + second.folded,
    fine: first.fine.followed_by(second.fine),
    coarse: first.coarse.followed_by(second.coarse),
  }
}

fn Draft.followed_by(self, next: Draft) -> Draft {
  Draft { sorted: @sorted + next.sorted, in_place: @in_place + next.in_place }
}
