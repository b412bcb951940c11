// Works out a text's comparison forms, by a table of lookalikes.
import ./folding
import ./forms { Draft, Forms, Skeleton }
import ./joiner { Joiner }
import ./listing { Listing }
import ./outlines
import ./reducer { Reducer }
import ./split_letters { SplitLetters }

// There's a reducer for each of the two skeletons.
pub type Lookalikes {
  pub readonly fine: Reducer,
  pub readonly coarse: Reducer,
  pub readonly split_letters: SplitLetters,
}

pub fn Lookalikes.of(pairs: [(Text, Text)]) -> Lookalikes {
  listing = Listing.of(pairs)
  fine = Joiner.of(listing)
  split_letters = SplitLetters.of(listing, fine)
  var coarse = copy fine
  coarse.join(split_letters.pairs)
  Lookalikes { fine: fine.finish(listing), coarse: coarse.finish(listing), split_letters }
}

pub fn Lookalikes.forms(self, text: Str) -> Forms<Skeleton> { @finish(@drafts(text)) }

// The two reducers keep the same characters, so they share the folding, which takes the most time.
pub fn Lookalikes.drafts(self, text: Str) -> Forms<Draft> {
  folded = @fine.fold(text)
  Forms { folded: folding.fold(text), fine: @fine.draft(folded), coarse: @coarse.draft(folded) }
}

pub fn Lookalikes.finish(self, drafts: Forms<Draft>) -> Forms<Skeleton> {
  Forms {
    folded: drafts.folded,
    fine: @fine.finish(drafts.fine),
    coarse: @coarse.finish(drafts.coarse),
  }
}

pub fn Lookalikes.outlines(self, text: Str) -> Forms<Text> {
  @outlines_given_folded(text, folding.fold(text))
}

// A skeleton's outline is the same in both orders.
pub fn Lookalikes.outlines_given_folded(self, text: Str, folded: Str) -> Forms<Text> {
  partly_folded = @fine.replacements.fold(text)
  Forms {
    folded: outlines.of_folded(folded),
    fine: @fine.outline(partly_folded),
    coarse: @coarse.outline(partly_folded),
  }
}

// False if the table's sequences overlap so much that some lookalikes may be missed.
pub fn Lookalikes.is_complete(self) -> Bool { @fine.is_complete() and @coarse.is_complete() }
