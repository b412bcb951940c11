// A table may *split* a letter, by giving its cases different skeletons. Greek's nu looks like "N"
// or "v" by its case, but "n" isn't "v". So names that have such a letter are also compared by a
// coarse skeleton, in which each letter's cases count as one, and so does all that they look like.
import ./folding
import ./joiner { Joiner }
import ./listing { Listing, sides }
import ./unicode_data { UnicodeData }

pub type SplitLetters {
  pub readonly pairs: List<(Text, Text)>,  // Each is two cases of a letter, which look different.
  spellings: Set<Text>,                    // In each case and folded, but never in ASCII.
}

pub fn SplitLetters.of(listing: Listing, fine: Joiner) -> SplitLetters {
  pairs =
    listing.chars.flat_map(case_pairs).filter(((one, other)) => not fine.are_joined(one, other))
  spellings = sides(pairs).flat_map(letter => [letter, folding.fold(letter)])
  SplitLetters { pairs, spellings: Set.of(spellings.filter(letter => not letter.bytes.is_ascii())) }
}

// Folding finds the letter under any style or accent. The text is searched too, since "ß" folds to
// ASCII.
pub fn SplitLetters.any_in(self, text: Str, folded: Str) -> Bool {
  @spellings.any(letter => folded.contains(letter) or text.contains(letter))
}

// Pairs a foreign letter with its other cases. A style of ASCII, such as "ſ", isn't foreign.
fn case_pairs(char: Char) -> List<(Text, Text)> {
  if UnicodeData.is_styled(char) and folding.fold("{char}").bytes.is_ascii() { return [] }
  UnicodeData.other_cases(char).map(other => ("{char}", other))
}
