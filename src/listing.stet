// What a table lists, and what that implies about other spellings of its characters.
import ./iota_below
import ./unicode_data { UnicodeData }

pub type Listing {
  pub readonly pairs: List<(Text, Text)>,
  pub readonly entries: List<Text>,

  // The entries' characters outside ASCII. Where two fold to one letter, the first has the better
  // claim to it. So styles come first, since they're drawn more like it than another case is.
  pub readonly chars: List<Char>,
}

pub fn Listing.of(pairs: [(Text, Text)]) -> Listing {
  entries = sides(pairs)

  // The spacing iota is always listed, so that it's joined with the letter, and not folded to the
  // mark.
  var chars = Set.of([iota_below.spacing_form])
  for entry in entries { chars.extend(chars_listed_by(entry)) }

  ranked = chars.map(char => (not UnicodeData.is_styled(char), char))
  Listing { pairs, entries, chars: ranked.sorted().map(((_, char)) => char) }
}

pub fn sides(pairs: [(Text, Text)]) -> List<Text> { pairs.flat_map(((one, other)) => [one, other]) }

// An iota below only counts if it's the whole entry.
fn chars_listed_by(entry: Str) -> List<Char> {
  chars = UnicodeData.decompose(entry).char_list()
  chars.filter(char => char.utf8_size() > 1 and (char != iota_below.mark or chars.size == 1))
}

// Returns the characters that folding has to leave for a later step.
pub fn Listing.kept_chars(self) -> Set<Char> { Set.of(@chars + [iota_below.mark]) }

// Pairs each listed character with what folding would have turned it into next.
pub fn Listing.simpler_pairs(self) -> List<(Text, Text)> {
  @chars
    .map(char => ("{char}", iota_below.to_letter(UnicodeData.simplify("{char}")[0])))
    .filter(((char, simpler)) => char != simpler)
}
