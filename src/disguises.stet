// Lines up a request with the name that it looks like, to find the characters that stand in for
// others. This only explains a refusal, and has no say in it.
import ./folding
import ./lookalikes { Lookalikes }
import ./names { Name }
import ./unicode_data { UnicodeData }

// How many letters of each name are searched for the point where the two fall back in step. If
// there's none, all that's left is reported as one disguise.
const lookahead = 4

// The request's characters at `indexes` pass for `imitated`.
pub data Disguise { indexes: List<Size>, imitated: Text } where indexes.size > 0

// A character and the marks on it.
type Letter { indexes: List<Size>, text: Text }

pub fn find(request: Name, target: Name, lookalikes: Lookalikes) -> List<Disguise> {
  (request_letters, target_letters) = (letters(request), letters(target))
  var ours = request_letters[..], theirs = target_letters[..]
  var disguises = List<Disguise>()
  while not ours.is_empty() {
    (our_count, their_count) =
      shortest_match(ours, theirs, lookalikes) else (ours.size, theirs.size)
    (part, imitated) = (ours[..our_count], spell(theirs[..their_count]))
    if spell(part) != imitated {
      disguises.push(Disguise { indexes: part.flat_map(letter => letter.indexes), imitated })
    }

    ours = ours[our_count..]
    theirs = theirs[their_count..]
  }

  disguises
}

// Returns the fewest letters from the start of each list that look alike.
fn shortest_match(ours: [Letter], theirs: [Letter], lookalikes: Lookalikes) -> (Int, Int)? {
  if spell(ours.first_items(1)) == spell(theirs.first_items(1)) { return (1, 1) }
  for our_count in 1..=min(ours.size, lookahead) {
    for their_count in 1..=min(theirs.size, lookahead) {
      (one, other) = (spell(ours[..our_count]), spell(theirs[..their_count]))
      if lookalikes.skeleton(one) == lookalikes.skeleton(other)
          or folding.fold(one) == folding.fold(other) {
        return (our_count, their_count)
      }
    }
  }

  none
}

// Flawed characters are left out, since they're reported as flaws.
fn letters(name: Name) -> List<Letter> {
  flawed = name.flawed_indexes()
  var found = List<Letter>()
  for index, character in UnicodeData.describe(name.text) {
    if flawed.has(index) { continue }
    if not character.is_mark() { found.push(Letter { indexes: [], text: "" }) }
    edit letter = found.last() else panic("a mark with no letter is a flaw")
    letter.indexes.push(index)
    letter.text.push_char(character.char)
  }

  found
}

fn spell(part: [Letter]) -> Text { part.map(letter => letter.text).join("") }
