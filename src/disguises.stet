// Lines up a request with the name that it looks like, to find the characters that stand in for
// others. This only explains a refusal, and has no say in it.
import ./folding
import ./guards { Guards }
import ./lookalikes { Lookalikes }
import ./matches { Match, Span }
import ./names { Name }
import ./readings { Reading }
import ./reducer { Reducer }
import ./separators { Separators }
import ./unicode_data { UnicodeData }

// How many letters of each name are searched for the point where the two fall back in step. If
// there's none, all that's left is reported as one disguise.
const lookahead = 4

// The request's characters at `indexes` pass for `imitated`.
pub data Disguise { indexes: List<Size>, imitated: Text } where indexes.size > 0

// A character and the marks on it. `compared` is the part of its text that's lined up.
type Letter { indexes: List<Size> = [], text: Text = "", compared: Text = "" }

// A point where the two names are in step, as the number of letters before it in each.
type Cut { ours: Size, theirs: Size }

pub fn find(request: Name, target: Name, lookalikes: Lookalikes) -> List<Disguise> {
  reducer = reducer_for(request.is_closely_like(target), lookalikes)
  differences(letters(request, all_of(request)), letters(target, all_of(target)), reducer)
}

// Like `find`, for the run that matches a guarded name. Separators aren't pointed out.
pub fn find_in_match(
  request: Name,
  found: Match,
  lookalikes: Lookalikes,
  guards: Guards,
) -> List<Disguise> {
  chars = request.text.char_list()
  (target, reading) = (guards.guarded[found.guarded].as_written, found.likeness.reading)
  disguises = differences(
    as_read(letters(request, found.span), reading, guards.separators, lookalikes),
    as_read(letters(target, all_of(target)), reading, guards.separators, lookalikes),
    reducer_for(found.likeness.is_close, lookalikes),
  )

  disguises.filter_map(disguise => {
    indexes = disguise.indexes.filter(index => not guards.separators.has(chars[index], lookalikes))
    typed = text_of(indexes.map(index => chars[index]))
    if typed.is_empty() or typed == disguise.imitated { return none }
    Disguise { indexes, imitated: disguise.imitated }
  })
}

fn reducer_for(is_close: Bool, lookalikes: Lookalikes) -> read Reducer {
  if is_close { lookalikes.fine } else { lookalikes.coarse }
}

fn differences(ours: [Letter], theirs: [Letter], reducer: Reducer) -> List<Disguise> {
  cuts = line_up(ours, theirs, reducer)
  var disguises = List<Disguise>()
  for index in 1..cuts.size {
    (from, to) = (cuts[index - 1], cuts[index])
    (part, imitated) = (ours[from.ours..to.ours], spell(theirs[from.theirs..to.theirs]))
    if not part.is_empty() and spell(part) != imitated {
      disguises.push(Disguise { indexes: part.flat_map(letter => letter.indexes), imitated })
    }
  }

  disguises
}

// Returns the cuts in order, from the start of both names to their ends.
fn line_up(ours: [Letter], theirs: [Letter], reducer: Reducer) -> List<Cut> {
  var cuts: List<Cut> = [Cut { ours: 0, theirs: 0 }], undone = 0
  while undone < min(cuts.size, lookahead) {
    (from, reached) = (cuts[cuts.size - 1 - undone], cuts[cuts.size - 1])
    if reached.theirs == theirs.size { break }
    if next_cut(ours, theirs, from, reached, reducer) is some(cut) {
      cuts.truncate(cuts.size - undone)
      cuts.push(cut)
      undone = 0
    } else {
      // Letters that were already matched may begin a sequence, as "c" does if "cl" is like "ci".
      undone += 1
    }
  }

  cuts + [Cut { ours: ours.size, theirs: theirs.size }]
}

// Returns the nearest cut beyond `reached` where the letters since `from` look alike.
fn next_cut(ours: [Letter], theirs: [Letter], from: Cut, reached: Cut, reducer: Reducer) -> Cut? {
  for our_end in max(from.ours + 1, reached.ours)..=min(from.ours + lookahead, ours.size) {
    for their_end in max(from.theirs + 1, reached.theirs)..=min(
      from.theirs + lookahead,
      theirs.size,
    ) {
      cut = Cut { ours: our_end, theirs: their_end }
      (one, other) = (compared(ours[from.ours..our_end]), compared(theirs[from.theirs..their_end]))
      if cut != reached and look_alike(one, other, reducer) { return cut }
    }
  }

  none
}

fn look_alike(one: Str, other: Str, reducer: Reducer) -> Bool {
  one == other
    or reducer.skeleton(one).is_like(reducer.skeleton(other))
    or folding.fold(one) == folding.fold(other)
}

// Flawed characters are left out, since they're reported as flaws. Unknown ones stay, since a table
// may say what they look like, and so do those that may be drawn out of order.
fn letters(name: Name, span: Span) -> List<Letter> {
  left_out = name.flaws.filter(flaw => flaw.kind is not :unknown | :out_of_order)
  skipped = Set.of(left_out.map(flaw => flaw.index))
  var found = List<Letter>()
  for index, character in UnicodeData.describe(name.text) {
    if not span.has(index) or skipped.has(index) { continue }
    if found.is_empty() or not character.is_mark() { found.push(Letter {}) }
    edit letter = found[found.size - 1]
    letter.indexes.push(index)
    letter.text.push_char(character.char)
    letter.compared.push_char(character.char)
  }

  found
}

// Has the letters compared by what the reading leaves of them, and drops those that it loses. If it
// loses a mark in another style, such as "´", that goes with the letter before it.
fn as_read(
  part: [Letter],
  reading: Reading,
  separators: Separators,
  lookalikes: Lookalikes,
) -> List<Letter> {
  var found = List<Letter>()
  for letter in part {
    pieces = separators.strip(letter.text, lookalikes)
    left = pieces.get(reading)
    is_lost_mark = left[0].is_empty() and readings.is_styled_mark(pieces, 0)
    if found.is_empty() or not is_lost_mark { found.push(Letter {}) }
    edit last = found[found.size - 1]
    last.indexes.extend(letter.indexes)
    last.text.add(letter.text)
    last.compared.add(left.join(""))
  }

  found.retain(letter => not letter.compared.is_empty())
  found
}

fn all_of(name: Name) -> Span { Span { start: 0, end: name.text.char_count() } }

fn text_of(chars: [Char]) -> Text { chars.map(char => "{char}").join("") }

fn compared(part: [Letter]) -> Text { part.map(letter => letter.compared).join("") }

fn spell(part: [Letter]) -> Text { part.map(letter => letter.text).join("") }
