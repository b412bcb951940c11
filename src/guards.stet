// Finds the staff's names inside longer ones.
import ./folding
import ./forms
import ./lookalikes { Lookalikes }
import ./matches { Likeness, Match, Span }
import ./names { Name }
import ./outlines { Trie }
import ./readings { Reading, Readings }
import ./runs
import ./separators { Separators }

pub type Guards {
  pub readonly separators: Separators,
  pub readonly guarded: List<Readings<Name>> = [],
  by_form: Map<Text, Set<Size>> = Map(),  // The guarded names that have each comparison form.
  innocent: Set<Text> = Set(),            // Folded.
  guarded_outlines: Trie = Trie(),
  innocent_outlines: Trie = Trie(),
}

pub data NothingToGuard {}

pub fn Guards.new(lookalikes: Lookalikes) -> Guards {
  Guards { separators: Separators.of(lookalikes) }
}

fn Guards.read(self, spelling: Str, lookalikes: Lookalikes) -> Readings<Name> {
  written = Name(spelling, lookalikes)
  pieces = @separators.strip(written.text, lookalikes)
  readings.map_rest(pieces, written, left => Name(left.join(""), lookalikes))
}

pub fn Guards.guard(edit self, spelling: Str, lookalikes: Lookalikes) {
  names = @read(spelling, lookalikes)
  if names.without_marks_in_any_style.forms.folded.is_empty() { fail NothingToGuard {} }
  for reading in readings.distinct(names) {
    name = names.get(reading)
    for key in forms.keys(name.forms) { @by_form.get_or_insert(key, Set()).add(@guarded.size) }
    @guarded_outlines.add_each(lookalikes.outlines_given_folded(name.text, name.forms.folded))
  }

  @guarded.push(names)
}

pub fn Guards.excuse(edit self, word: Str) {
  folded = folding.fold(word)
  @innocent_outlines.add(outlines.of_folded(folded))
  @innocent.add(folded)
}

// Returns the matches that count, in order. The text should be in normal form C.
pub fn Guards.find(self, text: Str, lookalikes: Lookalikes) -> List<Match> {
  if @guarded.is_empty() { return [] }

  // No run is tried that begins or ends with a character that its reading loses. Any match that it
  // makes in that reading holds a shorter one.
  pieces = @separators.strip(text, lookalikes)
  var suspects = Set<(Span, Size)>()
  for reading in readings.distinct(pieces) {
    suspects.add_all(@suspects_in(pieces.get(reading), lookalikes))
  }

  chars = pieces.as_written
  found = suspects.filter_map(((span, guarded)) => {
    likeness = try @likeness(chars[span.start..span.end].join(""), guarded, lookalikes)
    Match { span, guarded, likeness }
  })

  if found.is_empty() { return [] }

  words = runs.resembling(@innocent_outlines, chars, lookalikes)
  matches.that_count(
    found,
    words.filter(run => @innocent.has(run.forms.folded)).map(run => run.span),
  )
}

// Returns each run with the guarded names that it shares a form with, as it must to be like them.
fn Guards.suspects_in(self, pieces: [Text], lookalikes: Lookalikes) -> Set<(Span, Size)> {
  var suspects = Set<(Span, Size)>()
  for run in runs.resembling(@guarded_outlines, pieces, lookalikes) {
    for key in forms.keys(run.forms) {
      sharers = @by_form.get(key) else continue
      for guarded in sharers { suspects.add((run.span, guarded)) }
    }
  }

  suspects
}

// A run may match in several readings, and a refusal lines the two up in the first of these.
const clearest_first: [Reading; 3] = [
  :without_marks,               // No separator or mark can put the two out of step.
  :as_written,                  // One of those is part of a lookalike, as in "m()d".
  :without_marks_in_any_style,  // This is last, since what it loses may be standing for a letter.
]

// Returns none if the run doesn't match that guarded name.
pub fn Guards.likeness(self, run: Str, guarded: Size, lookalikes: Lookalikes) -> Likeness? {
  (ours, theirs) = (@read(run, lookalikes), @guarded[guarded])
  reading = try clearest_first.first_where(each => ours.get(each).is_like(theirs.get(each)))
  Likeness { reading, is_close: ours.get(reading).is_closely_like(theirs.get(reading)) }
}

pub fn Guards.has_match(self, text: Str, lookalikes: Lookalikes) -> Bool {
  not @find(text, lookalikes).is_empty()
}
