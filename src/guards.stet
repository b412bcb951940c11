// Finds the staff's names inside longer ones.
import ./folding
import ./forms
import ./lookalikes { Lookalikes }
import ./matches { Match, Span }
import ./names { Name }
import ./outlines { Trie }
import ./readings { Reading, Readings }
import ./runs
import ./separators { Separators }

pub type Guards {
  pub readonly separators: Separators,
  pub readonly guarded: List<Readings<Name>> = [],
  by_form: Map<Text, Set<Size>> = Map(),  // The guarded names that have each comparison form.
  innocent: Set<Text> = Set(),            // Folded.
  guarded_outlines: Trie = Trie(),
  innocent_outlines: Trie = Trie(),
}

pub data NothingToGuard {}

pub fn Guards.new(lookalikes: Lookalikes) -> Guards {
  Guards { separators: Separators.of(lookalikes) }
}

pub fn Guards.read(self, spelling: Str, lookalikes: Lookalikes) -> Readings<Name> {
  written = Name(spelling, lookalikes)
  readings.map(@separators.strip(written.text, lookalikes), pieces => {
    text = pieces.join("")
    if text == written.text { written } else { Name(text, lookalikes) }
  })
}

pub fn Guards.guard(edit self, spelling: Str, lookalikes: Lookalikes) {
  names = @read(spelling, lookalikes)
  if names.without_marks_in_any_style.forms.folded.is_empty() { fail NothingToGuard {} }
  for reading in readings.distinct(names) {
    name = names.get(reading)
    for key in forms.keys(name.forms) { @by_form.get_or_insert(key, Set()).add(@guarded.size) }
    @guarded_outlines.add_each(lookalikes.outlines(name.text))
  }

  @guarded.push(names)
}

pub fn Guards.excuse(edit self, word: Str) {
  folded = folding.fold(word)
  @innocent_outlines.add(outlines.of_folded(folded))
  @innocent.add(folded)
}

// Returns the matches that count, in order. The text should be in normal form C.
pub fn Guards.find(self, text: Str, lookalikes: Lookalikes) -> List<Match> {
  if @guarded.is_empty() { return [] }

  // No run is tried that begins or ends with a character that its reading loses. Any match that it
  // makes in that reading holds a shorter one.
  pieces = @separators.strip(text, lookalikes)
  var candidates = Set<Match>()
  for reading in readings.distinct(pieces) {
    candidates.add_all(@candidates_in(pieces.get(reading), lookalikes))
  }

  chars = pieces.as_written
  found = candidates.keys().filter(candidate => {
    run = @read(chars[candidate.span.start..candidate.span.end].join(""), lookalikes)
    Reading.all.any(reading => run.get(reading).is_like(@guarded[candidate.guarded].get(reading)))
  })

  if found.is_empty() { return [] }

  words = runs.resembling(@innocent_outlines, chars, lookalikes)
  matches.that_count(
    found,
    words.filter(run => @innocent.has(run.forms.folded)).map(run => run.span),
  )
}

// Names can only be alike if they share a form.
fn Guards.candidates_in(self, pieces: [Text], lookalikes: Lookalikes) -> Set<Match> {
  var candidates = Set<Match>()
  for run in runs.resembling(@guarded_outlines, pieces, lookalikes) {
    for key in forms.keys(run.forms) {
      sharers = @by_form.get(key) else continue
      for guarded in sharers { candidates.add(Match { span: run.span, guarded }) }
    }
  }

  candidates
}

pub fn Guards.has_match(self, text: Str, lookalikes: Lookalikes) -> Bool {
  not @find(text, lookalikes).is_empty()
}
