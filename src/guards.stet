// Finds the staff's names inside longer ones.
import ./folding
import ./forms
import ./lookalikes { Lookalikes }
import ./matches { Match, Span }
import ./names { Name }
import ./outlines { Trie }
import ./runs
import ./separators { Separators }

// A text as it stands, and without its separators and marks, in the two ways of `Stripped`.
pub data Reading { whole: Name, bare: Name, barest: Name }

fn Reading.is_like(self, other: Reading) -> Bool {
  @whole.is_like(other.whole) or @bare.is_like(other.bare) or @barest.is_like(other.barest)
}

pub type Guards {
  pub readonly separators: Separators,
  pub readonly guarded: List<Reading> = [],
  by_form: Map<Text, Set<Size>> = Map(),  // The guarded names that have each comparison form.
  innocent: Set<Text> = Set(),            // Folded.
  guarded_outlines: Trie = Trie(),
  innocent_outlines: Trie = Trie(),
}

pub data NothingToGuard {}

pub fn Guards.new(lookalikes: Lookalikes) -> Guards {
  Guards { separators: Separators.of(lookalikes) }
}

pub fn Guards.read(self, spelling: Str, lookalikes: Lookalikes) -> Reading {
  whole = Name(spelling, lookalikes)
  stripped = @separators.strip(whole.text, lookalikes)
  bare = Name(stripped.bare.join(""), lookalikes)
  if stripped.barest == stripped.bare { return Reading { whole, bare, barest: bare } }
  Reading { whole, bare, barest: Name(stripped.barest.join(""), lookalikes) }
}

pub fn Guards.guard(edit self, spelling: Str, lookalikes: Lookalikes) {
  reading = @read(spelling, lookalikes)
  if reading.barest.forms.folded.is_empty() { fail NothingToGuard {} }
  for name in [reading.whole, reading.bare, reading.barest] {
    for key in forms.keys(name.forms) { @by_form.get_or_insert(key, Set()).add(@guarded.size) }
    @guarded_outlines.add_each(lookalikes.outlines(name.text))
  }

  @guarded.push(reading)
}

pub fn Guards.excuse(edit self, word: Str) {
  folded = folding.fold(word)
  @innocent_outlines.add(outlines.of_folded(folded))
  @innocent.add(folded)
}

// Returns the matches that count, in order. The text should be in normal form C.
pub fn Guards.find(self, text: Str, lookalikes: Lookalikes) -> List<Match> {
  if @guarded.is_empty() { return [] }

  chars = text.char_list().map(char => "{char}")
  stripped = @separators.strip(text, lookalikes)
  var candidates = @candidates_in(chars, lookalikes)

  // These skip the runs that begin or end with a separator or a mark. Any match that such a run
  // makes once it's stripped holds a shorter one.
  if stripped.bare != chars {
    candidates.add_all(@candidates_in(stripped.bare, lookalikes))
  }

  if stripped.barest != stripped.bare {
    candidates.add_all(@candidates_in(stripped.barest, lookalikes))
  }

  found = candidates.keys().filter(candidate => {
    run = chars[candidate.span.start..candidate.span.end].join("")
    @read(run, lookalikes).is_like(@guarded[candidate.guarded])
  })

  if found.is_empty() { return [] }

  words = runs.resembling(@innocent_outlines, chars, lookalikes)
  matches.that_count(
    found,
    words.filter(run => @innocent.has(run.forms.folded)).map(run => run.span),
  )
}

// Names can only be alike if they share a form.
fn Guards.candidates_in(self, pieces: [Text], lookalikes: Lookalikes) -> Set<Match> {
  var candidates = Set<Match>()
  for run in runs.resembling(@guarded_outlines, pieces, lookalikes) {
    for key in forms.keys(run.forms) {
      sharers = @by_form.get(key) else continue
      for guarded in sharers { candidates.add(Match { span: run.span, guarded }) }
    }
  }

  candidates
}

pub fn Guards.has_match(self, text: Str, lookalikes: Lookalikes) -> Bool {
  not @find(text, lookalikes).is_empty()
}
