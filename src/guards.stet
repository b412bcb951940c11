// Finds the staff's names inside longer ones.
import ./folding
import ./lookalikes { Lookalikes }
import ./matches { Match, Span }
import ./names { Name }
import ./separators { Separators }

// A text as it stands, and without its separators and marks.
pub data Reading { whole: Name, bare: Name }

fn Reading.is_like(self, other: Reading) -> Bool {
  @whole.is_like(other.whole) or @bare.is_like(other.bare)
}

pub type Guards {
  pub readonly separators: Separators,
  pub readonly guarded: List<Reading> = [],
  innocent: Set<Text> = Set(),  // Folded.
}

pub data NothingToGuard {}

pub fn Guards.new(lookalikes: Lookalikes) -> Guards {
  Guards { separators: Separators.of(lookalikes) }
}

pub fn Guards.read(self, spelling: Str, lookalikes: Lookalikes) -> Reading {
  whole = Name(spelling, lookalikes)
  Reading { bare: Name(@separators.strip(whole.text, lookalikes).join(""), lookalikes), whole }
}

pub fn Guards.guard(edit self, spelling: Str, lookalikes: Lookalikes) {
  reading = @read(spelling, lookalikes)
  if reading.bare.folded.is_empty() { fail NothingToGuard {} }
  @guarded.push(reading)
}

pub fn Guards.excuse(edit self, word: Str) { @innocent.add(folding.fold(word)) }

// Returns the matches that count, in order. The text should be in normal form C.
pub fn Guards.find(self, text: Str, lookalikes: Lookalikes) -> List<Match> {
  if @guarded.is_empty() { return [] }

  chars = text.char_list().map(char => "{char}")
  var found = List<Match>(), innocent = List<Span>()
  for start in 0..chars.size {
    for end in start + 1..=chars.size {
      reading = @read(chars[start..end].join(""), lookalikes)
      if @innocent.has(reading.whole.folded) { innocent.push(Span { start, end }) }
      for guarded, other in @guarded {
        if reading.is_like(other) { found.push(Match { span: Span { start, end }, guarded }) }
      }
    }
  }

  matches.that_count(found, innocent)
}

pub fn Guards.has_match(self, text: Str, lookalikes: Lookalikes) -> Bool {
  not @find(text, lookalikes).is_empty()
}
