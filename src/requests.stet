// What a newcomer typed, and the name that they'd get.
import ./flaws { Flaw }
import ./guards { Guards }
import ./lookalikes { Lookalikes }
import ./matches { Likeness, Match, Span }
import ./names { Candidate, Name }
import ./naming { Naming }
import ./registry { Holder }

pub type Request {
  pub readonly typed: Candidate,
  pub readonly respelled: Candidate?,  // Only if the site would spell it differently.
}

spec fn is_made_from(
  candidate: Candidate,
  spelling: Str,
  lookalikes: Lookalikes,
  guards: Guards,
) -> Bool {
  any Candidate.new(asked, table, used) returned made {
    asked == spelling
      and identical(table, lookalikes)
      and identical(used, guards)
      and made == candidate
  }
}

pub fn Request.new(line: Str, naming: Naming, lookalikes: Lookalikes, guards: Guards) -> Request {
  claim is_made_from(result.typed, line, lookalikes, guards)
  claim if naming is :as_typed or result.typed is :too_long { result.respelled is none }

  // It's respelled just if the site's spelling differs, and then that's searched too.
  claim if result.typed is :fits(name) {
    any Naming.spell(used, text) returned spelling {
      used == naming and text == name.text and match result.respelled {
        some(other) => spelling != text and is_made_from(other, spelling, lookalikes, guards)
        none => spelling == text
      }
    }
  }

  typed = Candidate(line, lookalikes, guards)
  :fits(name) = typed else return Request { typed, respelled: none }
  spelling = naming.spell(name.text)
  if spelling == name.text { return Request { typed, respelled: none } }
  Request { typed, respelled: Candidate(spelling, lookalikes, guards) }
}

// What the newcomer is given, if the request is accepted.
pub fn Request.given(self) -> read Candidate {
  if @respelled is some(candidate) { candidate } else { @typed }
}

// A refusal shows what was typed. But if that has no faults of its own and the other spelling has,
// this returns what to show instead. It only explains a refusal, and has no say in it.
pub fn Request.shown_instead(
  self,
  clash: Holder?,
  lookalikes: Lookalikes,
  guards: Guards,
) -> Candidate? {
  :fits(typed) = @typed else return none
  if not typed.is_clean() { return none }
  match try @respelled {
    :too_long => if clash is none { :too_long } else { none }
    :fits(name) if name.is_clean() => none
    :fits(name) => :fits(with_faults_of(name, typed, lookalikes, guards))
  }
}

fn with_faults_of(respelled: Name, typed: Name, lookalikes: Lookalikes, guards: Guards) -> Name {
  origins = origins_in(typed.text)
  var flawed = respelled.flaws.map(flaw => Flaw { ..flaw, index: origins[flaw.index].start })
  flawed.dedup_by(flaw => flaw.index)

  var matched = respelled.matches.map(found => placed_in(typed, found, origins, lookalikes, guards))
  matched.sort_by(found => (found.span.start, found.span.end, found.guarded))
  matched.dedup_by(found => found.span)
  typed.with_faults(flawed, matched)
}

// Moves a match in the plain spelling to the typed characters that it comes from. It's those that a
// refusal lines up. They usually match in no reading, and are then taken as they're written.
fn placed_in(
  typed: Name,
  found: Match,
  origins: [Span],
  lookalikes: Lookalikes,
  guards: Guards,
) -> Match {
  span = Span { start: origins[found.span.start].start, end: origins[found.span.end - 1].end }
  run = typed.text.char_list()[span.start..span.end].map(char => "{char}").join("")
  likeness = guards.likeness(run, found.guarded, lookalikes)
    else Likeness { reading: :as_written, is_close: false }
  Match { span, guarded: found.guarded, likeness }
}

// Returns the part of the text that each character of its plain spelling comes from.
fn origins_in(text: Str) -> List<Span> {
  var origins = List<Span>(), prefix = ""
  for index, char in text.char_list() {
    prefix.push_char(char)
    length = Naming.plain.spell(prefix).char_count()
    if length > origins.size {
      origins.grow_to(length, Span { start: index, end: index + 1 })
    } else {
      origins[origins.size - 1].end = index + 1  // It's an accent that has joined its letter.
    }
  }

  origins
}
