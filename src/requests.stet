// What a newcomer typed, and the name that they'd get.
import ./flaws { Flaw }
import ./guards { Guards }
import ./lookalikes { Lookalikes }
import ./matches { Likeness, Match, Span }
import ./names { Name }
import ./naming { Naming }
import ./registry { Holder }

pub type Request {
  pub readonly typed: Name,
  pub readonly respelled: Name?,  // Only if the site would spell it differently.
}

spec fn is_made_from(name: Name, spelling: Str, lookalikes: Lookalikes, guards: Guards) -> Bool {
  any Name.requested(asked, table, used) returned made {
    asked == spelling and identical(table, lookalikes) and identical(used, guards) and made == name
  }
}

pub fn Request.new(line: Str, naming: Naming, lookalikes: Lookalikes, guards: Guards) -> Request {
  claim is_made_from(result.typed, line, lookalikes, guards)
  claim if naming is :as_typed { result.respelled is none }

  // It's respelled just if the site's spelling differs, and then that's searched too.
  claim any Naming.spell(used, text) returned spelling {
    used == naming and text == result.typed.text and match result.respelled {
      some(name) => spelling != text and is_made_from(name, spelling, lookalikes, guards)
      none => spelling == text
    }
  }

  typed = Name.requested(line, lookalikes, guards)
  spelling = naming.spell(typed.text)
  if spelling == typed.text { return Request { typed, respelled: none } }
  Request { typed, respelled: Name.requested(spelling, lookalikes, guards) }
}

// The name that the newcomer gets, if the request is accepted.
pub fn Request.name(self) -> read Name {
  if @respelled is some(name) { name } else { @typed }
}

// Returns the name for a refusal to show. That's the typed one, but if it has no faults of its own,
// it's given those of the respelled one. This only explains a refusal, and has no say in it.
pub fn Request.as_refused(self, clash: Holder?, lookalikes: Lookalikes, guards: Guards) -> Name {
  respelled = @respelled else return @typed
  if not @typed.is_clean() or respelled.is_clean() { return @typed }
  if respelled.was_too_long {
    return if clash is none { respelled } else { @typed }
  }

  origins = origins_in(@typed.text)
  var flawed = respelled.flaws.map(flaw => Flaw { ..flaw, index: origins[flaw.index].start })
  flawed.dedup_by(flaw => flaw.index)

  var matched =
    respelled.matches.map(found => placed_in(@typed, found, origins, lookalikes, guards))
  matched.sort_by(found => (found.span.start, found.span.end, found.guarded))
  matched.dedup_by(found => found.span)
  @typed.with_faults(flawed, matched)
}

// Moves a match in the plain spelling to the typed characters that it comes from. It's those that a
// refusal lines up. They usually match in no reading, and are then taken as they're written.
fn placed_in(
  typed: Name,
  found: Match,
  origins: [Span],
  lookalikes: Lookalikes,
  guards: Guards,
) -> Match {
  span = Span { start: origins[found.span.start].start, end: origins[found.span.end - 1].end }
  run = typed.text.char_list()[span.start..span.end].map(char => "{char}").join("")
  likeness = guards.likeness(run, found.guarded, lookalikes)
    else Likeness { reading: :as_written, is_close: false }
  Match { span, guarded: found.guarded, likeness }
}

// Returns the part of the text that each character of its plain spelling comes from.
fn origins_in(text: Str) -> List<Span> {
  var origins = List<Span>(), prefix = ""
  for index, char in text.char_list() {
    prefix.push_char(char)
    length = Naming.plain.spell(prefix).char_count()
    if length > origins.size {
      origins.grow_to(length, Span { start: index, end: index + 1 })
    } else {
      origins[origins.size - 1].end = index + 1  // It's an accent that has joined its letter.
    }
  }

  origins
}
