// Words each verdict for a moderator.
import ./batch { Outcome }
import ./disguises { Disguise }
import ./flaws
import ./guards { Guards }
import ./lookalikes { Lookalikes }
import ./names { Name }
import ./registry { Holder }
import ./requests { Request }
import ./unicode_data { Character, UnicodeData }

pub fn describe(
  request: Request,
  outcome: Outcome,
  lookalikes: Lookalikes,
  guards: Guards,
) -> Text {
  claim if not outcome.is_accepted() {
    result.starts_with("refused")
  } else if request.respelled is none {
    request.given() is :fits(name) and result == "accepted {name.text}\n"
  } else {
    request.given() is :fits(name)
      and request.typed is :fits(typed)
      and result == "accepted {name.text}\n  typed as {typed.text}\n"
  }

  :refused(clash) = outcome.verdict else return describe_acceptance(request)
  var text = match outcome.shown_instead else request.typed {
    :fits(name) => describe_refusal(name, clash, lookalikes, guards)
    :too_long => "refused\n  the name is longer than {names.max_length} characters\n"
  }

  if not outcome.alternatives.is_empty() {
    text.add("  free: {outcome.alternatives.map(name => name.text).join(" ")}\n")
  }

  text
}

fn describe_acceptance(request: Request) -> Text {
  match (request.typed, request.respelled) {
    (:fits(typed), none) => "accepted {typed.text}\n"
    (:fits(typed), some(:fits(name))) => "accepted {name.text}\n  typed as {typed.text}\n"
    else => panic("a name that's too long is refused")
  }
}

fn describe_refusal(request: Name, clash: Holder?, lookalikes: Lookalikes, guards: Guards) -> Text {
  if request.text.is_empty() { return "refused\n  the name is empty\n" }

  characters = UnicodeData.describe(request.text)
  var text = "refused {printable(request)}\n"
  if clash is some(holder) {
    target = Name(holder.text, lookalikes)
    text.add("  looks like the {holder.source.label} {printable(target)}\n")
    for disguise in disguises.find(request, target, lookalikes) {
      text.add("  {describe_disguise(disguise, characters, lookalikes)}\n")
    }
  }

  for found in request.matches {
    place = "at {found.span.start + 1} to {found.span.end}"
    guarded = guards.guarded[found.guarded]
    text.add("  {place}, reads as the guarded name {printable(guarded.as_written)}\n")
    for disguise in disguises.find_in_match(request, found, lookalikes, guards) {
      text.add("  {describe_disguise(disguise, characters, lookalikes)}\n")
    }
  }

  for flaw in request.flaws {
    text.add("  at {flaw.index + 1}, {flaw.kind.reason}: {identify(characters[flaw.index])}\n")
  }

  text
}

fn describe_disguise(disguise: Disguise, characters: [Character], lookalikes: Lookalikes) -> Text {
  effect = if disguise.imitated.is_empty() {
    "easily missed"
  } else if flaws.is_visible_ascii(disguise.imitated) {
    "passes for {disguise.imitated}"
  } else {
    "passes for {printable(Name(disguise.imitated, lookalikes))}"
  }

  culprits = disguise.indexes.map(index => identify(characters[index])).join(", ")
  "at {disguise.indexes[0] + 1}, {effect}: {culprits}"
}

// Flawed characters are shown by their codes, so that they can't hide, or disturb the terminal.
fn printable(name: Name) -> Text {
  chars = name.text.char_list()
  var pieces = chars.map(char => "{char}")
  for flaw in name.flaws { pieces[flaw.index] = "<{code_point(chars[flaw.index])}>" }
  pieces.join("")
}

fn identify(character: Character) -> Text {
  code = code_point(character.char)
  if character.name is some(name) { "{code} {name}" } else { code }
}

fn code_point(char: Char) -> Text { "U+{Int(char).hex(4).upper_ascii()}" }
