// Suggests free names in place of a refused one. The search only proposes names. Each is then
// judged just as a request is.
import ./flaws
import ./guards { Guards }
import ./lookalikes { Lookalikes }
import ./names { Candidate, Name }
import ./naming { Naming }
import ./readings
import ./registry { Holder, Registry, are_alike }
import ./requests { Request }
import ./separators { Separators }
import ./unicode_data { UnicodeData }

const wanted = 3
const fallback_stem = "user"

pub fn suggest(
  request: Candidate,
  clash: Holder?,
  registry: Registry,
  naming: Naming,
  lookalikes: Lookalikes,
  guards: Guards,
) -> List<Name> {
  claim every name in result { registry.judge(name) is :accepted }

  // Each was searched for guarded names, as a request is.
  claim every name in result {
    any Candidate.new(_, _, used) returned searched {
      identical(used, guards) and searched == :fits(name)
    }
  }

  // Each is already spelled the site's way.
  claim every name in result {
    any Naming.spell(used, text) returned spelling {
      used == naming and text == name.text and spelling == text
    }
  }

  // They could all be taken, one after another.
  claim every i in 0..result.size {
    every j in 0..i { not are_alike(result[j], result[i]) }
  }

  var stem = match request {
    :too_long => fallback_stem
    :fits(name) if name.matches.is_empty() => flawless(choose_stem(name, clash, naming), lookalikes)
    :fits(name) => stem_around_matches(name, lookalikes, guards.separators)
  }

  // Respelling can add flaws, as when "™" becomes "TM" in a right-to-left name.
  respelled = naming.spell(stem)
  if respelled != stem { stem = flawless(respelled, lookalikes) }

  // A number can't take a match away. A member's name may be too long to search all of it.
  if guards.has_match(shortened(stem, names.max_length), lookalikes) {
    if guards.has_match(fallback_stem, lookalikes) { return [] }
    stem = fallback_stem
  }

  var found = List<Name>(), number = 1
  while found.size < wanted {
    spelling = if number == 1 { stem } else { numbered(stem, number) }
    proposal = Request(spelling, naming, lookalikes, guards)
    var step = number
    if proposal.typed is :fits(name)
        and proposal.respelled is none
        and found.all(other => not other.is_like(name))
        and registry.judge(name) is :accepted {
      found.push(name)
      step = 1
    }

    // Doubling gets past a long run of taken numbers quickly, and ends a hopeless search.
    number = number.checked_add(step) else break
  }

  found
}

// Takes just enough characters off the end of the stem to make room for the number.
fn numbered(stem: Str, number: Int) -> Text {
  digits = "{number}"
  shortened(stem, names.max_length - digits.size) + digits
}

fn shortened(stem: Str, length: Size) -> Text {
  var text = ""
  for char in stem.char_list().first_items(length) { text.push_char(char) }
  text
}

// Taking out a letter leaves its accents on the one before, where they may be flaws in turn.
fn flawless(spelling: Str, lookalikes: Lookalikes) -> Text {
  var name = Name(spelling, lookalikes)
  while not name.flaws.is_empty() { name = Name(name.without_flaws_or_matches(), lookalikes) }
  name.text
}

// Trimming a separator may leave its accent stray, with another separator behind that.
fn stem_around_matches(request: Name, lookalikes: Lookalikes, separators: Separators) -> Text {
  var stem = request.without_flaws_or_matches()
  loop {
    trimmed = separators.trim(flawless(stem, lookalikes), lookalikes)
    if trimmed == stem { break }
    stem = trimmed
  }

  // Unicode files the half-width voicing marks as letters.
  pieces = separators.strip(stem, lookalikes)
  for index, category in UnicodeData.categories(stem) {
    if category.starts_with("L") and not readings.is_styled_mark(pieces, index) { return stem }
  }

  fallback_stem
}

// The stem is the request without its flaws. If it mixes foreign lookalikes into an ASCII name,
// the ASCII spelling is used instead, so that the trick isn't handed back.
fn choose_stem(request: Name, clash: Holder?, naming: Naming) -> Text {
  stem = request.without_flaws_or_matches()
  if stem.is_empty() { return fallback_stem }
  holder = clash else return stem
  if not flaws.is_visible_ascii(holder.text) { return stem }
  if is_mixed(stem) or is_mixed(naming.spell(stem)) { holder.text } else { stem }
}

fn is_mixed(text: Str) -> Bool {
  text.bytes.any(byte => byte.is_letter()) and not text.bytes.is_ascii()
}
