// A name, with all that's needed to judge it.
import ./flaws { Flaw }
import ./folding
import ./forms { Forms, Skeleton }
import ./guards { Guards }
import ./lookalikes { Lookalikes }
import ./matches { Match }
import ./unicode_data { UnicodeData }

pub const max_length = 64  // For a new name, in characters of normal form C.

pub type Name {
  pub readonly text: Text,  // In normal form C.
  pub readonly flaws: List<Flaw>,
  pub readonly forms: Forms<Skeleton>,
  pub readonly has_split_letter: Bool,

  // The matches of guarded names that count. Only a request is searched for them.
  pub readonly matches: List<Match> = [],
}
  // These hold whatever Python answers.
  claim if flaws.has_only_visible_ascii(@text) {
    @flaws.size == 0 and @forms.folded == @text.lower_ascii()
  } else if @flaws.size == 0 {
    every char in @text.char_list() { not flaws.is_blank(char) }
  }

// All that's known of the name was worked out from its text, by this table.
spec fn Name.follows_from_text(self, lookalikes: Lookalikes) -> Bool {
  (any flaws.find(text) returned found { text == @text and found == @flaws })
    and (any folding.fold(text) returned folded { text == @text and folded == @forms.folded })
    and (any Lookalikes.forms(used, text) returned found {
      identical(used, lookalikes) and text == @text and found == @forms
    })
    and @has_split_letter == lookalikes.split_letters.any_in(@text, @forms.folded)
}

// The spelling is only used to find its normal form, so nothing that follows can treat canonically
// equivalent spellings differently.
pub fn Name.new(spelling: Str, lookalikes: Lookalikes) -> Name uses UnicodeData {
  claim any UnicodeData.compose(asked) returned text { asked == spelling and text == result.text }
  claim result.follows_from_text(lookalikes)

  of_normal(UnicodeData.compose(spelling), lookalikes)
}

// A spelling that a newcomer could be given. One that's too long isn't kept, so it can't be
// compared or shown.
pub type Candidate = fits(Name) | too_long

// Like `Name.new`, but searches for guarded names too.
pub fn Candidate.new(spelling: Str, lookalikes: Lookalikes, guards: Guards) -> Candidate
    uses UnicodeData {
  claim any UnicodeData.compose(asked) returned text {
    asked == spelling and match result {
      :fits(name) => text.char_count() <= 64 and name.text == text
      :too_long => text.char_count() > 64
    }
  }

  claim if result is :fits(name) { name.follows_from_text(lookalikes) }
  claim if result is :fits(name) {
    any Guards.find(used, text, table) returned found {
      identical(used, guards)
        and identical(table, lookalikes)
        and text == name.text
        and found == name.matches
    }
  }

  text = UnicodeData.compose(spelling)
  if text.char_count() > max_length { return :too_long }
  found = guards.find(text, lookalikes)
  :fits(Name { ..of_normal(text, lookalikes), matches: found })
}

fn of_normal(take normal: Text, lookalikes: Lookalikes) -> Name {
  forms = lookalikes.forms(normal)
  Name {
    flaws: flaws.find(normal),
    has_split_letter: lookalikes.split_letters.any_in(normal, forms.folded),
    forms,
    text: normal,
  }
}

// Adds faults that only show once the name is respelled. One in ASCII never is.
pub fn Name.with_faults(self, flawed: [Flaw], matched: [Match]) -> Name {
  require not flaws.is_visible_ascii(@text)

  Name { ..self, flaws: @flaws + flawed, matches: @matches + matched }
}

pub fn Name.is_clean(self) -> Bool {
  not @text.is_empty()
    and @text.char_count() <= max_length
    and @flaws.is_empty()
    and @matches.is_empty()
}

// Says whether the two are alike even without the coarse comparison.
pub fn Name.is_closely_like(self, other: Name) -> Bool {
  @forms.fine.is_like(other.forms.fine) or @forms.folded == other.forms.folded
}

pub fn Name.is_like(self, other: Name) -> Bool {
  @is_closely_like(other)
    or ((@has_split_letter or other.has_split_letter) and @forms.coarse.is_like(other.forms.coarse))
}

pub fn Name.without_flaws_or_matches(self) -> Text {
  flawed = Set.of(@flaws.map(flaw => flaw.index))
  var kept = ""
  for index, char in @text.char_list() {
    is_matched = @matches.any(found => found.span.has(index))
    if not flawed.has(index) and not is_matched { kept.push_char(char) }
  }

  kept
}
