// A name, with all that's needed to judge it.
import ./flaws { Flaw }
import ./folding
import ./lookalikes { Lookalikes }
import ./unicode_data { UnicodeData }

pub type Name {
  pub readonly text: Text,  // In normal form C.
  pub readonly flaws: List<Flaw>,

  // The comparison form.
  pub readonly skeleton: Text,

  // Compared too, since a change of case can change a skeleton, as from "Νίκος" to "νίκος".
  pub readonly folded: Text,

  // Compared if either name has a letter whose cases the table splits, as it may Greek's nu.
  pub readonly coarse_skeleton: Text,
  pub readonly has_split_letter: Bool,
}
  // These hold whatever Python answers.
  claim if flaws.is_plain_ascii(@text) {
    @flaws.size == 0 and @folded == @text.lower_ascii()
  } else if @flaws.size == 0 {
    every char in @text.char_list() { not flaws.is_blank(char) }
  }

// The spelling is only used to find its normal form, so nothing that follows can treat canonically
// equivalent spellings differently.
pub fn Name.new(spelling: Str, lookalikes: Lookalikes) -> Name uses UnicodeData {
  claim any UnicodeData.compose(asked) returned text { asked == spelling and text == result.text }
  claim any flaws.find(text) returned found { text == result.text and found == result.flaws }
  claim any folding.fold(text) returned folded { text == result.text and folded == result.folded }
  claim any Lookalikes.skeletons(used, text) returned skeletons {
    identical(used, lookalikes)
      and text == result.text
      and skeletons == (result.skeleton, result.coarse_skeleton)
  }

  claim result.has_split_letter == lookalikes.has_split_letter(result.text, result.folded)

  text = UnicodeData.compose(spelling)
  (skeleton, coarse_skeleton) = lookalikes.skeletons(text)
  folded = folding.fold(text)
  Name {
    flaws: flaws.find(text),
    has_split_letter: lookalikes.has_split_letter(text, folded),
    skeleton,
    coarse_skeleton,
    folded,
    text,
  }
}

pub fn Name.is_clean(self) -> Bool { not @text.is_empty() and @flaws.is_empty() }

// Says whether the two are alike even without the coarse comparison.
pub fn Name.is_closely_like(self, other: Name) -> Bool {
  @skeleton == other.skeleton or @folded == other.folded
}

pub fn Name.is_like(self, other: Name) -> Bool {
  @is_closely_like(other)
    or ((@has_split_letter or other.has_split_letter) and @coarse_skeleton == other.coarse_skeleton)
}

pub fn Name.without_flaws(self) -> Text {
  flawed = Set.of(@flaws.map(flaw => flaw.index))
  var kept = ""
  for index, char in @text.char_list() {
    if not flawed.has(index) { kept.push_char(char) }
  }

  kept
}
