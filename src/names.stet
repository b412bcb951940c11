// A name, with all that's needed to judge it.
import ./flaws { Flaw }
import ./folding
import ./lookalikes { Lookalikes }
import ./unicode_data { UnicodeData }

pub type Name {
  pub readonly text: Text,  // In normal form C.
  pub readonly flaws: List<Flaw>,

  // The comparison form.
  pub readonly skeleton: Text,

  // Compared too, since a change of case can change a skeleton, as from "Νίκος" to "νίκος".
  pub readonly folded: Text,
}
  // These hold whatever Python answers.
  claim if flaws.is_plain_ascii(@text) {
    @flaws.size == 0 and @folded == @text.lower_ascii()
  } else if @flaws.size == 0 {
    every char in @text.char_list() { not flaws.is_blank(char) }
  }

// The spelling is only used to find its normal form, so nothing that follows can treat canonically
// equivalent spellings differently.
pub fn Name.new(spelling: Str, lookalikes: Lookalikes) -> Name uses UnicodeData {
  claim any UnicodeData.compose(asked) returned text { asked == spelling and text == result.text }
  claim any flaws.find(text) returned found { text == result.text and found == result.flaws }
  claim any folding.fold(text) returned folded { text == result.text and folded == result.folded }
  claim any Lookalikes.skeleton(used, text) returned skeleton {
    identical(used, lookalikes) and text == result.text and skeleton == result.skeleton
  }

  text = UnicodeData.compose(spelling)
  Name {
    flaws: flaws.find(text),
    skeleton: lookalikes.skeleton(text),
    folded: folding.fold(text),
    text,
  }
}

pub fn Name.is_clean(self) -> Bool { not @text.is_empty() and @flaws.is_empty() }

pub fn Name.flawed_indexes(self) -> Set<Size> { Set.of(@flaws.map(flaw => flaw.index)) }
