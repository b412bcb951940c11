// A name, with all that's needed to judge it.
import ./flaws { Flaw }
import ./folding
import ./lookalikes { Lookalikes }
import ./unicode_data { UnicodeData }

pub type Name {
  pub readonly text: Text,  // In normal form C.
  pub readonly flaws: List<Flaw>,

  // The comparison form.
  pub readonly skeleton: Text,

  // Compared too, since a change of case can change a skeleton, as from "Νίκος" to "νίκος".
  pub readonly folded: Text,
}

// The spelling is only used to find its normal form, so nothing that follows can treat canonically
// equivalent spellings differently.
pub fn Name.new(spelling: Str, lookalikes: Lookalikes) -> Name {
  text = UnicodeData.compose(spelling)
  Name {
    flaws: flaws.find(text),
    skeleton: lookalikes.skeleton(text),
    folded: folding.fold(text),
    text,
  }
}

pub fn Name.is_clean(self) -> Bool { not @text.is_empty() and @flaws.is_empty() }

pub fn Name.flawed_indexes(self) -> Set<Size> { Set.of(@flaws.map(flaw => flaw.index)) }
