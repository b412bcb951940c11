// Greek's iota below, as in "ᾳ", is the only mark that folds to a letter. If it were folded with
// the rest of a text, it could come between the alpha and a lookalike of one of the alpha's marks.
// So it stays a mark until the others are in order, and then has a step of its own.

pub const mark = '\u{345}'

// This style of it isn't a mark, and so needn't wait.
pub const spacing_form = '\u{37a}'

pub fn is_in(text: Str) -> Bool { text.contains("{mark}") }

pub fn to_letter(text: Str) -> Text { text.replace("{mark}", "ι") }
