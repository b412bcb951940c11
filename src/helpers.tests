import unicode
import ./lookalikes { Lookalikes }
import ./table_file
import ./unicode_data { UnicodeData }

pub const sample_table: Str = embed "../sample/lookalikes.txt"

// Reads `lines` as the command reads its table.
pub fn pairs_in(lines: Str) -> List<(Text, Text)> {
  lines.lines().flat_map(line => table_file.parse_line(line))
}

pub fn table_of(lines: Str) -> Lookalikes { Lookalikes.of(pairs_in(lines)) }

// These two have the sample table, and then the `extra` lines.
pub fn sample_pairs(extra: Str = "") -> List<(Text, Text)> { pairs_in("{sample_table}\n{extra}") }

pub fn sample_with(extra: Str) -> Lookalikes { Lookalikes.of(sample_pairs(extra)) }

pub fn is_mark(char: Char) -> Bool { unicode.category(char).label is "Mn" | "Me" }

// No later plane has a style with a mark. Python may not know the newest characters.
pub fn styles_with_marks() -> List<Text> {
  List
    .filled_by(0x20000, code => u32(code))
    .filter_map(code => "{try Char.of(code)}")
    .filter(char => unicode.nfkd(char) != unicode.nfd(char) and unicode.nfc(char) == char)
    .filter(char => unicode.nfkd(char).char_list().any(is_mark))
    .filter(char => UnicodeData.categories(char) != ["Cn"])
}
