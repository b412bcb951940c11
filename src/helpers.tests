import unicode
import ./table_file
import ./unicode_data { UnicodeData }

pub const sample_table: Str = embed "../sample/lookalikes.txt"

pub fn sample_pairs() -> List<(Text, Text)> {
  sample_table.lines().flat_map(line => table_file.parse_line(line))
}

pub fn is_mark(char: Char) -> Bool { unicode.category(char).label is "Mn" | "Me" }

// No later plane has a style with a mark. Python may not know the newest characters.
pub fn styles_with_marks() -> List<Text> {
  List
    .filled_by(0x20000, code => u32(code))
    .filter_map(code => "{try Char.of(code)}")
    .filter(char => unicode.nfkd(char) != unicode.nfd(char) and unicode.nfc(char) == char)
    .filter(char => unicode.nfkd(char).char_list().any(is_mark))
    .filter(char => UnicodeData.categories(char) != ["Cn"])
}
