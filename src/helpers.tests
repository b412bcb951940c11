import ./table_file

pub const sample_table: Str = embed "../sample/lookalikes.txt"

pub fn sample_pairs() -> List<(Text, Text)> {
  sample_table.lines().flat_map(line => table_file.parse_line(line))
}
