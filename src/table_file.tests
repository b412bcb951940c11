expect parse_line("l I\t1  # Thin strokes") == [("l", "I"), ("l", "1")]
expect parse_line("") == [] and parse_line(" # a b") == []
expect parse_line("iU+0307U+1F98Ax U+0023") == [("i\u{307}🦊x", "#")]
expect parse_line("rn # m") fails Problem.one_entry
expect parse_line("a U+200B") fails Problem.invisible_entry

test "a code that isn't a character's is refused" {
  code = each("", "41", "zzzz", "D800", "110000", "0000041")
  expect parse_line("a U+{code}") fails Problem.bad_code_point
}
