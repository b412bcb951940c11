expect parse_line("l I\t1  # Thin strokes") == [("l", "I"), ("l", "1")]
expect parse_line("") == [] and parse_line(" # a b") == []
expect parse_line("iU+0307U+1F98Ax U+0023") == [("i\u{307}🦊x", "#")]
expect parse_line("rn # m") fails Problem.one_entry
expect parse_line("a U+200B") fails Problem.invisible_entry

test "a code that isn't a character's is refused" {
  code = each("", "41", "zzzz", "D800", "110000", "0000041")
  expect parse_line("a U+{code}") fails Problem.bad_code_point
}

test "any kind of space parts two entries" {
  space = each("\u{a0}", "\u{2003}", "\u{3000}")
  expect parse_line("口 ロ{space}囗") == [("口", "ロ"), ("口", "囗")]
}

expect parse_line("æ U+0430e") fails Problem.bad_code_point
expect parse_line("a u+0430") == [("a", "\u{430}")]
