expect parse_line("l I\t1  # Thin strokes") == [("l", "I"), ("l", "1")]
expect parse_line("") == [] and parse_line(" # a b") == []
expect parse_line("iU+0307U+1F98Ax U+0023") == [("i\u{307}🦊x", "#")]
expect parse_line("rn # m") fails Problem.one_entry
expect parse_line("a U+200B") fails Problem.invisible_entry

test "a code that isn't a character's is refused" {
  code = each("", "41", "zzzz", "D800", "110000", "0000041")
  expect parse_line("a U+{code}") fails Problem.bad_code_point
}

test "any kind of space parts two entries" {
  space = each("\u{a0}", "\u{2003}", "\u{3000}")
  expect parse_line("口 ロ{space}囗") == [("口", "ロ"), ("口", "囗")]
}

expect parse_line("æ U+0430e") fails Problem.bad_code_point
expect parse_line("a u+0430") == [("a", "\u{430}")]

test "a letter or a digit after a code is never taken into it" {
  (code, char) = each(("0131", 'ı'), ("04cf", 'ӏ'), ("2019", '’'), ("1D41A", '𝐚'))
  (prefix, next) = (each("U+", "u+"), each("abcdefglz019AFZ".char_list()))

  // U+2019A is how Unicode writes another character, so nothing could tell that it wasn't meant.
  if code == "2019" and next is '0'..='9' | 'A'..='F' { return }

  line = "x {prefix}{code}{next}"
  if next.to_digit(16) is none {
    expect parse_line(line) == [("x", "{char}{next}")]
  } else {
    expect parse_line(line) fails Problem.bad_code_point
  }
}

fn is_refused(line: Str) -> Bool {
  _ = parse_line(line) catch _ { return true }
  false
}

test "a character's code is never read as a sequence of digits" (char: Char) {
  digits = Int(char).hex(each(4, 6))

  // Nothing could tell a code such as FACE from the word.
  if digits.bytes.all(byte => byte.is_letter()) { return }

  code = each(digits, digits.upper_ascii())
  expect is_refused(each("{code} ; x ; MA", "x {code}", "x, y\t{code}# Why"))
}

test "any other entry is read as it's written" {
  entry = each("1", "123", "1234567", "abba", "FACADE", "123g", "0x61", "１２３４", "0430,", ";")
  expect parse_line("x {entry}  # 0430") == [("x", entry)]
}
