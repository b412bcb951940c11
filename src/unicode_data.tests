import unicode

test "short and long texts are normalized as Stet's own library does it" {
  text = "\u{301}ᾅ\u{323}\u{212b}가\u{11a8}\u{f73}\u{f71}e\u{302}\u{301}\u{323}".repeat(each(1, 50))
  expect UnicodeData.compose(text) == unicode.nfc(text)
  expect UnicodeData.decompose(text) == unicode.nfd(text)
}

test "tall stacks of marks are put in order too, wherever they stand" {
  stack = "\u{301}\u{323}\u{300}".repeat(each(9, 10, 40))
  text = "{stack}ᾅ{stack}e{stack}\u{f73}{stack}{each("", "z")}"
  expect UnicodeData.compose(text) == unicode.nfc(text)
  expect UnicodeData.decompose(text) == unicode.nfd(text)
}
