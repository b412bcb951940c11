import unicode

test "short and long texts are normalized as Stet's own library does it" {
  text = "\u{301}ᾅ\u{323}\u{212b}가\u{11a8}\u{f73}\u{f71}e\u{302}\u{301}\u{323}".repeat(each(1, 50))
  expect UnicodeData.compose(text) == unicode.nfc(text)
  expect UnicodeData.decompose(text) == unicode.nfd(text)
}
