import unicode
import ./model

fn plainly(text: Str) -> Text { Naming.plain.spell(text) }

test plainly {
  "ｔａｒｏ"        => "taro"
  "𝓛𝓾𝓷𝓪"            => "Luna"
  "ﬁona_x²"         => "fiona_x2"
  "Ｊｏｓｅ\u{301}" => "José"
  "ﾀﾛｳ１"           => "ﾀﾛｳ1"
  "น้ำ"              => "น้ำ"
  "Straße½ǆẛ"       => "Straße½ǆẛ"
}

expect Naming.as_typed.spell("ｔａｒｏ") == "ｔａｒｏ"

test "each character is spelled as in the model, and a plain spelling is its own" {
  set_time_limit(120s)
  mark = each("", "\u{307}")

  // No later plane has a style of ASCII. Python may not know the newest characters.
  for start in 0..0x20000 by 0x100 {
    block = List.filled_by(0x100, at => u32(start + at)).filter_map(code => Char.of(code))
    categories = UnicodeData.categories(block.map(char => "{char}").join(""))
    var text = ""
    for index, char in block {
      if categories[index] != "Cn" { text.add("{char}{mark}") }
    }

    plain = plainly(unicode.nfc(text))
    expect plain == model.plain_spelling(text) and plainly(plain) == plain
  }
}
