// Which requests the command refuses, and what it says of them.
import server/scenarios { write_file }
import /src/main { headlines_for, output_for, too_long, with_files, with_sample_site }

test "a refusal gives every reason" with scenarios {
  with_sample_site(() => {
    expect output_for("p\u{430}y\u{200b}pal\u{1b}") == [
      "1: refused p\u{430}y<U+200B>pal<U+001B>",
      "  looks like the existing name paypal",
      "  at 2, passes for a: U+0430 CYRILLIC SMALL LETTER A",
      "  at 4, invisible character: U+200B ZERO WIDTH SPACE",
      "  at 8, invisible character: U+001B",
      "  free: paypal2 paypal3 paypal4",
    ]
  })
}

test "each kind of flawed accent is named, and so is an unknown character" with scenarios {
  with_files("m rn\n", () => {
    expect output_for("René\u{301}\nx\u{301}\u{302}\u{303}\n\u{301}bo\nNguyễn\nal\u{e000}\n") == [
      "1: refused René<U+0301>",
      "  at 5, repeated accent: U+0301 COMBINING ACUTE ACCENT",
      "  free: René René2 René3",
      "2: refused x\u{301}\u{302}<U+0303>",
      "  at 4, too many accents on one letter: U+0303 COMBINING TILDE",
      "  free: x\u{301}\u{302} x\u{301}\u{302}2 x\u{301}\u{302}3",
      "3: refused <U+0301>bo",
      "  at 1, accent with nothing to sit on: U+0301 COMBINING ACUTE ACCENT",
      "  free: bo bo2 bo3",
      "4: accepted Nguyễn",
      "5: refused al<U+E000>",
      "  at 3, character with no known appearance: U+E000",
      "  free: al al2 al3",
    ]
  })
}

test "an unknown character that's in the table is the one that's pointed out" with scenarios {
  with_sample_site(() => {
    write_file("table", "a U+E000\n")
    write_file("existing", "ab\n\u{e000}c\n")
    expect output_for("\u{e000}b\nac").filter(line => line.contains("passes for")) == [
      "  at 1, passes for a: U+E000",
      "  at 1, passes for <U+E000>: U+0061 LATIN SMALL LETTER A",
    ]
  })
}

test "an alternative isn't one that a later request takes" with scenarios {
  with_sample_site(() => {
    expect output_for("Bill\nbi112") == [
      "1: refused Bill",
      "  looks like the existing name Bill",
      "  free: Bill4 Bill5 Bill6",
      "2: accepted bi112",
    ]
  })
}

test "a change of case with a lookalike is refused" with scenarios {
  with_sample_site(() => {
    write_file("existing", "Νίκος\nΕλένη\nnan\nRyan\n")
    expect headlines_for("EΛΈΝΗ") == ["1: refused EΛΈΝΗ"]  // Its first letter is Latin.
    expect output_for("νίκoς\nvίκος\nvan\nRuan") == [
      "1: refused νίκoς",
      "  looks like the existing name Νίκος",
      "  at 1, passes for Ν: U+03BD GREEK SMALL LETTER NU",
      "  at 4, passes for ο: U+006F LATIN SMALL LETTER O",
      "  free: νίκoς2 νίκoς3 νίκoς4",
      "2: refused vίκος",
      "  looks like the existing name Νίκος",
      "  at 1, passes for Ν: U+0076 LATIN SMALL LETTER V",
      "  free: vίκος2 vίκος3 vίκος4",
      "3: accepted van",
      "4: accepted Ruan",
    ]
  })
}

test "an upsilon clashes with both of its looks, which don't clash with each other" with scenarios {
  with_sample_site(() => {
    expect output_for("uρo\nΥρο\nYρo") == [
      "1: accepted uρo",
      "2: refused Υρο",
      "  looks like the newly accepted name uρo",
      "  at 1, passes for u: U+03A5 GREEK CAPITAL LETTER UPSILON",
      "  at 3, passes for o: U+03BF GREEK SMALL LETTER OMICRON",
      "  free: Υρο2 Υρο3 Υρο4",
      "3: accepted Yρo",
    ]
  })
}

test "a free-standing accent doesn't hide a lookalike of the letter before it" with scenarios {
  dotted_i = "passes for i: U+0069 LATIN SMALL LETTER I, U+0307 COMBINING DOT ABOVE"
  with_sample_site(() => {
    write_file("table", "i iU+0307\nâ ă\n")
    write_file("existing", "Ali¸\nMimi‗K\nTuâ¸\nJosé\n")
    expect output_for("Ali\u{307}¸\nMimi\u{307}‗K\nTuă¸\nTuâ\u{327}\nJose´\nAli\n") == [
      "1: refused Ali\u{307}¸",
      "  looks like the existing name Ali¸",
      "  at 3, {dotted_i}",
      "  free: Ali\u{307}¸2 Ali\u{307}¸3 Ali\u{307}¸4",
      "2: refused Mimi\u{307}‗K",
      "  looks like the existing name Mimi‗K",
      "  at 4, {dotted_i}",
      "  free: Mimi\u{307}‗K2 Mimi\u{307}‗K3 Mimi\u{307}‗K4",
      "3: refused Tuă¸",
      "  looks like the existing name Tuâ¸",
      "  at 3, passes for â: U+0103 LATIN SMALL LETTER A WITH BREVE",
      "  free: Tuă¸2 Tuă¸3 Tuă¸4",
      "4: refused Tuâ\u{327}",
      "  looks like the existing name Tuâ¸",
      "  at 3, passes for â¸: U+00E2 LATIN SMALL LETTER A WITH CIRCUMFLEX, U+0327 COMBINING CEDILLA",
      "  free: Tuâ\u{327}2 Tuâ\u{327}3 Tuâ\u{327}4",
      "5: refused Jose´",
      "  looks like the existing name José",
      "  at 4, passes for é: U+0065 LATIN SMALL LETTER E, U+00B4 ACUTE ACCENT",
      "  free: Jose´2 Jose´3 Jose´4",
      "6: accepted Ali",
    ]
  })
}

test "a digit in front can't imitate a digit behind" with scenarios {
  with_sample_site(() => {
    write_file("existing", "דן1\nمحمد123\n")
    expect output_for("1דן\n123محمد\nمحمد_7\n7eleven\n123") == [
      "1: refused <U+0031>דן",
      "  at 1, may be drawn out of order: U+0031 DIGIT ONE",
      "  free: דן דן2 דן3",
      "2: refused <U+0031><U+0032><U+0033>محمد",
      "  at 1, may be drawn out of order: U+0031 DIGIT ONE",
      "  at 2, may be drawn out of order: U+0032 DIGIT TWO",
      "  at 3, may be drawn out of order: U+0033 DIGIT THREE",
      "  free: محمد محمد2 محمد3",
      "3: accepted محمد_7",
      "4: accepted 7eleven",
      "5: accepted 123",
    ]
  })
}

test "a character that runs the other way is a flaw, and may be a disguise too" with scenarios {
  with_sample_site(() => {
    write_file("table", "l U+05D5\n")
    expect output_for("paypa\u{5d5}\nדןx\u{200b}\n\u{200f}sam") == [
      "1: refused paypa<U+05D5>",
      "  looks like the existing name paypal",
      "  at 6, passes for l: U+05D5 HEBREW LETTER VAV",
      "  at 6, may be drawn out of order: U+05D5 HEBREW LETTER VAV",
      "  free: paypa paypa2 paypa3",
      "2: refused דן<U+0078><U+200B>",
      "  at 3, may be drawn out of order: U+0078 LATIN SMALL LETTER X",
      "  at 4, invisible character: U+200B ZERO WIDTH SPACE",
      "  free: דן דן2 דן3",
      "3: refused <U+200F>sam",
      "  at 1, invisible character: U+200F RIGHT-TO-LEFT MARK",
      "  free: sam sam2 sam3",
    ]
  })
}

test "a request may have 64 characters, counted in normal form C" with scenarios {
  (longest, stem) = ("é".repeat(64), "é".repeat(63))
  queue = ["e\u{301}".repeat(64), longest, "b".repeat(65), "e\u{301}".repeat(65)]
  with_sample_site(() => {
    expect output_for(queue.join("\n")) == [
      "1: accepted {longest}",
      "2: refused {longest}",
      "  looks like the newly accepted name {longest}",
      "  free: {stem}2 {stem}3 {stem}4",
      "3: refused",
      too_long,
      "  free: user user2 user3",
      "4: refused",
      too_long,
      "  free: user user2 user3",
    ]
  })
}

test "a longer member is protected, but a longer request isn't compared" with scenarios {
  stem = "a".repeat(63)
  with_sample_site(() => {
    write_file("existing", "{stem}rn\n")
    write_file("reserved", "user\n")
    expect output_for("{stem}m\n{stem}rn") == [
      "1: refused {stem}m",
      "  looks like the existing name {stem}rn",
      "  at 64, passes for rn: U+006D LATIN SMALL LETTER M",
      "  free: {stem}2 {stem}3 {stem}4",
      "2: refused",
      too_long,
      "  free: user2 user3 user4",
    ]
  })
}
