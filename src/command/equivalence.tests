// Canonically equivalent spellings of the command's files get the same output.
import unicode
import server/scenarios { run_command, write_file }
import /src/main { as_file, output_for, site, with_sample_site }

// These are the characters that normalization composes, splits, replaces or reorders.
table Tricky    | text: Str {
  a             | "a"
  angstrom      | "\u{212b}"
  ring          | "\u{30a}"
  dot_below     | "\u{323}"
  two_accents   | "\u{344}"
  iota_below    | "\u{345}"
  three_accents | "ᾅ"
  syllable      | "가"
  final_jamo    | "\u{11a8}"
  qa            | "\u{958}"
  tibetan_vowel | "\u{f73}"
  en_quad       | "\u{2000}"
  next_line     | "\n"
}

// Stet's own library makes the other spellings, so Python isn't checked against itself.
test "canonically equivalent queues get the same output" (pieces: List<Tricky>) with scenarios {
  queue = pieces.map(piece => piece.text).join("")
  with_sample_site(() => {
    expected = output_for(queue)
    expect output_for(unicode.nfc(queue)) == expected
    expect output_for(unicode.nfd(queue)) == expected
  })
}

test "the limit on length falls at one place in any spelling" with scenarios {
  (name, count) = (each("ᾅ", "각", "\u{958}"), each(32, 33, 64, 65))
  queue = name.repeat(count)
  with_sample_site(() => {
    expected = output_for(queue)
    expect expected[0].contains("accepted") == (unicode.nfc(queue).char_count() <= 64)
    expect output_for(unicode.nfd(queue)) == expected
  })
}

type Word = List<Tricky> where 1 <= it.size <= 3
type Words = List<Word> where it.size <= 3
type TableLines = List<(Word, Word)> where it.size <= 3

// Each has a letter, so that it's visible, and can be an entry in the table.
fn word_of(word: Word) -> Text {
  "o" + word.map(piece => piece.text).join("").replace("\n", "e")
}

test "respelling the table, the reserved words or the existing names changes nothing" (
  lines: TableLines,
  reserved: Words,
  existing: Words,
) with scenarios {
  set_time_limit(120s)

  // The site's names are requested again, as they are and with each side of each line after them.
  (words, members) = (reserved.map(word_of), existing.map(word_of))
  entries = lines.flat_map(((one, other)) => [word_of(one), word_of(other)])
  queue =
    as_file((words + members + ["x"]).flat_map(name => ([""] + entries).map(entry => name + entry)))
  files = [
    ("table", as_file(lines.map(((one, other)) => "{word_of(one)} {word_of(other)}"))),
    ("reserved", as_file(words)),
    ("existing", as_file(members)),
  ]

  with_sample_site(() => {
    for (file, text) in files { write_file(file, text) }
    expected = run_command(site, input: queue)
    expect expected.exit_code == 0
    for (file, text) in files {
      for respelled in [unicode.nfc(text), unicode.nfd(text)].filter(other => other != text) {
        write_file(file, respelled)
        expect run_command(site, input: queue) == expected
      }

      write_file(file, text)
    }
  })
}

test "an entry of one character means the same in either spelling" with scenarios {
  // The ohm sign is equivalent to the capital omega.
  (listed, typed) = (each("\u{2126}", "\u{3a9}"), each("\u{2126}", "\u{3a9}"))
  with_sample_site(() => {
    write_file("table", "Q {listed}\nw ω\n")

    // It clashes with both, but is named as the one that this case looks like.
    write_file("existing", "w1\nq1\n")
    expect output_for("{typed}1")[..2]
      == ["1: refused \u{3a9}1", "  looks like the existing name q1"]
  })
}
