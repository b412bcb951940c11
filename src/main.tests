// These tests run the real main, and the real Python, on a simulated machine. They cover the
// options and the files. Those in command/ cover the verdicts, and use the helpers here.
import server/scenarios { CommandResult, run_command, write_file }
import ./helpers

// The command lines, each of which adds to the one before.
pub const site = "--table table --existing existing --reserved reserved"
pub const guarded_site = "{site} --guarded guarded"
pub const full_site = "{guarded_site} --innocent innocent"

// The files that aren't given are empty.
pub fn with_files(
  table: Str = "",
  existing: Str = "",
  reserved: Str = "",
  guarded: Str = "",
  innocent: Str = "",
  scene: fn(),
) {
  scenarios.run(main, autostart: false, () => {
    write_file("table", table)
    write_file("existing", existing)
    write_file("reserved", reserved)
    write_file("guarded", guarded)
    write_file("innocent", innocent)
    scene()
  })
}

pub fn with_sample_site(scene: fn()) {
  with_files(helpers.sample_table, existing: "paypal\n\nBill\nJosé\n", reserved: "admin\n", scene)
}

pub fn output_for(requests: [u8], options: Str = site) -> List<Text> {
  outcome = run_command(options, input: requests)
  expect outcome.exit_code == 0 and outcome.stderr == ""
  outcome.stdout.lines().map(line => "{line}")
}

pub fn headlines_for(requests: [u8]) -> List<Text> {
  output_for(requests).filter(line => not line.starts_with(" "))
}

pub fn stopped_by(message: Str) -> CommandResult {
  CommandResult { exit_code: 2, stderr: "lookalike: {message}\n" }
}

pub fn as_file(lines: [Text]) -> Text { lines.map(line => "{line}\n").join("") }

pub const too_long = "  the name is longer than 64 characters"

test "each line gets a verdict" with scenarios {
  with_sample_site(() => {
    expect output_for("") == []
    expect headlines_for("\u{feff}ann\r\n\r\nANN\nadrnin")
      == ["1: accepted ann", "2: refused", "3: refused ANN", "4: refused adrnin"]

    write_file("queue", "山田\n")
    expect run_command("{site} queue") == CommandResult { stdout: "1: accepted 山田\n" }
  })
}

test "with CR LF, a blank line is still a request, and still no member" with scenarios {
  with_files("m rn\r\n", existing: "\r\nbo\r\n", reserved: "admin\r\n", () => {
    write_file("queue", "adrnin\r\n\r\nadmin2\r\nbo\r\n")
    expect output_for("", "{site} queue") == [
      "1: refused adrnin",
      "  looks like the reserved word admin",
      "  at 3, passes for m: U+0072 LATIN SMALL LETTER R, U+006E LATIN SMALL LETTER N",
      "  free: adrnin4 adrnin5 adrnin6",
      "2: refused",
      "  the name is empty",
      "  free: user user2 user3",
      "3: accepted admin2",
      "4: refused bo",
      "  looks like the existing name bo",
      "  free: bo2 bo3 bo4",
    ]
  })
}

test "a blank line among the existing names isn't a member" with scenarios {
  with_sample_site(() => {
    expect output_for(" ") == [
      "1: refused <U+0020>",
      "  at 1, invisible character: U+0020 SPACE",
      "  free: user user2 user3",
    ]
  })
}

test "a damaged request doesn't hold up the queue" with scenarios {
  with_sample_site(() => {
    expect headlines_for(concat(["a", [0xff], "\nb"])) == ["1: refused a<U+FFFD>", "2: accepted b"]
  })
}

test "a fault in the site's files stops the run before any verdict" with scenarios {
  with_sample_site(() => {
    expect run_command("{site} x") == stopped_by("\"x\": no such file or folder")

    write_file("existing", concat(["a\n", [0xff]]))
    expect run_command(site, input: "b") == stopped_by("existing: line 2: it isn't UTF-8")

    write_file("table", "m rn\nw\n")
    expect run_command(site, input: "b")
      == stopped_by("table: line 2: a line needs at least two entries that look alike")
  })
}

test "names that are only parted by carriage returns aren't taken for one name" with scenarios {
  with_sample_site(() => {
    write_file("existing", "paypal\rBill\r")
    expect run_command(site, input: "paypal")
      == stopped_by("existing: line 1: lines have to end with LF or CR LF, and not CR alone")
  })
}

test "however a site's file ends its lines, every line counts or the run stops" with scenarios {
  (file, first, second) = each(
    ("table", "# Cyrillic", "a \u{430}"),
    ("existing", "ann", "paypal"),
    ("reserved", "root", "admin"),
  )
  (between, last) = (each("\n", "\r\n", "\r\r\n", "\n\r", "\r"), each("", "\n", "\r\n", "\r"))
  with_sample_site(() => {
    write_file(file, "{first}{between}{second}{last}")
    queue = "p\u{430}ypal\n\u{430}dmin"
    if between.contains("\n") {
      expect headlines_for(queue) == ["1: refused p\u{430}ypal", "2: refused \u{430}dmin"]
    } else {
      outcome = run_command(site, input: queue)
      expect outcome.exit_code == 2 and outcome.stdout == ""
    }
  })
}

test "Unicode's list of confusables isn't taken for a table" with scenarios {
  with_sample_site(() => {
    write_file("table", "# confusables.txt\n\n0430 ;\t0061 ;\tMA\t# ( \u{430} → a )\n")
    expect run_command(site, input: "p\u{430}ypal\n") == stopped_by(
      "table: line 3: a code needs U+ in front, and the digits 1111 are written 111U+0031"
    )
  })
}

test "a fault in the guarded names or the innocent words stops the run" with scenarios {
  file = each("guarded", "innocent")
  with_sample_site(() => {
    write_file(file, concat(["a\n", [0xff]]))
    expect run_command(full_site, input: "b") == stopped_by("{file}: line 2: it isn't UTF-8")
  })
}

const has_nul = "it has a NUL byte, so it may be UTF-16 and not UTF-8"

test "names in UTF-16 aren't taken for other names" with scenarios {
  with_sample_site(() => {
    write_file("existing", "\u{14}\u{4}<\u{4}8\u{4}B\u{4}@\u{4}8\u{4}9\u{4}\n\u{0}")
    expect run_command(site, input: "Дмитрий\n") == stopped_by("existing: line 2: {has_nul}")
  })
}

const site_files: List<Text> = ["table", "existing", "reserved", "guarded", "innocent"]

// Writes each character in `width` bytes, as UTF-16 and UTF-32 do for those of the first plane.
fn widened(text: Str, width: Size, is_big_endian: Bool) -> List<u8> {
  text.char_list().flat_map(char => {
    unit = u32(Int(char)).le_bytes()
    if is_big_endian { unit[..width].reversed() } else { copy unit[..width] }
  })
}

test "a site's file in UTF-16 or UTF-32 stops the run, whatever its script" with scenarios {
  (file, text) = (each(site_files), each("m rn\n", "Дмитрий\n", "山田\r\n", "دانا\n"))
  with_sample_site(() => {
    for (width, is_big_endian) in [(2, false), (2, true), (4, false), (4, true)] {
      write_file(file, widened(text, width, is_big_endian))
      outcome = run_command(full_site, input: "anna\n")
      expect outcome.exit_code == 2 and outcome.stdout == ""
      expect outcome.stderr.starts_with("lookalike: {file}: line ")
    }
  })
}

test "a NUL stops the run wherever it is in a site's file" with scenarios {
  (file, line) = (each(site_files), each("\u{0}", "a\u{0}b c", "a b # \u{0}", "a b\r\u{0}"))
  with_sample_site(() => {
    write_file(file, "m rn\n\n{line}\nw vv\n")
    expect run_command(full_site, input: "anna\n") == stopped_by("{file}: line 3: {has_nul}")
  })
}

test "a table may pair digits and semicolons, and a request may have a NUL" with scenarios {
  with_sample_site(() => {
    write_file("table", "# 0430 ; 0061\n; :\n111U+0031 x\nabba y\n")
    write_file("existing", "a:b\nx\n")
    ones = List.filled(4, "U+0031 DIGIT ONE").join(", ")
    expect output_for("a;b\n1111\nan\u{0}na\n") == [
      "1: refused a;b",
      "  looks like the existing name a:b",
      "  at 2, passes for :: U+003B SEMICOLON",
      "  free: a;b2 a;b3 a;b4",
      "2: refused 1111",
      "  looks like the existing name x",
      "  at 1, passes for x: {ones}",
      "  free: 11112 11113 11114",
      "3: refused an<U+0000>na",
      "  at 3, invisible character: U+0000",
      "  free: anna anna2 anna3",
    ]
  })
}

test "no option that the help lists can be given twice, though a file may be named like one"
    with scenarios {
  with_sample_site(() => {
    write_file("more", "")
    listed = run_command("--help").stdout.lines().filter(line => line.starts_with("  --"))
    expect listed.size >= 6
    for line in listed {
      [option, next, ..] = line.words().list() else panic("an option has no help")
      takes_file = next is "FILE" | "PATH"
      use = if takes_file { "{option} table" } else { "{option}" }
      other_use = if takes_file { "{option} more" } else { "{option}" }
      once = if site.contains(option) { site } else { "{site} {use}" }
      for twice in ["{use} {once}", "{once} {other_use}"] {
        expect run_command(twice, input: "anna\n")
          == stopped_by("{option} was given twice (see --help)")
      }
    }

    write_file("--plain", "anna\n")
    expect output_for("", "{site} --plain -- --plain") == ["1: accepted anna"]
  })
}

test "a table that may miss lookalikes gets a warning" with scenarios {
  with_sample_site(() => {
    write_file("table", each("aba bab\n", "aba Ж\nbab ж\n"))  // The second only joins them by case.
    outcome = run_command(site, input: "b")
    expect outcome.stdout == "1: accepted b\n" and outcome.stderr.contains("may be missed")
  })
}

test "such a table's lookalikes are still caught where they don't overlap" with scenarios {
  (a, b) = ("U+0061 LATIN SMALL LETTER A", "U+0062 LATIN SMALL LETTER B")
  with_files("aba bab\n", existing: "xaba\n", () => {
    outcome = run_command(site, input: "xbab\nanna\n")
    expect outcome.exit_code == 0 and outcome.stderr.contains("overlap")
    expect outcome.stdout == as_file([
      "1: refused xbab",
      "  looks like the existing name xaba",
      "  at 2, passes for aba: {b}, {a}, {b}",
      "  free: xbab2 xbab3 xbab4",
      "2: accepted anna",
    ])
  })
}
