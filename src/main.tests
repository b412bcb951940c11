// These tests run the real main, and the real Python, on a simulated machine.
import unicode
import server/scenarios { CommandResult, run_command, write_file }
import ./helpers
import ./model { Site, Spot }

// The command lines, each of which adds to the one before.
pub const site = "--table table --existing existing --reserved reserved"
pub const guarded_site = "{site} --guarded guarded"
pub const full_site = "{guarded_site} --innocent innocent"

// The files that aren't given are empty.
pub fn with_files(
  table: Str = "",
  existing: Str = "",
  reserved: Str = "",
  guarded: Str = "",
  innocent: Str = "",
  scene: fn(),
) {
  scenarios.run(main, autostart: false, () => {
    write_file("table", table)
    write_file("existing", existing)
    write_file("reserved", reserved)
    write_file("guarded", guarded)
    write_file("innocent", innocent)
    scene()
  })
}

pub fn with_sample_site(scene: fn()) {
  with_files(helpers.sample_table, existing: "paypal\n\nBill\nJosé\n", reserved: "admin\n", scene)
}

pub fn output_for(requests: [u8], options: Str = site) -> List<Text> {
  outcome = run_command(options, input: requests)
  expect outcome.exit_code == 0 and outcome.stderr == ""
  outcome.stdout.lines().map(line => "{line}")
}

pub fn headlines_for(requests: [u8]) -> List<Text> {
  output_for(requests).filter(line => not line.starts_with(" "))
}

pub fn stopped_by(message: Str) -> CommandResult {
  CommandResult { exit_code: 2, stderr: "lookalike: {message}\n" }
}

pub fn as_file(lines: [Text]) -> Text { lines.map(line => "{line}\n").join("") }

pub const too_long = "  the name is longer than 64 characters"

test "each line gets a verdict" with scenarios {
  with_sample_site(() => {
    expect output_for("") == []
    expect headlines_for("\u{feff}ann\r\n\r\nANN\nadrnin")
      == ["1: accepted ann", "2: refused", "3: refused ANN", "4: refused adrnin"]

    write_file("queue", "山田\n")
    expect run_command("{site} queue") == CommandResult { stdout: "1: accepted 山田\n" }
  })
}

test "a blank line among the existing names isn't a member" with scenarios {
  with_sample_site(() => {
    expect output_for(" ") == [
      "1: refused <U+0020>",
      "  at 1, invisible character: U+0020 SPACE",
      "  free: user user2 user3",
    ]
  })
}

test "a damaged request doesn't hold up the queue" with scenarios {
  with_sample_site(() => {
    expect headlines_for(concat(["a", [0xff], "\nb"])) == ["1: refused a<U+FFFD>", "2: accepted b"]
  })
}

test "a fault in the site's files stops the run before any verdict" with scenarios {
  with_sample_site(() => {
    expect run_command("{site} x") == stopped_by("\"x\": no such file or folder")

    write_file("existing", concat(["a\n", [0xff]]))
    expect run_command(site, input: "b") == stopped_by("existing: line 2: it isn't UTF-8")

    write_file("table", "m rn\nw\n")
    expect run_command(site, input: "b")
      == stopped_by("table: line 2: a line needs at least two entries that look alike")
  })
}

test "names that are only parted by carriage returns aren't taken for one name" with scenarios {
  with_sample_site(() => {
    write_file("existing", "paypal\rBill\r")
    expect run_command(site, input: "paypal")
      == stopped_by("existing: line 1: lines have to end with LF or CR LF, and not CR alone")
  })
}

test "however a site's file ends its lines, every line counts or the run stops" with scenarios {
  (file, first, second) = each(
    ("table", "# Cyrillic", "a \u{430}"),
    ("existing", "ann", "paypal"),
    ("reserved", "root", "admin"),
  )
  (between, last) = (each("\n", "\r\n", "\r\r\n", "\n\r", "\r"), each("", "\n", "\r\n", "\r"))
  with_sample_site(() => {
    write_file(file, "{first}{between}{second}{last}")
    queue = "p\u{430}ypal\n\u{430}dmin"
    if between.contains("\n") {
      expect headlines_for(queue) == ["1: refused p\u{430}ypal", "2: refused \u{430}dmin"]
    } else {
      outcome = run_command(site, input: queue)
      expect outcome.exit_code == 2 and outcome.stdout == ""
    }
  })
}

test "Unicode's list of confusables isn't taken for a table" with scenarios {
  with_sample_site(() => {
    write_file("table", "# confusables.txt\n\n0430 ;\t0061 ;\tMA\t# ( \u{430} → a )\n")
    expect run_command(site, input: "p\u{430}ypal\n") == stopped_by(
      "table: line 3: a code needs U+ in front, and the digits 1111 are written 111U+0031"
    )
  })
}

test "a fault in the guarded names or the innocent words stops the run" with scenarios {
  file = each("guarded", "innocent")
  with_sample_site(() => {
    write_file(file, concat(["a\n", [0xff]]))
    expect run_command(full_site, input: "b") == stopped_by("{file}: line 2: it isn't UTF-8")
  })
}

const has_nul = "it has a NUL byte, so it may be UTF-16 and not UTF-8"

test "names in UTF-16 aren't taken for other names" with scenarios {
  with_sample_site(() => {
    write_file("existing", "\u{14}\u{4}<\u{4}8\u{4}B\u{4}@\u{4}8\u{4}9\u{4}\n\u{0}")
    expect run_command(site, input: "Дмитрий\n") == stopped_by("existing: line 2: {has_nul}")
  })
}

const site_files: List<Text> = ["table", "existing", "reserved", "guarded", "innocent"]

// Writes each character in `width` bytes, as UTF-16 and UTF-32 do for those of the first plane.
fn widened(text: Str, width: Size, is_big_endian: Bool) -> List<u8> {
  text.char_list().flat_map(char => {
    unit = u32(Int(char)).le_bytes()
    if is_big_endian { unit[..width].reversed() } else { copy unit[..width] }
  })
}

test "a site's file in UTF-16 or UTF-32 stops the run, whatever its script" with scenarios {
  (file, text) = (each(site_files), each("m rn\n", "Дмитрий\n", "山田\r\n", "دانا\n"))
  with_sample_site(() => {
    for (width, is_big_endian) in [(2, false), (2, true), (4, false), (4, true)] {
      write_file(file, widened(text, width, is_big_endian))
      outcome = run_command(full_site, input: "anna\n")
      expect outcome.exit_code == 2 and outcome.stdout == ""
      expect outcome.stderr.starts_with("lookalike: {file}: line ")
    }
  })
}

test "a NUL stops the run wherever it is in a site's file" with scenarios {
  (file, line) = (each(site_files), each("\u{0}", "a\u{0}b c", "a b # \u{0}", "a b\r\u{0}"))
  with_sample_site(() => {
    write_file(file, "m rn\n\n{line}\nw vv\n")
    expect run_command(full_site, input: "anna\n") == stopped_by("{file}: line 3: {has_nul}")
  })
}

test "a table may pair digits and semicolons, and a request may have a NUL" with scenarios {
  with_sample_site(() => {
    write_file("table", "# 0430 ; 0061\n; :\n111U+0031 x\nabba y\n")
    write_file("existing", "a:b\nx\n")
    ones = List.filled(4, "U+0031 DIGIT ONE").join(", ")
    expect output_for("a;b\n1111\nan\u{0}na\n") == [
      "1: refused a;b",
      "  looks like the existing name a:b",
      "  at 2, passes for :: U+003B SEMICOLON",
      "  free: a;b2 a;b3 a;b4",
      "2: refused 1111",
      "  looks like the existing name x",
      "  at 1, passes for x: {ones}",
      "  free: 11112 11113 11114",
      "3: refused an<U+0000>na",
      "  at 3, invisible character: U+0000",
      "  free: anna anna2 anna3",
    ]
  })
}

test "no option that the help lists can be given twice, though a file may be named like one"
    with scenarios {
  with_sample_site(() => {
    write_file("more", "")
    listed = run_command("--help").stdout.lines().filter(line => line.starts_with("  --"))
    expect listed.size >= 6
    for line in listed {
      [option, next, ..] = line.words().list() else panic("an option has no help")
      takes_file = next is "FILE" | "PATH"
      use = if takes_file { "{option} table" } else { "{option}" }
      other_use = if takes_file { "{option} more" } else { "{option}" }
      once = if site.contains(option) { site } else { "{site} {use}" }
      for twice in ["{use} {once}", "{once} {other_use}"] {
        expect run_command(twice, input: "anna\n")
          == stopped_by("{option} was given twice (see --help)")
      }
    }

    write_file("--plain", "anna\n")
    expect output_for("", "{site} --plain -- --plain") == ["1: accepted anna"]
  })
}

test "a table that may miss lookalikes gets a warning" with scenarios {
  with_sample_site(() => {
    write_file("table", each("aba bab\n", "aba Ж\nbab ж\n"))  // The second only joins them by case.
    outcome = run_command(site, input: "b")
    expect outcome.stdout == "1: accepted b\n" and outcome.stderr.contains("may be missed")
  })
}

// Generated names are built from a few pieces, so that they often clash. `look` is what a reader
// takes the piece for.
table Piece  | text: Str  | look: Str {
  m          | "m"        | "rn"
  rn         | "rn"       | "rn"
  e          | "e"        | "e"
  cyrillic_e | "\u{435}"  | "e"
  wide_e     | "Ｅ"       | "e"
  e_acute    | "é"        | "e'"
  acute      | "\u{301}"  | "'"
  two        | "2"        | "2"
  hidden     | "\u{200b}" | ""
}

type Spelling = List<Piece> where it.size <= 3

fn queue_of(names: [Spelling]) -> Text {
  names.map(name => name.map(piece => piece.text).join("") + "\n").join("")
}

fn look_of(name: Spelling) -> Text { name.map(piece => piece.look).join("") }

test "verdicts match a simple model" (members: List<Spelling>, requests: List<Spelling>)
    with scenarios {
  var taken = members.map(look_of), expected = List<Bool>()
  for request in requests {
    look = look_of(request)
    is_flawed = request.has(:hidden) or look == "" or look.starts_with("'") or look.contains("''")
    is_accepted = not is_flawed and not taken.has(look)
    if is_accepted { taken.push(look) }
    expected.push(is_accepted)
  }

  with_sample_site(() => {
    write_file("existing", queue_of(members))
    expect headlines_for(queue_of(requests)).map(line => line.contains("accepted")) == expected
  })
}

// Returns the lines that are printed for each request.
fn reports_for(drawn: Site) -> List<List<Text>> {
  write_file("table", as_file(drawn.table()))
  write_file("reserved", as_file(drawn.reserved))
  write_file("existing", as_file(drawn.existing))
  write_file("guarded", as_file(drawn.guarded))
  write_file("innocent", as_file(drawn.innocent))
  var reports = List<List<Text>>()
  options = if drawn.is_plain { "{full_site} --plain" } else { "{full_site}" }
  for line in output_for(as_file(drawn.queue), options) {
    if not line.starts_with(" ") { reports.push([]) }
    reports[reports.size - 1].push(line)
  }

  reports
}

test "a whole site matches the model" (seed: u64) with scenarios {
  set_time_limit(120s)
  drawn = Site.draw(seed)
  with_sample_site(() => {
    reports = reports_for(drawn)
    expect reports.size == drawn.queue.size

    var taken = drawn.reserved + drawn.existing
    for index, request in drawn.queue {
      if model.is_clean(request) and not taken.any(name => drawn.are_alike(name, request)) {
        expect reports[index] == ["{index + 1}: accepted {model.shown(request)}"]
        taken.push(request)
      } else {
        expect reports[index][0] == "{index + 1}: refused {model.shown(request)}"
      }
    }

    // Each refusal offers three names that are free after the batch, and unlike each other.
    for refusal in reports.filter(lines => lines[0].contains("refused")) {
      offer = refusal[refusal.size - 1].strip_prefix("  free: ") else panic("no alternatives")
      offered = offer.words().list()
      expect offered.size == 3
      for index, name in offered {
        expect model.is_clean(name) and not taken.any(other => drawn.are_alike(name, other))
        expect not offered[..index].any(other => drawn.are_alike(name, other))
      }
    }
  })
}

// A line of a refusal, such as "  at 3, passes for m: U+0072 LATIN SMALL LETTER R, U+006E LATIN …".
data Pointer { position: Int, reason: Text, codes: List<Text> }

fn parse_pointer(line: Str) -> Pointer? {
  (position, rest) = (try line.strip_prefix("  at ")).cut_text(", ")
  (reason, culprits) = (try rest).cut_text(": ")
  codes = (try culprits).split_text(", ").map(culprit => "{culprit.cut(' ').0}")
  Pointer { position: try position.to_int(), reason, codes }
}

fn spell(spots: [Spot]) -> Text { spots.map(spot => "{spot.char}").join("") }

fn sound_spots(name: Str) -> List<Spot> {
  model.spots_of(name).filter(spot => spot.flaw is none or spot.flaw == model.out_of_order)
}

// Puts back what each disguise is said to pass for, and checks that this is true of it.
fn unmasked(request: Str, holder: Str, disguises: [Pointer], drawn: Site) -> Text {
  spots = sound_spots(request)
  names = (request, holder)
  var name = "", done = 0
  for disguise in disguises {
    start =
      spots.find_where(spot => spot.position == disguise.position) else panic("no such letter")
    culprits = spots[start..start + disguise.codes.size]
    expect culprits.map(spot => model.code_of(spot.char)) == disguise.codes

    (typed, imitated) = (spell(culprits), disguise.reason.trim_prefix("passes for "))
    expect typed != imitated and drawn.match_within(names, typed, imitated)

    // No letter at either end is blamed if the rest would do without it.
    for end in typed.char_list().map(char => "{char}") {
      if typed.strip_prefix(end) is some(ours) and imitated.strip_prefix(end) is some(theirs) {
        expect ours.starts_with("\u{301}") or not drawn.match_within(names, ours, theirs)
      }

      if typed.strip_suffix(end) is some(ours) and imitated.strip_suffix(end) is some(theirs) {
        expect end == "\u{301}" or not drawn.match_within(names, ours, theirs)
      }
    }

    name.add(spell(spots[done..start]) + imitated)
    done = start + culprits.size
  }

  name + spell(spots[done..])
}

test "a refusal names a real lookalike, and points to the right characters" (seed: u64)
    with scenarios {
  set_time_limit(120s)
  drawn = Site.draw(seed)
  with_sample_site(() => {
    var taken = drawn.reserved.map(word => ("reserved word", word))
      + drawn.existing.map(member => ("existing name", member))
    for index, lines in reports_for(drawn) {
      request = drawn.queue[index]
      pointers = lines.filter_map(line => parse_pointer(line))
      disguises = pointers.filter(pointer => pointer.reason.starts_with("passes for "))
      expect pointers[disguises.size..] == model.spots_of(request).filter_map(spot => Pointer {
        position: spot.position,
        reason: try spot.flaw,
        codes: [model.code_of(spot.char)],
      })

      alike = taken.filter(((_, name)) => drawn.are_alike(name, request))
      named = alike.first_where(
        ((label, name)) => lines.has("  looks like the {label} {model.shown(name)}")
      )
      if named is some((_, holder)) {
        expect unicode.nfc(unmasked(request, holder, disguises, drawn))
          == unicode.nfc(spell(sound_spots(holder)))
      } else {
        expect alike.is_empty() and disguises.is_empty()
        expect not lines.any(line => line.contains("looks like"))
      }

      if lines[0].contains("accepted") { taken.push(("newly accepted name", request)) }
    }
  })
}

test "printed alternatives are accepted, straight after the refusal or after the batch" (
  earlier: List<Spelling>,
  request: Spelling,
  later: List<Spelling>,
) with scenarios {
  with_sample_site(() => {
    // The request is made twice, so that it's sure to be refused.
    start = queue_of(earlier + [request, request])
    whole = start + queue_of(later)
    lines = output_for(whole)
    refusal = lines.find_where(line => line.starts_with("{earlier.size + 2}: refused"))
      else panic("no refusal")
    offer = lines[refusal..].filter_map(line => line.strip_prefix("  free: "))[0]
    for queue in [start, whole] {
      verdicts = headlines_for(queue + offer.replace(" ", "\n")).last_items(3)
      expect verdicts.all(line => line.contains("accepted"))
    }
  })
}

test "a site with guarded names matches the model, in any spelling" with scenarios {
  set_time_limit(120s)

  // The last seed guards a part of "user".
  expect_guarded_model(Site.draw_guarded(u64(each(List.filled_by(40, seed => seed) + [19491633]))))
}

test "a site with guarded names and free-standing accents matches the model" with scenarios {
  set_time_limit(120s)
  seed = u64(each(0..20))
  expect_guarded_model(Site.draw_guarded(seed).accented(seed))
}

fn expect_guarded_model(drawn: Site) {
  with_sample_site(() => {
    reports = reports_for(drawn)
    var taken = copy drawn.existing
    for index, request in drawn.queue {
      matches = drawn.matches_in(request)
      expect reports[index].filter(line => line.contains("reads as")) == matches

      is_free = model.is_clean(request) and not taken.any(name => drawn.are_alike(name, request))
      expect reports[index][0].contains("accepted") == (is_free and matches.is_empty())
      if reports[index][0].contains("accepted") { taken.push(request) }
    }

    for refusal in reports.filter(lines => lines[0].contains("refused")) {
      offer = refusal[refusal.size - 1].strip_prefix("  free: ") else {
        expect drawn.matches_in("user") != []
        continue
      }

      expect offer.words().count() == 3
      for name in offer.words() {
        expect model.is_clean(name) and not taken.any(other => drawn.are_alike(name, other))
        expect drawn.matches_in(name) == []
      }
    }

    respelled = Site {
      ..drawn,
      guarded: drawn.guarded.map(name => unicode.nfd(name)),
      innocent: drawn.innocent.map(word => unicode.nfd(word)),
      queue: drawn.queue.map(request => unicode.nfd(request)),
    }

    expect reports_for(respelled) == reports
  })
}

fn plain_site_for(seed: u64) -> Site {
  drawn = if seed % 2 == 0 { Site.draw(seed) } else { Site.draw_guarded(seed) }
  drawn.styled(seed)
}

test "a site with --plain matches the model, in any spelling" with scenarios {
  set_time_limit(120s)

  // The last seed has an empty request.
  drawn = plain_site_for(u64(each(List.filled_by(40, seed => seed) + [181])))
  with_sample_site(() => {
    reports = reports_for(drawn)
    var taken = drawn.reserved.map(word => ("reserved word", word))
      + drawn.existing.map(member => ("existing name", member))
    for index, request in drawn.queue {
      (typed, plain) = (unicode.nfc(request), model.plain_spelling(request))
      var alike = taken.filter(((_, name)) => drawn.are_alike(name, typed))
      if alike.is_empty() {
        alike = taken.filter(((_, name)) => drawn.are_alike(name, plain))
      }

      if alike.is_empty() and not drawn.has_fault(typed) and not drawn.has_fault(plain) {
        lines: List<Text> = ["{index + 1}: accepted {plain}", "  typed as {typed}"]
        expect reports[index] == lines[..if plain == typed { 1 } else { 2 }]
        taken.push(("newly accepted name", plain))
      } else if typed.is_empty() {
        expect reports[index][..2] == ["{index + 1}: refused", "  the name is empty"]
      } else {
        clashes = alike.map(((label, name)) => "  looks like the {label} {model.shown(name)}")
        expect_refusal(reports[index], typed, clashes, drawn)
      }
    }

    expect reports_for(Site { ..drawn, queue: drawn.queue.map(request => unicode.nfd(request)) })
      == reports
  })
}

// The refusal has to give one of the `clashes`, if there are any.
fn expect_refusal(lines: [Text], typed: Str, clashes: [Text], drawn: Site) {
  named = lines.filter(line => line.contains("looks like"))
  expect named.size == min(clashes.size, 1) and named.all(line => clashes.has(line))

  matches = lines.filter(line => line.contains("reads as"))
  plain = model.plain_spelling(typed)
  if drawn.has_fault(typed) or not drawn.has_fault(plain) {
    expect lines[0].ends_with(": refused {model.shown(typed)}")
    expect matches == drawn.matches_in(typed)
  } else {
    expect matches.is_empty() == drawn.matches_in(plain).is_empty()
    expect lines.any(line => line.contains(model.out_of_order)) == not model.is_clean(plain)
  }
}

test "with --plain, alternatives are plain, and are accepted just as printed" with scenarios {
  set_time_limit(120s)
  drawn = plain_site_for(u64(each(0..20)))
  with_sample_site(() => {
    refusals = reports_for(drawn).filter(lines => lines[0].contains("refused"))
    offers = refusals.filter_map(lines => lines[lines.size - 1].strip_prefix("  free: "))
    expect offers.size == refusals.size or drawn.has_fault("user")
    for offer in offers {
      expect offer.words().count() == 3
      for name in offer.words() { expect name == model.plain_spelling(name) }
    }

    for offer in offers.last_items(3) {
      offered = offer.words().map(name => "{name}")
      reports = reports_for(Site { ..drawn, queue: drawn.queue + offered })
      for index, name in offered {
        at = drawn.queue.size + index
        expect reports[at] == ["{at + 1}: accepted {name}"]
      }
    }
  })
}
