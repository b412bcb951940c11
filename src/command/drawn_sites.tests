// Compares the command with model.tests, on the sites that it draws.
import unicode
import server/scenarios { write_file }
import /src/main { as_file, full_site, output_for, with_sample_site }
import /src/model { Site, Spot }

// Returns the lines that are printed for each request.
fn reports_for(drawn: Site) -> List<List<Text>> {
  write_file("table", as_file(drawn.table()))
  write_file("reserved", as_file(drawn.reserved))
  write_file("existing", as_file(drawn.existing))
  write_file("guarded", as_file(drawn.guarded))
  write_file("innocent", as_file(drawn.innocent))
  var reports = List<List<Text>>()
  options = if drawn.is_plain { "{full_site} --plain" } else { "{full_site}" }
  for line in output_for(as_file(drawn.queue), options) {
    if not line.starts_with(" ") { reports.push([]) }
    reports[reports.size - 1].push(line)
  }

  reports
}

test "a whole site matches the model" (seed: u64) with scenarios {
  set_time_limit(120s)
  drawn = Site.draw(seed)
  with_sample_site(() => {
    reports = reports_for(drawn)
    expect reports.size == drawn.queue.size

    var taken = drawn.reserved + drawn.existing
    for index, request in drawn.queue {
      if model.is_clean(request) and not taken.any(name => drawn.are_alike(name, request)) {
        expect reports[index] == ["{index + 1}: accepted {model.shown(request)}"]
        taken.push(request)
      } else {
        expect reports[index][0] == "{index + 1}: refused {model.shown(request)}"
      }
    }

    // Each refusal offers three names that are free after the batch, and unlike each other.
    for refusal in reports.filter(lines => lines[0].contains("refused")) {
      offer = refusal[refusal.size - 1].strip_prefix("  free: ") else panic("no alternatives")
      offered = offer.words().list()
      expect offered.size == 3
      for index, name in offered {
        expect model.is_clean(name) and not taken.any(other => drawn.are_alike(name, other))
        expect not offered[..index].any(other => drawn.are_alike(name, other))
      }
    }
  })
}

// A line of a refusal, such as "  at 3, passes for m: U+0072 LATIN SMALL LETTER R, U+006E LATIN …".
data Pointer { position: Int, reason: Text, codes: List<Text> }

fn parse_pointer(line: Str) -> Pointer? {
  (position, rest) = (try line.strip_prefix("  at ")).cut_text(", ")
  (reason, culprits) = (try rest).cut_text(": ")
  codes = (try culprits).split_text(", ").map(culprit => "{culprit.cut(' ').0}")
  Pointer { position: try position.to_int(), reason, codes }
}

fn spell(spots: [Spot]) -> Text { spots.map(spot => "{spot.char}").join("") }

fn sound_spots(name: Str) -> List<Spot> {
  model.spots_of(name).filter(spot => spot.flaw is none or spot.flaw == model.out_of_order)
}

// Puts back what each disguise is said to pass for, and checks that this is true of it.
fn unmasked(request: Str, holder: Str, disguises: [Pointer], drawn: Site) -> Text {
  spots = sound_spots(request)
  names = (request, holder)
  var name = "", done = 0
  for disguise in disguises {
    start =
      spots.find_where(spot => spot.position == disguise.position) else panic("no such letter")
    culprits = spots[start..start + disguise.codes.size]
    expect culprits.map(spot => model.code_of(spot.char)) == disguise.codes

    (typed, imitated) = (spell(culprits), disguise.reason.trim_prefix("passes for "))
    expect typed != imitated and drawn.match_within(names, typed, imitated)

    // No letter at either end is blamed if the rest would do without it.
    for end in typed.char_list().map(char => "{char}") {
      if typed.strip_prefix(end) is some(ours) and imitated.strip_prefix(end) is some(theirs) {
        expect ours.starts_with("\u{301}") or not drawn.match_within(names, ours, theirs)
      }

      if typed.strip_suffix(end) is some(ours) and imitated.strip_suffix(end) is some(theirs) {
        expect end == "\u{301}" or not drawn.match_within(names, ours, theirs)
      }
    }

    name.add(spell(spots[done..start]) + imitated)
    done = start + culprits.size
  }

  name + spell(spots[done..])
}

test "a refusal names a real lookalike, and points to the right characters" (seed: u64)
    with scenarios {
  set_time_limit(120s)
  drawn = Site.draw(seed)
  with_sample_site(() => {
    var taken = drawn.reserved.map(word => ("reserved word", word))
      + drawn.existing.map(member => ("existing name", member))
    for index, lines in reports_for(drawn) {
      request = drawn.queue[index]
      pointers = lines.filter_map(line => parse_pointer(line))
      disguises = pointers.filter(pointer => pointer.reason.starts_with("passes for "))
      expect pointers[disguises.size..] == model.spots_of(request).filter_map(spot => Pointer {
        position: spot.position,
        reason: try spot.flaw,
        codes: [model.code_of(spot.char)],
      })

      alike = taken.filter(((_, name)) => drawn.are_alike(name, request))
      named = alike.first_where(
        ((label, name)) => lines.has("  looks like the {label} {model.shown(name)}")
      )
      if named is some((_, holder)) {
        expect unicode.nfc(unmasked(request, holder, disguises, drawn))
          == unicode.nfc(spell(sound_spots(holder)))
      } else {
        expect alike.is_empty() and disguises.is_empty()
        expect not lines.any(line => line.contains("looks like"))
      }

      if lines[0].contains("accepted") { taken.push(("newly accepted name", request)) }
    }
  })
}

test "a site with guarded names matches the model, in any spelling" with scenarios {
  set_time_limit(120s)

  // The last seed guards a part of "user".
  expect_guarded_model(Site.draw_guarded(u64(each(List.filled_by(40, seed => seed) + [19491633]))))
}

test "a site with guarded names and free-standing accents matches the model" with scenarios {
  set_time_limit(120s)
  seed = u64(each(0..20))
  expect_guarded_model(Site.draw_guarded(seed).accented(seed))
}

fn expect_guarded_model(drawn: Site) {
  with_sample_site(() => {
    reports = reports_for(drawn)
    var taken = copy drawn.existing
    for index, request in drawn.queue {
      matches = drawn.matches_in(request)
      expect reports[index].filter(line => line.contains("reads as")) == matches

      is_free = model.is_clean(request) and not taken.any(name => drawn.are_alike(name, request))
      expect reports[index][0].contains("accepted") == (is_free and matches.is_empty())
      if reports[index][0].contains("accepted") { taken.push(request) }
    }

    for refusal in reports.filter(lines => lines[0].contains("refused")) {
      offer = refusal[refusal.size - 1].strip_prefix("  free: ") else {
        expect drawn.matches_in("user") != []
        continue
      }

      expect offer.words().count() == 3
      for name in offer.words() {
        expect model.is_clean(name) and not taken.any(other => drawn.are_alike(name, other))
        expect drawn.matches_in(name) == []
      }
    }

    respelled = Site {
      ..drawn,
      guarded: drawn.guarded.map(name => unicode.nfd(name)),
      innocent: drawn.innocent.map(word => unicode.nfd(word)),
      queue: drawn.queue.map(request => unicode.nfd(request)),
    }

    expect reports_for(respelled) == reports
  })
}

fn plain_site_for(seed: u64) -> Site {
  drawn = if seed % 2 == 0 { Site.draw(seed) } else { Site.draw_guarded(seed) }
  drawn.styled(seed)
}

test "a site with --plain matches the model, in any spelling" with scenarios {
  set_time_limit(120s)

  // The last seed has an empty request.
  drawn = plain_site_for(u64(each(List.filled_by(40, seed => seed) + [181])))
  with_sample_site(() => {
    reports = reports_for(drawn)
    var taken = drawn.reserved.map(word => ("reserved word", word))
      + drawn.existing.map(member => ("existing name", member))
    for index, request in drawn.queue {
      (typed, plain) = (unicode.nfc(request), model.plain_spelling(request))
      var alike = taken.filter(((_, name)) => drawn.are_alike(name, typed))
      if alike.is_empty() {
        alike = taken.filter(((_, name)) => drawn.are_alike(name, plain))
      }

      if alike.is_empty() and not drawn.has_fault(typed) and not drawn.has_fault(plain) {
        lines: List<Text> = ["{index + 1}: accepted {plain}", "  typed as {typed}"]
        expect reports[index] == lines[..if plain == typed { 1 } else { 2 }]
        taken.push(("newly accepted name", plain))
      } else if typed.is_empty() {
        expect reports[index][..2] == ["{index + 1}: refused", "  the name is empty"]
      } else {
        clashes = alike.map(((label, name)) => "  looks like the {label} {model.shown(name)}")
        expect_refusal(reports[index], typed, clashes, drawn)
      }
    }

    expect reports_for(Site { ..drawn, queue: drawn.queue.map(request => unicode.nfd(request)) })
      == reports
  })
}

// The refusal has to give one of the `clashes`, if there are any.
fn expect_refusal(lines: [Text], typed: Str, clashes: [Text], drawn: Site) {
  named = lines.filter(line => line.contains("looks like"))
  expect named.size == min(clashes.size, 1) and named.all(line => clashes.has(line))

  matches = lines.filter(line => line.contains("reads as"))
  plain = model.plain_spelling(typed)
  if drawn.has_fault(typed) or not drawn.has_fault(plain) {
    expect lines[0].ends_with(": refused {model.shown(typed)}")
    expect matches == drawn.matches_in(typed)
  } else {
    expect matches.is_empty() == drawn.matches_in(plain).is_empty()
    expect lines.any(line => line.contains(model.out_of_order)) == not model.is_clean(plain)
  }
}

test "with --plain, alternatives are plain, and are accepted just as printed" with scenarios {
  set_time_limit(120s)
  drawn = plain_site_for(u64(each(0..20)))
  with_sample_site(() => {
    refusals = reports_for(drawn).filter(lines => lines[0].contains("refused"))
    offers = refusals.filter_map(lines => lines[lines.size - 1].strip_prefix("  free: "))
    expect offers.size == refusals.size or drawn.has_fault("user")
    for offer in offers {
      expect offer.words().count() == 3
      for name in offer.words() { expect name == model.plain_spelling(name) }
    }

    for offer in offers.last_items(3) {
      offered = offer.words().map(name => "{name}")
      reports = reports_for(Site { ..drawn, queue: drawn.queue + offered })
      for index, name in offered {
        at = drawn.queue.size + index
        expect reports[at] == ["{at + 1}: accepted {name}"]
      }
    }
  })
}
