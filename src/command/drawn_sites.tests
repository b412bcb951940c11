// Compares the command with model.tests, on the sites that it draws.
import unicode
import server/scenarios { write_file }
import /src/main { as_file, full_site, output_for, with_files }
import /src/model { Decision, Holder, Site, Spot }

fn with_site(drawn: Site, scene: fn()) {
  with_files(
    table: as_file(drawn.table()),
    existing: as_file(drawn.existing),
    reserved: as_file(drawn.reserved),
    guarded: as_file(drawn.guarded),
    innocent: as_file(drawn.innocent),
    scene,
  )
}

// Returns the lines that are printed for each request.
fn reports_for(queue: [Text], drawn: Site) -> List<List<Text>> {
  var reports = List<List<Text>>()
  options = if drawn.is_plain { "{full_site} --plain" } else { "{full_site}" }
  for line in output_for(as_file(queue), options) {
    if not line.starts_with(" ") { reports.push([]) }
    reports[reports.size - 1].push(line)
  }

  reports
}

// Checks each verdict, and each refusal's alternatives. Returns what was printed.
fn expect_model(drawn: Site) -> List<List<Text>> {
  (reports, batch) = (reports_for(drawn.queue, drawn), drawn.decide())
  expect reports.size == drawn.queue.size
  for index, decision in batch.decisions {
    if decision.is_accepted {
      expect_acceptance(reports[index], index + 1, decision)
    } else {
      expect_refusal(reports[index], index + 1, decision, drawn)
      expect_alternatives(offered_in(reports[index]), batch.taken, drawn)
    }
  }

  reports
}

fn expect_acceptance(lines: [Text], number: Int, decision: Decision) {
  both: List<Text> = ["{number}: accepted {decision.given}", "  typed as {decision.typed}"]
  expect lines == both[..if decision.given == decision.typed { 1 } else { 2 }]
}

fn expect_refusal(lines: [Text], number: Int, decision: Decision, drawn: Site) {
  (typed, given) = (decision.typed, decision.given)
  matches = lines.filter(line => line.contains("reads as"))
  if typed.is_empty() {
    expect lines[..2] == ["{number}: refused", "  the name is empty"] and matches == []
    return
  }

  named = lines.filter(line => line.contains("looks like"))
  expect named.size == min(decision.clashes.size, 1)
  expect named.all(line => decision.clashes.any(holder => holder.line() == line))

  if given == typed or drawn.has_fault(typed) or not drawn.has_fault(given) {
    expect lines[0] == "{number}: refused {model.shown(typed)}"
    expect matches == drawn.matches_in(typed)
  } else {
    expect matches.is_empty() == drawn.matches_in(given).is_empty()
    expect lines.any(line => line.contains(model.out_of_order)) == not model.is_clean(given)
  }
}

fn offered_in(lines: [Text]) -> List<Text> {
  offer = lines[lines.size - 1].strip_prefix("  free: ") else return []
  offer.words().map(name => "{name}")
}

// A refusal offers three names that are free after the batch, and unlike each other.
fn expect_alternatives(offered: [Text], taken: [Holder], drawn: Site) {
  expect offered.size == 3 or (offered.is_empty() and drawn.matches_in("user") != [])
  for index, name in offered {
    expect not drawn.has_fault(name) and drawn.clashes_of(name, taken) == []
    expect not offered[..index].any(other => drawn.are_alike(name, other))
    expect not drawn.is_plain or name == model.plain_spelling(name)
  }
}

// A line of a refusal, such as "  at 3, passes for m: U+0072 LATIN SMALL LETTER R, U+006E LATIN …".
data Pointer { position: Int, reason: Text, codes: List<Text> }

fn parse_pointer(line: Str) -> Pointer? {
  (position, rest) = (try line.strip_prefix("  at ")).cut_text(", ")
  (reason, culprits) = (try rest).cut_text(": ")
  codes = (try culprits).split_text(", ").map(culprit => "{culprit.cut(' ').0}")
  Pointer { position: try position.to_int(), reason, codes }
}

fn spell(spots: [Spot]) -> Text { spots.map(spot => "{spot.char}").join("") }

fn sound_spots(name: Str) -> List<Spot> {
  model.spots_of(name).filter(spot => spot.flaw is none or spot.flaw == model.out_of_order)
}

// Puts back what each disguise is said to pass for, and checks that this is true of it.
fn unmasked(request: Str, holder: Str, disguises: [Pointer], drawn: Site) -> Text {
  spots = sound_spots(request)
  names = (request, holder)
  var name = "", done = 0
  for disguise in disguises {
    start =
      spots.find_where(spot => spot.position == disguise.position) else panic("no such letter")
    culprits = spots[start..start + disguise.codes.size]
    expect culprits.map(spot => model.code_of(spot.char)) == disguise.codes

    (typed, imitated) = (spell(culprits), disguise.reason.trim_prefix("passes for "))
    expect typed != imitated and drawn.match_within(names, typed, imitated)

    // No letter at either end is blamed if the rest would do without it.
    for end in typed.char_list().map(char => "{char}") {
      if typed.strip_prefix(end) is some(ours) and imitated.strip_prefix(end) is some(theirs) {
        expect ours.starts_with("\u{301}") or not drawn.match_within(names, ours, theirs)
      }

      if typed.strip_suffix(end) is some(ours) and imitated.strip_suffix(end) is some(theirs) {
        expect end == "\u{301}" or not drawn.match_within(names, ours, theirs)
      }
    }

    name.add(spell(spots[done..start]) + imitated)
    done = start + culprits.size
  }

  name + spell(spots[done..])
}

fn expect_pointers(lines: [Text], decision: Decision, drawn: Site) {
  pointers = lines.filter_map(line => parse_pointer(line))
  disguises = pointers.filter(pointer => pointer.reason.starts_with("passes for "))
  expect pointers[disguises.size..] == model.spots_of(decision.typed).filter_map(spot => Pointer {
    position: spot.position,
    reason: try spot.flaw,
    codes: [model.code_of(spot.char)],
  })

  if decision.clashes.first_where(holder => lines.has(holder.line())) is some(holder) {
    expect unicode.nfc(unmasked(decision.typed, holder.name, disguises, drawn))
      == unicode.nfc(spell(sound_spots(holder.name)))
  } else {
    expect decision.clashes.is_empty() and disguises.is_empty()
    expect not lines.any(line => line.contains("looks like"))
  }
}

test "a whole site matches the model" (seed: u64) with scenarios {
  set_time_limit(120s)
  drawn = Site.draw(seed)
  with_site(drawn, () => { _ = expect_model(drawn) })
}

test "a refusal names a real lookalike, and points to the right characters" (seed: u64)
    with scenarios {
  set_time_limit(120s)
  drawn = Site.draw(seed)
  decisions = drawn.decide().decisions
  with_site(drawn, () => {
    for index, lines in reports_for(drawn.queue, drawn) {
      expect_pointers(lines, decisions[index], drawn)
    }
  })
}

fn decomposed(names: [Text]) -> List<Text> { names.map(name => unicode.nfd(name)) }

fn expect_model_in_any_spelling(drawn: Site) {
  with_site(drawn, () => {
    reports = expect_model(drawn)
    write_file("guarded", as_file(decomposed(drawn.guarded)))
    write_file("innocent", as_file(decomposed(drawn.innocent)))
    expect reports_for(decomposed(drawn.queue), drawn) == reports
  })
}

test "a site with guarded names matches the model, in any spelling" with scenarios {
  set_time_limit(120s)

  // The last seed guards a part of "user".
  seed = u64(each(List.filled_by(40, at => at) + [19491633]))
  expect_model_in_any_spelling(Site.draw_guarded(seed))
}

test "a site with guarded names and free-standing accents matches the model" with scenarios {
  set_time_limit(120s)
  seed = u64(each(0..20))
  expect_model_in_any_spelling(Site.draw_guarded(seed).accented(seed))
}

fn plain_site_for(seed: u64) -> Site {
  drawn = if seed % 2 == 0 { Site.draw(seed) } else { Site.draw_guarded(seed) }
  drawn.styled(seed)
}

test "a site with --plain matches the model, in any spelling" with scenarios {
  set_time_limit(120s)

  // The last seed has an empty request.
  seed = u64(each(List.filled_by(40, at => at) + [181]))
  expect_model_in_any_spelling(plain_site_for(seed))
}

test "with --plain, alternatives are accepted just as printed" with scenarios {
  set_time_limit(120s)
  drawn = plain_site_for(u64(each(0..20)))
  with_site(drawn, () => {
    offers = reports_for(drawn.queue, drawn).map(offered_in).filter(names => not names.is_empty())
    for offered in offers.last_items(3) {
      reports = reports_for(drawn.queue + offered, drawn)
      for index, name in offered {
        at = drawn.queue.size + index
        expect reports[at] == ["{at + 1}: accepted {name}"]
      }
    }
  })
}
