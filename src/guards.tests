import unicode
import ./helpers { is_mark, styles_with_marks }
import ./unicode_cache { UnicodeCache }
import ./unicode_data { UnicodeData }

with UnicodeData = UnicodeCache()

// Each match is written as its first and last positions, and its guarded name.
fn search(
  request: Str,
  guarded: [Text],
  extra: [(Text, Text)] = [],
  innocent: [Text] = [],
) -> List<Text> {
  lookalikes = Lookalikes.of(helpers.sample_pairs() + extra)
  var guards = Guards(lookalikes)
  for name in guarded { guards.guard(name, lookalikes) }
  for word in innocent { guards.excuse(word) }
  guards.find(request, lookalikes)
    .map(found => "{found.span.start + 1}-{found.span.end} {guarded[found.guarded]}")
}

test "a guarded name is found anywhere, in any disguise that would fool a whole name" {
  expect search("ADMINxaclrn1nxａd\u{200b}m\u{456}n", ["admin"])
    == ["1-5 admin", "7-13 admin", "15-20 admin"]
  expect search("admire_ad|min", ["admin"]) == []
}

test "separators and marks hide nothing, in either name" {
  expect search("a.d.m.í.n", ["admin"]) == ["1-9 admin"]
  expect search("myhelpdesk_Zoe", ["Zoë", "help-desk"]) == ["3-10 help-desk", "12-14 Zoë"]
}

test "no style of a mark hides anything, in either name" {
  set_time_limit(120s)
  lookalikes = Lookalikes.of([])
  unguarded = Guards(lookalikes)
  styles = styles_with_marks()
  expect styles.size > 150

  var missed = List<(Text, Text)>()
  for styled in styles {
    letters = unicode.nfkd(styled).char_list().filter(char => not is_mark(char) and char != ' ')
    spellings = [styled, unicode.nfkc(styled), letters.map(char => "{char}").join("")]
    for (one, other) in spellings.flat_map(one => spellings.map(other => (one, other))) {
      var guards = copy unguarded
      guards.guard("q{one}z", lookalikes)
      if not guards.has_match("q_{other}z", lookalikes) { missed.push((one, other)) }
    }
  }

  expect missed == []
}

test "a style of a mark still stands for whatever the table says, among separators and marks" {
  set_time_limit(120s)
  entry = each("x", "ж", "xy")

  // A ready-made character such as "΅" loses a mark of its own, as "é" does.
  styles = styles_with_marks().filter(styled => not unicode.nfd(styled).char_list().any(is_mark))
  missed = styles.filter(styled => {
    lookalikes = Lookalikes.of([(entry, styled)])
    var guards = Guards(lookalikes)
    guards.guard("q{entry}z", lookalikes)
    not guards.has_match("q\u{308}_{styled}z", lookalikes)
  })

  expect missed == []
}

test "a run also matches as it stands, where a separator or a mark is part of a lookalike" {
  expect search("xm()dx", ["mod"], [("o", "()")]) == ["2-5 mod"]
  expect search("xadm\u{345}nx", ["admin"]) == ["2-6 admin"]  // The iota below folds to an iota.
}

test "only a split letter in the run or the guarded name makes its looks count as one" {
  expect search("admi\u{3bd}", ["admin"]) == ["1-5 admin"]
  expect search("admiv_\u{3bd}", ["admin"]) == []
  expect search("xnan", ["\u{3bd}av"]) == ["2-4 \u{3bd}av"]
}

test "a run may end inside a sequence, but not inside a character" {
  expect search("modern", ["moder"]) == ["1-5 moder"]
  expect search("modem", ["moder"]) == []
}

test "a match doesn't count if it holds a shorter one of the same name" {
  expect search("_\u{200b}admin\u{308}_", ["admin"]) == ["3-7 admin"]
  expect search("[mod]", ["[mod]"]) == ["2-4 [mod]"]
}

test "matches may overlap, and each run is listed once, in order" {
  expect search("rootteam", ["team", "root_team", "r.00t", "root", "team"])
    == ["1-4 r.00t", "1-8 root_team", "5-8 team"]
  expect search("ababa", ["aba"]) == ["1-3 aba", "3-5 aba"]
}

test "a guarded name needs something visible besides separators and marks" {
  name = each("_-_", "\u{200b}", "\u{301}", "\u{2013} \u{301}", "≠", "´", "_ﾞ")
  expect search("a", [name]) fails NothingToGuard {}
}

fn search_for_admin(request: Str) -> List<Text> {
  search(request, ["admin"], innocent: ["Badminton", "admin", "minty", "cadmín"])
}

test "an innocent word excuses a match inside it, in any case or style" {
  expect search_for_admin(each("xbadmintonx", "ＢＡＤmin\u{200b}ton", "CADMÍN")) == []
}

test "a lookalike, a separator or a mark keeps a run from spelling an innocent word" {
  expect search_for_admin(each("badmint0n", "b\u{430}dminton", "badmin_ton", "badmintón", "cadmin"))
    == ["2-6 admin"]
}

test "an innocent word doesn't excuse a match that it only equals, overlaps or stands beside" {
  expect search_for_admin(each("admin", "adminty", "adminbadminton")) == ["1-5 admin"]
}

test "a match that's excused still stops a longer one from counting" {
  expect search_for_admin("cadmín_") == []
}

fn likeness_to(guarded: Str, run: Str) -> Likeness? {
  lookalikes = helpers.sample_with("o ()")
  var guards = Guards(lookalikes)
  guards.guard(guarded, lookalikes)
  guards.likeness(run, 0, lookalikes)
}

test likeness_to {
  "mod", "mod"        => Likeness { reading: :without_marks, is_close: true }
  "mod", "m()d"       => Likeness { reading: :as_written, is_close: true }
  "mód", "mo´d"       => Likeness { reading: :as_written, is_close: true }
  "mod", "m.o´d"      => Likeness { reading: :without_marks_in_any_style, is_close: true }
  "van", "\u{39d}.an" => Likeness { reading: :without_marks, is_close: false }
  "mod", "mad"        => none
}
