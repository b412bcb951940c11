// A slow model of the command, written from SPEC.md, README.md and NOTES.md. It shares no code with
// the program, and uses Stet's own Unicode data in place of Python's.
import random { Rng }
import unicode

const hidden = '\u{200b}'
const acute = '\u{301}'
const free_acute = '´'
const vav = '\u{5d5}'  // The only character here that runs from right to left.

// The lines that a table may have. To find what a name looks like, each `from` is replaced by its
// `to`, in this order.
table Line   | entries: Str | from: Str  | to: Str {
  cyrillic_e | "e U+0435"   | "\u{435}"  | "e"
  accented_e | "é e"        | "e\u{301}" | "e"
  small_nu   | "v U+03BD"   | "\u{3bd}"  | "v"
  capital_nu | "N U+039D"   | "\u{3bd}"  | "n"
  capital_i  | "I l"        | "i"        | "l"
  one        | "1 l"        | "1"        | "l"
  hebrew_vav | "l U+05D5"   | "\u{5d5}"  | "l"
  two        | "2 Z"        | "2"        | "z"
  m          | "m rn"       | "m"        | "rn"
  w          | "w vv"       | "w"        | "vv"
  same_start | "ln lr"      | "lr"       | "ln"
}

// The pieces in a family are alike under some tables, and not under others.
const families: List<List<Text>> = [
  ["e", "E", "Ｅ", "\u{435}", "\u{415}", "é", "e\u{301}"],
  ["n", "N", "\u{39d}", "\u{3bd}", "r"],
  ["v", "\u{39d}", "\u{3bd}", "\u{1d6b4}"],
  ["l", "L", "I", "i", "1", "\u{5d5}"],
  ["m", "M", "rn", "nn"],
  ["w", "vv", "v\u{3bd}", "v"],
  ["2", "z", "3"],
]

pub data Site {
  lines: List<Line>,
  reserved: List<Text>,
  existing: List<Text>,
  queue: List<Text>,
  guarded: List<Text> = [],
  innocent: List<Text> = [],
  is_plain: Bool = false,

  // With this line in the table, a request can look different from its plain spelling.
  has_long_s: Bool = false,
}

// All the names are variations on three, so that they often clash.
pub fn Site.draw(seed: u64) -> Site {
  var rng = random.new(seed)
  var lines = Line.all.filter(_ => rng.below(4) > 0)
  rng.shuffle(edit lines)
  stems = List.filled_by(3, _ => List.filled_by(1 + rng.below(3), _ => rng.below(families.size)))
  names = List.filled_by(36, _ => vary(stems[rng.below(stems.size)], edit rng))
  Site { lines, reserved: names[..2], existing: names[2..6], queue: names[6..] }
}

fn vary(stem: [Int], edit rng: Rng) -> Text {
  var name = ""
  for family in stem.map(index => families[index]) {
    if rng.below(20) == 0 { name.push_char(acute) }
    name.add(family[rng.below(family.size)])
    if rng.below(20) == 0 { name.push_char(hidden) }
  }

  name
}

pub fn Site.table(self) -> List<Text> {
  var entries = @lines.map(line => "{line.entries}")
  if @has_long_s { entries.push("f ſ") }
  entries
}

pub fn plain_spelling(name: Str) -> Text {
  pieces = unicode.nfc(name).char_list().map(char => {
    form = unicode.nfkc("{char}")
    if form.bytes.is_ascii() { form } else { "{char}" }
  })

  unicode.nfc(pieces.join(""))
}

fn folded(name: Str) -> Text {
  unicode.fold_full(unicode.nfkd(name)).replace("{hidden}", "").replace(" ", "")
}

fn Site.look_of(self, name: Str, n_is_v: Bool) -> Text {
  // The two cases of nu only look different if the table lists both.
  var look = unicode.nfkd(if @has_long_s { name.replace("ſ", "f") } else { name })
  if @lines.has(:capital_nu) { look = look.replace("\u{39d}", "n") }
  look = folded(look)
  for line in Line.all.filter(line => @lines.has(line)) {
    while look.contains(line.from) { look = look.replace(line.from, line.to) }
    if n_is_v { look = look.replace("v", "n") }
  }

  look
}

// Compares a part of each of two names, or all of them.
pub fn Site.match_within(self, names: (Str, Str), one: Str, other: Str) -> Bool {
  // If the table lists both cases of nu, and either name has one, "n" and "v" count as one.
  n_is_v = @lines.has(:small_nu)
    and @lines.has(:capital_nu)
    and folded(names.0 + names.1).contains("\u{3bd}")
  folded(one) == folded(other) or @look_of(one, n_is_v) == @look_of(other, n_is_v)
}

pub fn Site.are_alike(self, one: Str, other: Str) -> Bool {
  @match_within((one, other), one, other)
}

// A character of a name in normal form C, with its position from 1 and the reason that it's flawed.
pub data Spot { char: Char, position: Int, flaw: Text? }

pub const out_of_order = "may be drawn out of order"

pub fn spots_of(name: Str) -> List<Spot> {
  var spots = List<Spot>(), letter = ""
  for index, char in unicode.nfc(name).char_list() {
    flaw: Text? = if char == hidden {
      "invisible character"
    } else if char == acute and letter == "" {
      "accent with nothing to sit on"
    } else if char == acute and unicode.nfd(letter).contains("{acute}") {
      "repeated accent"
    } else {
      letter = if char == acute { "{letter}{char}" } else { "{char}" }
      none
    }

    spots.push(Spot { char, position: index + 1, flaw })
  }

  first = spots.first_where(spot => unicode.is_letter(spot.char)) else return spots
  (start, runs_leftward) = (first.position, first.char == vav)
  for edit spot in spots {
    runs_other_way = unicode.is_letter(spot.char) and (spot.char == vav) != runs_leftward
    if spot.flaw is none and (runs_other_way or (runs_leftward and spot.position < start)) {
      spot.flaw = out_of_order
    }
  }

  spots
}

pub fn code_of(char: Char) -> Text { "U+{Int(char).hex(4).upper_ascii()}" }

pub fn shown(name: Str) -> Text {
  spots_of(name)
    .map(spot => if spot.flaw is none { "{spot.char}" } else { "<{code_of(spot.char)}>" })
    .join("")
}

pub fn is_clean(name: Str) -> Bool { name != "" and spots_of(name).all(spot => spot.flaw is none) }

const separators: List<Text> = ["_", ".", "\u{ff3f}"]

// Each request joins variations on the guarded names, and perhaps an innocent word that holds one.
pub fn Site.draw_guarded(seed: u64) -> Site {
  var rng = random.new(seed)
  lines = Line.all.filter(_ => rng.below(4) > 0)
  stems = List.filled_by(3, _ => List.filled_by(2, _ => rng.below(families.size)))
  words = List.filled_by(12, _ => with_separators(vary(stems[rng.below(3)], edit rng), edit rng))
  innocent = words[1..5].map(word => word + pick(["", "e", "n", "_"], edit rng))
  parts = words + innocent.map(word => unicode.upper(word)) + ["", "x"]
  queue = List.filled_by(10, _ => pick(parts, edit rng) + pick(parts, edit rng))
  Site { lines, reserved: [], existing: queue[..1], queue, guarded: words[..3], innocent }
}

fn pick(choices: [Text], edit rng: Rng) -> Text { choices[rng.below(choices.size)] }

fn with_separators(word: Str, edit rng: Rng) -> Text {
  var text = ""
  for char in word.chars {
    text.push_char(char)
    if rng.below(6) == 0 { text.add(pick(separators, edit rng)) }
  }

  text
}

// Adds free-standing accents to the guarded names and the requests.
pub fn Site.accented(self, seed: u64) -> Site {
  var rng = random.new(seed)
  Site {
    ..self,
    guarded: @guarded.map(name => with_free_accents(name, edit rng)),
    queue: @queue.map(request => with_free_accents(request, edit rng)),
  }
}

fn with_free_accents(name: Str, edit rng: Rng) -> Text {
  name.char_list()
    .map(char => if rng.below(5) == 0 { "{char}{free_acute}" } else { "{char}" })
    .join("")
}

// Some of these become several letters, which can make a match, or run the other way.
const styles: List<(Text, Text)> = [
  ("e", "ｅ"),
  ("N", "𝐍"),
  ("1", "①"),
  ("2", "²"),
  ("l", "ﬂ"),
  ("l", "ℓ"),
  ("M", "™"),
]

// Gives some of the names' letters a style, and turns on --plain.
pub fn Site.styled(self, seed: u64) -> Site {
  var rng = random.new(seed)
  Site {
    ..self,
    existing: @existing.map(name => with_styles(name, edit rng)),
    queue: @queue.map(request => with_styles(request, edit rng)),
    is_plain: true,
    has_long_s: rng.below(4) > 0,
  }
}

fn with_styles(name: Str, edit rng: Rng) -> Text {
  var text = name + pick(["", "", "ſ", "s", "f", "™"], edit rng)
  for (letter, styled) in styles {
    if rng.below(2) == 0 { text = text.replace(letter, styled) }
  }

  text
}

pub fn Site.has_fault(self, name: Str) -> Bool { not is_clean(name) or @matches_in(name) != [] }

fn bare(name: Str) -> Text {
  var text = unicode.nfd(name).replace("{acute}", "").replace("{free_acute}", "")
  for separator in separators { text = text.replace(separator, "") }
  text
}

// The positions count from 1.
data Run { first: Int, last: Int, text: Text }

fn Run.is_inside(self, other: Run) -> Bool {
  other.first <= @first and @last <= other.last and @last - @first < other.last - other.first
}

fn runs_of(name: Str) -> List<Run> {
  chars = unicode.nfc(name).char_list().map(char => "{char}")
  var runs = List<Run>()
  for first in 1..=chars.size {
    for last in first..=chars.size {
      runs.push(Run { first, last, text: chars[first - 1..last].join("") })
    }
  }

  runs
}

// Returns the line that's printed for each match that counts.
pub fn Site.matches_in(self, name: Str) -> List<Text> {
  runs = runs_of(name)
  words = @innocent.map(word => folded(word))
  excuses = runs.filter(run => words.has(folded(run.text)))
  counted = @guarded.map(guarded => {
    all = runs.filter(
      run => @are_alike(run.text, guarded) or @are_alike(bare(run.text), bare(guarded))
    )
    all.filter(
      run => not all.any(other => other.is_inside(run))
        and not excuses.any(word => run.is_inside(word))
    )
  })

  runs.filter_map(run => {
    guarded = @guarded[try counted.find_where(matches => matches.has(run))]
    "  at {run.first} to {run.last}, reads as the guarded name {shown(guarded)}"
  })
}

// A name that's taken, with what a refusal calls it.
pub data Holder { label: Text, name: Text }

pub fn Holder.line(self) -> Text { "  looks like the {@label} {shown(@name)}" }

// `given` is the name that the newcomer would get. A refusal may name any of the `clashes`.
pub data Decision { typed: Text, given: Text, clashes: List<Holder>, is_accepted: Bool }

// `taken` is as it is after the last request.
pub data Batch { decisions: List<Decision>, taken: List<Holder> }

pub fn Site.decide(self) -> Batch {
  var taken = @reserved.map(word => Holder { label: "reserved word", name: word })
    + @existing.map(member => Holder { label: "existing name", name: member })
  var decisions = List<Decision>()
  for request in @queue {
    typed = unicode.nfc(request)
    given = if @is_plain { plain_spelling(request) } else { typed }
    var clashes = @clashes_of(typed, taken)
    if clashes.is_empty() { clashes = @clashes_of(given, taken) }

    is_accepted =
      clashes.is_empty() and not @has_fault(typed) and (given == typed or not @has_fault(given))
    if is_accepted {
      taken.push(Holder { label: "newly accepted name", name: given })
    }

    decisions.push(Decision { typed, given, clashes, is_accepted })
  }

  Batch { decisions, taken }
}

pub fn Site.clashes_of(self, name: Str, taken: [Holder]) -> List<Holder> {
  taken.filter(holder => @are_alike(holder.name, name))
}
