// lookalike --table FILE --existing FILE --reserved FILE
//   [--guarded FILE] [--innocent FILE] [--plain] [REQUESTS]
//
// Reads the files, and prints a verdict for each requested username.
import cli
import io
import system
import ./batch { Outcome }
import ./guards { Guards }
import ./lookalikes { Lookalikes }
import ./names { Candidate, Name }
import ./naming { Naming }
import ./registry { Entry, Registry, Source }
import ./report
import ./requests { Request }
import ./table_file
import ./unicode_cache { UnicodeCache }
import ./unicode_data { UnicodeData }

// Accepts or refuses new usernames, one on each line of REQUESTS or of standard input.
data Options {
  lookalikes: cli.File,  // sequences that look alike, as in "m rn"
  existing: cli.File,    // members' names, one on each line
  reserved: cli.File,    // words that nobody may take, one on each line
  guarded: cli.File?,    // names that no new name may hold; a short one refuses many honest names
  innocent: cli.File?,   // longer words that may hold a guarded name, such as badminton
  plain: Bool,           // give out names with ASCII in place of its styles, such as full width
  requests: cli.FileOrDash?,
}

Options is cli.Cli { lookalikes as "--table FILE", requests as "REQUESTS" }

type BadLine { message: LogLine }

fn bad_line(file: cli.File, line_number: Int, problem: Str) -> BadLine {
  BadLine { message: "{file}: line {line_number}: {system.unquoted_line(problem)}" }
}

// Damage in one of the site's own files stops the run, since it could leave a name unprotected.
fn read_lines(file: cli.File) -> List<Text> {
  var lines = List<Text>()
  io.reader(file.path()).each_line(line => {
    text = line.utf8() else fail bad_line(file, lines.size + 1, "it isn't UTF-8")
    if text.has('\0') {
      fail bad_line(file, lines.size + 1, "it has a NUL byte, so it may be UTF-16 and not UTF-8")
    }

    if text.trim().has('\r') {
      fail bad_line(file, lines.size + 1, "lines have to end with LF or CR LF, and not CR alone")
    }

    lines.push(text)
  })

  lines
}

fn read_names(file: cli.File) -> List<Text> { read_lines(file).filter(line => not line.is_blank()) }

fn read_table(file: cli.File) -> Lookalikes {
  var pairs = List<(Text, Text)>()
  for index, line in read_lines(file) {
    found = table_file.parse_line(line) catch e { fail bad_line(file, index + 1, e.message) }
    pairs.append(found)
  }

  Lookalikes.of(pairs)
}

fn read_guards(options: Options, lookalikes: Lookalikes) -> Guards {
  var guards = Guards(lookalikes)
  if options.guarded is some(file) {
    for index, line in read_lines(file) {
      if line.is_blank() { continue }
      guards.guard(line, lookalikes) catch _ {
        fail bad_line(
          file,
          index + 1,
          "a guarded name needs something visible besides separators and marks",
        )
      }
    }
  }

  if options.innocent is some(file) {
    for word in read_names(file) { guards.excuse(word) }
  }

  guards
}

// Damage in a request becomes U+FFFD, so that only that request is refused.
fn read_requests(
  file: cli.FileOrDash?,
  naming: Naming,
  lookalikes: Lookalikes,
  guards: Guards,
) -> List<Request> {
  claim if succeeds {
    every request in result { Request.new returned request }
  }

  var requests = List<Request>()
  io.reader_or_stdin(file?.path()).each_line(line => {
    requests.push(Request(line.utf8_lossy(), naming, lookalikes, guards))
  })

  requests
}

// Says whether a name was made from this spelling, and is in the registry.
spec fn is_protected(spelling: Str, source: Source, registry: Registry) -> Bool {
  any Name.new(asked, _) returned name {
    asked == spelling and registry.entries.has(Entry { name, source })
  }
}

fn protect(edit registry: Registry, spellings: [Text], source: Source, lookalikes: Lookalikes) {
  claim registry.entries.size == (old registry).entries.size + spellings.size
  claim every entry in (old registry).entries { registry.entries.has(entry) }
  claim every spelling in spellings { is_protected(spelling, source, registry) }

  for spelling in spellings { registry.hold(Name(spelling, lookalikes), source) }
}

fn print_outcomes(
  requests: [Request],
  outcomes: [Outcome],
  lookalikes: Lookalikes,
  guards: Guards,
) {
  // The requests are described in order, each with its own outcome, even if two are the same.
  claim before report.describe(request, outcome, _, _) {
    any i in 0..min(requests.size, outcomes.size) {
      i == report.describe.calls.size and requests[i] == request and outcomes[i] == outcome
    }
  }

  io.with_stdout(add => {
    for index, request in requests {
      add("{index + 1}: {report.describe(request, outcomes[index], lookalikes, guards)}")
    }
  })
}

fn run(options: Options) {
  // Every name is reduced by the one table.
  claim before Name.new(_, used) {
    any read_table(file) returned table { file == options.lookalikes and identical(used, table) }
  }

  claim before Candidate.new(_, used, _) {
    any read_table(file) returned table { file == options.lookalikes and identical(used, table) }
  }

  // Every request and alternative is searched with the lists that were read.
  claim before Candidate.new(_, _, used) {
    any read_guards(_, _) returned lists { identical(used, lists) }
  }

  // Requests and alternatives get their plain spelling just if --plain was given.
  claim before Request.new(_, used, _, _) { (used is :plain) == options.plain }

  // The requests are decided against all of the site's names that were read, and no others.
  claim before batch.process(registry, requests, _, _, _) {
    read_requests(options.requests) returned requests
      and any read_names(reserved_file) returned words {
        any read_names(existing_file) returned members {
          reserved_file == options.reserved
            and existing_file == options.existing
            and registry.entries.size == words.size + members.size
            and (every word in words { is_protected(word, :reserved, registry) })
            and every member in members { is_protected(member, :existing, registry) }
        }
      }
  }

  // What's printed is what was decided.
  claim before print_outcomes(requests, outcomes, _, _) {
    any batch.process(_, asked, _, _, _) returned decided {
      asked == requests and decided == outcomes
    }
  }

  lookalikes = read_table(options.lookalikes)
  if not lookalikes.is_complete() {
    Log.line("lookalike: warning: lookalikes may be missed where the table's sequences overlap")
  }

  var registry = Registry()
  protect(edit registry, read_names(options.reserved), :reserved, lookalikes)
  protect(edit registry, read_names(options.existing), :existing, lookalikes)

  guards = read_guards(options, lookalikes)
  naming: Naming = if options.plain { :plain } else { :as_typed }
  requests = read_requests(options.requests, naming, lookalikes, guards)
  outcomes = batch.process(edit registry, requests, naming, lookalikes, guards)
  print_outcomes(requests, outcomes, lookalikes, guards)
}

// `reject_repeats` lets a flag be repeated, and a List of flags would have the help say that it can
// be. Before "--", a word that looks like an option can't be a file.
fn read_options() -> Options {
  options = cli.read<Options>("lookalike", reject_repeats: true)
  words = Env.args().map(word => "{word}")
  if words[..words.find("--") else words.size].count(word => word == "--plain") > 1 {
    fail cli.invalid("lookalike", "--plain was given twice")
  }

  options
}

fn main() -> u8 {
  options = read_options() catch e { return cli.report(e) }
  with UnicodeData = UnicodeCache() { run(options) } catch e {
    return match e {
      BadLine(bad) => io.report(2, "lookalike: {bad.message}")
      io.Error(reason) => io.report(2, "lookalike: {reason}")
    }
  }

  0
}
