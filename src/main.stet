// lookalike --table FILE --existing FILE --reserved FILE [REQUESTS]
//
// Reads the files, and prints a verdict for each requested username.
import cli
import io
import system
import ./batch
import ./lookalikes { Lookalikes }
import ./names { Name }
import ./registry { Registry }
import ./report
import ./table_file

// Accepts or refuses new usernames, one on each line of REQUESTS or of standard input.
data Options {
  lookalikes: cli.File,  // sequences that look alike, as in "m rn"
  existing: cli.File,    // members' names, one on each line
  reserved: cli.File,    // words that nobody may take, one on each line
  requests: cli.FileOrDash?,
}

Options is cli.Cli { lookalikes as "--table FILE", requests as "REQUESTS" }

type BadLine { message: LogLine }

fn bad_line(file: cli.File, line_number: Int, problem: Str) -> BadLine {
  BadLine { message: "{file}: line {line_number}: {system.unquoted_line(problem)}" }
}

// Damage in one of the site's own files stops the run, since it could leave a name unprotected.
fn read_lines(file: cli.File) -> List<Text> {
  var lines = List<Text>()
  io.reader(file.path()).each_line(line => {
    text = line.utf8() else fail bad_line(file, lines.size + 1, "it isn't UTF-8")
    lines.push(text)
  })

  lines
}

fn read_names(file: cli.File) -> List<Text> { read_lines(file).filter(line => not line.is_blank()) }

fn read_table(file: cli.File) -> Lookalikes {
  var pairs = List<(Text, Text)>()
  for index, line in read_lines(file) {
    found = table_file.parse_line(line) catch e { fail bad_line(file, index + 1, e.message) }
    pairs.append(found)
  }

  Lookalikes.of(pairs)
}

// Damage in a request becomes U+FFFD, so that only that request is refused.
fn read_requests(file: cli.FileOrDash?, lookalikes: Lookalikes) -> List<Name> {
  var requests = List<Name>()
  io.reader_or_stdin(file?.path())
    .each_line(line => { requests.push(Name(line.utf8_lossy(), lookalikes)) })

  requests
}

fn run(options: Options) {
  lookalikes = read_table(options.lookalikes)
  if not lookalikes.is_complete() {
    Log.line("lookalike: warning: lookalikes may be missed where the table's sequences overlap")
  }

  var registry = Registry()
  for word in read_names(options.reserved) { registry.hold(Name(word, lookalikes), :reserved) }
  for member in read_names(options.existing) { registry.hold(Name(member, lookalikes), :existing) }

  requests = read_requests(options.requests, lookalikes)
  outcomes = batch.process(edit registry, requests, lookalikes)
  io.with_stdout(add => {
    for index, request in requests {
      add("{index + 1}: {report.describe(request, outcomes[index], lookalikes)}")
    }
  })
}

fn main() -> u8 {
  options = cli.read<Options>("lookalike") catch e { return cli.report(e) }
  run(options) catch e {
    return match e {
      BadLine(bad) => io.report(2, "lookalike: {bad.message}")
      io.Error(reason) => io.report(2, "lookalike: {reason}")
    }
  }

  0
}
