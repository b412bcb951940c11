// Runs the command on names that are generated from a few pieces. Its model is far smaller than
// model.tests, but a case that fails here is shrunk.
import server/scenarios { write_file }
import /src/main { headlines_for, output_for, with_sample_site }

// There are few pieces, so that names often clash. `look` is what a reader takes the piece for.
table Piece  | text: Str  | look: Str {
  m          | "m"        | "rn"
  rn         | "rn"       | "rn"
  e          | "e"        | "e"
  cyrillic_e | "\u{435}"  | "e"
  wide_e     | "Ｅ"       | "e"
  e_acute    | "é"        | "e'"
  acute      | "\u{301}"  | "'"
  two        | "2"        | "2"
  hidden     | "\u{200b}" | ""
}

type Spelling = List<Piece> where it.size <= 3

fn queue_of(names: [Spelling]) -> Text {
  names.map(name => name.map(piece => piece.text).join("") + "\n").join("")
}

fn look_of(name: Spelling) -> Text { name.map(piece => piece.look).join("") }

test "verdicts match a simple model" (members: List<Spelling>, requests: List<Spelling>)
    with scenarios {
  var taken = members.map(look_of), expected = List<Bool>()
  for request in requests {
    look = look_of(request)
    is_flawed = request.has(:hidden) or look == "" or look.starts_with("'") or look.contains("''")
    is_accepted = not is_flawed and not taken.has(look)
    if is_accepted { taken.push(look) }
    expected.push(is_accepted)
  }

  with_sample_site(() => {
    write_file("existing", queue_of(members))
    expect headlines_for(queue_of(requests)).map(line => line.contains("accepted")) == expected
  })
}

test "printed alternatives are accepted, straight after the refusal or after the batch" (
  earlier: List<Spelling>,
  request: Spelling,
  later: List<Spelling>,
) with scenarios {
  with_sample_site(() => {
    // The request is made twice, so that it's sure to be refused.
    start = queue_of(earlier + [request, request])
    whole = start + queue_of(later)
    lines = output_for(whole)
    refusal = lines.find_where(line => line.starts_with("{earlier.size + 2}: refused"))
      else panic("no refusal")
    offer = lines[refusal..].filter_map(line => line.strip_prefix("  free: "))[0]
    for queue in [start, whole] {
      verdicts = headlines_for(queue + offer.replace(" ", "\n")).last_items(3)
      expect verdicts.all(line => line.contains("accepted"))
    }
  })
}
