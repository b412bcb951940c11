// Works out the comparison forms of the runs in a name. A long name has thousands, so each is built
// on a shorter one's, and not from scratch.
import ./forms { Draft, Forms, Skeleton }
import ./lookalikes { Lookalikes }
import ./matches { Span }
import ./outlines { Trie }
import ./unicode_data { UnicodeData }

pub data Run { span: Span, forms: Forms<Skeleton> }

// Returns all the runs that have a form with one of the `wanted` outlines, and some others.
// `pieces` has a text for each of a name's characters. No run begins or ends with an empty one.
pub fn resembling(wanted: Trie, pieces: [Text], lookalikes: Lookalikes) -> List<Run> {
  // A long name has the same letters many times.
  var known = Map<Text, Forms<Text>>()
  for piece in pieces {
    _ = known.get_or_insert_by(piece, () => lookalikes.outlines(piece))
  }

  outlined = pieces.map(piece => borrowed(known.get(piece) else panic("it was just added")))
  wanted.stretches(outlined).flat_map(stretch => within(stretch, pieces, lookalikes))
}

fn within(stretch: Span, pieces: [Text], lookalikes: Lookalikes) -> List<Run> {
  indexes = List.filled_by(pieces.size, at => at)
  places = indexes.filter(at => stretch.has(at) and not pieces[at].is_empty())

  // A *cut* is a point that normalization moves nothing across. For each start there are drafts
  // of the run up to the last cut, and of the run up to the last piece.
  var cut = stretch.start, to_cut = List<Forms<Draft>>(), to_last = List<Forms<Draft>>()
  var runs = List<Run>()
  for count, last in places {
    alone = lookalikes.drafts(pieces[last])
    if can_cut_before(pieces[last], alone) {
      cut = last
      swap(edit to_cut, edit to_last)
    }

    tail = if cut == last { alone } else { drafts_of(pieces[cut..last + 1], lookalikes) }
    to_last = to_cut.map(drafts => forms.joined(drafts, tail))
    for start in places[to_cut.size..count + 1] {
      to_last.push(
        if start == last { alone } else { drafts_of(pieces[start..last + 1], lookalikes) }
      )
    }

    for index, drafts in to_last {
      runs.push(Run {
        span: Span { start: places[index], end: last + 1 },
        forms: lookalikes.finish(drafts),
      })
    }
  }

  runs
}

fn drafts_of(pieces: [Text], lookalikes: Lookalikes) -> Forms<Draft> {
  lookalikes.drafts(pieces.join(""))
}

// Normalization only sorts marks. So the piece mustn't begin with one in any of its spellings, or
// fold away to nothing, which would let the marks on either side meet.
fn can_cut_before(piece: Str, drafts: Forms<Draft>) -> Bool {
  if drafts.folded.is_empty() { return false }
  if piece.bytes.is_ascii() { return true }
  spellings = [
    UnicodeData.decompose(piece),
    drafts.folded,
    drafts.fine.sorted,
    drafts.coarse.sorted,
  ]
  spellings.all(spelling => UnicodeData.combining_classes(spelling).first() == 0)
}

// Copying the outlines for each piece would take longer than looking it up twice.
fn borrowed(outlines: Forms<Text>) -> Forms<Str> {
  Forms { folded: outlines.folded, fine: outlines.fine, coarse: outlines.coarse }
}
