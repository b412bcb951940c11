// Works out the comparison forms of the runs in a name. A long name has thousands, so each is built
// on a shorter one's, and not from scratch.
import ./folding
import ./lookalikes { Look, Lookalikes }
import ./matches { Span }
import ./outlines { Trie }
import ./unicode_data { UnicodeData }

// The forms are those of `Name.forms`.
pub data Run { span: Span, forms: [Text; 5] }

pub fn Run.folded(self) -> Str { @forms[0] }

// Those forms before they're finished.
type Draft { folded: Text = "", fine: Look = Look {}, coarse: Look = Look {} }

// Returns all the runs that have a form with one of the `wanted` outlines, and some others.
// `pieces` has a text for each of a name's characters. No run begins or ends with an empty one.
pub fn resembling(wanted: Trie, pieces: [Text], lookalikes: Lookalikes) -> List<Run> {
  // A long name has the same letters many times.
  var known = Map<Text, [Text; 3]>()
  outlined =
    pieces.map(piece => known.get_or_insert_by(piece, () => outlines.of(piece, lookalikes)))
  wanted.stretches(outlined).flat_map(stretch => within(stretch, pieces, lookalikes))
}

fn within(stretch: Span, pieces: [Text], lookalikes: Lookalikes) -> List<Run> {
  indexes = List.filled_by(pieces.size, at => at)
  places = indexes.filter(at => stretch.has(at) and not pieces[at].is_empty())

  // A *cut* is a point that normalization moves nothing across. There's a draft for each start, of
  // the run up to the last cut, and another of the run up to the last piece.
  var cut = stretch.start, to_cut = List<Draft>(), to_last = List<Draft>()
  var runs = List<Run>()
  for count, last in places {
    alone = expanded(pieces[last], lookalikes)
    if can_cut_before(pieces[last], alone) {
      cut = last
      swap(edit to_cut, edit to_last)
    }

    tail = if cut == last { alone } else { expanded(pieces[cut..last + 1].join(""), lookalikes) }
    to_last = to_cut.map(draft => draft.followed_by(tail))
    for start in places[to_cut.size..count + 1] {
      to_last.push(
        if start == last { alone } else { expanded(pieces[start..last + 1].join(""), lookalikes) }
      )
    }

    for index, draft in to_last {
      runs.push(Run {
        span: Span { start: places[index], end: last + 1 },
        forms: draft.finished(lookalikes),
      })
    }
  }

  runs
}

fn expanded(text: Str, lookalikes: Lookalikes) -> Draft {
  (fine, coarse) = lookalikes.expansions(text)
  Draft { folded: folding.fold(text), fine, coarse }
}

fn Draft.followed_by(self, next: Draft) -> Draft {
  Draft {
    folded: @folded + next.folded,
    fine: joined(@fine, next.fine),
    coarse: joined(@coarse, next.coarse),
  }
}

fn joined(first: Look, second: Look) -> Look {
  Look { sorted: first.sorted + second.sorted, in_place: first.in_place + second.in_place }
}

fn Draft.finished(self, lookalikes: Lookalikes) -> [Text; 5] {
  (fine, coarse) = (lookalikes.fine.finish(@fine), lookalikes.coarse.finish(@coarse))
  [@folded, fine.sorted, fine.in_place, coarse.sorted, coarse.in_place]
}

// Normalization only sorts marks. So the piece mustn't begin with one in any of its spellings, or
// fold away to nothing, which would let the marks on either side meet.
fn can_cut_before(piece: Str, draft: Draft) -> Bool {
  if draft.folded.is_empty() { return false }
  if piece.bytes.is_ascii() { return true }
  spellings = [UnicodeData.decompose(piece), draft.folded, draft.fine.sorted, draft.coarse.sorted]
  spellings.all(spelling => UnicodeData.combining_classes(spelling).first() == 0)
}
