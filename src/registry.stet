// The names that are taken, and the rule for taking another.
import ./forms { Skeleton }
import ./names { Name }
import ./requests { Request }

pub table Source | label: Str {
  reserved       | "reserved word"
  existing       | "existing name"
  batch          | "newly accepted name"
}

pub data Holder { text: Text, source: Source }

// A refusal holds the name that the request is too much like, if there is one.
pub type Verdict = accepted | refused(Holder?)

// A name that's taken. The program only keeps its Holder, but proofs remember all of it.
pub data Entry { name: Name, source: Source }

pub spec fn Holder.stands_for(self, entry: Entry) -> Bool {
  @text == entry.name.text and @source == entry.source
}

pub type Registry {
  by_fine: Map<Text, Holder> = Map(),
  by_folded: Map<Text, Holder> = Map(),
  by_coarse: Map<Text, Holder> = Map(),
  split_by_coarse: Map<Text, Holder> = Map(),  // Only the names that have a split letter.
  pub readonly entries: ProofOnly<List<Entry>> = proof_only([]),
}
  // Every entry can be looked up each way, and a lookup finds nothing else.
  claim every entry in @entries {
    has_both(@by_fine, entry.name.forms.fine)
      and @by_folded.has(entry.name.forms.folded)
      and has_both(@by_coarse, entry.name.forms.coarse)
      and if entry.name.has_split_letter { has_both(@split_by_coarse, entry.name.forms.coarse) }
  }
  claim every fine, holder in @by_fine {
    any entry in @entries {
      is_order_of(fine, entry.name.forms.fine) and holder.stands_for(entry)
    }
  }
  claim every folded, holder in @by_folded {
    any entry in @entries {
      entry.name.forms.folded == folded and holder.stands_for(entry)
    }
  }
  claim every coarse, holder in @by_coarse {
    any entry in @entries {
      is_order_of(coarse, entry.name.forms.coarse) and holder.stands_for(entry)
    }
  }
  claim every coarse, holder in @split_by_coarse {
    any entry in @entries {
      entry.name.has_split_letter
        and is_order_of(coarse, entry.name.forms.coarse)
        and holder.stands_for(entry)
    }
  }

spec fn has_both(holders: Map<Text, Holder>, skeleton: Skeleton) -> Bool {
  holders.has(skeleton.sorted) and holders.has(skeleton.in_place)
}

spec fn is_order_of(form: Str, skeleton: Skeleton) -> Bool {
  form == skeleton.sorted or form == skeleton.in_place
}

spec fn share_an_order(one: Skeleton, other: Skeleton) -> Bool {
  is_order_of(one.sorted, other) or is_order_of(one.in_place, other)
}

pub fn Registry.new() -> Registry {
  claim result.entries.size == 0

  Registry {}
}

pub spec fn are_alike(one: Name, other: Name) -> Bool {
  opaque  // Most proofs only need to know that it's the same rule throughout.
  share_an_order(one.forms.fine, other.forms.fine)
    or one.forms.folded == other.forms.folded
    or ((one.has_split_letter or other.has_split_letter)
      and share_an_order(one.forms.coarse, other.forms.coarse))
}

pub spec fn Registry.is_taken(self, name: Name) -> Bool {
  any entry in @entries { are_alike(entry.name, name) }
}

// Says whether the holder is a name that's taken, and is like this one.
pub spec fn Registry.is_taken_by(self, name: Name, holder: Holder) -> Bool {
  any entry in @entries { are_alike(entry.name, name) and holder.stands_for(entry) }
}

pub spec fn Registry.has_room_for(self, name: Name) -> Bool {
  name.text.size > 0
    and name.text.char_count() <= 64
    and name.flaws.size == 0
    and name.matches.size == 0
    and not @is_taken(name)
}

// Says whether the name that the earlier request gets is like either spelling of the later one.
pub spec fn blocks(earlier: Request, later: Request) -> Bool {
  are_alike(earlier.name(), later.typed)
    or (not later.name().was_too_long and are_alike(earlier.name(), later.name()))
}

// Protects a name without judging it, since older names may be flawed or alike.
pub fn Registry.hold(edit self, name: Name, source: Source) {
  claim @entries == old @entries + [Entry { name, source }]
  claim every other: Name {
    @is_taken(other) == ((old self).is_taken(other) or are_alike(name, other))
  }

  @entries = proof_only(@entries + [Entry { name, source }])
  holder = Holder { text: name.text, source }
  if not @by_folded.has(name.forms.folded) { @by_folded[name.forms.folded] = holder }
  add_holder(edit @by_fine, name.forms.fine, holder)
  add_holder(edit @by_coarse, name.forms.coarse, holder)
  if name.has_split_letter { add_holder(edit @split_by_coarse, name.forms.coarse, holder) }
}

// A form stays with its first holder.
fn add_holder(edit holders: Map<Text, Holder>, skeleton: Skeleton, holder: Holder) {
  if not holders.has(skeleton.sorted) { holders[skeleton.sorted] = holder }
  if not holders.has(skeleton.in_place) { holders[skeleton.in_place] = holder }
}

fn holder_of(holders: Map<Text, Holder>, skeleton: Skeleton) -> Holder? {
  holders.get(skeleton.sorted) else holders.get(skeleton.in_place)
}

// Returns the verdict that the name would get if it were requested next.
pub fn Registry.judge(self, name: Name) -> Verdict {
  claim (result is :accepted) == (name.is_clean() and not @is_taken(name))
  claim (result is :refused(some(_))) == @is_taken(name)
  claim if result is :refused(some(holder)) { @is_taken_by(name, holder) }

  if @by_folded.get(name.forms.folded) is some(holder) { return :refused(holder) }
  if holder_of(@by_fine, name.forms.fine) is some(holder) { return :refused(holder) }
  rivals = if name.has_split_letter { @by_coarse } else { @split_by_coarse }
  if holder_of(rivals, name.forms.coarse) is some(holder) { return :refused(holder) }
  if name.is_clean() { :accepted } else { :refused(none) }
}

// Judges the requests in order, and holds the name of each one that's accepted. A request has to
// pass both as it's typed and as it's respelled, since either can have a fault that the other
// lacks.
pub fn Registry.decide(edit self, requests: [Request]) -> List<Verdict> {
  claim result.size == requests.size

  // No two accepted names are alike.
  claim every i in 0..requests.size {
    every j in 0..i {
      if result[i] is :accepted and result[j] is :accepted {
        not are_alike(requests[j].name(), requests[i].name())
      }
    }
  }

  // No accepted name is empty, too long, flawed or like one from before the batch, or has a match.
  // Nor is what was typed for it.
  claim every i, request in requests {
    if result[i] is :accepted {
      (old self).has_room_for(request.name()) and (old self).has_room_for(request.typed)
    }
  }

  // Nobody is refused without a reason.
  claim every i, request in requests {
    result[i] is :accepted
      or not (old self).has_room_for(request.name())
      or not (old self).has_room_for(request.typed)
      or any j in 0..i { result[j] is :accepted and blocks(requests[j], request) }
  }

  // A refusal names a holder that the request is like, unless there's none.
  claim every i, request in requests {
    if result[i] is :refused(some(holder)) {
      (old self).is_taken_by(request.typed, holder)
        or (old self).is_taken_by(request.name(), holder)
        or any j in 0..i {
          result[j] is :accepted
            and blocks(requests[j], request)
            and holder.text == requests[j].name().text
            and holder.source is :batch
        }
    } else {
      not (old self).is_taken(request.typed)
        and (request.name().was_too_long or not (old self).is_taken(request.name()))
        and not any j in 0..i { result[j] is :accepted and blocks(requests[j], request) }
    }
  }

  // Afterward, what's taken is what was taken before and what was accepted.
  claim every name: Name {
    @is_taken(name)
      == ((old self).is_taken(name) or any j in 0..requests.size {
        result[j] is :accepted and are_alike(requests[j].name(), name)
      })
  }

  var verdicts = List<Verdict>()
  for index, request in requests {
    invariant every entry in @entries {
      (old self).entries.has(entry) or any j in 0..index {
        verdicts[j] is :accepted and entry.name == requests[j].name() and entry.source is :batch
      }
    }

    var verdict = @judge(request.typed)
    if request.respelled is some(name) {
      // The empty name that stands in for a long one could clash with a member's invisible name.
      verdict = stricter(verdict, if name.was_too_long { :refused(none) } else { @judge(name) })
    }

    if verdict is :accepted { @hold(request.name(), :batch) }
    verdicts.push(verdict)
  }

  verdicts
}

// Keeps a clash if there is one, and the first if there are two.
fn stricter(take first: Verdict, take second: Verdict) -> Verdict {
  if first is :refused(some(_)) or second is :accepted { first } else { second }
}
