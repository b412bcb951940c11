// The names that are taken, and the rule for taking another.
import ./forms { Skeleton }
import ./names { Candidate, Name }
import ./requests { Request }

pub table Source | label: Str {
  reserved       | "reserved word"
  existing       | "existing name"
  batch          | "newly accepted name"
}

pub data Holder { text: Text, source: Source }

// A refusal holds the name that the request is too much like, if there is one.
pub type Verdict = accepted | refused(Holder?)

// A name that's taken. The program only keeps its Holder, but proofs remember all of it.
pub data Entry { name: Name, source: Source }

pub spec fn Holder.stands_for(self, entry: Entry) -> Bool {
  @text == entry.name.text and @source == entry.source
}

pub type Registry {
  by_fine: Map<Text, Holder> = Map(),
  by_folded: Map<Text, Holder> = Map(),
  by_coarse: Map<Text, Holder> = Map(),
  split_by_coarse: Map<Text, Holder> = Map(),  // Only the names that have a split letter.
  pub readonly entries: ProofOnly<List<Entry>> = proof_only([]),
}
  // Every entry can be looked up each way, and a lookup finds nothing else.
  claim every entry in @entries {
    has_both(@by_fine, entry.name.forms.fine)
      and @by_folded.has(entry.name.forms.folded)
      and has_both(@by_coarse, entry.name.forms.coarse)
      and if entry.name.has_split_letter { has_both(@split_by_coarse, entry.name.forms.coarse) }
  }
  claim every fine, holder in @by_fine {
    any entry in @entries {
      is_order_of(fine, entry.name.forms.fine) and holder.stands_for(entry)
    }
  }
  claim every folded, holder in @by_folded {
    any entry in @entries {
      entry.name.forms.folded == folded and holder.stands_for(entry)
    }
  }
  claim every coarse, holder in @by_coarse {
    any entry in @entries {
      is_order_of(coarse, entry.name.forms.coarse) and holder.stands_for(entry)
    }
  }
  claim every coarse, holder in @split_by_coarse {
    any entry in @entries {
      entry.name.has_split_letter
        and is_order_of(coarse, entry.name.forms.coarse)
        and holder.stands_for(entry)
    }
  }

spec fn has_both(holders: Map<Text, Holder>, skeleton: Skeleton) -> Bool {
  holders.has(skeleton.sorted) and holders.has(skeleton.in_place)
}

spec fn is_order_of(form: Str, skeleton: Skeleton) -> Bool {
  form == skeleton.sorted or form == skeleton.in_place
}

spec fn share_an_order(one: Skeleton, other: Skeleton) -> Bool {
  is_order_of(one.sorted, other) or is_order_of(one.in_place, other)
}

pub fn Registry.new() -> Registry {
  claim result.entries.size == 0

  Registry {}
}

pub spec fn are_alike(one: Name, other: Name) -> Bool {
  opaque  // Most proofs only need to know that it's the same rule throughout.
  share_an_order(one.forms.fine, other.forms.fine)
    or one.forms.folded == other.forms.folded
    or ((one.has_split_letter or other.has_split_letter)
      and share_an_order(one.forms.coarse, other.forms.coarse))
}

pub spec fn Registry.is_taken(self, name: Name) -> Bool {
  any entry in @entries { are_alike(entry.name, name) }
}

// Says whether the holder is a name that's taken, and is like this one.
pub spec fn Registry.is_taken_by(self, name: Name, holder: Holder) -> Bool {
  any entry in @entries { are_alike(entry.name, name) and holder.stands_for(entry) }
}

pub spec fn Registry.has_room_for(self, candidate: Candidate) -> Bool {
  candidate is :fits(name)
    and name.text.size > 0
    and name.text.char_count() <= 64
    and name.flaws.size == 0
    and name.matches.size == 0
    and not @is_taken(name)
}

// Says whether either of the request's spellings is taken.
pub spec fn Registry.clashes_with(self, request: Request) -> Bool {
  (request.typed is :fits(typed) and @is_taken(typed))
    or (request.given() is :fits(given) and @is_taken(given))
}

// Says whether either of them is taken by this holder.
pub spec fn Registry.clashes_by(self, request: Request, holder: Holder) -> Bool {
  (request.typed is :fits(typed) and @is_taken_by(typed, holder))
    or (request.given() is :fits(given) and @is_taken_by(given, holder))
}

pub spec fn gets_name_like(request: Request, other: Name) -> Bool {
  request.given() is :fits(name) and are_alike(name, other)
}

pub spec fn get_alike_names(earlier: Request, later: Request) -> Bool {
  later.given() is :fits(name) and gets_name_like(earlier, name)
}

// Says whether the name that the earlier request gets is like either spelling of the later one.
pub spec fn blocks(earlier: Request, later: Request) -> Bool {
  (later.typed is :fits(typed) and gets_name_like(earlier, typed))
    or get_alike_names(earlier, later)
}

pub spec fn Holder.is_newcomer_from(self, request: Request) -> Bool {
  @source is :batch and request.given() is :fits(name) and @text == name.text
}

// Protects a name without judging it, since older names may be flawed or alike.
pub fn Registry.hold(edit self, name: Name, source: Source) {
  claim @entries == old @entries + [Entry { name, source }]
  claim every other: Name {
    @is_taken(other) == ((old self).is_taken(other) or are_alike(name, other))
  }

  @entries = proof_only(@entries + [Entry { name, source }])
  holder = Holder { text: name.text, source }
  if not @by_folded.has(name.forms.folded) { @by_folded[name.forms.folded] = holder }
  add_holder(edit @by_fine, name.forms.fine, holder)
  add_holder(edit @by_coarse, name.forms.coarse, holder)
  if name.has_split_letter { add_holder(edit @split_by_coarse, name.forms.coarse, holder) }
}

// A form stays with its first holder.
fn add_holder(edit holders: Map<Text, Holder>, skeleton: Skeleton, holder: Holder) {
  if not holders.has(skeleton.sorted) { holders[skeleton.sorted] = holder }
  if not holders.has(skeleton.in_place) { holders[skeleton.in_place] = holder }
}

fn holder_of(holders: Map<Text, Holder>, skeleton: Skeleton) -> Holder? {
  holders.get(skeleton.sorted) else holders.get(skeleton.in_place)
}

// Returns the verdict that the name would get if it were requested next.
pub fn Registry.judge(self, name: Name) -> Verdict {
  claim (result is :accepted) == (name.is_clean() and not @is_taken(name))
  claim (result is :refused(some(_))) == @is_taken(name)
  claim if result is :refused(some(holder)) { @is_taken_by(name, holder) }

  if @by_folded.get(name.forms.folded) is some(holder) { return :refused(holder) }
  if holder_of(@by_fine, name.forms.fine) is some(holder) { return :refused(holder) }
  rivals = if name.has_split_letter { @by_coarse } else { @split_by_coarse }
  if holder_of(rivals, name.forms.coarse) is some(holder) { return :refused(holder) }
  if name.is_clean() { :accepted } else { :refused(none) }
}

pub fn Registry.judge_candidate(self, candidate: Candidate) -> Verdict {
  match candidate {
    :fits(name) => @judge(name)
    :too_long => :refused(none)
  }
}

// A request has to pass both as it's typed and as it's respelled, since either can have a fault
// that the other lacks.
fn Registry.judge_request(self, request: Request) -> Verdict {
  claim (result is :accepted) == (@has_room_for(request.typed) and @has_room_for(request.given()))
  claim (result is :refused(some(_))) == @clashes_with(request)
  claim if result is :refused(some(holder)) { @clashes_by(request, holder) }

  verdict = @judge_candidate(request.typed)
  respelled = request.respelled else return verdict
  stricter(verdict, @judge_candidate(respelled))
}

// Judges the requests in order, and holds the name of each one that's accepted.
pub fn Registry.decide(edit self, requests: [Request]) -> List<Verdict> {
  claim result.size == requests.size

  // No two accepted names are alike.
  claim every i in 0..requests.size {
    every j in 0..i {
      if result[i] is :accepted and result[j] is :accepted {
        not get_alike_names(requests[j], requests[i])
      }
    }
  }

  // No accepted name is empty, too long, flawed or like one from before the batch, or has a match.
  // Nor is what was typed for it.
  claim every i, request in requests {
    if result[i] is :accepted {
      (old self).has_room_for(request.given()) and (old self).has_room_for(request.typed)
    }
  }

  // Nobody is refused without a reason.
  claim every i, request in requests {
    result[i] is :accepted
      or not (old self).has_room_for(request.given())
      or not (old self).has_room_for(request.typed)
      or any j in 0..i { result[j] is :accepted and blocks(requests[j], request) }
  }

  // A refusal names a holder that the request is like, unless there's none.
  claim every i, request in requests {
    if result[i] is :refused(some(holder)) {
      (old self).clashes_by(request, holder) or any j in 0..i {
        result[j] is :accepted
          and blocks(requests[j], request)
          and holder.is_newcomer_from(requests[j])
      }
    } else {
      not (old self).clashes_with(request)
        and not any j in 0..i { result[j] is :accepted and blocks(requests[j], request) }
    }
  }

  // Afterward, what's taken is what was taken before and what was accepted.
  claim every name: Name {
    @is_taken(name)
      == ((old self).is_taken(name) or any j in 0..requests.size {
        result[j] is :accepted and gets_name_like(requests[j], name)
      })
  }

  var verdicts = List<Verdict>()
  for index, request in requests {
    invariant every entry in @entries {
      (old self).entries.has(entry) or any j in 0..index {
        verdicts[j] is :accepted
          and requests[j].given() is :fits(name)
          and entry.name == name
          and entry.source is :batch
      }
    }

    verdict = @judge_request(request)

    // A clash is with a name from before the batch, or with one that was accepted in it.
    prove @clashes_with(request)
      == ((old self).clashes_with(request)
        or any j in 0..index { verdicts[j] is :accepted and blocks(requests[j], request) })
    prove if verdict is :refused(some(holder)) {
      (old self).clashes_by(request, holder) or any j in 0..index {
        verdicts[j] is :accepted
          and blocks(requests[j], request)
          and holder.is_newcomer_from(requests[j])
      }
    }

    if verdict is :accepted {
      :fits(name) = request.given() else panic("a name that's too long is refused")
      @hold(name, :batch)
    }

    verdicts.push(verdict)
  }

  verdicts
}

// Keeps a clash if there is one, and the first if there are two.
fn stricter(take first: Verdict, take second: Verdict) -> Verdict {
  if first is :refused(some(_)) or second is :accepted { first } else { second }
}
