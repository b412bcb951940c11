// The names that are taken, and the rule for taking another.
import ./names { Name }

pub table Source | label: Str {
  reserved       | "reserved word"
  existing       | "existing name"
  batch          | "newly accepted name"
}

pub data Holder { text: Text, source: Source }

// A refusal holds the name that the request is too much like, if there is one.
pub type Verdict = accepted | refused(Holder?)

pub type Registry { by_skeleton: Map<Text, Holder>, by_folded: Map<Text, Holder> }

pub fn Registry.new() -> Registry { Registry { by_skeleton: Map(), by_folded: Map() } }

pub spec fn are_alike(one: Name, other: Name) -> Bool {
  one.skeleton == other.skeleton or one.folded == other.folded
}

pub spec fn Registry.is_taken(self, name: Name) -> Bool {
  @by_skeleton.has(name.skeleton) or @by_folded.has(name.folded)
}

// Protects a name without judging it, since older names may be flawed or alike.
pub fn Registry.hold(edit self, name: Name, source: Source) {
  claim every other: Name {
    @is_taken(other) == ((old self).is_taken(other) or are_alike(name, other))
  }

  holder = Holder { text: name.text, source }
  if not @by_skeleton.has(name.skeleton) { @by_skeleton[name.skeleton] = holder }
  if not @by_folded.has(name.folded) { @by_folded[name.folded] = holder }
}

// Returns the verdict that the name would get if it were requested next.
pub fn Registry.judge(self, name: Name) -> Verdict {
  claim (result is :accepted) == (name.is_clean() and not @is_taken(name))

  if @by_folded.get(name.folded) is some(holder) { return :refused(holder) }
  if @by_skeleton.get(name.skeleton) is some(holder) { return :refused(holder) }
  if name.is_clean() { :accepted } else { :refused(none) }
}

// Judges the requests in order, and holds each one that's accepted.
pub fn Registry.decide(edit self, requests: [Name]) -> List<Verdict> {
  claim result.size == requests.size

  // No two accepted names are alike.
  claim every i in 0..requests.size {
    every j in 0..i {
      if result[i] is :accepted and result[j] is :accepted {
        not are_alike(requests[j], requests[i])
      }
    }
  }

  // No accepted name is empty, flawed or like one from before the batch.
  claim every i, request in requests {
    if result[i] is :accepted {
      request.text.size > 0 and request.flaws.size == 0 and not (old self).is_taken(request)
    }
  }

  // Nobody is refused without a reason.
  claim every i, request in requests {
    result[i] is :accepted
      or request.text.size == 0
      or request.flaws.size > 0
      or (old self).is_taken(request)
      or any j in 0..i { result[j] is :accepted and are_alike(requests[j], request) }
  }

  // Afterward, what's taken is what was taken before and what was accepted.
  claim every name: Name {
    @is_taken(name)
      == ((old self).is_taken(name)
        or any j in 0..requests.size { result[j] is :accepted and are_alike(requests[j], name) })
  }

  var verdicts = List<Verdict>()
  for request in requests {
    verdict = @judge(request)
    if verdict is :accepted { @hold(request, :batch) }
    verdicts.push(verdict)
  }

  verdicts
}
