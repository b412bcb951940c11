// Works through a queue of requests.
import ./alternatives
import ./guards { Guards }
import ./lookalikes { Lookalikes }
import ./names { Candidate, Name }
import ./naming { Naming }
import ./registry { Registry, Verdict, are_alike, blocks, get_alike_names, gets_name_like }
import ./requests { Request }

pub data Outcome {
  verdict: Verdict,
  shown_instead: Candidate? = none,  // What a refusal shows, if it isn't just what was typed.
  alternatives: List<Name> = [],
}

pub spec fn Outcome.is_accepted(self) -> Bool { @verdict is :accepted }

// Returns an outcome for each request. Alternatives are found once all the verdicts are in, so that
// a later request can't take one.
pub fn process(
  edit registry: Registry,
  requests: [Request],
  naming: Naming,
  lookalikes: Lookalikes,
  guards: Guards,
) -> List<Outcome> {
  claim result.size == requests.size

  // The verdicts are the registry's, for these same requests.
  claim last Registry.decide(_, asked) returned decided
    and asked == requests
    and decided.size == result.size
    and every i, outcome in result { outcome.verdict == decided[i] }

  // No two accepted names are alike.
  claim every i in 0..requests.size {
    every j in 0..i {
      if result[i].is_accepted() and result[j].is_accepted() {
        not get_alike_names(requests[j], requests[i])
      }
    }
  }

  // A request is accepted just if both its spellings are clean, and like no name that came before.
  claim every i, request in requests {
    result[i].is_accepted()
      == ((old registry).has_room_for(request.typed)
        and (old registry).has_room_for(request.given())
        and not any j in 0..i { result[j].is_accepted() and blocks(requests[j], request) })
  }

  // A refusal names a holder that the request is like, unless there's none.
  claim every i, request in requests {
    if result[i].verdict is :refused(some(holder)) {
      (old registry).clashes_by(request, holder) or any j in 0..i {
        result[j].is_accepted()
          and blocks(requests[j], request)
          and holder.is_newcomer_from(requests[j])
      }
    } else {
      not (old registry).clashes_with(request)
        and not any j in 0..i { result[j].is_accepted() and blocks(requests[j], request) }
    }
  }

  // Afterward, what's taken is what was taken before and what was accepted.
  claim every name: Name {
    registry.is_taken(name)
      == ((old registry).is_taken(name) or any j in 0..requests.size {
        result[j].is_accepted() and gets_name_like(requests[j], name)
      })
  }

  // Every alternative would be accepted if it were requested next.
  claim every outcome in result {
    every name in outcome.alternatives { registry.judge(name) is :accepted }
  }

  // It would be accepted at any earlier point too, since it's clean, and isn't like an older name
  // or one that's accepted anywhere in the batch.
  claim every outcome in result {
    every name in outcome.alternatives {
      name.text.size > 0
        and name.flaws.size == 0
        and name.matches.size == 0
        and not (old registry).is_taken(name)
        and every i, request in requests {
          if result[i].is_accepted() { not gets_name_like(request, name) }
        }
    }
  }

  // No name that's accepted or suggested is longer than 64 characters.
  claim every i, request in requests {
    (if result[i].is_accepted() {
      request.given() is :fits(given) and given.text.char_count() <= 64
    }) and every name in result[i].alternatives { name.text.char_count() <= 64 }
  }

  // Every alternative is spelled the site's way.
  claim every outcome in result {
    every name in outcome.alternatives {
      any Naming.spell(used, text) returned spelling {
        used == naming and text == name.text and spelling == text
      }
    }
  }

  // One refusal's alternatives are unlike each other.
  claim every outcome in result {
    every i in 0..outcome.alternatives.size {
      every j in 0..i {
        not are_alike(outcome.alternatives[j], outcome.alternatives[i])
      }
    }
  }

  verdicts = registry.decide(requests)
  var outcomes = List<Outcome>()
  for index, verdict in verdicts {
    outcomes.push(match verdict {
      :accepted => Outcome { verdict }
      :refused(clash) => {
        shown_instead = requests[index].shown_instead(clash, lookalikes, guards)
        refused = shown_instead else requests[index].typed
        suggested = alternatives.suggest(refused, clash, registry, naming, lookalikes, guards)
        Outcome { verdict, shown_instead, alternatives: suggested }
      }
    })
  }

  outcomes
}
