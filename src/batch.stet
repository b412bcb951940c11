// Works through a queue of requests.
import ./alternatives
import ./lookalikes { Lookalikes }
import ./names { Name }
import ./registry { Registry, Verdict, are_alike }

pub data Outcome { verdict: Verdict, alternatives: List<Name> }

// Returns an outcome for each request. Alternatives are found once all the verdicts are in, so that
// a later request can't take one.
pub fn process(edit registry: Registry, requests: [Name], lookalikes: Lookalikes) -> List<Outcome> {
  claim result.size == requests.size

  // The verdicts are the registry's, so its claims hold of them.
  claim last Registry.decide returned decided
    and decided.size == result.size
    and every i, outcome in result { outcome.verdict == decided[i] }

  // Every alternative would be accepted if it were requested next.
  claim every outcome in result {
    every name in outcome.alternatives { registry.judge(name) is :accepted }
  }

  // No alternative is like an older name, or one that's accepted anywhere in the batch.
  claim every outcome in result {
    every name in outcome.alternatives {
      not (old registry).is_taken(name) and every i, request in requests {
        if result[i].verdict is :accepted { not are_alike(request, name) }
      }
    }
  }

  verdicts = registry.decide(requests)
  var outcomes = List<Outcome>()
  for index, verdict in verdicts {
    suggested = match verdict {
      :accepted => List<Name>()
      :refused(clash) => alternatives.suggest(requests[index], clash, registry, lookalikes)
    }

    outcomes.push(Outcome { verdict, alternatives: suggested })
  }

  outcomes
}
