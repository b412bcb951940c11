// Proves that canonically equivalent spellings get the same verdict. Nothing here is run.
import ./flaws
import ./folding
import ./guards { Guards }
import ./lookalikes { Lookalikes }
import ./names { Candidate, Name }
import ./naming { Naming }
import ./registry { Registry }
import ./requests { Request }
import ./unicode_data { UnicodeData }

// Python gave the two spellings one normal form, which is what makes them equivalent.
spec fn are_equivalent(one: Str, other: Str) -> Bool {
  every UnicodeData.compose(a) returned x {
    every UnicodeData.compose(b) returned y {
      if a == one and b == other { x == y }
    }
  }
}

// Name.new can use no port but UnicodeData, so this holds if Python never changes an answer. A
// proof can't know that of foreign code.
spec fn same_text_gets_same_answers() -> Bool {
  (every flaws.find(a) returned x {
    every flaws.find(b) returned y {
      if a == b { x == y }
    }
  })
    and (every folding.fold(a) returned x {
      every folding.fold(b) returned y {
        if a == b { x == y }
      }
    })
    and (every Lookalikes.forms(first, a) returned x {
      every Lookalikes.forms(second, b) returned y {
        if identical(first, second) and a == b { x == y }
      }
    })
}

// The two names are equal in every field, so they're also alike as existing names or reserved
// words.
pub fn are_treated_alike(one: Str, other: Str, registry: Registry, lookalikes: Lookalikes) -> Bool {
  claim if are_equivalent(one, other) and same_text_gets_same_answers() { result }

  (first, second) = (Name(one, lookalikes), Name(other, lookalikes))
  first == second and registry.judge(first) == registry.judge(second)
}

spec fn same_text_gets_same_matches() -> Bool {
  every Guards.find(first, a, first_table) returned x {
    every Guards.find(second, b, second_table) returned y {
      if identical(first, second) and identical(first_table, second_table) and a == b { x == y }
    }
  }
}

// The same goes for requests, which may be too long to keep, or hold a guarded name.
pub fn are_judged_alike(
  one: Str,
  other: Str,
  registry: Registry,
  lookalikes: Lookalikes,
  guards: Guards,
) -> Bool {
  claim if are_equivalent(one, other)
      and same_text_gets_same_answers()
      and same_text_gets_same_matches() {
    result
  }

  first = Candidate(one, lookalikes, guards)
  second = Candidate(other, lookalikes, guards)
  first == second and registry.judge_candidate(first) == registry.judge_candidate(second)
}

spec fn same_text_gets_same_spelling() -> Bool {
  every Naming.spell(first, a) returned x {
    every Naming.spell(second, b) returned y {
      if first == second and a == b { x == y }
    }
  }
}

spec fn same_text_gets_same_normal_form() -> Bool {
  every UnicodeData.compose(a) returned x {
    every UnicodeData.compose(b) returned y {
      if a == b { x == y }
    }
  }
}

// They're respelled alike too, so a batch can't tell them apart.
pub fn are_one_request(
  one: Str,
  other: Str,
  naming: Naming,
  lookalikes: Lookalikes,
  guards: Guards,
) -> Bool {
  claim if are_equivalent(one, other)
      and same_text_gets_same_answers()
      and same_text_gets_same_matches()
      and same_text_gets_same_spelling()
      and same_text_gets_same_normal_form() {
    result
  }

  Request(one, naming, lookalikes, guards) == Request(other, naming, lookalikes, guards)
}
