// Proves that canonically equivalent spellings get the same verdict. Nothing here is run.
//
// There's a proof for each thing that's made from a spelling: a Name, a Candidate and a Request.
// Each of those takes more work than the one before, so its proof assumes more.
import ./flaws
import ./folding
import ./guards { Guards }
import ./lookalikes { Lookalikes }
import ./names { Candidate, Name }
import ./naming { Naming }
import ./registry { Registry }
import ./requests { Request }
import ./unicode_data { UnicodeData }

// Python gave the two spellings one normal form, which is what makes them equivalent.
spec fn are_equivalent(one: Str, other: Str) -> Bool {
  every UnicodeData.compose(a) returned x {
    every UnicodeData.compose(b) returned y {
      if a == one and b == other { x == y }
    }
  }
}

// Name.new can use no port but UnicodeData, so this holds if Python never changes an answer. A
// proof can't know that of foreign code.
spec fn same_text_gets_same_flaws_and_forms() -> Bool {
  (every flaws.find(a) returned x {
    every flaws.find(b) returned y {
      if a == b { x == y }
    }
  })
    and (every folding.fold(a) returned x {
      every folding.fold(b) returned y {
        if a == b { x == y }
      }
    })
    and (every Lookalikes.forms(first, a) returned x {
      every Lookalikes.forms(second, b) returned y {
        if identical(first, second) and a == b { x == y }
      }
    })
}

// This is how an existing name or a reserved word is read. The two are equal in every field.
pub fn make_equal_names(one: Str, other: Str, registry: Registry, lookalikes: Lookalikes) -> Bool {
  claim if are_equivalent(one, other) and same_text_gets_same_flaws_and_forms() { result }

  (first, second) = (Name(one, lookalikes), Name(other, lookalikes))
  first == second and registry.judge(first) == registry.judge(second)
}

spec fn same_text_gets_same_matches() -> Bool {
  every Guards.find(first, a, first_table) returned x {
    every Guards.find(second, b, second_table) returned y {
      if identical(first, second) and identical(first_table, second_table) and a == b { x == y }
    }
  }
}

// This adds the limit on length, and the search for guarded names.
pub fn make_equal_candidates(
  one: Str,
  other: Str,
  registry: Registry,
  lookalikes: Lookalikes,
  guards: Guards,
) -> Bool {
  claim if are_equivalent(one, other)
      and same_text_gets_same_flaws_and_forms()
      and same_text_gets_same_matches() {
    result
  }

  first = Candidate(one, lookalikes, guards)
  second = Candidate(other, lookalikes, guards)
  first == second and registry.judge_candidate(first) == registry.judge_candidate(second)
}

spec fn same_text_gets_same_spelling() -> Bool {
  every Naming.spell(first, a) returned x {
    every Naming.spell(second, b) returned y {
      if first == second and a == b { x == y }
    }
  }
}

spec fn same_text_gets_same_normal_form() -> Bool {
  every UnicodeData.compose(a) returned x {
    every UnicodeData.compose(b) returned y {
      if a == b { x == y }
    }
  }
}

// This adds the respelling. A batch only sees the Request, so it can't tell the two apart.
pub fn make_equal_requests(
  one: Str,
  other: Str,
  naming: Naming,
  lookalikes: Lookalikes,
  guards: Guards,
) -> Bool {
  claim if are_equivalent(one, other)
      and same_text_gets_same_flaws_and_forms()
      and same_text_gets_same_matches()
      and same_text_gets_same_spelling()
      and same_text_gets_same_normal_form() {
    result
  }

  Request(one, naming, lookalikes, guards) == Request(other, naming, lookalikes, guards)
}
