// What volunteers have decided. People are given by their positions in their censuses.
import ./links { Links }

pub type Decision =
  | same(earlier: Size, later: Size)
  | different(earlier: Size, later: Size)
  | not_in_later(earlier: Size)
  | not_in_earlier(later: Size)

pub spec fn stands(decision: Decision, links: Links) -> Bool {
  match decision {
    :same(earlier, later) => links.later_of.get(earlier) == later
    :different(earlier, later) => links.later_of.get(earlier) != later
    :not_in_later(earlier) => not links.later_of.has(earlier)
    :not_in_earlier(later) => not links.earlier_of.has(later)
  }
}

pub type Decisions {
  pub readonly made: Set<Decision> = Set(),
  pub readonly confirmed: Links = Links(),
}
  claim every decision in @made { stands(decision, @confirmed) }

pub fn Decisions.new() -> Decisions { Decisions {} }

// Returns false, and changes nothing, if the decision contradicts an earlier one.
pub fn Decisions.add(edit self, decision: Decision) -> Bool {
  claim if result { @made.has(decision) } else { identical(self, old self) }
  claim every before in old @made { @made.has(before) }

  if @made.has(decision) { return true }
  is_consistent = match decision {
    :same(earlier, later) => @leave_open(earlier, later)
    :different(earlier, later) => not @confirmed.has(earlier, later)
    :not_in_later(earlier) => not @confirmed.later_of.has(earlier)
    :not_in_earlier(later) => not @confirmed.earlier_of.has(later)
  }

  if not is_consistent { return false }
  if decision is :same(earlier, later) { @confirmed.add(earlier, later) }
  @made.add(decision)
  true
}

// Returns true if no decision says whether these two are the same person.
pub fn Decisions.leave_open(self, earlier: Size, later: Size) -> Bool {
  @confirmed.are_free(earlier, later)
    and not @made.has(:different(earlier, later))
    and not @made.has(:not_in_later(earlier))
    and not @made.has(:not_in_earlier(later))
}
