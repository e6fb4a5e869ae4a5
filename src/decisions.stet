// What volunteers have decided. People are given by their positions in their censuses.
import ./links { Links }

pub type Decision =
  | same(earlier: Size, later: Size)
  | different(earlier: Size, later: Size)
  | not_in_later(earlier: Size)
  | not_in_earlier(later: Size)

pub spec fn stands(decision: Decision, links: Links) -> Bool {
  match decision {
    :same(earlier, later) => links.later_of.get(earlier) == later
    :different(earlier, later) => links.later_of.get(earlier) != later
    :not_in_later(earlier) => not links.later_of.has(earlier)
    :not_in_earlier(later) => not links.earlier_of.has(later)
  }
}

// Two decisions contradict each other if one confirms a link that the other forbids.
pub spec fn contradict(a: Decision, b: Decision) -> Bool { forbids(a, b) or forbids(b, a) }

spec fn forbids(decision: Decision, other: Decision) -> Bool {
  :same(earlier, later) = other else return false
  match decision {
    :same(a, b) => (a == earlier) != (b == later)
    :different(a, b) => a == earlier and b == later
    :not_in_later(a) => a == earlier
    :not_in_earlier(b) => b == later
  }
}

// A set of people.
type Marks { items: List<Bool> = [] }

inline fn Marks.has(self, person: Size) -> Bool { person < @items.size and @items[person] }

fn Marks.add(edit self, person: Size) {
  claim every other: Size { @has(other) == (other == person or (old self).has(other)) }

  @items.grow_to(person + 1, false)
  @items[person] = true
}

pub type Decisions {
  pub readonly made: Set<Decision> = Set(),
  pub readonly confirmed: Links = Links(),

  // Few people have a decision against a link, and these save looking the rest up in `made`.
  doubted_earlier: Marks = Marks {},
  doubted_later: Marks = Marks {},
}
  claim every decision in @made {
    match decision {
      :same(_, _) => true
      :different(earlier, _) | :not_in_later(earlier) => @doubted_earlier.has(earlier)
      :not_in_earlier(later) => @doubted_later.has(later)
    }
  }
  claim every decision in @made { stands(decision, @confirmed) }
  // Only a volunteer confirms a link.
  claim every earlier: Size {
    if @confirmed.later_of.get(earlier) is some(later) { @made.has(:same(earlier, later)) }
  }

pub fn Decisions.new() -> Decisions {
  claim result.made.is_empty()

  Decisions {}
}

// Returns false, and changes nothing, if the decision contradicts an earlier one.
pub fn Decisions.add(edit self, decision: Decision) -> Bool {
  claim result == every before in old @made { not contradict(before, decision) }
  claim if result { @made.has(decision) } else { identical(self, old self) }
  claim every before in old @made { @made.has(before) }
  claim every each in @made { each == decision or (old @made).has(each) }

  if @made.has(decision) { return true }
  is_consistent = match decision {
    :same(earlier, later) => @leave_open(earlier, later)
    :different(earlier, later) => not @confirmed.has(earlier, later)
    :not_in_later(earlier) => not @confirmed.later_of.has(earlier)
    :not_in_earlier(later) => not @confirmed.earlier_of.has(later)
  }

  if not is_consistent { return false }
  match decision {
    :same(earlier, later) => @confirmed.add(earlier, later)
    :different(earlier, _) | :not_in_later(earlier) => @doubted_earlier.add(earlier)
    :not_in_earlier(later) => @doubted_later.add(later)
  }

  @made.add(decision)
  true
}

// Returns true if no decision says whether these two are the same person.
pub inline fn Decisions.leave_open(self, earlier: Size, later: Size) -> Bool {
  claim result == (@confirmed.are_free(earlier, later) and not @rule_out(earlier, later))

  may_be_ruled_out = @doubted_earlier.has(earlier) or @doubted_later.has(later)
  @confirmed.are_free(earlier, later) and not (may_be_ruled_out and @rule_out(earlier, later))
}

pub fn Decisions.rule_out(self, earlier: Size, later: Size) -> Bool {
  @made.has(:different(earlier, later))
    or @made.has(:not_in_later(earlier))
    or @made.has(:not_in_earlier(later))
}
