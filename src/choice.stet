// Chooses the links from among the candidates.
import ./decisions { Decisions, stands }
import ./housemates { Candidate }
import ./links { Links }
import ./rivals { Rivals, is_alone, share_a_marriage, total }

// Starts from the links that volunteers have confirmed, and adds each convincing pair that has no
// close rival, unless its marriage is taken. That's done in rounds, since a rival drops out once it
// has lost a person to a better link. A round's best link is worse than the last round's, so there
// can't be many.
pub fn choose(candidates: [Candidate], link_points: Int, decided: Decisions) -> Links {
  proved require are_consistent(candidates)

  claim every decision in decided.made { stands(decision, result) }

  // Every other link is a convincing candidate, with no close rival left standing.
  claim are_explained(result, candidates, link_points, decided)

  claim marry_once(result, candidates, decided)

  // A convincing pair is linked if nothing else is said about its people or its marriage.
  claim every pair in candidates {
    if convinces(pair, link_points)
        and decided.leave_open(pair.earlier, pair.later)
        and is_alone(pair, candidates) {
      result.has(pair.earlier, pair.later)
    }
  }

  var links = decided.confirmed, rivals = Rivals([]), taken = Taken(candidates, decided.confirmed)
  var open = candidates.filter(pair => decided.leave_open(pair.earlier, pair.later))
  loop {
    // A rival is only left out of a round once a link or a decision has settled it.
    invariant every pair in candidates {
      if decided.leave_open(pair.earlier, pair.later) and links.are_free(pair.earlier, pair.later) {
        open.has(pair)
      }
    }

    count = open.size
    rivals.refill(open)
    add_clear_winners(open, rivals, candidates, link_points, decided, edit links, edit taken)
    open.retain(pair => links.are_free(pair.earlier, pair.later))
    if open.size == count { return links }
  }
}

// The marriages that links count.
pub type Taken { marriages: Set<u32> = Set() }

spec fn Taken.is_of(self, candidates: [Candidate], links: Links) -> Bool {
  every marriage: u32 {
    @marriages.has(marriage) == any pair in candidates {
      pair.from_marriage > 0 and pair.marriage == marriage and links.has(pair.earlier, pair.later)
    }
  }
}

pub fn Taken.new(candidates: [Candidate], links: Links) -> Taken {
  claim result.is_of(candidates, links)

  var taken = Taken {}
  for pair in candidates {
    if pair.counts_marriage() and links.has(pair.earlier, pair.later) { taken.add(pair) }
  }

  taken
}

inline fn Taken.add(edit self, pair: Candidate) {
  if pair.counts_marriage() { @marriages.add(pair.marriage) }
}

// Returns true if the pair counts one of them.
pub inline fn Taken.has(self, pair: Candidate) -> Bool {
  pair.counts_marriage() and @marriages.has(pair.marriage)
}

// One round. `open` has every candidate that's still in question.
fn add_clear_winners(
  open: [Candidate],
  rivals: Rivals,
  candidates: [Candidate],
  link_points: Int,
  decided: Decisions,
  edit links: Links,
  edit taken: Taken,
) {
  proved require rivals.describe(open) and are_consistent(candidates)
  proved require taken.is_of(candidates, links) and marry_once(links, candidates, decided)
  proved require every decision in decided.made { stands(decision, links) }
  proved require are_explained(links, candidates, link_points, decided)
  proved require every pair in open {
    candidates.has(pair) and decided.leave_open(pair.earlier, pair.later)
  }

  proved require every pair in candidates {
    if decided.leave_open(pair.earlier, pair.later) and links.are_free(pair.earlier, pair.later) {
      open.has(pair)
    }
  }

  claim every decision in decided.made { stands(decision, links) }
  claim are_explained(links, candidates, link_points, decided)
  claim taken.is_of(candidates, links) and marry_once(links, candidates, decided)
  claim every pair in candidates {
    if links.are_free(pair.earlier, pair.later) { (old links).are_free(pair.earlier, pair.later) }
  }

  claim every pair in open {
    if convinces(pair, link_points) and is_alone(pair, candidates) {
      not links.are_free(pair.earlier, pair.later)
    }
  }

  for pair in open {
    is_convincing = pair.points() >= link_points and pair.is_borne_out()
    if is_convincing
        and not rivals.contest(pair)
        and links.are_free(pair.earlier, pair.later)
        and not taken.has(pair) {
      links.add(pair.earlier, pair.later)
      taken.add(pair)
      prove is_clear(pair, candidates, link_points, decided, links)
    }
  }
}

// No two people are listed together with two different scores.
pub spec fn are_consistent(candidates: [Candidate]) -> Bool {
  every a in candidates {
    every b in candidates {
      if a.earlier == b.earlier and a.later == b.later { a == b }
    }
  }
}

// No marriage counts for two links, unless volunteers confirmed both.
pub spec fn marry_once(links: Links, candidates: [Candidate], decided: Decisions) -> Bool {
  every a in candidates {
    every b in candidates {
      if a.earlier != b.earlier
          and share_a_marriage(a, b)
          and links.has(a.earlier, a.later)
          and links.has(b.earlier, b.later) {
        decided.confirmed.has(a.earlier, a.later)
      }
    }
  }
}

// Every link is confirmed, or is a convincing candidate with no close rival left standing.
pub spec fn are_explained(
  links: Links,
  candidates: [Candidate],
  link_points: Int,
  decided: Decisions,
) -> Bool {
  every earlier: Size {
    if links.later_of.get(earlier) is some(later) {
      decided.confirmed.has(earlier, later) or any pair in candidates {
        pair.earlier == earlier
          and pair.later == later
          and is_clear(pair, candidates, link_points, decided, links)
      }
    }
  }
}

pub spec fn convinces(pair: Candidate, link_points: Int) -> Bool {
  total(pair) >= link_points and pair.own_points > 0
}

// A rival that's less than 6 points behind has been ruled out by a volunteer, or its other person
// is linked to someone else. If they only share a marriage, that may be either of its people.
pub spec fn is_clear(
  pair: Candidate,
  candidates: [Candidate],
  link_points: Int,
  decided: Decisions,
  links: Links,
) -> Bool {
  convinces(pair, link_points) and every other in candidates {
    if total(pair) - total(other) < 6 and decided.leave_open(other.earlier, other.later) {
      (if other.earlier == pair.earlier { links.earlier_of.has(other.later) })
        and (if other.later == pair.later { links.later_of.has(other.earlier) })
        and (if share_a_marriage(pair, other) { not links.are_free(other.earlier, other.later) })
    }
  }
}
