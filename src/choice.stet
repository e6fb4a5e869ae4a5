// Chooses the links from among the candidates.
import ./candidate { Candidate }
import ./decisions { Decisions, stands }
import ./links { Links }
import ./rivals { Rivals, is_alone, is_close_rival, share_a_marriage, total }

// Starts from the links that volunteers have confirmed, and adds each convincing pair that has no
// close rival, unless its marriage is taken. That's done in rounds, since a rival drops out once it
// has lost a person to a better link. A round's best link is worse than the last round's, so there
// can't be many.
pub fn choose(candidates: [Candidate], link_points: Int, decided: Decisions) -> Links {
  proved require are_consistent(candidates)

  claim every decision in decided.made { stands(decision, result) }

  // Every other link is a convincing candidate, with no close rival left standing.
  claim are_explained(result, candidates, link_points, decided)

  claim marry_once(result, candidates, decided)
  claim are_fair(result, candidates, decided)
  claim are_complete(result, candidates, link_points, decided)

  // A convincing pair is linked if nothing else is said about its people or its marriage.
  claim every pair in candidates {
    if convinces(pair, link_points)
        and decided.leave_open(pair.earlier, pair.later)
        and is_alone(pair, candidates) {
      result.has(pair.earlier, pair.later)
    }
  }

  var links = decided.confirmed, rivals = Rivals([]), taken = Taken(candidates, decided.confirmed)
  var open = candidates.filter(pair => decided.leave_open(pair.earlier, pair.later))
  loop {
    // A rival is only left out of a round once a link or a decision has settled it.
    invariant every pair in candidates {
      if decided.leave_open(pair.earlier, pair.later) and links.are_free(pair.earlier, pair.later) {
        open.has(pair)
      }
    }

    spec before = open
    count = open.size
    rivals.refill(open)
    add_clear_winners(open, rivals, candidates, link_points, decided, edit links, edit taken)
    open.retain(pair => links.are_free(pair.earlier, pair.later))
    prove if open.size == count { are_complete(links, candidates, link_points, decided) } by {
      stalled_round_is_complete(before, rivals, taken, candidates, link_points, decided, links)
    }

    if open.size == count { return links }
  }
}

proof fn stalled_round_is_complete(
  open: [Candidate],
  rivals: Rivals,
  taken: Taken,
  candidates: [Candidate],
  link_points: Int,
  decided: Decisions,
  links: Links,
) {
  require rivals.describe(open), taken.is_of(candidates, links)
  require every pair in open {
    is_in_question(pair, links, decided) and candidates.has(pair)
  }

  require every pair in candidates {
    if is_in_question(pair, links, decided) { open.has(pair) }
  }

  require every pair in open {
    if convinces(pair, link_points) { rivals.contest(pair) or taken.has(pair) }
  }

  claim are_complete(links, candidates, link_points, decided)
}

// The marriages that links count.
pub type Taken { marriages: Set<u32> = Set() }

spec fn Taken.is_of(self, candidates: [Candidate], links: Links) -> Bool {
  every marriage: u32 {
    @marriages.has(marriage) == any pair in candidates {
      pair.from_marriage > 0 and pair.marriage == marriage and links.has(pair.earlier, pair.later)
    }
  }
}

pub fn Taken.new(candidates: [Candidate], links: Links) -> Taken {
  claim result.is_of(candidates, links)

  var taken = Taken {}
  for pair in candidates {
    if pair.counts_marriage() and links.has(pair.earlier, pair.later) { taken.add(pair) }
  }

  taken
}

inline fn Taken.add(edit self, pair: Candidate) {
  if pair.counts_marriage() { @marriages.add(pair.marriage) }
}

// Returns true if the pair counts one of them.
pub inline fn Taken.has(self, pair: Candidate) -> Bool {
  pair.counts_marriage() and @marriages.has(pair.marriage)
}

// One round. `open` has every candidate that's still in question.
fn add_clear_winners(
  open: [Candidate],
  rivals: Rivals,
  candidates: [Candidate],
  link_points: Int,
  decided: Decisions,
  edit links: Links,
  edit taken: Taken,
) {
  proved require rivals.describe(open) and are_consistent(candidates)
  proved require taken.is_of(candidates, links) and marry_once(links, candidates, decided)
  proved require every decision in decided.made { stands(decision, links) }
  proved require are_explained(links, candidates, link_points, decided)
  proved require are_fair(links, candidates, decided)
  proved require every pair in open {
    candidates.has(pair) and decided.leave_open(pair.earlier, pair.later)
  }

  proved require every pair in candidates {
    if decided.leave_open(pair.earlier, pair.later) and links.are_free(pair.earlier, pair.later) {
      open.has(pair)
    }
  }

  claim every decision in decided.made { stands(decision, links) }
  claim are_explained(links, candidates, link_points, decided)
  claim are_fair(links, candidates, decided)
  claim taken.is_of(candidates, links) and marry_once(links, candidates, decided)
  claim every pair in candidates {
    if links.are_free(pair.earlier, pair.later) { (old links).are_free(pair.earlier, pair.later) }
  }

  claim every pair in open {
    if convinces(pair, link_points) and links.are_free(pair.earlier, pair.later) {
      rivals.contest(pair) or taken.has(pair)
    }
  }

  for pair in open {
    is_convincing = pair.points() >= link_points and pair.is_borne_out()
    if is_convincing
        and not rivals.contest(pair)
        and links.are_free(pair.earlier, pair.later)
        and not taken.has(pair) {
      links.add(pair.earlier, pair.later)
      taken.add(pair)
      prove is_clear(pair, candidates, link_points, decided, links)
    }
  }
}

// No two people are listed together with two different scores.
pub spec fn are_consistent(candidates: [Candidate]) -> Bool {
  every a in candidates {
    every b in candidates {
      if a.earlier == b.earlier and a.later == b.later { a == b }
    }
  }
}

// No marriage counts for two links, unless volunteers confirmed both.
pub spec fn marry_once(links: Links, candidates: [Candidate], decided: Decisions) -> Bool {
  every a in candidates {
    every b in candidates {
      if a.earlier != b.earlier
          and share_a_marriage(a, b)
          and links.has(a.earlier, a.later)
          and links.has(b.earlier, b.later) {
        decided.confirmed.has(a.earlier, a.later)
      }
    }
  }
}

// Every link is confirmed, or is a convincing candidate with no close rival left standing.
pub spec fn are_explained(
  links: Links,
  candidates: [Candidate],
  link_points: Int,
  decided: Decisions,
) -> Bool {
  every earlier: Size {
    if links.later_of.get(earlier) is some(later) {
      decided.confirmed.has(earlier, later) or any pair in candidates {
        pair.earlier == earlier
          and pair.later == later
          and is_clear(pair, candidates, link_points, decided, links)
      }
    }
  }
}

// An open pair only loses a person to a link that's at least 6 points ahead of it.
pub spec fn are_fair(links: Links, candidates: [Candidate], decided: Decisions) -> Bool {
  every pair in candidates {
    if decided.leave_open(pair.earlier, pair.later)
        and not links.are_free(pair.earlier, pair.later) {
      links.has(pair.earlier, pair.later) or any winner in candidates {
        links.has(winner.earlier, winner.later)
          and (winner.earlier == pair.earlier or winner.later == pair.later)
          and total(winner) - total(pair) >= 6
      }
    }
  }
}

// A convincing pair is only left in question if its marriage is taken, or a close rival is left
// too.
pub spec fn are_complete(
  links: Links,
  candidates: [Candidate],
  link_points: Int,
  decided: Decisions,
) -> Bool {
  every pair in candidates {
    if convinces(pair, link_points) and is_in_question(pair, links, decided) {
      any other in candidates {
        (share_a_marriage(pair, other) and links.has(other.earlier, other.later))
          or (is_close_rival(pair, other) and is_in_question(other, links, decided))
      }
    }
  }
}

pub spec fn is_in_question(pair: Candidate, links: Links, decided: Decisions) -> Bool {
  decided.leave_open(pair.earlier, pair.later) and links.are_free(pair.earlier, pair.later)
}

pub spec fn convinces(pair: Candidate, link_points: Int) -> Bool {
  total(pair) >= link_points and pair.own_points > 0
}

// A rival that's less than 6 points behind has been ruled out by a volunteer, or its other person
// is linked to someone else. If they only share a marriage, that may be either of its people.
pub spec fn is_clear(
  pair: Candidate,
  candidates: [Candidate],
  link_points: Int,
  decided: Decisions,
  links: Links,
) -> Bool {
  convinces(pair, link_points) and every other in candidates {
    if total(pair) - total(other) < 6 and decided.leave_open(other.earlier, other.later) {
      (if other.earlier == pair.earlier { links.earlier_of.has(other.later) })
        and (if other.later == pair.later { links.later_of.has(other.earlier) })
        and (if share_a_marriage(pair, other) { not links.are_free(other.earlier, other.later) })
    }
  }
}

// No link is lost by asking for fewer points, or to the weaker candidates that come with that.
pub proof fn allowing_loses_no_link(
  usual: [Candidate],
  usual_points: Int,
  more: [Candidate],
  link_points: Int,
  decided: Decisions,
) {
  require are_consistent(usual), are_consistent(more), link_points <= usual_points
  require only_adds_weak(usual, more, usual_points, decided)

  claim if choose(usual, usual_points, decided) returns before {
    if choose(more, link_points, decided) returns after {
      every earlier: Size {
        if before.later_of.get(earlier) is some(later) { after.has(earlier, later) }
      }
    }
  }

  if choose(usual, usual_points, decided) returns before {
    if choose(more, link_points, decided) returns after {
      best_links_are_kept(
        usual, usual_points, before, more, link_points, after, decided, usual_points,
      )
    }
  }
}

// `more` has all the usual candidates. Its others are open, and more than 6 points short.
pub spec fn only_adds_weak(
  usual: [Candidate],
  more: [Candidate],
  usual_points: Int,
  decided: Decisions,
) -> Bool {
  (every pair in usual { more.has(pair) }) and every pair in more {
    usual.has(pair)
      or (decided.leave_open(pair.earlier, pair.later) and total(pair) < usual_points - 6)
  }
}

// All that `choose` claims.
spec fn are_chosen(
  links: Links,
  candidates: [Candidate],
  link_points: Int,
  decided: Decisions,
) -> Bool {
  are_consistent(candidates)
    and (every decision in decided.made { stands(decision, links) })
    and are_explained(links, candidates, link_points, decided)
    and marry_once(links, candidates, decided)
    and are_fair(links, candidates, decided)
    and are_complete(links, candidates, link_points, decided)
}

spec fn are_kept_from(least: Int, usual: [Candidate], before: Links, after: Links) -> Bool {
  every pair in usual {
    if total(pair) >= least and before.has(pair.earlier, pair.later) {
      after.has(pair.earlier, pair.later)
    }
  }
}

// This works down from the highest score, since a link only depends on better ones.
proof fn best_links_are_kept(
  usual: [Candidate],
  usual_points: Int,
  before: Links,
  more: [Candidate],
  link_points: Int,
  after: Links,
  decided: Decisions,
  least: Int,
) {
  require are_chosen(before, usual, usual_points, decided),
    are_chosen(after, more, link_points, decided)
  require link_points <= usual_points, only_adds_weak(usual, more, usual_points, decided)
  decreases 1000 - least

  claim are_kept_from(least, usual, before, after)

  if least < 1000 {
    best_links_are_kept(usual, usual_points, before, more, link_points, after, decided, least + 1)
    prove every pair in usual {
      if total(pair) == least and before.has(pair.earlier, pair.later) {
        after.has(pair.earlier, pair.later)
      }
    } by {
      link_is_kept(usual, usual_points, before, more, link_points, after, decided, pair)
    }
  }
}

proof fn link_is_kept(
  usual: [Candidate],
  usual_points: Int,
  before: Links,
  more: [Candidate],
  link_points: Int,
  after: Links,
  decided: Decisions,
  pair: Candidate,
) {
  require are_chosen(before, usual, usual_points, decided),
    are_chosen(after, more, link_points, decided)
  require link_points <= usual_points, only_adds_weak(usual, more, usual_points, decided)
  require usual.has(pair), before.has(pair.earlier, pair.later)
  require are_kept_from(total(pair) + 1, usual, before, after)

  claim after.has(pair.earlier, pair.later)

  if not decided.confirmed.has(pair.earlier, pair.later) {
    prove is_clear(pair, usual, usual_points, decided, before)
    prove decided.leave_open(pair.earlier, pair.later)

    // Each close rival lost a person to a better link, which is kept.
    prove every other in more {
      if is_close_rival(pair, other) and decided.leave_open(other.earlier, other.later) {
        not after.are_free(other.earlier, other.later) and not after.has(other.earlier, other.later)
      }
    } by {
      prove usual.has(other)
      prove not before.are_free(other.earlier, other.later)
        and not before.has(other.earlier, other.later)
    }

    prove every other in more {
      if after.has(other.earlier, other.later)
          and not decided.confirmed.has(other.earlier, other.later) {
        decided.leave_open(other.earlier, other.later)
          and is_clear(other, more, link_points, decided, after)
      }
    }

    prove more.has(pair)
    prove after.has(pair.earlier, pair.later) or after.are_free(pair.earlier, pair.later)
    prove if after.are_free(pair.earlier, pair.later) {
      every other in more {
        not (share_a_marriage(pair, other) and after.has(other.earlier, other.later))
      }
    }
  }
}
