// Chooses the links from among the candidates.
import ./decisions { Decisions, stands }
import ./housemates { Candidate }
import ./links { Links }
import ./rivals { Rivals, total }

// Starts from the links that volunteers have confirmed, and adds each convincing pair that has no
// close rival. The best go first, so a rival drops out once it has lost its other person to a
// better link.
pub fn choose(candidates: [Candidate], link_points: Int, decided: Decisions) -> Links {
  claim every decision in decided.made { stands(decision, result) }

  // Every other link is a convincing candidate, with no close rival left standing.
  claim every earlier, later in result.later_of {
    decided.confirmed.has(earlier, later) or any pair in candidates {
      pair.earlier == earlier
        and pair.later == later
        and is_clear(pair, candidates, link_points, decided, result)
    }
  }

  // A convincing pair is linked if nothing else is said about its people.
  claim every pair in candidates {
    if convinces(pair, link_points)
        and decided.leave_open(pair.earlier, pair.later)
        and is_alone(pair, candidates) {
      result.has(pair.earlier, pair.later)
    }
  }

  undecided = Rivals(candidates.filter(pair => decided.leave_open(pair.earlier, pair.later)))
  best_first = undecided.candidates.sorted_by(pair => -pair.points())
  prove every pair in best_first {
    candidates.has(pair) and decided.leave_open(pair.earlier, pair.later)
  }

  var links = decided.confirmed

  // The candidate behind each link that has been added.
  spec var reasons = SpecMap<Size, Candidate>()
  for at, pair in best_first {
    invariant every decision in decided.made { stands(decision, links) }
    invariant every earlier, later in links.later_of {
      decided.confirmed.has(earlier, later)
        or (reasons.get(earlier) is some(reason)
          and reason.earlier == earlier
          and reason.later == later)
    }

    invariant every _, reason in reasons {
      candidates.has(reason) and is_clear(reason, candidates, link_points, decided, links)
    }

    invariant every done in best_first[..at] {
      if convinces(done, link_points) and is_alone(done, candidates) {
        links.has(done.earlier, done.later)
      }
    }

    proof lone_pair_is_free(pair, candidates, decided, links, reasons)
    is_convincing = pair.points() >= link_points and pair.is_borne_out()
    if is_convincing
        and links.are_free(pair.earlier, pair.later)
        and not undecided.contest(pair, links) {
      links.add(pair.earlier, pair.later)
      prove every other in candidates {
        if decided.leave_open(other.earlier, other.later) { undecided.candidates.has(other) }
      }

      prove is_clear(pair, candidates, link_points, decided, links)
      spec reasons = reasons.with_entry(pair.earlier, pair)
    }
  }

  links
}

spec fn convinces(pair: Candidate, link_points: Int) -> Bool {
  total(pair) >= link_points and pair.own_points > 0
}

// A rival that's less than 6 points behind has been ruled out by a volunteer, or its other person
// is linked to someone else.
spec fn is_clear(
  pair: Candidate,
  candidates: [Candidate],
  link_points: Int,
  decided: Decisions,
  links: Links,
) -> Bool {
  convinces(pair, link_points) and every other in candidates {
    if total(pair) - total(other) < 6 and decided.leave_open(other.earlier, other.later) {
      (if other.earlier == pair.earlier { links.earlier_of.has(other.later) })
        and (if other.later == pair.later { links.later_of.has(other.earlier) })
    }
  }
}

spec fn is_alone(pair: Candidate, candidates: [Candidate]) -> Bool {
  every other in candidates {
    (other.earlier == pair.earlier) == (other.later == pair.later)
  }
}

// Every link so far is confirmed or is a candidate, so no other can have taken a lone pair's
// people.
proof fn lone_pair_is_free(
  pair: Candidate,
  candidates: [Candidate],
  decided: Decisions,
  links: Links,
  reasons: SpecMap<Size, Candidate>,
) {
  require decided.confirmed.are_free(pair.earlier, pair.later)
  require every earlier, later in links.later_of {
    decided.confirmed.has(earlier, later)
      or (reasons.get(earlier) is some(reason)
        and reason.earlier == earlier
        and reason.later == later)
  }

  require every _, reason in reasons { candidates.has(reason) }

  claim if is_alone(pair, candidates) {
    links.has(pair.earlier, pair.later) or links.are_free(pair.earlier, pair.later)
  }
}
