// Chooses the links from among the candidates.
import ./decisions { Decisions, stands }
import ./housemates { Candidate }
import ./links { Links }
import ./rivals { Rivals, total }

// Starts from the links that volunteers have confirmed, and adds each convincing pair that has no
// close rival. That's done in rounds, since a rival drops out once it has lost its other person to
// a better link. A round's best link is worse than the last round's, so there can't be many.
pub fn choose(candidates: [Candidate], link_points: Int, decided: Decisions) -> Links {
  claim every decision in decided.made { stands(decision, result) }

  // Every other link is a convincing candidate, with no close rival left standing.
  claim every earlier: Size {
    if result.later_of.get(earlier) is some(later) {
      decided.confirmed.has(earlier, later) or any pair in candidates {
        pair.earlier == earlier
          and pair.later == later
          and is_clear(pair, candidates, link_points, decided, result)
      }
    }
  }

  // A convincing pair is linked if nothing else is said about its people.
  claim every pair in candidates {
    if convinces(pair, link_points)
        and decided.leave_open(pair.earlier, pair.later)
        and is_alone(pair, candidates) {
      result.has(pair.earlier, pair.later)
    }
  }

  var links = decided.confirmed, rivals = Rivals([])
  var open = candidates.filter(pair => decided.leave_open(pair.earlier, pair.later))
  loop {
    count = open.size
    rivals.refill(open)
    add_clear_winners(open, rivals, link_points, edit links)
    open.retain(pair => links.are_free(pair.earlier, pair.later))
    if open.size == count { return links }
  }
}

fn add_clear_winners(open: [Candidate], rivals: Rivals, link_points: Int, edit links: Links) {
  for pair in open {
    is_convincing = pair.points() >= link_points and pair.is_borne_out()
    if is_convincing and not rivals.contest(pair) and links.are_free(pair.earlier, pair.later) {
      links.add(pair.earlier, pair.later)
    }
  }
}

spec fn convinces(pair: Candidate, link_points: Int) -> Bool {
  total(pair) >= link_points and pair.own_points > 0
}

// A rival that's less than 6 points behind has been ruled out by a volunteer, or its other person
// is linked to someone else.
spec fn is_clear(
  pair: Candidate,
  candidates: [Candidate],
  link_points: Int,
  decided: Decisions,
  links: Links,
) -> Bool {
  convinces(pair, link_points) and every other in candidates {
    if total(pair) - total(other) < 6 and decided.leave_open(other.earlier, other.later) {
      (if other.earlier == pair.earlier { links.earlier_of.has(other.later) })
        and (if other.later == pair.later { links.later_of.has(other.earlier) })
    }
  }
}

spec fn is_alone(pair: Candidate, candidates: [Candidate]) -> Bool {
  every other in candidates {
    (other.earlier == pair.earlier) == (other.later == pair.later)
  }
}
