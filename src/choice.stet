// Chooses the links from among the candidates.
import ./county { rival_margin }
import ./decisions { Decisions, stands }
import ./housemates { Candidate }
import ./links { Links }

// Starts from the links that volunteers have confirmed, and adds each convincing pair that has no
// close rival. The best go first, so a rival drops out once it has lost its other person to a
// better link.
pub fn choose(candidates: [Candidate], link_points: Int, decided: Decisions) -> Links {
  claim every decision in decided.made { stands(decision, result) }

  undecided = candidates.filter(pair => decided.leave_open(pair.earlier, pair.later))
  rivals = Rivals(undecided)
  var links = decided.confirmed
  for pair in undecided.sorted_by(pair => -pair.points()) {
    is_convincing = pair.points() >= link_points and pair.is_borne_out()
    if is_convincing
        and links.are_free(pair.earlier, pair.later)
        and not rivals.contest(pair, links) {
      links.add(pair.earlier, pair.later)
    }
  }

  links
}

// The candidates that each person is in.
pub type Rivals { by_earlier: Map<Size, List<Candidate>>, by_later: Map<Size, List<Candidate>> }

pub fn Rivals.new(candidates: [Candidate]) -> Rivals {
  Rivals {
    by_earlier: candidates.group_by(pair => pair.earlier),
    by_later: candidates.group_by(pair => pair.later),
  }
}

// Returns true if one of the candidates, `pair`, has a close rival whose people are both unlinked.
pub fn Rivals.contest(self, pair: Candidate, links: Links) -> Bool {
  @by_earlier[pair.earlier].any(other => is_rival(other, pair, links))
    or @by_later[pair.later].any(other => is_rival(other, pair, links))
}

// For two pairs that share a person.
fn is_rival(other: Candidate, pair: Candidate, links: Links) -> Bool {
  (other.earlier != pair.earlier or other.later != pair.later)
    and other.points() > pair.points() - rival_margin
    and links.are_free(other.earlier, other.later)
}
