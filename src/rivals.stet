// Finds a pair's close rivals quickly, by listing the candidates that each person is in.
import ./county { rival_margin }
import ./housemates { Candidate }
import ./links { Links }

pub type Rivals {
  pub readonly candidates: List<Candidate>,
  by_earlier: Map<Size, List<Candidate>>,
  by_later: Map<Size, List<Candidate>>,
}
  claim every pair in @candidates {
    @by_earlier.get(pair.earlier) is some(group) and group.has(pair)
  }
  claim every pair in @candidates { @by_later.get(pair.later) is some(group) and group.has(pair) }
  claim every earlier, group in @by_earlier {
    every pair in group { pair.earlier == earlier and @candidates.has(pair) }
  }
  claim every later, group in @by_later {
    every pair in group { pair.later == later and @candidates.has(pair) }
  }

pub fn Rivals.new(take candidates: List<Candidate>) -> Rivals {
  claim result.candidates == old candidates

  by_earlier = candidates.group_by(pair => Size(pair.earlier))
  by_later = candidates.group_by(pair => Size(pair.later))
  Rivals { candidates, by_earlier, by_later }
}

// Returns true if one of the candidates, `pair`, has a close rival whose people are both unlinked.
pub fn Rivals.contest(self, pair: Candidate, links: Links) -> Bool {
  claim result == any other in @candidates {
    (other.earlier == pair.earlier) != (other.later == pair.later)
      and total(pair) - total(other) < 6
      and not links.later_of.has(other.earlier)
      and not links.earlier_of.has(other.later)
  }

  @by_earlier[pair.earlier].any(other => is_rival(other, pair, links))
    or @by_later[pair.later].any(other => is_rival(other, pair, links))
}

fn is_rival(other: Candidate, pair: Candidate, links: Links) -> Bool {
  (other.earlier == pair.earlier) != (other.later == pair.later)
    and other.points() > pair.points() - rival_margin
    and links.are_free(other.earlier, other.later)
}

pub spec fn total(pair: Candidate) -> Int { pair.own_points + pair.family_points + pair.support }
