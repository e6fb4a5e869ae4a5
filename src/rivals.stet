// Says quickly whether a pair has a close rival, by keeping each person's two best candidates.
import ./county { rival_margin }
import ./housemates { Candidate }

// Far below any candidate's points.
const nobody: i16 = -10_000

// One person's best candidate is with `partner`. `runner_up` is the best with anyone else.
data Lead { partner: u32 = 0, best: i16 = nobody, runner_up: i16 = nobody }

inline fn Lead.best_without(self, partner: u32) -> Int {
  if partner == @partner { @runner_up } else { @best }
}

inline fn Lead.add(edit self, partner: u32, points: i16) {
  if points > @best {
    self = Lead { partner, best: points, runner_up: i16(@best_without(partner)) }
  } else if partner != @partner {
    @runner_up = max(@runner_up, points)
  }
}

pub type Rivals { by_earlier: List<Lead>, by_later: List<Lead> }

pub fn Rivals.new(candidates: [Candidate]) -> Rivals {
  var rivals = Rivals { by_earlier: [], by_later: [] }
  rivals.refill(candidates)
  rivals
}

// Forgets all but these candidates. Only their own people are visited, so a few are quick.
pub fn Rivals.refill(edit self, candidates: [Candidate]) {
  var earlier_count = 0, later_count = 0
  for pair in candidates {
    earlier_count = max(earlier_count, Int(pair.earlier) + 1)
    later_count = max(later_count, Int(pair.later) + 1)
  }

  @by_earlier.grow_to(earlier_count, Lead {})
  @by_later.grow_to(later_count, Lead {})
  for pair in candidates {
    @by_earlier[pair.earlier] = Lead {}
    @by_later[pair.later] = Lead {}
  }

  for pair in candidates {
    @by_earlier[pair.earlier].add(pair.later, i16(pair.points()))
    @by_later[pair.later].add(pair.earlier, i16(pair.points()))
  }
}

// Returns true if one of the candidates, `pair`, has a close rival among them.
pub inline fn Rivals.contest(self, pair: Candidate) -> Bool {
  best_rival = max(
    @by_earlier[pair.earlier].best_without(pair.later),
    @by_later[pair.later].best_without(pair.earlier),
  )

  best_rival > pair.points() - rival_margin
}

pub spec fn total(pair: Candidate) -> Int { pair.own_points + pair.family_points + pair.support }
