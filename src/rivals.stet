// Says quickly whether a pair has a close rival, by keeping the two best candidates of each person
// and of each marriage.
import ./candidate { Candidate }
import ./county { rival_margin }

// Far below any candidate's points.
const nobody: i16 = -10_000

// One person's best candidate is with `partner`. `runner_up` is the best with anyone else. A
// marriage's partners are earlier people, since two pairs of one such person are rivals anyway.
data TopTwo { partner: u32 = 0, best: i16 = nobody, runner_up: i16 = nobody }

inline fn TopTwo.best_without(self, partner: u32) -> Int {
  if partner == @partner { @runner_up } else { @best }
}

inline fn TopTwo.add(edit self, partner: u32, points: i16) {
  if points > @best {
    self = TopTwo { partner, best: points, runner_up: i16(@best_without(partner)) }
  } else if partner != @partner {
    @runner_up = max(@runner_up, points)
  }
}

pub type Rivals { by_earlier: List<TopTwo>, by_later: List<TopTwo>, by_marriage: List<TopTwo> }

pub fn Rivals.new(candidates: [Candidate]) -> Rivals {
  var rivals = Rivals { by_earlier: [], by_later: [], by_marriage: [] }
  rivals.refill(candidates)
  rivals
}

// Forgets all but these candidates. Only their own people are visited, so a few are quick.
pub fn Rivals.refill(edit self, candidates: [Candidate]) {
  claim @describe(candidates)

  refill_for(edit @by_earlier, candidates, :earlier)
  refill_for(edit @by_later, candidates, :later)
  refill_for(edit @by_marriage, candidates, :marriage)
}

// A pair is contested just when it has a close rival.
pub spec fn Rivals.describe(self, candidates: [Candidate]) -> Bool {
  every pair in candidates {
    pair.earlier < @by_earlier.size
      and pair.later < @by_later.size
      and (pair.from_marriage == 0 or pair.marriage < @by_marriage.size)
      and (if @contest(pair) {
        any other in candidates { is_close_rival(pair, other) }
      })
      and every other in candidates {
        if is_close_rival(pair, other) { @contest(pair) }
      }
  }
}

pub spec fn is_alone(pair: Candidate, candidates: [Candidate]) -> Bool {
  every other in candidates { not are_rivals(pair, other) }
}

// Two different pairs are rivals if they share a person, or count the same marriage.
pub spec fn are_rivals(a: Candidate, b: Candidate) -> Bool {
  (a.earlier != b.earlier or a.later != b.later)
    and (a.earlier == b.earlier or a.later == b.later or share_a_marriage(a, b))
}

pub spec fn is_close_rival(pair: Candidate, other: Candidate) -> Bool {
  are_rivals(pair, other) and total(pair) - total(other) < 6
}

pub spec fn share_a_marriage(a: Candidate, b: Candidate) -> Bool {
  a.from_marriage > 0 and b.from_marriage > 0 and a.marriage == b.marriage
}

// What two rivals have in common.
type Stake = earlier | later | marriage

inline fn Stake.has(self, pair: Candidate) -> Bool { self != :marriage or pair.counts_marriage() }

inline fn Stake.holder(self, pair: Candidate) -> u32 {
  match self {
    :earlier => pair.earlier
    :later => pair.later
    :marriage => pair.marriage
  }
}

inline fn Stake.partner(self, pair: Candidate) -> u32 {
  if self == :earlier { pair.later } else { pair.earlier }
}

inline fn refill_for(edit tops: List<TopTwo>, candidates: [Candidate], stake: Stake) {
  claim every pair in candidates {
    if stake.has(pair) {
      stake.holder(pair) < tops.size
        and tops[stake.holder(pair)].counts(stake.partner(pair), total(pair))
    }
  }

  claim every pair in candidates {
    if stake.has(pair) {
      tops[stake.holder(pair)].is_from(candidates, stake, stake.holder(pair))
    }
  }

  for at, pair in candidates {
    invariant every done in candidates[..at] {
      if stake.has(done) {
        stake.holder(done) < tops.size and tops[stake.holder(done)] == TopTwo {}
      }
    }

    if not stake.has(pair) { continue }
    if stake.holder(pair) >= tops.size { tops.grow_to(Int(stake.holder(pair)) + 4096, TopTwo {}) }
    tops[stake.holder(pair)] = TopTwo {}
  }

  for pair in candidates {
    if stake.has(pair) {
      tops[stake.holder(pair)].add(stake.partner(pair), i16(pair.points()))
    }
  }
}

spec fn TopTwo.counts(self, partner: u32, points: Int) -> Bool {
  points <= @best and (partner == @partner or points <= @runner_up)
}

// Each of its two scores is that of one of the holder's candidates.
spec fn TopTwo.is_from(self, candidates: [Candidate], stake: Stake, holder: u32) -> Bool {
  (@best == nobody or any pair in candidates {
    stake.has(pair)
      and stake.holder(pair) == holder
      and stake.partner(pair) == @partner
      and total(pair) == @best
  })
    and (@runner_up == nobody or any pair in candidates {
      stake.has(pair)
        and stake.holder(pair) == holder
        and stake.partner(pair) != @partner
        and total(pair) == @runner_up
    })
}

// Returns true if one of the candidates, `pair`, has a close rival among them.
pub inline fn Rivals.contest(self, pair: Candidate) -> Bool {
  var best_rival = max(
    @by_earlier[pair.earlier].best_without(pair.later),
    @by_later[pair.later].best_without(pair.earlier),
  )

  if pair.counts_marriage() {
    best_rival = max(best_rival, @by_marriage[pair.marriage].best_without(pair.earlier))
  }

  best_rival > pair.points() - rival_margin
}

pub spec fn total(pair: Candidate) -> Int {
  pair.own_points + pair.family_points + pair.support + pair.from_marriage
}
