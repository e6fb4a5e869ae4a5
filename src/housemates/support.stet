// Works out what housemates add to the pairs of two circles.
part of housemates

inline fn is_good(pair: Candidate) -> Bool { (pair.own_points >= 6) & (pair.pair_points() >= 10) }

// A pair that a volunteer has confirmed vouches for its housemates at least as a typical match
// does.
const confirmed_own_points = 16

// Lists that are reused from one pair of circles to the next.
type Scratch {
  witnesses: List<Candidate> = [],
  open: List<Candidate> = [],
  matches: List<Candidate> = [],
}

spec fn witnesses_in(households: Households, pairs: [Candidate]) -> [Candidate] {
  pairs.flat_map(pair => households.as_witness(pair.earlier, pair.later))
}

// The pairs are from these two circles, and include all of their witnesses, in order.
spec fn are_from(households: Households, pairs: [Candidate], ours: Int, theirs: Int) -> Bool {
  witnesses_in(households, pairs) == households.witnesses(ours, theirs) and every pair in pairs {
    households.earlier.number(pair.earlier) == ours
      and households.later.number(pair.later) == theirs
  }
}

spec fn are_scored(households: Households, pairs: [Candidate]) -> Bool {
  every pair in pairs { pair == households.pair(pair.earlier, pair.later) }
}

// Adds the candidates among the scored pairs of two circles.
inline fn add_candidates(
  households: Households,
  scored: [Candidate],
  circles: (u32, u32),
  edit scratch: Scratch,
  edit found: List<Candidate>,
) {
  spec is_sound =
    are_scored(households, scored) and are_from(households, scored, circles.0, circles.1)
  claim every each in old found { found.has(each) }
  claim if is_sound {
    (every each in found { (old found).has(each) or is_right(households, each) })
      and every pair in scored {
        if deserves(households, pair.earlier, pair.later) {
          has_pair(found, pair.earlier, pair.later)
        }
      }
  }

  if is_hopeless(households, scored) {
    prove every pair in scored {
      if is_sound { not deserves(households, pair.earlier, pair.later) }
    } by {
      hopeless_pairs_fall_short(households, scored, circles.0, circles.1, pair)
    }

    return
  }

  find_witnesses(households, scored, edit scratch.witnesses)
  match_housemates(households, scratch.witnesses, edit scratch.open, edit scratch.matches)
  matches = scratch.matches[..]
  most_support = total_lendable(matches)
  for pair in scored {
    if supported(households, pair, matches, most_support) is some(candidate) {
      found.push(candidate)
    }
  }
}

// The pair is scored, and these are the matching housemates in its circles.
spec fn are_matches_for(households: Households, matches: [Candidate], pair: Candidate) -> Bool {
  (ours, theirs) = (households.earlier.number(pair.earlier), households.later.number(pair.later))
  min(ours, theirs) >= 0
    and pair == households.pair(pair.earlier, pair.later)
    and matches == households.matches_among(households.witnesses(ours, theirs))
}

// Returns the pair with its support, if it's a candidate.
inline fn supported(
  households: Households,
  pair: Candidate,
  matches: [Candidate],
  most_support: Int,
) -> Candidate? {
  proved require most_support == most_lent(matches)

  claim if are_matches_for(households, matches, pair) {
    (result is not none) == deserves(households, pair.earlier, pair.later)
      and if result is some(found) {
        found.earlier == pair.earlier and found.later == pair.later and is_right(households, found)
      }
  }

  spec lent = matches.sum(housemate => households.lent(pair.earlier, pair.later, housemate))
  prove lent <= most_support
  prove if are_matches_for(households, matches, pair) {
    households.support(pair.earlier, pair.later)
      == if pair.own_points >= -6 or households.is_confirmed(pair.earlier, pair.later) {
        min(lent, 40)
      } else {
        0
      }
  }

  (decided, needed) = (households.decided, households.county.candidate_points())
  if decided.confirmed.has(pair.earlier, pair.later) {
    return Candidate { ..pair, support: support_for(households, pair, matches) }
  }

  if pair.points() + most_support < needed { return none }
  if not decided.leave_open(pair.earlier, pair.later) { return none }
  support = if pair.is_plausible() { support_for(households, pair, matches) } else { 0 }
  if pair.points() + support >= needed { Candidate { ..pair, support } } else { none }
}

spec fn most_lent(matches: [Candidate]) -> Int {
  matches.sum(housemate => max(housemate.own_points, 0) / 2)
}

inline fn total_lendable(matches: [Candidate]) -> Int {
  claim result == most_lent(matches)

  matches.sum(housemate => Int(max(housemate.own_points, 0)) / 2)
}

// The most that a pair could lend to another, unless it's confirmed.
inline fn lendable(pair: Candidate) -> Int { Int(is_good(pair)) * (pair.own_points / 2) }

spec fn all_lendable(pairs: [Candidate]) -> Int { pairs.sum(pair => lendable(pair)) }

// Most circles have met by chance, and no pair would do even with every good one's support.
inline fn is_hopeless(households: Households, scored: [Candidate]) -> Bool {
  claim if result { falls_short(households, scored) }

  var best = Int.min_value(), all_support = 0, is_any_confirmed = false
  for at, pair in scored {
    invariant every done in scored[..at] {
      done.points() - lendable(done) <= best
        and (is_any_confirmed or not households.is_confirmed(done.earlier, done.later))
    }

    (best, all_support) = (max(best, pair.points() - lendable(pair)), all_support + lendable(pair))
    is_any_confirmed = is_any_confirmed | households.decided.confirmed.later_of.has(pair.earlier)
  }

  not is_any_confirmed and best < households.county.candidate_points() - all_support
}

spec fn falls_short(households: Households, scored: [Candidate]) -> Bool {
  every pair in scored {
    not households.is_confirmed(pair.earlier, pair.later)
      and pair.points() + all_lendable(scored) - lendable(pair)
        < households.county.candidate_points()
  }
}

proof fn hopeless_pairs_fall_short(
  households: Households,
  scored: [Candidate],
  ours: Int,
  theirs: Int,
  pair: Candidate,
) {
  require are_scored(households, scored), are_from(households, scored, ours, theirs)
  require falls_short(households, scored), scored.has(pair)

  claim not deserves(households, pair.earlier, pair.later)

  spec witnesses = witnesses_in(households, scored)
  witnesses_lend_little(households, scored, pair)
  matches_lend_no_more(households, witnesses, pair)
}

spec fn lent_by(households: Households, housemates: [Candidate], pair: Candidate) -> Int {
  housemates.sum(housemate => households.lent(pair.earlier, pair.later, housemate))
}

proof fn witnesses_lend_little(households: Households, scored: [Candidate], pair: Candidate) {
  require are_scored(households, scored)
  require every each in scored { not households.is_confirmed(each.earlier, each.later) }

  claim lent_by(households, witnesses_in(households, scored), pair)
    <= all_lendable(scored) - if scored.has(pair) { lendable(pair) } else { 0 }

  if scored.last() is some(last) {
    spec rest = scored[..scored.size - 1]
    witnesses_lend_little(households, rest, pair)
  }
}

proof fn matches_lend_no_more(households: Households, witnesses: [Candidate], pair: Candidate) {
  require every each in witnesses { not households.is_confirmed(each.earlier, each.later) }

  claim lent_by(households, households.matches_among(witnesses), pair)
    <= lent_by(households, witnesses, pair)

  prove witnesses.filter(each => not households.is_confirmed(each.earlier, each.later)) == witnesses

  pairing_off_lends_no_more(households, witnesses, pair)
}

proof fn pairing_off_lends_no_more(households: Households, pairs: [Candidate], pair: Candidate) {
  decreases pairs.size

  claim lent_by(households, paired_off(pairs), pair) <= lent_by(households, pairs, pair)

  if pairs.size > 0 {
    pairing_off_lends_no_more(households, left_after_best(pairs), pair)
  }
}

inline fn find_witnesses(
  households: Households,
  scored: [Candidate],
  edit witnesses: List<Candidate>,
) {
  claim if are_scored(households, scored) { witnesses == witnesses_in(households, scored) }

  decided = households.decided
  witnesses.clear()
  for pair in scored {
    if decided.confirmed.has(pair.earlier, pair.later)
        or (is_good(pair) and decided.leave_open(pair.earlier, pair.later)) {
      witnesses.push(pair)
    }
  }
}

inline fn match_housemates(
  households: Households,
  witnesses: [Candidate],
  edit open: List<Candidate>,
  edit matches: List<Candidate>,
) {
  claim matches == households.matches_among(witnesses)

  confirmed = households.decided.confirmed
  open.clear()
  for at, pair in witnesses {
    invariant open
      == witnesses[..at].filter(each => not households.is_confirmed(each.earlier, each.later))

    if not confirmed.has(pair.earlier, pair.later) { open.push(pair) }
  }

  pair_off(edit open, edit matches)
  spec paired = matches
  for at, pair in witnesses {
    invariant matches
      == paired
        + witnesses[..at]
          .filter(each => households.is_confirmed(each.earlier, each.later))
          .map(each => Candidate { ..each, own_points: max(each.own_points, 16) })

    if confirmed.has(pair.earlier, pair.later) {
      matches.push(Candidate { ..pair, own_points: max(pair.own_points, confirmed_own_points) })
    }
  }
}

// Finds the pairs that match best, using nobody twice.
inline fn pair_off(edit open: List<Candidate>, edit matches: List<Candidate>) {
  claim matches == paired_off(old open)

  matches.clear()
  while not open.is_empty() {
    invariant matches + paired_off(open) == paired_off(old open)

    var place: Size = 0
    for at in 1..open.size {
      invariant place == best_of(open, at)

      if open[at].pair_points() > open[place].pair_points() { place = at }
    }

    spec before = open
    best = open[place]
    matches.push(best)
    open.retain(other => not shares_a_person(best, other))
    prove open == left_after_best(before)
  }
}

fn shares_a_person(a: Candidate, b: Candidate) -> Bool {
  (a.earlier == b.earlier) | (a.later == b.later)
}

// A housemate's surname and birthplace are mostly the pair's own over again, so only the rest of
// their score is new evidence. A relative lends half of that, and anyone else a quarter.
inline fn support_for(households: Households, pair: Candidate, matches: [Candidate]) -> Support {
  claim result == min(lent_by(households, matches, pair), 40)

  profiles = households.county.profiles
  var support = 0
  for housemate in matches {
    if shares_a_person(pair, housemate) { continue }
    is_relative = are_related(profiles.earlier[pair.earlier], profiles.earlier[housemate.earlier])
      or are_related(profiles.later[pair.later], profiles.later[housemate.later])
    points = max(housemate.own_points, 0)
    support += if is_relative { points / 2 } else { points / 4 }
  }

  Support(min(support, max_support))
}

// Housemates are related if they're both in the head's family, or share a surname as lodgers may.
inline fn are_related(a: Brief, b: Brief) -> Bool {
  (a.is_in_family & b.is_in_family) | ((a.surname != illegible) & (a.surname == b.surname))
}
