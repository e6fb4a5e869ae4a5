// Both censuses in circles of housemates, and the plain rules for what a pair's housemates add.
//
// The rules are only for claims. housemates.stet works them out quickly, and is proved to follow
// them. They use none of its helpers or constants, so that one slip can't change both.
import parallel
import ./candidate { Candidate }
import ./circles { Circles, is_included }
import ./county { County }
import ./decisions { Decisions }
import ./likeness { Ceilings }
import ./marriages
import ./name_table { illegible }
import ./profile { Brief }
import ./rarity { Field }
import ./scan
import ./score

pub type Households {
  pub readonly county: read County,
  pub readonly decided: read Decisions,
  pub readonly earlier: Circles,
  pub readonly later: Circles,
}
  claim every a: u32 {
    (@earlier.number(a) >= 0) == is_included(@county.earlier, :earlier, a)
  }
  claim every b: u32 {
    (@later.number(b) >= 0) == is_included(@county.later, :later, b)
  }

pub fn Households.new(county: County, decided: Decisions) -> Households {
  claim identical(result.county, county) and identical(result.decided, decided)

  (earlier, later) = parallel.both_complete(
    () => Circles(county.earlier, :earlier),
    () => Circles(county.later, :later),
  )

  Households { county, decided, earlier, later }
}

// Two people with the plain version's score and marriage, and no support.
pub spec fn Households.pair(self, a: u32, b: u32) -> Candidate {
  opaque

  claim result.earlier == a and result.later == b and result.support == 0

  profiles = @county.profiles
  if a >= profiles.earlier.size or b >= profiles.later.size {
    return Candidate { earlier: a, later: b, own_points: 0, family_points: 0 }
  }

  marriage = marriages.best(self, a, b)
  Candidate {
    earlier: a,
    later: b,
    own_points: i8(score.of_own_fields(profiles, profiles.earlier[a], profiles.later[b])),
    family_points: i16(score.of_family_fields(profiles, profiles.earlier[a], profiles.later[b])),
    from_marriage: u8(marriages.points(self, marriage, a, b)),
    marriage: u32(marriage),
  }
}

pub spec fn Households.is_open(self, a: u32, b: u32) -> Bool { @decided.leave_open(a, b) }

pub spec fn Households.is_confirmed(self, a: u32, b: u32) -> Bool { @decided.confirmed.has(a, b) }

// Two circles are compared if a pair of their members is a lead.
pub spec fn Households.are_compared(self, a: u32, b: u32) -> Bool {
  @earlier.number(a) >= 0 and @later.number(b) >= 0 and any ours: u32 {
    any theirs: u32 {
      @earlier.number(ours) == @earlier.number(a)
        and @later.number(theirs) == @later.number(b)
        and @is_lead(ours, theirs)
    }
  }
}

pub spec fn Households.is_lead(self, a: u32, b: u32) -> Bool {
  @is_confirmed(a, b)
    or scan.reaches(@county.profiles, a, b, @county.usual_points - 14 - @pair(a, b).from_marriage)
}

// The scan's ceilings hold against everyone in a later circle.
pub spec fn Households.is_bounded(self, field: Field, ceilings: Ceilings) -> Bool {
  scan.is_bounded(field, ceilings, @county.profiles, @later.groups.everyone())
}

// A pair's whole score.
pub spec fn Households.points(self, a: u32, b: u32) -> Int {
  @pair(a, b).own_points + @pair(a, b).family_points + @pair(a, b).from_marriage + @support(a, b)
}

pub spec fn Households.support(self, a: u32, b: u32) -> Int {
  opaque

  claim 0 <= result <= 40

  if @pair(a, b).own_points < -6 and not @is_confirmed(a, b) { return 0 }
  matches = @matches_among(@witnesses(@earlier.number(a), @later.number(b)))
  min(matches.sum(housemate => @lent(a, b, housemate)), 40)
}

// What one matching housemate lends to a pair.
pub spec fn Households.lent(self, a: u32, b: u32, housemate: Candidate) -> Int {
  claim 0 <= result <= max(housemate.own_points, 0) / 2

  if housemate.earlier == a or housemate.later == b { return 0 }
  is_relative = are_relatives(@county.profiles.earlier, a, housemate.earlier)
    or are_relatives(@county.profiles.later, b, housemate.later)
  max(housemate.own_points, 0) / (if is_relative { 2 } else { 4 })
}

spec fn are_relatives(people: [Brief], first: u32, second: u32) -> Bool {
  a = people.get(first) else return false
  b = people.get(second) else return false
  (a.is_in_family and b.is_in_family) or (a.surname != illegible and a.surname == b.surname)
}

// A pair can speak for its housemates if it's confirmed, or is open and matches well.
pub spec fn Households.is_witness(self, a: u32, b: u32) -> Bool {
  pair = @pair(a, b)
  @is_confirmed(a, b)
    or (@is_open(a, b) and pair.own_points >= 6 and pair.own_points + pair.family_points >= 10)
}

// Every such pair in two circles, in the order of their members.
pub spec fn Households.witnesses(self, ours: Int, theirs: Int) -> [Candidate] {
  opaque

  members = @earlier.groups.members_of(ours)
  @witnesses_up_to(members, @later.groups.members_of(theirs), members.size)
}

pub spec fn Households.witnesses_up_to(self, ours: [u32], theirs: [u32], end: Int) -> [Candidate] {
  if not (0 < end <= ours.size) { return [] }
  @witnesses_up_to(ours, theirs, end - 1) + @witnesses_with(ours[end - 1], theirs, theirs.size)
}

pub spec fn Households.witnesses_with(self, a: u32, theirs: [u32], end: Int) -> [Candidate] {
  if not (0 < end <= theirs.size) { return [] }
  @witnesses_with(a, theirs, end - 1) + @as_witness(a, theirs[end - 1])
}

pub spec fn Households.as_witness(self, a: u32, b: u32) -> [Candidate] {
  if @is_witness(a, b) { [@pair(a, b)] } else { [] }
}

// The open witnesses are paired off, best first. A confirmed one counts at least as a typical
// match.
pub spec fn Households.matches_among(self, witnesses: [Candidate]) -> [Candidate] {
  opaque

  open = witnesses.filter(pair => not @is_confirmed(pair.earlier, pair.later))
  confirmed = witnesses.filter(pair => @is_confirmed(pair.earlier, pair.later))
  paired_off(open)
    + confirmed.map(pair => Candidate { ..pair, own_points: max(pair.own_points, 16) })
}

// Takes the best pair, drops the others that share a person with it, and starts again.
pub spec fn paired_off(pairs: [Candidate]) -> [Candidate] {
  decreases pairs.size

  if pairs.size == 0 { return [] }
  [pairs[best_of(pairs, pairs.size)]] + paired_off(left_after_best(pairs))
}

pub spec fn left_after_best(pairs: [Candidate]) -> [Candidate] {
  claim result.size < max(pairs.size, 1)

  best = pairs.get(best_of(pairs, pairs.size)) else return []
  pairs.filter(other => other.earlier != best.earlier and other.later != best.later)
}

// The position of the best of the first `end` pairs. The first wins a tie.
pub spec fn best_of(pairs: [Candidate], end: Int) -> Int {
  claim 0 <= result < max(min(end, pairs.size), 1)

  if not (1 < end <= pairs.size) { return 0 }
  before = best_of(pairs, end - 1)
  (best, next) = (pairs[before], pairs[end - 1])
  is_better = next.own_points + next.family_points > best.own_points + best.family_points
  if is_better { end - 1 } else { before }
}
