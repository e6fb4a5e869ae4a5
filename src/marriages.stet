// The plain rules for what a marriage in the register adds to a pair.
//
// They're only for claims. brides.stet works them out quickly, and is proved to follow them.
// Marriages are given by their positions in the register, and people by theirs in the censuses.
import ./households { Households }
import ./name_table { NameNumber }
import ./profile { Profiles }
import ./register { Couple }
import ./score { names_agree }

pub spec fn fits(profiles: Profiles, marriage: Int, a: u32, b: u32) -> Bool {
  couple = profiles.couples.get(marriage) else return false
  is_namesake(profiles, couple, couple.bride_surname, profiles.earlier.get(a))
    and is_namesake(profiles, couple, couple.groom_surname, profiles.later.get(b))
}

// The entry isn't male, and agrees with the bride's forename and with this surname.
pub spec fn is_namesake(
  profiles: Profiles,
  couple: Couple,
  surname: NameNumber,
  entry: profile.Brief?,
) -> Bool {
  person = entry else return false
  profile.sexes[person.sex] != :male
    and names_agree(profiles.forenames, couple.bride_forename, person.forename)
    and names_agree(profiles.surnames, surname, person.surname)
}

// What a marriage would add to a pair, which is 0 if it doesn't count.
pub spec fn points(households: Households, marriage: Int, a: u32, b: u32) -> Int {
  opaque

  claim 0 <= result <= 54
  claim result == 0 or fits(households.county.profiles, marriage, a, b)

  profiles = households.county.profiles
  if not fits(profiles, marriage, a, b) { return 0 }
  (couple, ours, theirs) = (profiles.couples[marriage], profiles.earlier[a], profiles.later[b])
  gain = min(
    score.of_names(profiles.surnames, couple.bride_surname, ours.surname, score.unlike_surname),
    score.of_names(profiles.surnames, couple.groom_surname, theirs.surname, score.unlike_surname),
  ) - score.of_surnames(profiles, ours, theirs)

  if gain <= 0 or score.of_own_fields(profiles, ours, theirs) < -6 { return 0 }
  gain + for_groom(households, couple, b)
}

// Half of the forename's score, for the best of her housemates who has the groom's names.
pub spec fn for_groom(households: Households, couple: Couple, b: u32) -> Int {
  opaque

  claim 0 <= result <= 14
  claim if households.county.profiles.forenames.measures.get(couple.groom_forename) is some(groom) {
    result <= groom.weight / 2
  }

  circle = households.later.groups.members_of(households.later.number(b))
  best_groom(households.county.profiles, couple, b, circle, circle.size) / 2
}

pub spec fn best_groom(profiles: Profiles, couple: Couple, b: u32, circle: [u32], end: Int) -> Int {
  claim 0 <= result <= 28
  claim if profiles.forenames.measures.get(couple.groom_forename) is some(groom) {
    result <= groom.weight
  }

  if not (0 < end <= circle.size) { return 0 }
  before = best_groom(profiles, couple, b, circle, end - 1)
  person = profiles.later.get(circle[end - 1]) else return before
  is_groom = circle[end - 1] != b
    and names_agree(profiles.forenames, couple.groom_forename, person.forename)
    and names_agree(profiles.surnames, couple.groom_surname, person.surname)

  if not is_groom { return before }
  max(
    before,
    score.of_names(
      profiles.forenames, couple.groom_forename, person.forename, score.unlike_forename,
    ),
  )
}

// The position of a pair's best marriage. It's 0 if none counts.
pub spec fn best(households: Households, a: u32, b: u32) -> Int {
  best_before(households, a, b, households.county.profiles.couples.size)
}

// The first wins a tie.
spec fn best_before(households: Households, a: u32, b: u32, end: Int) -> Int {
  claim 0 <= result < max(end, 1)
  claim every other in 0..end {
    points(households, other, a, b) <= points(households, result, a, b)
  }

  claim every other in 0..result {
    points(households, other, a, b) < points(households, result, a, b)
  }

  if end <= 1 { return 0 }
  before = best_before(households, a, b, end - 1)
  if points(households, end - 1, a, b) > points(households, before, a, b) {
    end - 1
  } else {
    before
  }
}

// No marriage before it has the same four names.
pub spec fn is_first(profiles: Profiles, marriage: Int) -> Bool {
  every before in 0..marriage {
    profiles.couples.get(before) != profiles.couples.get(marriage)
  }
}

pub proof fn best_is_first(households: Households, a: u32, b: u32) {
  claim is_first(households.county.profiles, best(households, a, b))
}
