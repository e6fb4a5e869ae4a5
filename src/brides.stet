// Follows brides through the marriage register. marriages.stet has the plain rules.
import ./households { Households }
import ./housemates { Candidate, MarriagePoints }
import ./namesakes
import ./profile { NameNumber, Profiles }
import ./quick_score
import ./register { Couple }
import ./score

pub type Brides {
  // For each earlier person, the marriages whose bride has her names. It's empty with no marriages.
  marriages_of: List<List<u32>>,
}

pub fn Brides.new(profiles: Profiles) -> Brides {
  if profiles.couples.is_empty() { return Brides { marriages_of: [] } }

  var marriages_of = List.filled(profiles.earlier.size, List<u32>())
  for marriage, women in namesakes.find(profiles, :earlier) {
    for woman in women { marriages_of[woman].push(u32(marriage)) }
  }

  Brides { marriages_of }
}

// Returns a pair that has only its own score, with its best marriage added.
pub inline fn Brides.with_marriage(self, households: Households, pair: Candidate) -> Candidate {
  var best = pair
  if pair.earlier >= @marriages_of.size or pair.own_points < least_own_points { return best }
  for marriage in @marriages_of[pair.earlier] {
    gain = points(households, marriage, pair)
    if gain > best.from_marriage or (gain == best.from_marriage and marriage < best.marriage) {
      best = Candidate { ..pair, marriage, from_marriage: MarriagePoints(gain) }
    }
  }

  best
}

const least_own_points = -6

// For a marriage whose bride has the earlier person's names.
inline fn points(households: Households, marriage: u32, pair: Candidate) -> Int {
  profiles = households.county.profiles
  couple = profiles.couples[marriage]
  (ours, theirs) = (profiles.earlier[pair.earlier], profiles.later[pair.later])
  is_wife = quick_score.agree(profiles.surnames, couple.groom_surname, theirs.surname)
    and quick_score.agree(profiles.forenames, couple.bride_forename, theirs.forename)
    and not theirs.is_male()

  if not is_wife { return 0 }
  gain = min(
    surname_points(profiles, couple.bride_surname, ours.surname),
    surname_points(profiles, couple.groom_surname, theirs.surname),
  ) - quick_score.surname(profiles, ours, theirs)

  if gain > 0 { gain + groom_points(households, couple, pair.later) } else { 0 }
}

inline fn surname_points(profiles: Profiles, a: NameNumber, b: NameNumber) -> Int {
  quick_score.name_points(profiles.surnames, a, b, score.unlike_surname)
}

inline fn groom_points(households: Households, couple: Couple, wife: u32) -> Int {
  circle = households.later.of(wife) else return 0
  profiles = households.county.profiles
  var best = 0
  for housemate in households.later.groups.members(circle) {
    person = profiles.later[housemate]
    if housemate != wife
        and quick_score.agree(profiles.forenames, couple.groom_forename, person.forename)
        and quick_score.agree(profiles.surnames, couple.groom_surname, person.surname) {
      best = max(
        best,
        quick_score.name_points(
          profiles.forenames, couple.groom_forename, person.forename, score.unlike_forename,
        ),
      )
    }
  }

  best / 2
}
