// Follows brides through the marriage register. marriages.stet has the plain rules.
import parallel
import cpu/simd512
import ./candidate { Candidate, MarriagePoints }
import ./grouping { Groups }
import ./households { Households }
import ./housemates
import ./lead { Lead }
import ./likeness { Ceilings, Class }
import ./marriages { is_first, is_namesake }
import ./name_table { NameNumber }
import ./namesakes { FullName }
import ./profile { Brief, Profiles }
import ./quick_score
import ./register { Couple }
import ./rivals
import ./score

part brides/wives, brides/leads

// Both lists are empty if there are no marriages. One that has all four names of an earlier one is
// left out, since it could only tie with that.
pub type Brides {
  name_of: List<u32>,             // for each earlier person, the number of her full name
  marriages_of: List<List<u32>>,  // for each such name, the marriages whose bride has it
}

pub spec fn Brides.are_of(self, profiles: Profiles) -> Bool {
  opaque

  every a: u32 {
    every marriage: u32 {
      @has(a, marriage) == (could_be_hers(profiles, marriage, a) and is_first(profiles, marriage))
    }
  }
}

spec fn Brides.has(self, a: u32, marriage: u32) -> Bool {
  a < @name_of.size and has(@marriages_of, @name_of[a], marriage)
}

spec fn has(marriages_of: [List<u32>], name: u32, marriage: u32) -> Bool {
  name < marriages_of.size and marriages_of[name].has(marriage)
}

spec fn could_be_hers(profiles: Profiles, marriage: Int, a: u32) -> Bool {
  profiles.couples.get(marriage) is some(couple)
    and is_namesake(profiles, couple, couple.bride_surname, profiles.earlier.get(a))
}

pub fn Brides.new(profiles: Profiles) -> Brides {
  claim result.are_of(profiles)

  if profiles.couples.is_empty() { return Brides { name_of: [], marriages_of: [] } }

  found = namesakes.find(profiles, :earlier)
  var marriages_of = List.filled(found.names.size, List<u32>()), seen = Set<Couple>()
  for marriage, names in found.of_marriage {
    invariant every name: u32 {
      every done: u32 {
        has(marriages_of, name, done)
          == (done < marriage and found.of_marriage[done].has(name) and is_first(profiles, done))
      }
    }

    invariant every couple: Couple { seen.has(couple) == profiles.couples[..marriage].has(couple) }

    if seen.add(profiles.couples[marriage]) {
      add_marriage(u32(marriage), names, edit marriages_of)
    }
  }

  Brides { name_of: found.of_person, marriages_of }
}

inline fn add_marriage(marriage: u32, names: [u32], edit marriages_of: [List<u32>]) {
  claim every name: u32 {
    every each: u32 {
      has(marriages_of, name, each)
        == (has(old marriages_of, name, each) or (each == marriage and names.has(name)))
    }
  }

  for name in names { marriages_of[name].push(marriage) }
}

// Returns a pair that has only its own score, with its best marriage added.
pub inline fn Brides.with_marriage(self, households: Households, pair: Candidate) -> Candidate {
  proved require @are_of(households.county.profiles) and is_unsupported(pair, households)
  claim result == households.pair(pair.earlier, pair.later)

  var best = pair
  spec right = marriages.best(households, pair.earlier, pair.later)
  spec most = marriages.points(households, right, pair.earlier, pair.later)
  proof marriages.best_is_first(households, pair.earlier, pair.later)
  prove most == 0 or (pair.own_points >= -6 and @has(pair.earlier, u32(right)))
  prove most > 0 or right == 0
  if pair.earlier >= @name_of.size or not pair.is_plausible() { return best }
  hers = @marriages_of[@name_of[pair.earlier]]
  for at, marriage in hers {
    invariant best
      == Candidate { ..pair, marriage: best.marriage, from_marriage: best.from_marriage }
    invariant best.from_marriage < most or (best.from_marriage == most and best.marriage >= right)
    invariant if most == 0 or hers[..at].has(u32(right)) {
      best.from_marriage == most and best.marriage == right
    }

    gain = points(households, marriage, pair)
    if gain > best.from_marriage or (gain == best.from_marriage and marriage < best.marriage) {
      best = Candidate { ..pair, marriage, from_marriage: MarriagePoints(gain) }
    }
  }

  best
}

spec fn is_unsupported(pair: Candidate, households: Households) -> Bool {
  housemates.has_plain_score(pair, households.county.profiles)
    and pair.support == 0
    and pair.from_marriage == 0
    and pair.marriage == 0
}

// For a marriage whose bride has the earlier person's names.
inline fn points(households: Households, marriage: u32, pair: Candidate) -> Int {
  proved require could_be_hers(households.county.profiles, marriage, pair.earlier)
  proved require is_unsupported(pair, households) and pair.own_points >= -6
  claim result == marriages.points(households, marriage, pair.earlier, pair.later)

  profiles = households.county.profiles
  couple = profiles.couples[marriage]
  (ours, theirs) = (profiles.earlier[pair.earlier], profiles.later[pair.later])
  is_wife = quick_score.agree(profiles.surnames, couple.groom_surname, theirs.surname)
    and quick_score.agree(profiles.forenames, couple.bride_forename, theirs.forename)
    and not theirs.is_male()

  if not is_wife { return 0 }
  gain = min(
    surname_points(profiles, couple.bride_surname, ours.surname),
    surname_points(profiles, couple.groom_surname, theirs.surname),
  ) - quick_score.surname(profiles, ours, theirs)

  if gain > 0 { gain + groom_points(households, couple, pair.later) } else { 0 }
}

inline fn surname_points(profiles: Profiles, a: NameNumber, b: NameNumber) -> Int {
  quick_score.name_points(profiles.surnames, a, b, score.unlike_surname)
}

inline fn groom_points(households: Households, couple: Couple, wife: u32) -> Int {
  claim result == marriages.for_groom(households, couple, wife)

  circle = households.later.of(wife) else return 0
  profiles = households.county.profiles
  var best = 0
  for housemate in households.later.groups.members(circle) {
    person = profiles.later[housemate]
    if housemate != wife
        and quick_score.agree(profiles.forenames, couple.groom_forename, person.forename)
        and quick_score.agree(profiles.surnames, couple.groom_surname, person.surname) {
      best = max(
        best,
        quick_score.name_points(
          profiles.forenames, couple.groom_forename, person.forename, score.unlike_forename,
        ),
      )
    }
  }

  best / 2
}
