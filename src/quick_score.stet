// The parts of a pair's score, for people as they're stored. score.stet is the plain version.
//
// Whether two names are alike can't be predicted, so nothing here branches on it.
import ./profile { Brief, NameNumber, Names, Profiles }
import ./score

pub inline fn forename(county: Profiles, earlier: Brief, later: Brief) -> Int {
  name_points(county.forenames, earlier.forename, later.forename, score.unlike_forename)
}

pub inline fn surname(county: Profiles, earlier: Brief, later: Brief) -> Int {
  name_points(county.surnames, earlier.surname, later.surname, score.unlike_surname)
    * Int(not (earlier.may_be_bride & later.may_be_bride))
}

pub inline fn birthplace(county: Profiles, earlier: Brief, later: Brief) -> Int {
  name_points(county.birthplaces, earlier.birthplace, later.birthplace, score.unlike_birthplace)
}

// The points for birth year and sex.
pub inline fn vitals(earlier: Brief, later: Brief) -> Int {
  by_sex = points_by_sexes[3 * sex_code(earlier) + sex_code(later)]
  (some(a), some(b)) = (earlier.born, later.born) else return by_sex
  Int(by_sex) + score.points_by_gap[min(Int(max(a, b) - min(a, b)), 15)]
}

// 0 if it's illegible.
pub inline fn sex_code(person: Brief) -> u8 {
  u8(Int(person.sex is not none) + Int(person.sex == :female))
}

const points_by_sexes: [i8; 9] = [
  0,
  0,
  0,
  0,
  score.same_sex,
  score.unlike_sex,
  0,
  score.unlike_sex,
  score.same_sex,
]

inline fn name_points(names: Names, a: NameNumber, b: NameNumber, unlike: Int) -> Int {
  (ours, theirs) = (names.measures[a], names.measures[b])
  common = names.signatures[a].common(names.signatures[b])
  differing = Int(ours.pair_count) + theirs.pair_count - 2 * common
  weight = Int(min(ours.weight, theirs.weight))

  // The steps of likeness are 0, 1/4, 1/2, 3/4 and all of the weight. Only 3/4 is rounded up.
  quarters = Int(differing == 0)
    + Int(2 * differing <= common)
    + Int(differing <= common)
    + Int(2 * differing <= 3 * common)
  ((weight * quarters + 3 * Int(quarters == 3)) >> 2)
    + unlike * Int((differing > 2 * common) & (weight != 0))
}
