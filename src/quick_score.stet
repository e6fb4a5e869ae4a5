// The parts of a pair's score, for people as they're stored. score.stet is the plain version.
//
// Whether two names are alike can't be predicted, so nothing here branches on it.
import ./profile { Brief, NameNumber, Names, Profiles }
import ./score
import ./spelling

pub inline fn forename(county: Profiles, earlier: Brief, later: Brief) -> Int {
  name_points(county.forenames, earlier.forename, later.forename, score.unlike_forename)
}

pub inline fn surname(county: Profiles, earlier: Brief, later: Brief) -> Int {
  name_points(county.surnames, earlier.surname, later.surname, score.unlike_surname)
    * Int(not (earlier.may_be_bride & later.may_be_bride))
}

pub inline fn birthplace(county: Profiles, earlier: Brief, later: Brief) -> Int {
  name_points(county.birthplaces, earlier.birthplace, later.birthplace, score.unlike_birthplace)
}

// The points for birth year and sex.
pub inline fn vitals(earlier: Brief, later: Brief) -> Int {
  (high, low) = (max(earlier.year, later.year), min(earlier.year, later.year))
  by_gap = score.points_by_gap[min(high - low, 15)]
  Int(points_by_sexes[3 * earlier.sex + later.sex]) + by_gap * i8(Int(high != profile.no_year))
}

const points_by_sexes: [i8; 9] = [
  0,
  0,
  0,
  0,
  score.same_sex,
  score.unlike_sex,
  0,
  score.unlike_sex,
  score.same_sex,
]

inline fn name_points(names: Names, a: NameNumber, b: NameNumber, unlike: Int) -> Int {
  (ours, theirs) = (names.measures[a], names.measures[b])
  common = names.signatures[a].common(names.signatures[b])
  step = steps[(Int(ours.pair_count) + theirs.pair_count) * pair_counts + common]
  points = points_by_step[Int(step) + min(ours.weight, theirs.weight)]
  if points < 0 { unlike } else { points }
}

const pair_counts = spelling.max_pairs + 1
const weights = 32

// Where a step of likeness starts in `points_by_step`, by the two names' pairs together and then by
// those in common.
const steps = List.filled_by(2 * pair_counts * pair_counts, at => {
  (together, common) = (at / pair_counts, at % pair_counts)
  differing = together - 2 * common
  limits = [4 * common, 3 * common, 2 * common, common, 0]
  u8(weights * limits.count(limit => 2 * differing <= limit))
})

// By step and then weight. It's -1 for unlike names, and 0 if one is illegible, which has no
// weight.
const points_by_step = List.filled_by(6 * weights, at => {
  weight = at % weights
  i8([-min(weight, 1), 0, weight / 4, weight / 2, weight - weight / 4, weight][at / weights])
})
