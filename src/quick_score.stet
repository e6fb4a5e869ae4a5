// The parts of a pair's score, for people as they're stored. score.stet is the plain version.
//
// Whether two names are alike can't be predicted, so nothing here branches on it.
import ./bride_rule { both_fit, both_may_fit }
import ./name_table { NameNumber, Names, illegible }
import ./profile { Brief, Profiles, no_year }
import ./score
import ./spelling

pub inline fn forename(county: Profiles, earlier: Brief, later: Brief) -> Int {
  claim result == score.of_forenames(county, earlier, later)
  claim if earlier.forename == illegible or later.forename == illegible { result == 0 }

  name_points(county.forenames, earlier.forename, later.forename, score.unlike_forename)
}

pub inline fn surname(county: Profiles, earlier: Brief, later: Brief) -> Int {
  claim result == score.of_surnames(county, earlier, later)
  claim if earlier.surname == illegible or later.surname == illegible { result == 0 }

  least = score.unlike_surname * Int(not both_may_fit(earlier.bride, later.bride))
  max(surname_as_written(county, earlier, later), least)
    * Int(not both_fit(earlier.bride, later.bride))
}

// The points for the two surnames, with no allowance for a marriage.
pub inline fn surname_as_written(county: Profiles, earlier: Brief, later: Brief) -> Int {
  claim result
    == score.of_names(county.surnames, earlier.surname, later.surname, score.unlike_surname)

  name_points(county.surnames, earlier.surname, later.surname, score.unlike_surname)
}

pub inline fn birthplace(county: Profiles, earlier: Brief, later: Brief) -> Int {
  claim result == score.of_birthplaces(county, earlier, later)
  claim if earlier.birthplace == illegible or later.birthplace == illegible { result == 0 }

  name_points(county.birthplaces, earlier.birthplace, later.birthplace, score.unlike_birthplace)
}

// The points for birth year and sex.
pub inline fn vitals(earlier: Brief, later: Brief) -> Int {
  spec for_years = score.of_years(earlier.year, later.year)
  spec for_sexes = score.of_sexes(earlier.sex, later.sex)
  claim result == for_years + for_sexes
  claim if earlier.year == no_year or later.year == no_year { result == for_sexes }
  claim if earlier.sex == 0 or later.sex == 0 { result == for_years }

  (high, low) = (max(earlier.year, later.year), min(earlier.year, later.year))
  by_gap = score.points_by_gap[min(high - low, 15)]
  Int(points_by_sexes[3 * earlier.sex + later.sex]) + by_gap * i8(Int(high != no_year))
}

const points_by_sexes: [i8; 9] = [
  0,
  0,
  0,
  0,
  score.same_sex,
  score.unlike_sex,
  0,
  score.unlike_sex,
  score.same_sex,
]

pub inline fn agree(names: Names, a: NameNumber, b: NameNumber) -> Bool {
  claim result == score.names_agree(names, a, b)
  claim if a == illegible or b == illegible { not result }

  (ours, theirs) = (names.measures[a], names.measures[b])
  common = Int(names.signatures[a].common(names.signatures[b]))
  is_close = 3 * common >= Int(ours.pair_count) + theirs.pair_count
  (is_close | name_table.stems_match(ours.stem, theirs.stem)) & (a != illegible) & (b != illegible)
}

pub inline fn name_points(names: Names, a: NameNumber, b: NameNumber, unlike: i8) -> Int {
  claim result == score.of_names(names, a, b, unlike)

  (ours, theirs) = (names.measures[a], names.measures[b])
  common = names.signatures[a].common(names.signatures[b])
  proof score.names_by_counts(names, a, b, unlike, common)
  together = Int(ours.pair_count) + theirs.pair_count
  step = steps.starts[together * pair_counts + common]
  prove step == weights * step_of(together, common)
  least_step = weights * closest_drift * Int(name_table.stems_match(ours.stem, theirs.stem))
  points = points_by_step[max(Int(step), least_step) + min(ours.weight, theirs.weight)]
  if points < 0 { unlike } else { points }
}

// Where two names are spelled alike, the one that weighs more scores no less against any other.
pub proof fn heavier_names_score_no_less(
  names: Names,
  light: NameNumber,
  heavy: NameNumber,
  other: NameNumber,
  unlike: i8,
) {
  require illegible < light < names.count(), heavy < names.count(), other < names.count()
  require names.signatures[light] == names.signatures[heavy]
  require names.measures[light].stem == names.measures[heavy].stem
  require names.measures[light].weight <= names.measures[heavy].weight

  claim name_points(names, light, other, unlike) <= name_points(names, heavy, other, unlike)
  claim name_points(names, other, light, unlike) <= name_points(names, other, heavy, unlike)
}

const pair_counts = spelling.max_pairs + 1
const weights = 32

// Where a step of likeness starts in `points_by_step`, by the two names' pairs together and then by
// those in common. The type carries what's known of the table into proofs.
type Steps { starts: List<u8> }
  claim @starts.size == 2 * pair_counts * pair_counts
  claim every at, start in @starts {
    start == weights * step_of(at / pair_counts, at % pair_counts)
  }

const steps = Steps.new()

fn Steps.new() -> Steps {
  count = 2 * pair_counts * pair_counts
  Steps {
    starts: List.filled_by(count, at => u8(weights * step_of(at / pair_counts, at % pair_counts))),
  }
}

const closest_drift = 4

// From 0 for unlike names, to 5 for the same.
fn step_of(together: Size, common: Size) -> Int {
  twice_differing = 2 * (together - 2 * common)
  Int(twice_differing <= 4 * common)
    + Int(twice_differing <= 3 * common)
    + Int(twice_differing <= 2 * common)
    + Int(twice_differing <= common)
    + Int(twice_differing <= 0)
}

// By step and then weight. It's -1 for unlike names, and 0 if one is illegible, which has no
// weight.
const points_by_step = List.filled_by(6 * weights, at => {
  weight = at % weights
  i8([-min(weight, 1), 0, weight / 4, weight / 2, weight - weight / 4, weight][at / weights])
})
