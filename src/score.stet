// The score of one pair of entries, in points. It's the sum of a part for each field.
import ./census { Sex }
import ./name_table { Name, NameNumber, Names, illegible }
import ./profile { Brief, Profile, Profiles, Year }
import ./rarity { Field }
import ./spelling { Overlap }

// What it costs when a field is legible in both censuses, and quite different.
pub const unlike_forename = -14
pub const unlike_surname = -12
pub const unlike_birthplace = -8
pub const unlike_sex = -12

pub const same_sex = 2

// The points for birth years that are 0, 1, 2 and so on apart. The last is for any wider gap, and
// outweighs the rarest forename, since sons were named after their fathers.
pub const points_by_gap: [i8; 16] = [
  8, 7, 4, 1, -1, -3, -6, -8, -10, -12, -14, -18, -22, -26, -30, -32,
]

pub inline fn pair(earlier: Profile, later: Profile) -> Int {
  own_points(earlier, later) + family_points(earlier, later)
}

// The part of a score that tells one member of a family from the others.
pub inline fn own_points(earlier: Profile, later: Profile) -> Int {
  name_points(earlier.forename, later.forename, unlike_forename)
    + year_points(earlier.born, later.born)
    + sex_points(earlier.sex, later.sex)
}

// The part of a score that a whole family tends to share.
pub inline fn family_points(earlier: Profile, later: Profile) -> Int {
  surname_points(earlier, later)
    + name_points(earlier.birthplace, later.birthplace, unlike_birthplace)
}

// A bride takes her husband's surname, so it says nothing about her even if it's like her old one.
// If it's unclear whether she's a bride, a surname that she has kept counts, and a new one doesn't.
inline fn surname_points(earlier: Profile, later: Profile) -> Int {
  points = name_points(earlier.surname, later.surname, unlike_surname)
  match (earlier.bride, later.bride) {
    (:no, _) | (_, :no) => points
    (:fits, :fits) => 0
    else => max(points, 0)
  }
}

// The commoner spelling sets the weight, so that a slip of the pen doesn't pass for a rare name.
inline fn name_points(earlier: Name?, later: Name?, unlike: Int) -> Int {
  claim if earlier is none or later is none { result == 0 }

  (some(a), some(b)) = (earlier, later) else return 0
  (overlap, weight) = (a.signature.overlap(b.signature), Int(min(a.weight, b.weight)))

  // Middle names are the closest drift. Only the very same letter pairs score more.
  has_middle_names = starts_with(a, b) or starts_with(b, a)
  if has_middle_names and overlap.differing > 0 { return weight - weight / 4 }
  likeness_points(overlap, weight, unlike)
}

// Two names agree if they're the same, or have drifted by the step of three quarters or a half.
pub fn agree(first: Name?, second: Name?) -> Bool {
  (some(a), some(b)) = (first, second) else return false
  Overlap { common, differing } = a.signature.overlap(b.signature)
  differing <= common or starts_with(a, b) or starts_with(b, a)
}

// A forename of several names starts with a single one, as John William does with John.
inline fn starts_with(several: Name, single: Name) -> Bool {
  single.first is none and several.first == single.signature
}

pub proof fn heavier_names_score_no_less(light: Name, heavy: Name, other: Name, unlike: Int) {
  require light.signature == heavy.signature, light.first == heavy.first
  require light.weight <= heavy.weight

  claim name_points(light, other, unlike) <= name_points(heavy, other, unlike)
  claim name_points(other, light, unlike) <= name_points(other, heavy, unlike)
}

// The steps are where 100%, 80%, 67%, 57% and 50% of the two names' letter pairs are in both.
inline fn likeness_points(overlap: Overlap, weight: Int, unlike: Int) -> Int {
  Overlap { common, differing } = overlap
  if differing == 0 { return weight }
  if 2 * differing <= common { return weight - weight / 4 }
  if differing <= common { return weight / 2 }
  if 2 * differing <= 3 * common { return weight / 4 }
  if differing <= 2 * common { 0 } else { unlike }
}

inline fn year_points(earlier: Year?, later: Year?) -> Int {
  claim if earlier is none or later is none { result == 0 }

  (some(a), some(b)) = (earlier, later) else return 0
  points_by_gap[min((Int(a) - b).abs(), points_by_gap.size - 1)]
}

pub inline fn sex_points(earlier: Sex?, later: Sex?) -> Int {
  claim if earlier is none or later is none { result == 0 }

  (some(a), some(b)) = (earlier, later) else return 0
  if a == b { same_sex } else { unlike_sex }
}

// Returns `profile` without the fields that are illegible in `other`.
spec fn comparable_part(profile: Profile, other: Profile) -> Profile {
  Profile {
    ..profile,
    forename: if other.forename is none { none } else { profile.forename },
    surname: if other.surname is none { none } else { profile.surname },
    birthplace: if other.birthplace is none { none } else { profile.birthplace },
    born: if other.born is none { none } else { profile.born },
    sex: if other.sex is none { none } else { profile.sex },
  }
}

spec fn is_blank(profile: Profile) -> Bool {
  [profile.forename, profile.surname, profile.birthplace].all(name => name is none)
    and profile.born is none
    and profile.sex is none
}

// What the other census says opposite an illegible field makes no difference, and an entry with
// nothing legible is neither like nor unlike anyone.
pub proof fn illegible_fields_count_neither_way(earlier: Profile, later: Profile) {
  claim pair(earlier, later)
    == pair(comparable_part(earlier, later), comparable_part(later, earlier))
  claim if is_blank(earlier) or is_blank(later) { pair(earlier, later) == 0 }
}

// The rest of this file gives the same score for people as they're stored, which is how the claims
// on the fast code refer to it.
pub spec fn of_pair(profiles: Profiles, a: Brief, b: Brief) -> Int {
  claim result == pair(profiles.full(a), profiles.full(b))

  of_own_fields(profiles, a, b) + of_family_fields(profiles, a, b)
}

pub spec fn of_own_fields(profiles: Profiles, a: Brief, b: Brief) -> Int {
  claim result == own_points(profiles.full(a), profiles.full(b))

  of_forenames(profiles, a, b) + of_years(a.year, b.year) + of_sexes(a.sex, b.sex)
}

pub spec fn of_family_fields(profiles: Profiles, a: Brief, b: Brief) -> Int {
  claim result == family_points(profiles.full(a), profiles.full(b))

  of_surnames(profiles, a, b) + of_birthplaces(profiles, a, b)
}

pub spec fn of_forenames(profiles: Profiles, a: Brief, b: Brief) -> Int {
  of_names(profiles.forenames, a.forename, b.forename, unlike_forename)
}

pub spec fn of_surnames(profiles: Profiles, a: Brief, b: Brief) -> Int {
  if a.bride == :fits and b.bride == :fits { return 0 }
  points = of_names(profiles.surnames, a.surname, b.surname, unlike_surname)
  if a.bride == :no or b.bride == :no { points } else { max(points, 0) }
}

pub spec fn of_birthplaces(profiles: Profiles, a: Brief, b: Brief) -> Int {
  of_names(profiles.birthplaces, a.birthplace, b.birthplace, unlike_birthplace)
}

pub spec fn of_field(field: Field, profiles: Profiles, a: Brief, b: Brief) -> Int {
  match field {
    :forename => of_forenames(profiles, a, b)
    :surname => of_surnames(profiles, a, b)
    :birthplace => of_birthplaces(profiles, a, b)
  }
}

pub spec fn of_years(a: u8, b: u8) -> Int { year_points(Year.of(a), Year.of(b)) }

pub spec fn of_sexes(a: profile.SexCode, b: profile.SexCode) -> Int {
  claim result == if a == 0 or b == 0 { 0 } else if a == b { same_sex } else { unlike_sex }

  sex_points(profile.sexes[a], profile.sexes[b])
}

pub spec fn of_names(names: Names, a: NameNumber, b: NameNumber, unlike: i8) -> Int {
  opaque

  claim if a == illegible or b == illegible { result == 0 }
  claim result == unlike or 0 <= result <= name_table.max_weight
  claim if a < names.count() { result == unlike or result <= names.measures[a].weight }
  claim if b < names.count() { result == unlike or result <= names.measures[b].weight }

  name_points(names.get(a), names.get(b), unlike)
}

pub spec fn names_agree(names: Names, a: NameNumber, b: NameNumber) -> Bool {
  opaque

  claim if result {
    a != illegible and b != illegible and max(a, b) < names.count()
  }

  agree(names.get(a), names.get(b))
}

// Two names' points follow from their measures, and from how many letter pairs they share.
pub proof fn names_by_counts(names: Names, a: NameNumber, b: NameNumber, unlike: i8, common: Int) {
  require a < names.count(), b < names.count()
  require common == names.signatures[a].shared_with(names.signatures[b])

  spec ours = names.measures[a]
  spec theirs = names.measures[b]
  claim 0 <= common <= min(ours.pair_count, theirs.pair_count)
  claim of_names(names, a, b, unlike) == of_counts(
    common,
    ours.pair_count + theirs.pair_count,
    name_table.stems_match(ours.stem, theirs.stem),
    min(ours.weight, theirs.weight),
    unlike,
  )

  spelling.shared_is_at_most_either(names.signatures[a], names.signatures[b], spelling.bit_count)
}

// `together` is how many letter pairs the one name has, plus how many the other has.
pub spec fn of_counts(
  common: Int,
  together: Int,
  stems_match: Bool,
  weight: Int,
  unlike: Int,
) -> Int {
  differing = together - 2 * common
  if weight == 0 { return 0 }
  if differing == 0 { return weight }
  if 2 * differing <= common or stems_match { return weight - weight / 4 }
  if differing <= common { return weight / 2 }
  if 2 * differing <= 3 * common { return weight / 4 }
  if differing <= 2 * common { 0 } else { unlike }
}
