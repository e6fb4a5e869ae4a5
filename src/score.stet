// The score of one pair of entries, in points. It's the sum of a part for each field.
import ./census { Sex }
import ./profile { Name, Profile, Year }
import ./spelling { Overlap }

// What it costs when a field is legible in both censuses, and quite different.
pub const unlike_forename = -14
pub const unlike_surname = -12
pub const unlike_birthplace = -8
pub const unlike_sex = -12

pub const same_sex = 2

// The points for birth years that are 0, 1, 2 and so on apart. The last is for any wider gap, and
// outweighs the rarest forename, since sons were named after their fathers.
pub const points_by_gap: [i8; 16] = [
  8, 7, 4, 1, -1, -3, -6, -8, -10, -12, -14, -18, -22, -26, -30, -32,
]

pub inline fn pair(earlier: Profile, later: Profile) -> Int {
  own_points(earlier, later) + family_points(earlier, later)
}

// The part of a score that tells one member of a family from the others.
pub inline fn own_points(earlier: Profile, later: Profile) -> Int {
  name_points(earlier.forename, later.forename, unlike_forename)
    + year_points(earlier.born, later.born)
    + sex_points(earlier.sex, later.sex)
}

// The part of a score that a whole family tends to share.
pub inline fn family_points(earlier: Profile, later: Profile) -> Int {
  surname_points(earlier, later)
    + name_points(earlier.birthplace, later.birthplace, unlike_birthplace)
}

// A bride takes her husband's surname, so it says nothing about her even if it's like her old one.
inline fn surname_points(earlier: Profile, later: Profile) -> Int {
  if profile.may_have_married(earlier, later) { return 0 }
  name_points(earlier.surname, later.surname, unlike_surname)
}

// The commoner spelling sets the weight, so that a slip of the pen doesn't pass for a rare name.
inline fn name_points(earlier: Name?, later: Name?, unlike: Int) -> Int {
  claim if earlier is none or later is none { result == 0 }

  (some(a), some(b)) = (earlier, later) else return 0
  likeness_points(a.signature.overlap(b.signature), min(a.weight, b.weight), unlike)
}

pub proof fn heavier_names_score_no_less(light: Name, heavy: Name, other: Name, unlike: Int) {
  require light.signature == heavy.signature, light.weight <= heavy.weight

  claim name_points(light, other, unlike) <= name_points(heavy, other, unlike)
  claim name_points(other, light, unlike) <= name_points(other, heavy, unlike)
}

// The steps are where 100%, 80%, 67%, 57% and 50% of the two names' letter pairs are in both.
inline fn likeness_points(overlap: Overlap, weight: Int, unlike: Int) -> Int {
  Overlap { common, differing } = overlap
  if differing == 0 { return weight }
  if 2 * differing <= common { return weight - weight / 4 }
  if differing <= common { return weight / 2 }
  if 2 * differing <= 3 * common { return weight / 4 }
  if differing <= 2 * common { 0 } else { unlike }
}

inline fn year_points(earlier: Year?, later: Year?) -> Int {
  claim if earlier is none or later is none { result == 0 }

  (some(a), some(b)) = (earlier, later) else return 0
  points_by_gap[min((Int(a) - b).abs(), points_by_gap.size - 1)]
}

pub inline fn sex_points(earlier: Sex?, later: Sex?) -> Int {
  claim if earlier is none or later is none { result == 0 }

  (some(a), some(b)) = (earlier, later) else return 0
  if a == b { same_sex } else { unlike_sex }
}

// Returns `profile` without the fields that are illegible in `other`.
spec fn comparable_part(profile: Profile, other: Profile) -> Profile {
  Profile {
    ..profile,
    forename: if other.forename is none { none } else { profile.forename },
    surname: if other.surname is none { none } else { profile.surname },
    birthplace: if other.birthplace is none { none } else { profile.birthplace },
    born: if other.born is none { none } else { profile.born },
    sex: if other.sex is none { none } else { profile.sex },
  }
}

spec fn is_blank(profile: Profile) -> Bool {
  [profile.forename, profile.surname, profile.birthplace].all(name => name is none)
    and profile.born is none
    and profile.sex is none
}

// What the other census says opposite an illegible field makes no difference, and an entry with
// nothing legible is neither like nor unlike anyone.
pub proof fn illegible_fields_count_neither_way(earlier: Profile, later: Profile) {
  claim pair(earlier, later)
    == pair(comparable_part(earlier, later), comparable_part(later, earlier))
  claim if is_blank(earlier) or is_blank(later) { pair(earlier, later) == 0 }
}
