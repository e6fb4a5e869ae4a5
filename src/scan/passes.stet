// Which pass a pair belongs to, and what its fields can score there.
part of scan

table Pass   | unlike: i8 {
  forename   | score.unlike_forename
  birthplace | score.unlike_birthplace
  surname    | score.unlike_surname
}

inline fn Pass.name_of(self, person: Brief) -> NameNumber {
  match self {
    :forename => person.forename
    :birthplace => person.birthplace
    :surname => person.surname
  }
}

fn Pass.names(self, profiles: Profiles) -> read Names {
  match self {
    :forename => profiles.forenames
    :birthplace => profiles.birthplaces
    :surname => profiles.surnames
  }
}

// All that's needed of someone to score their sex, and any name that isn't alike.
data Traits {
  sex: Sex?,
  may_be_bride: Bool,
  has_surname: Bool,
  has_birthplace: Bool,
  has_year: Bool,
}

const traits_count = 48

inline fn traits_code(person: Brief) -> Class {
  sex = Int(person.sex)
  Class(
    16 * sex
      + 8 * Int(person.may_be_bride)
      + 4 * Int(person.surname != illegible)
      + 2 * Int(person.birthplace != illegible)
      + Int(person.year != no_year)
  )
}

fn Traits.new(code: Size) -> Traits {
  Traits {
    sex: profile.sexes[code / 16],
    may_be_bride: code & 8 != 0,
    has_surname: code & 4 != 0,
    has_birthplace: code & 2 != 0,
    has_year: code & 1 != 0,
  }
}

// The points for sex, and for the names that can't be alike in this pass.
fn Pass.trait_points(self, a: Traits, b: Traits) -> Int {
  has_surnames = a.has_surname and b.has_surname and not (a.may_be_bride and b.may_be_bride)
  has_birthplaces = a.has_birthplace and b.has_birthplace
  score.sex_points(a.sex, b.sex)
    + (if self != :surname and has_surnames { score.unlike_surname } else { 0 })
    + (if self == :forename and has_birthplaces { score.unlike_birthplace } else { 0 })
}

// In a lane, an illegible birth year is far from every other, and the traits make up for that.
const widest_gap = 15

// The points for each later code of traits, by pass and earlier code.
const trait_rows: List<List<Row>> = Pass.all.map(pass => {
  List.filled_by(traits_count, code => trait_row(pass, Traits(code)))
})

fn trait_row(pass: Pass, a: Traits) -> Row {
  var row: Row = [0; lanes]
  for code in 0..traits_count {
    b = Traits(code)
    refund = if a.has_year and not b.has_year { -score.points_by_gap[widest_gap] } else { 0 }
    row[code] = i8(pass.trait_points(a, b) + refund)
  }

  row
}

fn Pass.best_points(self, later_traits: [u8]) -> List<i8> {
  var is_present = [false; lanes]
  for code in later_traits { is_present[code] = true }

  List.filled_by(traits_count, ours => {
    var best = Int(i8.min_value())
    for theirs in 0..traits_count {
      if is_present[theirs] {
        best = max(best, @trait_points(Traits(ours), Traits(theirs)))
      }
    }

    i8(best + score.points_by_gap[0])
  })
}

inline fn surnames_count(a: Brief, b: Brief) -> Bool {
  (min(a.surname, b.surname) != illegible) & (not (a.may_be_bride & b.may_be_bride))
}

inline fn birthplaces_count(a: Brief, b: Brief) -> Bool {
  min(a.birthplace, b.birthplace) != illegible
}

// Says whether a pair that this pass has turned up belongs to it.
inline fn Pass.has(self, profiles: Profiles, a: Brief, b: Brief) -> Bool {
  if self == :surname { return surnames_count(a, b) }
  if surnames_count(a, b) and quick_score.surname(profiles, a, b) >= 0 { return false }
  self == :birthplace
    or not (birthplaces_count(a, b) and quick_score.birthplace(profiles, a, b) >= 0)
}
