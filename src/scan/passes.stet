// Which pass a pair belongs to, and what its fields can score there.
part of scan

table Pass   | unlike: i8 {
  forename   | score.unlike_forename
  birthplace | score.unlike_birthplace
  surname    | score.unlike_surname
}

inline fn Pass.name_of(self, person: Brief) -> NameNumber {
  match self {
    :forename => person.forename
    :birthplace => person.birthplace
    :surname => person.surname
  }
}

fn Pass.names(self, profiles: Profiles) -> read Names {
  match self {
    :forename => profiles.forenames
    :birthplace => profiles.birthplaces
    :surname => profiles.surnames
  }
}

// An illegible name isn't like any, so it's left to the last resort, which is the forename pass.
inline fn Pass.compares(self, name: NameNumber) -> Bool { self == :forename or name != illegible }

spec fn Pass.name_points(self, profiles: Profiles, name: NameNumber, other: NameNumber) -> Int {
  score.of_names(@names(profiles), name, other, @unlike)
}

// The pass would line people with the `other` name up for one with `name`.
spec fn Pass.turns_up(self, profiles: Profiles, name: NameNumber, other: NameNumber) -> Bool {
  @compares(name)
    and @compares(other)
    and (self == :forename or @name_points(profiles, name, other) >= 0)
}

// The one pass that a pair belongs to.
spec fn pass_of(profiles: Profiles, a: Brief, b: Brief) -> Pass {
  if surnames_can_earn(a, b) and Pass.surname.name_points(profiles, a.surname, b.surname) >= 0 {
    return :surname
  }

  if birthplaces_count(a, b) and score.of_birthplaces(profiles, a, b) >= 0 { return :birthplace }
  :forename
}

// All that's needed of someone to score their sex, and any name that isn't alike.
data Traits {
  sex: Sex?,
  may_be_bride: Bool,
  has_surname: Bool,
  has_birthplace: Bool,
  has_year: Bool,
}

const traits_count = 48

type TraitsCode = u8 where it < traits_count

inline fn traits_code(person: Brief) -> TraitsCode {
  claim Traits(result) == Traits {
    sex: profile.sexes[person.sex],
    may_be_bride: person.bride != :no,
    has_surname: person.surname != illegible,
    has_birthplace: person.birthplace != illegible,
    has_year: person.year != no_year,
  }

  sex = Int(person.sex)
  TraitsCode(
    16 * sex
      + 8 * Int(person.bride != :no)
      + 4 * Int(person.surname != illegible)
      + 2 * Int(person.birthplace != illegible)
      + Int(person.year != no_year)
  )
}

fn Traits.new(code: TraitsCode) -> Traits {
  Traits {
    sex: profile.sexes[code / 16],
    may_be_bride: code & 8 != 0,
    has_surname: code & 4 != 0,
    has_birthplace: code & 2 != 0,
    has_year: code & 1 != 0,
  }
}

// The points for sex, and for the names that can't be alike in this pass.
fn Pass.trait_points(self, a: Traits, b: Traits) -> Int {
  has_surnames = a.has_surname and b.has_surname and not (a.may_be_bride and b.may_be_bride)
  has_birthplaces = a.has_birthplace and b.has_birthplace
  score.sex_points(a.sex, b.sex)
    + (if self != :surname and has_surnames { score.unlike_surname } else { 0 })
    + (if self == :forename and has_birthplaces { score.unlike_birthplace } else { 0 })
}

spec fn Pass.code_points(self, ours: Int, theirs: Int) -> Int {
  opaque

  claim -32 <= result <= score.same_sex

  if not (0 <= ours < traits_count and 0 <= theirs < traits_count) { return 0 }
  @trait_points(Traits(TraitsCode(ours)), Traits(TraitsCode(theirs)))
}

// In a lane, an illegible birth year is far from every other, and the traits make up for that.
const widest_gap = 15

fn year_refund(ours: TraitsCode, theirs: TraitsCode) -> Int {
  is_owed = Traits(ours).has_year and not Traits(theirs).has_year
  if is_owed { -score.points_by_gap[widest_gap] } else { 0 }
}

// The points for each later code of traits, by pass and earlier code. The type carries what's known
// of the table into proofs.
type TraitRows { by_pass: List<List<Row>> }
  claim @by_pass.size == Pass.all.size
  claim every number, rows in @by_pass {
    rows.size == traits_count and every ours in 0..traits_count {
      is_trait_row(rows[ours], Pass.all[number], TraitsCode(ours))
    }
  }

const trait_rows = TraitRows.new()

fn TraitRows.new() -> TraitRows {
  TraitRows {
    by_pass: Pass.all.map(pass => {
      List.filled_by(traits_count, code => trait_row(pass, TraitsCode(code)))
    }),
  }
}

spec fn is_trait_row(row: Row, pass: Pass, ours: TraitsCode) -> Bool {
  every theirs in 0..traits_count {
    row[theirs] == pass.code_points(ours, theirs) + year_refund(ours, TraitsCode(theirs))
  }
}

fn trait_row(pass: Pass, ours: TraitsCode) -> Row {
  claim is_trait_row(result, pass, ours)

  var row: Row = [0; lanes]
  for code in 0..traits_count {
    theirs = TraitsCode(code)
    row[code] = i8(pass.trait_points(Traits(ours), Traits(theirs)) + year_refund(ours, theirs))
  }

  row
}

// With these later traits, nobody scores more for birth year and traits than `best_points` says.
spec fn Pass.allows(self, best_points: [i8], theirs: Int) -> Bool {
  opaque

  best_points.size == traits_count and every ours in 0..traits_count {
    best_points[ours] >= @code_points(ours, theirs) + score.points_by_gap[0]
  }
}

fn Pass.best_points(self, later_traits: [u8]) -> List<i8> {
  claim every code in later_traits {
    if code < traits_count { @allows(result, code) }
  }

  var is_present = [false; lanes]
  for code in later_traits { is_present[code] = true }

  List.filled_by(traits_count, ours => @best_for(TraitsCode(ours), is_present))
}

fn Pass.best_for(self, ours: TraitsCode, is_present: [Bool; lanes]) -> i8 {
  claim every theirs in 0..traits_count {
    if is_present[theirs] {
      result >= @code_points(ours, theirs) + score.points_by_gap[0]
    }
  }

  var best = Int(i8.min_value())
  for theirs in 0..traits_count {
    if is_present[theirs] {
      best = max(best, @trait_points(Traits(ours), Traits(TraitsCode(theirs))))
    }
  }

  i8(best + score.points_by_gap[0])
}

// The points for all but the pass's own name, if the pair belongs to it.
inline fn Pass.other_points(self, profiles: Profiles, a: Brief, b: Brief) -> Int {
  claim if pass_of(profiles, a, b) == self {
    @name_points(profiles, @name_of(a), @name_of(b)) + result == score.of_pair(profiles, a, b)
  }

  quick_score.vitals(a, b) + match self {
    :forename => score.unlike_surname * Int(surnames_can_cost(a, b))
      + score.unlike_birthplace * Int(birthplaces_count(a, b))
    :birthplace =>
      quick_score.forename(profiles, a, b) + score.unlike_surname * Int(surnames_can_cost(a, b))
    :surname => quick_score.forename(profiles, a, b) + quick_score.birthplace(profiles, a, b)
  }
}

// In the pass that a pair belongs to, its traits settle all but its years and the names that
// earlier passes have ceilings for.
proof fn score_in_its_pass(pass: Pass, profiles: Profiles, a: Brief, b: Brief) {
  require pass_of(profiles, a, b) == pass

  claim pass.turns_up(profiles, pass.name_of(a), pass.name_of(b))
  claim score.of_pair(profiles, a, b)
    == pass.name_points(profiles, pass.name_of(a), pass.name_of(b))
      + score.of_years(a.year, b.year)
      + pass.code_points(traits_code(a), traits_code(b))
      + (if pass != :forename { score.of_forenames(profiles, a, b) } else { 0 })
      + (if pass == :surname { score.of_birthplaces(profiles, a, b) } else { 0 })
}

inline fn surnames_can_earn(a: Brief, b: Brief) -> Bool {
  (min(a.surname, b.surname) != illegible) & (not both_fit(a.bride, b.bride))
}

inline fn surnames_can_cost(a: Brief, b: Brief) -> Bool {
  (min(a.surname, b.surname) != illegible) & (not both_may_fit(a.bride, b.bride))
}

inline fn birthplaces_count(a: Brief, b: Brief) -> Bool {
  min(a.birthplace, b.birthplace) != illegible
}

// Says whether a pair that this pass has turned up belongs to it.
inline fn Pass.has(self, profiles: Profiles, a: Brief, b: Brief) -> Bool {
  claim if @turns_up(profiles, @name_of(a), @name_of(b)) {
    result == (pass_of(profiles, a, b) == self)
  }

  if self == :surname { return surnames_can_earn(a, b) }
  if surnames_can_earn(a, b) and quick_score.surname_as_written(profiles, a, b) >= 0 {
    return false
  }

  self == :birthplace
    or not (birthplaces_count(a, b) and quick_score.birthplace(profiles, a, b) >= 0)
}
