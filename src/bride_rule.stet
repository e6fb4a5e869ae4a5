// Says who may have married between the censuses, going by their sex and relation. Such a woman
// isn't charged for a new surname, and the proofs here say what that does to a pair's score.
import ./census { Person, Sex, Side }
import ./profile { Brief, NameNumbers, Profiles }
import ./role { Role }
import ./score

// Whether an entry fits a bride. In the earlier census, that's someone who is neither a man nor a
// wife. In the later one, it's a wife. It's unclear if that turns on an illegible relation, or on
// an in-law, since the words were also used for a stepdaughter.
pub type Bride = no | unclear | fits

// Someone whose sex is illegible may be a woman, so she isn't charged for a new surname either.
pub inline fn Bride.of(sex: Sex?, role: Role?, side: Side) -> Bride {
  if side == :earlier and sex == :male { return :no }
  known = role else return :unclear
  if known.is_in_law { return :unclear }
  if known.is_wife == (side == :later) { :fits } else { :no }
}

pub inline fn both_fit(a: Bride, b: Bride) -> Bool { (a == :fits) & (b == :fits) }

pub inline fn both_may_fit(a: Bride, b: Bride) -> Bool { (a != :no) & (b != :no) }

// If a blot hides someone's age or sex, a pair loses or regains that field's points, and no others.
// The exception is a man beside someone who may be a later wife, since the blot makes him a
// possible bride.
pub proof fn a_blot_changes_only_its_own_field(
  profiles: Profiles,
  person: Person,
  role: Role?,
  names: NameNumbers,
  side: Side,
  other: Brief,
) {
  spec whole = Brief(person, role, names, side)
  spec ageless = Brief(Person { ..person, age: none }, role, names, side)
  spec sexless = Brief(Person { ..person, sex: none }, role, names, side)
  claim points_with(profiles, ageless, side, other)
    == points_with(profiles, whole, side, other) - score.of_years(whole.year, other.year)
  claim if not (side == :earlier and person.sex == :male and other.bride != :no) {
    points_with(profiles, sexless, side, other)
      == points_with(profiles, whole, side, other) - score.of_sexes(whole.sex, other.sex)
  }
}

// A blot on a relation is never held against a pair, and never earns it more than a legible
// relation could have. It scores as a wife or as anyone else, whichever is better.
pub proof fn a_blotted_relation_costs_nothing(
  profiles: Profiles,
  person: Person,
  role: Role,
  names: NameNumbers,
  side: Side,
  other: Brief,
) {
  spec blotted = points_with(profiles, Brief(person, none, names, side), side, other)
  spec whole = Brief(person, role, names, side)
  spec opposite = Brief(person, Role { ..role, is_wife: not role.is_wife }, names, side)
  claim blotted
    == max(points_with(profiles, whole, side, other), points_with(profiles, opposite, side, other))
}

// A daughter or sister in law scores just as she would if her relation were illegible.
pub proof fn an_in_law_scores_as_a_blot_does(
  profiles: Profiles,
  person: Person,
  role: Role,
  names: NameNumbers,
  side: Side,
  other: Brief,
) {
  require role.is_in_law

  claim points_with(profiles, Brief(person, role, names, side), side, other)
    == points_with(profiles, Brief(person, none, names, side), side, other)
}

spec fn points_with(profiles: Profiles, ours: Brief, side: Side, other: Brief) -> Int {
  if side == :earlier {
    score.of_pair(profiles, ours, other)
  } else {
    score.of_pair(profiles, other, ours)
  }
}
