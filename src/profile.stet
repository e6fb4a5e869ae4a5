// What is compared about each person, with each name weighed by how rare it is in the county.
import ./census { Census, Person, Sex, max_age }
import ./spelling { Signature }

pub const years_apart = 10

// Years are counted from the birth of the oldest person that the earlier census could hold.
pub type Year = u8 where it <= max_age + years_apart

pub const min_weight = 2
pub const max_weight = 28

// The points that a name earns when it's the same in both censuses.
pub type Weight = u8 where min_weight <= it <= max_weight

pub data Name { signature: Signature, weight: Weight }

// A field is none if it's illegible.
pub data Profile {
  forename: Name?,
  surname: Name?,
  birthplace: Name?,
  born: Year?,
  sex: Sex?,

  // A woman who isn't a wife in the earlier census, or who is one in the later census.
  may_be_bride: Bool,
}

pub fn may_have_married(earlier: Profile, later: Profile) -> Bool {
  earlier.may_be_bride and later.may_be_bride
}

// A name's position in the county's list for its field. Equal names have one number.
pub type NameNumber = u32

pub const illegible: NameNumber = 0

// A profile as it's stored, with numbers in place of its names.
pub data Brief {
  forename: NameNumber,
  surname: NameNumber,
  birthplace: NameNumber,
  born: Year?,
  sex: Sex?,
  may_be_bride: Bool,
  is_in_family: Bool = false,  // of the head of the household
}

// `earlier` and `later` are in the order of their censuses' people.
pub data Profiles {
  forenames: List<Name?>,
  surnames: List<Name?>,
  birthplaces: List<Name?>,
  earlier: List<Brief>,
  later: List<Brief>,
}

pub fn Profiles.full(self, brief: Brief) -> Profile {
  Profile {
    forename: @forenames[brief.forename],
    surname: @surnames[brief.surname],
    birthplace: @birthplaces[brief.birthplace],
    born: brief.born,
    sex: brief.sex,
    may_be_bride: brief.may_be_bride,
  }
}

pub fn Profiles.new(earlier: Census, later: Census) -> Profiles {
  (forenames, by_forename) =
    names_in(earlier, later, person => spelling.forename_key(person.forename))
  (surnames, by_surname) = names_in(earlier, later, person => spelling.key(person.surname))
  (birthplaces, by_birthplace) = names_in(earlier, later, person => spelling.key(person.birthplace))

  var briefs = List<Brief>()
  for at in 0..by_forename.size {
    is_earlier = at < earlier.people.size
    person = if is_earlier { earlier.people[at] } else { later.people[at - earlier.people.size] }
    census_year = if is_earlier { max_age } else { max_age + years_apart }
    briefs.push(Brief {
      forename: by_forename[at],
      surname: by_surname[at],
      birthplace: by_birthplace[at],
      born: person.age.map(age => Year(census_year - age)),
      sex: person.sex,
      may_be_bride: if is_earlier { is_free_to_marry(person) } else { person.role == :wife },
      is_in_family: person.role is some(role) and role != :unrelated,
    })
  }

  later_briefs = briefs.split_off(earlier.people.size)
  Profiles { forenames, surnames, birthplaces, earlier: briefs, later: later_briefs }
}

fn is_free_to_marry(person: Person) -> Bool {
  person.sex == :female and person.role is some(role) and role != :wife
}

// Returns the distinct names in one field, and the number of everyone's: those in the earlier
// census, and then those in the later one.
fn names_in(
  earlier: Census,
  later: Census,
  key_of: fn(Person) -> Text?,
) -> (List<Name?>, List<NameNumber>) {
  keys = earlier.people.map(key_of) + later.people.map(key_of)
  var counts = Map<Text, Int>()
  for key in keys {
    if key is some(legible) { counts.increment(legible) }
  }

  var names = Map<Name?, NameNumber>(), numbers = Map<Text, NameNumber>()
  names[none] = illegible
  for key, count in counts {
    name = Name { signature: Signature(key), weight: weight_of(count, keys.size) }
    next = u32(names.size)
    numbers[key] = names.get_or_insert(name, next)
  }

  (names.keys(), keys.map(key => if key is some(legible) { numbers[legible] } else { illegible }))
}

// Returns the weight of a name that `count` of `population` people have.
fn weight_of(count: Int, population: Size) -> Weight {
  require 1 <= count <= population

  Weight(points_for_odds(population, count).clamp(min_weight, max_weight))
}

pub proof fn rarer_names_weigh_no_less(rare: Int, common: Int, population: Size) {
  require 1 <= rare <= common <= population, population * population <= Int.max_value()

  claim weight_of(rare, population) >= weight_of(common, population)

  // The squared counts are in order, and so the odds are too.
  mul_monotonic(rare, common, rare)
}

// Evidence is counted in points, and two points double the odds that two entries are one person.
// Returns the points for odds of `many` to `few`, rounded down.
pub fn points_for_odds(many: Size, few: Size) -> Int {
  require 1 <= few <= many

  (many * many / (few * few)).bit_width() - 1
}
