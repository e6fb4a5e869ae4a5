// What is compared about each person, with each name weighed by how rare it is in the county.
import ./census { Census, Person, Sex, max_age }
import ./spelling { Signature }

pub const years_apart = 10

// Years are counted from the birth of the oldest person that the earlier census could hold.
pub type Year = u8 where it <= max_age + years_apart

pub const min_weight = 2
pub const max_weight = 28

// The points that a name earns when it's the same in both censuses.
pub type Weight = u8 where min_weight <= it <= max_weight

pub data Name { signature: Signature, weight: Weight }

// A field is none if it's illegible.
pub data Profile {
  forename: Name?,
  surname: Name?,
  birthplace: Name?,
  born: Year?,
  sex: Sex?,

  // A woman who isn't a wife in the earlier census, or who is one in the later census.
  may_be_bride: Bool,
}

pub fn may_have_married(earlier: Profile, later: Profile) -> Bool {
  earlier.may_be_bride and later.may_be_bride
}

// Each list is in the order of its census's people.
pub data Profiles { earlier: List<Profile>, later: List<Profile> }

pub fn Profiles.new(earlier: Census, later: Census) -> Profiles {
  forenames = names_in(earlier, later, person => spelling.forename_key(person.forename))
  surnames = names_in(earlier, later, person => spelling.key(person.surname))
  birthplaces = names_in(earlier, later, person => spelling.key(person.birthplace))

  var profiles = List<Profile>()
  for at in 0..forenames.size {
    is_earlier = at < earlier.people.size
    person = if is_earlier { earlier.people[at] } else { later.people[at - earlier.people.size] }
    census_year = if is_earlier { max_age } else { max_age + years_apart }
    profiles.push(Profile {
      forename: forenames[at],
      surname: surnames[at],
      birthplace: birthplaces[at],
      born: person.age.map(age => Year(census_year - age)),
      sex: person.sex,
      may_be_bride: if is_earlier { is_free_to_marry(person) } else { person.role == :wife },
    })
  }

  later_profiles = profiles.split_off(earlier.people.size)
  Profiles { earlier: profiles, later: later_profiles }
}

fn is_free_to_marry(person: Person) -> Bool {
  person.sex == :female and person.role is some(role) and role != :wife
}

// Returns one field of everyone in the earlier census, and then of everyone in the later one.
fn names_in(earlier: Census, later: Census, key_of: fn(Person) -> Text?) -> List<Name?> {
  keys = earlier.people.map(key_of) + later.people.map(key_of)
  var counts = Map<Text, Int>()
  for key in keys {
    if key is some(legible) { counts.increment(legible) }
  }

  var names = Map<Text, Name>()
  for key, count in counts {
    names[key] = Name { signature: Signature(key), weight: weight_of(count, keys.size) }
  }

  keys.map(key => names.get(try key))
}

// Returns the weight of a name that `count` of `population` people have.
fn weight_of(count: Int, population: Size) -> Weight {
  require 1 <= count <= population

  Weight(points_for_odds(population, count).clamp(min_weight, max_weight))
}

pub proof fn rarer_names_weigh_no_less(rare: Int, common: Int, population: Size) {
  require 1 <= rare <= common <= population, population * population <= Int.max_value()

  claim weight_of(rare, population) >= weight_of(common, population)

  // The squared counts are in order, and so the odds are too.
  mul_monotonic(rare, common, rare)
}

// Evidence is counted in points, and two points double the odds that two entries are one person.
// Returns the points for odds of `many` to `few`, rounded down.
pub fn points_for_odds(many: Size, few: Size) -> Int {
  require 1 <= few <= many

  (many * many / (few * few)).bit_width() - 1
}
