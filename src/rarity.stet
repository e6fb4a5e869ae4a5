// Counts the people who have each name, and weighs it by how rare it is in the county.
import parallel
import ./census { Census, Person, Side }
import ./legibility { is_illegible }
import ./name_table { Name, NameNumber, Names, Weight, illegible, max_weight, min_weight }
import ./register { Register }
import ./spelling { Signature, Signatures }
import ./words { Index, Words }

// A field that holds a name.
pub type Field = forename | surname | birthplace

pub fn Field.spellings(self, people: Census) -> read Words {
  match self {
    :forename => people.forenames
    :surname => people.surnames
    :birthplace => people.birthplaces
  }
}

inline fn Field.of(self, person: Person) -> u32 {
  match self {
    :forename => person.forename
    :surname => person.surname
    :birthplace => person.birthplace
  }
}

// The distinct names in one field, and for each census and the register, the number of each of its
// spellings.
pub type FieldNames {
  pub readonly names: Names,
  pub readonly in_earlier: List<NameNumber>,
  pub readonly in_later: List<NameNumber>,
  pub readonly in_register: List<NameNumber>,
}
  claim every number in @in_earlier { number < @names.count() }
  claim every number in @in_later { number < @names.count() }

pub inline fn FieldNames.in_census(self, side: Side) -> [NameNumber] {
  if side == :earlier { @in_earlier } else { @in_later }
}

// Each illegible spelling has the illegible name's number.
pub spec fn keep_illegible(numbers: [NameNumber], spellings: Words) -> Bool {
  numbers.size == spellings.count() and every at, number in numbers {
    if is_illegible(spellings.at(at)) { number == illegible }
  }
}

// A spelling is first reduced to its key, and then the keys are gathered into names.
pub fn names_in(field: Field, earlier: Census, later: Census, register: Register?) -> FieldNames {
  claim keep_illegible(result.in_earlier, field.spellings(earlier))
  claim keep_illegible(result.in_later, field.spellings(later))

  // No legible name has an empty key, so that stands for the illegible one.
  var keys = Index(), counts = List<Int>()
  _ = keys.number("")
  earlier_keys = count_keys(field, earlier, edit keys, edit counts)
  later_keys = count_keys(field, later, edit keys, edit counts)
  register_keys = uncounted_keys(field, register, edit keys)
  counts.grow_to(keys.words.count(), 0)

  (names, name_of_key) = gather_names(keys.words, counts)
  FieldNames(names, name_of_key, earlier_keys, later_keys, register_keys)
}

// The last three have the key of each spelling.
fn FieldNames.new(
  take names: Names,
  name_of_key: [NameNumber],
  earlier_keys: [u32],
  later_keys: [u32],
  register_keys: [u32],
) -> FieldNames {
  proved require every number in name_of_key { number < names.count() }

  FieldNames {
    names,
    in_earlier: earlier_keys.map(key => name_of_key[key]),
    in_later: later_keys.map(key => name_of_key[key]),
    in_register: register_keys.map(key => name_of_key[key]),
  }
}

// Returns the number of each spelling's key, and adds the people who have it to its count.
fn count_keys(field: Field, people: Census, edit keys: Index, edit counts: List<Int>) -> List<u32> {
  claim keep_illegible(result, field.spellings(people))

  numbers = number_keys(field, field.spellings(people), edit keys)
  counts.grow_to(keys.words.count(), 0)
  for person in people.people { counts[numbers[field.of(person)]] += 1 }
  numbers
}

// Returns the number of each of the register's keys. Its names add nothing to the counts.
fn uncounted_keys(field: Field, register: Register?, edit keys: Index) -> List<u32> {
  match (register, field) {
    (some(given), :forename) => number_keys(field, given.forenames, edit keys)
    (some(given), :surname) => number_keys(field, given.surnames, edit keys)
    else => []
  }
}

fn number_keys(field: Field, spellings: Words, edit keys: Index) -> List<u32> {
  claim keep_illegible(result, spellings)

  spelling_keys = parallel.filled_by(spellings.count(), at => field.key(spellings.at(at)))
  var numbers = List<u32>()
  for at, key in spelling_keys {
    invariant numbers.size == at

    numbers.push(if key is some(legible) { keys.number(legible) } else { illegible })
  }

  numbers
}

fn Field.key(self, name: Str) -> Text? {
  claim if is_illegible(name) { result is none }

  if self == :forename { spelling.forename_key(name) } else { spelling.key(name) }
}

// Returns the names, and the number of each key's. `counts` has how many people have each key.
fn gather_names(keys: Words, counts: [Int]) -> (Names, List<NameNumber>) {
  claim every number in result.1 { number < result.0.count() }
  claim result.1.is_empty() or result.1[0] == illegible

  of_key = parallel.filled_by(counts.size, key => {
    if key == illegible { none } else { some(Signatures(keys.at(key))) }
  })

  (distinct, name_of_key) = number_names(of_key)
  (Names(weighed(distinct, of_key, counts)), name_of_key)
}

// Keys that have the same signatures, as smith and smyth do, are one name. Returns those names in
// order of their numbers, and the number of each key's.
fn number_names(of_key: [Signatures?]) -> (List<Signatures?>, List<NameNumber>) {
  claim every number in result.1 { number < result.0.size }
  claim result.1.is_empty() or result.1[0] == illegible

  var numbers = Map<Signatures?, NameNumber>(), name_of_key = List<NameNumber>()
  for at, signatures in of_key {
    invariant every _, number in numbers { number < numbers.size }
    invariant every number in name_of_key { number < numbers.size }
    invariant if at == 0 { numbers.is_empty() } else { name_of_key[0] == illegible }

    next = u32(numbers.size)
    name_of_key.push(numbers.get_or_insert(signatures, next))
  }

  (numbers.keys(), name_of_key)
}

// Rarity only goes by the whole of a name, so Mary Ann and Maryann are counted together.
fn weighed(distinct: [Signatures?], of_key: [Signatures?], counts: [Int]) -> List<Name?> {
  claim result.size == distinct.size

  var bearers = Map<Signature, Int>()
  for key, signatures in of_key {
    if signatures is some(legible) { bearers.get_or_insert(legible.whole, 0) += counts[key] }
  }

  // An illegible name could be any, so it says nothing about how rare the others are.
  population = Size(counts.sum() - counts[illegible])
  distinct.map(signatures => {
    signatures.map(legible => Name {
      signature: legible.whole,
      weight: weight_of(bearers.get(legible.whole) else panic("it was counted"), population),
      first: legible.first,
    })
  })
}

// Returns the weight of a name that `count` of `population` people have. Only the register can have
// one that nobody does.
fn weight_of(count: Int, population: Size) -> Weight {
  require 0 <= count <= population

  if count == 0 { return max_weight }
  Weight(points_for_odds(population, count).clamp(min_weight, max_weight))
}

pub proof fn rarer_names_weigh_no_less(rare: Int, common: Int, population: Size) {
  require 0 <= rare <= common <= population, population * population <= Int.max_value()

  claim weight_of(rare, population) >= weight_of(common, population)

  // The squared counts are in order, and so the odds are too.
  mul_monotonic(rare, common, rare)
}

// Evidence is counted in points, and two points double the odds that two entries are one person.
// Returns the points for odds of `many` to `few`, rounded down.
pub fn points_for_odds(many: Size, few: Size) -> Int {
  require 1 <= few <= many

  (many * many / (few * few)).bit_width() - 1
}
