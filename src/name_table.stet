// The distinct names in one field, numbered and laid out to be compared quickly.
import ./spelling { Signature }

pub const min_weight = 2
pub const max_weight = 28

// The points that a name earns when it's the same in both censuses.
pub type Weight = u8 where min_weight <= it <= max_weight

// `first` is only for a forename that is several names, such as John William.
pub data Name { signature: Signature, weight: Weight, first: Signature? = none }

// A name's position in the county's list for its field. Names with the same signatures have one
// number.
pub type NameNumber = u32

pub const illegible: NameNumber = 0

pub type PairCount = u8 where it <= spelling.max_pairs

// Each first name that some forename of several starts with has a number, from 1. That's the stem
// of all such forenames, and its negative is the stem of that name alone. Any other name's is 0.
pub type Stem = i32 where it > i32.min_value()

// One name is the other with middle names added.
pub inline fn stems_match(a: Stem, b: Stem) -> Bool { (a != 0) & (a == -b) }

// All are 0 for the illegible name.
pub data Measures { pair_count: PairCount, weight: u8, stem: Stem }

// The signatures are apart, so that each can be one cache line.
pub type Names {
  pub readonly signatures: List<Signature>,
  pub readonly measures: List<Measures>,
  first_names: List<Signature>,  // in order of their stems
}
  claim @signatures.size == @measures.size > 0
  claim @measures[illegible] == Measures { pair_count: 0, weight: 0, stem: 0 }
  claim every number, each in @measures {
    each.pair_count == @signatures[number].shared_with(@signatures[number])
      and (number == illegible or min_weight <= each.weight <= max_weight)
      and each.stem <= @first_names.size
  }
  claim are_stems(@measures, @signatures, @first_names)

spec fn are_stems(measures: [Measures], signatures: [Signature], first_names: [Signature]) -> Bool {
  opaque

  measures.size == signatures.size and every number, each in measures {
    every at, first in first_names {
      if number != illegible and each.stem <= 0 {
        (each.stem == -(at + 1)) == (signatures[number] == first)
      }
    }
  }
}

// The illegible name comes first.
pub fn Names.new(names: [Name?]) -> Names {
  require names.size > 0 and names[0] is none
  require every number in 1..names.size { names[number] is not none }

  claim result.count() == names.size
  claim every number: NameNumber {
    if number < names.size { result.get(number) == names[number] }
  }

  var first_names = List<Signature>(), stems = Map<Signature, Stem>()
  for name in names {
    invariant every at, first in first_names { stems.get(first) == at + 1 }
    invariant every first, stem in stems { first_names.get(stem - 1) == first }

    if name?.first is some(first) and not stems.has(first) {
      first_names.push(first)
      stems[first] = Stem(first_names.size)
    }
  }

  Names {
    signatures: names.map(name => name?.signature else Signature.blank()),
    measures: names.map(name => Measures {
      pair_count: PairCount(name?.signature.pair_count() else 0),
      weight: name?.weight else 0,
      stem: stem_of(name, stems),
    }),
    first_names,
  }
}

fn stem_of(name: Name?, stems: Map<Signature, Stem>) -> Stem {
  legible = name else return 0
  if legible.first is some(first) { return stems.get(first) else panic("it was numbered") }
  -(stems.get(legible.signature) else 0)
}

pub fn Names.count(self) -> Size { @measures.size }

// Returns none for the illegible name, and for a number that no name has.
pub fn Names.get(self, number: NameNumber) -> Name? {
  measures = try @measures.get(number)
  Name {
    signature: @signatures[number],
    weight: try Weight.of(measures.weight),
    first: if measures.stem > 0 { @first_names[measures.stem - 1] } else { none },
  }
}
