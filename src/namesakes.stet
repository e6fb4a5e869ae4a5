// Finds the women of a census whose names agree with those in each marriage.
import parallel
import cpu/simd512
import ./grouping { Groups }
import ./likeness { Probes }
import ./marriages { is_namesake }
import ./profile { Brief, NameNumber, Names, Profiles }
import ./quick_score
import ./register { Couple }
import ./scan
import ./score { names_agree }

// A bride has her own surname in the earlier census, and the groom's in the later.
pub type Side = earlier | later

pub inline fn Side.people(self, profiles: Profiles) -> [Brief] {
  if self == :earlier { profiles.earlier } else { profiles.later }
}

pub inline fn Side.surname(self, couple: Couple) -> NameNumber {
  if self == :earlier { couple.bride_surname } else { couple.groom_surname }
}

// `found` has every namesake of each marriage's bride on that side, and nobody else.
pub spec fn are_all(found: [List<u32>], profiles: Profiles, side: Side) -> Bool {
  found.size == profiles.couples.size
    and every at, couple in profiles.couples { are_namesakes(found[at], profiles, couple, side) }
}

pub spec fn are_namesakes(women: [u32], profiles: Profiles, couple: Couple, side: Side) -> Bool {
  every position: u32 {
    women.has(position)
      == is_namesake(profiles, couple, side.surname(couple), side.people(profiles).get(position))
  }
}

// Returns, for each marriage, everyone on that side who isn't male and has the bride's names.
pub fn find(profiles: Profiles, side: Side) -> List<List<u32>> {
  claim are_all(result, profiles, side)

  people = side.people(profiles)
  women = by_surname(people, profiles.surnames.count())
  forenames = women.everyone().map(position => people[position].forename)
  wanted = Set.of(profiles.couples.map(couple => side.surname(couple))).keys()
  agreeing = agreeing_with(wanted, profiles.surnames, women)
  parallel.map(profiles.couples, couple => {
    surnames = agreeing.get(side.surname(couple)) else panic("it was wanted")
    called(couple.bride_forename, surnames, people, profiles.forenames, women, forenames)
  })
}

spec fn are_by_surname(women: Groups, people: [Brief]) -> Bool {
  every position: u32 {
    every surname: NameNumber {
      women.members_of(surname).has(position)
        == (position < people.size
          and not people[position].is_male()
          and people[position].surname == surname)
    }
  }
}

fn by_surname(people: [Brief], surname_count: Size) -> Groups {
  claim are_by_surname(result, people) and result.count() == surname_count

  Groups(people.size, surname_count, at => {
    if people[at].is_male() { none } else { some(Size(people[at].surname)) }
  })
}

// `women` are grouped by surname, and `forenames` are theirs, in that order.
simd fn called(
  forename: NameNumber,
  surnames: [NameNumber],
  people: [Brief],
  names: Names,
  women: Groups,
  forenames: [NameNumber],
) -> List<u32> {
  proved require are_forenames(forenames, women.everyone(), people)

  claim every position: u32 {
    result.has(position)
      == (position < people.size
        and names_agree(names, forename, people[position].forename)
        and any surname in surnames { women.members_of(surname).has(position) })
  }

  simd512.enable()
  var found = List<u32>()
  for surname in surnames {
    theirs = forenames[women.start(surname)..women.start(Int(surname) + 1)]
    add_called(forename, women.members(surname), theirs, people, names, edit found)
  }

  found
}

inline fn add_called(
  forename: NameNumber,
  women: [u32],
  forenames: [NameNumber],
  people: [Brief],
  names: Names,
  edit found: List<u32>,
) {
  proved require are_forenames(forenames, women, people)

  claim every position: u32 {
    found.has(position)
      == ((old found).has(position)
        or (women.has(position)
          and position < people.size
          and names_agree(names, forename, people[position].forename)))
  }

  for at, position in women {
    if quick_score.agree(names, forename, forenames[at]) { found.push(position) }
  }
}

spec fn are_forenames(forenames: [NameNumber], women: [u32], people: [Brief]) -> Bool {
  forenames.size == women.size and every at, position in women {
    position < people.size and forenames[at] == people[position].forename
  }
}

// For each wanted surname, those that agree with it and that some woman has.
fn agreeing_with(
  wanted: [NameNumber],
  names: Names,
  women: Groups,
) -> Map<NameNumber, List<NameNumber>> {
  claim every name, agreeing in result {
    every other: NameNumber {
      if women.members_of(other).size > 0 { agreeing.has(other) == names_agree(names, name, other) }
    }
  }

  numbers = List.filled_by(names.count(), number => u32(number))
  borne = Probes(names, numbers.filter(name => not women.members(name).is_empty()))
  tiles = scan.tiles_of(wanted)
  found = parallel.map(tiles, tile => agreeing_with_tile(tile, names, borne))
  var agreeing = Map<NameNumber, List<NameNumber>>()
  for at, tile in tiles {
    for lane, name in tile { agreeing[name] = found[at][lane] }
  }

  agreeing
}

// Names that agree score at least 1.
fn agreeing_with_tile(tile: [NameNumber], names: Names, borne: Probes) -> List<List<NameNumber>> {
  proved require borne.are_of(names)

  claim result.size == tile.size
  claim every lane, name in tile {
    every other: NameNumber {
      if borne.has(other) { result[lane].has(other) == names_agree(names, name, other) }
    }
  }

  alike = likeness.compare(names, tile, borne, score.unlike_surname, 1)
  List.filled_by(tile.size, lane => {
    alike[lane].map(each => each.name).filter(name => quick_score.agree(names, tile[lane], name))
  })
}
