// Finds the women of a census whose names agree with those in each marriage.
import parallel
import cpu/simd512
import ./census { Side }
import ./grouping { Groups }
import ./likeness { Probes }
import ./name_table { NameNumber, Names, illegible }
import ./profile { Brief, Profiles }
import ./quick_score
import ./register { Couple }
import ./scan
import ./score { names_agree }

pub data FullName { forename: NameNumber, surname: NameNumber }

// A man is no bride's namesake, so he counts as having illegible names, which agree with none.
pub inline fn FullName.of(person: Brief) -> FullName {
  if person.is_male() { return FullName { forename: illegible, surname: illegible } }
  FullName { forename: person.forename, surname: person.surname }
}

pub spec fn FullName.agrees(self, profiles: Profiles, couple: Couple, side: Side) -> Bool {
  names_agree(profiles.forenames, couple.bride_forename, @forename)
    and names_agree(profiles.surnames, couple.surname_in(side), @surname)
}

// Thousands of women may have one full name, so each name is only looked at once. Its number is its
// position in `names`.
pub data Namesakes {
  names: List<FullName>,
  of_person: List<u32>,
  of_marriage: List<List<u32>>,  // the names that agree with its bride's
}

pub spec fn Namesakes.are_of(self, profiles: Profiles, side: Side) -> Bool {
  are_numbered(profiles.people(side), @names, @of_person)
    and @of_marriage.size == profiles.couples.size
    and every at, couple in profiles.couples {
      every number: u32 {
        @of_marriage[at].has(number)
          == (number < @names.size and @names[number].agrees(profiles, couple, side))
      }
    }
}

pub spec fn are_numbered(people: [Brief], names: [FullName], numbers: [u32]) -> Bool {
  numbers.size == people.size
    and every at, person in people { names.get(numbers[at]) == FullName.of(person) }
}

pub fn find(profiles: Profiles, side: Side) -> Namesakes {
  claim result.are_of(profiles, side)

  (names, of_person) = numbered(profiles.people(side))
  women = by_surname(names, profiles.surnames.count())
  forenames = women.everyone().map(number => names[number].forename)
  wanted = Set.of(profiles.couples.map(couple => couple.surname_in(side))).keys()
  agreeing = agreeing_with(wanted, profiles.surnames, women)
  of_marriage = parallel.map(profiles.couples, couple => {
    surnames = agreeing.get(couple.surname_in(side)) else panic("it was wanted")
    called(couple.bride_forename, surnames, names, profiles.forenames, women, forenames)
  })

  Namesakes { names, of_person, of_marriage }
}

// Returns the distinct full names, and the number of each person's.
fn numbered(people: [Brief]) -> (List<FullName>, List<u32>) {
  claim are_numbered(people, result.0, result.1)

  var names = List<FullName>(), known = Map<FullName, u32>(), numbers = List<u32>()
  for person in people {
    invariant every name, number in known { names.get(number) == name }

    name = FullName.of(person)
    number = copy known.get_or_insert(name, u32(names.size))
    if number == names.size { names.push(name) }
    numbers.push(number)
  }

  (names, numbers)
}

spec fn are_by_surname(women: Groups, full_names: [FullName]) -> Bool {
  every number: u32 {
    every surname: NameNumber {
      women.members_of(surname).has(number)
        == (number < full_names.size and full_names[number].surname == surname)
    }
  }
}

fn by_surname(full_names: [FullName], surname_count: Size) -> Groups {
  claim are_by_surname(result, full_names) and result.count() == surname_count

  Groups(full_names.size, surname_count, at => Size(full_names[at].surname))
}

// `women` are the numbers of full names, grouped by surname. `forenames` are theirs, in that order.
simd fn called(
  forename: NameNumber,
  surnames: [NameNumber],
  full_names: [FullName],
  names: Names,
  women: Groups,
  forenames: [NameNumber],
) -> List<u32> {
  proved require are_forenames(forenames, women.everyone(), full_names)

  claim every number: u32 {
    result.has(number)
      == (number < full_names.size
        and names_agree(names, forename, full_names[number].forename)
        and any surname in surnames { women.members_of(surname).has(number) })
  }

  simd512.enable()
  var found = List<u32>()
  for surname in surnames {
    theirs = forenames[women.start(surname)..women.start(Int(surname) + 1)]
    add_called(forename, women.members(surname), theirs, full_names, names, edit found)
  }

  found
}

inline fn add_called(
  forename: NameNumber,
  women: [u32],
  forenames: [NameNumber],
  full_names: [FullName],
  names: Names,
  edit found: List<u32>,
) {
  proved require are_forenames(forenames, women, full_names)

  claim every number: u32 {
    found.has(number)
      == ((old found).has(number)
        or (women.has(number)
          and number < full_names.size
          and names_agree(names, forename, full_names[number].forename)))
  }

  for at, number in women {
    if quick_score.agree(names, forename, forenames[at]) { found.push(number) }
  }
}

spec fn are_forenames(forenames: [NameNumber], women: [u32], full_names: [FullName]) -> Bool {
  forenames.size == women.size and every at, number in women {
    number < full_names.size and forenames[at] == full_names[number].forename
  }
}

// For each wanted surname, those that agree with it and that some woman has.
fn agreeing_with(
  wanted: [NameNumber],
  names: Names,
  women: Groups,
) -> Map<NameNumber, List<NameNumber>> {
  claim every name, agreeing in result {
    every other: NameNumber {
      if women.members_of(other).size > 0 { agreeing.has(other) == names_agree(names, name, other) }
    }
  }

  numbers = List.filled_by(names.count(), number => u32(number))
  borne = Probes(names, numbers.filter(name => not women.members(name).is_empty()))
  tiles = scan.tiles_of(wanted)
  found = parallel.map(tiles, tile => agreeing_with_tile(tile, names, borne))
  var agreeing = Map<NameNumber, List<NameNumber>>()
  for at, tile in tiles {
    for lane, name in tile { agreeing[name] = found[at][lane] }
  }

  agreeing
}

// Names that agree score at least 1.
fn agreeing_with_tile(tile: [NameNumber], names: Names, borne: Probes) -> List<List<NameNumber>> {
  proved require borne.are_of(names)

  claim result.size == tile.size
  claim every lane, name in tile {
    every other: NameNumber {
      if borne.has(other) { result[lane].has(other) == names_agree(names, name, other) }
    }
  }

  alike = likeness.compare(names, tile, borne, score.unlike_surname, 1)
  List.filled_by(tile.size, lane => {
    alike[lane].map(each => each.name).filter(name => quick_score.agree(names, tile[lane], name))
  })
}
