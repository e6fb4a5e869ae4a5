// Finds the women of a census whose names agree with those in each marriage.
import parallel
import cpu/simd512
import ./grouping { Groups }
import ./likeness { Probes }
import ./profile { Brief, NameNumber, Names, Profiles }
import ./quick_score
import ./register { Couple }
import ./scan
import ./score

// A bride has her own surname in the earlier census, and the groom's in the later.
pub type Side = earlier | later

pub inline fn Side.people(self, profiles: Profiles) -> [Brief] {
  if self == :earlier { profiles.earlier } else { profiles.later }
}

pub inline fn Side.surname(self, couple: Couple) -> NameNumber {
  if self == :earlier { couple.bride_surname } else { couple.groom_surname }
}

// Returns, for each marriage, everyone on that side who isn't male and has the bride's names.
pub fn find(profiles: Profiles, side: Side) -> List<List<u32>> {
  people = side.people(profiles)
  women = Groups(people.size, profiles.surnames.count(), at => {
    if people[at].is_male() { none } else { some(Size(people[at].surname)) }
  })

  forenames = women.everyone().map(position => people[position].forename)
  wanted = Set.of(profiles.couples.map(couple => side.surname(couple))).keys()
  agreeing = agreeing_with(wanted, profiles.surnames, women)
  parallel.map(profiles.couples, couple => {
    surnames = agreeing.get(side.surname(couple)) else panic("it was wanted")
    called(couple.bride_forename, surnames, profiles.forenames, women, forenames)
  })
}

// `women` are grouped by surname, and `forenames` are theirs, in that order.
simd fn called(
  forename: NameNumber,
  surnames: [NameNumber],
  names: Names,
  women: Groups,
  forenames: [NameNumber],
) -> List<u32> {
  simd512.enable()
  var found = List<u32>()
  for surname in surnames {
    for place in women.start(surname)..women.start(Int(surname) + 1) {
      if quick_score.agree(names, forename, forenames[place]) {
        found.push(women.everyone()[place])
      }
    }
  }

  found
}

// For each wanted surname, those that agree with it and that some woman has.
fn agreeing_with(
  wanted: [NameNumber],
  names: Names,
  women: Groups,
) -> Map<NameNumber, List<NameNumber>> {
  numbers = List.filled_by(names.count(), number => u32(number))
  borne = Probes(names, numbers.filter(name => not women.members(name).is_empty()))
  tiles = scan.tiles_of(wanted)
  found = parallel.map(tiles, tile => agreeing_with_tile(tile, names, borne))
  var agreeing = Map<NameNumber, List<NameNumber>>()
  for at, tile in tiles {
    for lane, name in tile { agreeing[name] = found[at][lane] }
  }

  agreeing
}

// Names that agree score at least 1.
fn agreeing_with_tile(tile: [NameNumber], names: Names, borne: Probes) -> List<List<NameNumber>> {
  alike = likeness.compare(names, tile, borne, score.unlike_surname, 1)
  List.filled_by(tile.size, lane => {
    alike[lane].map(each => each.name).filter(name => quick_score.agree(names, tile[lane], name))
  })
}
