// Lays the people out for one pass.
part of scan

// What's compared of one later person.
data Lane { forename: Class, birthplace: Class, year: u8, traits: Class }

// Later people, with a list for each part of a lane. The lists have spare lanes at the end.
type Columns {
  people: List<u32> = [],
  forenames: List<u8> = [],
  birthplaces: List<u8> = [],
  years: List<u8> = [],
  traits: List<u8> = [],
}

// One person in the columns.
data Entry { person: u32, forename: u8, birthplace: u8, year: u8, traits: u8 }

spec fn Columns.entry(self, at: Int) -> Entry {
  Entry {
    person: @people.get(at) else 0,
    forename: @forenames.get(at) else 0,
    birthplace: @birthplaces.get(at) else 0,
    year: @years.get(at) else 0,
    traits: @traits.get(at) else 0,
  }
}

fn Columns.grow_to(edit self, size: Size) {
  @people.grow_to(size, 0)
  @forenames.grow_to(size, 0)
  @birthplaces.grow_to(size, 0)
  @years.grow_to(size, 0)
  @traits.grow_to(size, 0)
}

// A surname that isn't alike costs points unless it's illegible or a bride's. So those people are
// put in sections of their own, and far less of the rest has to be looked at.
fn Pass.section_count(self) -> Size {
  if self == :surname { 1 } else { 3 }
}

inline fn Pass.section_of(self, person: Brief) -> Size {
  if self == :surname { return 0 }
  if person.surname == illegible { 2 } else { Int(person.may_be_bride) }
}

type Section {
  starts: List<u32>,      // in the plan's columns, by name
  best_points: List<i8>,  // for birth year and traits, by earlier code of traits
}

spec fn Section.start(self, name: Int) -> Int { @starts.get(name) else 0 }

inline fn Section.count(self, name: NameNumber) -> Size {
  Size(Int(@starts[Int(name) + 1]) - @starts[name])
}

// All that the tiles of one pass share.
type Plan {
  pass: Pass,
  floor: i8,
  earlier: Groups,   // by name
  columns: Columns,  // in order of section and name
  sections: List<Section>,
  earlier_names: List<NameNumber>,
  later_names: Probes,
}

fn plans(profiles: Profiles, floor: i8, later: [u32], found: Shortlist) -> List<Plan> {
  claim every plan in result { plan.later_names.are_of(plan.pass.names(profiles)) }

  later_lanes = parallel.map(later, position => {
    person = profiles.later[position]
    Lane {
      forename: found.forenames.class_of[person.forename],
      birthplace: found.birthplaces.class_of[person.birthplace],
      year: person.year,
      traits: traits_code(person),
    }
  })

  parallel.map(Pass.all, pass => Plan(pass, floor, profiles, later, later_lanes))
}

fn Plan.new(pass: Pass, floor: i8, profiles: Profiles, later: [u32], later_lanes: [Lane]) -> Plan {
  claim result.later_names.are_of(result.pass.names(profiles))

  names = pass.names(profiles)
  earlier = Groups(profiles.earlier.size, names.count(), at => pass.name_of(profiles.earlier[at]))
  groups = Groups(later.size, pass.section_count() * names.count(), at => {
    person = profiles.later[later[at]]
    pass.section_of(person) * names.count() + pass.name_of(person)
  })

  var columns = Columns {}
  columns.grow_to(later.size + lanes)
  for place, at in groups.everyone() {
    columns.people[place] = later[at]
    columns.forenames[place] = later_lanes[at].forename
    columns.birthplaces[place] = later_lanes[at].birthplace
    columns.years[place] = later_lanes[at].year
    columns.traits[place] = later_lanes[at].traits
  }

  sections = List.filled_by(pass.section_count(), section => {
    starts =
      List.filled_by(names.count() + 1, name => u32(groups.start(section * names.count() + name)))
    Section {
      best_points: pass.best_points(columns.traits[starts[0]..starts[names.count()]]),
      starts,
    }
  })

  // An illegible name isn't like any, so it's left to the last resort, which is the forename pass.
  numbers = List.filled_by(names.count(), at => u32(at))[Int(pass != :forename)..].list()
  later_names = Probes(names, numbers.filter(name => sections.any(each => each.count(name) > 0)))

  // Names that start alike share a tile, so that fewer tiles have a name like each later one.
  var earlier_names = numbers.filter(name => not earlier.members(name).is_empty())
  earlier_names.sort_by_int(name => names.signatures[name].rough_order())
  Plan { pass, floor, earlier, columns, sections, earlier_names, later_names }
}
