// Lays the people out for one pass.
part of scan

// What all three passes are asked: which pairs of an earlier person and one of `later` reach the
// floor.
type Job {
  profiles: read Profiles,
  later: [u32],
  floor: i8,
  forename_classes: [Class],
  birthplace_classes: [Class],
}
  claim @forename_classes.first() == 0 and @birthplace_classes.first() == 0

// The position is that of a later person, whose names have classes.
spec fn Job.knows(self, position: u32) -> Bool {
  position < @profiles.later.size
    and @profiles.later[position].forename < @forename_classes.size
    and @profiles.later[position].birthplace < @birthplace_classes.size
}

spec fn Job.describes(self, entry: Entry) -> Bool {
  opaque

  if not @knows(entry.person) { return false }
  person = @profiles.later[entry.person]
  entry.forename == @forename_classes[person.forename]
    and entry.birthplace == @birthplace_classes[person.birthplace]
    and entry.year == person.year
    and entry.traits == traits_code(person)
}

spec fn Job.later_name(self, pass: Pass, position: u32) -> NameNumber {
  if position < @profiles.later.size { pass.name_of(@profiles.later[position]) } else { illegible }
}

spec fn Job.earlier_name(self, pass: Pass, position: u32) -> NameNumber {
  if position < @profiles.earlier.size {
    pass.name_of(@profiles.earlier[position])
  } else {
    illegible
  }
}

inline fn Job.entry(self, position: u32) -> Entry {
  claim result.person == position and @describes(result)

  person = @profiles.later[position]
  Entry {
    person: position,
    forename: @forename_classes[person.forename],
    birthplace: @birthplace_classes[person.birthplace],
    year: person.year,
    traits: traits_code(person),
  }
}

// Later people, with a list for each part of an entry. The lists have spare lanes at the end.
type Columns {
  people: List<u32> = [],
  forenames: List<u8> = [],
  birthplaces: List<u8> = [],
  years: List<u8> = [],
  traits: List<u8> = [],
}

// What's compared of one later person.
data Entry { person: u32, forename: u8, birthplace: u8, year: u8, traits: u8 }

spec fn Columns.entry(self, at: Int) -> Entry {
  Entry {
    person: @people.get(at) else 0,
    forename: @forenames.get(at) else 0,
    birthplace: @birthplaces.get(at) else 0,
    year: @years.get(at) else 0,
    traits: @traits.get(at) else 0,
  }
}

fn Columns.new(entries: [Entry], order: [u32]) -> Columns {
  claim every place, at in order { at < entries.size and result.entry(place) == entries[at] }

  var columns = Columns {}
  columns.grow_to(order.size + lanes)
  for place, at in order {
    entry = entries[at]
    columns.people[place] = entry.person
    columns.forenames[place] = entry.forename
    columns.birthplaces[place] = entry.birthplace
    columns.years[place] = entry.year
    columns.traits[place] = entry.traits
  }

  columns
}

fn Columns.grow_to(edit self, size: Size) {
  @people.grow_to(size, 0)
  @forenames.grow_to(size, 0)
  @birthplaces.grow_to(size, 0)
  @years.grow_to(size, 0)
  @traits.grow_to(size, 0)
}

// A surname that isn't alike costs points unless it's illegible or a bride's. So those people are
// put in sections of their own, and far less of the rest has to be looked at.
fn Pass.section_count(self) -> Size {
  if self == :surname { 1 } else { 3 }
}

inline fn Pass.section_of(self, person: Brief) -> Size {
  if self == :surname { return 0 }
  if person.surname == illegible { 2 } else { Int(person.bride != :no) }
}

type Section {
  starts: List<u32>,      // in the plan's columns, by name
  best_points: List<i8>,  // for birth year and traits, by earlier code of traits
}

spec fn Section.start(self, name: Int) -> Int { @starts.get(name) else 0 }

inline fn Section.count(self, name: NameNumber) -> Size {
  Size(Int(@starts[Int(name) + 1]) - @starts[name])
}

// The section has this later person under their name.
spec fn Section.lists(self, columns: Columns, name: NameNumber, position: u32) -> Bool {
  any place in @start(name)..@start(name + 1) { columns.entry(place).person == position }
}

// The entry is right, and belongs under this name in a section with these best points.
spec fn Job.files(self, pass: Pass, entry: Entry, name: NameNumber, section: Section) -> Bool {
  @describes(entry)
    and @later_name(pass, entry.person) == name
    and pass.allows(section.best_points, entry.traits)
}

spec fn Section.is_right(self, job: Job, pass: Pass, columns: Columns) -> Bool {
  opaque

  every name: NameNumber {
    every place in @start(name)..@start(name + 1) {
      job.files(pass, columns.entry(place), name, self)
    }
  }
}

// The section whose names are the groups from `first` on.
fn Section.new(pass: Pass, groups: Groups, first: Size, count: Size, columns: Columns) -> Section {
  claim first + count <= groups.count() and result.starts.size == count + 1
  claim every name in 0..count + 1 { result.starts[name] == groups.start(first + name) }
  claim every place in groups.start(first)..groups.start(first + count) {
    if columns.entry(place).traits < traits_count {
      pass.allows(result.best_points, columns.entry(place).traits)
    }
  }

  starts = List.filled_by(count + 1, name => u32(groups.start(first + name)))
  traits = columns.traits[groups.start(first)..groups.start(first + count)]

  Section { starts, best_points: pass.best_points(traits) }
}

// All that the tiles of one pass share.
type Plan {
  pass: Pass,
  earlier: Groups,   // by name
  columns: Columns,  // in order of section and name
  sections: List<Section>,
  earlier_names: List<NameNumber>,
  later_names: Probes,
}

// Everyone is laid out under their own name, and every name that the pass compares is listed.
spec fn Plan.is_for(self, job: Job) -> Bool {
  job.has_earlier(@pass, @earlier)
    and job.has_later(@pass, @sections, @columns)
    and job.has_earlier_names(@pass, @earlier_names)
    and job.has_later_names(@pass, @later_names)
}

spec fn Job.has_earlier(self, pass: Pass, groups: Groups) -> Bool {
  opaque

  (every position, person in @profiles.earlier { groups.has(pass.name_of(person), position) })
    and every name in 0..groups.count() {
      every at in groups.start(name)..groups.start(name + 1) {
        @earlier_name(pass, groups.everyone()[at]) == name
      }
    }
}

spec fn Job.has_later(self, pass: Pass, sections: [Section], columns: Columns) -> Bool {
  opaque

  (every section in sections { section.is_right(self, pass, columns) })
    and every position in @later {
      any section in sections {
        section.lists(columns, @later_name(pass, position), position)
      }
    }
}

spec fn Job.has_earlier_names(self, pass: Pass, names: [NameNumber]) -> Bool {
  opaque

  (every name in names { pass.compares(name) }) and every person in @profiles.earlier {
    if pass.compares(pass.name_of(person)) { names.has(pass.name_of(person)) }
  }
}

spec fn Job.has_later_names(self, pass: Pass, names: Probes) -> Bool {
  opaque

  names.are_of(pass.names(@profiles))
    and (every name: NameNumber {
      if names.has(name) { pass.compares(name) }
    })
    and every position in @later {
      if pass.compares(@later_name(pass, position)) { names.has(@later_name(pass, position)) }
    }
}

spec fn Job.are_entries(self, entries: [Entry]) -> Bool {
  entries.size == @later.size
    and every at, entry in entries { entry.person == @later[at] and @describes(entry) }
}

// Returns a plan for each pass, in order.
fn Job.plans(self) -> List<Plan> {
  claim result.size == Pass.all.size
  claim every number, plan in result { plan.pass == Pass.all[number] and plan.is_for(self) }

  entries = parallel.map(@later, position => @entry(position))
  parallel.map(Pass.all, pass => Plan(self, pass, entries))
}

fn Plan.new(job: Job, pass: Pass, entries: [Entry]) -> Plan {
  proved require job.are_entries(entries)
  claim result.pass == pass and result.is_for(job)

  earlier = job.earlier_groups(pass)
  (sections, columns) = job.sections(pass, entries)
  earlier_names = job.earlier_names(pass, earlier)
  later_names = job.later_names(pass, sections, columns)
  Plan { pass, earlier, columns, sections, earlier_names, later_names }
}

fn Job.earlier_groups(self, pass: Pass) -> Groups {
  claim @has_earlier(pass, result) and result.count() == pass.names(@profiles).count()

  people = @profiles.earlier
  Groups(people.size, pass.names(@profiles).count(), at => pass.name_of(people[at]))
}

// Each section has a group for each name.
spec fn Job.group_of(self, pass: Pass, position: u32) -> Int {
  if position >= @profiles.later.size { return 0 }
  person = @profiles.later[position]
  pass.section_of(person) * pass.names(@profiles).count() + pass.name_of(person)
}

spec fn Job.is_grouped(self, pass: Pass, groups: Groups, columns: Columns) -> Bool {
  groups.count() == pass.section_count() * pass.names(@profiles).count()
    and (every position in @later {
      position < @profiles.later.size
        and 0 <= @group_of(pass, position) < groups.count()
        and any place in groups.start(@group_of(pass, position))..groups.start(
          @group_of(pass, position) + 1
        ) {
          columns.entry(place).person == position
        }
    })
    and every group in 0..groups.count() {
      every place in groups.start(group)..groups.start(group + 1) {
        @describes(columns.entry(place)) and @group_of(pass, columns.entry(place).person) == group
      }
    }
}

fn Job.later_groups(self, pass: Pass, entries: [Entry]) -> (Groups, Columns) {
  proved require @are_entries(entries)
  claim @is_grouped(pass, result.0, result.1)

  name_count = pass.names(@profiles).count()
  groups = Groups(@later.size, pass.section_count() * name_count, at => {
    person = @profiles.later[@later[at]]
    pass.section_of(person) * name_count + pass.name_of(person)
  })

  columns = Columns(entries, groups.everyone())
  (groups, columns)
}

fn Job.sections(self, pass: Pass, entries: [Entry]) -> (List<Section>, Columns) {
  proved require @are_entries(entries)
  claim @has_later(pass, result.0, result.1)

  (groups, columns) = @later_groups(pass, entries)
  sections = List.filled_by(pass.section_count(), number => @section(pass, number, groups, columns))
  prove every position in @later {
    any section in sections {
      section.lists(columns, @later_name(pass, position), position)
    }
  } by {
    spec number = pass.section_of(@profiles.later[position])
    prove sections[number].lists(columns, @later_name(pass, position), position)
  }

  (sections, columns)
}

fn Job.section(self, pass: Pass, number: Size, groups: Groups, columns: Columns) -> Section {
  proved require @is_grouped(pass, groups, columns)
  claim result.is_right(self, pass, columns)
  claim every position in @later {
    if position < @profiles.later.size and pass.section_of(@profiles.later[position]) == number {
      result.lists(columns, @later_name(pass, position), position)
    }
  }

  name_count = pass.names(@profiles).count()
  first = number * name_count
  section = Section(pass, groups, first, name_count, columns)
  prove every name: NameNumber {
    every place in section.start(name)..section.start(name + 1) {
      @files(pass, columns.entry(place), name, section)
    }
  }

  section
}

fn Job.compared_names(self, pass: Pass) -> List<NameNumber> {
  claim every name in result { pass.compares(name) }
  claim every name: NameNumber {
    if name < pass.names(@profiles).count() and pass.compares(name) { result.has(name) }
  }

  all = List.filled_by(pass.names(@profiles).count(), at => u32(at))

  all.filter(name => pass.compares(name))
}

fn Job.earlier_names(self, pass: Pass, groups: Groups) -> List<NameNumber> {
  proved require @has_earlier(pass, groups)
  claim @has_earlier_names(pass, result)

  var names = @compared_names(pass).filter(name => not groups.members(name).is_empty())
  prove every position, person in @profiles.earlier {
    if pass.compares(pass.name_of(person)) { names.has(pass.name_of(person)) }
  } by {
    prove groups.has(pass.name_of(person), position)
  }

  // Names that start alike share a tile, so that fewer tiles have a name like each later one.
  signatures = pass.names(@profiles).signatures
  names.sort_by_int(name => signatures[name].rough_order())
  names
}

fn Job.later_names(self, pass: Pass, sections: [Section], columns: Columns) -> Probes {
  proved require @has_later(pass, sections, columns)
  claim @has_later_names(pass, result)

  names = @compared_names(pass).filter(name => is_in_any(sections, name))
  prove every position in @later {
    if pass.compares(@later_name(pass, position)) { names.has(@later_name(pass, position)) }
  } by {
    spec name = @later_name(pass, position)
    prove any section in sections { section.lists(columns, name, position) }
    prove name < pass.names(@profiles).count()
  }

  Probes(pass.names(@profiles), names)
}

fn is_in_any(sections: [Section], name: NameNumber) -> Bool {
  claim result == any section in sections { section.start(name) < section.start(name + 1) }

  sections.any(section => section.starts[name] < section.starts[Int(name) + 1])
}
