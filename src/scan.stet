// Compares everyone in the earlier census with everyone in the later one, by vector code.
//
// Names are compared once for each two spellings, and not for each two people. A pair of people
// then belongs to one of three passes:
// - the surname pass, if their surnames are alike;
// - failing that the birthplace pass, if their birthplaces are;
// - failing that the forename pass.
//
// A pass takes each earlier name, lines up the later people by their points for it, and adds to
// those the most that their other fields could score. Only a pair whose ceiling reaches the floor
// is scored in full, so the shortlist is exactly what scoring every pair would give.
//
// Ceilings are added in bytes, by wrapping operators so that they need no guards. None wraps: a
// ceiling is between -78 and 94.
import masks
import parallel
import cpu/simd512
import ./census { Sex }
import ./grouping { Groups }
import ./likeness { Ceilings, Class, Likeness, Probes, Row, lanes }
import ./profile { Brief, Name, NameNumber, Profiles, illegible }
import ./score

// Two people, by their positions in their censuses.
pub data Hit { earlier: u32, later: u32, points: i8 }

pub data Shortlist { hits: List<List<Hit>> = [], forenames: Ceilings, birthplaces: Ceilings }

table Pass   | unlike: i8 {
  forename   | score.unlike_forename
  birthplace | score.unlike_birthplace
  surname    | score.unlike_surname
}

// Returns each pair of an earlier person and one of `later` that scores at least `floor`, once.
pub fn shortlist(profiles: Profiles, floor: Int, later: [u32]) -> Shortlist {
  require i8.min_value() <= floor <= i8.max_value()

  // Each pass finds its own field's ceilings, which the passes after it use.
  var found = Shortlist {
    forenames: unknown(profiles.forenames),
    birthplaces: unknown(profiles.birthplaces),
  }

  for pass in Pass.all {
    (hits, ceilings) = run(pass, profiles, i8(floor), later, found)
    found.hits.append(hits)
    match pass {
      :forename => found.forenames = ceilings
      :birthplace => found.birthplaces = ceilings
      :surname => {}
    }
  }

  found
}

fn unknown(names: [Name?]) -> Ceilings {
  Ceilings { class_of: List.filled(names.size, Class(0)), of_name: [] }
}

inline fn Pass.name_of(self, person: Brief) -> NameNumber {
  match self {
    :forename => person.forename
    :birthplace => person.birthplace
    :surname => person.surname
  }
}

fn Pass.names(self, profiles: Profiles) -> [Name?] {
  match self {
    :forename => profiles.forenames
    :birthplace => profiles.birthplaces
    :surname => profiles.surnames
  }
}

// All that's needed of someone to score their sex, and any name that isn't alike.
data Traits {
  sex: Sex?,
  may_be_bride: Bool,
  has_surname: Bool,
  has_birthplace: Bool,
  has_year: Bool,
}

const traits_count = 48

inline fn traits_code(person: Brief) -> Class {
  sex = if person.sex is some(legible) { 1 + Int(legible) } else { 0 }
  Class(
    16 * sex
      + 8 * Int(person.may_be_bride)
      + 4 * Int(person.surname != illegible)
      + 2 * Int(person.birthplace != illegible)
      + Int(person.born is not none)
  )
}

fn Traits.new(code: Size) -> Traits {
  sexes: [Sex?] = [none, :male, :female]
  Traits {
    sex: sexes[code / 16],
    may_be_bride: code & 8 != 0,
    has_surname: code & 4 != 0,
    has_birthplace: code & 2 != 0,
    has_year: code & 1 != 0,
  }
}

// The points for sex, and for the names that can't be alike in this pass.
fn Pass.trait_points(self, a: Traits, b: Traits) -> Int {
  surnames_count = a.has_surname and b.has_surname and not (a.may_be_bride and b.may_be_bride)
  birthplaces_count = a.has_birthplace and b.has_birthplace
  score.sex_points(a.sex, b.sex)
    + (if self != :surname and surnames_count { score.unlike_surname } else { 0 })
    + (if self == :forename and birthplaces_count { score.unlike_birthplace } else { 0 })
}

// In a lane, an illegible birth year is far from every other, and the traits make up for that.
const far_year: u8 = 255
const widest_gap = 15

// The points for each later code of traits, by pass and earlier code.
const trait_rows: List<List<Row>> = Pass.all.map(pass => {
  List.filled_by(traits_count, code => trait_row(pass, Traits(code)))
})

fn trait_row(pass: Pass, a: Traits) -> Row {
  var row: Row = [0; lanes]
  for code in 0..traits_count {
    b = Traits(code)
    refund = if a.has_year and not b.has_year { -score.points_by_gap[widest_gap] } else { 0 }
    row[code] = i8(pass.trait_points(a, b) + refund)
  }

  row
}

// Later people, with a list for each thing that's compared. The lists have spare lanes at the end.
type Columns {
  people: List<u32> = [],
  forenames: List<u8> = [],  // classes
  birthplaces: List<u8> = [],
  years: List<u8> = [],
  traits: List<u8> = [],
}

fn Columns.grow_to(edit self, size: Size) {
  @people.grow_to(size, 0)
  @forenames.grow_to(size, 0)
  @birthplaces.grow_to(size, 0)
  @years.grow_to(size, 0)
  @traits.grow_to(size, 0)
}

// A surname that isn't alike costs points unless it's illegible or a bride's. So those people are
// put in sections of their own, and far less of the rest has to be looked at.
const section_count = 3

inline fn Pass.section_of(self, person: Brief) -> Size {
  if self == :surname {
    0
  } else if person.surname == illegible {
    1
  } else {
    2 * Int(person.may_be_bride)
  }
}

// Some later people, in order of the pass's name.
type Section {
  starts: List<u32>,  // by name
  columns: Columns,
  best_points: List<Int>,  // for birth year and traits, by earlier code of traits
}

fn Section.new(
  pass: Pass,
  number: Size,
  profiles: Profiles,
  later: [u32],
  found: Shortlist,
) -> Section {
  groups = Groups(later.size, pass.names(profiles).size, at => {
    person = profiles.later[later[at]]
    if pass.section_of(person) == number { pass.name_of(person) } else { none }
  })

  var lined_up = Columns {}, present = [false; lanes]
  lined_up.grow_to(groups.everyone().size + lanes)
  for lane, at in groups.everyone() {
    person = profiles.later[later[at]]
    code = traits_code(person)
    lined_up.people[lane] = later[at]
    lined_up.forenames[lane] = found.forenames.class_of[person.forename]
    lined_up.birthplaces[lane] = found.birthplaces.class_of[person.birthplace]
    lined_up.years[lane] = person.born else far_year
    lined_up.traits[lane] = code
    present[code] = true
  }

  best_points = List.filled_by(traits_count, ours => {
    var best = Int(i8.min_value())
    for theirs in 0..traits_count {
      if present[theirs] {
        best = max(best, pass.trait_points(Traits(ours), Traits(theirs)))
      }
    }

    best + score.points_by_gap[0]
  })

  starts = List.filled_by(groups.count() + 1, name => u32(groups.start(name)))
  Section { starts, columns: lined_up, best_points }
}

inline fn Section.count(self, name: NameNumber) -> Int {
  Int(@starts[Int(name) + 1]) - @starts[name]
}

// All that the tiles of one pass share.
type Plan {
  pass: Pass,
  floor: i8,
  earlier: Groups,  // by name
  sections: List<Section>,
  probes: Probes,
  class_of: List<Class>,
}

fn run(
  pass: Pass,
  profiles: Profiles,
  floor: i8,
  later: [u32],
  found: Shortlist,
) -> (List<List<Hit>>, Ceilings) {
  names = pass.names(profiles)
  (earlier, sections) = parallel.both_complete(
    () => Groups(profiles.earlier.size, names.size, at => pass.name_of(profiles.earlier[at])),
    () => parallel.filled_by(if pass == :surname { 1 } else { section_count }, number => {
      Section(pass, number, profiles, later, found)
    }),
  )

  // An illegible name isn't like any, so it's left to the last resort, which is the forename pass.
  numbers = List.filled_by(names.size, at => u32(at))[Int(pass != :forename)..].list()
  later_names = numbers.filter(name => sections.any(section => section.count(name) > 0))
  var earlier_names = numbers.filter(name => not earlier.members(name).is_empty())

  // Names that start alike share a tile, so that fewer tiles have a name like each later one.
  (probes, class_of) = parallel.both_complete(
    () => Probes(names, later_names),
    () => {
      earlier_names.sort_by_int(name => names[name]?.signature.rough_order() else 0)
      if pass == :surname { return List<Class>() }
      var common_first = copy later_names
      common_first.sort_by_int(name => -sections.sum(section => section.count(name)))
      likeness.classes(names, common_first.first_items(lanes))
    },
  )

  plan = Plan { pass, floor, earlier, sections, probes, class_of }
  tiles = earlier_names.chunks(lanes).list()
  var results = parallel.map(tiles, tile => plan.scan_tile(tile, profiles, found))

  var hits = List<List<Hit>>(), of_name = List<Row>.filled(plan.class_of.size, [0; lanes])
  for at, edit result in results {
    hits.push(result.hits.take())
    for lane, row in result.ceilings { of_name[tiles[at][lane]] = row }
  }

  (hits, Ceilings { class_of: plan.class_of, of_name })
}

type TileResult { hits: List<Hit> = [], ceilings: List<Row> = [] }

const best_vitals = score.points_by_gap[0] + score.same_sex

simd fn Plan.scan_tile(
  self,
  tile: [NameNumber],
  profiles: Profiles,
  found: Shortlist,
) -> TileResult {
  simd512.enable()
  least = if @pass == :forename { (Int(@floor) - best_vitals).clamp(@pass.unlike, 0) } else { 0 }
  likenesses = likeness.compare(@pass.names(profiles), tile, @probes, @pass.unlike, i8(least))
  var result = TileResult {}, queue = Queue {}, best_first = List<Likeness>()
  var suspects = List<(u32, u32)>()
  for lane, name in tile {
    if @pass != :surname { result.ceilings.push(@ceilings(likenesses[lane])) }
    sort_best_first(likenesses[lane], edit best_first)
    people = @earlier.members(name)
    for section in @sections {
      queue.clear()
      for at, position in people {
        if at + 4 < people.size { profiles.earlier.prefetch(people[at + 4]) }
        person = profiles.earlier[position]
        code = traits_code(person)
        forenames = if @pass == :forename {
          no_points
        } else {
          found.forenames.of_name[person.forename]
        }

        birthplaces = if @pass == :surname {
          found.birthplaces.of_name[person.birthplace]
        } else {
          no_points
        }

        needed = @floor - section.best_points[code] - highest(forenames) - highest(birthplaces)
        queue.extend(section, best_first, needed)
        queue.each_suspect(
          needed,
          @floor,
          forenames,
          birthplaces,
          trait_rows[Int(@pass)][code],
          person.born,
          later => {
            profiles.later.prefetch(later)
            suspects.push((position, later))
          },
        )
        if suspects.size > 256 { @settle(edit suspects, profiles, edit result.hits) }
      }
    }
  }

  @settle(edit suspects, profiles, edit result.hits)
  result.hits.shrink_to_fit()
  result
}

const no_points: Row = [0; lanes]

inline fn highest(row: Row) -> Int {
  var best = i8.min_value()
  for k in 0..lanes { best = max(best, row[k]) }
  best
}

fn Plan.ceilings(self, alike: [Likeness]) -> Row {
  var row: Row = [@pass.unlike; lanes]
  row[0] = 0
  for each in alike {
    class = @class_of[each.name]
    row[class] = max(row[class], each.points)
  }

  row
}

// Sorts by counting, since there are few possible points.
fn sort_best_first(alike: [Likeness], edit sorted: List<Likeness>) {
  var starts = [u32(0); profile.max_weight - score.unlike_forename + 2]
  for each in alike { starts[profile.max_weight - each.points + 1] += 1 }
  for at in 1..starts.size { starts[at] += starts[at - 1] }
  sorted.clear()
  sorted.grow_to(alike.size, Likeness { name: 0, points: 0 })
  for each in alike {
    edit start = starts[profile.max_weight - each.points]
    sorted[start] = each
    start += 1
  }
}

// The later people of one section, in falling order of their points for one earlier name. It's only
// filled as far as someone with that name has needed.
type Queue {
  columns: Columns = Columns {},
  points: List<i8> = [],
  size: Size = 0,
  names_taken: Size = 0,
}

fn Queue.clear(edit self) { (@size, @names_taken) = (0, 0) }

// People are copied this many at a time, and the next name's overwrite any too many.
const stride = 32

inline fn copy_stride<T: Plain>(from: [T], start: Size, edit to: [T], at: Size) {
  to[at..at + stride].copy_from(from[start..start + stride])
}

inline fn Queue.extend(edit self, section: Section, best_first: [Likeness], needed: Int) {
  while @names_taken < best_first.size and best_first[@names_taken].points >= needed {
    Likeness { name, points } = best_first[@names_taken]
    @names_taken += 1
    (first, count) = (Size(section.starts[name]), section.count(name))
    if @points.size < @size + count + lanes {
      @points.grow_to(2 * (@size + count + lanes), 0)
      @columns.grow_to(@points.size)
    }

    for done in 0..count by stride {
      (start, at) = (first + done, @size + done)
      copy_stride(section.columns.people, start, edit @columns.people, at)
      copy_stride(section.columns.forenames, start, edit @columns.forenames, at)
      copy_stride(section.columns.birthplaces, start, edit @columns.birthplaces, at)
      copy_stride(section.columns.years, start, edit @columns.years, at)
      copy_stride(section.columns.traits, start, edit @columns.traits, at)
      edit filled = @points[at..at + stride]
      for k in 0..stride { filled[k] = points }
    }

    @size += count
  }
}

// Calls `found` with each later person whose ceiling reaches the floor. Nobody's can once the
// name's points are below `needed`.
inline fn Queue.each_suspect(
  self,
  needed: Int,
  floor: i8,
  by_forename: Row,
  by_birthplace: Row,
  by_traits: Row,
  born: u8?,
  found: fn(u32),
) {
  year = born else 0
  by_gap = if born is none { [i8(0); 16] } else { score.points_by_gap }
  end = (@size + lanes - 1) / lanes * lanes
  (points, years, traits) = (@points[..end], @columns.years[..end], @columns.traits[..end])
  (forenames, birthplaces) = (@columns.forenames[..end], @columns.birthplaces[..end])
  var at: Size = 0
  while at + lanes <= end and points[at] >= needed {
    var ceiling: Row = [0; lanes]
    for k in 0..lanes {
      gap = min(max(year, years[at + k]) -% min(year, years[at + k]), widest_gap)
      ceiling[k] = points[at + k]
        +% by_gap[gap]
        +% by_traits[Int(traits[at + k] & 63)]
        +% by_forename[Int(forenames[at + k] & 63)]
        +% by_birthplace[Int(birthplaces[at + k] & 63)]
    }

    var passed = masks.bitmask_x64(k => ceiling[k] >= floor)
    while passed != 0 {
      lane = at + masks.first_set_bit(passed)
      if lane < @size { found(@columns.people[lane]) }
      passed = masks.clear_first_set_bit(passed)
    }

    at += lanes
  }
}

// Scores the suspects in full, and keeps those that reach the floor and belong to this pass.
simd fn Plan.settle(
  self,
  edit suspects: List<(u32, u32)>,
  profiles: Profiles,
  edit hits: List<Hit>,
) {
  simd512.enable()
  for (earlier, later) in suspects {
    (a, b) = (profiles.earlier[earlier], profiles.later[later])
    surname = score.surname_part(profiles, a, b)
    birthplace = score.birthplace_part(profiles, a, b)
    points = surname + birthplace + score.forename_part(profiles, a, b) + score.vital_part(a, b)
    if points >= @floor and pass_of(a, b, surname, birthplace) == @pass {
      hits.push(Hit { earlier, later, points: i8(points) })
    }
  }

  suspects.clear()
}

inline fn pass_of(a: Brief, b: Brief, surname_points: Int, birthplace_points: Int) -> Pass {
  has_surnames = min(a.surname, b.surname) != illegible and not (a.may_be_bride and b.may_be_bride)
  if has_surnames and surname_points >= 0 { return :surname }
  has_birthplaces = min(a.birthplace, b.birthplace) != illegible
  if has_birthplaces and birthplace_points >= 0 { :birthplace } else { :forename }
}
