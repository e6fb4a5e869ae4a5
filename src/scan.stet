// Compares everyone in the earlier census with everyone in the later one, by vector code.
//
// Names are compared once for each two spellings, and not for each two people. A pair of people
// then belongs to one of three passes:
// - the surname pass, if their surnames are alike;
// - failing that the birthplace pass, if their birthplaces are;
// - failing that the forename pass.
//
// A pass takes each earlier name, lines up the later people by their points for it, and adds to
// those the most that their other fields could score. Only a pair whose ceiling reaches the floor
// is scored in full, so the shortlist is exactly what scoring every pair would give.
//
// Ceilings are added in bytes, by wrapping operators so that they need no guards. None wraps: a
// ceiling is between -78 and 94.
import masks
import parallel
import cpu/simd512
import ./census { Sex }
import ./grouping { Groups }
import ./likeness { Ceilings, Class, Likeness, Probes, Row, lanes }
import ./profile { Brief, NameNumber, Names, Profiles, illegible, no_year }
import ./quick_score
import ./score

// Two people, by their positions in their censuses.
pub data Hit { earlier: u32, later: u32, points: i8 }

pub data Shortlist { hits: List<List<Hit>> = [], forenames: Ceilings, birthplaces: Ceilings }

table Pass   | unlike: i8 {
  forename   | score.unlike_forename
  birthplace | score.unlike_birthplace
  surname    | score.unlike_surname
}

// Returns each pair of an earlier person and one of `later` that scores at least `floor`, once.
pub fn shortlist(profiles: Profiles, floor: Int, later: [u32]) -> Shortlist {
  require i8.min_value() <= floor <= i8.max_value()

  classes = parallel.map([Pass.forename, Pass.birthplace], pass => pass.classes(profiles, later))
  var found = Shortlist {
    forenames: Ceilings { class_of: classes[0], of_name: [] },
    birthplaces: Ceilings { class_of: classes[1], of_name: [] },
  }

  // Each pass finds its own field's ceilings, which the passes after it use.
  for plan in take plans(profiles, i8(floor), later, found) {
    (hits, ceilings) = plan.run(profiles, found)
    found.hits.append(hits)
    match plan.pass {
      :forename => found.forenames.of_name = ceilings
      :birthplace => found.birthplaces.of_name = ceilings
      :surname => {}
    }
  }

  found
}

fn Pass.classes(self, profiles: Profiles, later: [u32]) -> List<Class> {
  names = @names(profiles)
  var counts = List.filled(names.count(), 0)
  for position in later { counts[@name_of(profiles.later[position])] += 1 }

  var common_first = List.filled_by(names.count() - 1, at => u32(at + 1))
  common_first.sort_by_int(name => -counts[name])
  likeness.classes(names, common_first)
}

inline fn Pass.name_of(self, person: Brief) -> NameNumber {
  match self {
    :forename => person.forename
    :birthplace => person.birthplace
    :surname => person.surname
  }
}

fn Pass.names(self, profiles: Profiles) -> read Names {
  match self {
    :forename => profiles.forenames
    :birthplace => profiles.birthplaces
    :surname => profiles.surnames
  }
}

// All that's needed of someone to score their sex, and any name that isn't alike.
data Traits {
  sex: Sex?,
  may_be_bride: Bool,
  has_surname: Bool,
  has_birthplace: Bool,
  has_year: Bool,
}

const traits_count = 48

inline fn traits_code(person: Brief) -> Class {
  sex = Int(person.sex)
  Class(
    16 * sex
      + 8 * Int(person.may_be_bride)
      + 4 * Int(person.surname != illegible)
      + 2 * Int(person.birthplace != illegible)
      + Int(person.year != no_year)
  )
}

fn Traits.new(code: Size) -> Traits {
  Traits {
    sex: profile.sexes[code / 16],
    may_be_bride: code & 8 != 0,
    has_surname: code & 4 != 0,
    has_birthplace: code & 2 != 0,
    has_year: code & 1 != 0,
  }
}

// The points for sex, and for the names that can't be alike in this pass.
fn Pass.trait_points(self, a: Traits, b: Traits) -> Int {
  has_surnames = a.has_surname and b.has_surname and not (a.may_be_bride and b.may_be_bride)
  has_birthplaces = a.has_birthplace and b.has_birthplace
  score.sex_points(a.sex, b.sex)
    + (if self != :surname and has_surnames { score.unlike_surname } else { 0 })
    + (if self == :forename and has_birthplaces { score.unlike_birthplace } else { 0 })
}

// In a lane, an illegible birth year is far from every other, and the traits make up for that.
const widest_gap = 15

// The points for each later code of traits, by pass and earlier code.
const trait_rows: List<List<Row>> = Pass.all.map(pass => {
  List.filled_by(traits_count, code => trait_row(pass, Traits(code)))
})

fn trait_row(pass: Pass, a: Traits) -> Row {
  var row: Row = [0; lanes]
  for code in 0..traits_count {
    b = Traits(code)
    refund = if a.has_year and not b.has_year { -score.points_by_gap[widest_gap] } else { 0 }
    row[code] = i8(pass.trait_points(a, b) + refund)
  }

  row
}

// What's compared of one later person.
data Lane { forename: Class, birthplace: Class, year: u8, traits: Class }

// Later people, with a list for each part of a lane. The lists have spare lanes at the end.
type Columns {
  people: List<u32> = [],
  forenames: List<u8> = [],
  birthplaces: List<u8> = [],
  years: List<u8> = [],
  traits: List<u8> = [],
}

fn Columns.grow_to(edit self, size: Size) {
  @people.grow_to(size, 0)
  @forenames.grow_to(size, 0)
  @birthplaces.grow_to(size, 0)
  @years.grow_to(size, 0)
  @traits.grow_to(size, 0)
}

// A surname that isn't alike costs points unless it's illegible or a bride's. So those people are
// put in sections of their own, and far less of the rest has to be looked at.
fn Pass.section_count(self) -> Size {
  if self == :surname { 1 } else { 3 }
}

inline fn Pass.section_of(self, person: Brief) -> Size {
  if self == :surname { return 0 }
  if person.surname == illegible { 2 } else { Int(person.may_be_bride) }
}

type Section {
  starts: List<u32>,      // in the plan's columns, by name
  best_points: List<i8>,  // for birth year and traits, by earlier code of traits
}

inline fn Section.count(self, name: NameNumber) -> Int {
  Int(@starts[Int(name) + 1]) - @starts[name]
}

// All that the tiles of one pass share.
type Plan {
  pass: Pass,
  floor: i8,
  earlier: Groups,   // by name
  columns: Columns,  // in order of section and name
  sections: List<Section>,
  earlier_names: List<NameNumber>,
  later_names: Probes,
}

fn plans(profiles: Profiles, floor: i8, later: [u32], found: Shortlist) -> List<Plan> {
  claim every plan in result { plan.later_names.are_of(plan.pass.names(profiles)) }

  later_lanes = parallel.map(later, position => {
    person = profiles.later[position]
    Lane {
      forename: found.forenames.class_of[person.forename],
      birthplace: found.birthplaces.class_of[person.birthplace],
      year: person.year,
      traits: traits_code(person),
    }
  })

  parallel.map(Pass.all, pass => Plan(pass, floor, profiles, later, later_lanes))
}

fn Plan.new(pass: Pass, floor: i8, profiles: Profiles, later: [u32], later_lanes: [Lane]) -> Plan {
  claim result.later_names.are_of(result.pass.names(profiles))

  names = pass.names(profiles)
  earlier = Groups(profiles.earlier.size, names.count(), at => pass.name_of(profiles.earlier[at]))
  groups = Groups(later.size, pass.section_count() * names.count(), at => {
    person = profiles.later[later[at]]
    pass.section_of(person) * names.count() + pass.name_of(person)
  })

  var columns = Columns {}
  columns.grow_to(later.size + lanes)
  for place, at in groups.everyone() {
    columns.people[place] = later[at]
    columns.forenames[place] = later_lanes[at].forename
    columns.birthplaces[place] = later_lanes[at].birthplace
    columns.years[place] = later_lanes[at].year
    columns.traits[place] = later_lanes[at].traits
  }

  sections = List.filled_by(pass.section_count(), section => {
    starts =
      List.filled_by(names.count() + 1, name => u32(groups.start(section * names.count() + name)))
    Section {
      best_points: pass.best_points(columns.traits[starts[0]..starts[names.count()]]),
      starts,
    }
  })

  // An illegible name isn't like any, so it's left to the last resort, which is the forename pass.
  numbers = List.filled_by(names.count(), at => u32(at))[Int(pass != :forename)..].list()
  later_names = Probes(names, numbers.filter(name => sections.any(each => each.count(name) > 0)))

  // Names that start alike share a tile, so that fewer tiles have a name like each later one.
  var earlier_names = numbers.filter(name => not earlier.members(name).is_empty())
  earlier_names.sort_by_int(name => names.signatures[name].rough_order())
  Plan { pass, floor, earlier, columns, sections, earlier_names, later_names }
}

fn Pass.best_points(self, later_traits: [u8]) -> List<i8> {
  var is_present = [false; lanes]
  for code in later_traits { is_present[code] = true }

  List.filled_by(traits_count, ours => {
    var best = Int(i8.min_value())
    for theirs in 0..traits_count {
      if is_present[theirs] {
        best = max(best, @trait_points(Traits(ours), Traits(theirs)))
      }
    }

    i8(best + score.points_by_gap[0])
  })
}

// Returns the hits, and unless they're surnames, the ceilings of each name.
fn Plan.run(self, profiles: Profiles, found: Shortlist) -> (List<List<Hit>>, List<Row>) {
  proved require @later_names.are_of(@pass.names(profiles))

  tiles = @earlier_names.chunks(lanes).list()
  var results = parallel.map(tiles, tile => @scan_tile(tile, profiles, found))
  var hits = List<List<Hit>>(), ceilings = List<Row>()
  if @pass != :surname { ceilings.grow_to(@pass.names(profiles).count(), no_points) }
  for at, edit result in results {
    hits.push(result.hits.take())
    for lane, row in result.ceilings { ceilings[tiles[at][lane]] = row }
  }

  (hits, ceilings)
}

type TileResult { hits: List<Hit> = [], ceilings: List<Row> = [] }

// An earlier person, and the most that the names which aren't this pass's could score.
data Seeker { position: u32, brief: Brief, traits: Class, best_names: u8 }

// A pair whose ceiling reaches the floor, with its points for the pass's name.
data Suspect { seeker: u32, later: u32, points: i8 }

const best_vitals = score.points_by_gap[0] + score.same_sex

fn Plan.scan_tile(self, tile: [NameNumber], profiles: Profiles, found: Shortlist) -> TileResult {
  proved require @later_names.are_of(@pass.names(profiles))

  least = if @pass == :forename { (Int(@floor) - best_vitals).clamp(@pass.unlike, 0) } else { 0 }
  likenesses = likeness.compare(@pass.names(profiles), tile, @later_names, @pass.unlike, i8(least))
  var result = TileResult {}, queue = Queue {}, best_first = List<Likeness>()
  var seekers = List<Seeker>(), suspects = List<Suspect>()
  for name in tile {
    for position in @earlier.members(name) { seekers.push(@seeker(position, profiles)) }
  }

  var first: Size = 0
  for lane, name in tile {
    if @pass != :surname { result.ceilings.push(@ceilings(likenesses[lane], found)) }
    sort_best_first(likenesses[lane], edit best_first)
    end = first + @earlier.members(name).size
    for section in @sections {
      var needed = Int.max_value()
      for seeker in seekers[first..end] { needed = min(needed, @needed(section, seeker)) }
      queue.fill(
        @columns,
        section,
        best_first[..best_first.partition_point(each => each.points >= needed)],
      )
      if queue.size == 0 { continue }
      search = Search { plan: self, profiles, found, seekers, section, queue }
      if (end - first) * queue.size < most_pairs_on_one_core {
        search.run(first, end, edit suspects, edit result.hits)
      } else {
        result.hits.append(search.shared_out(first, end))
      }
    }

    first = end
  }

  @settle(edit suspects, seekers, profiles, edit result.hits)
  result.hits.shrink_to_fit()
  result
}

// A very common name would otherwise keep one core busy long after the others had finished.
const most_pairs_on_one_core = 1 << 19
const share_count = 8

// The seekers who share a name, against one section.
type Search {
  plan: read Plan,
  profiles: read Profiles,
  found: read Shortlist,
  seekers: [Seeker],
  section: read Section,
  queue: read Queue,
}

// A few suspects may be left for later, since they're quicker to settle in bulk.
fn Search.run(self, first: Size, end: Size, edit suspects: List<Suspect>, edit hits: List<Hit>) {
  for at in first..end {
    if @queue.points[0] < @plan.needed(@section, @seekers[at]) { continue }
    @plan.find_suspects(@seekers[at], u32(at), @section, @queue, @found, edit suspects)
    if suspects.size > 1024 { @plan.settle(edit suspects, @seekers, @profiles, edit hits) }
  }
}

fn Search.shared_out(self, first: Size, end: Size) -> List<Hit> {
  size = (end - first).ceil_div(share_count)
  parallel
    .filled_by(share_count, share => {
      var suspects = List<Suspect>(), hits = List<Hit>()
      @run(
        min(first + share * size, end),
        min(first + (share + 1) * size, end),
        edit suspects,
        edit hits,
      )
      @plan.settle(edit suspects, @seekers, @profiles, edit hits)
      hits
    })
    .flatten()
}

const no_points: Row = [0; lanes]

inline fn Plan.seeker(self, position: u32, profiles: Profiles) -> Seeker {
  brief = profiles.earlier[position]
  forename = if @pass == :forename { 0 } else { profiles.forenames.measures[brief.forename].weight }
  birthplace = if @pass == :surname {
    profiles.birthplaces.measures[brief.birthplace].weight
  } else {
    0
  }

  Seeker { position, brief, traits: traits_code(brief), best_names: forename + birthplace }
}

// With fewer points than this for the pass's name, nobody in the section could reach the floor.
inline fn Plan.needed(self, section: Section, seeker: Seeker) -> Int {
  Int(@floor) - section.best_points[seeker.traits] - seeker.best_names
}

fn Plan.ceilings(self, alike: [Likeness], found: Shortlist) -> Row {
  class_of = if @pass == :forename {
    found.forenames.class_of[..]
  } else {
    found.birthplaces.class_of[..]
  }

  var row: Row = [@pass.unlike; lanes]
  row[0] = 0
  for each in alike {
    class = class_of[each.name]
    row[class] = max(row[class], each.points)
  }

  row
}

// Sorts by counting, since there are few possible points.
fn sort_best_first(alike: [Likeness], edit sorted: List<Likeness>) {
  var starts = [u32(0); profile.max_weight - score.unlike_forename + 2]
  for each in alike { starts[profile.max_weight - each.points + 1] += 1 }
  for at in 1..starts.size { starts[at] += starts[at - 1] }
  sorted.clear()
  sorted.grow_to(alike.size, Likeness { name: 0, points: 0 })
  for each in alike {
    edit start = starts[profile.max_weight - each.points]
    sorted[start] = each
    start += 1
  }
}

// The later people of one section, in falling order of their points for one earlier name.
type Queue { columns: Columns = Columns {}, points: List<i8> = [], size: Size = 0 }

// People are copied this many at a time, and the next name's overwrite any too many.
const stride = 32

inline fn copy_stride<T: Plain>(from: [T], start: Size, edit to: [T], at: Size) {
  to[at..at + stride].copy_from(from[start..start + stride])
}

simd fn Queue.fill(edit self, from: Columns, section: Section, best_first: [Likeness]) {
  simd512.enable()
  @size = best_first.sum(each => section.count(each.name))
  if @points.size < @size + lanes {
    @points.grow_to(@size + lanes, 0)
    @columns.grow_to(@size + lanes)
  }

  var filled: Size = 0
  for each in best_first {
    (first, count) = (Size(section.starts[each.name]), section.count(each.name))
    for done in 0..count by stride {
      (start, at) = (first + done, filled + done)
      copy_stride(from.people, start, edit @columns.people, at)
      copy_stride(from.forenames, start, edit @columns.forenames, at)
      copy_stride(from.birthplaces, start, edit @columns.birthplaces, at)
      copy_stride(from.years, start, edit @columns.years, at)
      copy_stride(from.traits, start, edit @columns.traits, at)
      edit points = @points[at..at + stride]
      for k in 0..stride { points[k] = each.points }
    }

    filled += count
  }
}

// Few vectors have a suspect, so this many are tested before any is looked into.
const vectors_at_once = 64

// Adds each person in the queue whose ceiling with the seeker reaches the floor.
simd fn Plan.find_suspects(
  self,
  seeker: Seeker,
  number: u32,
  section: Section,
  queue: Queue,
  found: Shortlist,
  edit suspects: List<Suspect>,
) {
  simd512.enable()
  (person, needed, floor) = (seeker.brief, @needed(section, seeker), @floor)
  var by_forename = no_points, by_birthplace = no_points, by_gap = no_points
  if @pass != :forename { by_forename = found.forenames.of_name[person.forename] }
  if @pass == :surname { by_birthplace = found.birthplaces.of_name[person.birthplace] }
  if person.year != no_year { by_gap = gap_row }
  by_traits = trait_rows[Int(@pass)][seeker.traits]
  year = person.year

  end = queue.size.round_up(lanes)
  (points, years, traits) =
    (queue.points[..end], queue.columns.years[..end], queue.columns.traits[..end])
  (forenames, birthplaces) = (queue.columns.forenames[..end], queue.columns.birthplaces[..end])
  var at: Size = 0, passed = [u64(0); vectors_at_once], places = [u32(0); vectors_at_once]
  while at + lanes <= end and points[at] >= needed {
    var kept: Size = 0
    while kept < vectors_at_once and at + lanes <= end and points[at] >= needed {
      var ceiling = no_points
      for k in 0..lanes {
        gap = min(max(year, years[at + k]) -% min(year, years[at + k]), widest_gap)
        ceiling[k] = points[at + k]
          +% by_gap[gap]
          +% by_traits[Int(traits[at + k] & 63)]
          +% by_forename[Int(forenames[at + k] & 63)]
          +% by_birthplace[Int(birthplaces[at + k] & 63)]
      }

      mask = masks.bitmask_x64(k => ceiling[k] >= floor)
      passed[kept] = mask
      places[kept] = u32(at)
      kept += Int(mask != 0)
      at += lanes
    }

    for vector in 0..kept {
      var mask = passed[vector]
      while mask != 0 {
        lane = places[vector] + masks.first_set_bit(mask)
        if lane >= queue.size { break }
        suspects.push(Suspect {
          seeker: number,
          later: queue.columns.people[lane],
          points: points[lane],
        })

        mask = masks.clear_first_set_bit(mask)
      }
    }
  }
}

const gap_row = widened(score.points_by_gap)

fn widened(points: [i8]) -> Row {
  var row = no_points
  row[..points.size].copy_from(points)
  row
}

// Scores the suspects in full, and keeps those that reach the floor and belong to this pass.
simd fn Plan.settle(
  self,
  edit suspects: List<Suspect>,
  seekers: [Seeker],
  profiles: Profiles,
  edit hits: List<Hit>,
) {
  simd512.enable()

  // Each is scored as if it belonged to this pass, which is only checked for the few that are kept.
  var kept: Size = 0
  for at in 0..suspects.size {
    if at + 12 < suspects.size { profiles.later.prefetch(suspects[at + 12].later) }
    suspect = suspects[at]
    (a, b) = (seekers[suspect.seeker].brief, profiles.later[suspect.later])
    points = Int(suspect.points) + quick_score.vitals(a, b) + match @pass {
      :forename => score.unlike_surname * Int(surnames_count(a, b))
        + score.unlike_birthplace * Int(birthplaces_count(a, b))
      :birthplace =>
        quick_score.forename(profiles, a, b) + score.unlike_surname * Int(surnames_count(a, b))
      :surname => quick_score.forename(profiles, a, b) + quick_score.birthplace(profiles, a, b)
    }

    suspects[kept] = Suspect { ..suspect, points: i8(points) }
    kept += Int(points >= @floor)
  }

  for suspect in suspects[..kept] {
    seeker = seekers[suspect.seeker]
    if @pass.has(profiles, seeker.brief, profiles.later[suspect.later]) {
      hits.push(Hit { earlier: seeker.position, later: suspect.later, points: suspect.points })
    }
  }

  suspects.clear()
}

inline fn surnames_count(a: Brief, b: Brief) -> Bool {
  (min(a.surname, b.surname) != illegible) & (not (a.may_be_bride & b.may_be_bride))
}

inline fn birthplaces_count(a: Brief, b: Brief) -> Bool {
  min(a.birthplace, b.birthplace) != illegible
}

// Says whether a pair that this pass has turned up belongs to it.
inline fn Pass.has(self, profiles: Profiles, a: Brief, b: Brief) -> Bool {
  if self == :surname { return surnames_count(a, b) }
  if surnames_count(a, b) and quick_score.surname(profiles, a, b) >= 0 { return false }
  self == :birthplace
    or not (birthplaces_count(a, b) and quick_score.birthplace(profiles, a, b) >= 0)
}
