// Compares everyone in the earlier census with everyone in the later one, by vector code.
//
// Names are compared once for each two spellings, and not for each two people. A pair of people
// then belongs to one of three passes:
// - the surname pass, if their surnames are alike;
// - failing that the birthplace pass, if their birthplaces are;
// - failing that the forename pass.
//
// A pass takes each earlier name, lines up the later people by their points for it, and adds to
// those the most that their other fields could score. Only a pair whose ceiling reaches the floor
// is scored in full, so the shortlist is exactly what scoring every pair would give.
//
// Ceilings are added in bytes, by wrapping operators so that they need no guards. None wraps: a
// ceiling is between -78 and 94.
import masks
import parallel
import cpu/simd512
import ./census { Sex }
import ./counting
import ./grouping { Groups }
import ./likeness { Ceilings, Class, Likeness, Probes, Row, lanes }
import ./profile { Brief, NameNumber, Names, Profiles, illegible, no_year }
import ./quick_score
import ./score

part scan/passes, scan/plan, scan/queue, scan/sieve

// Two people, by their positions in their censuses.
pub data Hit { earlier: u32, later: u32, points: i8 }

pub data Shortlist { hits: List<List<Hit>> = [], forenames: Ceilings, birthplaces: Ceilings }

// Returns each pair of an earlier person and one of `later` that scores at least `floor`, once.
pub fn shortlist(profiles: Profiles, floor: Int, later: [u32]) -> Shortlist {
  require i8.min_value() <= floor <= i8.max_value()

  classes = parallel.map([Pass.forename, Pass.birthplace], pass => pass.classes(profiles, later))
  var found = Shortlist {
    forenames: Ceilings { class_of: classes[0], of_name: [] },
    birthplaces: Ceilings { class_of: classes[1], of_name: [] },
  }

  // Each pass finds its own field's ceilings, which the passes after it use.
  job = Job {
    profiles,
    later,
    floor: i8(floor),
    forename_classes: classes[0],
    birthplace_classes: classes[1],
  }

  for plan in take job.plans() {
    (hits, ceilings) = plan.run(profiles, found)
    found.hits.append(hits)
    match plan.pass {
      :forename => found.forenames.of_name = ceilings
      :birthplace => found.birthplaces.of_name = ceilings
      :surname => {}
    }
  }

  found
}

fn Pass.classes(self, profiles: Profiles, later: [u32]) -> List<Class> {
  claim result.first() == 0

  names = @names(profiles)
  var counts = List.filled(names.count(), 0)
  for position in later { counts[@name_of(profiles.later[position])] += 1 }

  var common_first = List.filled_by(names.count() - 1, at => u32(at + 1))
  common_first.sort_by_int(name => -counts[name])
  likeness.classes(names, common_first)
}

// Returns the hits, and unless they're surnames, the ceilings of each name.
fn Plan.run(self, profiles: Profiles, found: Shortlist) -> (List<List<Hit>>, List<Row>) {
  proved require @later_names.are_of(@pass.names(profiles))

  tiles = @earlier_names.chunks(lanes).list()
  var results = parallel.map(tiles, tile => @scan_tile(tile, profiles, found))
  var hits = List<List<Hit>>(), ceilings = List<Row>()
  if @pass != :surname { ceilings.grow_to(@pass.names(profiles).count(), no_points) }
  for at, edit result in results {
    hits.push(result.hits.take())
    for lane, row in result.ceilings { ceilings[tiles[at][lane]] = row }
  }

  (hits, ceilings)
}

type TileResult { hits: List<Hit> = [], ceilings: List<Row> = [] }

// An earlier person, and the most that the names which aren't this pass's could score.
data Seeker { position: u32, brief: Brief, traits: TraitsCode, best_names: u8 }

// A pair whose ceiling reaches the floor, with its points for the pass's name.
data Suspect { seeker: u32, later: u32, points: i8 }

const best_vitals = score.points_by_gap[0] + score.same_sex

fn Plan.scan_tile(self, tile: [NameNumber], profiles: Profiles, found: Shortlist) -> TileResult {
  proved require @later_names.are_of(@pass.names(profiles))

  least = if @pass == :forename { (Int(@floor) - best_vitals).clamp(@pass.unlike, 0) } else { 0 }
  likenesses = likeness.compare(@pass.names(profiles), tile, @later_names, @pass.unlike, i8(least))
  var result = TileResult {}, queue = Queue {}, best_first = List<Likeness>()
  var seekers = List<Seeker>(), suspects = List<Suspect>()
  for name in tile {
    for position in @earlier.members(name) { seekers.push(@seeker(position, profiles)) }
  }

  var first: Size = 0
  for lane, name in tile {
    if @pass != :surname { result.ceilings.push(@ceilings(likenesses[lane], found)) }
    sort_best_first(likenesses[lane], edit best_first)
    end = first + @earlier.members(name).size
    for section in @sections {
      var needed = Int.max_value()
      for seeker in seekers[first..end] { needed = min(needed, @needed(section, seeker)) }
      queue.fill(
        @columns,
        section,
        best_first[..best_first.partition_point(each => each.points >= needed)],
      )
      if queue.size == 0 { continue }
      search = Search { plan: self, profiles, found, seekers, section, queue }
      if (end - first) * queue.size < most_pairs_on_one_core {
        search.run(first, end, edit suspects, edit result.hits)
      } else {
        result.hits.append(search.shared_out(first, end))
      }
    }

    first = end
  }

  @settle(edit suspects, seekers, profiles, edit result.hits)
  result.hits.shrink_to_fit()
  result
}

// A very common name would otherwise keep one core busy long after the others had finished.
const most_pairs_on_one_core = 1 << 19
const share_count = 8

// The seekers who share a name, against one section.
type Search {
  plan: read Plan,
  profiles: read Profiles,
  found: read Shortlist,
  seekers: [Seeker],
  section: read Section,
  queue: read Queue,
}

// A few suspects may be left for later, since they're quicker to settle in bulk.
fn Search.run(self, first: Size, end: Size, edit suspects: List<Suspect>, edit hits: List<Hit>) {
  for at in first..end {
    if @queue.points[0] < @plan.needed(@section, @seekers[at]) { continue }
    @plan.find_suspects(@seekers[at], u32(at), @section, @queue, @found, edit suspects)
    if suspects.size > 1024 { @plan.settle(edit suspects, @seekers, @profiles, edit hits) }
  }
}

fn Search.shared_out(self, first: Size, end: Size) -> List<Hit> {
  size = (end - first).ceil_div(share_count)
  parallel
    .filled_by(share_count, share => {
      var suspects = List<Suspect>(), hits = List<Hit>()
      @run(
        min(first + share * size, end),
        min(first + (share + 1) * size, end),
        edit suspects,
        edit hits,
      )
      @plan.settle(edit suspects, @seekers, @profiles, edit hits)
      hits
    })
    .flatten()
}

const no_points: Row = [0; lanes]

inline fn Plan.seeker(self, position: u32, profiles: Profiles) -> Seeker {
  brief = profiles.earlier[position]
  forename = if @pass == :forename { 0 } else { profiles.forenames.measures[brief.forename].weight }
  birthplace = if @pass == :surname {
    profiles.birthplaces.measures[brief.birthplace].weight
  } else {
    0
  }

  Seeker { position, brief, traits: traits_code(brief), best_names: forename + birthplace }
}

// With fewer points than this for the pass's name, nobody in the section could reach the floor.
inline fn Plan.needed(self, section: Section, seeker: Seeker) -> Int {
  Int(@floor) - section.best_points[seeker.traits] - seeker.best_names
}

fn Plan.ceilings(self, alike: [Likeness], found: Shortlist) -> Row {
  class_of = if @pass == :forename {
    found.forenames.class_of[..]
  } else {
    found.birthplaces.class_of[..]
  }

  var row: Row = [@pass.unlike; lanes]
  row[0] = 0
  for each in alike {
    class = class_of[each.name]
    row[class] = max(row[class], each.points)
  }

  row
}

// Scores the suspects in full, and keeps those that reach the floor and belong to this pass.
simd fn Plan.settle(
  self,
  edit suspects: List<Suspect>,
  seekers: [Seeker],
  profiles: Profiles,
  edit hits: List<Hit>,
) {
  simd512.enable()

  // Each is scored as if it belonged to this pass, which is only checked for the few that are kept.
  var kept: Size = 0
  for at in 0..suspects.size {
    if at + 12 < suspects.size { profiles.later.prefetch(suspects[at + 12].later) }
    suspect = suspects[at]
    (a, b) = (seekers[suspect.seeker].brief, profiles.later[suspect.later])
    points = Int(suspect.points) + @pass.other_points(profiles, a, b)
    suspects[kept] = Suspect { ..suspect, points: i8(points) }
    kept += Int(points >= @floor)
  }

  for suspect in suspects[..kept] {
    seeker = seekers[suspect.seeker]
    if @pass.has(profiles, seeker.brief, profiles.later[suspect.later]) {
      hits.push(Hit { earlier: seeker.position, later: suspect.later, points: suspect.points })
    }
  }

  suspects.clear()
}
