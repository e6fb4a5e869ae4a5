// Compares everyone in the earlier census with everyone in the later one, by vector code.
//
// Names are compared once for each two spellings, and not for each two people. A pair of people
// then belongs to one of three passes:
// - the surname pass, if their surnames are alike;
// - failing that the birthplace pass, if their birthplaces are;
// - failing that the forename pass.
//
// A pass takes each earlier name, lines up the later people by their points for it, and adds to
// those the most that their other fields could score. Only a pair whose ceiling reaches the floor
// is scored in full, so the shortlist is exactly what scoring every pair would give.
//
// Ceilings are added in bytes, by wrapping operators so that they need no guards. None wraps: a
// ceiling is between -78 and 94.
import masks
import parallel
import cpu/simd512
import ./bride_rule { both_fit, both_may_fit }
import ./census { Sex }
import ./counting
import ./grouping { Groups }
import ./likeness { Ceilings, Class, Likeness, Probes, Row, lanes }
import ./name_table { NameNumber, Names, illegible }
import ./profile { Brief, Profiles, no_year }
import ./quick_score
import ./rarity { Field }
import ./score

part scan/passes, scan/plan, scan/queue, scan/sieve, scan/ceilings, scan/search

// Two people, by their positions in their censuses, and the points of their own entries.
pub data Hit { earlier: u32, later: u32, points: i8 }

pub data Shortlist { hits: List<List<Hit>>, forenames: Ceilings, birthplaces: Ceilings }

pub spec fn lists(hits: [Hit], earlier: u32, later: u32) -> Bool {
  any hit in hits { hit.earlier == earlier and hit.later == later }
}

pub spec fn any_lists(hits: [List<Hit>], earlier: u32, later: u32) -> Bool {
  any list in hits { lists(list, earlier, later) }
}

// By the plain version, the pair scores at least `floor`.
pub spec fn reaches(profiles: Profiles, earlier: u32, later: u32, floor: Int) -> Bool {
  earlier < profiles.earlier.size
    and later < profiles.later.size
    and score.of_pair(profiles, profiles.earlier[earlier], profiles.later[later]) >= floor
}

// The hit has the plain version's score, which reaches the floor.
pub spec fn Hit.is_right(self, profiles: Profiles, floor: Int) -> Bool {
  opaque

  reaches(profiles, @earlier, @later, floor)
    and @points == score.of_pair(profiles, profiles.earlier[@earlier], profiles.later[@later])
}

// In this field, no earlier person's name scores more than its ceiling against one of `later`.
pub spec fn is_bounded(field: Field, ceilings: Ceilings, profiles: Profiles, later: [u32]) -> Bool {
  opaque

  every a in profiles.earlier {
    a.name_in(field) < ceilings.of_name.size and every position in later {
      position < profiles.later.size
        and is_ceiling(
          ceilings.of_name[a.name_in(field)],
          ceilings.class_of,
          profiles.later[position].name_in(field),
          score.of_field(field, profiles, a, profiles.later[position]),
        )
    }
  }
}

spec fn is_ceiling(row: Row, class_of: [Class], name: NameNumber, points: Int) -> Bool {
  name < class_of.size and points <= row[class_of[name]] <= name_table.max_weight
}

// Returns each pair of an earlier person and one of `later` that scores at least `floor`, once.
pub fn shortlist(profiles: Profiles, floor: Int, later: [u32]) -> Shortlist {
  require i8.min_value() <= floor <= i8.max_value()

  claim every a: u32 {
    every b in later {
      if reaches(profiles, a, b, floor) { any_lists(result.hits, a, b) }
    }
  }

  claim every list in result.hits {
    every hit in list { hit.is_right(profiles, floor) }
  }

  claim is_bounded(:forename, result.forenames, profiles, later)
  claim is_bounded(:birthplace, result.birthplaces, profiles, later)

  classes = parallel.map([Pass.forename, Pass.birthplace], pass => pass.classes(profiles, later))
  job = Job {
    profiles,
    later,
    floor: i8(floor),
    forename_classes: classes[0],
    birthplace_classes: classes[1],
  }

  // Each pass finds its own field's ceilings, which the passes after it use.
  var plans = job.plans(), hits = List<List<Hit>>()
  forenames = job.run(plans.remove(0), [], [], edit hits)
  birthplaces = job.run(plans.remove(0), forenames, [], edit hits)
  _ = job.run(plans.remove(0), forenames, birthplaces, edit hits)
  proof three_passes_find_all(job, hits)
  found = Shortlist {
    hits,
    forenames: Ceilings { class_of: job.forename_classes, of_name: forenames },
    birthplaces: Ceilings { class_of: job.birthplace_classes, of_name: birthplaces },
  }

  proof forenames_are_bounded(job, found.forenames)
  proof birthplaces_are_bounded(job, found.birthplaces)
  found
}

// The pair reaches the floor, and is this pass's to find.
spec fn Job.wants(self, pass: Pass, a: u32, b: u32) -> Bool {
  opaque

  @later.has(b)
    and reaches(@profiles, a, b, @floor)
    and pass_of(@profiles, @profiles.earlier[a], @profiles.later[b]) == pass
}

spec fn Job.is_done(self, pass: Pass, hits: [List<Hit>]) -> Bool {
  every a: u32 {
    every b: u32 {
      if @wants(pass, a, b) { any_lists(hits, a, b) }
    }
  }
}

spec fn Job.are_right(self, hits: [Hit]) -> Bool {
  every hit in hits { hit.is_right(@profiles, @floor) }
}

proof fn three_passes_find_all(job: Job, hits: [List<Hit>]) {
  require job.is_done(:forename, hits), job.is_done(:birthplace, hits), job.is_done(:surname, hits)

  claim every a: u32 {
    every b in job.later {
      if reaches(job.profiles, a, b, job.floor) { any_lists(hits, a, b) }
    }
  }
}

fn Pass.classes(self, profiles: Profiles, later: [u32]) -> List<Class> {
  claim result.first() == 0

  names = @names(profiles)
  var counts = List.filled(names.count(), 0)
  for position in later { counts[@name_of(profiles.later[position])] += 1 }

  var common_first = List.filled_by(names.count() - 1, at => u32(at + 1))
  common_first.sort_by_int(name => -counts[name])
  likeness.classes(names, common_first)
}

// One pass, with the ceilings that the passes before it found for each earlier name.
type Scan { job: read Job, plan: read Plan, forenames: [Row], birthplaces: [Row] }
  claim @plan.is_for(@job) and @job.is_ready(@plan.pass, @forenames, @birthplaces)

spec fn Scan.wants(self, a: u32, b: u32) -> Bool { @job.wants(@plan.pass, a, b) }

// Adds one pass's hits. Unless it's the surname pass, it returns the ceilings of each name.
fn Job.run(
  self,
  take plan: Plan,
  forenames: [Row],
  birthplaces: [Row],
  edit hits: List<List<Hit>>,
) -> List<Row> {
  proved require plan.is_for(self) and @is_ready(plan.pass, forenames, birthplaces)
  proved require every list in hits { @are_right(list) }

  claim every list in hits { @are_right(list) }
  claim every pass: Pass {
    if pass == plan.pass or @is_done(pass, old hits) { @is_done(pass, hits) }
  }

  claim plan.pass == :surname or @are_ceilings(plan.pass, result)

  scan = Scan { job: self, plan, forenames, birthplaces }
  tiles = tiles_of(plan.earlier_names)
  results = parallel.map(tiles, tile => scan.scan_tile(tile))
  ceilings = if plan.pass == :surname { [] } else { scan.all_ceilings(tiles, results) }
  spec found = results.map(result => result.hits)
  prove @is_done(plan.pass, found) by { tiles_find_all(scan, tiles, found) }

  for at, result in take results {
    invariant hits == old hits + found[..at]

    hits.push(take result.hits)
  }

  ceilings
}

pub spec fn are_tiles_of(tiles: [List<NameNumber>], names: [NameNumber]) -> Bool {
  (every name in names {
    any tile in tiles { tile.has(name) }
  })
    and every tile in tiles {
      every name in tile { names.has(name) }
    }
}

pub fn tiles_of(names: [NameNumber]) -> List<List<NameNumber>> {
  claim are_tiles_of(result, names)

  tiles = List.filled_by(names.size.ceil_div(lanes), at => {
    copy names[at * lanes..min((at + 1) * lanes, names.size)]
  })

  tiles
}

// `hits` has every pair that the pass wants for someone with one of these names.
spec fn Scan.has_found(self, names: [NameNumber], hits: [Hit]) -> Bool {
  every a: u32 {
    every b: u32 {
      if @wants(a, b) and names.has(@job.earlier_name(@plan.pass, a)) { lists(hits, a, b) }
    }
  }
}

proof fn tiles_find_all(scan: Scan, tiles: [List<NameNumber>], found: [List<Hit>]) {
  require are_tiles_of(tiles, scan.plan.earlier_names), found.size == tiles.size
  require every at, tile in tiles { scan.has_found(tile, found[at]) }

  claim scan.job.is_done(scan.plan.pass, found)

  prove every a: u32 {
    every b: u32 {
      if scan.wants(a, b) { any_lists(found, a, b) }
    }
  } by {
    wanted_pairs_turn_up(scan, a, b)
  }
}

type TileResult { hits: List<Hit>, ceilings: List<Row> }

const best_vitals = score.points_by_gap[0] + score.same_sex

// No pair that the pass wants has fewer points than this for its name.
inline fn Scan.least(self) -> i8 {
  if @plan.pass != :forename { return 0 }
  i8((Int(@job.floor) - best_vitals).clamp(score.unlike_forename, 0))
}

// `alike` has the later names that are like `name`.
spec fn Scan.are_alike(self, name: NameNumber, alike: [Likeness]) -> Bool {
  opaque

  pass = @plan.pass
  pass.compares(name)
    and likeness.are_alike(
      alike,
      pass.names(@job.profiles),
      name,
      @plan.later_names,
      pass.unlike,
      @least(),
    )
}

fn Scan.scan_tile(self, tile: [NameNumber]) -> TileResult {
  proved require every name in tile { @plan.earlier_names.has(name) }

  claim @job.are_right(result.hits) and @has_found(tile, result.hits)
  claim @plan.pass == :surname or @job.are_rows(@plan.pass, tile, result.ceilings)

  pass = @plan.pass
  likenesses =
    likeness.compare(pass.names(@job.profiles), tile, @plan.later_names, pass.unlike, @least())

  var haul = Haul {}, scratch = Scratch {}
  for lane, name in tile {
    invariant every a: u32 {
      every b: u32 {
        if @wants(a, b) and tile[..lane].has(@job.earlier_name(pass, a)) { haul.has(a, b) }
      }
    }

    @scan_name(name, likenesses[lane], edit scratch, edit haul)
  }

  var hits = @hits_in(haul)
  hits.shrink_to_fit()
  ceilings = if pass == :surname { [] } else { @tile_ceilings(tile, likenesses) }
  TileResult { hits, ceilings }
}
