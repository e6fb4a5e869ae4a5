// Finds the hits for the earlier people who share one name.
part of scan

// A pair whose ceiling reaches the floor, with its points for the pass's name.
data Suspect { seeker: u32, later: u32, points: i8 }

// A few suspects may be left for later, since they're quicker to settle in bulk.
type Haul { suspects: List<Suspect> = [], hits: List<Hit> = [] }

spec fn names_pair(suspects: [Suspect], a: u32, b: u32) -> Bool {
  any suspect in suspects { suspect.seeker == a and suspect.later == b }
}

spec fn Haul.has(self, a: u32, b: u32) -> Bool {
  opaque

  names_pair(@suspects, a, b) or lists(@hits, a, b)
}

spec fn Scan.is_suspect(self, suspect: Suspect) -> Bool {
  opaque

  @turns_up(suspect.seeker, suspect.later)
    and suspect.points == @name_points(suspect.seeker, suspect.later)
}

spec fn Scan.is_right(self, haul: Haul) -> Bool {
  @job.are_right(haul.hits) and every suspect in haul.suspects { @is_suspect(suspect) }
}

// No wanted pair has been lost.
spec fn Scan.keeps(self, before: Haul, after: Haul) -> Bool {
  every a: u32 {
    every b: u32 {
      if @wants(a, b) and before.has(a, b) { after.has(a, b) }
    }
  }
}

// Lists that are reused from one name to the next.
type Scratch {
  seekers: List<Seeker> = [],
  best_first: List<Likeness> = [],
  queue: Queue = Queue {},
}

fn Scan.scan_name(
  self,
  name: NameNumber,
  alike: [Likeness],
  edit scratch: Scratch,
  edit haul: Haul,
) {
  proved require @are_alike(name, alike) and @is_right(haul)

  claim @is_right(haul) and @keeps(old haul, haul)
  claim every a: u32 {
    every b: u32 {
      if @wants(a, b) and @job.earlier_name(@plan.pass, a) == name { haul.has(a, b) }
    }
  }

  @gather(name, edit scratch.seekers)
  sort_best_first(alike, edit scratch.best_first)
  for number, section in @plan.sections {
    invariant every done in @plan.sections[..number] { @has_searched(haul, scratch.seekers, done) }

    @scan_section(name, scratch.seekers, section, scratch.best_first, edit scratch.queue, edit haul)
  }

  prove every a: u32 {
    every b: u32 {
      if @wants(a, b) and @job.earlier_name(@plan.pass, a) == name { haul.has(a, b) }
    }
  } by {
    wanted_pairs_turn_up(self, a, b)
  }
}

spec fn Scan.are_seekers(self, seekers: [Seeker], name: NameNumber) -> Bool {
  every seeker in seekers {
    @is_seeker(seeker) and @job.earlier_name(@plan.pass, seeker.position) == name
  }
}

// Lists the earlier people who have a name.
inline fn Scan.gather(self, name: NameNumber, edit seekers: List<Seeker>) {
  claim @are_seekers(seekers, name)
  claim every a: u32 {
    if a < @job.profiles.earlier.size and @job.earlier_name(@plan.pass, a) == name {
      any seeker in seekers { seeker.position == a }
    }
  }

  members = @plan.earlier.members(name)

  seekers.clear()
  for position in members { seekers.push(@seeker(position)) }
}

// The haul has every wanted pair of a seeker and someone in the section.
spec fn Scan.has_searched(self, haul: Haul, seekers: [Seeker], section: Section) -> Bool {
  every seeker in seekers {
    every b: u32 {
      if @wants(seeker.position, b)
          and section.lists(@plan.columns, @job.later_name(@plan.pass, b), b) {
        haul.has(seeker.position, b)
      }
    }
  }
}

// A very common name would otherwise keep one core busy long after the others had finished.
const most_pairs_on_one_core = 1 << 19
const share_count = 8

inline fn Scan.scan_section(
  self,
  name: NameNumber,
  seekers: [Seeker],
  section: Section,
  best_first: [Likeness],
  edit queue: Queue,
  edit haul: Haul,
) {
  proved require @are_seekers(seekers, name) and @plan.sections.has(section) and @is_right(haul)
  proved require @are_alike(name, best_first) and is_best_first(best_first)

  claim @is_right(haul) and @keeps(old haul, haul) and @has_searched(haul, seekers, section)

  @line_up(name, seekers, section, best_first, edit queue)
  if queue.size == 0 { return }
  search = Search { scan: self, name, section, queue }
  if seekers.size * queue.size < most_pairs_on_one_core {
    search.run(seekers, edit haul)
  } else {
    search.share_out(seekers, edit haul)
  }
}

// They belong in the section, and have their points against an earlier person with this name.
spec fn Scan.is_waiting(self, waiting: Waiting, name: NameNumber, section: Section) -> Bool {
  opaque

  pass = @plan.pass
  other = @job.later_name(pass, waiting.entry.person)
  @job.files(pass, waiting.entry, other, section)
    and pass.turns_up(@job.profiles, name, other)
    and waiting.points == pass.name_points(@job.profiles, name, other)
}

spec fn Scan.is_queue(self, queue: Queue, name: NameNumber, section: Section) -> Bool {
  queue.is_falling() and every at in 0..queue.size { @is_waiting(queue.at(at), name, section) }
}

spec fn Queue.has_person(self, position: u32) -> Bool {
  any at in 0..@size { @at(at).entry.person == position }
}

// Fills the queue with the people in the section whose name has the points that some seeker needs.
inline fn Scan.line_up(
  self,
  name: NameNumber,
  seekers: [Seeker],
  section: Section,
  best_first: [Likeness],
  edit queue: Queue,
) {
  proved require @are_seekers(seekers, name) and @plan.sections.has(section)
  proved require @are_alike(name, best_first) and is_best_first(best_first)

  claim @is_queue(queue, name, section)
  claim every seeker in seekers {
    every b: u32 {
      if @wants(seeker.position, b)
          and section.lists(@plan.columns, @job.later_name(@plan.pass, b), b) {
        queue.has_person(b)
      }
    }
  }

  var needed = Int.max_value()
  for at, seeker in seekers {
    invariant every done in seekers[..at] {
      done.traits < section.best_points.size and needed <= @needed(section, done)
    }

    needed = min(needed, @needed(section, seeker))
  }

  enough = with_at_least(best_first, needed)
  queue.fill(@plan.columns, section, enough)
  prove every at in 0..queue.size { @is_waiting(queue.at(at), name, section) } by {
    drawn_people_are_waiting(self, name, section, best_first, enough, queue.at(at))
  }

  prove every seeker in seekers {
    every b: u32 {
      if @wants(seeker.position, b)
          and section.lists(@plan.columns, @job.later_name(@plan.pass, b), b) {
        queue.has_person(b)
      }
    }
  } by {
    wanted_names_are_alike(self, seeker, section, best_first, b)
  }
}

inline fn with_at_least(best_first: [Likeness], needed: Int) -> [Likeness] {
  proved require is_best_first(best_first)

  claim is_best_first(result)
  claim every each in result { best_first.has(each) }
  claim every each in best_first {
    if each.points >= needed { result.has(each) }
  }

  best_first[..best_first.partition_point(each => each.points >= needed)]
}

proof fn drawn_people_are_waiting(
  scan: Scan,
  name: NameNumber,
  section: Section,
  alike: [Likeness],
  enough: [Likeness],
  waiting: Waiting,
) {
  require scan.plan.sections.has(section), scan.are_alike(name, alike)
  require every each in enough { alike.has(each) }
  require waiting.is_drawn(scan.plan.columns, section, enough)

  claim scan.is_waiting(waiting, name, section)
}

proof fn wanted_names_are_alike(
  scan: Scan,
  seeker: Seeker,
  section: Section,
  alike: [Likeness],
  b: u32,
) {
  spec pass = scan.plan.pass
  spec other = scan.job.later_name(pass, b)

  require scan.is_seeker(seeker), scan.wants(seeker.position, b)
  require scan.plan.sections.has(section), section.lists(scan.plan.columns, other, b)
  require scan.are_alike(scan.job.earlier_name(pass, seeker.position), alike)

  claim seeker.traits < section.best_points.size
  claim any each in alike {
    each.name == other and each.points >= scan.needed(section, seeker)
  }

  wanted_pairs_turn_up(scan, seeker.position, b)
  prove every place in section.start(other)..section.start(other + 1) {
    if scan.plan.columns.entry(place).person == b {
      seeker.traits < section.best_points.size
        and scan.name_points(seeker.position, b) >= scan.needed(section, seeker)
    }
  } by {
    wanted_pairs_have_what_is_needed(scan, seeker, section, scan.plan.columns.entry(place))
  }
}

// The people who are lined up for one earlier name, from one section.
type Search { scan: read Scan, name: NameNumber, section: read Section, queue: read Queue }
  claim @scan.is_queue(@queue, @name, @section)

// The haul has every wanted pair of the seeker and someone in the queue.
spec fn Search.has_found(self, haul: Haul, seeker: Seeker) -> Bool {
  every b: u32 {
    if @scan.wants(seeker.position, b) and @queue.has_person(b) { haul.has(seeker.position, b) }
  }
}

fn Search.run(self, seekers: [Seeker], edit haul: Haul) {
  proved require @scan.are_seekers(seekers, @name) and @scan.is_right(haul)

  claim @scan.is_right(haul) and @scan.keeps(old haul, haul)
  claim every seeker in seekers { @has_found(haul, seeker) }

  for at, seeker in seekers {
    invariant every done in seekers[..at] { @has_found(haul, done) }

    needed = @scan.needed(@section, seeker)
    if @queue.points[0] < needed {
      proof nobody_has_enough(self, seeker, haul)
      continue
    }

    @find_suspects(seeker, edit haul)
    if haul.suspects.size > 1024 { @scan.settle(edit haul) }
  }
}

proof fn wanted_people_have_enough(search: Search, seeker: Seeker, at: Int) {
  spec scan = search.scan

  require 0 <= at < search.queue.size, scan.is_seeker(seeker)
  require scan.job.earlier_name(scan.plan.pass, seeker.position) == search.name

  spec waiting = search.queue.at(at)
  claim scan.job.describes(waiting.entry) and seeker.traits < search.section.best_points.size
  claim waiting.points == scan.name_points(seeker.position, waiting.entry.person)
  claim scan.is_suspect(search.queue.suspect(seeker.position, at))
  claim if scan.wants(seeker.position, waiting.entry.person) {
    waiting.points >= scan.needed(search.section, seeker)
  }

  if scan.wants(seeker.position, waiting.entry.person) {
    wanted_pairs_have_what_is_needed(scan, seeker, search.section, waiting.entry)
  }
}

proof fn nobody_has_enough(search: Search, seeker: Seeker, haul: Haul) {
  spec scan = search.scan

  require scan.is_seeker(seeker),
    scan.job.earlier_name(scan.plan.pass, seeker.position) == search.name
  require seeker.traits < search.section.best_points.size, search.queue.points.size > 0
  require search.queue.points[0] < scan.needed(search.section, seeker)

  claim search.has_found(haul, seeker)

  prove every at in 0..search.queue.size {
    not scan.wants(seeker.position, search.queue.at(at).entry.person)
  } by {
    wanted_people_have_enough(search, seeker, at)
  }
}

simd fn Search.find_suspects(self, seeker: Seeker, edit haul: Haul) {
  proved require @scan.is_seeker(seeker) and @scan.is_right(haul)
  proved require @scan.job.earlier_name(@scan.plan.pass, seeker.position) == @name

  claim @scan.is_right(haul) and @scan.keeps(old haul, haul) and @has_found(haul, seeker)

  simd512.enable()
  (sieve, needed) = (@scan.sieve(seeker), @scan.needed(@section, seeker))
  sieve.find_suspects(@queue, needed, @scan.job.floor, seeker.position, edit haul.suspects)
  prove every at in 0..@queue.size { @scan.is_suspect(@queue.suspect(seeker.position, at)) }

  prove every at in 0..@queue.size {
    if @scan.wants(seeker.position, @queue.at(at).entry.person) {
      haul.has(seeker.position, @queue.at(at).entry.person)
    }
  } by {
    wanted_people_have_enough(self, seeker, at)
    wanted_pairs_pass_the_sieve(@scan, seeker, sieve, @queue.at(at))
  }
}

// The same as `run`, on all the cores.
fn Search.share_out(self, seekers: [Seeker], edit haul: Haul) {
  proved require @scan.are_seekers(seekers, @name) and @scan.is_right(haul)

  claim @scan.is_right(haul) and @scan.keeps(old haul, haul)
  claim every seeker in seekers { @has_found(haul, seeker) }

  shares = parallel.filled_by(share_count, share => @hits_of(seekers, share))
  for share, hits in shares {
    invariant @scan.is_right(haul) and @scan.keeps(old haul, haul)
    invariant every at in 0..share_start(share, seekers.size) { @has_found(haul, seekers[at]) }

    haul.add_hits(hits)
  }
}

inline fn Haul.add_hits(edit self, hits: [Hit]) {
  claim @suspects == old @suspects and @hits == old @hits + hits
  claim every a: u32 {
    every b: u32 {
      if (old self).has(a, b) or lists(hits, a, b) { @has(a, b) }
    }
  }

  @hits.extend(hits)
}

inline fn share_start(share: Size, count: Size) -> Size { share * count / share_count }

spec fn Search.has_listed(self, hits: [Hit], seeker: Seeker) -> Bool {
  every b: u32 {
    if @scan.wants(seeker.position, b) and @queue.has_person(b) { lists(hits, seeker.position, b) }
  }
}

// Returns the hits for one share of the seekers.
fn Search.hits_of(self, seekers: [Seeker], share: Size) -> List<Hit> {
  proved require @scan.are_seekers(seekers, @name)

  claim @scan.job.are_right(result)
  claim every at in share_start(share, seekers.size)..share_start(share + 1, seekers.size) {
    @has_listed(result, seekers[at])
  }

  (first, end) = (share_start(share, seekers.size), share_start(share + 1, seekers.size))
  var haul = Haul {}
  @run(seekers[first..end], edit haul)

  // `run` speaks of the share, and the claim of the whole list.
  prove every at in first..end { @has_found(haul, seekers[at]) } by {
    prove seekers[first..end][at - first] == seekers[at]
  }

  @scan.hits_in(haul)
}

fn Scan.hits_in(self, take haul: Haul) -> List<Hit> {
  proved require @is_right(haul)

  claim @job.are_right(result)
  claim every a: u32 {
    every b: u32 {
      if @wants(a, b) and (old haul).has(a, b) { lists(result, a, b) }
    }
  }

  @settle(edit haul)
  take haul.hits
}

// Scores the suspects in full, and keeps those that reach the floor and belong to this pass.
simd fn Scan.settle(self, edit haul: Haul) {
  proved require @is_right(haul)
  claim @is_right(haul) and @keeps(old haul, haul) and haul.suspects.is_empty()

  simd512.enable()
  kept = @score_suspects(edit haul.suspects)
  (pass, profiles) = (@plan.pass, @job.profiles)
  for at in 0..kept {
    invariant every done in haul.suspects[..at] {
      if @wants(done.seeker, done.later) { lists(haul.hits, done.seeker, done.later) }
    }

    // A pair can turn up in several passes, and only its own has scored it rightly.
    suspect = haul.suspects[at]
    if pass.has(profiles, profiles.earlier[suspect.seeker], profiles.later[suspect.later]) {
      haul.hits.push(Hit { earlier: suspect.seeker, later: suspect.later, points: suspect.points })
    }
  }

  haul.suspects.clear()
}

// The suspect's points reach the floor, and are its whole score if it belongs to this pass.
spec fn Scan.is_scored(self, suspect: Suspect) -> Bool {
  opaque

  profiles = @job.profiles
  a = profiles.earlier.get(suspect.seeker) else return false
  b = profiles.later.get(suspect.later) else return false
  @turns_up(suspect.seeker, suspect.later)
    and suspect.points >= @job.floor
    and if pass_of(profiles, a, b) == @plan.pass { suspect.points == score.of_pair(profiles, a, b) }
}

// Each is scored as if it belonged to this pass, which is only checked for the few that are kept.
// Those are moved to the front, and counted.
inline fn Scan.score_suspects(self, edit suspects: [Suspect]) -> Size {
  proved require every suspect in suspects { @is_suspect(suspect) }

  claim result <= suspects.size and every suspect in suspects[..result] { @is_scored(suspect) }
  claim every suspect in old suspects {
    if @wants(suspect.seeker, suspect.later) {
      names_pair(suspects[..result], suspect.seeker, suspect.later)
    }
  }

  (pass, profiles, floor) = (@plan.pass, @job.profiles, @job.floor)
  var kept: Size = 0
  for at in 0..suspects.size {
    invariant every left in at..suspects.size { suspects[left] == (old suspects)[left] }
    invariant every done in (old suspects)[..at] {
      if @wants(done.seeker, done.later) {
        any i in 0..kept {
          suspects[i].seeker == done.seeker and suspects[i].later == done.later
        }
      }
    }

    if at + 12 < suspects.size { profiles.later.prefetch(suspects[at + 12].later) }
    suspect = suspects[at]
    prove @is_suspect(suspect)
    (a, b) = (profiles.earlier[suspect.seeker], profiles.later[suspect.later])
    scored = Suspect { ..suspect, points: i8(suspect.points + pass.other_points(profiles, a, b)) }
    prove if scored.points >= floor { @is_scored(scored) }
    suspects[kept] = scored
    kept += Int(scored.points >= floor)
  }

  kept
}
