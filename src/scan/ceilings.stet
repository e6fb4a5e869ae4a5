// The most that the rest of a pair's fields could score, and why no wanted pair is passed over.
part of scan

const no_points: Row = [0; lanes]

inline fn Job.classes(self, pass: Pass) -> [Class] {
  if pass == :forename { @forename_classes } else { @birthplace_classes }
}

// The row has a ceiling for `name` against each later person's.
spec fn Job.is_row(self, pass: Pass, name: NameNumber, row: Row) -> Bool {
  opaque

  every position in @later {
    other = @later_name(pass, position)
    position < @profiles.later.size
      and is_ceiling(row, @classes(pass), other, pass.name_points(@profiles, name, other))
  }
}

spec fn Job.are_rows(self, pass: Pass, names: [NameNumber], rows: [Row]) -> Bool {
  rows.size == names.size and every at, name in names { @is_row(pass, name, rows[at]) }
}

// `rows` is by name, and has one for each earlier person's.
spec fn Job.are_ceilings(self, pass: Pass, rows: [Row]) -> Bool {
  opaque

  every person in @profiles.earlier {
    name = pass.name_of(person)
    name < rows.size and @is_row(pass, name, rows[name])
  }
}

// The passes before this one have found their ceilings.
spec fn Job.is_ready(self, pass: Pass, forenames: [Row], birthplaces: [Row]) -> Bool {
  (pass == :forename or @are_ceilings(:forename, forenames))
    and (pass != :surname or @are_ceilings(:birthplace, birthplaces))
}

proof fn forenames_are_bounded(job: Job, ceilings: Ceilings) {
  require job.are_ceilings(:forename, ceilings.of_name), ceilings.class_of == job.forename_classes

  claim is_bounded(:forename, ceilings, job.profiles, job.later)
}

proof fn birthplaces_are_bounded(job: Job, ceilings: Ceilings) {
  require job.are_ceilings(:birthplace, ceilings.of_name),
    ceilings.class_of == job.birthplace_classes

  claim is_bounded(:birthplace, ceilings, job.profiles, job.later)
}

// Each later person is in the plan.
proof fn is_planned(scan: Scan, position: u32) {
  require scan.job.later.has(position)

  spec pass = scan.plan.pass
  spec name = scan.job.later_name(pass, position)
  claim scan.job.knows(position)
  claim any section in scan.plan.sections { section.lists(scan.plan.columns, name, position) }
  claim if pass.compares(name) { scan.plan.later_names.has(name) }
}

fn Scan.tile_ceilings(self, tile: [NameNumber], likenesses: [List<Likeness>]) -> List<Row> {
  proved require @plan.pass != :surname and likenesses.size == tile.size
  proved require every lane, name in tile { @are_alike(name, likenesses[lane]) }

  claim @job.are_rows(@plan.pass, tile, result)

  pass = @plan.pass
  rows = likenesses.map(alike => best_by_class(alike, @job.classes(pass), pass.unlike))
  prove every lane, name in tile { @job.is_row(pass, name, rows[lane]) } by {
    best_is_a_ceiling(self, name, likenesses[lane], rows[lane])
  }

  rows
}

spec fn is_best_by_class(row: Row, alike: [Likeness], class_of: [Class], unlike: i8) -> Bool {
  row[0] >= 0
    and (every each in alike {
      each.name < class_of.size and each.points <= row[class_of[each.name]]
    })
    and every class in 0..lanes {
      row[class] >= min(unlike, 0)
        and (row[class] <= max(unlike, 0) or any each in alike { each.points == row[class] })
    }
}

fn best_by_class(alike: [Likeness], class_of: [Class], unlike: i8) -> Row {
  claim is_best_by_class(result, alike, class_of, unlike)

  var row: Row = [unlike; lanes]
  row[0] = 0
  for each in alike {
    class = class_of[each.name]
    row[class] = max(row[class], each.points)
  }

  row
}

proof fn best_is_a_ceiling(scan: Scan, name: NameNumber, alike: [Likeness], row: Row) {
  spec pass = scan.plan.pass
  spec job = scan.job

  require pass != :surname, scan.are_alike(name, alike)
  require is_best_by_class(row, alike, job.classes(pass), pass.unlike)

  claim job.is_row(pass, name, row)

  prove every position in job.later {
    other = job.later_name(pass, position)
    position < job.profiles.later.size
      and is_ceiling(row, job.classes(pass), other, pass.name_points(job.profiles, name, other))
  } by {
    is_planned(scan, position)
  }
}

// Puts the tiles' ceilings in order of their names.
fn Scan.all_ceilings(self, tiles: [List<NameNumber>], results: [TileResult]) -> List<Row> {
  spec pass = @plan.pass
  proved require pass != :surname and are_tiles_of(tiles, @plan.earlier_names)
  proved require results.size == tiles.size
  proved require every at, tile in tiles { @job.are_rows(pass, tile, results[at].ceilings) }

  claim @job.are_ceilings(pass, result)

  var rows = List.filled(@plan.pass.names(@job.profiles).count(), no_points)
  proof illegible_needs_no_points(self)
  for at, tile in tiles {
    invariant rows.size > 0 and @job.is_row(pass, illegible, rows[illegible])
    invariant every done in tiles[..at] {
      every name in done { name < rows.size and @job.is_row(pass, name, rows[name]) }
    }

    for lane, name in tile {
      invariant rows.size > 0 and @job.is_row(pass, illegible, rows[illegible])

      invariant every each in tile[..lane] {
        each < rows.size and @job.is_row(pass, each, rows[each])
      }

      rows[name] = results[at].ceilings[lane]
    }
  }

  prove every name in @plan.earlier_names {
    name < rows.size and @job.is_row(pass, name, rows[name])
  }

  rows
}

proof fn illegible_needs_no_points(scan: Scan) {
  require scan.plan.pass != :surname

  claim scan.job.is_row(scan.plan.pass, illegible, no_points)

  prove every position in scan.job.later { scan.job.knows(position) }
}

// An earlier person, and the most that the names which aren't this pass's could score.
data Seeker { position: u32, brief: Brief, traits: TraitsCode, best_names: u8 }

inline fn best_names(pass: Pass, profiles: Profiles, brief: Brief) -> u8 {
  forename = if pass == :forename { 0 } else { profiles.forenames.measures[brief.forename].weight }
  birthplace = if pass == :surname {
    profiles.birthplaces.measures[brief.birthplace].weight
  } else {
    0
  }

  forename + birthplace
}

spec fn Scan.is_seeker(self, seeker: Seeker) -> Bool {
  opaque

  profiles = @job.profiles
  seeker.position < profiles.earlier.size
    and seeker.brief == profiles.earlier[seeker.position]
    and seeker.traits == traits_code(seeker.brief)
    and seeker.best_names == best_names(@plan.pass, profiles, seeker.brief)
}

inline fn Scan.seeker(self, position: u32) -> Seeker {
  claim result.position == position and @is_seeker(result)

  brief = @job.profiles.earlier[position]
  Seeker {
    position,
    brief,
    traits: traits_code(brief),
    best_names: best_names(@plan.pass, @job.profiles, brief),
  }
}

// With fewer points than this for the pass's name, nobody in the section could reach the floor.
inline fn Scan.needed(self, section: Section, seeker: Seeker) -> Int {
  Int(@job.floor) - section.best_points[seeker.traits] - seeker.best_names
}

spec fn Scan.name_points(self, a: u32, b: u32) -> Int {
  pass = @plan.pass
  pass.name_points(@job.profiles, @job.earlier_name(pass, a), @job.later_name(pass, b))
}

spec fn Scan.turns_up(self, a: u32, b: u32) -> Bool {
  pass = @plan.pass
  pass.turns_up(@job.profiles, @job.earlier_name(pass, a), @job.later_name(pass, b))
}

proof fn wanted_pairs_turn_up(scan: Scan, a: u32, b: u32) {
  require scan.wants(a, b)

  spec profiles = scan.job.profiles
  claim a < profiles.earlier.size and b < profiles.later.size and scan.job.later.has(b)
  claim scan.turns_up(a, b) and scan.name_points(a, b) >= scan.least()

  score_in_its_pass(scan.plan.pass, profiles, profiles.earlier[a], profiles.later[b])
}

proof fn wanted_pairs_have_what_is_needed(
  scan: Scan,
  seeker: Seeker,
  section: Section,
  entry: Entry,
) {
  require scan.is_seeker(seeker), scan.wants(seeker.position, entry.person)
  require scan.job.describes(entry), scan.plan.pass.allows(section.best_points, entry.traits)

  claim scan.name_points(seeker.position, entry.person) >= scan.needed(section, seeker)

  spec profiles = scan.job.profiles
  spec b = profiles.later[entry.person]

  // The rest of the score is its years, its traits and names that can't beat their own weights.
  score_in_its_pass(scan.plan.pass, profiles, seeker.brief, b)
  prove score.of_years(seeker.brief.year, b.year) <= score.points_by_gap[0]
}

spec fn Scan.is_sieve(self, sieve: Sieve, person: Brief) -> Bool {
  opaque

  pass = @plan.pass
  sieve.year == person.year
    and sieve.by_gap == (if person.year == no_year { no_points } else { gap_row })
    and is_trait_row(sieve.by_traits, pass, traits_code(person))
    and (if pass == :forename {
      sieve.by_forename == no_points
    } else {
      @job.is_row(:forename, person.forename, sieve.by_forename)
    })
    and (if pass == :surname {
      @job.is_row(:birthplace, person.birthplace, sieve.by_birthplace)
    } else {
      sieve.by_birthplace == no_points
    })
}

inline fn Scan.sieve(self, seeker: Seeker) -> Sieve {
  proved require @is_seeker(seeker)
  claim @is_sieve(result, seeker.brief)

  (pass, person) = (@plan.pass, seeker.brief)
  prove @job.profiles.earlier.has(person)
  Sieve {
    by_forename: if pass == :forename { no_points } else { @forenames[person.forename] },
    by_birthplace: if pass == :surname { @birthplaces[person.birthplace] } else { no_points },
    by_traits: trait_rows.by_pass[Int(pass)][seeker.traits],
    by_gap: if person.year == no_year { no_points } else { gap_row },
    year: person.year,
  }
}

// A ceiling doesn't wrap, and is never below the pair's score.
proof fn wanted_pairs_pass_the_sieve(scan: Scan, seeker: Seeker, sieve: Sieve, waiting: Waiting) {
  spec entry = waiting.entry

  require scan.is_seeker(seeker), scan.is_sieve(sieve, seeker.brief)
  require scan.wants(seeker.position, entry.person), scan.job.describes(entry)
  require waiting.points == scan.name_points(seeker.position, entry.person)

  claim sieve.ceiling_of(waiting) >= scan.job.floor

  spec pass = scan.plan.pass
  spec profiles = scan.job.profiles
  spec a = seeker.brief
  spec b = profiles.later[entry.person]
  score_in_its_pass(pass, profiles, a, b)

  spec gap = min(max(a.year, b.year) - min(a.year, b.year), widest_gap)
  spec refund = year_refund(traits_code(a), traits_code(b))
  prove sieve.by_gap[gap] + refund == score.of_years(a.year, b.year) by { years_add_up(a, b) }
  prove sieve.by_traits[entry.traits] == pass.code_points(traits_code(a), traits_code(b)) + refund

  spec forename = sieve.by_forename[entry.forename]
  prove (if pass == :forename { 0 } else { score.of_forenames(profiles, a, b) }) <= forename <= 28

  // Each part is at least the pair's own, and together they fit in a byte.
  prove scan.job.floor
    <= waiting.points
      + sieve.by_gap[gap]
      + sieve.by_traits[entry.traits]
      + forename
      + sieve.by_birthplace[entry.birthplace]
    <= 127
}

proof fn years_add_up(a: Brief, b: Brief) {
  spec gap = min(max(a.year, b.year) - min(a.year, b.year), widest_gap)
  claim (if a.year == no_year { 0 } else { gap_row[gap] })
      + year_refund(traits_code(a), traits_code(b))
    == score.of_years(a.year, b.year)
}
