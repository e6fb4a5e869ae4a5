// Strengthens the pairs whose housemates also match.
//
// Two households are compared in full if any pair of their members is on the shortlist, so one
// clear match can recover a whole family whose entries have drifted.
import masks
import parallel
import cpu/simd512
import ./circles { Circles }
import ./county { County, is_born_since }
import ./decisions { Decisions }
import ./grouping { Groups }
import ./likeness { Ceilings }
import ./profile { Brief, Profiles, illegible }
import ./quick_score
import ./scan { Hit, Shortlist }
import ./score

const max_support = 40

// Housemates can only add to a score. One who was born, died or left adds nothing.
pub type Support = u8 where it <= max_support

pub type FamilyPoints = i16 where -256 <= it <= 256

// Two people who may be the same, by their positions in their censuses.
pub data Candidate {
  earlier: u32,
  later: u32,
  family_points: FamilyPoints,
  own_points: i8,
  support: Support = 0,
}

pub fn Candidate.pair_points(self) -> Int { Int(@own_points) + @family_points }
pub fn Candidate.points(self) -> Int { @pair_points() + @support }

// A shared surname, birthplace and household aren't enough for a link, or a second wife would be
// taken for the first.
pub fn Candidate.is_borne_out(self) -> Bool { @own_points > 0 }

// Returns the pairs that score enough for review, once their housemates are counted, and those that
// volunteers have confirmed.
pub fn candidates(
  county: County,
  take shortlist: Shortlist,
  decided: Decisions,
) -> List<Candidate> {
  Shortlist { hits, forenames, birthplaces: _ } = take shortlist
  (earlier, later) = parallel.both_complete(
    () => Circles(county.earlier, _ => true),
    () => Circles(county.later, person => not is_born_since(county.later.people[person])),
  )

  var leads = hits
  leads.push(decided.confirmed.map((a, b) => Hit { earlier: u32(a), later: u32(b), points: 0 }))

  leads.parallel_each((_, edit list) => to_circles(edit list, earlier, later))

  columns = Columns(later.groups.everyone(), county.profiles, forenames)
  comparison = Comparison { county, decided, earlier, later, columns, forenames }
  batch_count = earlier.groups.count().ceil_div(batch_size)
  batches = parallel.filled_by(batch_count, batch => comparison.compare_batch(batch, leads))
  batches.flatten()
}

// Each core takes this many earlier circles at a time.
const batch_size = 512

// Replaces the people in each lead with their circles, and sorts the leads into batches.
fn to_circles(edit leads: List<Hit>, earlier: Circles, later: Circles) {
  var kept: Size = 0
  for at in 0..leads.size {
    (some(a), some(b)) = (earlier.of(leads[at].earlier), later.of(leads[at].later)) else continue
    leads[kept] = Hit { earlier: u32(a), later: u32(b), points: 0 }
    kept += 1
  }

  leads.truncate(kept)
  leads.sort_by_int(lead => lead.earlier / batch_size)
}

const lanes = 16

// The members of the later circles, in order, with spare lanes at the end.
type Columns { forename_classes: List<u8>, years: List<u8>, sexes: List<u8> }

const unknown: u8 = 255

fn Columns.new(people: [u32], profiles: Profiles, forenames: Ceilings) -> Columns {
  blank = List.filled(people.size + lanes, u8(0))
  var columns = Columns { forename_classes: blank, years: blank, sexes: blank }
  for lane, position in people {
    person = profiles.later[position]
    columns.forename_classes[lane] = forenames.class_of[person.forename]
    columns.years[lane] = person.born else unknown
    columns.sexes[lane] = sex_code(person)
  }

  columns
}

inline fn sex_code(person: Brief) -> u8 {
  if person.sex is some(sex) { u8(Int(sex)) } else { unknown }
}

type Comparison {
  county: read County,
  decided: read Decisions,
  earlier: read Circles,
  later: read Circles,
  columns: read Columns,
  forenames: read Ceilings,
}

// A member of the earlier circle that's being compared.
type Member {
  position: u32,
  brief: Brief,
  confirmed_as: Size?,

  // With fewer points for forename, birth year and sex, a pair can't be a candidate or lend
  // support.
  least_own_points: i8,
}

// Lists that are reused from one pair of circles to the next.
type Scratch {
  members: List<Member> = [],
  pairs: List<Candidate> = [],
  confirmed: List<Candidate> = [],
  matches: List<Candidate> = [],
}

simd fn Comparison.compare_batch(self, batch: Size, leads: [List<Hit>]) -> List<Candidate> {
  simd512.enable()
  var ours = List<Hit>()
  for list in leads {
    start = list.partition_point(lead => lead.earlier / batch_size < batch)
    end = list.partition_point(lead => lead.earlier / batch_size <= batch)
    ours.extend(list[start..end])
  }

  by_circle = Groups(ours.size, batch_size, at => ours[at].earlier % batch_size)
  var found = List<Candidate>(), scratch = Scratch {}, partners = List<u32>()
  var is_partner = List.filled(@later.groups.count(), false)
  for offset in 0..batch_size {
    if by_circle.members(offset).is_empty() { continue }
    partners.clear()
    for at in by_circle.members(offset) {
      partner = ours[at].later
      if not is_partner[partner] { partners.push(partner) }
      is_partner[partner] = true
    }

    scratch.members.clear()
    for position in @earlier.groups.members(batch * batch_size + offset) {
      scratch.members.push(@member(position))
    }

    for partner in partners {
      @county.profiles.later.prefetch(@later.groups.members(partner)[0])
    }

    for partner in partners {
      is_partner[partner] = false
      @score_pairs(partner, edit scratch)
      add_candidates(@county, edit scratch, edit found)
    }
  }

  found
}

inline fn Comparison.member(self, position: u32) -> Member {
  profiles = @county.profiles
  brief = profiles.earlier[position]
  best_family_points = Int(profiles.surnames.measures[brief.surname].weight)
    + profiles.birthplaces.measures[brief.birthplace].weight
  Member {
    position,
    brief,
    confirmed_as: @decided.confirmed.later_of.get(position),
    least_own_points: i8(min(least_plausible, @county.review_points() - best_family_points)),
  }
}

// Lists the pairs between the members and one later circle that are confirmed or could matter.
inline fn Comparison.score_pairs(self, circle: Size, edit scratch: Scratch) {
  scratch.pairs.clear()
  scratch.confirmed.clear()
  (first, others) = (@later.groups.start(circle), @later.groups.members(circle))
  for member in scratch.members {
    if member.confirmed_as is some(later) {
      if @later.of(later) == circle {
        scratch.confirmed.push(unsupported(@county, member.position, later))
      }

      continue
    }

    var promising: u64 = 0
    for lane in 0..others.size by lanes {
      promising |= u64(@promising(member, first + lane)) <<% lane
    }

    promising &= (u64(1) << others.size) - 1
    while promising != 0 {
      later = others[masks.first_set_bit(promising)]
      promising = masks.clear_first_set_bit(promising)
      pair = unsupported(@county, member.position, later)
      if (is_plausible(pair) or pair.points() >= @county.review_points())
          and @decided.leave_open(member.position, later) {
        scratch.pairs.push(pair)
      }
    }
  }
}

// Returns a bit for each of the later people from `first` on whose own points could be enough.
inline fn Comparison.promising(self, member: Member, first: Size) -> u16 {
  by_class = @forenames.of_name[member.brief.forename]
  (year, sex) = (member.brief.born else unknown, sex_code(member.brief))
  classes = @columns.forename_classes[first..first + lanes]
  (years, sexes) = (@columns.years[first..first + lanes], @columns.sexes[first..first + lanes])
  var ceiling = [i8(0); lanes]
  for k in 0..lanes {
    by_gap = score.points_by_gap[min(max(year, years[k]) -% min(year, years[k]), 15)]
    by_sex: i8 = if sex == sexes[k] { score.same_sex } else { score.unlike_sex }
    ceiling[k] = by_class[Int(classes[k] & 63)]
      +% (if max(year, years[k]) == unknown { 0 } else { by_gap })
      +% (if max(sex, sexes[k]) == unknown { 0 } else { by_sex })
  }

  masks.bitmask_x16(k => ceiling[k] >= member.least_own_points)
}

const least_plausible = -6

// Returns false if a pair's own fields say that they're different people, whoever they live with.
fn is_plausible(pair: Candidate) -> Bool { pair.own_points >= least_plausible }

// A pair that a volunteer has confirmed vouches for its housemates at least as a typical match
// does.
const confirmed_own_points = 16

inline fn add_candidates(county: County, edit scratch: Scratch, edit found: List<Candidate>) {
  match_housemates(scratch.pairs, edit scratch.matches)
  for pair in scratch.confirmed {
    scratch.matches.push(Candidate {
      ..pair,
      own_points: max(pair.own_points, confirmed_own_points),
    })
  }

  most_support = scratch.matches.sum(housemate => Int(housemate.own_points) / 2)
  for pair in scratch.pairs {
    if pair.points() + most_support < county.review_points() { continue }
    support = if is_plausible(pair) {
      support_for(county.profiles, pair, scratch.matches)
    } else {
      0
    }

    if pair.points() + support >= county.review_points() {
      found.push(Candidate { ..pair, support })
    }
  }

  for pair in scratch.confirmed {
    found.push(Candidate { ..pair, support: support_for(county.profiles, pair, scratch.matches) })
  }
}

// Scores two people by their own entries alone.
pub inline fn unsupported(county: County, earlier: Size, later: Size) -> Candidate {
  profiles = county.profiles
  (a, b) = (profiles.earlier[earlier], profiles.later[later])
  Candidate {
    earlier: u32(earlier),
    later: u32(later),
    own_points: i8(quick_score.forename(profiles, a, b) + quick_score.vitals(a, b)),
    family_points: i16(
      quick_score.surname(profiles, a, b) + quick_score.birthplace(profiles, a, b)
    ),
  }
}

fn shares_a_person(a: Candidate, b: Candidate) -> Bool {
  (a.earlier == b.earlier) | (a.later == b.later)
}

// Pairs off the members of two circles who match well, best first, using nobody twice.
inline fn match_housemates(pairs: [Candidate], edit matches: List<Candidate>) {
  matches.clear()
  for pair in pairs {
    if (pair.own_points >= 6) & (pair.pair_points() >= 10) { matches.push(pair) }
  }

  if matches.size < 2 { return }
  matches.sort_by(pair => -pair.pair_points())
  var kept: Size = 0
  for at in 0..matches.size {
    pair = matches[at]
    if not matches[..kept].any(other => shares_a_person(pair, other)) {
      matches[kept] = pair
      kept += 1
    }
  }

  matches.truncate(kept)
}

// A housemate's surname and birthplace are mostly the pair's own over again, so only the rest of
// their score is new evidence. A relative lends half of that, and anyone else a quarter.
inline fn support_for(profiles: Profiles, pair: Candidate, matches: [Candidate]) -> Support {
  var support = 0
  for housemate in matches {
    if shares_a_person(pair, housemate) { continue }
    is_relative = are_related(profiles.earlier[pair.earlier], profiles.earlier[housemate.earlier])
      or are_related(profiles.later[pair.later], profiles.later[housemate.later])
    support += if is_relative { housemate.own_points / 2 } else { housemate.own_points / 4 }
  }

  Support(min(support, max_support))
}

// Housemates are related if they're both in the head's family, or share a surname as lodgers may.
inline fn are_related(a: Brief, b: Brief) -> Bool {
  (a.is_in_family & b.is_in_family) | ((a.surname != illegible) & (a.surname == b.surname))
}
