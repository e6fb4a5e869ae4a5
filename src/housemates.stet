// Strengthens the pairs whose housemates also match.
//
// Two households are compared in full if any pair of their members is on the shortlist, so one
// clear match can recover a whole family whose entries have drifted.
import masks
import parallel
import cpu/simd512
import ./circles { Circles }
import ./county { County }
import ./decisions { Decisions }
import ./grouping { Groups }
import ./households { Households, best_of, left_after_best, paired_off }
import ./likeness { Ceilings }
import ./profile { Brief, Profiles, illegible, no_year, sexes }
import ./quick_score
import ./scan { Hit, Shortlist }
import ./score

part housemates/support

const max_support = 40

// Housemates can only add to a score. One who was born, died or left adds nothing.
pub type Support = u8 where it <= max_support

pub type FamilyPoints = i16 where -256 <= it <= 256

// Two people who may be the same, by their positions in their censuses.
pub data Candidate {
  earlier: u32,
  later: u32,
  family_points: FamilyPoints,
  own_points: i8,
  support: Support = 0,
}

pub fn Candidate.pair_points(self) -> Int { Int(@own_points) + @family_points }
pub fn Candidate.points(self) -> Int { @pair_points() + @support }

// A shared surname, birthplace and household aren't enough for a link, or a second wife would be
// taken for the first.
pub fn Candidate.is_borne_out(self) -> Bool { @own_points > 0 }

// Returns the pairs that score enough for review, once their housemates are counted, and those that
// volunteers have confirmed.
pub fn candidates(households: Households, take shortlist: Shortlist) -> List<Candidate> {
  Shortlist { hits, forenames } = take shortlist
  (county, decided) = (households.county, households.decided)
  (earlier, later) = (households.earlier, households.later)
  batch_bits = (earlier.groups.count() / most_batches).bit_width()
  var leads = hits
  leads.push(decided.confirmed.map((a, b) => Hit { earlier: u32(a), later: u32(b), points: 0 }))

  leads.parallel_each((_, edit list) => to_circles(edit list, earlier, later, batch_bits))

  columns = Columns(later.groups.everyone(), county.profiles, forenames)
  comparison = Comparison {
    households,
    county,
    decided,
    earlier,
    later,
    columns,
    forenames,
    batch_bits,
  }

  batch_count = earlier.groups.count().ceil_div(1 << batch_bits)
  batches = parallel.filled_by(batch_count, batch => comparison.compare_batch(batch, leads))
  batches.flatten()
}

// Each core takes a batch of earlier circles at a time, and there are at most about this many. A
// batch's size is a power of two.
const most_batches = 64

// Replaces the people in each lead with their circles, and sorts the leads into batches.
fn to_circles(edit leads: List<Hit>, earlier: Circles, later: Circles, batch_bits: Int) {
  var kept: Size = 0
  for at in 0..leads.size {
    (some(a), some(b)) = (earlier.of(leads[at].earlier), later.of(leads[at].later)) else continue
    leads[kept] = Hit { earlier: u32(a), later: u32(b), points: 0 }
    kept += 1
  }

  leads.truncate(kept)
  leads.sort_by_int(lead => lead.earlier >> batch_bits)
}

const lanes = 16

// The members of the later circles, in order, with spare lanes at the end.
type Columns { forename_classes: List<u8>, years: List<u8>, vitals: List<u8> }

fn Columns.new(people: [u32], profiles: Profiles, forenames: Ceilings) -> Columns {
  blank = List.filled(people.size + lanes, u8(0))
  var columns = Columns { forename_classes: blank, years: blank, vitals: blank }
  for lane, position in people {
    person = profiles.later[position]
    columns.forename_classes[lane] = forenames.class_of[person.forename]
    columns.years[lane] = person.year
    columns.vitals[lane] = vitals_code(person)
  }

  columns
}

inline fn Columns.prefetch(self, first: Size, later: Circles) {
  @forename_classes.prefetch(first)
  @years.prefetch(first)
  @vitals.prefetch(first)
  later.groups.everyone().prefetch(first)
}

// Someone's sex, and whether their age is legible.
inline fn vitals_code(person: Brief) -> u8 { 2 * person.sex + u8(Int(person.year != no_year)) }

// The points for sex, by the earlier and the later code. As in the scan, they make up for the gap
// that an illegible birth year is taken to have.
const points_by_vitals = List.filled_by(6, ours => {
  var row = [i8(0); lanes]
  for theirs in 0..6 {
    refund = if ours % 2 > theirs % 2 { -score.points_by_gap[15] } else { 0 }
    row[theirs] = i8(score.sex_points(sexes[ours / 2], sexes[theirs / 2]) + refund)
  }

  row
})

type Comparison {
  households: read Households,
  county: read County,
  decided: read Decisions,
  earlier: read Circles,
  later: read Circles,
  columns: read Columns,
  forenames: read Ceilings,
  batch_bits: Int,
}

// A member of the earlier circle that's being compared.
type Member {
  by_class: likeness.Row,  // the most that a forename could score
  by_gap: [i8; lanes],
  by_vitals: [i8; lanes],
  position: u32,
  year: u8,
  confirmed_as: Size?,

  // With fewer points for forename, birth year and sex, a pair can't be a candidate or lend
  // support.
  least_own_points: i8,
}

// A later circle that's compared with the earlier one at `offset` in a batch. Its members are
// `size` lanes from `first`.
data Partner { offset: u32, circle: u32, first: u32 = 0, size: u32 = 0 }

// Returns each two circles of a batch that a lead brings together, once and in order of the
// earlier.
fn Comparison.partners(self, batch: Size, leads: [List<Hit>]) -> List<Partner> {
  (first_circle, batch_size) = (batch << @batch_bits, 1 << @batch_bits)
  var ours = List<Hit>()
  for list in leads {
    start = list.partition_point(lead => lead.earlier < first_circle)
    for lead in list[start..] {
      if lead.earlier >= first_circle + batch_size { break }
      ours.push(lead)
    }
  }

  by_circle = Groups(ours.size, batch_size, at => ours[at].earlier - first_circle)
  var partners = List<Partner>(), is_partner = List.filled(@later.groups.count(), false)
  for offset in 0..batch_size {
    first = partners.size
    for at in by_circle.members(offset) {
      circle = ours[at].later
      if not is_partner[circle] { partners.push(Partner { offset: u32(offset), circle }) }
      is_partner[circle] = true
    }

    for partner in partners[first..] { is_partner[partner.circle] = false }
  }

  for edit partner in partners {
    partner.first = u32(@later.groups.start(partner.circle))
    partner.size = u32(@later.groups.members(partner.circle).size)
  }

  partners
}

// Each stage is a short loop of its own, so that the processor can wait for many people at once.
simd fn Comparison.compare_batch(self, batch: Size, leads: [List<Hit>]) -> List<Candidate> {
  simd512.enable()
  partners = @partners(batch, leads)
  var pairs = List<Candidate>(), ends = List<u32>(), members = List<Member>()
  for at, partner in partners {
    if at + 8 < partners.size { @columns.prefetch(partners[at + 8].first, @later) }
    if at == 0 or partner.offset != partners[at - 1].offset {
      members.clear()
      for position in @earlier.groups.members((batch << @batch_bits) + partner.offset) {
        members.push(@member(position))
      }
    }

    @add_promising_pairs(members, partner, edit pairs)
    ends.push(u32(pairs.size))
  }

  profiles = @county.profiles
  for at in 0..pairs.size {
    if at + 16 < pairs.size { profiles.later.prefetch(pairs[at + 16].later) }
    pairs[at] = unsupported(@county, pairs[at].earlier, pairs[at].later)
  }

  var found = List<Candidate>(), scratch = Scratch {}, start: Size = 0
  for at, end in ends {
    circles = (u32(batch << @batch_bits) + partners[at].offset, partners[at].circle)
    add_candidates(@households, pairs[start..end], circles, edit scratch, edit found)
    start = end
  }

  found
}

inline fn Comparison.member(self, position: u32) -> Member {
  profiles = @county.profiles
  brief = profiles.earlier[position]
  best_family_points = Int(profiles.surnames.measures[brief.surname].weight)
    + profiles.birthplaces.measures[brief.birthplace].weight
  by_gap = if brief.year == no_year { [i8(0); lanes] } else { score.points_by_gap }
  Member {
    by_class: @forenames.of_name[brief.forename],
    by_gap,
    by_vitals: points_by_vitals[vitals_code(brief)],
    position,
    year: brief.year,
    confirmed_as: @decided.confirmed.later_of.get(position),
    least_own_points: i8(min(least_plausible, @county.review_points() - best_family_points)),
  }
}

// Lists the pairs in two circles that are confirmed or could matter, with no scores yet.
inline fn Comparison.add_promising_pairs(
  self,
  members: [Member],
  partner: Partner,
  edit pairs: List<Candidate>,
) {
  others = @later.groups.everyone()[partner.first..partner.first + partner.size]
  for member in members {
    var promising = u64(@promising(member, partner.first))
    if others.size > lanes {
      for lane in lanes..others.size by lanes {
        promising |= u64(@promising(member, partner.first + lane)) << lane
      }
    }

    if member.confirmed_as is some(later) {
      promising = if others.find(u32(later)) is some(lane) { u64(1) << lane } else { 0 }
    }

    promising &= (u64(1) << others.size) - 1
    while promising != 0 {
      later = others[masks.first_set_bit(promising)]
      pairs.push(Candidate { earlier: member.position, later, own_points: 0, family_points: 0 })
      promising = masks.clear_first_set_bit(promising)
    }
  }
}

// Returns a bit for each of the later people from `first` on whose own points could be enough. The
// sum wraps only so that it needs no guards, since a ceiling is between -58 and 38.
inline fn Comparison.promising(self, member: Member, first: Size) -> u16 {
  classes = @columns.forename_classes[first..first + lanes]
  (years, vitals) = (@columns.years[first..first + lanes], @columns.vitals[first..first + lanes])
  var ceiling = [i8(0); lanes]
  for k in 0..lanes {
    gap = min(max(member.year, years[k]) -% min(member.year, years[k]), 15)
    ceiling[k] = member.by_class[Int(classes[k] & 63)]
      +% member.by_gap[gap]
      +% member.by_vitals[Int(vitals[k] & 15)]
  }

  masks.bitmask_x16(k => ceiling[k] >= member.least_own_points)
}

// Scores two people by their own entries alone.
pub inline fn unsupported(county: County, earlier: Size, later: Size) -> Candidate {
  claim result.earlier == earlier and result.later == later and result.support == 0
  claim has_plain_score(result, county.profiles)

  profiles = county.profiles
  (a, b) = (profiles.earlier[earlier], profiles.later[later])
  Candidate {
    earlier: u32(earlier),
    later: u32(later),
    own_points: i8(quick_score.forename(profiles, a, b) + quick_score.vitals(a, b)),
    family_points: i16(
      quick_score.surname(profiles, a, b) + quick_score.birthplace(profiles, a, b)
    ),
  }
}

// Apart from its support, a pair has exactly the points that the plain version gives it.
pub spec fn has_plain_score(pair: Candidate, profiles: Profiles) -> Bool {
  a = profiles.earlier.get(pair.earlier) else return false
  b = profiles.later.get(pair.later) else return false
  pair.own_points == score.of_own_fields(profiles, a, b)
    and pair.family_points == score.of_family_fields(profiles, a, b)
}

// A pair in two circles that are compared is a candidate if it's confirmed, or is open and within 6
// points of a link.
pub spec fn deserves(households: Households, a: u32, b: u32) -> Bool {
  households.is_confirmed(a, b)
    or (households.is_open(a, b) and households.points(a, b) >= households.county.link_points - 6)
}

// The candidate deserves to be one, and has exactly the plain score and support.
pub spec fn is_right(households: Households, candidate: Candidate) -> Bool {
  opaque

  (a, b) = (candidate.earlier, candidate.later)
  deserves(households, a, b)
    and candidate == Candidate { ..households.pair(a, b), support: u8(households.support(a, b)) }
}

pub spec fn has_pair(pairs: [Candidate], a: u32, b: u32) -> Bool {
  any pair in pairs { pair.earlier == a and pair.later == b }
}
