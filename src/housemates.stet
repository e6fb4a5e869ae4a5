// Strengthens the pairs whose housemates also match.
//
// Two households are compared in full if any pair of their members is on the shortlist, so one
// clear match can recover a whole family whose entries have drifted.
import masks
import parallel
import cpu/simd512
import ./brides { Brides }
import ./candidate { Candidate, Support, least_plausible, max_support }
import ./circles { Circles, max_circle_size }
import ./county { County }
import ./grouping { Groups }
import ./households { Households, best_of, left_after_best, paired_off }
import ./lead { Lead }
import ./likeness { Ceilings, Class }
import ./name_table { illegible }
import ./profile { Brief, Profiles, no_year, sexes }
import ./quick_score
import ./scan { Shortlist }
import ./score

part housemates/partners, housemates/listing, housemates/support

// Returns the pairs that come close to a link, once their housemates are counted, and those that
// volunteers have confirmed.
pub fn candidates(households: Households) -> List<Candidate> {
  claim every candidate in result { is_right(households, candidate) }
  claim has_all(households, result)

  county = households.county
  linkable = county.linkable()
  (shortlist, brides) = parallel.both_complete(
    () => scan.shortlist(county.profiles, county.shortlist_points(), linkable),
    () => Brides(county.profiles),
  )

  // So the scan's ceilings hold for everyone in a later circle.
  prove every b in households.later.groups.everyone() { linkable.has(b) } by {
    households.later.has_everyone(b)
  }

  Shortlist { hits, forenames, birthplaces } = take shortlist
  var leads = lead.from_hits(hits)
  leads.push(lead.from_links(households.decided.confirmed))
  leads.append(brides.leads(households, birthplaces))

  var found = compare(households, brides, leads, forenames)
  add_confirmed_children(households, brides, edit found)
  found
}

// Someone who seems to have been born since is in no circle, but a volunteer may still link them.
fn add_confirmed_children(households: Households, brides: Brides, edit found: List<Candidate>) {
  proved require brides.are_of(households.county.profiles)

  claim every each in old found { found.has(each) }
  claim every each in found { (old found).has(each) or is_right(households, each) }

  confirmed = households.decided.confirmed
  for later in 0..confirmed.earlier_of.bound() {
    earlier = confirmed.earlier_of.get(later) else continue
    if households.later.of(u32(later)) is none {
      pair = brides.with_marriage(households, unsupported(households.county, earlier, later))
      proof children_have_no_support(households, pair.earlier, pair.later)
      found.push(pair)
    }
  }
}

proof fn children_have_no_support(households: Households, a: u32, b: u32) {
  require households.later.number(b) < 0

  claim households.support(a, b) == 0

  spec ours = households.earlier.groups.members_of(households.earlier.number(a))
  nobody_is_a_witness(households, ours, ours.size)
}

proof fn nobody_is_a_witness(households: Households, ours: [u32], end: Int) {
  claim households.witnesses_up_to(ours, [], end).size == 0

  if end > 0 { nobody_is_a_witness(households, ours, end - 1) }
}

// No pair that deserves to be a candidate is missing.
pub spec fn has_all(households: Households, found: [Candidate]) -> Bool {
  every a: u32 {
    every b: u32 {
      if households.are_compared(a, b) and deserves(households, a, b) { has_pair(found, a, b) }
    }
  }
}

spec fn has_leads(households: Households, leads: [List<Lead>]) -> Bool {
  every a: u32 {
    every b: u32 {
      if households.later.number(b) >= 0 and households.is_lead(a, b) {
        lead.any_lists(leads, a, b)
      }
    }
  }
}

// Compares each two circles that a lead brings together.
fn compare(
  households: Households,
  brides: Brides,
  take leads: List<List<Lead>>,
  forenames: Ceilings,
) -> List<Candidate> {
  proved require households.is_bounded(:forename, forenames) and has_leads(households, leads)
  proved require brides.are_of(households.county.profiles)

  claim every candidate in result { is_right(households, candidate) }
  claim has_all(households, result)

  circle_count = households.earlier.groups.count()
  bits = BatchBits((circle_count / most_batches).bit_width())
  meetings = all_meetings(households, leads, bits)
  columns =
    Columns(households.later.groups.everyone(), households.county.profiles, forenames.class_of)
  comparison = Comparison { households, brides, columns, forenames }
  batch_count = batch_of(u32(circle_count), bits) + 1
  batches =
    parallel.filled_by(batch_count, batch => comparison.compare_batch(batch, bits, meetings))
  found = batches.flatten()
  prove every batch in batches {
    every candidate in batch { found.has(candidate) }
  }

  prove every a: u32 {
    every b: u32 {
      if households.are_compared(a, b) and deserves(households, a, b) { has_pair(found, a, b) }
    }
  } by {
    compared_circles_meet(households, old leads, meetings, bits, a, b)
    spec batch = batch_of(u32(households.earlier.number(a)), bits)
    prove batch < batch_count and has_pair(batches[batch], a, b)
  }

  found
}

// Some sorted list has the meeting of these two people's circles.
spec fn do_meet(
  households: Households,
  meetings: [List<Meeting>],
  bits: BatchBits,
  a: u32,
  b: u32,
) -> Bool {
  any list in meetings {
    are_in_batches(list, bits)
      and has_meeting(list, households.earlier.number(a), households.later.number(b))
  }
}

proof fn compared_circles_meet(
  households: Households,
  leads: [List<Lead>],
  meetings: [List<Meeting>],
  bits: BatchBits,
  a: u32,
  b: u32,
) {
  require has_leads(households, leads), households.are_compared(a, b), meetings.size == leads.size
  require every at, list in leads { are_meetings_of(households, meetings[at], list, bits) }

  claim do_meet(households, meetings, bits, a, b)
  claim 0 <= households.earlier.number(a) < households.earlier.groups.count()

  households.earlier.has_its_members(u32(households.earlier.number(a)), a)
  prove any list in leads {
    any lead in list {
      households.earlier.number(lead.earlier) == households.earlier.number(a)
        and households.later.number(lead.later) == households.later.number(b)
    }
  }
}

// Each stage is a short loop of its own, so that the processor can wait for many people at once.
simd fn Comparison.compare_batch(
  self,
  batch: Size,
  bits: BatchBits,
  meetings: [List<Meeting>],
) -> List<Candidate> {
  claim every candidate in result { is_right(@households, candidate) }
  claim every a: u32 {
    every b: u32 {
      if do_meet(@households, meetings, bits, a, b)
          and batch_of(u32(@households.earlier.number(a)), bits) == batch
          and deserves(@households, a, b) {
        has_pair(result, a, b)
      }
    }
  }

  simd512.enable()
  partners = partners_in(batch, bits, meetings, @households.later)
  var listed = @list_pairs(partners)
  listed.score(@households, @brides, partners)
  listed.candidates(@households, partners)
}

// The pairs of several partners, and where each one's start. The last start is the end.
type Listed { pairs: List<Candidate> = [], starts: List<u32> = [0] }

spec fn Listed.has_piece(self, households: Households, at: Int, partner: Partner) -> Bool {
  0 <= at < @starts.size - 1
    and @starts[at] <= @starts[at + 1] <= @pairs.size
    and is_listing(households, @pairs[@starts[at]..@starts[at + 1]], partner)
}

spec fn Listed.is_of(self, households: Households, partners: [Partner]) -> Bool {
  every at, partner in partners { @has_piece(households, at, partner) }
}

inline fn Comparison.list_pairs(self, partners: [Partner]) -> Listed {
  proved require every partner in partners { partner.is_placed(@households.later) }
  claim result.is_of(@households, partners)

  var listed = Listed {}, members = List<Member>()
  for at, partner in partners {
    invariant listed.starts.size == at + 1 and listed.starts[at] == listed.pairs.size
    invariant if at > 0 { @are_members(members, partners[at - 1].earlier) }

    if at + 8 < partners.size { @columns.prefetch(partners[at + 8].first, @households.later) }
    if at == 0 or partner.earlier != partners[at - 1].earlier {
      @gather(partner.earlier, edit members)
    }

    @add_promising_pairs(members, partner, edit listed.pairs)
    listed.starts.push(u32(listed.pairs.size))
  }

  listed
}

inline fn Listed.score(edit self, households: Households, brides: Brides, partners: [Partner]) {
  proved require @is_of(households, partners) and brides.are_of(households.county.profiles)
  claim @is_of(households, partners) and are_scored(households, @pairs)

  county = households.county
  for at in 0..@pairs.size {
    // The pairs are scored in place, so those from `at` on are still as they were listed.
    invariant every i, pair in old @pairs {
      @pairs[i] == if i < at { households.pair(pair.earlier, pair.later) } else { pair }
    }

    if at + 16 < @pairs.size { county.profiles.later.prefetch(@pairs[at + 16].later) }
    scored = unsupported(county, @pairs[at].earlier, @pairs[at].later)
    @pairs[at] = brides.with_marriage(households, scored)
  }

  prove every at, partner in partners { @has_piece(households, at, partner) } by {
    spec start = @starts[at]
    spec end = @starts[at + 1]
    scores_leave_a_listing(households, (old @pairs)[start..end], @pairs[start..end], partner)
  }
}

proof fn scores_leave_a_listing(
  households: Households,
  before: [Candidate],
  after: [Candidate],
  partner: Partner,
) {
  require is_listing(households, before, partner), after.size == before.size
  require every at, pair in before {
    after[at].earlier == pair.earlier and after[at].later == pair.later
  }

  claim is_listing(households, after, partner)

  same_people_are_the_same_witnesses(households, before, after)
}

proof fn same_people_are_the_same_witnesses(
  households: Households,
  before: [Candidate],
  after: [Candidate],
) {
  require after.size == before.size
  require every at, pair in before {
    after[at].earlier == pair.earlier and after[at].later == pair.later
  }

  claim witnesses_in(households, after) == witnesses_in(households, before)

  if before.size > 0 {
    same_people_are_the_same_witnesses(
      households,
      before[..before.size - 1],
      after[..after.size - 1],
    )
  }
}

spec fn Partner.is_done(self, households: Households, found: [Candidate]) -> Bool {
  every a: u32 {
    every b: u32 {
      if @has(households, a, b) and deserves(households, a, b) { has_pair(found, a, b) }
    }
  }
}

inline fn Listed.candidates(self, households: Households, partners: [Partner]) -> List<Candidate> {
  proved require @is_of(households, partners) and are_scored(households, @pairs)

  claim every candidate in result { is_right(households, candidate) }
  claim every partner in partners { partner.is_done(households, result) }

  var found = List<Candidate>(), scratch = Scratch {}
  for at, partner in partners {
    invariant every done in partners[..at] { done.is_done(households, found) }

    scored = @pairs[@starts[at]..@starts[at + 1]]
    prove is_listing(households, scored, partner) and are_scored(households, scored)

    add_candidates(households, scored, (partner.earlier, partner.later), edit scratch, edit found)
  }

  found
}

// Scores two people by their own entries alone.
pub inline fn unsupported(county: County, earlier: Size, later: Size) -> Candidate {
  claim result.earlier == earlier and result.later == later and result.support == 0
  claim result.from_marriage == 0 and result.marriage == 0
  claim has_plain_score(result, county.profiles)

  profiles = county.profiles
  (a, b) = (profiles.earlier[earlier], profiles.later[later])
  Candidate {
    earlier: u32(earlier),
    later: u32(later),
    own_points: i8(quick_score.forename(profiles, a, b) + quick_score.vitals(a, b)),
    family_points: i16(
      quick_score.surname(profiles, a, b) + quick_score.birthplace(profiles, a, b)
    ),
  }
}

// Apart from its support, a pair has exactly the points that the plain version gives it.
pub spec fn has_plain_score(pair: Candidate, profiles: Profiles) -> Bool {
  a = profiles.earlier.get(pair.earlier) else return false
  b = profiles.later.get(pair.later) else return false
  pair.own_points == score.of_own_fields(profiles, a, b)
    and pair.family_points == score.of_family_fields(profiles, a, b)
}

// A pair in two circles that are compared is a candidate if it's confirmed, or is open and within 6
// points of a link.
pub spec fn deserves(households: Households, a: u32, b: u32) -> Bool {
  households.is_confirmed(a, b)
    or (households.is_open(a, b) and households.points(a, b) >= households.county.link_points - 6)
}

// The candidate deserves to be one, and has exactly the plain score, marriage and support.
pub spec fn is_right(households: Households, candidate: Candidate) -> Bool {
  opaque

  (a, b) = (candidate.earlier, candidate.later)
  deserves(households, a, b)
    and has_plain_score(candidate, households.county.profiles)
    and candidate == Candidate { ..households.pair(a, b), support: u8(households.support(a, b)) }
}

pub spec fn has_pair(pairs: [Candidate], a: u32, b: u32) -> Bool {
  any pair in pairs { pair.earlier == a and pair.later == b }
}
