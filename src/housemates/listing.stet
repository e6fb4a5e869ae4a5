// Lists the pairs in two circles that could matter, by vector code.
part of housemates

const lanes = 16

// The members of the later circles, in order, with spare lanes at the end.
type Columns { forename_classes: List<u8>, years: List<u8>, vitals: List<u8> }

spec fn Columns.has_at(
  self,
  lane: Int,
  position: u32,
  profiles: Profiles,
  class_of: [Class],
) -> Bool {
  person = profiles.later.get(position) else return false
  person.forename < class_of.size
    and @forename_classes.get(lane) == class_of[person.forename]
    and @years.get(lane) == person.year
    and @vitals.get(lane) == vitals_code(person)
}

spec fn Columns.are_of(self, people: [u32], profiles: Profiles, class_of: [Class]) -> Bool {
  opaque

  every lane, position in people { @has_at(lane, position, profiles, class_of) }
}

fn Columns.new(people: [u32], profiles: Profiles, class_of: [Class]) -> Columns {
  claim result.are_of(people, profiles, class_of)

  blank = List.filled(people.size + lanes, u8(0))
  var columns = Columns { forename_classes: blank, years: blank, vitals: blank }
  for lane, position in people {
    person = profiles.later[position]
    columns.forename_classes[lane] = class_of[person.forename]
    columns.years[lane] = person.year
    columns.vitals[lane] = vitals_code(person)
  }

  columns
}

inline fn Columns.prefetch(self, first: Size, later: Circles) {
  @forename_classes.prefetch(first)
  @years.prefetch(first)
  @vitals.prefetch(first)
  later.groups.everyone().prefetch(first)
}

// Someone's sex, and whether their age is legible.
inline fn vitals_code(person: Brief) -> u8 { 2 * person.sex + u8(Int(person.year != no_year)) }

// The points for sex, by the earlier and the later code. As in the scan, they make up for the gap
// that an illegible birth year is taken to have.
const points_by_vitals = List.filled_by(6, ours => {
  var row = [i8(0); lanes]
  for theirs in 0..6 {
    refund = if ours % 2 > theirs % 2 { -score.points_by_gap[15] } else { 0 }
    row[theirs] = i8(score.sex_points(sexes[ours / 2], sexes[theirs / 2]) + refund)
  }

  row
})

type Comparison {
  households: read Households,
  brides: read Brides,
  columns: read Columns,
  forenames: read Ceilings,
}
  claim @households.is_bounded(:forename, @forenames)
    and @brides.are_of(@households.county.profiles)
  claim @columns.are_of(
    @households.later.groups.everyone(),
    @households.county.profiles,
    @forenames.class_of,
  )

// A member of the earlier circle that's being compared.
type Member {
  by_class: likeness.Row,  // the most that a forename could score
  by_gap: [i8; lanes],
  by_vitals: [i8; lanes],
  position: u32,
  year: u8,
  confirmed_as: Size?,

  // With fewer points for forename, birth year and sex, a pair can't be a candidate or lend
  // support.
  points_to_matter: i8,
}

// The sum wraps only so that it needs no guards.
inline fn Member.ceiling(self, class: u8, year: u8, vitals: u8) -> i8 {
  gap = min(max(@year, year) -% min(@year, year), 15)
  @by_class[Int(class & 63)] +% @by_gap[gap] +% @by_vitals[Int(vitals & 15)]
}

spec fn Comparison.is_member(self, member: Member) -> Bool {
  opaque

  county = @households.county
  brief = county.profiles.earlier.get(member.position) else return false
  @forenames.of_name.get(brief.forename) == member.by_class
    and member.by_gap == (if brief.year == no_year { [i8(0); lanes] } else { score.points_by_gap })
    and member.by_vitals == points_by_vitals[vitals_code(brief)]
    and member.year == brief.year
    and member.confirmed_as == @households.decided.confirmed.later_of.get(member.position)
    and member.points_to_matter <= -6
    and member.points_to_matter + best_family_points(county.profiles, brief)
      <= county.link_points - 6
}

inline fn best_family_points(profiles: Profiles, brief: Brief) -> Int {
  Int(profiles.surnames.measures[brief.surname].weight)
    + profiles.birthplaces.measures[brief.birthplace].weight
}

inline fn Comparison.member(self, position: u32) -> Member {
  claim result.position == position and @is_member(result)

  county = @households.county
  brief = county.profiles.earlier[position]
  least_for_candidate = county.candidate_points() - best_family_points(county.profiles, brief)
  Member {
    by_class: @forenames.of_name[brief.forename],
    by_gap: if brief.year == no_year { [i8(0); lanes] } else { score.points_by_gap },
    by_vitals: points_by_vitals[vitals_code(brief)],
    position,
    year: brief.year,
    confirmed_as: @households.decided.confirmed.later_of.get(position),
    points_to_matter: i8(min(least_plausible, least_for_candidate)),
  }
}

spec fn Comparison.are_members(self, members: [Member], circle: u32) -> Bool {
  positions = @households.earlier.groups.members_of(circle)
  members.size == positions.size
    and every at, member in members { member.position == positions[at] and @is_member(member) }
}

inline fn Comparison.gather(self, circle: u32, edit members: List<Member>) {
  claim @are_members(members, circle)

  positions = @households.earlier.groups.members(circle)
  members.clear()
  for at, position in positions {
    invariant members.size == at

    members.push(@member(position))
  }
}

// The pair is a witness for its housemates, or deserves to be a candidate.
spec fn matters(households: Households, a: u32, b: u32) -> Bool {
  opaque

  households.is_witness(a, b) or deserves(households, a, b)
}

spec fn Comparison.is_promising(self, member: Member, lane: Int) -> Bool {
  opaque

  member.points_to_matter <= member.ceiling(
    @columns.forename_classes.get(lane) else 0,
    @columns.years.get(lane) else 0,
    @columns.vitals.get(lane) else 0,
  )
}

// Returns a bit for each of the later people from `first` on whose own points could be enough.
inline fn Comparison.promising(self, member: Member, first: Size) -> u16 {
  claim every k in 0..lanes {
    if @is_promising(member, first + k) { has_bit(result, k) }
  }

  classes = @columns.forename_classes[first..first + lanes]
  (years, vitals) = (@columns.years[first..first + lanes], @columns.vitals[first..first + lanes])
  var ceiling = [i8(0); lanes]
  for k in 0..lanes { ceiling[k] = member.ceiling(classes[k], years[k], vitals[k]) }

  masks.bitmask_x16(k => ceiling[k] >= member.points_to_matter)
}

proof fn pairs_that_matter_are_promising(
  comparison: Comparison,
  member: Member,
  lane: Int,
  b: u32,
) {
  spec households = comparison.households
  spec everyone = households.later.groups.everyone()

  require comparison.is_member(member), matters(households, member.position, b)
  require everyone.get(lane) == b, households.later.number(b) >= 0

  claim if member.confirmed_as is some(later) {
    later == b
  } else {
    comparison.is_promising(member, lane)
  }

  spec profiles = households.county.profiles
  spec class_of = comparison.forenames.class_of
  spec ours = profiles.earlier[member.position]
  spec theirs = profiles.later[b]
  if member.confirmed_as is none {
    ceiling_is_enough(member, ours, theirs, class_of[theirs.forename])
  }
}

proof fn ceiling_is_enough(member: Member, a: Brief, b: Brief, class: Class) {
  require member.by_gap == if a.year == no_year { [i8(0); lanes] } else { score.points_by_gap }
  require member.by_vitals == points_by_vitals[vitals_code(a)], member.year == a.year
  require score.unlike_forename <= member.by_class[class] <= name_table.max_weight

  claim member.ceiling(class, b.year, vitals_code(b))
    == member.by_class[class] + score.of_years(a.year, b.year) + score.of_sexes(a.sex, b.sex)
}

// Returns a bit for each member of the later circle who could matter with this one.
inline fn Comparison.mask(self, member: Member, partner: Partner, others: [u32]) -> u64 {
  require others.size <= max_circle_size
  proved require @is_member(member) and partner.is_placed(@households.later)
  proved require others == @households.later.groups.members_of(partner.later)

  claim every k, other in others {
    if matters(@households, member.position, other) { has_bit(result, k) }
  }

  prove every k, other in others {
    if matters(@households, member.position, other) {
      if member.confirmed_as is some(later) {
        later == other
      } else {
        @is_promising(member, partner.first + k)
      }
    }
  } by {
    pairs_that_matter_are_promising(self, member, partner.first + k, other)
  }

  var bits = u64(@promising(member, partner.first)), lane: Size = lanes
  while lane < others.size {
    invariant every k in 0..min(lane, others.size) {
      if @is_promising(member, partner.first + k) { has_bit(bits, k) }
    }

    more = @promising(member, partner.first + lane)

    bits = with_bits(bits, more, lane)
    lane += lanes
  }

  if member.confirmed_as is some(later) {
    bits = 0
    for k, other in others {
      invariant every done in 0..k {
        if others[done] == later { has_bit(bits, done) }
      }

      bits = with_bits(bits, u16(Int(other == later)), k)
    }
  }

  first_bits(bits, others.size)
}

inline fn with_bits(bits: u64, more: u16, at: Size) -> u64 {
  claim every k in 0..64 {
    has_bit(result, k) == (has_bit(bits, k) or has_bit(more, k - at))
  }

  bits | (u64(more) <<% at)
}

inline fn first_bits(bits: u64, count: Size) -> u64 {
  claim every k in 0..64 { has_bit(result, k) == (has_bit(bits, k) and k < count) }

  bits & ((u64(1) << count) - 1)
}

inline fn unscored(earlier: u32, later: u32) -> Candidate {
  Candidate { earlier, later, own_points: 0, family_points: 0 }
}

// The pairs of `a` with those of the first `end` others who have a bit in the mask.
spec fn selected(a: u32, others: [u32], mask: u64, end: Int) -> [Candidate] {
  if not (0 < end <= others.size) { return [] }
  selected(a, others, mask, end - 1)
    + if has_bit(mask, end - 1) { [unscored(a, others[end - 1])] } else { [] }
}

proof fn clear_bits_select_nobody(a: u32, others: [u32], mask: u64, from: Int, end: Int) {
  require 0 <= from <= end <= others.size, every k in from..end { not has_bit(mask, k) }

  claim selected(a, others, mask, end) == selected(a, others, mask, from)

  if from < end { clear_bits_select_nobody(a, others, mask, from, end - 1) }
}

inline fn add_selected(a: u32, others: [u32], mask: u64, edit pairs: List<Candidate>) {
  proved require others.size <= 64
  claim pairs == old pairs + selected(a, others, mask, others.size)

  var rest = mask
  spec var from = 0
  while rest != 0 {
    invariant 0 <= from <= others.size and pairs == old pairs + selected(a, others, mask, from)
    invariant every k in 0..64 { has_bit(rest, k) == (k >= from and has_bit(mask, k)) }

    lane = masks.first_set_bit(rest)
    pairs.push(unscored(a, others[lane]))
    proof clear_bits_select_nobody(a, others, mask, from, lane)
    spec from = lane + 1
    rest = masks.clear_first_set_bit(rest)
  }

  proof clear_bits_select_nobody(a, others, mask, from, others.size)
}

proof fn selected_pairs_are_enough(
  households: Households,
  a: u32,
  others: [u32],
  mask: u64,
  end: Int,
) {
  require 0 <= end <= others.size
  require every k, other in others {
    if matters(households, a, other) { has_bit(mask, k) }
  }

  spec pairs = selected(a, others, mask, end)
  claim witnesses_in(households, pairs) == households.witnesses_with(a, others, end)
  claim every pair in pairs { pair.earlier == a and others.has(pair.later) }
  claim every k in 0..end {
    if matters(households, a, others[k]) { has_pair(pairs, a, others[k]) }
  }

  if end > 0 {
    selected_pairs_are_enough(households, a, others, mask, end - 1)
  }
}

// The pairs are from the partners' circles, and include all that matter there.
spec fn is_listing(households: Households, pairs: [Candidate], partner: Partner) -> Bool {
  opaque

  are_from(households, pairs, partner.earlier, partner.later) and every a: u32 {
    every b: u32 {
      if partner.has(households, a, b) and matters(households, a, b) { has_pair(pairs, a, b) }
    }
  }
}

// Lists the pairs in two circles that are confirmed or could matter, with no scores yet.
inline fn Comparison.add_promising_pairs(
  self,
  members: [Member],
  partner: Partner,
  edit pairs: List<Candidate>,
) {
  proved require @are_members(members, partner.earlier) and partner.is_placed(@households.later)

  claim pairs.size >= old pairs.size and pairs[..old pairs.size] == old pairs
  claim is_listing(@households, pairs[old pairs.size..], partner)

  spec ours = @households.earlier.groups.members_of(partner.earlier)
  others = @households.later.groups.everyone()[partner.first..partner.first + partner.size]
  spec var added: [Candidate] = []
  for at, member in members {
    invariant pairs == old pairs + added

    mask = @mask(member, partner, others)
    add_selected(member.position, others, mask, edit pairs)
    proof one_more_member(@households, added, ours, others, at, mask)
    spec added += selected(member.position, others, mask, others.size)
  }

  proof all_members_are_listed(@households, added, partner)
}

spec fn is_listed_up_to(
  households: Households,
  pairs: [Candidate],
  ours: [u32],
  others: [u32],
  end: Int,
) -> Bool {
  opaque

  0 <= end <= ours.size
    and witnesses_in(households, pairs) == households.witnesses_up_to(ours, others, end)
    and (every pair in pairs { ours.has(pair.earlier) and others.has(pair.later) })
    and every a in ours[..end] {
      every b in others {
        if matters(households, a, b) { has_pair(pairs, a, b) }
      }
    }
}

proof fn one_more_member(
  households: Households,
  pairs: [Candidate],
  ours: [u32],
  others: [u32],
  at: Int,
  mask: u64,
) {
  require 0 <= at < ours.size, is_listed_up_to(households, pairs, ours, others, at)
  require every k, other in others {
    if matters(households, ours[at], other) { has_bit(mask, k) }
  }

  spec more = selected(ours[at], others, mask, others.size)
  claim is_listed_up_to(households, pairs + more, ours, others, at + 1)

  selected_pairs_are_enough(households, ours[at], others, mask, others.size)
}

proof fn all_members_are_listed(households: Households, pairs: [Candidate], partner: Partner) {
  spec ours = households.earlier.groups.members_of(partner.earlier)
  spec others = households.later.groups.members_of(partner.later)

  require is_listed_up_to(households, pairs, ours, others, ours.size)

  claim is_listing(households, pairs, partner)

  prove every b: u32 {
    others.has(b) == (households.later.number(b) == partner.later)
  }
}
