// Compares every name in one census with every name in the other, by vector code.
//
// The sums are done in bytes, by wrapping operators so that they need no guards. None wraps, since
// a name has at most 63 letter pairs.
import masks
import parallel
import cpu/simd512
import ./name_table { Measures, NameNumber, Names, PairCount, Stem, stems_match }
import ./score
import ./spelling { Signature, Slot, slot_count, spare_slot }

pub const lanes = 64

pub type Row = [i8; lanes]
type Counts = [u8; lanes]

// A later name, and its points against an earlier one.
pub data Likeness { name: NameNumber, points: i8 }

// An illegible name has no pairs.
data Probe { name: NameNumber, first_four: u32, pair_count: PairCount, weight: u8, stem: Stem }

inline fn Probe.four_count(self) -> Size { (Size(@pair_count) + 3) / 4 }

type Four = [Slot; 4]

// The later names. `slots` has the letter pairs of each in turn, made up to fours with the spare.
pub type Probes { names: List<Probe>, slots: List<Four> }

pub spec fn Probes.are_of(self, names: Names) -> Bool {
  every probe in @names { probe.is_of(names, @slots) }
}

pub spec fn Probes.has(self, name: NameNumber) -> Bool {
  any probe in @names { probe.name == name }
}

spec fn Probe.is_of(self, names: Names, slots: [Four]) -> Bool {
  @name < names.count()
    and @pair_count == names.measures[@name].pair_count
    and @weight == names.measures[@name].weight
    and @stem == names.measures[@name].stem
    and @first_four + @four_count() <= slots.size
    and every at in @first_four..@first_four + @four_count() {
      is_four_of(slots[at], names.signatures[@name], at - @first_four)
    }
}

spec fn is_four_of(four: Four, signature: Signature, at: Int) -> Bool {
  opaque

  four[0] == signature.nth_slot(4 * at)
    and four[1] == signature.nth_slot(4 * at + 1)
    and four[2] == signature.nth_slot(4 * at + 2)
    and four[3] == signature.nth_slot(4 * at + 3)
}

pub fn Probes.new(names: Names, take numbers: List<NameNumber>) -> Probes {
  claim result.are_of(names)
  claim every number in old numbers { result.has(number) }
  claim every number: NameNumber {
    if result.has(number) { (old numbers).has(number) }
  }

  // The loop over a name's pairs is then easy for the processor to predict.
  numbers.sort_by_int(number => names.measures[number].pair_count)
  var probes = List<Probe>(), slots = List<Four>()
  for number in numbers {
    added = add_slots(names, number, edit slots)

    probes.push(added)
  }

  Probes { names: probes, slots }
}

fn add_slots(names: Names, name: NameNumber, edit slots: List<Four>) -> Probe {
  claim result.name == name and result.is_of(names, slots)
  claim slots.size >= old slots.size
  claim every at in 0..old slots.size { slots[at] == (old slots)[at] }

  Measures { pair_count, weight, stem } = names.measures[name]
  probe = Probe { name, first_four: u32(slots.size), pair_count, weight, stem }
  ours = names.signatures[name].slots()
  for four in 0..probe.four_count() {
    next: Four = [ours[4 * four], ours[4 * four + 1], ours[4 * four + 2], ours[4 * four + 3]]
    slots.push(next)
  }

  probe
}

// Earlier names, one in each lane. Their signatures are transposed: `has_slot[slot]` is 1 in each
// lane whose name has that slot, so adding up a few of them counts the common pairs of every lane
// at once.
type Tile {
  has_slot: [Counts; spare_slot + 1] = [[0; lanes]; spare_slot + 1],
  pair_counts: Counts = [0; lanes],
  weights: Counts = [0; lanes],
  stems: [Stem; lanes] = [0; lanes],
}

spec fn Tile.holds(self, names: Names, numbers: [NameNumber]) -> Bool {
  numbers.size <= lanes and every lane, number in numbers {
    number < names.count()
      and @pair_counts[lane] == names.measures[number].pair_count
      and @weights[lane] == names.measures[number].weight
      and @stems[lane] == names.measures[number].stem
      and every slot in 0..spare_slot + 1 {
        @has_slot[slot][lane] == Int(names.signatures[number].has(slot))
      }
  }
}

inline fn Tile.new(names: Names, numbers: [NameNumber]) -> Tile {
  claim result.holds(names, numbers)

  var tile = Tile {}
  for lane, number in numbers {
    invariant every done in 0..lane {
      numbers[done] < names.count()
        and tile.pair_counts[done] == names.measures[numbers[done]].pair_count
        and tile.weights[done] == names.measures[numbers[done]].weight
        and tile.stems[done] == names.measures[numbers[done]].stem
    }

    invariant every slot in 0..spare_slot + 1 {
      every k in 0..lanes {
        tile.has_slot[slot][k] == Int(k < lane and names.signatures[numbers[k]].has(slot))
      }
    }

    Measures { pair_count, weight, stem } = names.measures[number]
    tile.pair_counts[lane] = pair_count
    tile.weights[lane] = weight
    tile.stems[lane] = stem
    mark_slots(names.signatures[number], pair_count, lane, edit tile.has_slot)
  }

  tile
}

inline fn mark_slots(
  signature: Signature,
  pair_count: PairCount,
  lane: masks.Lane64,
  edit has_slot: [Counts; spare_slot + 1],
) {
  proved require pair_count == signature.shared_with(signature)
  claim every slot in 0..spare_slot + 1 {
    every k in 0..lanes {
      has_slot[slot][k]
        == if k == lane and signature.has(slot) { 1 } else { (old has_slot)[slot][k] }
    }
  }

  slots = signature.slots()
  for at in 0..Size(pair_count) {
    invariant every slot in 0..spare_slot + 1 {
      every k in 0..lanes {
        has_slot[slot][k]
          == if k == lane and signature.has(slot) and slot < signature.nth_slot(at) {
            1
          } else {
            (old has_slot)[slot][k]
          }
      }
    }

    proof spelling.slots_run_out(signature, at)
    has_slot[slots[at]][lane] = 1
  }
}

spec fn shared(names: Names, a: NameNumber, b: NameNumber) -> Int {
  if max(a, b) >= names.count() { return 0 }
  names.signatures[a].shared_with(names.signatures[b])
}

// Counts the letter pairs that each lane's name shares with a later one.
inline fn Tile.common(
  self,
  probe: Probe,
  slots: [Four],
  names: Names,
  numbers: [NameNumber],
) -> Counts {
  proved require @holds(names, numbers) and probe.is_of(names, slots)
  claim every lane, number in numbers { result[lane] == shared(names, number, probe.name) }

  spec theirs = names.signatures[probe.name]
  prove every number in numbers {
    names.signatures[number].shared_below(theirs, theirs.nth_slot(0)) == 0
  } by {
    spelling.one_more_slot(names.signatures[number], theirs, 0)
  }

  var common: Counts = [0; lanes]
  for at, four in slots[probe.first_four..probe.first_four + probe.four_count()] {
    @add_four(four, edit common)
    prove every lane, number in numbers {
      common[lane] == names.signatures[number].shared_below(theirs, theirs.nth_slot(4 * at + 4))
    } by {
      four_more_slots(names.signatures[number], theirs, four, at)
    }
  }

  proof spelling.slots_run_out(theirs, 4 * probe.four_count())
  common
}

inline fn Tile.add_four(self, four: Four, edit common: Counts) {
  claim every k in 0..lanes {
    common[k]
      == (old common)[k] +% (
        @has_slot[four[0]][k] +% @has_slot[four[1]][k] +% @has_slot[four[2]][k]
          +% @has_slot[four[3]][k]
      )
  }

  (a, b, c, d) = (four[0], four[1], four[2], four[3])
  for k in 0..lanes {
    common[k] +%= @has_slot[a][k] +% @has_slot[b][k] +% @has_slot[c][k] +% @has_slot[d][k]
  }
}

proof fn four_more_slots(a: Signature, b: Signature, four: Four, at: Int) {
  require at >= 0, is_four_of(four, b, at)

  spec added = Int(a.has(four[0])) + Int(a.has(four[1])) + Int(a.has(four[2])) + Int(a.has(four[3]))
  claim a.shared_below(b, b.nth_slot(4 * at + 4)) == a.shared_below(b, b.nth_slot(4 * at)) + added
  claim a.shared_below(b, b.nth_slot(4 * at + 4)) <= 4 * at + 4

  spelling.one_more_slot(a, b, 4 * at)
  spelling.one_more_slot(a, b, 4 * at + 1)
  spelling.one_more_slot(a, b, 4 * at + 2)
  spelling.one_more_slot(a, b, 4 * at + 3)
  spelling.slots_are_counted(b, 4 * at + 4)
}

// What's being asked: which later names score at least `least` against each of `numbers`.
type Query { names: read Names, numbers: [NameNumber], unlike: i8, least: i8 }

spec fn Query.points(self, lane: Int, name: NameNumber) -> Int {
  score.of_names(@names, @numbers.get(lane) else 0, name, @unlike)
}

spec fn Query.is_wanted(self, name: NameNumber) -> Bool {
  any lane in 0..@numbers.size { @points(lane, name) >= @least }
}

inline fn Query.used_lanes(self) -> u64 {
  require 1 <= @numbers.size <= lanes

  claim every k in 0..lanes { has_bit(result, k) == (k < @numbers.size) }

  u64.max_value() >> (lanes - @numbers.size)
}

pub spec fn mentions(alike: [Likeness], name: NameNumber) -> Bool {
  any each in alike { each.name == name }
}

// `alike` has just the later names that score at least `least` against `name`, with their points.
pub spec fn are_alike(
  alike: [Likeness],
  names: Names,
  name: NameNumber,
  later: Probes,
  unlike: i8,
  least: i8,
) -> Bool {
  (every each in alike {
    each.points == score.of_names(names, name, each.name, unlike)
      and each.points >= least
      and later.has(each.name)
  })
    and every other: NameNumber {
      if later.has(other) and score.of_names(names, name, other, unlike) >= least {
        mentions(alike, other)
      }
    }
}

// Scores a tile of earlier names against every later name. Returns, for each of them, the later
// names that score at least `least`.
pub simd fn compare(
  names: Names,
  numbers: [NameNumber],
  later: Probes,
  unlike: i8,
  least: i8,
) -> List<List<Likeness>> {
  require 1 <= numbers.size <= lanes
  proved require later.are_of(names)

  claim result.size == numbers.size
  claim every lane, number in numbers {
    are_alike(result[lane], names, number, later, unlike, least)
  }

  simd512.enable()
  query = Query { names, numbers, unlike, least }
  tile = Tile(names, numbers)
  var found = List.filled(numbers.size, List<Likeness>()), kept = Kept {}, first: Size = 0
  while first < later.names.size {
    invariant first <= later.names.size and query.are_right(found, later)

    end = min(first + batch_size, later.names.size)
    query.sift(tile, later, first, end, edit kept)
    for row in 0..kept.count {
      invariant every at in 0..first { query.is_noted(found, later.names[at].name) }
      invariant every done in 0..row { query.is_noted(found, later.names[kept.places[done]].name) }

      probe = later.names[kept.places[row]]
      query.note(probe.name, query.score(tile, probe, kept.commons[row]), edit found, later)
    }

    first = end
  }

  found
}

spec fn Query.are_right(self, found: [List<Likeness>], later: Probes) -> Bool {
  found.size == @numbers.size and every lane, alike in found {
    every each in alike {
      each.points == @points(lane, each.name) and each.points >= @least and later.has(each.name)
    }
  }
}

spec fn Query.is_noted(self, found: [List<Likeness>], name: NameNumber) -> Bool {
  every lane, alike in found {
    if @points(lane, name) >= @least { mentions(alike, name) }
  }
}

// The later names of a batch that some lane may want, with their common pairs.
type Kept {
  count: Size = 0,
  places: [u32; batch_size] = [0; batch_size],
  commons: [Counts; batch_size] = [[0; lanes]; batch_size],
}

spec fn Query.are_counts(self, common: Counts, name: NameNumber) -> Bool {
  opaque

  @numbers.size <= lanes
    and every lane, number in @numbers { common[lane] == shared(@names, number, name) }
}

// Whether a name is like any in the tile can't be predicted, so this loop doesn't branch on it.
inline fn Query.sift(self, tile: Tile, later: Probes, first: Size, end: Size, edit kept: Kept) {
  proved require tile.holds(@names, @numbers) and later.are_of(@names)
  proved require first <= end <= later.names.size

  claim kept.count <= batch_size
  claim every row in 0..kept.count {
    kept.places[row] < end and @are_counts(kept.commons[row], later.names[kept.places[row]].name)
  }

  claim every at in first..end {
    if @is_wanted(later.names[at].name) {
      any row in 0..kept.count { kept.places[row] == at }
    }
  }

  // Unlike names are seldom wanted, but an illegible one isn't unlike any.
  used_lanes = @used_lanes()
  has_illegible = (masks.bitmask_x64(k => tile.weights[k] == 0) & used_lanes) != 0
  wants_all = @least <= @unlike or has_illegible
  prove every lane in 0..@numbers.size {
    if tile.weights[lane] == 0 { has_illegible }
  }

  var count: Size = 0
  for place in first..end {
    probe = later.names[place]
    common = tile.common(probe, later.slots, @names, @numbers)
    is_kept = @is_like_any(tile, probe, common, used_lanes) | wants_all | (probe.weight == 0)
    kept.commons[count] = common
    kept.places[count] = u32(place)
    count += Int(is_kept)
  }

  kept.count = count
}

spec fn Probe.is_measured_in(self, names: Names) -> Bool {
  @name < names.count()
    and @pair_count == names.measures[@name].pair_count
    and @weight == names.measures[@name].weight
    and @stem == names.measures[@name].stem
}

inline fn Query.is_like_any(
  self,
  tile: Tile,
  probe: Probe,
  common: Counts,
  used_lanes: u64,
) -> Bool {
  proved require tile.holds(@names, @numbers) and probe.is_measured_in(@names)
  proved require @are_counts(common, probe.name)
  proved require every k in 0..@numbers.size { has_bit(used_lanes, k) }

  claim every lane in 0..@numbers.size {
    result or tile.weights[lane] == 0 or probe.weight == 0 or @points(lane, probe.name) == @unlike
  }

  var alike = masks.bitmask_x64(k => {
    twice = common[k] +% common[k]
    twice +% twice >= tile.pair_counts[k] +% probe.pair_count
  })

  // Only forenames have stems, so the other fields skip this.
  if probe.stem != 0 {
    alike |= masks.bitmask_x64(k => stems_match(probe.stem, tile.stems[k]))
  }

  prove every lane in 0..@numbers.size {
    (alike & used_lanes) != 0
      or tile.weights[lane] == 0
      or probe.weight == 0
      or @points(lane, probe.name) == @unlike
  } by {
    score.names_by_counts(@names, @numbers[lane], probe.name, @unlike, common[lane])
  }

  (alike & used_lanes) != 0
}

inline fn Query.score(self, tile: Tile, probe: Probe, common: Counts) -> Row {
  proved require tile.holds(@names, @numbers) and probe.is_measured_in(@names)
  proved require @are_counts(common, probe.name)

  claim every lane in 0..@numbers.size { result[lane] == @points(lane, probe.name) }

  var points: Row = [0; lanes]
  for k in 0..lanes {
    weight = min(tile.weights[k], probe.weight)
    together = tile.pair_counts[k] +% probe.pair_count
    has_stem = stems_match(probe.stem, tile.stems[k])
    points[k] = lane_points(common[k], together, has_stem, weight, @unlike)
    prove if k < @numbers.size { points[k] == @points(k, probe.name) } by {
      score.names_by_counts(@names, @numbers[k], probe.name, @unlike, common[k])
    }
  }

  points
}

// Adds a later name to the list of each lane in which it scores enough.
inline fn Query.note(
  self,
  name: NameNumber,
  points: Row,
  edit found: List<List<Likeness>>,
  later: Probes,
) {
  proved require @numbers.size <= lanes and @are_right(found, later) and later.has(name)
  proved require every lane in 0..@numbers.size { points[lane] == @points(lane, name) }

  claim @are_right(found, later) and @is_noted(found, name)
  claim every other: NameNumber {
    if @is_noted(old found, other) { @is_noted(found, other) }
  }

  enough = masks.bitmask_x64(k => points[k] >= @least)
  var passed = enough & @used_lanes()

  spec var from = 0
  while passed != 0 {
    invariant every k in 0..lanes {
      has_bit(passed, k) == (from <= k < @numbers.size and points[k] >= @least)
    }

    invariant every k in 0..found.size {
      found[k]
        == if k < from and points[k] >= @least {
          (old found)[k] + [Likeness { name, points: points[k] }]
        } else {
          (old found)[k]
        }
    }

    lane = masks.first_set_bit(passed)
    found[lane].push(Likeness { name, points: points[lane] })
    spec from = lane + 1
    passed = masks.clear_first_set_bit(passed)
  }
}

const batch_size = 64

inline fn lane_points(common: u8, together: u8, has_stem: Bool, weight: u8, unlike: i8) -> i8 {
  claim if 2 * common <= together <= 2 * spelling.max_pairs and weight <= name_table.max_weight {
    result == score.of_counts(common, together, has_stem, weight, unlike)
  }

  differing = together -% common -% common
  twice = differing +% differing
  var points = if differing <= common +% common { i8(0) } else { unlike }
  points = if twice <= common +% common +% common { i8.wrap(weight >> 2) } else { points }
  points = if differing <= common { i8.wrap(weight >> 1) } else { points }
  points = if (twice <= common) | has_stem { i8.wrap(weight -% (weight >> 2)) } else { points }
  points = if differing == 0 { i8.wrap(weight) } else { points }
  if weight == 0 { 0 } else { points }
}

// The names of one field are dealt into as many classes as one vector can look up. Class 0 is for
// the illegible name.
pub type Class = u8 where it < lanes

// What each earlier name could score against the later names of each class, at most.
pub data Ceilings { class_of: List<Class>, of_name: List<Row> }

// Forenames of several names have the last classes to themselves. Among the Williams, John William
// would lift the ceiling of that whole class for every John.
const classes_for_several = 16

// Gives each name the class of the common one that it's most like. Any classes would give the same
// results, but these keep the ceilings low.
pub fn classes(names: Names, common: [NameNumber]) -> List<Class> {
  claim result.size == names.count()
  claim every name, class in result { (class == 0) == (name == name_table.illegible) }

  singles = common.filter(number => names.get(number)?.first is none)
  reserved = if singles.size < common.size { classes_for_several } else { 0 }
  heads = singles.first_items(lanes - 1 - reserved).map(number => names.signatures[number])
  var class_of = parallel.filled_by(names.count(), number => {
    if names.get(u32(number))?.first is some(first) {
      Class(lanes - 1 - nearest_class(first, heads) % classes_for_several)
    } else {
      nearest_class(names.signatures[number], heads)
    }
  })

  class_of[name_table.illegible] = 0
  class_of
}

simd fn nearest_class(signature: Signature, heads: [Signature]) -> Class {
  claim result != 0

  var best = -Int(slot_count), class = 1
  for at, head in heads {
    overlap = signature.overlap(head)
    closeness = 2 * overlap.common - overlap.differing
    if closeness > best { (best, class) = (closeness, at + 1) }
  }

  Class(class)
}
