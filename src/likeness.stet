// Compares every name in one census with every name in the other, by vector code.
//
// The sums are done in bytes, by wrapping operators so that they need no guards. None wraps, since
// a name has at most 63 letter pairs.
import masks
import parallel
import cpu/simd512
import ./profile { Name, NameNumber }
import ./spelling { slot_count }

pub const lanes = 64

pub type Row = [i8; lanes]
type Counts = [u8; lanes]

// A later name, and its points against an earlier one.
pub data Likeness { name: NameNumber, points: i8 }

// An illegible name has no pairs.
data Probe { name: NameNumber, pair_count: u8, weight: u8 }

// The later names. `slots` has the letter pairs of each in turn.
pub type Probes { names: List<Probe>, slots: List<u16> }

pub fn Probes.new(names: [Name?], numbers: [NameNumber]) -> Probes {
  var probes = Probes { names: numbers.map(number => probe(names, number)), slots: [] }

  // The loop over a name's pairs is then easy for the processor to predict.
  probes.names.sort_by_int(each => each.pair_count)
  for each in probes.names {
    if names[each.name] is some(name) { name.signature.each_slot(slot => probes.slots.push(slot)) }
  }

  probes
}

fn probe(names: [Name?], number: NameNumber) -> Probe {
  name = names[number] else return Probe { name: number, pair_count: 0, weight: 0 }
  Probe { name: number, pair_count: u8(name.signature.pair_count()), weight: name.weight }
}

// Scores a tile of earlier names, one in each lane, against every later name. Returns, for each of
// them, the later names that score at least `least`.
pub simd fn compare(
  names: [Name?],
  tile: [NameNumber],
  later: Probes,
  unlike: i8,
  least: i8,
) -> List<List<Likeness>> {
  require 1 <= tile.size <= lanes

  simd512.enable()

  // The signatures are transposed: `has_slot[slot]` is 1 in each lane whose name has that slot, so
  // adding up a few of them counts the common pairs of every lane at once.
  var has_slot = List<Counts>.filled(slot_count, [0; lanes])
  var pair_counts: Counts = [0; lanes], weights: Counts = [0; lanes]
  for lane, number in tile {
    name = names[number] else continue
    name.signature.each_slot(slot => { has_slot[slot][lane] = 1 })
    pair_counts[lane] = u8(name.signature.pair_count())
    weights[lane] = name.weight
  }

  used_lanes = u64.max_value() >> (lanes - tile.size)
  var found = List.filled(tile.size, List<Likeness>()), at: Size = 0
  var rows = [[i8(0); lanes]; batch_size], passed = [u64(0); batch_size]
  var numbers = [u32(0); batch_size]
  for batch in later.names.chunks(batch_size) {
    // Whether a name is like any in the tile can't be predicted, so this loop doesn't branch on it.
    var kept: Size = 0
    for each in batch {
      var common: Counts = [0; lanes]
      for slot in later.slots[at..at + each.pair_count] {
        row = has_slot[slot]
        for k in 0..lanes { common[k] +%= row[k] }
      }

      at += each.pair_count
      var points: Row = [0; lanes]
      for k in 0..lanes {
        differing = pair_counts[k] +% each.pair_count -% common[k] -% common[k]
        legible_points = lane_points(common[k], differing, min(weights[k], each.weight), unlike)
        points[k] = if min(pair_counts[k], each.pair_count) == 0 { 0 } else { legible_points }
      }

      mask = masks.bitmask_x64(k => points[k] >= least) & used_lanes
      rows[kept] = points
      passed[kept] = mask
      numbers[kept] = each.name
      kept += Int(mask != 0)
    }

    for row in 0..kept {
      var mask = passed[row]
      while mask != 0 {
        lane = masks.first_set_bit(mask)
        found[lane].push(Likeness { name: numbers[row], points: rows[row][lane] })
        mask = masks.clear_first_set_bit(mask)
      }
    }
  }

  found
}

const batch_size = 64

inline fn lane_points(common: u8, differing: u8, weight: u8, unlike: i8) -> i8 {
  twice = differing +% differing
  var points = if differing <= common +% common { i8(0) } else { unlike }
  points = if twice <= common +% common +% common { i8.wrap(weight >> 2) } else { points }
  points = if differing <= common { i8.wrap(weight >> 1) } else { points }
  points = if twice <= common { i8.wrap(weight -% (weight >> 2)) } else { points }
  if differing == 0 { i8.wrap(weight) } else { points }
}

// The names of one field are dealt into as many classes as one vector can look up. Class 0 is for
// the illegible name.
pub type Class = u8 where it < lanes

// What each earlier name could score against the later names of each class, at most.
pub data Ceilings { class_of: List<Class>, of_name: List<Row> }

// Gives each name the class of the common one that it's most like. Any classes would give the same
// results, but these keep the ceilings low.
pub fn classes(names: [Name?], common: [NameNumber]) -> List<Class> {
  heads = common.filter_map(number => names[number]?.signature).first_items(lanes - 1).list()
  parallel.map(names, each => {
    if each is some(name) { nearest_class(name.signature, heads) } else { 0 }
  })
}

simd fn nearest_class(signature: spelling.Signature, heads: [spelling.Signature]) -> Class {
  var best = -Int(slot_count), class = 1
  for at, head in heads {
    overlap = signature.overlap(head)
    closeness = 2 * overlap.common - overlap.differing
    if closeness > best { (best, class) = (closeness, at + 1) }
  }

  Class(class)
}
