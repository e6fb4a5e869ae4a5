// Compares every name in one census with every name in the other, by vector code.
//
// The sums are done in bytes, by wrapping operators so that they need no guards. None wraps, since
// a name has at most 63 letter pairs.
import masks
import parallel
import cpu/simd512
import ./profile { NameNumber, Names }
import ./spelling { slot_count }

pub const lanes = 64

pub type Row = [i8; lanes]
type Counts = [u8; lanes]

// A later name, and its points against an earlier one.
pub data Likeness { name: NameNumber, points: i8 }

// An illegible name has no pairs.
data Probe { name: NameNumber, pair_count: u8, weight: u8 }

// One more than the real slots, and no name has it.
const spare_slot = slot_count

type Slot = u16 where it <= spare_slot

// The later names. `slots` has the letter pairs of each in turn, made up to fours with the spare.
pub type Probes { names: List<Probe>, slots: List<[Slot; 4]> }

pub fn Probes.new(names: Names, numbers: [NameNumber]) -> Probes {
  var probes = Probes { names: numbers.map(number => probe(names, number)), slots: [] }

  // The loop over a name's pairs is then easy for the processor to predict.
  probes.names.sort_by_int(each => each.pair_count)
  for each in probes.names {
    var count = 0
    names.signatures[each.name].each_slot(slot => {
      if count % 4 == 0 { probes.slots.push([spare_slot; 4]) }
      probes.slots[probes.slots.size - 1][count % 4] = slot
      count += 1
    })
  }

  probes
}

fn probe(names: Names, number: NameNumber) -> Probe {
  measures = names.measures[number]
  Probe { name: number, pair_count: measures.pair_count, weight: measures.weight }
}

// Scores a tile of earlier names, one in each lane, against every later name. Returns, for each of
// them, the later names that score at least `least`.
pub simd fn compare(
  names: Names,
  tile: [NameNumber],
  later: Probes,
  unlike: i8,
  least: i8,
) -> List<List<Likeness>> {
  require 1 <= tile.size <= lanes

  simd512.enable()

  // The signatures are transposed: `has_slot[slot]` is 1 in each lane whose name has that slot, so
  // adding up a few of them counts the common pairs of every lane at once.
  var has_slot = [[u8(0); lanes]; spare_slot + 1]
  var pair_counts: Counts = [0; lanes], weights: Counts = [0; lanes]
  for lane, number in tile {
    names.signatures[number].each_slot(slot => { has_slot[slot][lane] = 1 })
    pair_counts[lane] = names.measures[number].pair_count
    weights[lane] = names.measures[number].weight
  }

  // Unlike names are seldom wanted, but an illegible one isn't unlike any.
  used_lanes = u64.max_value() >> (lanes - tile.size)
  always = if least <= unlike {
    used_lanes
  } else {
    masks.bitmask_x64(k => weights[k] == 0) & used_lanes
  }

  var found = List.filled(tile.size, List<Likeness>()), at: Size = 0
  var commons = [[u8(0); lanes]; batch_size], places = [u8(0); batch_size]
  var points: Row = [0; lanes]
  for batch in later.names.chunks(batch_size) {
    // Whether a name is like any in the tile can't be predicted, so this loop doesn't branch on it.
    var kept: Size = 0
    for place, each in batch {
      var common: Counts = [0; lanes]
      end = at + (Size(each.pair_count) + 3) / 4
      for four in later.slots[at..end] {
        (a, b, c, d) = (four[0], four[1], four[2], four[3])
        for k in 0..lanes {
          common[k] +%= has_slot[a][k] +% has_slot[b][k] +% has_slot[c][k] +% has_slot[d][k]
        }
      }

      at = end
      alike = masks.bitmask_x64(k => {
        twice = common[k] +% common[k]
        twice +% twice >= pair_counts[k] +% each.pair_count
      })

      commons[kept] = common
      places[kept] = u8(place)
      kept += Int((((alike & used_lanes) | always) != 0) | (each.weight == 0))
    }

    for row in 0..kept {
      (each, common) = (batch[places[row]], commons[row])
      for k in 0..lanes {
        differing = pair_counts[k] +% each.pair_count -% common[k] -% common[k]
        weight = min(weights[k], each.weight)
        legible_points = lane_points(common[k], differing, weight, unlike)
        points[k] = if weight == 0 { 0 } else { legible_points }
      }

      var passed = masks.bitmask_x64(k => points[k] >= least) & used_lanes
      while passed != 0 {
        lane = masks.first_set_bit(passed)
        found[lane].push(Likeness { name: each.name, points: points[lane] })
        passed = masks.clear_first_set_bit(passed)
      }
    }
  }

  found
}

const batch_size = 64

inline fn lane_points(common: u8, differing: u8, weight: u8, unlike: i8) -> i8 {
  twice = differing +% differing
  var points = if differing <= common +% common { i8(0) } else { unlike }
  points = if twice <= common +% common +% common { i8.wrap(weight >> 2) } else { points }
  points = if differing <= common { i8.wrap(weight >> 1) } else { points }
  points = if twice <= common { i8.wrap(weight -% (weight >> 2)) } else { points }
  if differing == 0 { i8.wrap(weight) } else { points }
}

// The names of one field are dealt into as many classes as one vector can look up. Class 0 is for
// the illegible name.
pub type Class = u8 where it < lanes

// What each earlier name could score against the later names of each class, at most.
pub data Ceilings { class_of: List<Class>, of_name: List<Row> }

// Gives each name the class of the common one that it's most like. Any classes would give the same
// results, but these keep the ceilings low.
pub fn classes(names: Names, common: [NameNumber]) -> List<Class> {
  heads = common.first_items(lanes - 1).map(number => names.signatures[number])
  var class_of = parallel.map(names.signatures, signature => nearest_class(signature, heads))
  class_of[profile.illegible] = 0
  class_of
}

simd fn nearest_class(signature: spelling.Signature, heads: [spelling.Signature]) -> Class {
  var best = -Int(slot_count), class = 1
  for at, head in heads {
    overlap = signature.overlap(head)
    closeness = 2 * overlap.common - overlap.differing
    if closeness > best { (best, class) = (closeness, at + 1) }
  }

  Class(class)
}
