// Compares everyone in the earlier census with everyone in the later one, by vector code.
//
// The later census is cut into tiles, which have a person in each lane. Many earlier people share a
// name or a birth year, so each distinct value is scored against a tile once, which gives a row of
// points. One person's scores against the whole tile are then the sum of four rows.
//
// All the sums are done in bytes, by wrapping operators so that they need no guards. None wraps: a
// name has at most 63 letter pairs, and a score is between -78 and 94.
import masks
import parallel
import ./census { Sex }
import ./profile { Name, Profile, Profiles, Year }
import ./score
import ./spelling { slot_count }

// Two people, by their positions in their censuses.
pub data Hit { earlier: u32, later: u32, points: i8 }

// Returns every pair that scores at least `floor`, in order of the earlier and then the later
// person.
pub fn shortlist(profiles: Profiles, floor: i8) -> List<Hit> {
  probes = Probes(profiles.earlier)
  later = profiles.later
  parts = parallel.filled_by(part_count, part => {
    var worker = Worker {}
    for first in part * tile_size..later.size by part_count * tile_size {
      worker.scan(probes, later[first..min(first + tile_size, later.size)], first, floor)
    }

    take worker.hits
  })

  var hits = parts.flat_map(part => part)
  parallel.sort_by_int(edit hits, hit => Int(hit.earlier) * later.size + hit.later)
  hits
}

// The tiles are dealt out to this many parts. A part reuses its rows, and frees them when it ends.
const part_count = 64

const lanes = 32
const vectors = 8
const tile_size = lanes * vectors

type Bytes = [[u8; lanes]; vectors]
type Row = [[i8; lanes]; vectors]

const no_bytes: Bytes = [[0; lanes]; vectors]
const no_points: Row = [[0; lanes]; vectors]

// An earlier name, ready for the scan. An illegible one has no slots.
type ProbeName { slots: List<u16> = [], weight: u8 = 0 }

data Vitals { born: Year?, sex: Sex? }

// An earlier person. The numbers after `person` are positions in the lists of `Probes`.
type Probe {
  person: u32,
  forename: u32,
  surname: u32,
  birthplace: u32,
  vitals: u32,
  may_be_bride: Bool,
}

// The earlier census: the distinct values of each field, and the people in order of their surnames.
type Probes {
  forenames: List<ProbeName>,
  surnames: List<ProbeName>,
  birthplaces: List<ProbeName>,
  vitals: List<Vitals>,
  people: List<Probe>,
}

fn Probes.new(earlier: [Profile]) -> Probes {
  var forenames = Map<Name?, u32>(), surnames = Map<Name?, u32>(), birthplaces = Map<Name?, u32>()
  var vitals = Map<Vitals, u32>(), people = List<Probe>()
  for person, profile in earlier {
    people.push(Probe {
      person: u32(person),
      forename: number_of(edit forenames, profile.forename),
      surname: number_of(edit surnames, profile.surname),
      birthplace: number_of(edit birthplaces, profile.birthplace),
      vitals: number_of(edit vitals, Vitals { born: profile.born, sex: profile.sex }),
      may_be_bride: profile.may_be_bride,
    })
  }

  people.sort_by_int(probe => probe.surname)
  Probes {
    forenames: forenames.keys().map(probe_name),
    surnames: surnames.keys().map(probe_name),
    birthplaces: birthplaces.keys().map(probe_name),
    vitals: vitals.keys(),
    people,
  }
}

// Numbers values in the order that they're first seen.
fn number_of<T: Key + Plain>(edit numbers: Map<T, u32>, value: T) -> u32 {
  next = u32(numbers.size)
  numbers.get_or_insert(value, next)
}

fn probe_name(name: Name?) -> ProbeName {
  legible = name else return ProbeName {}
  ProbeName { slots: legible.signature.slots(), weight: legible.weight }
}

// One field of a tile. The signatures are transposed: `has_slot[slot]` is 1 in each lane whose name
// has that slot, so adding up a few of them counts the common pairs of every lane at once.
type NameColumn {
  has_slot: List<Bytes> = List.filled(slot_count, no_bytes),
  pair_count: Bytes = no_bytes,  // 0 if the name is illegible
  weight: Bytes = no_bytes,
}

fn NameColumn.set(edit self, vector: Size, lane: Size, name: Name?) {
  ProbeName { slots, weight } = probe_name(name)
  for slot in slots { @has_slot[slot][vector][lane] = 1 }
  @pair_count[vector][lane] = u8(slots.size)
  @weight[vector][lane] = weight
}

const illegible: u8 = 255

type Tile {
  forename: NameColumn = NameColumn {},
  surname: NameColumn = NameColumn {},
  birthplace: NameColumn = NameColumn {},
  born: Bytes = no_bytes,
  sex: Bytes = no_bytes,
  may_be_bride: Bytes = no_bytes,
  first: Size,  // the position of the person in the first lane
  size: Size,
}

fn Tile.new(people: [Profile], first: Size) -> Tile {
  var tile = Tile { first, size: people.size }
  for at, profile in people {
    (vector, lane) = (at / lanes, at % lanes)
    tile.forename.set(vector, lane, profile.forename)
    tile.surname.set(vector, lane, profile.surname)
    tile.birthplace.set(vector, lane, profile.birthplace)
    tile.born[vector][lane] = profile.born else illegible
    tile.sex[vector][lane] = sex_code(profile.sex)
    tile.may_be_bride[vector][lane] = u8(Int(profile.may_be_bride))
  }

  tile
}

fn sex_code(sex: Sex?) -> u8 {
  if sex is some(legible) { u8(Int(legible)) } else { illegible }
}

// Scores one name against each lane of a column.
simd fn score_name(name: ProbeName, column: NameColumn, unlike: i8, edit row: Row) {
  if name.slots.is_empty() {
    row = no_points
    return
  }

  var common = no_bytes
  for slot in name.slots {
    has_slot = column.has_slot[slot]
    for v in 0..vectors {
      for k in 0..lanes { common[v][k] +%= has_slot[v][k] }
    }
  }

  pair_count = u8(name.slots.size)
  for v in 0..vectors {
    for k in 0..lanes {
      both = common[v][k]
      differing = column.pair_count[v][k] +% pair_count -% both -% both
      weight = min(column.weight[v][k], name.weight)
      var points = if differing <= both +% both { i8(0) } else { unlike }
      points = if differing +% differing <= both +% both +% both {
        i8.wrap(weight >> 2)
      } else {
        points
      }

      points = if differing <= both { i8.wrap(weight >> 1) } else { points }
      points = if differing +% differing <= both {
        i8.wrap(weight -% (weight >> 2))
      } else {
        points
      }

      points = if differing == 0 { i8.wrap(weight) } else { points }
      row[v][k] = if column.pair_count[v][k] == 0 { 0 } else { points }
    }
  }
}

// Scores one birth year and sex against each lane of a tile.
simd fn score_vitals(vitals: Vitals, tile: Tile, edit row: Row) {
  born = vitals.born else illegible
  sex = sex_code(vitals.sex)
  for v in 0..vectors {
    for k in 0..lanes {
      (their_born, their_sex) = (tile.born[v][k], tile.sex[v][k])
      gap = min(max(born, their_born) -% min(born, their_born), 15)
      by_gap = score.points_by_gap[gap]
      by_sex: i8 = if sex == their_sex { score.same_sex } else { score.unlike_sex }
      row[v][k] = (if max(born, their_born) == illegible { 0 } else { by_gap })
        +% (if max(sex, their_sex) == illegible { 0 } else { by_sex })
    }
  }
}

// The rows of each distinct value against the current tile, and the hits so far.
type Worker {
  forenames: List<Row> = [],
  birthplaces: List<Row> = [],
  vitals: List<Row> = [],
  hits: List<Hit> = [],
}

fn Worker.scan(edit self, probes: Probes, people: [Profile], first: Size, floor: i8) {
  tile = Tile(people, first)
  @forenames.grow_to(probes.forenames.size, no_points)
  @birthplaces.grow_to(probes.birthplaces.size, no_points)
  @vitals.grow_to(probes.vitals.size, no_points)
  for at, name in probes.forenames {
    score_name(name, tile.forename, score.unlike_forename, edit @forenames[at])
  }

  for at, name in probes.birthplaces {
    score_name(name, tile.birthplace, score.unlike_birthplace, edit @birthplaces[at])
  }

  for at, vitals in probes.vitals { score_vitals(vitals, tile, edit @vitals[at]) }

  @add_hits(probes, tile, floor)
}

// Surnames are too many to keep a row for each, so they're scored as their people come up.
simd fn Worker.add_hits(edit self, probes: Probes, tile: Tile, floor: i8) {
  var surname_rows = [no_points; 2], scored_surname = -1  // The second row is for brides.
  for probe in probes.people {
    if probe.surname != scored_surname {
      scored_surname = probe.surname
      name = probes.surnames[probe.surname]
      score_name(name, tile.surname, score.unlike_surname, edit surname_rows[0])
      for v in 0..vectors {
        for k in 0..lanes {
          surname_rows[1][v][k] = if tile.may_be_bride[v][k] == 1 {
            0
          } else {
            surname_rows[0][v][k]
          }
        }
      }
    }

    surname = surname_rows[Int(probe.may_be_bride)]
    forename = @forenames[probe.forename]
    birthplace = @birthplaces[probe.birthplace]
    vitals = @vitals[probe.vitals]
    var total = no_points, best = [i8.min_value(); lanes]
    for v in 0..vectors {
      for k in 0..lanes {
        total[v][k] = surname[v][k] +% forename[v][k] +% birthplace[v][k] +% vitals[v][k]
      }

      for k in 0..lanes { best[k] = max(best[k], total[v][k]) }
    }

    if masks.bitmask_x32(k => best[k] >= floor) != 0 {
      collect_hits(probe.person, total, tile, floor, edit @hits)
    }
  }
}

simd fn collect_hits(earlier: u32, total: Row, tile: Tile, floor: i8, edit hits: List<Hit>) {
  for v in 0..vectors {
    var passed = u64(masks.bitmask_x32(k => total[v][k] >= floor))
    while passed != 0 {
      lane = masks.first_set_bit(passed)
      at = v * lanes + lane
      if at < tile.size {
        hits.push(Hit { earlier, later: u32(tile.first + at), points: total[v][lane] })
      }

      passed = masks.clear_first_set_bit(passed)
    }
  }
}
