import random { Rng }
import /test/invented
import ./bride_rule { Bride }
import ./census
import ./helpers { sample_1851, sample_1861 }
import ./name_table { Name, Weight }
import ./profile { Year }
import ./spelling { Signature }

fn plain_shortlist(profiles: Profiles, floor: Int) -> List<Hit> {
  var hits = List<Hit>()
  for earlier, a in profiles.earlier {
    for later, b in profiles.later {
      points = score.pair(profiles.full(a), profiles.full(b))
      if points >= floor {
        hits.push(Hit { earlier: u32(earlier), later: u32(later), points: i8(points) })
      }
    }
  }

  hits
}

fn in_order(profiles: Profiles, floor: Int) -> List<Hit> {
  found = shortlist(profiles, floor, List.filled_by(profiles.later.size, at => u32(at)))
  found.hits.flatten().sorted_by(hit => (hit.earlier, hit.later))
}

// No pair scores less than this, so with it as the floor every score is compared.
const no_floor = i8.min_value()

// Names come from a few letters, so that every degree of likeness turns up, or else are too long.
fn any_name(edit rng: Rng) -> Name? {
  (length, letters) = if rng.below(8) == 0 { (80, 26) } else { (2 + rng.below(8), 3) }
  var key = ""
  for _ in 0..length { key.push(u8(97 + rng.below(letters))) }
  Name { signature: Signature(key), weight: Weight(rng.between(2, 28)) }
}

fn any_number(edit rng: Rng, name_count: Size) -> NameNumber {
  if rng.below(6) == 0 { illegible } else { u32(rng.below(name_count)) }
}

fn any_profiles(edit rng: Rng, count: Size, name_count: Size) -> List<Brief> {
  var profiles = List<Brief>()
  for _ in 0..count {
    years: [Year?] = [none, 0, 140, Year(rng.between(60, 80)), Year(rng.between(60, 80))]
    sexes: [Sex?] = [none, :male, :female]
    profiles.push(Brief {
      forename: any_number(edit rng, name_count),
      surname: any_number(edit rng, name_count),
      birthplace: any_number(edit rng, name_count),
      year: years[rng.below(years.size)] else no_year,
      sex: profile.sex_code(sexes[rng.below(sexes.size)]),
      bride: Bride.all[rng.below(Bride.all.size)],
    })
  }

  profiles
}

fn any_county(seed: Int, earlier: Size, later: Size, most_names: Size = 30) -> Profiles {
  var rng = random.new(seed), names: List<Name?> = [none]
  for _ in 0..1 + rng.below(most_names) {
    // Some are several names, and start with another of them, however unlike it they are.
    first = if rng.chance(0.3) { names[rng.below(names.size)]?.signature } else { none }
    names.push(any_name(edit rng).map(name => Name { ..name, first }))
  }

  Profiles.made_up(
    Names(names),
    any_profiles(edit rng, earlier, names.size),
    any_profiles(edit rng, later, names.size),
  )
}

test "every score is the plain version's" (seed: Int, later: u8) {
  profiles = any_county(seed, 12, later)
  expect in_order(profiles, no_floor) == plain_shortlist(profiles, no_floor)
}

test "a pair is listed just when it reaches the floor" (seed: Int, floor: i8) {
  profiles = any_county(seed, 12, 40)
  expect in_order(profiles, floor) == plain_shortlist(profiles, floor)
}

test "the scan is exact for empty censuses, and ones that end at or near the edge of a tile" {
  profiles = any_county(7, each(0, 5), each(0, 1, 255, 256, 257, 600))
  expect in_order(profiles, no_floor) == plain_shortlist(profiles, no_floor)
}

test "the scan is exact for a long census, where each name has many people" {
  profiles = any_county(8, 3, 17_920)
  expect in_order(profiles, no_floor) == plain_shortlist(profiles, no_floor)
}

test "the scan is exact for more names than a tile or the classes have room for" {
  set_time_limit(120s)
  profiles = any_county(each(1, 2), 150, 150, 600)
  everyone = plain_shortlist(profiles, no_floor)
  for floor in [0, 12, 26, 40] {
    expect in_order(profiles, floor) == everyone.filter(hit => hit.points >= floor)
  }
}

test "the scan is exact for a name that's common enough to be shared out among the cores" {
  set_time_limit(120s)
  varied = any_county(3, 61, 9000)
  profiles = Profiles.made_up(
    varied.surnames,
    varied.earlier.map(person => Brief { ..person, surname: 1 }),
    varied.later.map(person => Brief { ..person, surname: 1 }),
  )

  expect profiles.earlier.size * profiles.later.size >= most_pairs_on_one_core
  expect in_order(profiles, 30) == plain_shortlist(profiles, 30)
}

test "only the later people who are asked for are listed" {
  profiles = any_county(9, 12, 40)
  expect shortlist(profiles, 0, [3, 7]).hits.flatten().sorted_by(hit => (hit.earlier, hit.later))
    == plain_shortlist(profiles, 0).filter(hit => hit.later is 3 | 7)
}

test "the highest and lowest scores fit in a byte" {
  one_name = Name { signature: Signature("ann"), weight: 28 }
  other_name = Name { signature: Signature("ruth"), weight: 28 }
  profiles = [(u32(1), Year(0), Sex.female), (u32(2), Year(140), Sex.male)].map(
    ((name, born, sex)) => Brief {
      forename: name,
      surname: name,
      birthplace: name,
      year: born,
      sex: profile.sex_code(sex),
      bride: :no,
    }
  )

  names: List<Name?> = [none, one_name, other_name]
  hits = in_order(Profiles.made_up(Names(names), profiles, profiles), no_floor)
  expect hits.map(hit => hit.points) == [94, -78, -78, 94]
}

test "the scan is exact for the samples" {
  profiles = Profiles(census.parse(sample_1851), census.parse(sample_1861))
  expect in_order(profiles, no_floor) == plain_shortlist(profiles, no_floor)
}

test "the scan is exact for an invented county, with and without middle names" {
  variety = invented.Variety {
    surnames: 120,
    parishes: 20,
    middle_name_chance: 0.5,
    omission_chance: 0.3,
  }

  county = if each(false, true) {
    invented.varied_county(1, 300, variety)
  } else {
    invented.county(1, 300)
  }

  profiles = Profiles(census.parse(county.earlier.text), census.parse(county.later.text))
  expect in_order(profiles, no_floor) == plain_shortlist(profiles, no_floor)
}
