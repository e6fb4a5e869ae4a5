import random { Rng }
import /test/invented
import ./helpers { sample_1851, sample_1861 }
import ./profile { Weight }
import ./spelling { Signature }

fn plain_shortlist(profiles: Profiles, floor: i8) -> List<Hit> {
  var hits = List<Hit>()
  for earlier, a in profiles.earlier {
    for later, b in profiles.later {
      points = score.pair(a, b)
      if points >= floor {
        hits.push(Hit { earlier: u32(earlier), later: u32(later), points: i8(points) })
      }
    }
  }

  hits
}

// No pair scores less than this, so with it as the floor every score is compared.
const no_floor = i8.min_value()

// Names come from a few letters, so that every degree of likeness turns up, or else are too long.
fn any_name(edit rng: Rng) -> Name? {
  if rng.below(6) == 0 { return none }
  (length, letters) = if rng.below(8) == 0 { (80, 26) } else { (2 + rng.below(8), 3) }
  var key = ""
  for _ in 0..length { key.push(u8(97 + rng.below(letters))) }
  Name { signature: Signature(key), weight: Weight(rng.between(2, 28)) }
}

fn any_profiles(edit rng: Rng, count: Size, names: [Name?]) -> List<Profile> {
  var profiles = List<Profile>()
  for _ in 0..count {
    years: [Year?] = [none, 0, 140, Year(rng.between(60, 80)), Year(rng.between(60, 80))]
    sexes: [Sex?] = [none, :male, :female]
    profiles.push(Profile {
      forename: names[rng.below(names.size)],
      surname: names[rng.below(names.size)],
      birthplace: names[rng.below(names.size)],
      born: years[rng.below(years.size)],
      sex: sexes[rng.below(sexes.size)],
      may_be_bride: rng.chance(0.5),
    })
  }

  profiles
}

fn any_county(seed: Int, earlier: Size, later: Size) -> Profiles {
  var rng = random.new(seed), names = List<Name?>()
  for _ in 0..1 + rng.below(30) { names.push(any_name(edit rng)) }
  Profiles {
    earlier: any_profiles(edit rng, earlier, names),
    later: any_profiles(edit rng, later, names),
  }
}

test "every score is the plain version's" (seed: Int, later: u8) {
  profiles = any_county(seed, 12, later)
  expect shortlist(profiles, no_floor) == plain_shortlist(profiles, no_floor)
}

test "a pair is listed just when it reaches the floor" (seed: Int, floor: i8) {
  profiles = any_county(seed, 12, 40)
  expect shortlist(profiles, floor) == plain_shortlist(profiles, floor)
}

test "empty censuses, and ones that end at or near the edge of a tile" {
  profiles = any_county(7, each(0, 5), each(0, 1, 255, 256, 257, 600))
  expect shortlist(profiles, no_floor) == plain_shortlist(profiles, no_floor)
}

test "a worker that scans several tiles carries nothing over" {
  profiles = any_county(8, 3, (part_count + 6) * tile_size)
  expect shortlist(profiles, no_floor) == plain_shortlist(profiles, no_floor)
}

test "the highest and lowest scores fit in a byte" {
  one_name = Name { signature: Signature("ann"), weight: 28 }
  other_name = Name { signature: Signature("ruth"), weight: 28 }
  profiles = [(one_name, Year(0), Sex.female), (other_name, Year(140), Sex.male)].map(
    ((name, born, sex)) => Profile {
      forename: name,
      surname: name,
      birthplace: name,
      born,
      sex,
      may_be_bride: false,
    }
  )

  hits = shortlist(Profiles { earlier: profiles, later: profiles }, no_floor)
  expect hits.map(hit => hit.points) == [94, -78, -78, 94]
}

test "the samples" {
  profiles = Profiles(census.parse(sample_1851), census.parse(sample_1861))
  expect shortlist(profiles, no_floor) == plain_shortlist(profiles, no_floor)
}

test "an invented county" {
  county = invented.county(1, 300)
  profiles = Profiles(census.parse(county.earlier.text), census.parse(county.later.text))
  expect shortlist(profiles, no_floor) == plain_shortlist(profiles, no_floor)
}
