import random
import /test/invented
import ./helpers { census_of }
import ./profile { Profile, Profiles }
import ./register { Couple }

expect points_for_odds(1, 1) == 0 and points_for_odds(3, 2) == 1 and points_for_odds(1024, 1) == 20
expect weight_of(5, 5) == min_weight and weight_of(1, 1_000_000) == max_weight

test "names are counted over both censuses, in all their forms" {
  profiles = Profiles(
    census_of(["1,Wm,Lee,Head,M,30,?", "1,Silas,Lee,Son,M,3,?", "2,Bill,Lee,Head,M,?,?"]),
    census_of(["1,William,Lee,Head,M,40,?"] + List.filled(12, "2,Ann,Lee,Wife,F,40,?")),
  )

  earlier = profiles.earlier.map(each => profiles.full(each))
  expect earlier.map(each => each.forename?.weight) == [4, 8, 4]
  expect earlier[0].birthplace is none and earlier[2].born is none
  expect profiles.earlier[0] == profiles.later[0]
}

test "people whose names are illegible change nobody else's profile" (seed: Int, count: u8) {
  var rng = random.new(seed)
  (earlier, later) = (helpers.any_rows(edit rng, 0), helpers.any_rows(edit rng, 10))
  blotted: List<Text> = List.filled(count, "?,?,?,Head,M,40,?")
  expect profiles_of(earlier, later + blotted) == profiles_of(earlier, later)
}

// The earlier people's profiles.
fn profiles_of(earlier: [Text], later: [Text]) -> List<Profile> {
  both = helpers.county_of(earlier.map(row => row[..]), later.map(row => row[..]))
  both.profiles.earlier.map(brief => both.profiles.full(brief))
}

// One field's name for everyone in both censuses, worked out a person at a time.
fn plain_names(keys: [Text?]) -> List<Name?> {
  population = keys.count(key => key is not none)
  signatures = keys.map(key => key.map(legible => Signature(legible.replace(" ", ""))))
  keys.map(key => {
    words = (try key).words().list()
    signature = Signature(words.join(""))
    Name {
      signature,
      weight: weight_of(signatures.count(other => other == signature), population),
      first: if words.size > 1 { Signature(words[0]) } else { none },
    }
  })
}

fn plain_keys(people: Census, field: Field) -> List<Text?> {
  people.people.map(person => match field {
    :forename => spelling.forename_key(people.forenames.at(person.forename))
    :surname => spelling.key(people.surnames.at(person.surname))
    :birthplace => spelling.key(people.birthplaces.at(person.birthplace))
  })
}

test "everyone has the plain version's names" (seed: Int) {
  truth = invented.varied_county(seed, 40, invented.Variety {
    surnames: 30,
    parishes: 9,
    middle_name_chance: 0.2,
  })

  (earlier, later) = (census.parse(truth.earlier.text), census.parse(truth.later.text))
  profiles = Profiles(earlier, later)
  everyone = (profiles.earlier + profiles.later).map(brief => profiles.full(brief))
  expected =
    Field.all.map(field => plain_names(plain_keys(earlier, field) + plain_keys(later, field)))
  expect everyone.map(each => each.forename) == expected[0]
  expect everyone.map(each => each.surname) == expected[1]
  expect everyone.map(each => each.birthplace) == expected[2]
}

const parish: [Str] = [
  "1,Mary Ann,Smith,Head,F,30,Wick",
  "1,John,Smith,Son,M,3,Wick",
  "2,John,Lee,Head,M,60,Wick",
  "2,John,Lee,Son,M,30,Wick",
]

test "the register's names are read as a census's are, and weighed on the censuses alone" {
  marriages: List<Str> = List.filled(each(1, 50), "Jno,Smyth,Maryann,Thackray")
  profiles = helpers.county_with(parish, parish, marriages + ["J.,Sm?th,,[Lee]"]).profiles
  couple = profiles.couples[0]
  expect couple.groom_forename == profiles.earlier[1].forename
  expect couple.groom_surname == profiles.earlier[1].surname
  expect profiles.forenames.get(couple.bride_forename)?.weight == 4
  expect profiles.surnames.get(couple.bride_surname)?.weight == 28
  expect profiles.couples.last()
    == Couple { groom_forename: 0, groom_surname: 0, bride_forename: 0, bride_surname: 0 }

  without = helpers.county_of(parish, parish).profiles
  expect profiles.earlier.map(brief => profiles.full(brief))
    == without.earlier.map(brief => without.full(brief))
}

test "a register's names weigh 28 if the censuses have no legible ones" {
  profiles = helpers.county_with([], ["1,?,?,Head,F,30,Wick"], ["John,Lee,Ann,Moss"]).profiles
  expect profiles.surnames.get(profiles.couples[0].groom_surname)?.weight == 28
}
