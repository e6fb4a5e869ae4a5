import random
import /test/invented
import ./census
import ./county { County }
import ./helpers { county_with }

// For each marriage, the people whose names were found.
fn women_found(profiles: Profiles, side: Side) -> List<List<u32>> {
  found = find(profiles, side)
  everyone = List.filled_by(found.of_person.size, at => u32(at))
  found.of_marriage.map(names => everyone.filter(at => names.has(found.of_person[at])))
}

test "a namesake has both names, and may be a woman" {
  people: [Str] = [
    "1,Polly,Smyth,Daur,F,20,Wick",
    "1,Mary Ann,Smeth,Wife,?,?,?",
    "1,Mary,Smith,Son,M,20,Wick",
    "1,Ann,Smith,Daur,F,20,Wick",
    "1,?,Smith,Daur,F,20,Wick",
    "1,Mary,Sm?th,Daur,F,20,Wick",
    "1,Mary,Brown,Daur,F,20,Wick",
  ]

  both = county_with(people, people, ["John,Brown,Mary,Smith", "John,?,?,Smith"])
  expect women_found(both.profiles, :earlier) == [[0, 1], []]
  expect women_found(both.profiles, :later) == [[6], []]
}

fn expect_plain_namesakes(profiles: Profiles, side: Side) {
  people = profiles.people(side).map(brief => profiles.full(brief))
  expected = profiles.couples.map(couple => {
    forename = profiles.forenames.get(couple.bride_forename)
    surname = profiles.surnames.get(couple.surname_in(side))
    List.filled_by(people.size, at => u32(at)).filter(at => {
      people[at].sex != :male
        and score.agree(people[at].forename, forename)
        and score.agree(people[at].surname, surname)
    })
  })

  expect women_found(profiles, side) == expected
}

test "the namesakes are those found by asking everyone about every marriage" (
  seed: Int,
  side: Side,
) {
  var rng = random.new(seed)
  expect_plain_namesakes(helpers.any_county(edit rng).profiles, side)
}

test "every namesake is found with more surnames than a vector has lanes" {
  truth = invented.county(1, 1500)
  marriages = register.parse(truth.register)
  both = County(census.parse(truth.earlier.text), census.parse(truth.later.text), marriages)
  expect Set.of(both.profiles.couples.map(couple => couple.bride_surname)).size > likeness.lanes
  expect_plain_namesakes(both.profiles, each(Side.all))
}
