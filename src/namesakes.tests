import random
import /test/invented
import ./census
import ./county { County }
import ./helpers { county_with }

test "a namesake has both names, and may be a woman" {
  people: [Str] = [
    "1,Polly,Smyth,Daur,F,20,Wick",
    "1,Mary Ann,Smeth,Wife,?,?,?",
    "1,Mary,Smith,Son,M,20,Wick",
    "1,Ann,Smith,Daur,F,20,Wick",
    "1,?,Smith,Daur,F,20,Wick",
    "1,Mary,Sm?th,Daur,F,20,Wick",
    "1,Mary,Brown,Daur,F,20,Wick",
  ]

  both = county_with(people, people, ["John,Brown,Mary,Smith", "John,?,?,Smith"])
  expect find(both.profiles, :earlier).map(found => found.sorted()) == [[0, 1], []]
  expect find(both.profiles, :later) == [[6], []]
}

fn expect_plain_namesakes(profiles: Profiles, side: Side) {
  people = side.people(profiles).map(brief => profiles.full(brief))
  expected = profiles.couples.map(couple => {
    forename = profiles.forenames.get(couple.bride_forename)
    surname = profiles.surnames.get(side.surname(couple))
    List.filled_by(people.size, at => u32(at)).filter(at => {
      people[at].sex != :male
        and score.agree(people[at].forename, forename)
        and score.agree(people[at].surname, surname)
    })
  })

  expect find(profiles, side).map(found => found.sorted()) == expected
}

test "asking everyone about every marriage finds the same people" (seed: Int, side: Side) {
  var rng = random.new(seed)
  expect_plain_namesakes(helpers.any_county(edit rng).profiles, side)
}

test "that's still so with more surnames than a vector has lanes" {
  truth = invented.county(1, 1500)
  marriages = register.parse(truth.register)
  both = County(census.parse(truth.earlier.text), census.parse(truth.later.text), marriages)
  expect Set.of(both.profiles.couples.map(couple => couple.bride_surname)).size > likeness.lanes
  expect_plain_namesakes(both.profiles, each(Side.all))
}
