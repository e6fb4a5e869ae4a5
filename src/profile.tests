import random
import /test/invented
import ./helpers { census_of }

expect points_for_odds(1, 1) == 0 and points_for_odds(3, 2) == 1 and points_for_odds(1024, 1) == 20
expect weight_of(5, 5) == min_weight and weight_of(1, 1_000_000) == max_weight

test "names are counted over both censuses, in all their forms" {
  profiles = Profiles(
    census_of(["1,Wm,Lee,Head,M,30,?", "1,Silas,Lee,Son,M,3,?", "2,Bill,Lee,Head,M,?,?"]),
    census_of(["1,William,Lee,Head,M,40,?"] + List.filled(12, "2,Ann,Lee,Wife,F,40,?")),
  )

  earlier = profiles.earlier.map(each => profiles.full(each))
  expect earlier.map(each => each.forename?.weight) == [4, 8, 4]
  expect earlier[0].birthplace is none and earlier[2].born is none
  expect profiles.earlier[0] == profiles.later[0]
}

test "people whose names are illegible change nobody else's profile" (seed: Int, count: u8) {
  var rng = random.new(seed)
  (earlier, later) = (helpers.any_rows(edit rng, 0), helpers.any_rows(edit rng, 10))
  blotted: List<Text> = List.filled(count, "?,?,?,Head,M,40,?")
  expect profiles_of(earlier, later + blotted) == profiles_of(earlier, later)
}

// The earlier people's profiles.
fn profiles_of(earlier: [Text], later: [Text]) -> List<Profile> {
  both = helpers.county_of(earlier.map(row => row[..]), later.map(row => row[..]))
  both.profiles.earlier.map(brief => both.profiles.full(brief))
}

// One field's name for everyone in both censuses, worked out a person at a time.
fn plain_names(keys: [Text?]) -> List<Name?> {
  population = keys.count(key => key is not none)
  signatures = keys.map(key => key.map(legible => Signature(legible.replace(" ", ""))))
  keys.map(key => {
    words = (try key).words().list()
    signature = Signature(words.join(""))
    Name {
      signature,
      weight: weight_of(signatures.count(other => other == signature), population),
      first: if words.size > 1 { Signature(words[0]) } else { none },
    }
  })
}

fn plain_keys(people: Census, field: Field) -> List<Text?> {
  people.people.map(person => match field {
    :forename => spelling.forename_key(people.forenames.at(person.forename))
    :surname => spelling.key(people.surnames.at(person.surname))
    :birthplace => spelling.key(people.birthplaces.at(person.birthplace))
  })
}

test "everyone has the plain version's names" (seed: Int) {
  truth = invented.varied_county(seed, 40, invented.Variety {
    surnames: 30,
    parishes: 9,
    middle_name_chance: 0.2,
  })

  (earlier, later) = (census.parse(truth.earlier.text), census.parse(truth.later.text))
  profiles = Profiles(earlier, later)
  everyone = (profiles.earlier + profiles.later).map(brief => profiles.full(brief))
  expected =
    Field.all.map(field => plain_names(plain_keys(earlier, field) + plain_keys(later, field)))
  expect everyone.map(each => each.forename) == expected[0]
  expect everyone.map(each => each.surname) == expected[1]
  expect everyone.map(each => each.birthplace) == expected[2]
}

// What a later entry's relation says: whether she's a wife, and whether she's in the head's family.
fn read_from(relation: Str) -> (Bool, Bool) {
  brief = Profiles(census_of([]), census_of(["1,Ann,Lee,{relation},F,30,Wick"])).later[0]
  (brief.bride == :fits, brief.is_in_family)
}

test "a relation is understood whoever it's to, and however it's worded" {
  (who, is_kin) = each(("Wife", true), ("Daur", true), ("Sister", true), ("Servant", false))
  (whose, is_family) =
    each(("Head", true), ("Son", true), ("Wife", true), ("Lodger", false), ("Servant", false))
  wording = each("{whose}'s {who}", "{whose}’s {who}", "{whose}s {who}", "{who} of {whose}")
  for relation in [wording, wording.upper_ascii(), "{wording}."] {
    (is_wife, is_in_family) = read_from(relation)
    expect is_wife == (who == "Wife")
    expect is_in_family == (is_kin and is_family)
  }
}

test "a relation with a word to spare is understood" {
  expect read_from(each("His Wife", "2nd wife", "Wife (2nd)", "Wife to the head")) == (true, true)
  expect read_from(each("Head of Family", "Visitor (Sister)")) == (false, true)
  expect read_from(each("Midwife", "Head Nurse", "Housekeeper")) == (false, false)
}

test "an in-law is in the family of whoever she's an in-law to" {
  expect read_from(each("Daughter in law", "Daur-in-law", "Wife's sister in law")) == (false, true)
  expect read_from("Lodger's daughter in law") == (false, false)
}

const parish: [Str] = [
  "1,Mary Ann,Smith,Head,F,30,Wick",
  "1,John,Smith,Son,M,3,Wick",
  "2,John,Lee,Head,M,60,Wick",
  "2,John,Lee,Son,M,30,Wick",
]

test "the register's names are read as a census's are, and weighed on the censuses alone" {
  marriages: List<Str> = List.filled(each(1, 50), "Jno,Smyth,Maryann,Thackray")
  profiles = helpers.county_with(parish, parish, marriages + ["J.,Sm?th,,[Lee]"]).profiles
  couple = profiles.couples[0]
  expect couple.groom_forename == profiles.earlier[1].forename
  expect couple.groom_surname == profiles.earlier[1].surname
  expect profiles.forenames.get(couple.bride_forename)?.weight == 4
  expect profiles.surnames.get(couple.bride_surname)?.weight == 28
  expect profiles.couples.last()
    == Couple { groom_forename: 0, groom_surname: 0, bride_forename: 0, bride_surname: 0 }

  without = helpers.county_of(parish, parish).profiles
  expect profiles.earlier.map(brief => profiles.full(brief))
    == without.earlier.map(brief => without.full(brief))
}

test "a register's names weigh 28 if the censuses have no legible ones" {
  profiles = helpers.county_with([], ["1,?,?,Head,F,30,Wick"], ["John,Lee,Ann,Moss"]).profiles
  expect profiles.surnames.get(profiles.couples[0].groom_surname)?.weight == 28
}

// Each plain mark, and what pasted text may have in its place.
const look_alikes: [(Char, Str)] = [
  (
    ' ',
    "\t\n\u{b}\u{c}\r\u{85}\u{a0}\u{1680}\u{2000}\u{2001}\u{2002}\u{2003}\u{2004}\u{2005}\u{2006}\u{2007}\u{2008}\u{2009}\u{200a}\u{2028}\u{2029}\u{202f}\u{205f}\u{3000}",
  ),
  ('-', "\u{2010}\u{2011}\u{2013}"),
  ('\'', "‘’‚‛"),
  ('"', "“”„\u{201f}"),
]

fn pasted(edit rng: random.Rng, typed: Str) -> Text {
  var text = ""
  for char in typed.chars {
    others = look_alikes.first_where(((mark, _)) => mark == char)?.1.char_list() else [char]
    text.push_char(others[rng.below(others.size)])
  }

  text
}

const cell_words: [Str] = [
  "Not", "Known", "N", "K", "Do", "Unknown", "n/a", "Mary", "Ann", "Wm", "J", "Son", "s", "Wife",
  "Husband", "Daur", "in", "law", "of", "Lodger", "4", "m", "",
]

const usual_cells: [Str] = [
  "Not Known",
  "\"Unknown\"",
  "Kent \"",
  "Kent ''",
  "Kent Do",
  "Sm--h",
  "Polly-Ann",
  "Son's Wife",
  "Wife (Husband at sea)",
  "Daughter-in-law",
  "Sister in law",
  "Wife of Lodger",
]

fn any_typed_cell(edit rng: random.Rng) -> Text {
  if rng.chance(0.5) { return helpers.one_of(edit rng, usual_cells) }
  var cell = helpers.one_of(edit rng, cell_words)
  for _ in 0..rng.below(4) {
    cell.add(helpers.one_of(edit rng, [" ", " ", "-", "'", "\"", " \"", ", "]))
    cell.add(helpers.one_of(edit rng, cell_words))
  }

  cell
}

fn as_row(cells: [Text]) -> Text {
  cells.map(cell => "\"{cell.replace("\"", "\"\"")}\"").join(",")
}

// All that the scores are made from, if one row is in both censuses and another is in the register.
// It's none if the row is refused.
fn all_that_counts(person: [Text], marriage: [Text]) -> (List<Profile>, List<Name?>, List<Bool>)? {
  people = census_of([as_row(person)]) catch _ { return none }
  profiles = Profiles(people, people, helpers.register_of([as_row(marriage)]))
  couple = profiles.couples[0]
  (
    (profiles.earlier + profiles.later).map(brief => profiles.full(brief)),
    [couple.groom_forename, couple.bride_forename].map(name => profiles.forenames.get(name))
      + [couple.groom_surname, couple.bride_surname].map(name => profiles.surnames.get(name)),
    [people.is_label_legible[0], profiles.later[0].is_in_family],
  )
}

test "every field counts the same with pasted spaces, hyphens and quotes as with plain ones" (
  seed: Int,
) {
  var rng = random.new(seed)
  for _ in 0..10 {
    var person = List.filled_by(7, _ => any_typed_cell(edit rng))
    if rng.chance(0.8) { person[4] = "F" }
    if rng.chance(0.8) {
      person[5] = helpers.one_of(edit rng, ["30", "30", "18 months", "4 \""])
    }

    marriage = List.filled_by(4, _ => any_typed_cell(edit rng))
    expect all_that_counts(person, marriage) == all_that_counts(
      person.map(cell => pasted(edit rng, cell)),
      marriage.map(cell => pasted(edit rng, cell)),
    )
  }
}
