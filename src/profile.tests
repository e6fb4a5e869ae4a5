import random
import ./helpers { census_of }

// What a later entry's relation says: whether she's a wife, and whether she's in the head's family.
fn read_from(relation: Str) -> (Bool, Bool) {
  brief = Profiles(census_of([]), census_of(["1,Ann,Lee,{relation},F,30,Wick"])).later[0]
  (brief.bride == :fits, brief.is_in_family)
}

test "a relation is understood whoever it's to, and however it's worded" {
  (who, is_kin) = each(("Wife", true), ("Daur", true), ("Sister", true), ("Servant", false))
  (whose, is_family) =
    each(("Head", true), ("Son", true), ("Wife", true), ("Lodger", false), ("Servant", false))
  wording = each("{whose}'s {who}", "{whose}’s {who}", "{whose}s {who}", "{who} of {whose}")
  for relation in [wording, wording.upper_ascii(), "{wording}."] {
    (is_wife, is_in_family) = read_from(relation)
    expect is_wife == (who == "Wife")
    expect is_in_family == (is_kin and is_family)
  }
}

test "a relation with a word to spare is understood" {
  expect read_from(each("His Wife", "2nd wife", "Wife (2nd)", "Wife to the head")) == (true, true)
  expect read_from(each("Head of Family", "Visitor (Sister)")) == (false, true)
  expect read_from(each("Midwife", "Head Nurse", "Housekeeper")) == (false, false)
}

test "an in-law is in the family of whoever she's an in-law to" {
  expect read_from(each("Daughter in law", "Daur-in-law", "Wife's sister in law")) == (false, true)
  expect read_from("Lodger's daughter in law") == (false, false)
}

// Each plain mark, and what pasted text may have in its place.
const look_alikes: [(Char, Str)] = [
  (
    ' ',
    "\t\n\u{b}\u{c}\r\u{85}\u{a0}\u{1680}\u{2000}\u{2001}\u{2002}\u{2003}\u{2004}\u{2005}\u{2006}\u{2007}\u{2008}\u{2009}\u{200a}\u{2028}\u{2029}\u{202f}\u{205f}\u{3000}",
  ),
  ('-', "\u{2010}\u{2011}\u{2013}"),
  ('\'', "‘’‚‛"),
  ('"', "“”„\u{201f}"),
]

fn pasted(edit rng: random.Rng, typed: Str) -> Text {
  var text = ""
  for char in typed.chars {
    others = look_alikes.first_where(((mark, _)) => mark == char)?.1.char_list() else [char]
    text.push_char(others[rng.below(others.size)])
  }

  text
}

const cell_words: [Str] = [
  "Not", "Known", "N", "K", "Do", "Unknown", "n/a", "Mary", "Ann", "Wm", "J", "Son", "s", "Wife",
  "Husband", "Daur", "in", "law", "of", "Lodger", "4", "m", "",
]

const usual_cells: [Str] = [
  "Not Known",
  "\"Unknown\"",
  "Kent \"",
  "Kent ''",
  "Kent Do",
  "Sm--h",
  "Polly-Ann",
  "Son's Wife",
  "Wife (Husband at sea)",
  "Daughter-in-law",
  "Sister in law",
  "Wife of Lodger",
]

fn any_typed_cell(edit rng: random.Rng) -> Text {
  if rng.chance(0.5) { return helpers.one_of(edit rng, usual_cells) }
  var cell = helpers.one_of(edit rng, cell_words)
  for _ in 0..rng.below(4) {
    cell.add(helpers.one_of(edit rng, [" ", " ", "-", "'", "\"", " \"", ", "]))
    cell.add(helpers.one_of(edit rng, cell_words))
  }

  cell
}

fn as_row(cells: [Text]) -> Text {
  cells.map(cell => "\"{cell.replace("\"", "\"\"")}\"").join(",")
}

// All that the scores are made from, if one row is in both censuses and another is in the register.
// It's none if the row is refused.
fn all_that_counts(person: [Text], marriage: [Text]) -> (List<Profile>, List<Name?>, List<Bool>)? {
  people = census_of([as_row(person)]) catch _ { return none }
  profiles = Profiles(people, people, helpers.register_of([as_row(marriage)]))
  couple = profiles.couples[0]
  (
    (profiles.earlier + profiles.later).map(brief => profiles.full(brief)),
    [couple.groom_forename, couple.bride_forename].map(name => profiles.forenames.get(name))
      + [couple.groom_surname, couple.bride_surname].map(name => profiles.surnames.get(name)),
    [people.is_label_legible[0], profiles.later[0].is_in_family],
  )
}

test "every field counts the same with pasted spaces, hyphens and quotes as with plain ones" (
  seed: Int,
) {
  var rng = random.new(seed)
  for _ in 0..10 {
    var person = List.filled_by(7, _ => any_typed_cell(edit rng))
    if rng.chance(0.8) { person[4] = "F" }
    if rng.chance(0.8) {
      person[5] = helpers.one_of(edit rng, ["30", "30", "18 months", "4 \""])
    }

    marriage = List.filled_by(4, _ => any_typed_cell(edit rng))
    expect all_that_counts(person, marriage) == all_that_counts(
      person.map(cell => pasted(edit rng, cell)),
      marriage.map(cell => pasted(edit rng, cell)),
    )
  }
}
