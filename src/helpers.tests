import random { Rng }
import ./candidate { Candidate }
import ./census { Census }
import ./county { Allowance, County }
import ./decisions { Decision, Decisions }
import ./register { Register }

pub const heading = "page,line,household,forename,surname,relation,sex,age,birthplace\n"
pub const decisions_heading = "decision,earlier_page,earlier_line,later_page,later_line\n"
pub const register_heading = "page,line,groom_forename,groom_surname,bride_forename,bride_surname\n"

pub const sample_1851: Str = embed "../sample/1851.csv"
pub const sample_1861: Str = embed "../sample/1861.csv"

// Each row starts at its household. They're all on page 1, and a row's line is its position.
pub fn census_text(rows: [Str]) -> Text {
  var text: Text = heading
  for line, row in rows { text.add("1,{line},{row}\n") }
  text
}

pub fn census_of(rows: [Str]) -> Census { census.parse(census_text(rows)) }

pub fn county_of(earlier: [Str], later: [Str]) -> County {
  County(census_of(earlier), census_of(later))
}

pub fn allowing(both: County, allowance: Allowance) -> County {
  County(both.earlier, both.later, both.register, allowance)
}

pub fn scoring(earlier: Size, later: Size, points: Int) -> Candidate {
  Candidate {
    earlier: u32(earlier),
    later: u32(later),
    own_points: 10,
    family_points: i16(points - 10),
  }
}

// The same, where 10 of the points are from a marriage.
pub fn marrying(earlier: Size, later: Size, points: Int, marriage: u32) -> Candidate {
  Candidate { ..scoring(earlier, later, points - 10), from_marriage: 10, marriage }
}

pub fn decided(made: [Decision]) -> Decisions {
  var decisions = Decisions()
  for decision in made { expect decisions.add(decision) }
  decisions
}

pub fn one_of(edit rng: Rng, choices: [Str]) -> Text { choices[rng.below(choices.size)] }

// Rows for `census_of`, with few names, so that many people are alike.
pub fn any_rows(edit rng: Rng, years_on: Int) -> List<Text> {
  var rows = List<Text>()
  for household in 0..1 + rng.below(3) {
    for _ in 0..1 + rng.below(if rng.chance(0.2) { 48 } else { 6 }) {
      cells = [
        if rng.chance(0.1) { "?" } else { "{household}" },
        one_of(edit rng, ["Ann", "Anna", "Hannah", "John", "Jno", "Joan", "?"]),
        one_of(edit rng, ["Lee", "Lee", "Lee", "Leer", "Moss", "?"]),
        one_of(edit rng, ["Head", "Wife", "Daur", "Lodger", "?"]),
        one_of(edit rng, ["M", "F", "F", "?"]),
        if rng.chance(0.1) { "?" } else { "{max(years_on + rng.between(-4, 20), 0)}" },
        one_of(edit rng, ["Wick", "Wich", "Saltby", "?"]),
      ]

      rows.push(cells.join(","))
    }
  }

  rows
}

const scraps: [Str] = [
  "a",
  "Lee",
  "é",
  "7",
  "0",
  "12",
  " ",
  ",",
  ", ",
  ";",
  "?",
  "[",
  "]",
  "(",
  ".",
  "/",
  "'",
  "\"\"",
  "-",
  "+",
  "=",
  "@",
  "\t",
  "\n",
  "\r",
  "\u{a0}",
  "\u{feff}",
  "＝",
  "true",
  "E5",
  "%",
  "123456789012",
  "Ashton under Lyne in the county of Lancaster",
]

// A quoted cell, which is now and then made of whatever could trouble a spreadsheet.
pub fn any_cell(edit rng: Rng, usual: [Str]) -> Text {
  if not rng.chance(0.15) { return one_of(edit rng, usual) }
  var cell = ""
  for _ in 0..rng.below(4) { cell.add(one_of(edit rng, scraps)) }
  "\"{cell}\""
}

// The cells of a census from the forename on.
pub fn any_entry(edit rng: Rng) -> Text {
  cells = [
    any_cell(edit rng, ["Ann", "Mary Ann", "?", "", "[illegible]"]),
    any_cell(edit rng, ["Lee", "O'Brien", "?", ""]),
    any_cell(edit rng, ["Head", "Wife", "Son-in-law", ""]),
    one_of(edit rng, ["M", "F", ""]),
    one_of(edit rng, ["0", "9", "10", "99", "100", ""]),
    any_cell(edit rng, ["Wick", "\"Wick, Wessex\"", ""]),
  ]

  cells.join(",")
}

// Each row starts at the groom's forename. They're all on page 7, and a row's line is its position.
pub fn register_of(rows: [Str]) -> Register {
  var text: Text = register_heading
  for line, row in rows { text.add("7,{line},{row}\n") }
  register.parse(text)
}

pub fn county_with(earlier: [Str], later: [Str], marriages: [Str]) -> County {
  County(census_of(earlier), census_of(later), register_of(marriages))
}

const brides: [Str] = ["Ann", "Anna", "Hannah", "Ann Elizabeth", "Joan", "John", "?"]
const grooms: [Str] = ["John", "Jno", "John Frederick", "Joan", "Silas", "?"]
const surnames: [Str] = ["Lee", "Lee", "Leer", "Lees", "Moss", "Moss", "Mosse", "Hall", "?"]

// A county with a register, and with few names, so that many marriages fit many pairs.
pub fn any_county(edit rng: Rng) -> County {
  (earlier, later) = (any_renamed_rows(edit rng, 0), any_renamed_rows(edit rng, 10))
  marriages = List.filled_by(rng.below(10), _ => {
    "{one_of(edit rng, grooms)},{one_of(edit rng, surnames)},"
      + "{one_of(edit rng, brides)},{one_of(edit rng, surnames)}"
  })

  county_with(earlier.map(row => row[..]), later.map(row => row[..]), marriages.map(row => row[..]))
}

fn any_renamed_rows(edit rng: Rng, years_on: Int) -> List<Text> {
  any_rows(edit rng, years_on).map(row => {
    if not rng.chance(0.3) { return row }
    row
      .replace(",Lee,", ",{one_of(edit rng, surnames)},")
      .replace(",Ann,", ",{one_of(edit rng, brides)},")
      .replace(",John,", ",{one_of(edit rng, grooms)},")
  })
}

pub fn any_decisions(edit rng: Rng, both: County) -> Decisions {
  var made = Decisions()
  for _ in 0..rng.below(12) {
    (a, b) = (rng.below(both.earlier.people.size), rng.below(both.later.people.size))
    kinds: [Decision] = [:same(a, b), :different(a, b), :not_in_later(a), :not_in_earlier(b)]
    _ = made.add(kinds[rng.below(kinds.size)])
  }

  made
}
