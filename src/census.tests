import csv
import random { Rng }
import unicode
import ./helpers { census_of, heading, one_of, sample_1851 }

// A person, with their words written out.
data Row {
  reference: Reference,
  household: Size,
  label: Text,
  forename: Text,
  surname: Text,
  birthplace: Text,
  relation: Text,
  role: Role?,
  sex: Sex?,
  age: Age?,
}

fn Census.rows(self) -> List<Row> {
  @people.map(person => Row {
    reference: @reference(person),
    household: person.household,
    label: @label(person.household),
    forename: @forenames.at(person.forename),
    surname: @surnames.at(person.surname),
    birthplace: @birthplaces.at(person.birthplace),
    relation: @relations.at(person.relation),
    role: @role(person),
    sex: person.sex,
    age: person.age,
  })
}

fn Census.members(self) -> List<List<u32>> {
  List.filled_by(@households.count(), at => copy @households.members(at))
}

fn mistake_in(text: Str) -> Text {
  _ = parse(text) catch Mistake(mistake) { return "{mistake.file_line}: {mistake.message}" }
  "none"
}

test "a census gives its people and their households" {
  census = parse(sample_1851)
  expect census.people.size == 20
  expect census.members().map(members => members.size) == [6, 4, 4, 5, 1]
  expect census.find(Reference { page: "4", line: 2 }) == 11
  expect census.find(Reference { page: "4", line: 11 }) is none
  expect census.rows()[11] == Row {
    reference: Reference { page: "4", line: 2 },
    household: 2,
    label: "13",
    forename: "Eliza",
    surname: "Smith",
    birthplace: "Ashcombe",
    relation: "Wife",
    role: Role { is_wife: true, is_in_family: true },
    sex: :female,
    age: 35,
  }
}

test "a spreadsheet's export is read, with its own order of columns and empty rows" {
  census = parse(
    "\u{feff}Age, Sex ,Notes,Relation,Surname,Forename,Birthplace,Household,Line,Page\r\n"
      + "7,f,blot,Daur, Lee ,Ann,\"Wick, Wessex\",1,2,9a\r\n,,,,,,,,,\r\n"
  )

  expect census.rows().map(person => "{person.reference} {person.surname} {person.birthplace}")
    == ["page 9a line 2 Lee Wick, Wessex"]
}

test "two columns that are ignored may have one heading" {
  expect parse("{heading.trim()},Notes,Notes\n1,1,1,Ann,Lee,Head,F,30,Wick,a,b\n").people.size == 1
}

test "a space of any kind around a cell is ignored" {
  space = each(" ", "\u{a0}", "\u{2009}")
  cells = ["1", "2", "1", "Ann", "Lee", "Wife", "F", "30", "Wick"]
  padded = cells.map(cell => "{cell}{space}").join(",")
  census = parse("{heading}1,1,1,John,Lee,Head,M,30,Wick\n{space}{padded}\n")
  expect census.rows()
    == parse("{heading}1,1,1,John,Lee,Head,M,30,Wick\n{cells.join(",")}\n").rows()
}

test "a non-breaking space doesn't make a label another household's" {
  expect census_of(["1,,,,,,", "1\u{a0},,,,,,"]).members() == [[0, 1]]
}

test "inside a label or a page, a pasted space or hyphen isn't a plain one" {
  (typed, pasted) = each(("A 1", "A\u{a0}1"), ("A-1", "A\u{2013}1"))
  census = parse("{heading}{typed},1,{typed},,,,,,\n{pasted},1,{pasted},,,,,,\n")
  expect census.members() == [[0], [1]]
  expect census.find(Reference { page: pasted, line: 1 }) == 1
}

test "a relation, sex or age that's marked as illegible is read as none" {
  field = each("", "?", "4?", "[illegible]", "---", "N.K.", "Unknown", "Do.", "[unreadable]", "_4")
  person = census_of(["1,Ann,Lee,{field},{field},{field},Wick"]).rows()[0]
  expect person.role is none and person.sex is none and person.age is none
}

test "people whose household is illegible aren't each other's housemates" {
  label = each("?", "[unreadable]", "1__", "[illegible]2")
  census = census_of(["1,,,,,,", "{label},,,,,,", "{label},,,,,,", "1,,,,,,"])
  expect census.members() == [[0, 3], [1], [2]]
}

test "a label may have marks that a name couldn't" {
  label = each("ED3_12a", "[12]", "12*")
  expect census_of(["{label},,,,,,", "{label},,,,,,"]).members() == [[0, 1]]
}

expect parse_age("130") == 130 and parse_age("18 months") == 1 and parse_age("3W") == 0
expect ["131", "-1", "m", "4 score", "99999999999999999999"].all(age => parse_age(age) is none)

test "a mistake in a census is reported with its line in the file" {
  ann = "1,1,1,Ann,Lee,Head,F,30,Wick\n"
  expect mistake_in("page,line\n") == "1: there's no column called household"
  expect mistake_in(heading + ann + ann) == "3: page 1 line 1 appears twice"
  expect mistake_in(heading + ",1,1,,,,,,\n") == "2: the page is missing"
  expect mistake_in(heading + "1,x,1,,,,,,\n") == "2: the line \"x\" isn't a number"
  expect mistake_in(heading + "1,1,1,,,,30,F,\n") == "2: the sex \"30\" isn't M, F or ?"
  expect mistake_in(heading + "1,1,1,,,,F,1821,\n")
    == "2: the age \"1821\" isn't 0 to 130, a baby's such as 4m, or ?"
  expect mistake_in(heading + ann + "1,2,2,,,,,,\n1,3,1,,,,,,\n").starts_with("4: household 1 app")
  expect mistake_in(heading + ann + "1,2\n").starts_with("3: ")
}

// The plain version reads a row at a time, and stops at the first mistake, which it returns as its
// line and first words.
fn plain_parse(text: Str) -> List<Row> {
  var reader = csv.named_reader(text, ','), rows = List<Row>()
  var households: Size = 0, open: Row? = none
  while reader.next() {
    cells = reader.row.map(each => copy unicode.trim(each))
    [page, line, label, forename, surname, relation, sex, age, birthplace] =
      cells else panic("9 cells")
    if cells.all(each => each.is_blank()) { continue }

    at = reader.line
    if page.is_empty() { fail Mistake { file_line: at, message: "the page" } }
    number = line.parse_digits(10) else fail Mistake { file_line: at, message: "the line" }
    reference = Reference { page, line: number }
    if rows.any(row => row.reference == reference) {
      fail Mistake { file_line: at, message: "{reference} appears" }
    }

    var household = households
    if open is some(before) and before.label == label {
      household = before.household
    } else if is_illegible_label(label) or not rows.any(row => row.label == label) {
      households += 1
    } else {
      fail Mistake { file_line: at, message: "household {label} appeared" }
    }

    known_sex: Sex? = match sex.lower_ascii()[..] {
      "m" | "male" => :male
      "f" | "female" => :female
      else => none
    }

    if known_sex is none and not is_illegible(sex) {
      fail Mistake { file_line: at, message: "the sex \"{sex}\"" }
    }

    if parse_age(age) is none and not is_illegible(age) {
      fail Mistake { file_line: at, message: "the age \"{age}\"" }
    }

    row = Row {
      reference,
      household,
      label,
      forename,
      surname,
      birthplace,
      relation,
      role: Role.of(relation),
      sex: known_sex,
      age: parse_age(age),
    }

    if not is_illegible_label(label) { open = row }
    rows.push(row)
  }

  rows
}

fn any_census(edit rng: Rng) -> Text {
  var text: Text = heading, household = 0
  slip_chance = [0.0, 0.01, 0.2][rng.below(3)]
  for row in 0..rng.below(40) {
    household += rng.below(2)
    cells = [
      one_of(edit rng, ["1", "2", "9a", "\"f.\"\"3\"\"\""]),
      one_of(edit rng, ["{40 - row}", "0{40 - row}", " {40 - row} "]),
      one_of(edit rng, ["{household}", "\"{household}\"", "?"]),
      one_of(edit rng, ["Ann", " Ann", "\"Ann \"\"Nan\"\"\"", ""]),
      one_of(edit rng, ["Lee", "Brontë", "?"]),
      one_of(edit rng, ["Head", "wife", "Son", "Lodger", "-"]),
      one_of(edit rng, ["M", "F", "f", "Male", "?"]),
      one_of(edit rng, ["0", "7", "07", "99", "130", "4m", "?"]),
      one_of(edit rng, ["Wick", "\"Wick,\nWessex\""]),
    ].map(each => {
      if rng.chance(slip_chance) {
        one_of(edit rng, ["", "0", "40", "x", "\"\"\"x\""])
      } else {
        each
      }
    })

    text.add(cells.join(",") + one_of(edit rng, ["\n", "\r\n", "\n\n", "\n,,,,,,,,\n"]))
  }

  text
}

test "a census read in any pieces gives the plain version's people, or its first mistake" (
  seed: Int,
  size: u8,
) {
  var rng = random.new(seed)
  text = any_census(edit rng)
  expected = plain_parse(text) catch Mistake(first) {
    _ = parse(text, size) catch Mistake(found) {
      expect found.file_line == first.file_line and found.message.starts_with(first.message)
      return
    }

    panic("the mistake was missed")
  }

  census = parse(text, size)
  expect census.rows() == expected
  for position, row in expected { expect census.find(row.reference) == position }
}
