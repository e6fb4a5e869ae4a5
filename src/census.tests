import ./helpers { census_of, heading, sample_1851 }
import ./sheet { Mistake }

fn mistake_in(text: Str) -> Text {
  _ = parse(text) catch Mistake(mistake) { return "{mistake.file_line}: {mistake.message}" }
  "none"
}

test "reads people and their households" {
  census = parse(sample_1851)
  expect census.people.size == 20
  expect census.households.map(household => household.members.size) == [6, 4, 4, 5, 1]
  expect census.find(Reference { page: "4", line: 2 }) == 11
  expect census.find(Reference { page: "4", line: 11 }) is none
  expect census.people[11] == Person {
    reference: Reference { page: "4", line: 2 },
    household: 2,
    forename: "Eliza",
    surname: "Smith",
    birthplace: "Ashcombe",
    relation: "Wife",
    role: :wife,
    sex: :female,
    age: 35,
  }
}

test "reads a spreadsheet's export, with its own order of columns and empty rows" {
  census = parse(
    "\u{feff}Age, Sex ,Notes,Relation,Surname,Forename,Birthplace,Household,Line,Page\r\n"
      + "7,f,blot,Daur, Lee ,Ann,\"Wick, Wessex\",1,2,9a\r\n,,,,,,,,,\r\n"
  )

  expect census.people.map(person => "{person.reference} {person.surname} {person.birthplace}")
    == ["page 9a line 2 Lee Wick, Wessex"]
}

test "illegible fields" {
  field = each("", "?", "4?", "[illegible]", "---", "N.K.", "Unknown", "Do.")
  person = census_of(["1,Ann,Lee,{field},{field},{field},Wick"]).people[0]
  expect person.role is none and person.sex is none and person.age is none
}

test "people whose household is illegible aren't each other's housemates" {
  census = census_of(["1,,,,,,", "?,,,,,,", "?,,,,,,", "1,,,,,,"])
  expect census.households.map(household => household.members) == [[0, 3], [1], [2]]
}

expect parse_age("130") == 130 and parse_age("18 months") == 1 and parse_age("3W") == 0
expect ["131", "-1", "m", "4 score", "99999999999999999999"].all(age => parse_age(age) is none)

expect ["Son", "Daur.", "Grandson", "Step-daughter", "Wife's Sister", "Mother in law"].all(
  relation => parse_role(relation) == :relative
)

expect ["Servant", "Lodger", "Prisoner", "Mason"].all(word => parse_role(word) == :unrelated)

test "a mistake is reported with its line in the file" {
  ann = "1,1,1,Ann,Lee,Head,F,30,Wick\n"
  expect mistake_in("page,line\n") == "1: there's no column called household"
  expect mistake_in(heading + ann + ann) == "3: page 1 line 1 appears twice"
  expect mistake_in(heading + ",1,1,,,,,,\n") == "2: the page is missing"
  expect mistake_in(heading + "1,x,1,,,,,,\n") == "2: the line \"x\" isn't a number"
  expect mistake_in(heading + "1,1,1,,,,30,F,\n") == "2: the sex \"30\" isn't M, F or ?"
  expect mistake_in(heading + "1,1,1,,,,F,1821,\n")
    == "2: the age \"1821\" isn't 0 to 130, a baby's such as 4m, or ?"
  expect mistake_in(heading + ann + "1,2,2,,,,,,\n1,3,1,,,,,,\n").starts_with("4: household 1 app")
  expect mistake_in(heading + ann + "1,2\n").starts_with("3: ")
}
