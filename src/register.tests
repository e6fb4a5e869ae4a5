import random
import ./helpers { register_heading }
import ./sheet { Mistake }

fn names_in(register: Register) -> List<Text> {
  register.couples.map(couple => {
    "{register.forenames.at(couple.groom_forename)} {register.surnames.at(couple.groom_surname)}, "
      + "{register.forenames.at(couple.bride_forename)} {register.surnames.at(couple.bride_surname)}"
  })
}

test "a register's columns are in any order and case, and others and blank rows are ignored" {
  register = parse(
    "\u{feff}Bride_Surname,bride_forename,year,groom_surname,groom_forename,line,Page\r\n"
      + "Lee, Mary Ann ,1855,Moss,\"John \"\"Jack\"\"\",01,7a\r\n,,,,,,\r\n"
      + "?,,1856,Lee,Job,1,7"
  )

  expect names_in(register) == ["John \"Jack\" Moss, Mary Ann Lee", "Job Lee,  ?"]
  expect register.references
    == [Reference { page: "7a", line: 1 }, Reference { page: "7", line: 1 }]
}

fn mistake_in(text: Str) -> Mistake? {
  _ = parse(text) catch mistake { return mistake }
  none
}

test "a mistake in a register is reported with its line" {
  (row, message) = each(
    ("7,01,Job,Lee,Ann,Moss", "page 7 line 1 appears twice"),
    (",2,Job,Lee,Ann,Moss", "the page is missing"),
    ("7,?,Job,Lee,Ann,Moss", "the line \"?\" isn't a number"),
  )

  expect mistake_in("{register_heading}7,1,John,Brown,Mary,Lee\n\n{row}\n7,1,,,,\n")
    == Mistake { file_line: 4, message }
  expect mistake_in(register_heading.replace("bride_surname", "bride"))
    == Mistake { file_line: 1, message: "there's no column called bride_surname" }
}

test "a register's pages, lines and malformed rows are refused as a census's are" (seed: Int) {
  var rng = random.new(seed), marriages: Text = register_heading, people: Text = helpers.heading
  for _ in 0..4 {
    page = helpers.any_cell(edit rng, ["1", "2", "3", " 1", "01"])
    line = helpers.any_cell(edit rng, ["1", "2", "3", "4", "01"])
    end = if rng.chance(0.1) { helpers.one_of(edit rng, [",", "\"", "\r,"]) } else { "" }
    marriages.add("{page},{line},Job,Lee,Ann,Moss{end}\n")
    people.add("{page},{line},?,Ann,Moss,Head,F,30,Wick{end}\n")
  }

  var expected: Mistake? = none
  _ = census.parse(people) catch mistake { expected = mistake }
  expect mistake_in(marriages) == expected
}
