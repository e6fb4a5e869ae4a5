// What is compared about each person: their names, birth year and sex, and if they may be a bride.
import parallel
import ./bride_rule { Bride }
import ./census { Census, Person, Sex, Side, max_age }
import ./legibility { is_illegible }
import ./name_table { Name, NameNumber, Names, illegible }
import ./rarity { Field, FieldNames, keep_illegible }
import ./register { Couple, Register }
import ./role { Role }
import ./words { Words }

pub const years_apart = 10

// Years are counted from the birth of the oldest person that the earlier census could hold.
pub type Year = u8 where it <= max_age + years_apart

// A field is none if it's illegible.
pub data Profile {
  forename: Name?,
  surname: Name?,
  birthplace: Name?,
  born: Year?,
  sex: Sex?,
  bride: Bride,
}

pub const no_year: u8 = 255

pub type YearCode = u8 where it <= max_age + years_apart or it == no_year

// A position in `sexes`.
pub type SexCode = u8 where it < 3

pub const sexes: [Sex?; 3] = [none, :male, :female]

pub inline fn sex_code(sex: Sex?) -> SexCode {
  if sex is some(known) { SexCode(1 + Int(known)) } else { 0 }
}

// A profile as it's stored, with numbers in place of its names.
pub data Brief {
  forename: NameNumber,
  surname: NameNumber,
  birthplace: NameNumber,
  year: YearCode,  // of birth
  sex: SexCode,
  bride: Bride,
  is_in_family: Bool = false,  // of the head of the household
}

pub inline fn Brief.is_male(self) -> Bool { @sex == sex_code(:male) }

pub spec fn Brief.name_in(self, field: Field) -> NameNumber {
  match field {
    :forename => @forename
    :surname => @surname
    :birthplace => @birthplace
  }
}

// A marriage's position is a u32, as a person's is.
pub type Couples = List<Couple> where it.size <= u32.max_value()

// `earlier` and `later` are in the order of their censuses' people. `couples` are the register's,
// in its order, with the numbers of names in place of words.
pub type Profiles {
  pub readonly forenames: Names,
  pub readonly surnames: Names,
  pub readonly birthplaces: Names,
  pub readonly earlier: List<Brief>,
  pub readonly later: List<Brief>,
  pub readonly couples: Couples = [],
}
  claim every brief in @earlier { brief.is_named_in(@forenames, @surnames, @birthplaces) }
  claim every brief in @later { brief.is_named_in(@forenames, @surnames, @birthplaces) }

pub fn Brief.is_named_in(self, forenames: Names, surnames: Names, birthplaces: Names) -> Bool {
  @forename < forenames.count()
    and @surname < surnames.count()
    and @birthplace < birthplaces.count()
}

// Makes up a county for a test, with one list of names for all three fields.
pub fn Profiles.made_up(
  names: Names,
  take earlier: List<Brief>,
  take later: List<Brief>,
) -> Profiles {
  require every brief in earlier { brief.is_named_in(names, names, names) }
  require every brief in later { brief.is_named_in(names, names, names) }

  Profiles { forenames: names, surnames: names, birthplaces: names, earlier, later }
}

pub inline fn Profiles.people(self, side: Side) -> [Brief] {
  if side == :earlier { @earlier } else { @later }
}

pub fn Profiles.full(self, brief: Brief) -> Profile {
  Profile {
    forename: @forenames.get(brief.forename),
    surname: @surnames.get(brief.surname),
    birthplace: @birthplaces.get(brief.birthplace),
    born: Year.of(brief.year),
    sex: sexes[brief.sex],
    bride: brief.bride,
  }
}

// What's illegible in someone's entry is illegible in their profile.
spec fn Brief.keeps_gaps(self, person: Person, people: Census) -> Bool {
  (if is_gap(people.forenames, person.forename) { @forename == illegible })
    and (if is_gap(people.surnames, person.surname) { @surname == illegible })
    and (if is_gap(people.birthplaces, person.birthplace) { @birthplace == illegible })
    and (person.age is none) == (@year == no_year)
    and (person.sex is none) == (@sex == 0)
}

spec fn is_gap(spellings: Words, number: u32) -> Bool {
  number < spellings.count() and is_illegible(spellings.at(number))
}

pub fn Profiles.new(earlier: Census, later: Census, register: Register? = none) -> Profiles {
  claim result.earlier.size == earlier.people.size and result.later.size == later.people.size
  claim every at, person in earlier.people { result.earlier[at].keeps_gaps(person, earlier) }
  claim every at, person in later.people { result.later[at].keeps_gaps(person, later) }

  fields = parallel.map(Field.all, field => rarity.names_in(field, earlier, later, register))
  (earlier_briefs, later_briefs) = parallel.both_complete(
    () => briefs_of(earlier, fields, :earlier),
    () => briefs_of(later, fields, :later),
  )

  Profiles {
    forenames: fields[Int(Field.forename)].names,
    surnames: fields[Int(Field.surname)].names,
    birthplaces: fields[Int(Field.birthplace)].names,
    earlier: earlier_briefs,
    later: later_briefs,
    couples: if register is some(given) { couples_of(given, fields) } else { [] },
  }
}

fn couples_of(register: Register, fields: [FieldNames]) -> List<Couple> {
  forenames = fields[Int(Field.forename)].in_register
  surnames = fields[Int(Field.surname)].in_register
  register.couples.map(couple => Couple {
    groom_forename: forenames[couple.groom_forename],
    groom_surname: surnames[couple.groom_surname],
    bride_forename: forenames[couple.bride_forename],
    bride_surname: surnames[couple.bride_surname],
  })
}

fn briefs_of(people: Census, fields: [FieldNames], side: Side) -> List<Brief> {
  proved require fields.size == Field.all.size and every at, field in Field.all {
    keep_illegible(fields[at].in_census(side), field.spellings(people))
  }

  claim result.size == people.people.size
  claim every at, person in people.people { result[at].keeps_gaps(person, people) }
  claim every brief in result {
    brief.is_named_in(
      fields[Int(Field.forename)].names,
      fields[Int(Field.surname)].names,
      fields[Int(Field.birthplace)].names,
    )
  }

  forenames = fields[Int(Field.forename)].in_census(side)
  surnames = fields[Int(Field.surname)].in_census(side)
  birthplaces = fields[Int(Field.birthplace)].in_census(side)
  parallel.map(people.people, person => {
    names = NameNumbers {
      forename: forenames[person.forename],
      surname: surnames[person.surname],
      birthplace: birthplaces[person.birthplace],
    }

    Brief(person, people.role(person), names, side)
  })
}

pub data NameNumbers { forename: NameNumber, surname: NameNumber, birthplace: NameNumber }

pub inline fn Brief.new(person: Person, role: Role?, names: NameNumbers, side: Side) -> Brief {
  now = if side == :earlier { max_age } else { max_age + years_apart }
  Brief {
    forename: names.forename,
    surname: names.surname,
    birthplace: names.birthplace,
    year: if person.age is some(age) { Year(now - age) } else { no_year },
    sex: sex_code(person.sex),
    bride: Bride.of(person.sex, role, side),
    is_in_family: role is some(known) and known.is_in_family,
  }
}
