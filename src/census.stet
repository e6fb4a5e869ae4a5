// One transcribed census: its people, and the households that they live in.
import ./sheet { Headings, Sheet, unescaped }

pub const max_age = 130

pub type Age = Int where 0 <= it <= max_age
pub type Sex = male | female

// How someone is related to the head of the household.
pub type Role = head | wife | relative | unrelated

// Where someone is written in the enumerator's book.
pub data Reference { page: Text, line: Int }

// The texts are as they were transcribed. The fields after them are none if they're illegible.
pub data Person {
  reference: Reference,
  household: Size,  // a position in `Census.households`
  forename: Text,
  surname: Text,
  birthplace: Text,
  relation: Text,
  role: Role?,
  sex: Sex?,
  age: Age?,
}

pub data Household { label: Text, members: List<Size> }

pub type Census {
  pub readonly people: List<Person> = [],
  pub readonly households: List<Household> = [],
  by_reference: Map<Reference, Size> = Map(),
}

type Column = page | line | household | forename | surname | relation | sex | age | birthplace

inline fn cell(sheet: Sheet, column: Column) -> Str { sheet.cell(Int(column)) }

pub fn parse(text: Str) -> Census {
  headings = Headings(text, Column.all.map(column => column.name))
  var sheet = Sheet(text, headings, headings.end, text.size), census = Census {}
  var labels = Set<Text>(), open_household: Size? = none
  while sheet.next() {
    reference = read_reference(sheet, unescaped(cell(sheet, :page)), unescaped(cell(sheet, :line)))
    if census.by_reference.has(reference) { fail sheet.mistake("{reference} appears twice") }

    label = unescaped(cell(sheet, :household))
    var household = census.households.size
    if is_illegible(label) {
      // This person has no known housemates, and doesn't interrupt the household around them.
      census.households.push(Household { label, members: [] })
    } else if open_household is some(open) and census.households[open].label == label {
      household = open
    } else if labels.add(label) {
      census.households.push(Household { label, members: [] })
      open_household = household
    } else {
      fail sheet.mistake(
        "household {label} appeared earlier: keep its rows together, and give each its own label"
      )
    }

    census.households[household].members.push(census.people.size)
    census.by_reference[reference] = census.people.size
    census.people.push(read_person(sheet, reference, household))
  }

  census
}

// Returns the position of the person who is written there.
pub fn Census.find(self, reference: Reference) -> Size? { @by_reference.get(reference) }

Reference is Shown {
  fn text(self) -> Text { "page {@page} line {@line}" }
}

pub fn read_reference(sheet: Sheet, page: Str, line: Str) -> Reference {
  if page.is_empty() { fail sheet.mistake("the page is missing") }
  number = line.parse_digits(10) else fail sheet.mistake("the line \"{line}\" isn't a number")
  Reference { page, line: number }
}

// What transcribers write in place of something that they can't read.
const placeholders: [Str] = ["illegible", "unknown", "not known", "nk", "n.k", "ditto", "do"]
const decoration = ascii_set("[]()-.\" ")

pub fn is_illegible(field: Str) -> Bool {
  bare = field.trim_chars(decoration)
  bare.is_empty() or bare.has('?') or placeholders.any(word => bare.equals_no_case_ascii(word))
}

fn read_person(sheet: Sheet, reference: Reference, household: Size) -> Person {
  Person {
    reference,
    household,
    forename: unescaped(cell(sheet, :forename)),
    surname: unescaped(cell(sheet, :surname)),
    birthplace: unescaped(cell(sheet, :birthplace)),
    relation: unescaped(cell(sheet, :relation)),
    role: parse_role(unescaped(cell(sheet, :relation))),
    sex: read_sex(sheet),
    age: read_age(sheet),
  }
}

fn read_sex(sheet: Sheet) -> Sex? {
  field = unescaped(cell(sheet, :sex))
  if is_illegible(field) { return none }
  match field.lower_ascii()[..] {
    "m" | "male" => :male
    "f" | "female" => :female
    else => fail sheet.mistake("the sex \"{field}\" isn't M, F or ?")
  }
}

fn read_age(sheet: Sheet) -> Age? {
  field = unescaped(cell(sheet, :age))
  if is_illegible(field) { return none }
  age = parse_age(field)
    else fail sheet.mistake("the age \"{field}\" isn't 0 to {max_age}, a baby's such as 4m, or ?")
  age
}

const digits = ascii_set("0123456789")

// Returns an age in whole years. A baby's may be written in months, weeks or days.
fn parse_age(field: Str) -> Age? {
  end = field.skip(0, digits)
  number = try field[..end].parse_digits(10)
  per_year = match field[end..].trim().lower_ascii()[..] {
    "" => 1
    "m" | "mo" | "month" | "months" => 12
    "w" | "wk" | "week" | "weeks" => 52
    "d" | "day" | "days" => 365
    else => return none
  }

  Age.of(number / per_year)
}

// A relation is a relative's if it has a word that starts like this, after any "grand" or "step".
const kin_words: [Str] = [
  "son", "dau", "child", "father", "mother", "brother", "sister", "nephew", "niece", "uncle",
  "aunt", "cousin", "husband", "relat",
]

fn parse_role(field: Str) -> Role? {
  if is_illegible(field) { return none }
  relation = field.trim_chars(decoration).lower_ascii()
  if relation == "head" { return :head }
  if relation == "wife" { return :wife }

  words = relation.split_in(ascii_set(" -.")).list()
  is_kin = words.any(word => {
    stem = word.trim_prefix("grand").trim_prefix("step")
    kin_words.any(kin => stem.starts_with(kin))
  })

  if is_kin { :relative } else { :unrelated }
}
