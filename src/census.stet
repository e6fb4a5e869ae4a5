// One transcribed census: its people, and the households that they live in.
import parallel
import ./grouping { Groups }
import ./legibility { is_illegible, is_illegible_label }
import ./pasted { plainly }
import ./role { Role }
import ./sheet { Headings, Mistake, Sheet, count_bytes, line_at, unescaped }
import ./words { Index, Words }

pub const max_age = 130

pub type Age = u8 where it <= max_age
pub type Sex = male | female

// One of the two censuses.
pub type Side = earlier | later

// Where someone is written in the enumerator's book.
pub data Reference { page: Text, line: Int }

// The fields up to `relation` are numbers of the census's words. The last two are none if they're
// illegible.
pub data Person {
  page: u32 = 0,
  line: u32 = 0,
  household: u32 = 0,  // a group in `Census.households`, and until those are known, a label
  forename: u32 = 0,
  surname: u32 = 0,
  birthplace: u32 = 0,
  relation: u32 = 0,
  sex: Sex? = none,
  age: Age? = none,
}

// The texts are as they were transcribed, except that a line number has no leading zeros.
pub type Census {
  pub readonly people: List<Person>,
  pub readonly households: Groups,
  pub readonly pages: Index,
  pub readonly lines: Index,
  pub readonly labels: Words,
  pub readonly forenames: Words,
  pub readonly surnames: Words,
  pub readonly birthplaces: Words,
  pub readonly relations: Words,
  pub readonly label_of_household: List<u32>,
  pub readonly is_label_legible: List<Bool>,  // by household
  role_of_relation: List<Role?>,
  by_page: Groups,  // each in order of `Person.line`
}
  // Everyone is among the members of their household.
  claim every position, person in @people { @households.has(person.household, position) }

pub inline fn Census.role(self, person: Person) -> Role? { @role_of_relation[person.relation] }

pub fn Census.label(self, household: Size) -> Str { @labels.at(@label_of_household[household]) }

pub fn Census.reference(self, person: Person) -> Reference { reference_in(@pages, @lines, person) }

fn reference_in(pages: Index, lines: Index, person: Person) -> Reference {
  line = lines.words.at(person.line).parse_digits(10) else panic("it was checked as it was read")
  Reference { page: pages.words.at(person.page), line }
}

// Returns the position of the person who is written there.
pub fn Census.find(self, reference: Reference) -> Size? {
  @find_written(reference.page, "{reference.line}")
}

// The same, for a line number that's written with no leading zeros.
pub fn Census.find_written(self, page: Str, line_number: Str) -> Size? {
  on_page = @by_page.members(try @pages.find(page))
  line = try @lines.find(line_number)

  // Pages mostly have the same lines, in the same order.
  if on_page.get(line) is some(guess) and @people[guess].line == line { return guess }

  position = try on_page.get(on_page.partition_point(each => @people[each].line < line))
  if @people[position].line == line { position } else { none }
}

type Column = page | line | household | forename | surname | relation | sex | age | birthplace

inline fn cell(sheet: Sheet, column: Column) -> Str { sheet.cell(Int(column)) }

// What one core has read of a file, with words of its own for each column.
type Piece { words: List<Words>, count: Size, mistake: Mistake? }

type PieceReader { indexes: List<Index>, count: Size = 0 }

// More pieces would have more words in common to merge.
const piece_count = 4

// The file is read in pieces, side by side.
pub fn parse(text: Str, piece_size: Size? = none) -> Census {
  headings = Headings(text, Column.all.map(column => column.name))
  bounds = headings.pieces(text, piece_size else max(text.size / piece_count, 1 << 20))

  // Each piece gets room for as many rows as it could have.
  var places: List<Int> = [0]
  for at in 1..bounds.size {
    rows = text.bytes[bounds[at - 1]..bounds[at]]
    places.push(places[at - 1] + min(count_bytes(rows, '\n'), rows.size / headings.width) + 1)
  }

  var people = List.filled(places[places.size - 1], Person {})
  var pieces = parallel.map_parts(edit people, places, (at, edit room) => {
    read_piece(Sheet(text, headings, bounds[at], bounds[at + 1]), edit room)
  })

  // Nothing after the first mistake counts, but one between rows may come before it.
  if pieces.find_where(piece => piece.mistake is not none) is some(at) { pieces.truncate(at + 1) }
  census = assemble(joined(edit people, places, pieces), people) catch Clash(clash) {
    fail Mistake { file_line: line_of(text, headings, clash.position), message: clash.message }
  }

  if pieces.last()?.mistake is some(mistake) { fail mistake }
  census
}

fn read_piece(take sheet: Sheet, edit room: [Person]) -> Piece {
  var reader = PieceReader { indexes: Column.all.map(_ => Index()) }, mistake: Mistake? = none
  reader.read_rows(edit sheet, edit room) catch Mistake(first) { mistake = first }
  words = Column.all.map(column => taken(edit reader.indexes, column).into_words())
  Piece { words, count: reader.count, mistake }
}

fn PieceReader.read_rows(edit self, edit sheet: Sheet, edit room: [Person]) {
  while sheet.next() {
    (page, line) = (cell(sheet, :page), cell(sheet, :line))
    is_usual = not page.is_empty()
      and 1 <= line.size <= 18
      and line[0] != '0'
      and line.bytes.all(byte => byte.is_digit())
    line_number = if is_usual {
      @number(:line, line)
    } else {
      @number(:line, "{read_reference(sheet, unescaped(page), unescaped(line)).line}")
    }

    edit person = room[@count]
    person = Person {
      page: @number(:page, page),
      line: line_number,
      household: @number(:household, cell(sheet, :household)),
      forename: @number(:forename, cell(sheet, :forename)),
      surname: @number(:surname, cell(sheet, :surname)),
      birthplace: @number(:birthplace, cell(sheet, :birthplace)),
      relation: @number(:relation, cell(sheet, :relation)),
    }

    // The row counts from here, since a clash with another is reported before its sex or age.
    @count += 1
    person.sex = read_sex(sheet)
    person.age = read_age(sheet)
  }
}

inline fn PieceReader.number(edit self, column: Column, word: Str) -> u32 {
  @indexes[Int(column)].number(word)
}

// One column's words from all the pieces, and the new numbers for each piece's.
type Merged { index: Index, renumbering: List<List<u32>> }

fn merged(pieces: [Piece], column: Column) -> Merged {
  var index = Index()
  renumbering = pieces.map(piece => {
    local = piece.words[Int(column)]
    List.filled_by(local.count(), number => {
      word = local.at(number)
      if word.has('"') { index.number(unescaped(word)) } else { index.number(word) }
    })
  })

  Merged { index, renumbering }
}

// Gives the people the whole census's numbers, and closes the gaps between pieces. Returns an index
// for each column.
fn joined(edit people: List<Person>, places: [Int], pieces: [Piece]) -> List<Index> {
  columns = parallel.map(Column.all, column => merged(pieces, column))
  var count: Size = 0
  for at, piece in pieces {
    new = columns.map(column => column.renumbering[at][..])
    for offset in 0..piece.count {
      person = people[places[at] + offset]
      people[count + offset] = Person {
        ..person,
        page: new[Int(Column.page)][person.page],
        line: new[Int(Column.line)][person.line],
        household: new[Int(Column.household)][person.household],
        forename: new[Int(Column.forename)][person.forename],
        surname: new[Int(Column.surname)][person.surname],
        birthplace: new[Int(Column.birthplace)][person.birthplace],
        relation: new[Int(Column.relation)][person.relation],
      }
    }

    count += piece.count
  }

  people.truncate(count)
  var indexes = List<Index>()
  for column in take columns { indexes.push(take column.index) }
  indexes
}

// A row that doesn't agree with an earlier one.
data Clash { position: Size, message: Text }

fn assemble(take indexes: List<Index>, take people: List<Person>) -> Census {
  labels = taken(edit indexes, :household).into_words()
  is_legible = List.filled_by(labels.count(), number => not is_illegible_label(labels.at(number)))
  (label_of_household, reopened) = number_households(edit people, is_legible)
  is_label_legible = label_of_household.map(label => is_legible[label])
  (households, (by_page, repeat)) = parallel.both_complete(
    () => Groups(reopened else people.size, label_of_household.size, at => people[at].household),
    () => sorted_by_page(people, indexes[Int(Column.page)].words.count()),
  )

  (pages, lines) = (taken(edit indexes, :page), taken(edit indexes, :line))
  if repeat is some(position) and position <= (reopened else position) {
    fail Clash { position, message: "{reference_in(pages, lines, people[position])} appears twice" }
  }

  if reopened is some(position) {
    label = labels.at(people[position].household)
    fail Clash {
      position,
      message: "household {label} appeared earlier: keep its rows together, and give each its own label",
    }
  }

  relations = taken(edit indexes, :relation).into_words()
  role_of_relation = List.filled_by(relations.count(), number => Role.of(relations.at(number)))
  Census {
    people,
    households,
    pages,
    lines,
    labels,
    forenames: taken(edit indexes, :forename).into_words(),
    surnames: taken(edit indexes, :surname).into_words(),
    birthplaces: taken(edit indexes, :birthplace).into_words(),
    relations,
    label_of_household,
    is_label_legible,
    role_of_relation,
    by_page,
  }
}

fn taken(edit indexes: [Index], column: Column) -> Index {
  replace(edit indexes[Int(column)], Index())
}

// Replaces each person's label with a household, and returns the households' labels. It stops at
// anyone whose household had already ended, and returns their position too.
fn number_households(edit people: [Person], is_legible: [Bool]) -> (List<u32>, Size?) {
  var label_of_household = List<u32>(), has_appeared = List.filled(is_legible.size, false)
  var open_label = -1, open_household = u32(0)
  for position, edit person in people {
    label = person.household
    if label == open_label {
      person.household = open_household
      continue
    }

    if has_appeared[label] { return (label_of_household, position) }
    person.household = u32(label_of_household.size)
    label_of_household.push(label)

    // Someone whose household is illegible has no known housemates, and doesn't interrupt the
    // household around them.
    if is_legible[label] {
      has_appeared[label] = true
      (open_label, open_household) = (label, person.household)
    }
  }

  (label_of_household, none)
}

// Also returns the first person who has the page and line of an earlier one.
fn sorted_by_page(people: [Person], page_count: Size) -> (Groups, Size?) {
  var by_page = Groups(people.size, page_count, at => people[at].page), first: Size? = none
  by_page.sort_each(position => people[position].line)
  in_order = by_page.everyone()
  for at in 1..in_order.size {
    (before, person) = (people[in_order[at - 1]], people[in_order[at]])
    if before.line == person.line and before.page == person.page {
      first = min(first else in_order[at], in_order[at])
    }
  }

  (by_page, first)
}

fn line_of(text: Str, headings: Headings, position: Size) -> Int {
  var rows = Sheet(text, headings, headings.end, text.size)
  for _ in 0..=position { _ = rows.next() }
  line_at(text, rows.offset())
}

Reference is Shown {
  fn text(self) -> Text { "page {@page} line {@line}" }
}

pub fn read_reference(sheet: Sheet, page: Str, line: Str) -> Reference {
  if page.is_empty() { fail sheet.mistake("the page is missing") }
  number = line.parse_digits(10) else fail sheet.mistake("the line \"{line}\" isn't a number")
  Reference { page, line: number }
}

inline fn read_sex(sheet: Sheet) -> Sex? {
  field = cell(sheet, :sex)
  if field.size == 1 and ((field[0] == 'M') | (field[0] == 'F')) {
    return Sex.all[Int(field[0] == 'F')]
  }

  read_any_sex(sheet)
}

fn read_any_sex(sheet: Sheet) -> Sex? {
  field = unescaped(cell(sheet, :sex))
  if is_illegible(field) { return none }
  match field.lower_ascii()[..] {
    "m" | "male" => :male
    "f" | "female" => :female
    else => fail sheet.mistake("the sex \"{field}\" isn't M, F or ?")
  }
}

inline fn read_age(sheet: Sheet) -> Age? {
  field = cell(sheet, :age)
  if 1 <= field.size <= 2 and field[0].is_digit() and field[field.size - 1].is_digit() {
    return Age(10 * u8(field.size - 1) * (field[0] - '0') + (field[field.size - 1] - '0'))
  }

  read_any_age(sheet)
}

fn read_any_age(sheet: Sheet) -> Age? {
  field = unescaped(cell(sheet, :age))
  if is_illegible(field) { return none }
  age = parse_age(field)
    else fail sheet.mistake("the age \"{field}\" isn't 0 to {max_age}, a baby's such as 4m, or ?")
  age
}

const digits = ascii_set("0123456789")

// Returns an age in whole years. A baby's may be written in months, weeks or days.
fn parse_age(field: Str) -> Age? {
  end = field.skip(0, digits)
  number = try field[..end].parse_digits(10)
  per_year = match plainly(field[end..]).trim().lower_ascii()[..] {
    "" => 1
    "m" | "mo" | "month" | "months" => 12
    "w" | "wk" | "week" | "weeks" => 52
    "d" | "day" | "days" => 365
    else => return none
  }

  Age.of(number / per_year)
}
