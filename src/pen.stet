// Writes rows of results, byte for byte as the csv library writes them for a spreadsheet.
//
// The library is slow, since it searches every cell for a formula. So it's asked about each of a
// census's words once, and only writes the rows that have an awkward one.
import csv { ColumnFormat, Writer }
import parallel
import ./census { Census, Person, Sex }
import ./profile
import ./words { Words }

// What a word does to its row. After a cell that doesn't start like text, all are put in quotes.
type Style = plain | starts_quoting | awkward

type Place = label | forename | name

const digits = ascii_set("0123456789")
const letters = ascii_set_where(byte => byte.is_letter() or byte == ' ')

fn style_of(word: Str, place: Place) -> Style {
  is_usual = if place == :label {
    word.size <= 11 and word.skip(0, digits) == word.size and not word.starts_with("0")
  } else {
    word.size > 0 and word.skip(0, letters) == word.size
  }

  if is_usual { return :plain }

  cell = match place {
    :label => copy word
    :forename => "{shown(word)} a, a"
    :name => "a, {shown(word)}, a"
  }

  var writer = Writer.for_people(',', [format_at(place == :label)], line_ending: :lf)
  writer.write_cell(cell)
  writer.write_cell("x")
  written = writer.take_text()
  if written == (if place == :label { "{cell},x\n" } else { "\"{cell}\",x\n" }) { return :plain }

  // Any other reason for quotes could depend on the words beside this one.
  is_marked = place != :name and (cell.starts_with("?") or cell.starts_with("["))
  if is_marked and written == "\"{cell}\",\"x\"\n" { :starts_quoting } else { :awkward }
}

// Returns true if a page is written just as it is, and does nothing to the rest of its row.
pub fn is_plain_label(word: Str) -> Bool { style_of(word, :label) == :plain }

// A page or a household such as 3/4 is marked as text, or a spreadsheet would make it a date.
pub fn format_at(is_label: Bool) -> ColumnFormat {
  if is_label { :words } else { :general }
}

fn shown(field: Str) -> Str {
  if field.is_empty() { "?" } else { field }
}

// A census, and the style of each of its words.
pub type Styled {
  pub readonly census: read Census,
  pages: List<Style>,
  labels: List<Style>,
  forenames: List<Style>,
  surnames: List<Style>,
  relations: List<Style>,
  birthplaces: List<Style>,
  most_bytes: Size,  // in one person's words
}

pub fn Styled.new(census: Census) -> Styled {
  Styled {
    census,
    pages: styles(census.pages.words, :label),
    labels: styles(census.labels, :label),
    forenames: styles(census.forenames, :forename),
    surnames: styles(census.surnames, :name),
    relations: styles(census.relations, :name),
    birthplaces: styles(census.birthplaces, :name),
    most_bytes: census.pages.words.longest()
      + census.lines.words.longest()
      + census.labels.longest()
      + census.forenames.longest()
      + census.surnames.longest()
      + census.relations.longest()
      + census.birthplaces.longest(),
  }
}

fn styles(all: Words, place: Place) -> List<Style> {
  parallel.filled_by(all.count(), number => style_of(all.at(number), place))
}

// Starts to fetch a person's words that are unlikely to be in the processor's cache.
pub inline fn Styled.prefetch(self, person: Person) {
  @census.labels.prefetch(@census.label_of_household[person.household])
  @census.pages.words.prefetch(person.page)
  @census.surnames.prefetch(person.surname)
}

pub inline fn Styled.is_awkward(self, person: Person) -> Bool {
  (@pages[person.page] == :awkward)
    | (@labels[@census.label_of_household[person.household]] == :awkward)
    | (@forenames[person.forename] == :awkward)
    | (@surnames[person.surname] == :awkward)
    | (@relations[person.relation] == :awkward)
    | (@birthplaces[person.birthplace] == :awkward)
}

// What a row can be written to. A `text` is one of the program's own, which starts with a letter or
// is empty, and has no quote. Or it's a plain label.
pub trait Cells {
  text(edit self, cell: Str)
  number(edit self, number: Int)
  person(edit self, side: Styled, person: Person)
  end_row(edit self)
}

pub type LibraryPen { pub writer: Writer }

pub LibraryPen is Cells {
  fn text(edit self, cell: Str) { @writer.write_cell(cell) }
  fn number(edit self, number: Int) { @writer.write_cell("{number}") }
  fn end_row(edit self) { @writer.end_row() }

  fn person(edit self, side: Styled, person: Person) {
    people = side.census
    @writer.write_cell(people.pages.words.at(person.page))
    @writer.write_cell(people.lines.words.at(person.line))
    @writer.write_cell(people.label(person.household))
    @writer.write_cell(entry_of(people, person))
  }
}

// How the results show someone, such as "John Smith, Head, M, 41, Ashcombe".
pub fn entry_of(people: Census, person: Person) -> Text {
  forename = shown(people.forenames.at(person.forename))
  surname = shown(people.surnames.at(person.surname))
  relation = shown(people.relations.at(person.relation))
  birthplace = shown(people.birthplaces.at(person.birthplace))
  age = if person.age is some(years) { "{years}" } else { "?" }
  sex = Char(sex_letter(person.sex))
  "{forename} {surname}, {relation}, {sex}, {age}, {birthplace}"
}

inline fn sex_letter(sex: Sex?) -> u8 {
  "?MF"[if sex is some(known) { 1 + Int(known) } else { 0 }]
}

// Writes rows that have no awkward word. Only `size` of the bytes are in use, and the rest are room
// to copy short words by whole vectors.
pub type Pen {
  bytes: List<u8> = [],
  size: Size = 0,
  is_quoting: Bool = false,

  // Pens in one list would otherwise share a cache line, and their cores would fight over it.
  spacing: [u8; 128] = [0; 128],
}

pub fn Pen.new() -> Pen { Pen {} }
pub fn Pen.written(self) -> [u8] { @bytes[..@size] }
pub fn Pen.clear(edit self) { @size = 0 }

// More than a number takes, or a person's cells without their words, with a stride to spare.
const margin = 128
const stride = 32

pub fn Pen.add(edit self, bytes: [u8]) {
  @make_room(bytes.size)
  @bytes[@size..@size + bytes.size].copy_from(bytes)
  @size += bytes.size
}

inline fn Pen.make_room(edit self, size: Size) {
  if @bytes.size - @size < size + margin { @bytes.grow_to(2 * (@size + size + margin), 0) }
}

inline fn Pen.put(edit self, byte: u8) {
  @bytes[@size] = byte
  @size += 1
}

inline fn Pen.put_quote(edit self) {
  if @is_quoting { @put('"') }
}

inline fn Pen.end_cell(edit self) {
  @put_quote()
  @put(',')
}

inline fn Pen.put_number(edit self, number: Int) {
  if 0 <= number < 100 {
    is_long = Int(number >= 10)
    @bytes[@size] = '0' + u8(number / 10)
    @bytes[@size + is_long] = '0' + u8(number % 10)
    @size += 1 + is_long
  } else {
    @put_long_number(number)
  }
}

fn Pen.put_long_number(edit self, number: Int) {
  if number < 0 { @put('-') }
  var rest = number.abs(), first = @size
  while rest > 0 {
    @put('0' + u8(rest % 10))
    rest /= 10
  }

  @bytes[first..@size].reverse()
}

pub Pen is Cells {
  fn text(edit self, cell: Str) {
    @make_room(0)
    is_quoted = @is_quoting or cell.has(',')
    if is_quoted { @put('"') }
    if not cell.is_empty() { @add(cell) }
    if is_quoted { @put('"') }
    @put(',')
  }

  fn number(edit self, number: Int) {
    @make_room(0)
    @is_quoting = @is_quoting | (number < 0)
    @put_quote()
    @put_number(number)
    @end_cell()
  }

  fn end_row(edit self) {
    @bytes[@size - 1] = '\n'
    @is_quoting = false
  }

  fn person(edit self, side: Styled, person: Person) {
    people = side.census
    label = people.label_of_household[person.household]
    @make_room(side.most_bytes)
    var at = @size, is_quoting = @is_quoting | (side.pages[person.page] == :starts_quoting)
    edit out = @bytes[..]
    at = put_cell(edit out, at, people.pages.words, person.page, is_quoting)
    at = put_cell(edit out, at, people.lines.words, person.line, is_quoting)
    is_quoting = is_quoting | (side.labels[label] == :starts_quoting)
    at = put_cell(edit out, at, people.labels, label, is_quoting)

    out[at] = '"'
    at = put_shown(edit out, at + 1, people.forenames, person.forename)
    out[at] = ' '
    at = put_shown(edit out, at + 1, people.surnames, person.surname)
    out.store_le16(at, comma_and_space)
    at = put_shown(edit out, at + 2, people.relations, person.relation)
    vitals = written_vitals[vitals_number(person)]
    out[at..at + 16].copy_from(vitals)
    at = put_shown(edit out, at + vitals[15], people.birthplaces, person.birthplace)
    out.store_le16(at, quote_and_comma)

    @size = at + 2
    @is_quoting = is_quoting | (side.forenames[person.forename] == :starts_quoting)
  }
}

const comma_and_space = ", ".bytes.load_le16(0)
const quote_and_comma = "\",".bytes.load_le16(0)

const ages = census.max_age + 2

inline fn vitals_number(person: Person) -> Size {
  Size(profile.sex_code(person.sex)) * ages
    + (if person.age is some(years) { Int(years) + 1 } else { 0 })
}

// Such as ", M, 41, ", with its size in the last byte.
const written_vitals = List.filled_by(profile.sexes.size * ages, number => {
  age = if number % ages == 0 { "?" } else { "{number % ages - 1}" }
  text = ", {Char(sex_letter(profile.sexes[number / ages]))}, {age}, "
  var bytes = [u8(text.size); 16]
  bytes[..text.size].copy_from(text)
  bytes
})

// These write at `at`, and return where they ended.
inline fn put_word(edit out: [u8], at: Size, all: Words, number: Size) -> Size {
  (rest, size) = all.from(number)
  if size <= stride and rest.size >= stride {
    out[at..at + stride].copy_from(rest[..stride])
  } else {
    copy_exactly(rest[..size], edit out[at..])
  }

  at + size
}

fn copy_exactly(word: [u8], edit out: [u8]) { out[..word.size].copy_from(word) }

inline fn put_shown(edit out: [u8], at: Size, all: Words, number: Size) -> Size {
  end = put_word(edit out, at, all, number)
  if end > at { return end }
  out[at] = '?'
  at + 1
}

inline fn put_cell(edit out: [u8], at: Size, all: Words, number: Size, is_quoted: Bool) -> Size {
  if is_quoted { out[at] = '"' }
  end = put_word(edit out, at + Int(is_quoted), all, number)
  out.store_le16(end, if is_quoted { quote_and_comma } else { u16(',') })
  end + 1 + Int(is_quoted)
}
