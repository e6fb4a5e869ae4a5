// Writes the results as CSV files, for volunteers to open in a spreadsheet.
import csv { ColumnFormat, Writer }
import ./census { Census, Person }
import ./county { County, is_born_since }
import ./decisions { Decisions }
import ./housemates { Candidate }
import ./linkage { Linkage }
import ./splits { Move }

// The links and the review start with an empty column, for a volunteer's decision.
pub fn links_csv(county: County, linkage: Linkage, decided: Decisions) -> Text {
  var out = new_writer(["decision"] + pair_columns + ["status"])
  for pair in linkage.linked {
    out.write_cell("")
    write_pair(edit out, county, pair)
    out.write_cell(
      if decided.confirmed.has(pair.earlier, pair.later) { "confirmed" } else { "proposed" }
    )
    out.end_row()
  }

  finished(out)
}

pub fn review_csv(county: County, linkage: Linkage) -> Text {
  var out = new_writer(["decision", "case"] + pair_columns + ["doubt"])
  for number, case in linkage.cases {
    for question in case {
      out.write_cell("")
      out.write_cell("{number + 1}")
      write_pair(edit out, county, question.pair)
      out.write_cell(question.doubt.text)
      out.end_row()
    }
  }

  finished(out)
}

// Has a row for each member of a household that split, grouped by where they went.
pub fn splits_csv(county: County, linkage: Linkage) -> Text {
  var out = new_writer(["split", "branch"] + people_columns + ["note"])
  for move in linkage.moves {
    out.write_cell("{move.split}")
    out.write_cell("{move.branch}")
    write_person(edit out, county.earlier, move.earlier)
    write_person(edit out, county.later, move.later)
    out.write_cell(if has_married(county, move) { "married" } else { "" })
    out.end_row()
  }

  finished(out)
}

fn has_married(county: County, move: Move) -> Bool {
  (earlier, later) = (county.profiles.earlier[move.earlier], county.profiles.later[move.later])
  earlier.may_be_bride and later.may_be_bride and earlier.surname != later.surname
}

pub fn summary(county: County, linkage: Linkage, decided: Decisions) -> Text {
  var born_since = 0
  for later, person in county.later.people {
    if is_born_since(person) and not linkage.links.earlier_of.has(later) { born_since += 1 }
  }

  (earlier, later) = (county.earlier.people.size, county.later.people.size)
  confirmed = decided.made.count(decision => decision is :same(_, _))
  """
    people: {earlier} earlier, {later} later, of whom {born_since} were born since
    links: {linkage.linked.size - confirmed} proposed, with a score of at least {county.link_points}, and {confirmed} confirmed
    households that split: {linkage.moves.last()?.split else 0}
    cases for review: {linkage.cases.size}
    """
}

const people_columns: List<Text> = [
  "earlier_page", "earlier_line", "earlier_household", "earlier_entry", "later_page", "later_line",
  "later_household", "later_entry",
]

const pair_columns: List<Text> = people_columns + ["pair_score", "from_housemates", "score"]

fn write_pair(edit out: Writer, county: County, pair: Candidate) {
  write_person(edit out, county.earlier, pair.earlier)
  write_person(edit out, county.later, pair.later)
  for points in [pair.pair_points(), pair.support, pair.points()] { out.write_cell("{points}") }
}

fn write_person(edit out: Writer, census: Census, position: Size) {
  person = census.people[position]
  out.write_cell(census.pages.words.at(person.page))
  out.write_cell(census.lines.words.at(person.line))
  out.write_cell(census.label(person.household))
  out.write_cell(entry(census, person))
}

// Such as "John Smith, Head, M, 41, Ashcombe".
fn entry(census: Census, person: Person) -> Text {
  sex = match person.sex {
    some(:male) => "M"
    some(:female) => "F"
    none => "?"
  }

  age = if person.age is some(years) { "{years}" } else { "?" }
  "{name(census, person)}, {shown(census.relations.at(person.relation))}, {sex}, {age}, {shown(census.birthplaces.at(person.birthplace))}"
}

fn name(census: Census, person: Person) -> Text {
  "{shown(census.forenames.at(person.forename))} {shown(census.surnames.at(person.surname))}"
}

fn shown(field: Str) -> Str {
  if field.is_empty() { "?" } else { field }
}

// A page or a household such as 3/4 is marked as text, or a spreadsheet would make it a date.
fn new_writer(columns: [Text]) -> Writer {
  formats = columns.map(column => {
    is_label = column.ends_with("_page") or column.ends_with("_household")
    if is_label { ColumnFormat.words } else { ColumnFormat.general }
  })

  var out = Writer.for_people(',', formats, line_ending: :lf)
  out.write_row(columns)
  out
}

// Excel needs the byte-order mark to show accents.
fn finished(take out: Writer) -> Text { "\u{feff}{out.take_text()}" }
