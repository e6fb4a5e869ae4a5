// Reads volunteers' decisions, from a copy of the results that they've filled in or their own file.
import csv
import parallel
import ./census { Reference, Side }
import ./county { County }
import ./decisions { Decision, Decisions, contradict }
import ./pen
import ./sheet { Headings, Mistake, Sheet, count_bytes, unescaped }

// A decision, and the line of the file that it's on.
pub data Entry { decision: Decision, file_line: Int }

type Column = decision | earlier_page | earlier_line | later_page | later_line

inline fn cell(sheet: Sheet, column: Column) -> Str { sheet.cell(Int(column)) }

// Each census has its own columns for a person's page and line, and an optional one for their
// entry.
inline fn page_cell(sheet: Sheet, side: Side) -> Str {
  cell(sheet, if side == :earlier { :earlier_page } else { :later_page })
}

inline fn line_cell(sheet: Sheet, side: Side) -> Str {
  cell(sheet, if side == :earlier { :earlier_line } else { :later_line })
}

const entry_columns: [Str] = ["earlier_entry", "later_entry"]

pub const usual_piece_size = 384 << 10

// Returns whatever `read_row` finds in each row, with its line. The file is read in pieces of about
// `piece_size` bytes, side by side.
pub fn read_rows<T: Copy + Owned>(
  text: Str,
  optional: [Str],
  piece_size: Size,
  read_row: fn(Sheet) -> T? fails Mistake,
) -> List<(Int, T)> {
  headings = Headings(text, Column.all.map(column => column.name), optional)
  bounds = headings.pieces(text, piece_size)
  pieces = parallel.filled_by(bounds.size - 1, at => {
    var sheet = Sheet(text, headings, bounds[at], bounds[at + 1]), found = List<(Size, T)>()
    while sheet.next() {
      if read_row(sheet) is some(item) { found.push((sheet.offset(), item)) }
    }

    found
  })

  var rows = List<(Int, T)>(), file_line = 1, counted: Size = 0
  for (offset, item) in pieces.flatten() {
    file_line += count_bytes(text.bytes[counted..offset], '\n')
    counted = offset
    rows.push((file_line, item))
  }

  rows
}

// Rows with no decision are skipped.
pub fn parse(text: Str, county: County, piece_size: Size = usual_piece_size) -> List<Entry> {
  rows = read_rows(text, [], piece_size, sheet => {
    if cell(sheet, :decision).is_empty() { none } else { some(read_decision(sheet, county)) }
  })

  rows.map(((file_line, decision)) => Entry { decision, file_line })
}

// Returns a mistake for each entry beside a decision that isn't the one that the results would now
// show for its page and line.
pub fn changed_entries(text: Str, county: County) -> List<Mistake> {
  rows = read_rows(text, entry_columns, usual_piece_size, sheet => {
    if cell(sheet, :decision).is_empty() { return none }
    some(Side.all.filter_map(side => change_in(sheet, side, county)))
  })

  rows.flat_map(((file_line, messages)) => messages.map(message => Mistake { file_line, message }))
}

fn change_in(sheet: Sheet, side: Side, county: County) -> Text? {
  shown = as_meant(sheet.optional_cell(Int(side)))
  if shown.is_empty() or is_left_out(sheet, side) { return none }

  people = county.census(side)
  position = find_person(sheet, side, county)
    else return "the {side}_entry is \"{shown}\", but the {side} census has no {place_in(sheet, side)}"

  now = pen.entry_of(people, people.people[position])
  if now == shown { return none }
  "the {side}_entry is \"{shown}\", but {place_in(sheet, side)} is now \"{now}\""
}

// Adds the decisions in a file to those that are already made.
pub fn add_all(edit decided: Decisions, entries: [Entry]) {
  claim if succeeds {
    every entry in entries { decided.made.has(entry.decision) }
  }

  claim every decision in old decided.made { decided.made.has(decision) }

  // No decision is made up, and a file is only refused for a real contradiction.
  claim every decision in decided.made {
    (old decided.made).has(decision) or any entry in entries { entry.decision == decision }
  }

  claim if fails {
    any entry in entries {
      any decision in decided.made { contradict(decision, entry.decision) }
    }
  }

  for entry in entries {
    if not decided.add(entry.decision) {
      fail Mistake {
        file_line: entry.file_line,
        message: "this contradicts an earlier decision about one of these people",
      }
    }
  }
}

fn read_decision(sheet: Sheet, county: County) -> Decision {
  earlier = read_person(sheet, :earlier, county)
  later = read_person(sheet, :later, county)
  word = cell(sheet, :decision).lower_ascii()
  match (word[..], earlier, later) {
    ("same", some(a), some(b)) => :same(a, b)
    ("different", some(a), some(b)) => :different(a, b)
    ("none", some(a), none) => :not_in_later(a)
    ("none", none, some(b)) => :not_in_earlier(b)
    ("same" | "different", _, _) => fail sheet.mistake("\"{word}\" needs a person from each census")
    ("none", _, _) =>
      fail sheet.mistake("\"none\" needs one page and line, with the other left blank")
    else => fail sheet.mistake("the decision \"{unescaped(word)}\" isn't same, different or none")
  }
}

// Returns none if the row leaves that side's page and line blank.
fn read_person(sheet: Sheet, side: Side, county: County) -> Size? {
  if is_left_out(sheet, side) { return none }
  if find_person(sheet, side, county) is some(position) { return position }

  (page, line) = (as_meant(page_cell(sheet, side)), unescaped(line_cell(sheet, side)))
  fail sheet.mistake("the {side} census has no {census.read_reference(sheet, page, line)}")
}

fn is_left_out(sheet: Sheet, side: Side) -> Bool {
  page_cell(sheet, side).is_empty() and line_cell(sheet, side).is_empty()
}

// Returns none if the census has nobody at that side's page and line.
pub fn find_person(sheet: Sheet, side: Side, county: County) -> Size? {
  people = county.census(side)
  (page, line) = (page_cell(sheet, side), line_cell(sheet, side))

  // A page and a line are nearly always written just as the census has them.
  if not page.has('\'')
      and not page.has('"')
      and people.find_written(page, line) is some(position) {
    return position
  }

  people.find(Reference { page: as_meant(page), line: try line.parse_digits(10) })
}

pub fn place_in(sheet: Sheet, side: Side) -> Text {
  "page {as_meant(page_cell(sheet, side))} line {unescaped(line_cell(sheet, side))}"
}

// Returns a cell of the results without what was added for a spreadsheet.
fn as_meant(written: Str) -> Text { csv.unescape_formula(unescaped(written)) }
