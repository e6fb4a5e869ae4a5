// Reads volunteers' decisions, from a copy of the results that they've filled in or their own file.
import csv
import parallel
import ./census { Census }
import ./county { County }
import ./decisions { Decision, Decisions, contradict }
import ./sheet { Headings, Mistake, Sheet, count_bytes, unescaped }

// A decision, and the line of the file that it's on.
pub data Entry { decision: Decision, file_line: Int }

type Column = decision | earlier_page | earlier_line | later_page | later_line

inline fn cell(sheet: Sheet, column: Column) -> Str { sheet.cell(Int(column)) }

// Rows with no decision are skipped. The file is read in pieces of about `piece_size` bytes, side
// by side.
pub fn parse(text: Str, county: County, piece_size: Size = 384 << 10) -> List<Entry> {
  headings = Headings(text, Column.all.map(column => column.name))
  bounds = headings.pieces(text, piece_size)
  pieces = parallel.filled_by(bounds.size - 1, at => {
    var sheet = Sheet(text, headings, bounds[at], bounds[at + 1]), found = List<(Size, Decision)>()
    while sheet.next() {
      if not cell(sheet, :decision).is_empty() {
        found.push((sheet.offset(), read_decision(sheet, county)))
      }
    }

    found
  })

  var entries = List<Entry>(), file_line = 1, counted: Size = 0
  for (offset, decision) in pieces.flatten() {
    file_line += count_bytes(text.bytes[counted..offset], '\n')
    counted = offset
    entries.push(Entry { decision, file_line })
  }

  entries
}

// Adds the decisions in a file to those that are already made.
pub fn add_all(edit decided: Decisions, entries: [Entry]) {
  claim if succeeds {
    every entry in entries { decided.made.has(entry.decision) }
  }

  claim every decision in old decided.made { decided.made.has(decision) }

  // No decision is made up, and a file is only refused for a real contradiction.
  claim every decision in decided.made {
    (old decided.made).has(decision) or any entry in entries { entry.decision == decision }
  }

  claim if fails {
    any entry in entries {
      any decision in decided.made { contradict(decision, entry.decision) }
    }
  }

  for entry in entries {
    if not decided.add(entry.decision) {
      fail Mistake {
        file_line: entry.file_line,
        message: "this contradicts an earlier decision about one of these people",
      }
    }
  }
}

fn read_decision(sheet: Sheet, county: County) -> Decision {
  earlier = read_person(sheet, "earlier", :earlier_page, :earlier_line, county.earlier)
  later = read_person(sheet, "later", :later_page, :later_line, county.later)
  word = cell(sheet, :decision).lower_ascii()
  match (word[..], earlier, later) {
    ("same", some(a), some(b)) => :same(a, b)
    ("different", some(a), some(b)) => :different(a, b)
    ("none", some(a), none) => :not_in_later(a)
    ("none", none, some(b)) => :not_in_earlier(b)
    ("same" | "different", _, _) => fail sheet.mistake("\"{word}\" needs a person from each census")
    ("none", _, _) =>
      fail sheet.mistake("\"none\" needs one page and line, with the other left blank")
    else => fail sheet.mistake("the decision \"{unescaped(word)}\" isn't same, different or none")
  }
}

// Returns none if the row leaves that side's page and line blank.
fn read_person(
  sheet: Sheet,
  side: Str,
  page_column: Column,
  line_column: Column,
  people: Census,
) -> Size? {
  // A page and a line are nearly always written just as the census has them.
  (page_cell, line_cell) = (cell(sheet, page_column), cell(sheet, line_column))
  if not page_cell.has('\'')
      and not page_cell.has('"')
      and people.find_written(page_cell, line_cell) is some(position) {
    return position
  }

  page = csv.unescape_formula(unescaped(page_cell))
  line = unescaped(line_cell)
  if page.is_empty() and line.is_empty() { return none }

  reference = census.read_reference(sheet, page, line)
  position = people.find(reference) else fail sheet.mistake("the {side} census has no {reference}")
  position
}
