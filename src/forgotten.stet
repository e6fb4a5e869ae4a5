// Notices a link that an earlier run confirmed, and whose decision this run wasn't given.
//
// Such a link shows as a `confirmed` row, either in the old links.csv or in a copy that's passed
// back as a file of decisions. The run stops unless some decision repeats or contradicts it.
import ./county { County }
import ./decision_file { find_person, place_in, read_rows, usual_piece_size }
import ./decisions { Decisions, contradict }

// Either person is none if they're no longer in their census. `pair` has their pages and lines.
pub type ConfirmedRow { earlier: Size?, later: Size?, pair: Text, file_line: Int }

// Returns true if no decision repeats or contradicts a `same` that was once made of these two.
fn is_forgotten(earlier: Size?, later: Size?, given: Decisions) -> Bool {
  claim if (earlier, later) is (some(a), some(b)) {
    result == not any decision in given.made {
      decision == :same(a, b) or contradict(decision, :same(a, b))
    }
  }

  match (earlier, later) {
    (some(a), some(b)) => given.leave_open(a, b)
    (some(a), none) => not given.confirmed.later_of.has(a) and not given.made.has(:not_in_later(a))
    (none, some(b)) =>
      not given.confirmed.earlier_of.has(b) and not given.made.has(:not_in_earlier(b))
    (none, none) => true
  }
}

// Returns the rows of a file that confirm a link which these decisions have forgotten.
pub fn rows_in(text: Str, county: County, given: Decisions) -> List<ConfirmedRow> {
  rows = read_rows(text, ["status"], usual_piece_size, sheet => {
    if not sheet.optional_cell(0).equals_no_case_ascii("confirmed") { return none }
    (earlier, later) = (find_person(sheet, :earlier, county), find_person(sheet, :later, county))
    if not is_forgotten(earlier, later, given) { return none }
    some((earlier, later, "earlier {place_in(sheet, :earlier)} as later {place_in(sheet, :later)}"))
  })

  rows.map(((file_line, (earlier, later, pair))) => ConfirmedRow {
    earlier,
    later,
    pair,
    file_line,
  })
}

// A forgotten link's row, and where it was found.
pub type Forgotten =
  | in_decisions(file: Path, row: ConfirmedRow)
  | in_old_links(folder: Path, row: ConfirmedRow)

pub fn Forgotten.message(self) -> Text {
  (subject, pair, to_delete) = match self {
    :in_decisions(file, row) => ("{file}:{row.file_line}: this", row.pair, "that row")
    :in_old_links(folder, row) => ("{folder}/links.csv", row.pair, "links.csv")
  }

  "{subject} confirms {pair}, and no decision repeats or contradicts that: "
    + "pass the missing file with --decisions, or delete {to_delete} to withdraw the decision"
}

// Follows the files of decisions as they're read. The decision behind a confirmed row may be in a
// later file, so a row is only judged once they all have been.
pub type Watch { unexplained: List<(Path, ConfirmedRow)> = [] }

pub fn Watch.new() -> Watch { Watch {} }

pub fn Watch.add_file(edit self, file: Path, text: Str, county: County, so_far: Decisions) {
  @unexplained.append(rows_in(text, county, so_far).map(row => (file, row)))
}

pub fn Watch.first_forgotten(self, given: Decisions) -> Forgotten? {
  (file, row) =
    try @unexplained.first_where(((_, row)) => is_forgotten(row.earlier, row.later, given))
  :in_decisions(file, row)
}
