// Writes the results as CSV files, for volunteers to open in a spreadsheet.
import csv { Writer }
import ./candidate { Candidate }
import ./census { Reference }
import ./county { County, is_born_since }
import ./decisions { Decisions }
import ./linkage { Linkage, keep_the_rules }
import ./pen { Cells, LibraryPen, Pen, Styled }
import ./review { Question }

// The links and the review start with an empty column, for a volunteer's decision. The splits have
// a row for each member of a household that split, grouped by where they went.
pub table Output | file_name: Str | takes_decisions: Bool {
  links          | "links.csv"    | true
  splits         | "splits.csv"   | false
  review         | "review.csv"   | true
}

fn Output.columns(self, has_register: Bool) -> List<Text> {
  last: List<Text> = if has_register { marriage_columns } else { [] }
  match self {
    :links => ["decision"] + pair_columns + ["status"] + last
    :splits => ["split", "branch"] + people_columns + ["note"]
    :review => ["decision", "case"] + pair_columns + ["doubt"] + last
  }
}

fn Output.library_pen(self, has_register: Bool) -> LibraryPen {
  formats = @columns(has_register)
    .map(column => pen.format_at(column.ends_with("_page") or column.ends_with("_household")))
  LibraryPen { writer: Writer.for_people(',', formats, line_ending: :lf) }
}

// Excel needs the byte-order mark to show accents.
pub fn Output.heading(self, has_register: Bool) -> Text {
  var out = @library_pen(has_register)
  out.writer.write_row(@columns(has_register))
  "\u{feff}{out.writer.take_text()}"
}

pub type Report {
  county: read County,
  linkage: read Linkage,
  decided: read Decisions,
  earlier: Styled,
  later: Styled,
  questions: List<(Size, Question)>,  // with the numbers of their cases
}

pub fn Report.new(county: County, linkage: Linkage, decided: Decisions) -> Report {
  proved require keep_the_rules(linkage.linked, decided)

  claim every case in linkage.cases {
    every question in case {
      any row in result.questions { row.1 == question }
    }
  }

  var questions = List<(Size, Question)>()
  for at, case in linkage.cases {
    for question in case { questions.push((at + 1, question)) }
  }

  (earlier, later) = (Styled(county.earlier), Styled(county.later))
  Report { county, linkage, decided, earlier, later, questions }
}

// A few batches of rows are written side by side, and passed on before the next are begun.
const pen_count = 4

// Passes a file to `add`, a piece at a time.
pub fn Report.write<E>(self, output: Output, batch_size: Size = 1024, add: fn([u8]) fails E) {
  require batch_size > 0

  add(output.heading(@has_register()))
  count = @row_count(output)
  var pens = List.filled(pen_count, Pen())
  for first in 0..count by pen_count * batch_size {
    pens.parallel_each((at, edit out) => {
      start = min(first + at * batch_size, count)
      @write_rows(output, start, min(start + batch_size, count), edit out)
    })

    for out in pens { add(out.written()) }
  }
}

fn Report.has_register(self) -> Bool { @county.register is not none }

fn Report.row_count(self, output: Output) -> Size {
  match output {
    :links => @linkage.linked.size
    :splits => @linkage.moves.size
    :review => @questions.size
  }
}

inline fn Report.people_in(self, output: Output, row: Size) -> (u32, u32) {
  match output {
    :links => (@linkage.linked[row].earlier, @linkage.linked[row].later)
    :splits => (@linkage.moves[row].earlier, @linkage.moves[row].later)
    :review => (@questions[row].1.pair.earlier, @questions[row].1.pair.later)
  }
}

// Where the register has the marriage that a pair counts.
inline fn Report.marriage_of(self, pair: Candidate) -> read Reference? {
  if not pair.counts_marriage() { return none }
  register = @county.register else panic("only a register gives a marriage")
  register.references[pair.marriage]
}

inline fn Report.has_awkward_marriage(self, output: Output, row: Size) -> Bool {
  marriage = match output {
    :links => @marriage_of(@linkage.linked[row])
    :splits => return false
    :review => @marriage_of(@questions[row].1.pair)
  }

  marriage is some(reference) and not pen.is_plain_label(reference.page)
}

fn Report.write_rows(self, output: Output, start: Size, end: Size, edit out: Pen) {
  out.clear()
  var library = output.library_pen(@has_register())
  for row in start..end {
    if row + 12 < end {
      @later.prefetch(@county.later.people[@people_in(output, row + 4).1])
      @county.later.people.prefetch(@people_in(output, row + 12).1)
    }

    (earlier, later) = @people_in(output, row)
    if @earlier.is_awkward(@county.earlier.people[earlier])
        or @later.is_awkward(@county.later.people[later])
        or @has_awkward_marriage(output, row) {
      @write_row(output, row, edit library)
      out.add(library.writer.take_text())
    } else {
      @write_row(output, row, edit out)
    }
  }
}

fn Report.write_row<T: Cells>(self, output: Output, row: Size, edit out: T) {
  match output {
    :links => {
      pair = @linkage.linked[row]
      out.text("")
      @write_pair(pair, edit out)
      out.text(
        if @decided.confirmed.has(pair.earlier, pair.later) { "confirmed" } else { "proposed" }
      )
      @write_marriage(pair, edit out)
    }
    :splits => {
      move = @linkage.moves[row]
      out.number(move.split)
      out.number(move.branch)
      @write_people(move.earlier, move.later, edit out)
      out.text(if move.has_married { "married" } else { "" })
    }
    :review => {
      (case, question) = @questions[row]
      out.text("")
      out.number(case)
      @write_pair(question.pair, edit out)
      out.text(question.doubt.text)
      @write_marriage(question.pair, edit out)
    }
  }

  out.end_row()
}

fn Report.write_pair<T: Cells>(self, pair: Candidate, edit out: T) {
  @write_people(pair.earlier, pair.later, edit out)
  for points in [pair.pair_points(), pair.support, pair.points()] { out.number(points) }
}

inline fn Report.write_marriage<T: Cells>(self, pair: Candidate, edit out: T) {
  if not @has_register() { return }
  out.number(pair.from_marriage)
  if @marriage_of(pair) is some(reference) {
    out.text(reference.page)
    out.number(reference.line)
  } else {
    out.text("")
    out.text("")
  }
}

fn Report.write_people<T: Cells>(self, earlier: Size, later: Size, edit out: T) {
  out.person(@earlier, @county.earlier.people[earlier])
  out.person(@later, @county.later.people[later])
}

pub fn summary(county: County, linkage: Linkage, decided: Decisions) -> Text {
  var born_since = 0
  for later, person in county.later.people {
    if is_born_since(person) and not linkage.links.earlier_of.has(later) { born_since += 1 }
  }

  (earlier, later) = (county.earlier.people.size, county.later.people.size)
  confirmed = decided.made.count(decision => decision is :same(_, _))
  usual = """
    people: {earlier} earlier, {later} later, of whom {born_since} were born since
    links: {linkage.linked.size - confirmed} proposed, with a score of at least {county.link_points}, and {confirmed} confirmed
    households that split: {linkage.moves.last()?.split else 0}
    cases for review: {linkage.cases.size}
    """

  register = county.register else return usual
  counted = Set.of(linkage.linked.filter(link => link.counts_marriage()).map(link => link.marriage))
  "{usual}\nmarriages: {register.couples.size} read, {counted.size} counted in links"
}

const people_columns: List<Text> = [
  "earlier_page", "earlier_line", "earlier_household", "earlier_entry", "later_page", "later_line",
  "later_household", "later_entry",
]

const pair_columns: List<Text> = people_columns + ["pair_score", "from_housemates", "score"]
const marriage_columns: List<Text> = ["from_marriage", "marriage_page", "marriage_line"]
