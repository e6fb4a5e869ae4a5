// What the tests in this folder share. They run the real main on a simulated machine.
import csv
import server/scenarios { CommandResult, read_file, write_file }
import /src/helpers { sample_1851, sample_1861 }
import /src/main { with_files }

pub fn with_empty_disk(scene: fn()) { with_files([], scene) }

pub fn with_samples(scene: fn()) {
  with_files([("1851.csv", sample_1851), ("1861.csv", sample_1861)], scene)
}

pub const expected_results = embed "../../sample/results/"

// The rows of these three files are given without their headings.
pub fn write_county(earlier: Str, later: Str, marriages: Str = "") {
  write_file("a.csv", helpers.heading + earlier)
  write_file("b.csv", helpers.heading + later)
  write_file("m.csv", helpers.register_heading + marriages)
}

pub const with_register = "a.csv b.csv --out o --marriages m.csv"

pub fn write_tom_and_ann() {
  write_county(
    "1,1,1,Tom,Brown,Son,M,20,Ash\n1,2,2,Ann,Lee,Head,F,50,Wick\n",
    "1,1,1,Tom,Brown,Head,M,33,Holt\n1,2,2,Ann,Lee,Head,F,60,Wick\n",
  )
}

// Thomas Brown was on line 9, until the page was renumbered.
pub fn write_renumbered_censuses() {
  write_file(
    "a.csv",
    helpers.heading + """
      4,9,14,Jane,Pennifold,Daur,F,2,Wick
      4,10,14,Thomas,Brown,Lodger,M,20,Ash
      4,11,15,Dorcas,Yelland,Head,F,78,Saltby
      """,
  )
  write_file("b.csv", helpers.heading + "8,9,26,Thos,Brown,Head,M,30,Ash\n")
}

// What a run that succeeds prints. `people` are the earlier and the later, `least` is the score
// that a link needs, and `marriages` are those read and those counted.
pub fn summary(
  people: (Int, Int),
  born_since: Int = 0,
  proposed: Int = 0,
  least: Int = 14,
  confirmed: Int = 0,
  splits: Int = 0,
  cases: Int = 0,
  marriages: (Int, Int)? = none,
) -> CommandResult {
  var stdout =
    "people: {people.0} earlier, {people.1} later, of whom {born_since} were born since\n"
      + "links: {proposed} proposed, with a score of at least {least}, and {confirmed} confirmed\n"
      + "households that split: {splits}\ncases for review: {cases}\n"

  if marriages is some((listed, counted)) {
    stdout.add("marriages: {listed} read, {counted} counted in links\n")
  }

  CommandResult { stdout }
}

pub fn sample_summary(marriages: (Int, Int)? = none) -> CommandResult {
  summary(people: (20, 20), born_since: 2, proposed: 16, splits: 1, cases: 1, marriages: marriages)
}

pub fn refusal(message: Str) -> CommandResult {
  CommandResult { exit_code: 2, stderr: "households: {message}\n" }
}

// The refusal to drop a link that's confirmed in the old links.csv at `path`, or on a `line` of the
// file of decisions there.
pub fn forgotten(pair: Str, path: Str, line: Int? = none) -> CommandResult {
  place = if line is some(number) { "{path}:{number}: this" } else { "{path}" }
  to_delete = if line is none { "links.csv" } else { "that row" }
  refusal(
    "{place} confirms {pair}, and no decision repeats or contradicts that: "
      + "pass the missing file with --decisions, or delete {to_delete} to withdraw the decision"
  )
}

pub const advice = "households: correct the page and line of anyone who has moved. "
  + "If it's still the same person, clearing the cell accepts the change\n"

pub fn written(path: Str) -> Text { read_file(path) else panic("it was written") }

// Returns a file of results with a decision written in its first row.
pub fn filled_in(path: Str, decision: Str) -> Text {
  results = written(path)
  (heading, some(rows)) = results.cut('\n') else panic("it has a heading")
  "{heading}\n{decision}{rows}"
}

pub fn results_in(folder: Str) -> List<Text?> {
  ["links", "splits", "review"].map(name => read_file("{folder}/{name}.csv"))
}

// Some cells of a row of results, and the line of the file that it starts on.
pub data Row { file_line: Size, cells: List<Text> }

pub fn rows_in(path: Str, columns: [Str]) -> List<Row> {
  results = written(path)
  var reader = csv.named_reader(results, ','), rows = List<Row>()
  while reader.next() {
    cells = columns.map(name => copy (reader.get(name) else panic("it's a column")))
    rows.push(Row { file_line: reader.line, cells })
  }

  rows
}

// The same cells, with spaces between each row's.
pub fn columns_in(path: Str, columns: [Str]) -> List<Text> {
  rows_in(path, columns).map(row => row.cells.join(" "))
}
