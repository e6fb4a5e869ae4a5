// No run drops a link that an earlier one confirmed.
import server/scenarios { check_concurrent, read_file, run_command, write_file }
import /src/helpers { decisions_heading }
import ./runs {
  columns_in, forgotten, refusal, results_in, summary, with_empty_disk, write_county,
  write_renumbered_censuses, written,
}

test "leaving out a file of decisions doesn't undo a confirmed link" with scenarios {
  with_empty_disk(() => {
    write_renumbered_censuses()
    write_file("d.csv", decisions_heading + "same,4,10,8,9\n")
    expect run_command("a.csv b.csv --out o --decisions d.csv")
      == summary(people: (3, 1), confirmed: 1)
    before = results_in("o")
    expect run_command("a.csv b.csv --out o")
      == forgotten("earlier page 4 line 10 as later page 8 line 9", "o/links.csv")
    expect results_in("o") == before

    write_file("e.csv", decisions_heading + "different,4,10,8,9\n")
    expect run_command("a.csv b.csv --out o --decisions e.csv") == summary(people: (3, 1))
  })
}

test "a confirmed link isn't undone by a run that forgets it at the same moment" with scenarios {
  set_time_limit(120s)
  with_empty_disk(() => {
    write_renumbered_censuses()
    write_file("d.csv", decisions_heading + "same,4,10,8,9\n")
    check_concurrent("a.csv b.csv -o out", "a.csv b.csv -o out -d d.csv")
  })
}

// Tom is confirmed as the man of Holt by d.csv. Then Ann is confirmed in links.csv, which is kept
// as e.csv.
fn write_renamed_links() {
  write_county(
    "1,1,1,Tom,Brown,Son,M,20,Ash\n1,2,2,Ann,Lee,Head,F,50,Wick\n",
    """
      1,1,1,Tom,Brown,Head,M,33,Holt
      1,2,2,Ann,Lee,Head,F,60,Wick
      1,3,3,Tom,Brown,Lodger,M,30,Ash
      """,
  )
  write_file("d.csv", decisions_heading + "same,1,1,1,1\n")
  expect run_command("a.csv b.csv -o first -d d.csv").exit_code == 0
  links = written("first/links.csv")
  write_file("e.csv", links.replace("\n,1,2,", "\nsame,1,2,"))
}

test "renaming links.csv, and passing it back alone, doesn't undo a confirmed link" with scenarios {
  with_empty_disk(() => {
    write_renamed_links()
    expect run_command("a.csv b.csv -o o -d e.csv")
      == forgotten("earlier page 1 line 1 as later page 1 line 1", "e.csv", line: 2)
    expect results_in("o") == [none, none, none]
  })
}

test "a renamed links.csv is accepted once its confirmed row is repeated, overruled or deleted"
    with scenarios {
  with_empty_disk(() => {
    write_renamed_links()
    both = "a.csv b.csv -o o {each("-d e.csv -d d.csv", "-d d.csv -d e.csv")}"
    expect run_command(both) == summary(people: (2, 3), confirmed: 2)

    write_file("d.csv", decisions_heading + "different,1,1,1,1\n")
    expect run_command(both) == summary(people: (2, 3), proposed: 1, confirmed: 1)

    kept = written("e.csv")
    write_file("e.csv", kept.lines().filter(row => not row.contains("confirmed")).join("\n"))
    expect run_command("a.csv b.csv -o o -d e.csv")
      == summary(people: (2, 3), proposed: 1, confirmed: 1)
  })
}

test "a second status column is reported before a later file's mistake or a forgotten link"
    with scenarios {
  with_empty_disk(() => {
    write_renamed_links()
    write_file("f.csv", "status,status,{decisions_heading}")
    expect run_command("a.csv b.csv -o o -d e.csv -d f.csv -d x.csv")
      == refusal("f.csv:1: two columns are called status")
  })
}

type Few = Int where 0 <= it < 3

// A decision about the people on two lines. It's a `none` if only one line is given.
type Verdict = same(Few, Few) | different(Few, Few) | only_earlier(Few) | only_later(Few)

fn Verdict.row(self) -> Text {
  match self {
    :same(a, b) => "same,1,{a},1,{b}\n"
    :different(a, b) => "different,1,{a},1,{b}\n"
    :only_earlier(a) => "none,1,{a},,\n"
    :only_later(b) => "none,,,1,{b}\n"
  }
}

// It says whether these two are one person.
fn Verdict.settles(self, earlier: Few, later: Few) -> Bool {
  match self {
    :same(a, b) => a == earlier or b == later
    :different(a, b) => a == earlier and b == later
    :only_earlier(a) => a == earlier
    :only_later(b) => b == later
  }
}

fn Verdict.is_about(self, earlier: [Few], later: [Few]) -> Bool {
  match self {
    :same(a, b) | :different(a, b) => earlier.has(a) and later.has(b)
    :only_earlier(a) => earlier.has(a)
    :only_later(b) => later.has(b)
  }
}

// Writes a census with someone on each line but `missing`, and returns those lines.
fn write_lines(path: Str, age: Int, missing: Few?) -> List<Few> {
  lines = List.filled_by(3, line => Few(line)).filter(line => line != missing)
  rows = lines.map(line => "1,{line},?,{["Ann", "Ruth", "?"][line]},Lee,Head,F,{age},Wick\n")
  write_file(path, helpers.heading + rows.join(""))
  lines
}

// Returns the verdicts that aren't a mistake, given the people and the verdicts before them.
fn without_mistakes(verdicts: [Verdict], earlier: [Few], later: [Few]) -> List<Verdict> {
  var given = List<Verdict>()
  for verdict in verdicts {
    is_late = given.any(other => other is :same(a, b) and verdict.settles(a, b))
      or (verdict is :same(a, b) and given.any(other => other.settles(a, b)))
    if not is_late and verdict.is_about(earlier, later) { given.push(verdict) }
  }

  given
}

// The links that some results confirm, in order, and the folder that they're in.
data Confirmed { folder: Text, links: List<(Few, Few)> = [] }

// Returns the first link that none of the verdicts settles, and its line in links.csv.
fn Confirmed.first_lost(self, given: [Verdict]) -> (Text, Int)? {
  (a, b) = try @links.first_where(((a, b)) => not given.any(verdict => verdict.settles(a, b)))
  rows = columns_in("{@folder}/links.csv", ["earlier_line"])
  ("earlier page 1 line {a} as later page 1 line {b}", 2 + (rows.find("{a}") else panic("a row")))
}

// Where a run is given the results that were moved away, among its files of decisions.
type Passed = first | last | not_at_all

data Run {
  verdicts: List<Verdict>,
  missing_earlier: Few?,
  missing_later: Few?,
  is_moved_first: Bool,  // the results so far are moved away
  passed: Passed,
}

test "no run drops a confirmed link that it can see, unless a decision overrules it" (
  runs: [Run; 4],
) with scenarios {
  set_time_limit(120s)
  with_empty_disk(() => {
    var current = Confirmed { folder: "out0" }, moved = List<Confirmed>()
    for run in runs {
      if run.is_moved_first and read_file("{current.folder}/links.csv") is not none {
        moved.push(current)
        current = Confirmed { folder: "out{moved.size}" }
      }

      earlier = write_lines("a.csv", 30, run.missing_earlier)
      later = write_lines("b.csv", 40, run.missing_later)
      given = without_mistakes(run.verdicts, earlier, later)
      write_file("d.csv", decisions_heading + given.map(verdict => verdict.row()).join(""))

      passed = moved.filter(_ => run.passed != :not_at_all)
      options = passed.map(old_results => " -d {old_results.folder}/links.csv").join("")
      files = if run.passed == :first { "{options} -d d.csv" } else { " -d d.csv{options}" }
      var refusals = passed.filter_map(old_results => {
        (pair, line) = try old_results.first_lost(given)
        forgotten(pair, "{old_results.folder}/links.csv", line)
      })

      if current.first_lost(given) is some((pair, _)) {
        refusals.push(forgotten(pair, "{current.folder}/links.csv"))
      }

      before = results_in(current.folder)
      outcome = run_command("a.csv b.csv -o {current.folder}{files}")
      if refusals.first() is some(expected) {
        expect outcome == expected
        expect results_in(current.folder) == before
      } else {
        links = given.filter_map(verdict => if verdict is :same(a, b) { (a, b) } else { none })
        expect outcome.stdout.contains("and {links.size} confirmed")
        current.links = links.sorted()
      }
    }
  })
}
