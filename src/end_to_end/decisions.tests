// Passing volunteers' decisions back, and checking the entries beside them.
import csv
import random
import server/scenarios { CommandResult, read_file, run_command, write_file }
import /src/helpers { census_text, decisions_heading, sample_1851 }
import ./runs {
  Row, advice, filled_in, refusal, results_in, write_tom_and_ann, rows_in, summary, with_empty_disk,
  with_samples, write_renumbered_censuses, written,
}

test "filled-in copies of the results are decisions" with scenarios {
  with_samples(() => {
    _ = run_command("1851.csv 1861.csv -o out")
    write_file("a.csv", filled_in("out/review.csv", "same"))
    write_file("b.csv", filled_in("out/links.csv", "different"))
    printed = run_command("1851.csv 1861.csv -o out -d a.csv -d b.csv").stdout
    expect printed.contains("15 proposed") and printed.contains("1 confirmed")

    links = written("out/links.csv")
    expect links.contains("Thos Brown, Head, M, 30, Ashcombe\",26,0,26,confirmed")
    expect not links.contains("John Smith, Head, M, 41")
    expect read_file("out/review.csv") is some(review) and not review.contains("Brown")
  })
}

test "a page that's marked as text for a spreadsheet is read back" with scenarios {
  with_empty_disk(() => {
    page = each("007", "3/4", "=1", "'5", "HO107, f. 9")
    write_file("a.csv", helpers.heading + "\"{page}\",1,1,Ann,Lee,Head,F,30,Wick\n")
    write_file("b.csv", census_text(["1,Ann,Lee,Head,F,40,Wick"]))
    _ = run_command("a.csv b.csv -o out")
    write_file("d.csv", filled_in("out/links.csv", "same"))
    expect run_command("a.csv b.csv -o out -d d.csv").stdout.contains("1 confirmed")
  })
}

test "decisions that contradict each other across files are refused" with scenarios {
  with_samples(() => {
    write_file("a.csv", decisions_heading + "same,4,9,8,9\n")
    write_file("b.csv", decisions_heading + "same,3,10,8,9\n")
    expect run_command("1851.csv 1861.csv -o out -d a.csv -d b.csv")
      == refusal("b.csv:2: this contradicts an earlier decision about one of these people")
    expect read_file("out/links.csv") is none
  })
}

const entries_heading =
  "decision,earlier_page,earlier_line,earlier_entry,later_page,later_line,later_entry\n"

const thomas = "\"Thomas Brown, Lodger, M, 20, Ash\""
const thos = "\"Thos Brown, Head, M, 30, Ash\""

test "a decision doesn't pass to a stranger when a page is renumbered" with scenarios {
  with_empty_disk(() => {
    write_renumbered_censuses()
    write_file("d.csv", entries_heading + "same,4,9,{thomas},8,9,{thos}\n")
    expect run_command("a.csv b.csv --out o --decisions d.csv") == CommandResult {
      exit_code: 2,
      stderr: "households: d.csv:2: the earlier_entry is {thomas}, but page 4 line 9 is now "
        + "\"Jane Pennifold, Daur, F, 2, Wick\"\n{advice}",
    }

    expect read_file("o/links.csv") is none
  })
}

test "a blank entry, an undecided row and the side that a none leaves out aren't checked"
    with scenarios {
  with_empty_disk(() => {
    write_renumbered_censuses()
    write_file(
      "d.csv",
      entries_heading + """
        same,4,10,{thomas},8,9,
        none,4,11,"Dorcas Yelland, Head, F, 78, Saltby",,,{thos}
        ,4,9,"Somebody Else, Son, M, 5, Ash",8,9,
        """,
    )
    expect run_command("a.csv b.csv --out o --decisions d.csv")
      == summary(people: (3, 1), confirmed: 1)
  })
}

test "a changed entry is reported before a misspelled decision above it" with scenarios {
  with_empty_disk(() => {
    write_tom_and_ann()
    write_file(
      "d.csv",
      """
        decision,earlier_page,earlier_line,earlier_entry,later_page,later_line
        smae,1,1,,1,1
        same,1,2,"Ann Lee, Head, F, 51, Wick",1,2
        """,
    )
    expect run_command("a.csv b.csv --out o --decisions d.csv") == CommandResult {
      exit_code: 2,
      stderr: "households: d.csv:3: the earlier_entry is \"Ann Lee, Head, F, 51, Wick\", "
        + "but page 1 line 2 is now \"Ann Lee, Head, F, 50, Wick\"\n{advice}",
    }

    expect results_in("o") == [none, none, none]
  })
}

fn write_census(path: Str, entries: [Text]) {
  rows = entries.map(entry => "?,{entry}")
  write_file(path, census_text(rows.map(row => row[..])))
}

// Confirms each person as the one on the same line, and returns the entries in by_line/links.csv.
fn confirm_by_line(count: Size) -> List<Row> {
  rows = List.filled_by(count, line => "same,1,{line},1,{line}\n")
  write_file("by_line.csv", decisions_heading + rows.join(""))
  expect run_command("a.csv b.csv -o by_line -d by_line.csv").exit_code == 0
  rows_in("by_line/links.csv", ["earlier_entry", "later_entry"])
}

test "filled-in results are refused for just the entries that have changed" (seed: Int)
    with scenarios {
  set_time_limit(120s)
  with_empty_disk(() => {
    var rng = random.new(seed)
    count = 6
    var censuses = List.filled_by(2, _ => List.filled_by(count, _ => helpers.any_entry(edit rng)))
    write_census("a.csv", censuses[0])
    write_census("b.csv", censuses[1])
    before = confirm_by_line(count)
    decision = helpers.one_of(edit rng, ["same", "different"])
    write_file(
      "d.csv",
      csv.with_changes(
        written("by_line/links.csv"),
        csv.Writer.for_programs(',', line_ending: :lf),
        List.filled_by(count, row => csv.Change.set(row + 2, 0, decision)),
      ),
    )
    expect run_command("a.csv b.csv -o unchanged -d d.csv").exit_code == 0

    // People change places, or are transcribed afresh.
    for _ in 0..1 + rng.below(3) {
      edit entries = censuses[rng.below(2)]
      (one, other) = (rng.below(count), rng.below(count))
      if one == other {
        entries[one] = helpers.any_entry(edit rng)
      } else {
        entries.swap(one, other)
      }
    }

    write_census("a.csv", censuses[0])
    write_census("b.csv", censuses[1])
    now = confirm_by_line(count)
    var expected = List<Text>()
    for row, shown in before {
      for at, side in ["earlier", "later"] {
        if shown.cells[at] != now[row].cells[at] {
          expected.push("households: d.csv:{shown.file_line}: the {side}_entry")
        }
      }
    }

    outcome = run_command("a.csv b.csv -o out -d d.csv")
    reported = outcome.stderr.trim_suffix(advice).lines().map(line => copy line.cut_text(" is ").0)
    expect reported == expected
    expect outcome.exit_code == if expected.is_empty() { 0 } else { 2 }
    expect (read_file("out/links.csv") is not none) == expected.is_empty()
  })
}

test "clearing the cell accepts a corrected entry, though the old results still show it"
    with scenarios {
  with_samples(() => {
    _ = run_command("1851.csv 1861.csv -o out")
    edited = filled_in("out/review.csv", "same")
    write_file("out/review.csv", edited)
    write_file("1851.csv", sample_1851.replace("Lodger,M,20", "Lodger,M,21"))
    write_file("d.csv", edited)
    expect run_command("1851.csv 1861.csv -o out -d d.csv").stderr.ends_with(advice)
    expect read_file("out/review.csv") == edited

    write_file("d.csv", edited.replace("Thomas Brown, Lodger, M, 20, Ashcombe", ""))
    expect run_command("1851.csv 1861.csv -o out -d d.csv").stdout.contains("1 confirmed")
  })
}
