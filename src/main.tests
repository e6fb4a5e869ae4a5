// These tests run the real main on a simulated machine. Those of each feature are in end_to_end/.
import server/scenarios { read_file, run_command, write_file }
import ./helpers { census_text }
import ./end_to_end/runs {
  columns_in, expected_results, refusal, sample_summary, summary, with_empty_disk, with_samples,
  write_county,
}

// Runs `scene` on a machine whose disk has only these files.
pub fn with_files(files: [(Str, Str)], scene: fn()) {
  scenarios.run(main, autostart: false, files: files.map(file => (file.0, file.1.bytes)), scene)
}

test "the samples give their summary and the files in sample/results" with scenarios {
  with_samples(() => {
    expect run_command("1851.csv 1861.csv -o out") == sample_summary()
    for (name, expected) in expected_results { expect read_file("out/{name}") == expected.utf8() }
  })
}

test "a census with nobody in it gives no links" with scenarios {
  with_samples(() => {
    write_file("empty.csv", census_text([]))
    files = each("empty.csv 1861.csv", "1851.csv empty.csv", "empty.csv empty.csv")
    expect run_command("{files} -o out").stdout.contains("links: 0 proposed")
  })
}

test "a census that can't be read is refused" with scenarios {
  with_samples(() => {
    expect run_command("1851.csv x.csv -o out") == refusal("\"x.csv\": no such file or folder")
    write_file("x.csv", census_text(["1,Ann,Lee,Head,Q,30,Wick"]))
    expect run_command("1851.csv x.csv -o out") == refusal("x.csv:2: the sex \"Q\" isn't M, F or ?")
  })
}

test "splits.csv doesn't say that a woman married because her surname is illegible" with scenarios {
  with_empty_disk(() => {
    write_file("a.csv", census_text(["1,Mary,Lee,Head,F,38,Wick", "1,Silas,Lee,Son,M,15,Wick"]))
    write_file("b.csv", census_text(["1,Mary,L?e,Wife,F,48,Wick", "2,Silas,Lee,Head,M,25,Wick"]))
    expect run_command("a.csv b.csv -o out").stdout.contains("households that split: 1")
    expect read_file("out/splits.csv") is some(splits) and not splits.contains("married")
  })
}

test "a family brings a drifted father to review, and a son who left splits it" with scenarios {
  with_empty_disk(() => {
    write_county(
      """
        1,1,1,John,Lee,Head,M,40,Wick
        1,2,1,Mary,Lee,Wife,F,38,Wick
        1,3,1,Silas,Lee,Son,M,15,Wick
        1,4,1,Ann,Lee,Daur,F,9,Wick
        1,5,1,Ruth,Lee,Mother,F,75,Wick
        """,
      """
        1,1,1,John,Lee,Head,M,54,Holt
        1,2,1,Mary,Lee,Wife,F,48,Wick
        1,3,1,Ann,Lee,Daur,F,19,Wick
        1,4,1,Ruth,Lee,Daur,F,4m,Wick
        1,5,2,Silas,Lee,Lodger,M,25,Wick
        """,
    )
    expect run_command("a.csv b.csv --out o")
      == summary(people: (5, 5), born_since: 1, proposed: 3, splits: 1, cases: 1)
    expect columns_in("o/review.csv", ["earlier_line", "pair_score", "from_housemates"])
      == ["1 -1 14"]
    expect columns_in("o/splits.csv", ["earlier_line", "branch"]) == ["2 1", "4 1", "3 2"]
  })
}

// John and Keziah are in a household of this size, where nobody else is legible.
fn write_inmates(count: Size) {
  named: [Str] = ["1,John,Lee,Inmate,M,40,Wick", "1,Keziah,Moss,Inmate,F,38,Ash"]
  write_file("a.csv", census_text(named + List.filled(count - 2, "1,?,?,Inmate,?,?,?")))
  write_file("b.csv", census_text(["1,John,Lee,Head,M,52,Wick", "1,Keziah,Moss,Servant,F,48,Ash"]))
}

test "strangers vouch for each other in a household of 40, but not of 41" with scenarios {
  with_empty_disk(() => {
    write_inmates(40)
    expect run_command("a.csv b.csv --out o") == summary(people: (40, 2), proposed: 2)
    expect columns_in("o/links.csv", ["earlier_line", "score"])[0] == "0 15"

    write_inmates(41)
    expect run_command("a.csv b.csv --out o") == summary(people: (41, 2), proposed: 1, cases: 1)
    expect columns_in("o/review.csv", ["earlier_line", "score"]) == ["0 12"]
  })
}

test "a census is linked as a spreadsheet exports it" with scenarios {
  with_empty_disk(() => {
    write_file("a.csv", census_text([
      "1,John,Lee,Head,M,40,Wick",
      "1,Keziah,Lee,Wife,F,38,Wick",
      "1,Silas,Lee,Son,M,18 months,Wick",
    ]))
    write_file(
      "b.csv",
      "\u{feff}Age,Sex,Notes,Relation,Surname,Forename,Birthplace,Household,Line,Page\r\n"
        + "50,male,\"blot, top\",Head, Lee ,John,Wick,1,01,9a\r\n"
        + ",,,,,,,,,\r\n"
        + "48,f,,Wife,Lee,Keziah,Wick,[unreadable],2,9a\r\n"
        + "11,M,,Son,Lee,Silas,Wick,1,3,9a\r\n",
    )
    expect run_command("a.csv b.csv --out o") == summary(people: (3, 3), proposed: 3)
  })
}
