// Accepting near misses, with --allow.
import server/scenarios { read_file, run_command, write_file }
import /src/helpers { decisions_heading }
import ./runs {
  columns_in, expected_results, results_in, sample_summary, summary, with_empty_disk, with_register,
  with_samples, write_county,
}

const john_at_30 = "1,1,1,John,Smith,Head,M,30,Ash\n"
const john_at_42 = "1,1,1,John,Smith,Head,M,42,Ash\n"

test "--allow only takes a whole number from 0 to 6" with scenarios {
  with_empty_disk(() => {
    write_county(john_at_30, john_at_42)
    value = each("7", "two", "-1", "1.5", "99999999999999999999", "")
    outcome = run_command("a.csv b.csv --out o --allow {value}")
    expect outcome.exit_code == 2 and outcome.stdout == "" and outcome.stderr.contains("--allow")
    expect results_in("o") == [none, none, none]
  })
}

test "--allow 0 changes nothing" with scenarios {
  with_samples(() => {
    expect run_command("1851.csv 1861.csv -o o --allow 0") == sample_summary()
    for (name, expected) in expected_results { expect read_file("o/{name}") == expected.utf8() }
  })
}

test "a pair that's two points short is linked if two are allowed, but not if one is"
    with scenarios {
  with_empty_disk(() => {
    write_county(john_at_30, john_at_42)
    expect run_command("a.csv b.csv --out o --allow 2")
      == summary(people: (1, 1), proposed: 1, least: 12)
    expect columns_in("o/links.csv", ["score", "status"]) == ["12 proposed"]

    expect run_command("a.csv b.csv --out o --allow 1")
      == summary(people: (1, 1), least: 13, cases: 1)
    expect columns_in("o/review.csv", ["score", "doubt"]) == ["12 too little evidence"]
  })
}

test "--allow doesn't lower the score that a pair needs to be reviewed" with scenarios {
  with_empty_disk(() => {
    write_county(
      john_at_30 + "1,2,2,Ruth,Gedling,Servant,F,60,Holt\n",
      "1,1,1,John,Smith,Head,?,42,?\n1,2,2,Ruth,Gedling,Servant,F,74,Holt\n",
    )
    expect run_command("a.csv b.csv --out o --allow 6")
      == summary(people: (2, 2), proposed: 1, least: 8)
    expect columns_in("o/links.csv", ["earlier_line", "score"]) == ["1 8"]
    expect results_in("o").all(results => results is some(text) and not text.contains("Ruth"))
  })
}

test "a close rival holds back a near miss, even if it's too weak to be reviewed" with scenarios {
  with_empty_disk(() => {
    write_county(john_at_30, john_at_42 + "1,2,2,John,Smith,Head,M,43,?\n")
    expect run_command("a.csv b.csv --out o").exit_code == 0
    expect columns_in("o/review.csv", ["score", "doubt"]) == ["12 too little evidence"]

    expect run_command("a.csv b.csv --out o --allow 2")
      == summary(people: (1, 2), least: 12, cases: 1)
    expect columns_in("o/review.csv", ["score", "doubt"]) == ["12 another pair is close or better"]

    write_file("d.csv", decisions_heading + "none,,,1,2\n")
    expect run_command("a.csv b.csv --out o --allow 2 -d d.csv")
      == summary(people: (1, 2), proposed: 1, least: 12)
  })
}

test "a decision against a near miss stands" with scenarios {
  with_empty_disk(() => {
    write_county(john_at_30, john_at_42)
    write_file("d.csv", decisions_heading + "different,1,1,1,1\n")
    expect run_command("a.csv b.csv --out o --decisions d.csv --allow 2")
      == summary(people: (1, 1), least: 12)
  })
}

test "a near miss counts its marriage, and splits its household" with scenarios {
  with_empty_disk(() => {
    write_county(
      "1,1,1,William,Thackray,Head,M,45,Ash\n1,2,1,Mary,Thackray,Daur,F,14,Ash\n",
      "1,1,1,William,Thackray,Head,M,55,Ash\n1,2,2,Mary,Brown,Wife,F,26,Ash\n",
      "7,1,John,Brown,Mary,Thackray\n",
    )
    expect run_command("{with_register} --allow 2")
      == summary(people: (2, 2), proposed: 2, least: 12, splits: 1, marriages: (1, 1))
    expect columns_in("o/links.csv", ["score", "from_marriage"])[1] == "12 2"
    expect columns_in("o/splits.csv", ["earlier_line", "note"]) == ["1 ", "2 married"]
  })
}

test "a near miss still has to be borne out by forename, birth year and sex" with scenarios {
  with_empty_disk(() => {
    write_county(
      """
        1,1,1,?,Thackray,Head,?,?,Ash
        1,2,2,Ruth,Gedling,Servant,F,60,Holt
        1,3,3,Amos,Webb,Head,M,70,Dunby
        1,4,4,Jane,Cox,Head,F,80,Dunby
        """,
      """
        1,1,1,John,Thackray,Head,M,40,Ash
        1,2,2,Eli,Pike,Son,M,2,Holt
        1,3,2,Luke,Pike,Son,M,4,Holt
        1,4,2,Noah,Pike,Son,M,6,Holt
        """,
    )
    expect run_command("a.csv b.csv --out o --allow 6")
      == summary(people: (4, 4), born_since: 3, least: 8, cases: 1)
    expect columns_in("o/review.csv", ["doubt"]) == ["forename, age and sex don't bear it out"]
  })
}
