// These tests run the real main on a simulated machine. Those of each feature are in end_to_end/.
import server/scenarios { read_file, run_command, write_file }
import ./helpers { census_text, decisions_heading }
import ./end_to_end/runs {
  advice, columns_in, expected_results, filled_in, refusal, results_in, sample_summary, summary,
  with_empty_disk, with_register, with_samples, write_county,
}

// Runs `scene` on a machine whose disk has only these files.
pub fn with_files(files: [(Str, Str)], scene: fn()) {
  scenarios.run(main, autostart: false, files: files.map(file => (file.0, file.1.bytes)), scene)
}

test "the samples" with scenarios {
  with_samples(() => {
    expect run_command("1851.csv 1861.csv -o out") == sample_summary()
    for (name, expected) in expected_results { expect read_file("out/{name}") == expected.utf8() }
  })
}

test "censuses with nobody in them" with scenarios {
  with_samples(() => {
    write_file("empty.csv", census_text([]))
    files = each("empty.csv 1861.csv", "1851.csv empty.csv", "empty.csv empty.csv")
    expect run_command("{files} -o out").stdout.contains("links: 0 proposed")
  })
}

test "a census that can't be read is refused" with scenarios {
  with_samples(() => {
    expect run_command("1851.csv x.csv -o out") == refusal("\"x.csv\": no such file or folder")
    write_file("x.csv", census_text(["1,Ann,Lee,Head,Q,30,Wick"]))
    expect run_command("1851.csv x.csv -o out") == refusal("x.csv:2: the sex \"Q\" isn't M, F or ?")
  })
}

test "splits.csv doesn't say that a woman married because her surname is illegible" with scenarios {
  with_empty_disk(() => {
    write_file("a.csv", census_text(["1,Mary,Lee,Head,F,38,Wick", "1,Silas,Lee,Son,M,15,Wick"]))
    write_file("b.csv", census_text(["1,Mary,L?e,Wife,F,48,Wick", "2,Silas,Lee,Head,M,25,Wick"]))
    expect run_command("a.csv b.csv -o out").stdout.contains("households that split: 1")
    expect read_file("out/splits.csv") is some(splits) and not splits.contains("married")
  })
}

const john_at_30 = "1,1,1,John,Smith,Head,M,30,Ash\n"
const john_at_42 = "1,1,1,John,Smith,Head,M,42,Ash\n"

test "a pair that's two points short is linked if two are allowed, but not if one is"
    with scenarios {
  with_empty_disk(() => {
    write_county(john_at_30, john_at_42)
    expect run_command("a.csv b.csv --out o --allow 2")
      == summary(people: (1, 1), proposed: 1, least: 12)
    expect columns_in("o/links.csv", ["score", "status"]) == ["12 proposed"]

    expect run_command("a.csv b.csv --out o --allow 1")
      == summary(people: (1, 1), least: 13, cases: 1)
    expect columns_in("o/review.csv", ["score", "doubt"]) == ["12 too little evidence"]
  })
}

test "--allow doesn't lower the score that a pair needs to be reviewed" with scenarios {
  with_empty_disk(() => {
    write_county(
      john_at_30 + "1,2,2,Ruth,Gedling,Servant,F,60,Holt\n",
      "1,1,1,John,Smith,Head,?,42,?\n1,2,2,Ruth,Gedling,Servant,F,74,Holt\n",
    )
    expect run_command("a.csv b.csv --out o --allow 6")
      == summary(people: (2, 2), proposed: 1, least: 8)
    expect columns_in("o/links.csv", ["earlier_line", "score"]) == ["1 8"]
    expect results_in("o").all(results => results is some(text) and not text.contains("Ruth"))
  })
}

test "a close rival holds back a near miss, even if it's too weak to be reviewed" with scenarios {
  with_empty_disk(() => {
    write_county(john_at_30, john_at_42 + "1,2,2,John,Smith,Head,M,43,?\n")
    expect run_command("a.csv b.csv --out o").exit_code == 0
    expect columns_in("o/review.csv", ["score", "doubt"]) == ["12 too little evidence"]

    expect run_command("a.csv b.csv --out o --allow 2")
      == summary(people: (1, 2), least: 12, cases: 1)
    expect columns_in("o/review.csv", ["score", "doubt"]) == ["12 another pair is close or better"]

    write_file("d.csv", decisions_heading + "none,,,1,2\n")
    expect run_command("a.csv b.csv --out o --allow 2 -d d.csv")
      == summary(people: (1, 2), proposed: 1, least: 12)
  })
}

test "a decision against a near miss stands" with scenarios {
  with_empty_disk(() => {
    write_county(john_at_30, john_at_42)
    write_file("d.csv", decisions_heading + "different,1,1,1,1\n")
    expect run_command("a.csv b.csv --out o --decisions d.csv --allow 2")
      == summary(people: (1, 1), least: 12)
  })
}

test "a near miss counts its marriage, and splits its household" with scenarios {
  with_empty_disk(() => {
    write_county(
      "1,1,1,William,Thackray,Head,M,45,Ash\n1,2,1,Mary,Thackray,Daur,F,14,Ash\n",
      "1,1,1,William,Thackray,Head,M,55,Ash\n1,2,2,Mary,Brown,Wife,F,26,Ash\n",
      "7,1,John,Brown,Mary,Thackray\n",
    )
    expect run_command("{with_register} --allow 2")
      == summary(people: (2, 2), proposed: 2, least: 12, splits: 1, marriages: (1, 1))
    expect columns_in("o/links.csv", ["score", "from_marriage"])[1] == "12 2"
    expect columns_in("o/splits.csv", ["earlier_line", "note"]) == ["1 ", "2 married"]
  })
}

test "a near miss still has to be borne out by forename, birth year and sex" with scenarios {
  with_empty_disk(() => {
    write_county(
      """
        1,1,1,?,Thackray,Head,?,?,Ash
        1,2,2,Ruth,Gedling,Servant,F,60,Holt
        1,3,3,Amos,Webb,Head,M,70,Dunby
        1,4,4,Jane,Cox,Head,F,80,Dunby
        """,
      """
        1,1,1,John,Thackray,Head,M,40,Ash
        1,2,2,Eli,Pike,Son,M,2,Holt
        1,3,2,Luke,Pike,Son,M,4,Holt
        1,4,2,Noah,Pike,Son,M,6,Holt
        """,
    )
    expect run_command("a.csv b.csv --out o --allow 6")
      == summary(people: (4, 4), born_since: 3, least: 8, cases: 1)
    expect columns_in("o/review.csv", ["doubt"]) == ["forename, age and sex don't bear it out"]
  })
}

test "--allow 0 changes nothing" with scenarios {
  with_samples(() => {
    expect run_command("1851.csv 1861.csv -o o --allow 0") == sample_summary()
    for (name, expected) in expected_results { expect read_file("o/{name}") == expected.utf8() }
  })
}

test "--allow only takes a whole number from 0 to 6" with scenarios {
  with_empty_disk(() => {
    write_county(john_at_30, john_at_42)
    value = each("7", "two", "-1", "1.5", "99999999999999999999", "")
    outcome = run_command("a.csv b.csv --out o --allow {value}")
    expect outcome.exit_code == 2 and outcome.stdout == "" and outcome.stderr.contains("--allow")
    expect results_in("o") == [none, none, none]
  })
}

test "another spelling of her pet name is a girl's likeliest match" with scenarios {
  with_empty_disk(() => {
    write_county(
      "1,1,1,Betsy,Thackray,Daur,F,10,Ash\n",
      "1,1,1,Betsey,Thackray,Daur,F,20,Ash\n1,2,2,Elizabeth,Thackray,Servant,F,21,Ash\n",
    )
    expect run_command("a.csv b.csv --out o") == summary(people: (1, 2), cases: 1)
    expect columns_in("o/review.csv", ["later_line", "score"]) == ["1 16", "2 15"]
  })
}

test "pet names are linked across their spellings" with scenarios {
  with_empty_disk(() => {
    write_county(
      """
        1,1,1,Sally,Hall,Head,F,20,Ash
        1,2,2,Harry,Lee,Head,M,35,Wick
        1,3,3,Lissie,Brown,Head,F,50,Holt
        1,4,4,Polly,Gray,Head,F,65,Denby
        """,
      """
        1,1,1,Sallie,Hall,Head,F,30,Ash
        1,2,2,Harrie,Lee,Head,M,45,Wick
        1,3,3,Elizabeth,Brown,Head,F,60,Holt
        1,4,4,Molley,Gray,Head,F,75,Denby
        """,
    )
    expect run_command("a.csv b.csv --out o") == summary(people: (4, 4), proposed: 4)
  })
}

test "a wife whose husband is at sea isn't another man's bride" with scenarios {
  with_empty_disk(() => {
    write_county(
      """
        1,1,1,Keziah,Thackray,Wife (Husband at sea),F,24,Ash
        1,2,2,Ann,Lee,Head,F,70,Wick
        1,3,3,Ruth,Lee,Head,F,80,Wick
        1,4,4,Jane,Hall,Head,F,80,Wick
        """,
      "1,1,1,Keziah,Brown,Wife,F,34,Ash\n",
    )
    expect run_command("a.csv b.csv --out o") == summary(people: (4, 1))
  })
}

// Five daughters, and five women of other surnames who have these relations.
fn write_five_brides(relations: [Str; 5]) {
  write_county(
    """
      1,1,1,Keziah,Thackray,Daur,F,14,Ash
      1,2,2,Ruth,Lee,Daur,F,19,Wick
      1,3,3,Jane,Hall,Daur,F,24,Holt
      1,4,4,Dorcas,Gray,Daur,F,29,Denby
      1,5,5,Phoebe,Cook,Daur,F,34,Marton
      """,
    """
      1,1,1,Keziah,Brown,"{relations[0]}",F,24,Ash
      1,2,2,Ruth,Smith,{relations[1]},F,29,Wick
      1,3,3,Jane,Fox,{relations[2]},F,34,Holt
      1,4,4,Dorcas,Bell,{relations[3]},F,39,Denby
      1,5,5,Phoebe,Wood,{relations[4]},F,44,Marton
      """,
  )
}

test "a bride is found whatever is noted after the word Wife, typed or pasted" with scenarios {
  with_empty_disk(() => {
    (sons_wife, in_law) =
      each(("Son's Wife", "Daughter-in-law"), ("Son’s\u{a0}Wife", "Daughter\u{2011}in\u{2011}law"))

    write_five_brides(["Wife, husband absent", "Wife & Mother", sons_wife, in_law, "Wife Sister"])
    expect run_command("a.csv b.csv --out o") == summary(people: (5, 5), proposed: 4)
    expect columns_in("o/links.csv", ["later_line"]) == ["1", "2", "3", "4"]
  })
}

test "nameless lodgers aren't linked for a pasted placeholder, which is shown as typed"
    with scenarios {
  with_empty_disk(() => {
    (his, hers) = ("Not\u{a0}Known", "“Unknown”")
    write_county(
      "1,1,1,{his},{his},Lodger,M,30,?\n1,2,2,{hers},{hers},Lodger,F,60,?\n",
      "1,1,1,{his},{his},Lodger,M,40,?\n1,2,2,{hers},{hers},Lodger,F,70,?\n",
    )
    expect run_command("a.csv b.csv --out o") == summary(people: (2, 2), cases: 2)
    expect columns_in("o/review.csv", ["earlier_entry", "score"])
      == ["{his} {his}, Lodger, M, 30, ? 10", "{hers} {hers}, Lodger, F, 60, ? 10"]

    // An entry beside a decision is matched as typed too.
    decided = filled_in("o/review.csv", "same")
    write_file("d.csv", decided.replace("\u{a0}", " "))
    expect run_command("a.csv b.csv --out o -d d.csv").stderr.ends_with(advice)
    write_file("d.csv", decided)
    expect run_command("a.csv b.csv --out o -d d.csv")
      == summary(people: (2, 2), confirmed: 1, cases: 1)
  })
}
