// How names and relations are spelled, worded and pasted.
import server/scenarios { run_command, write_file }
import ./runs { advice, columns_in, filled_in, summary, with_empty_disk, write_county }

test "another spelling of her pet name is a girl's likeliest match" with scenarios {
  with_empty_disk(() => {
    write_county(
      "1,1,1,Betsy,Thackray,Daur,F,10,Ash\n",
      "1,1,1,Betsey,Thackray,Daur,F,20,Ash\n1,2,2,Elizabeth,Thackray,Servant,F,21,Ash\n",
    )
    expect run_command("a.csv b.csv --out o") == summary(people: (1, 2), cases: 1)
    expect columns_in("o/review.csv", ["later_line", "score"]) == ["1 16", "2 15"]
  })
}

test "pet names are linked across their spellings" with scenarios {
  with_empty_disk(() => {
    write_county(
      """
        1,1,1,Sally,Hall,Head,F,20,Ash
        1,2,2,Harry,Lee,Head,M,35,Wick
        1,3,3,Lissie,Brown,Head,F,50,Holt
        1,4,4,Polly,Gray,Head,F,65,Denby
        """,
      """
        1,1,1,Sallie,Hall,Head,F,30,Ash
        1,2,2,Harrie,Lee,Head,M,45,Wick
        1,3,3,Elizabeth,Brown,Head,F,60,Holt
        1,4,4,Molley,Gray,Head,F,75,Denby
        """,
    )
    expect run_command("a.csv b.csv --out o") == summary(people: (4, 4), proposed: 4)
  })
}

// Keziah has this relation, and there's a later wife who differs only in her surname.
fn write_keziah_as(relation: Str) {
  write_county(
    """
      1,1,1,Keziah,Thackray,{relation},F,24,Ash
      1,2,2,Ann,Lee,Head,F,70,Wick
      1,3,3,Ruth,Lee,Head,F,80,Wick
      1,4,4,Jane,Hall,Head,F,80,Wick
      """,
    "1,1,1,Keziah,Brown,Wife,F,34,Ash\n",
  )
}

test "a wife whose husband is at sea isn't another man's bride" with scenarios {
  with_empty_disk(() => {
    write_keziah_as("Wife (Husband at sea)")
    expect run_command("a.csv b.csv --out o") == summary(people: (4, 1))
  })
}

test "a wife whose husband is missing has an illegible relation, and may be a bride"
    with scenarios {
  with_empty_disk(() => {
    write_keziah_as("Wife (husband missing)")
    expect run_command("a.csv b.csv --out o") == summary(people: (4, 1), proposed: 1)
  })
}

// Five daughters, and five women of other surnames who have these relations.
fn write_five_brides(relations: [Str; 5]) {
  write_county(
    """
      1,1,1,Keziah,Thackray,Daur,F,14,Ash
      1,2,2,Ruth,Lee,Daur,F,19,Wick
      1,3,3,Jane,Hall,Daur,F,24,Holt
      1,4,4,Dorcas,Gray,Daur,F,29,Denby
      1,5,5,Phoebe,Cook,Daur,F,34,Marton
      """,
    """
      1,1,1,Keziah,Brown,"{relations[0]}",F,24,Ash
      1,2,2,Ruth,Smith,{relations[1]},F,29,Wick
      1,3,3,Jane,Fox,{relations[2]},F,34,Holt
      1,4,4,Dorcas,Bell,{relations[3]},F,39,Denby
      1,5,5,Phoebe,Wood,{relations[4]},F,44,Marton
      """,
  )
}

test "a bride is found whatever is noted after the word Wife, typed or pasted" with scenarios {
  with_empty_disk(() => {
    (sons_wife, in_law) =
      each(("Son's Wife", "Daughter-in-law"), ("Son’s\u{a0}Wife", "Daughter\u{2011}in\u{2011}law"))

    write_five_brides(["Wife, husband absent", "Wife & Mother", sons_wife, in_law, "Wife Sister"])
    expect run_command("a.csv b.csv --out o") == summary(people: (5, 5), proposed: 4)
    expect columns_in("o/links.csv", ["later_line"]) == ["1", "2", "3", "4"]
  })
}

test "nameless lodgers aren't linked for a pasted placeholder, which is shown as typed"
    with scenarios {
  with_empty_disk(() => {
    (his, hers) = ("Not\u{a0}Known", "“Unknown”")
    write_county(
      "1,1,1,{his},{his},Lodger,M,30,?\n1,2,2,{hers},{hers},Lodger,F,60,?\n",
      "1,1,1,{his},{his},Lodger,M,40,?\n1,2,2,{hers},{hers},Lodger,F,70,?\n",
    )
    expect run_command("a.csv b.csv --out o") == summary(people: (2, 2), cases: 2)
    expect columns_in("o/review.csv", ["earlier_entry", "score"])
      == ["{his} {his}, Lodger, M, 30, ? 10", "{hers} {hers}, Lodger, F, 60, ? 10"]

    // An entry beside a decision is matched as typed too.
    decided = filled_in("o/review.csv", "same")
    write_file("d.csv", decided.replace("\u{a0}", " "))
    expect run_command("a.csv b.csv --out o -d d.csv").stderr.ends_with(advice)
    write_file("d.csv", decided)
    expect run_command("a.csv b.csv --out o -d d.csv")
      == summary(people: (2, 2), confirmed: 1, cases: 1)
  })
}
