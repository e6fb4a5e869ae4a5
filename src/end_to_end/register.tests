// Following brides through the marriage register, with --marriages.
import server/scenarios { read_file, run_command, write_file }
import /src/helpers { decisions_heading }
import ./runs {
  columns_in, expected_results, filled_in, forgotten, refusal, results_in, sample_summary, summary,
  with_empty_disk, with_register, with_samples, write_county, written,
}

const marriage_columns: [Str] = ["from_marriage", "marriage_page", "marriage_line"]

test "a register that can't be read is refused" with scenarios {
  with_empty_disk(() => {
    write_county("", "", "7,1,John,Brown,Frances,Thackray\n7,1,David,Webb,Keziah,Pennifold\n")
    expect run_command(with_register) == refusal("m.csv:3: page 7 line 1 appears twice")
    expect run_command("a.csv b.csv -o o --marriages x.csv")
      == refusal("\"x.csv\": no such file or folder")
    expect results_in("o") == [none, none, none]
  })
}

test "an empty register only adds the columns and the line" with scenarios {
  with_samples(() => {
    write_file("m.csv", helpers.register_heading)
    expect run_command("1851.csv 1861.csv -o o --marriages m.csv")
      == sample_summary(marriages: (0, 0))
    for (name, expected) in expected_results {
      results = written("o/{name}")
      expect results.replace(",0,,\n", "\n").replace(",{marriage_columns.join(",")}", "")
        == expected.utf8()
    }
  })
}

test "the register tells two Marys apart, and the results can be replaced without it"
    with scenarios {
  with_empty_disk(() => {
    write_county(
      """
        1,1,1,William,Thackray,Head,M,45,Ash
        1,2,1,Mary,Thackray,Daur,F,14,Ash
        1,3,2,Thomas,Pennifold,Head,M,50,Ash
        1,4,2,Mary,Pennifold,Daur,F,14,Ash
        """,
      """
        1,1,1,William,Thackray,Head,M,55,Ash
        1,2,2,John,Brown,Head,M,26,Holt
        1,3,2,Mary,Brown,Wife,F,24,Ash
        1,4,3,George,Gedling,Head,M,27,Holt
        1,5,3,Mary,Gedling,Wife,F,24,Ash
        """,
      "7,1,Jno,Brown,Mary,Thackray\n7,2,George,Gedling,Mary Ann,Pennifold\n",
    )
    expect run_command(with_register)
      == summary(people: (4, 5), proposed: 3, splits: 1, marriages: (2, 2))
    expect columns_in("o/links.csv", marriage_columns) == ["0  ", "6 7 1", "7 7 2"]
    expect columns_in("o/links.csv", ["pair_score", "from_housemates", "score"])
      == ["19 0 19", "14 0 20", "14 0 21"]
    expect read_file("o/links.csv") is some(links)
      and links.contains("score,status,from_marriage,marriage_page,marriage_line\n")
    expect read_file("o/review.csv") is some(review)
      and review.ends_with("score,doubt,from_marriage,marriage_page,marriage_line\n")

    expect run_command("a.csv b.csv --out o") == summary(people: (4, 5), proposed: 1, cases: 1)
    expect results_in("o").all(results => results is some(text) and not text.contains("marriage"))
    expect run_command(with_register).exit_code == 0
  })
}

test "a widow who remarried is found, by the first of two equal marriages" with scenarios {
  with_empty_disk(() => {
    write_county(
      """
        1,1,1,Peter,Thackray,Head,M,60,Ash
        1,2,1,Keziah,Thackray,Wife,F,40,Ash
        1,3,2,Samuel,Cox,Head,M,70,Holt
        """,
      """
        1,1,1,Keziah,Pennifold,Head,F,50,?
        1,2,2,David,Webb,Head,M,30,Dunby
        1,3,2,Ruth,Webb,Wife,F,30,Dunby
        """,
      "7,1,Amos,Pennyfolde,Keziah,Thackray\n7,2,Amos,Pennyfolde,Keziah,Thackray\n",
    )
    expect run_command(with_register) == summary(people: (3, 3), proposed: 1, marriages: (2, 1))
    expect columns_in("o/links.csv", marriage_columns) == ["15 7 1"]
  })
}

fn write_two_mary_smiths() {
  write_county(
    "1,1,1,Mary,Smith,Servant,F,14,Ash\n1,2,2,Mary,Smith,Servant,F,30,Holt\n",
    "1,1,1,Mary,Brown,Wife,F,24,Ash\n1,2,2,Mary,Brown,Wife,F,40,Holt\n",
    "7,1,John,Brown,Mary,Smith\n",
  )
}

test "only volunteers can give one marriage to two links" with scenarios {
  with_empty_disk(() => {
    write_two_mary_smiths()
    columns: [Str] = ["case", "score", "doubt", "from_marriage"]
    expect run_command(with_register) == summary(people: (2, 2), cases: 1, marriages: (1, 0))
    expect columns_in("o/review.csv", columns)
      == List.filled(2, "1 16 another pair is close or better 2")

    write_file("d.csv", decisions_heading + "same,1,1,1,1\n")
    expect run_command("{with_register} --decisions d.csv")
      == summary(people: (2, 2), confirmed: 1, cases: 1, marriages: (1, 1))
    expect columns_in("o/links.csv", marriage_columns) == ["2 7 1"]
    expect columns_in("o/review.csv", columns) == ["1 16 its marriage is taken 2"]

    write_file("d.csv", decisions_heading + "same,1,1,1,1\nsame,1,2,1,2\n")
    expect run_command("{with_register} --decisions d.csv")
      == summary(people: (2, 2), confirmed: 2, marriages: (1, 1))
    expect columns_in("o/links.csv", marriage_columns) == ["2 7 1", "2 7 1"]
  })
}

test "results with a register's columns are passed back and kept safe like any others"
    with scenarios {
  with_empty_disk(() => {
    write_two_mary_smiths()
    _ = run_command(with_register)
    edited = filled_in("o/review.csv", "same")
    write_file("o/review.csv", edited)
    command = each(with_register, "a.csv b.csv --out o")
    expect run_command(command)
      == refusal("o/review.csv may have decisions in it: rename it, and pass it with --decisions")

    write_file("d.csv", edited)
    expect run_command("{command} -d d.csv").stdout.contains("and 1 confirmed")
    expect run_command(each(with_register, "a.csv b.csv --out o"))
      == forgotten("earlier page 1 line 1 as later page 1 line 1", "o/links.csv")
  })
}

test "a man and an illegible surname count no marriage, but an illegible groom's forename may"
    with scenarios {
  with_empty_disk(() => {
    write_county(
      """
        1,1,1,Francis,Thackray,Lodger,M,14,Ash
        1,2,2,Keziah,Pennifold,Servant,F,20,Holt
        1,3,3,Ruth,Gedling,Servant,F,30,Dunby
        """,
      """
        1,1,1,Francis,Brown,Head,M,24,Ash
        1,2,2,Keziah,Webb,Wife,F,30,Holt
        1,3,3,Ruth,Cox,Wife,F,40,Dunby
        """,
      """
        7,1,John,Brown,Frances,Thackray
        7,2,David,Webb,Keziah,Penn?fold
        7,3,?,Cox,Ruth,Gedling
        """,
    )
    expect run_command(with_register) == summary(people: (3, 3), proposed: 2, marriages: (3, 1))
    expect columns_in("o/links.csv", marriage_columns) == ["0  ", "5 7 3"]
  })
}

test "splits.csv notes a marriage that a link counts, whatever her relations" with scenarios {
  with_empty_disk(() => {
    write_county(
      "1,1,1,Silas,Thackray,Son,M,15,Ash\n1,2,1,Keziah,Thackray,Head,F,40,Ash\n",
      "1,1,1,Silas,Thackray,Head,M,25,Ash\n1,2,2,Keziah,Webb,Head,F,50,Ash\n",
      "3/4,1,Amos,Webb,Keziah,Thackray\n",
    )
    _ = run_command(with_register)
    expect columns_in("o/splits.csv", ["earlier_line", "note"]) == ["1 ", "2 married"]
    expect columns_in("o/links.csv", ["marriage_page"]) == ["", "'3/4"]
  })
}
