// Saving the results, and what they may not overwrite.
import server/scenarios { check_concurrent, read_file, run_command, write_file }
import /src/helpers { census_text, sample_1851 }
import ./runs { filled_in, refusal, results_in, with_empty_disk, with_samples, write_tom_and_ann }

test "a name can't run as a formula in a spreadsheet" with scenarios {
  with_empty_disk(() => {
    write_file("a.csv", census_text(["3/4,=Ann,Lee,Head,F,30,Wick"]))
    write_file("b.csv", census_text(["1,Ann,Lee,Head,F,40,Wick"]))
    expect run_command("a.csv b.csv -o out").exit_code == 0
    expect read_file("out/links.csv") is some(links)
      and links.contains("'3/4")
      and links.contains("'=Ann")
  })
}

test "results that can't be saved are reported" with scenarios {
  with_samples(() => {
    write_file("out", "a file")
    outcome = run_command("1851.csv 1861.csv -o out")
    expect outcome.exit_code == 3 and outcome.stdout == ""
    expect read_file("out") == "a file"
  })
}

test "results that a volunteer has written in aren't overwritten" with scenarios {
  with_samples(() => {
    _ = run_command("1851.csv 1861.csv -o out")
    path = each("out/review.csv", "out/links.csv")
    edited = filled_in(path, each("same", "smae"))
    write_file(path, edited)
    expect run_command("1851.csv 1861.csv -o out")
      == refusal("{path} may have decisions in it: rename it, and pass it with --decisions")
    expect read_file(path) == edited
  })
}

test "a review.csv that a volunteer has cut down to a few columns is kept" with scenarios {
  with_empty_disk(() => {
    write_tom_and_ann()
    kept = "decision,case,earlier_page,earlier_line,later_page,later_line\ndifferent,1,1,1,1,1\n"
    write_file("o/review.csv", kept)
    expect run_command("a.csv b.csv --out o")
      == refusal("o/review.csv may have decisions in it: rename it, and pass it with --decisions")
    expect results_in("o") == [none, none, kept]
  })
}

test "filled-in results are overwritten once their decisions are kept elsewhere" with scenarios {
  with_samples(() => {
    _ = run_command("1851.csv 1861.csv -o out")
    edited = filled_in("out/review.csv", "same")
    write_file("out/review.csv", edited)
    expect run_command("1851.csv 1861.csv -o out -d out/review.csv")
      == refusal("out/review.csv is an input: move it, or choose another folder")

    write_file("kept.csv", edited)
    expect run_command("1851.csv 1861.csv -o out -d kept.csv").exit_code == 0
  })
}

test "a census isn't overwritten" with scenarios {
  with_samples(() => {
    write_file("splits.csv", sample_1851)
    expect run_command("splits.csv 1861.csv -o .")
      == refusal("./splits.csv is an input: move it, or choose another folder")
    expect read_file("links.csv") is none
  })
}

test "a register isn't overwritten" with scenarios {
  with_samples(() => {
    name = each("links.csv", "splits.csv", "review.csv")
    write_file(name, helpers.register_heading)
    expect run_command("1851.csv 1861.csv -o . --marriages {name}")
      == refusal("./{name} is an input: move it, or choose another folder")
    expect read_file(name) == helpers.register_heading
  })
}

test "two runs into one folder don't mix their results" with scenarios {
  set_time_limit(120s)
  with_empty_disk(() => {
    write_file("a.csv", census_text(["1,Ann,Lee,Head,F,30,Wick"]))
    write_file("b.csv", census_text(["1,Ann,Lee,Head,F,40,Wick", "2,Ann,Lee,Head,F,40,Wick"]))
    write_file("c.csv", census_text(["1,Ann,Lee,Head,F,40,Wick"]))
    check_concurrent("a.csv b.csv -o out", "a.csv c.csv -o out")
  })
}
