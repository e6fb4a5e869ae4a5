// These tests run the real main on a simulated machine. Those of each feature are in end_to_end/.
import server/scenarios { read_file, run_command, write_file }
import ./helpers { census_text }
import ./end_to_end/runs {
  expected_results, refusal, sample_summary, with_empty_disk, with_samples,
}

// Runs `scene` on a machine whose disk has only these files.
pub fn with_files(files: [(Str, Str)], scene: fn()) {
  scenarios.run(main, autostart: false, files: files.map(file => (file.0, file.1.bytes)), scene)
}

test "the samples give their summary and the files in sample/results" with scenarios {
  with_samples(() => {
    expect run_command("1851.csv 1861.csv -o out") == sample_summary()
    for (name, expected) in expected_results { expect read_file("out/{name}") == expected.utf8() }
  })
}

test "a census with nobody in it gives no links" with scenarios {
  with_samples(() => {
    write_file("empty.csv", census_text([]))
    files = each("empty.csv 1861.csv", "1851.csv empty.csv", "empty.csv empty.csv")
    expect run_command("{files} -o out").stdout.contains("links: 0 proposed")
  })
}

test "a census that can't be read is refused" with scenarios {
  with_samples(() => {
    expect run_command("1851.csv x.csv -o out") == refusal("\"x.csv\": no such file or folder")
    write_file("x.csv", census_text(["1,Ann,Lee,Head,Q,30,Wick"]))
    expect run_command("1851.csv x.csv -o out") == refusal("x.csv:2: the sex \"Q\" isn't M, F or ?")
  })
}

test "splits.csv doesn't say that a woman married because her surname is illegible" with scenarios {
  with_empty_disk(() => {
    write_file("a.csv", census_text(["1,Mary,Lee,Head,F,38,Wick", "1,Silas,Lee,Son,M,15,Wick"]))
    write_file("b.csv", census_text(["1,Mary,L?e,Wife,F,48,Wick", "2,Silas,Lee,Head,M,25,Wick"]))
    expect run_command("a.csv b.csv -o out").stdout.contains("households that split: 1")
    expect read_file("out/splits.csv") is some(splits) and not splits.contains("married")
  })
}
