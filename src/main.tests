// These tests run the real main on a simulated machine.
import server/scenarios { CommandResult, read_file, run_command, write_file }
import ./helpers { census_text, sample_1851, sample_1861 }

const expected_results = embed "../sample/results/"

const summary = "people: 20 earlier, 20 later, of whom 2 were born since\n"
  + "links: 16 proposed, with a score of at least 14\n"
  + "households that split: 1\ncases for review: 1\n"

fn with_samples(scene: fn()) {
  files = [("1851.csv", sample_1851), ("1861.csv", sample_1861)]
  scenarios.run(main, autostart: false, files: files.map(x => (x.0, x.1.bytes)), scene)
}

fn refusal(message: Str) -> CommandResult {
  CommandResult { exit_code: 2, stderr: "households: {message}\n" }
}

test "the samples" with scenarios {
  with_samples(() => {
    expect run_command("1851.csv 1861.csv -o out") == CommandResult { stdout: summary }
    for (name, expected) in expected_results { expect read_file("out/{name}") == expected.utf8() }
  })
}

test "censuses with nobody in them" with scenarios {
  with_samples(() => {
    write_file("empty.csv", census_text([]))
    files = each("empty.csv 1861.csv", "1851.csv empty.csv", "empty.csv empty.csv")
    expect run_command("{files} -o out").stdout.contains("links: 0 proposed")
  })
}

test "a name can't run as a formula in a spreadsheet" with scenarios {
  with_samples(() => {
    write_file("a.csv", census_text(["3/4,=Ann,Lee,Head,F,30,Wick"]))
    write_file("b.csv", census_text(["1,Ann,Lee,Head,F,40,Wick"]))
    expect run_command("a.csv b.csv -o out").exit_code == 0
    expect read_file("out/links.csv") is some(links)
      and links.contains("'3/4")
      and links.contains("'=Ann")
  })
}

test "results that can't be saved are reported" with scenarios {
  with_samples(() => {
    write_file("out", "a file")
    expect run_command("1851.csv 1861.csv -o out").exit_code == 3
  })
}

test "a census that can't be read is refused" with scenarios {
  with_samples(() => {
    expect run_command("1851.csv x.csv -o out") == refusal("\"x.csv\": no such file or folder")
    write_file("x.csv", census_text(["1,Ann,Lee,Head,Q,30,Wick"]))
    expect run_command("1851.csv x.csv -o out") == refusal("x.csv:2: the sex \"Q\" isn't M, F or ?")
  })
}
