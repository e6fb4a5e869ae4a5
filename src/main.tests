// These tests run the real main on a simulated machine.
import server/scenarios { CommandResult, run_command, write_file }
import ./helpers { census_text, sample_1851, sample_1861 }

fn with_samples(scene: fn()) {
  files = [("1851.csv", sample_1851), ("1861.csv", sample_1861)]
  scenarios.run(main, autostart: false, files: files.map(x => (x.0, x.1.bytes)), scene)
}

fn refusal(message: Str) -> CommandResult {
  CommandResult { exit_code: 2, stderr: "households: {message}\n" }
}

test "the samples" with scenarios {
  with_samples(() => {
    expect run_command("1851.csv 1861.csv")
      == CommandResult { stdout: "people: 20 earlier, 20 later\n" }
  })
}

test "a census that can't be read is refused" with scenarios {
  with_samples(() => {
    expect run_command("1851.csv x.csv") == refusal("\"x.csv\": no such file or folder")
    write_file("x.csv", census_text(["1,Ann,Lee,Head,Q,30,Wick"]))
    expect run_command("1851.csv x.csv") == refusal("x.csv:2: the sex \"Q\" isn't M, F or ?")
  })
}
