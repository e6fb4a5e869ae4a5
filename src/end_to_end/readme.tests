// The examples in README.md.
import server/scenarios { run_command, write_file }
import ./runs { with_empty_disk }

const readme: Str = embed "../../README.md"
const samples = embed "../../sample/"

test "README.md's examples run in order, and the first prints the summary shown" with scenarios {
  with_empty_disk(() => {
    for (name, contents) in samples { write_file("sample/{name}", contents) }

    examples = readme.lines().filter_map(line => line.strip_prefix("    tmp/households "))
    outcomes = examples.map(arguments => run_command(arguments))
    expect outcomes.map(outcome => outcome.exit_code) == [0, 0, 0, 0]
    expect readme.contains(outcomes[0].stdout.lines().map(line => "    {line}\n").join(""))
  })
}
