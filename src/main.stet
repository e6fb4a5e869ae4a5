import cli
import io
import system
import ./census { Census }

// Links the people of two censuses that were taken ten years apart.
data Options { earlier: cli.File, later: cli.File }

Options is cli.Cli { earlier as "EARLIER", later as "LATER" }

// Why a run stopped, in words for the user.
type Failure = bad_input(Text)

fn read_text(path: Path) -> Text {
  io.read_text(path) catch e { fail Failure.bad_input("{e}") }
}

fn read_census(path: Path) -> Census {
  text = read_text(path)
  census.parse(text) catch e { fail Failure.bad_input("{path}:{e.file_line}: {e.message}") }
}

fn run(options: Options) {
  earlier = read_census(options.earlier.path())
  later = read_census(options.later.path())
  Console.print("people: {earlier.people.size} earlier, {later.people.size} later")
}

fn report_error(exit_code: u8, message: Str) -> u8 {
  io.report(exit_code, "households: {system.unquoted_line(message)}")
}

fn main() -> u8 {
  options = cli.read<Options>("households") catch e { return cli.report(e) }
  run(options) catch failure {
    return match failure {
      :bad_input(message) => report_error(2, message)
    }
  }

  0
}
