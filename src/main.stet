// Reads the command line and the files, runs the linking, and says what happened.
import cli
import cores
import io
import system
import ./census { Census }
import ./county { Allowance, County }
import ./decision_file
import ./decisions { Decisions }
import ./forgotten { Forgotten }
import ./linkage
import ./register { Register }
import ./report { Report }
import ./saving { Refusal }
import ./sheet { Mistake }

// Links the people of two censuses that were taken ten years apart.
data Options {
  earlier: cli.File,
  later: cli.File,
  out: cli.File,              // the folder for the results
  decisions: List<cli.File>,  // a file of volunteers' decisions
  marriages: cli.File?,       // the register of marriages between the censuses
  allow: Allowance = 0,       // propose links that are up to N points short
}

Options is cli.Cli {
  earlier as "EARLIER",
  later as "LATER",
  out as "-o --out FOLDER",
  decisions as "-d --decisions FILE",
  marriages as "--marriages FILE",
  allow as "--allow N"
}

// Why a run stopped, in words for the user.
type Failure = bad_input(Text) | changed_entries(List<Text>) | not_saved(Text)

fn read_text(path: Path) -> Text {
  io.read_text(path) catch e { fail Failure.bad_input("{e}") }
}

fn located(path: Path, mistake: Mistake) -> Text { "{path}:{mistake.file_line}: {mistake.message}" }

fn mistake_in(path: Path, mistake: Mistake) -> Failure { :bad_input(located(path, mistake)) }

fn read_census(path: Path) -> Census {
  text = read_text(path)
  census.parse(text) catch e { fail mistake_in(path, e) }
}

fn read_register(path: Path) -> Register {
  text = read_text(path)
  register.parse(text) catch e { fail mistake_in(path, e) }
}

fn read_county(earlier: Path, later: Path, marriages: Path?, allowance: Allowance) -> County {
  var censuses = cores.map([earlier, later], path => read_census(path))
  second = censuses.remove(1)
  County(censuses.remove(0), second, marriages.map(path => read_register(path)), allowance)
}

fn check_entries(path: Path, text: Str, county: County) {
  changes = decision_file.changed_entries(text, county) catch e { fail mistake_in(path, e) }
  if not changes.is_empty() {
    fail Failure.changed_entries(changes.map(change => located(path, change)))
  }
}

fn read_decisions(files: [cli.File], county: County) -> Decisions {
  var decided = Decisions(), watch = forgotten.Watch()
  for file in files {
    (path, text) = (file.path(), read_text(file.path()))
    check_entries(path, text, county)
    {
      decision_file.add_all(edit decided, decision_file.parse(text, county))
      watch.add_file(path, text, county, decided)
    } catch e {
      fail mistake_in(path, e)
    }
  }

  if watch.first_forgotten(decided) is some(link) { fail Failure.bad_input(link.message()) }
  decided
}

fn refused(folder: Path, refusal: Refusal) -> Failure {
  match refusal {
    :is_input(name) => :bad_input("{folder}/{name} is an input: move it, or choose another folder")
    :has_decisions(name) => :bad_input(
      "{folder}/{name} may have decisions in it: rename it, and pass it with --decisions"
    )
    :forgets(row) => :bad_input(Forgotten.in_old_links(folder, row).message())
  }
}

fn run(options: Options) {
  county = read_county(
    options.earlier.path(),
    options.later.path(),
    options.marriages?.path(),
    options.allow,
  )
  decided = read_decisions(options.decisions, county)
  found = linkage.link(county, decided)
  results = Report(county, found, decided)
  var inputs =
    [options.earlier.path(), options.later.path()] + options.decisions.map(file => file.path())
  if options.marriages is some(file) { inputs.push(file.path()) }
  saving.save(options.out.path(), results, inputs, county, decided) catch e {
    match e {
      Refusal(refusal) => fail refused(options.out.path(), refusal)
      io.Error(error) => fail Failure.not_saved("{error}")
    }
  }

  Console.print(report.summary(county, found, decided))
}

fn report_error(exit_code: u8, message: Str) -> u8 {
  io.report(exit_code, "households: {system.unquoted_line(message)}")
}

fn report_changes(messages: [Text]) -> u8 {
  for message in messages { _ = report_error(2, message) }
  report_error(
    2,
    "correct the page and line of anyone who has moved. "
      + "If it's still the same person, clearing the cell accepts the change",
  )
}

fn main() -> u8 {
  options = cli.read<Options>("households") catch e { return cli.report(e) }
  run(options) catch failure {
    return match failure {
      :bad_input(message) => report_error(2, message)
      :changed_entries(messages) => report_changes(messages)
      :not_saved(message) => report_error(3, message)
    }
  }

  0
}
