// How the scripts run the built program, $PROGRAM. The county and the results are in the current
// folder.
import error
import exec { Command }
import io

// Writes a.csv, b.csv and m.csv, for the runs that follow.
pub fn write_county(earlier: Str, later: Str, register: Str) {
  io.save("a.csv", earlier)
  io.save("b.csv", later)
  io.save("m.csv", register)
  withdraw_decisions()
}

// An earlier run may have confirmed links, and would stop any that isn't given its decisions.
pub fn withdraw_decisions() { io.remove("out/links.csv") }

// What a run is given besides the censuses.
pub type Given = nothing | decisions(file_text: Text) | register | register_and_allowance(Int)

pub data Run { summary: Text, time: Duration }

// Fails unless the program succeeds.
pub fn run(given: Given) -> Run {
  if given is :decisions(text) { io.save("d.csv", text) }
  command = command_for(given)
  start = Clock.monotonic()
  summary = exec.output(command, timeout: 5m)
  Run { summary, time: Clock.monotonic() - start }
}

fn command_for(given: Given) -> Command {
  program = Env.get("PROGRAM") else fail error.other("PROGRAM isn't set")
  match given {
    :nothing => "{program} a.csv b.csv -o out"
    :decisions(_) => "{program} a.csv b.csv -o out -d d.csv"
    :register => "{program} a.csv b.csv -o out --marriages m.csv"
    :register_and_allowance(points) =>
      "{program} a.csv b.csv -o out --marriages m.csv --allow {points}"
  }
}

pub fn Run.print(self) { Console.print("{@summary}in {@time}") }

// What the last run wrote.
pub fn links() -> Text { io.read_text("out/links.csv") }
pub fn review() -> Text { io.read_text("out/review.csv") }
