// How the scripts run the built program, $PROGRAM. The county and the results are in the current
// folder.
import error
import exec { Command, any_argument }
import io

// Writes a.csv, b.csv and m.csv, for the runs that follow.
pub fn write_county(earlier: Str, later: Str, register: Str) {
  io.save("a.csv", earlier)
  io.save("b.csv", later)
  io.save("m.csv", register)
  withdraw_decisions()
}

// An earlier run may have confirmed links, and would stop any that isn't given its decisions.
pub fn withdraw_decisions() { io.remove("out/links.csv") }

// `decisions` is the text of a file of them.
pub data Options { decisions: Text? = none, has_register: Bool = false, allow: Int? = none }

pub data Run { summary: Text, time: Duration }

// Fails unless the program succeeds.
pub fn run(options: Options = Options {}) -> Run {
  if options.decisions is some(text) { io.save("d.csv", text) }
  command = command_for(options)
  start = Clock.monotonic()
  summary = exec.output(command, timeout: 5m)
  Run { summary, time: Clock.monotonic() - start }
}

// An option whose value is none is left out.
fn command_for(options: Options) -> Command {
  program = Env.get("PROGRAM") else fail error.other("PROGRAM isn't set")
  decisions = any_argument(options.decisions.map(_ => "d.csv"))
  register = any_argument(if options.has_register { some("m.csv") } else { none })
  allow = any_argument(options.allow.map(points => "{points}"))
  "{program} a.csv b.csv -o out --decisions={decisions} --marriages={register} --allow={allow}"
}

pub fn Run.print(self) { Console.print("{@summary}in {@time}") }

// What the last run wrote.
pub fn links() -> Text { io.read_text("out/links.csv") }
pub fn review() -> Text { io.read_text("out/review.csv") }
