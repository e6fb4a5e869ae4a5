// Writes the county that the program is timed on, as a.csv and b.csv, and runs $PROGRAM on it
// three times, into one folder. The second run has the register, m.csv, and the third has the first
// one's review as filled.csv.
import csv
import error
import exec
import io
import /test/invented { Transcripts, Variety }
import /test/trial { Pair }

const variety = Variety { surnames: 10_500, parishes: 1300, middle_name_chance: 0.055 }
const decision_count = 20_000

// Returns the review with the truth written in its first rows.
fn filled_in(review: Str, truth: Transcripts) -> Text {
  pairs = csv.decode<Pair>(review, ',')
  var filled = ""
  for at, line in review.lines() {
    if 1 <= at <= decision_count {
      filled.add(if pairs[at - 1].is_right(truth) { "same" } else { "different" })
    }

    filled.add("{line}\n")
  }

  filled
}

fn print_timed<E>(run: fn() -> Text fails E) {
  start = Clock.monotonic()
  summary = run()
  Console.print("{summary}in {Clock.monotonic() - start}")
}

fn main() {
  program = Env.get("PROGRAM") else fail error.other("PROGRAM isn't set")
  truth = invented.varied_county(1, 258_000, variety)
  io.save("a.csv", truth.earlier.text)
  io.save("b.csv", truth.later.text)
  io.remove("out/links.csv")  // An earlier trial may have confirmed links there.
  print_timed(() => exec.output("{program} a.csv b.csv -o out", timeout: 5m))

  io.save("filled.csv", filled_in(io.read_text("out/review.csv"), truth))
  io.save("m.csv", truth.register)
  print_timed(() => exec.output("{program} a.csv b.csv -o out --marriages m.csv", timeout: 5m))
  print_timed(() => exec.output("{program} a.csv b.csv -o out -d filled.csv", timeout: 5m))
}
