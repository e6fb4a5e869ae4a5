// Times the built program three times on one county: by itself, with its register, and with the
// first run's review filled in.
import csv
import /test/invented { Transcripts, Variety }
import /test/program
import /test/trial { Pair }

const variety = Variety { surnames: 10_500, parishes: 1300, middle_name_chance: 0.055 }
const decision_count = 20_000

// Returns the review with the truth written in its first rows.
fn filled_in(review: Str, truth: Transcripts) -> Text {
  pairs = csv.decode<Pair>(review, ',')
  var filled = ""
  for at, line in review.lines() {
    if 1 <= at <= decision_count {
      filled.add(if pairs[at - 1].is_right(truth) { "same" } else { "different" })
    }

    filled.add("{line}\n")
  }

  filled
}

fn main() {
  truth = invented.varied_county(1, 258_000, variety)
  program.write_county(truth.earlier.text, truth.later.text, truth.register)
  program.run(:nothing).print()

  decisions = filled_in(program.review(), truth)
  program.run(:register).print()
  program.run(:decisions(decisions)).print()
}
