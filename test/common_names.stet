// A register mustn't be slow where many women have the same names. It should make a run two or
// three times as long, and the limit leaves room for a busy machine.
import error
import ./timing
import ./welsh

fn main() {
  times = timing.times_for("a Welsh county", welsh.county(1, 25_000))
  if times.with_register > times.without_register * 7 {
    fail error.other("the register made it over 7 times as long")
  }
}
