// With its register, a Welsh county of 250,000 has ten seconds on four cores. Use a build that's
// optimized.
import error
import /test/timing
import /test/welsh

fn main() {
  times = timing.times_for("a Welsh county", welsh.county(1, 62_500))
  if times.with_register > 10s { fail error.other("it took over ten seconds") }
}
