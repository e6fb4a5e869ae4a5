// A whole county takes seconds in an optimized build, but minutes in the one that tests use.
import /test/trial

fn main() { trial.run(250_000) }
