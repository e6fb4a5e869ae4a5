import ./trial

fn main() { trial.run(25_000) }
