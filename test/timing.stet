// Times the built program on a county without its register and with it.
import ./program { Given }
import ./welsh { Files }

pub data Times { without_register: Duration, with_register: Duration }

pub fn times_for(name: Str, files: Files) -> Times {
  program.write_county(files.earlier, files.later, files.register)
  times = Times { without_register: best_time(:nothing), with_register: best_time(:register) }

  Console.print("{name}: {times.without_register}, and {times.with_register} with the register")
  times
}

// Other scripts run at the same time, so this is the best of three runs.
fn best_time(given: Given) -> Duration {
  var best = program.run(given).time
  for _ in 0..2 { best = min(best, program.run(given).time) }
  best
}
