// Times the built program, $PROGRAM, on a county without its register and with it.
import error
import exec
import io
import ./welsh { Files }

pub data Times { without_register: Duration, with_register: Duration }

pub fn times_for(name: Str, files: Files) -> Times {
  program = Env.get("PROGRAM") else fail error.other("PROGRAM isn't set")
  io.save("a.csv", files.earlier)
  io.save("b.csv", files.later)
  io.save("m.csv", files.register)
  io.remove("out/links.csv")  // An earlier trial may have confirmed links there.
  times = Times {
    without_register: best_time(() => exec.output("{program} a.csv b.csv -o out", timeout: 5m)),
    with_register: best_time(
      () => exec.output("{program} a.csv b.csv -o out --marriages m.csv", timeout: 5m)
    ),
  }

  Console.print("{name}: {times.without_register}, and {times.with_register} with the register")
  times
}

// Other scripts run at the same time, so this is the best of three runs.
fn best_time<E>(run: fn() -> Text fails E) -> Duration {
  var best = 5m
  for _ in 0..3 {
    start = Clock.monotonic()
    _ = run()
    best = min(best, Clock.monotonic() - start)
  }

  best
}
