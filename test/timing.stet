// Times the built program, $PROGRAM, on a county without its register and with it.
import error
import exec
import io
import ./welsh { Files }

pub data Times { without_register: Duration, with_register: Duration }

pub fn times_for(name: Str, files: Files) -> Times {
  program = Env.get("PROGRAM") else fail error.other("PROGRAM isn't set")
  io.save("a.csv", files.earlier)
  io.save("b.csv", files.later)
  io.save("m.csv", files.register)

  start = Clock.monotonic()
  _ = exec.output("{program} a.csv b.csv -o out", timeout: 5m)
  middle = Clock.monotonic()
  _ = exec.output("{program} a.csv b.csv -o out --marriages m.csv", timeout: 5m)
  times = Times { without_register: middle - start, with_register: Clock.monotonic() - middle }
  Console.print("{name}: {times.without_register}, and {times.with_register} with the register")
  times
}
