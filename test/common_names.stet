// A register mustn't be slow where many women have the same names. It should make a run two to four
// times as long, or six on one core, and the limit leaves room for a busy machine.
import error
import ./timing
import ./welsh { Shape }

fn main() {
  // The more people share a name, the fewer it takes to show a slow register.
  counties: [(Str, Size, Shape)] = [
    ("a Welsh county", 25_000, Shape {}),
    ("three surnames", 10_000, Shape { shares: [34, 33, 33] }),
    ("one surname", 3000, Shape { shares: [100] }),
    (
      "many spellings",
      10_000,
      Shape { shares: [50, 20], middle_name_chance: 0.2, slip_chance: 0.3 },
    ),
  ]

  var slow = List<Text>()
  for (name, family_count, shape) in counties {
    times = timing.times_for(name, welsh.county(1, family_count, shape))
    if times.with_register > times.without_register * 10 { slow.push(name) }
  }

  if not slow.is_empty() {
    fail error.other("the register made these over 10 times as long: {slow.join(", ")}")
  }
}
